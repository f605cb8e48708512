// Finds old package names in free text, where no grammar says what's a name. They may be spelled
// with dots or with slashes.
import ./descriptors { primitive_types }
import ./packages { Move }

const word_bytes = ascii_set_where(byte => byte.is_letter() or byte.is_digit() or byte is '_' | '$')

// The bytes from `start` to `end` spell the old package of `move`.
pub data Mention { start: Size, end: Size, move: read Move }

// Returns the mentions in order. None is part of a longer word, or of a package that stays.
pub fn find(moves: [Move], text: [u8]) -> List<Mention> {
  var found = List<Mention>(), at = 0
  while at < text.size {
    if word_start(text, at) is not none and longest_move_at(moves, text, at) is some(index) {
      move = moves[index]
      end = at + move.from.size
      if move.from != move.to { found.push(Mention { start: at, end, move: moves[index] }) }
      at = end
    } else {
      at += 1
    }
  }

  found
}

// If a name can begin at `at`, returns where its word begins. That's earlier only in a descriptor,
// such as (IJLcom/old/A;)V, where an L and any primitive types come first.
fn word_start(text: [u8], at: Size) -> Size? {
  var start = at
  if text.get(at - 1) == 'L' {
    start -= 1
    while start > 0 and primitive_types.has(text[start - 1]) { start -= 1 }
  }

  if is_word_byte(text, start - 1) { none } else { start }
}

fn is_word_byte(text: [u8], at: Int) -> Bool { text.get(at) is some(byte) and word_bytes.has(byte) }

fn longest_move_at(moves: [Move], text: [u8], at: Size) -> Size? {
  var longest: Size? = none
  for index, move in moves {
    if longest is some(other) and moves[other].from.size >= move.from.size { continue }
    is_spelled = spells(text[at..], move.from, '.') or spells(text[at..], move.from, '/')
    if is_spelled and not is_word_byte(text, at + move.from.size) { longest = index }
  }

  longest
}

// Whether `text` starts with `package`, with `separator` between its parts.
fn spells(text: [u8], package: [u8], separator: u8) -> Bool {
  for at, byte in package {
    if text.get(at) != (if byte == '/' { separator } else { byte }) { return false }
  }

  true
}
