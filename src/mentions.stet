// Finds old package names in free text, where no grammar says what's a name. They may be spelled
// with dots or with slashes.
import ./descriptors { primitive_types }
import ./mention_rules as rules { Replacement }
import ./packages { Move }
import ./spellings

const word_bytes = ascii_set_where(byte => byte.is_letter() or byte.is_digit() or byte is '_' | '$')

// The bytes from `start` to `end` spell the old package of `move`.
pub data Mention { start: Size, end: Size, move: read Move }

pub spec fn is_genuine(mention: Mention, moves: [Move], text: [u8]) -> Bool {
  moves.has(mention.move)
    and mention.end == mention.start + mention.move.from.size
    and mention.end <= text.size
    and rules.is_mention(text, mention.start, mention.move.from)
    and rules.is_longest(mention.move, moves, text, mention.start)
}

pub spec fn covers(found: [Mention], at: Int) -> Bool {
  any mention in found { mention.start <= at < mention.end }
}

// Returns the mentions in order. None is part of a longer word, or clearly of a package that stays.
pub fn find(moves: [Move], text: [u8]) -> List<Mention> {
  claim every at in 0..text.size {
    if rules.is_old_name_at(moves, text, at) { covers(result, at) }
  }

  claim if rules.has_old_name(moves, text) { not result.is_empty() }
  claim every mention in result { is_genuine(mention, moves, text) }
  claim every next in 1..result.size { result[next - 1].end <= result[next].start }

  can_be_first = first_bytes(moves)
  var found = List<Mention>(), at = 0
  while at < text.size {
    // This holds too for the places that a jump to a mention's end passes over.
    invariant every passed in 0..at {
      if rules.is_old_name_at(moves, text, passed) { covers(found, passed) }
    }

    invariant every mention in found { is_genuine(mention, moves, text) and mention.end <= at }

    if can_be_first[text[at]]
        and word_start(text, at) is not none
        and longest_move_at(moves, text, at) is some(index) {
      move = moves[index]
      end = at + move.from.size
      if move.from != move.to or may_run_on(text, at, move.from) {
        found.push(Mention { start: at, end, move: moves[index] })
      }

      at = end
    } else {
      at += 1
    }
  }

  found
}

// For each byte, whether a mention may start with it. This rules out most places in one step.
fn first_bytes(moves: [Move]) -> [Bool; 256] {
  claim every move in moves {
    every byte in 0..256 {
      result[byte] or (move.from.first() is some(first) and first != byte and first != '/')
    }
  }

  var can_be_first = [false; 256]
  for move in moves {
    match move.from.first() {
      none | some('/') => return [true; 256]  // The command line never gives such a package.
      some(first) => can_be_first[first] = true
    }
  }

  can_be_first
}

// Whether the package that's spelled at `at` may be just the start of some other name in the
// package above it, as com/old/api is in com/old/api.txt and in the type Lcom/old/api;.
fn may_run_on(text: [u8], at: Size, package: [u8]) -> Bool {
  require at <= text.size
  claim result == not rules.ends_as_package(text, at, package)

  end = at + package.size
  if text.get(end) is some(next) and next is '.' | '/' {
    return not spells(text[at..], package, next)
  }

  may_lengthen(text, end) or text.get(at - 1) == 'L'
}

pub data Rewritten {
  text: List<u8>,
  unchanged: List<Mention>,
  // A mention that's only there in another spelling, by its place in the respelled text.
  respelled: Mention?,
  replaced: ProofOnly<List<Replacement>>,
}

// Replaces each mention that's clearly the start of a name, and returns the others.
pub fn rewrite(moves: [Move], text: [u8]) -> Rewritten {
  claim rules.with_replacements(text, result.replaced) == result.text
  claim every replacement in result.replaced { replacement.is_whole_name(moves, text) }

  // A name that follows -D, or has its dots escaped, is never replaced.
  claim every replacement in result.replaced {
    text.get(replacement.start - 1) != 'D' and every offset, byte in replacement.move.from {
      text.get(replacement.start + offset) != '\\' or byte == '\\'
    }
  }

  // No mention is overlooked, and none is left that's beyond doubt.
  claim every at in 0..text.size {
    if rules.is_old_name_at(moves, text, at) {
      rules.replaces(result.replaced, at) or covers(result.unchanged, at)
    }
  }

  claim if result.unchanged.is_empty() and result.respelled is none {
    rules.replaces_every_name(moves, text, result.text)
  }

  claim every mention in result.unchanged {
    not rules.is_plain(text, mention.start, mention.move.from)
  }

  var rewritten = List<u8>(), unchanged = List<Mention>(), copied = 0
  spec var replaced = List<Replacement>()
  found = find(moves, text)
  for index, mention in found {
    invariant 0 <= copied <= text.size
      and (copied == 0 or (index > 0 and copied <= found[index - 1].end))
    invariant rules.with_replacements(text[..copied], replaced) == rewritten
    invariant every replacement in replaced { replacement.is_whole_name(moves, text) }
    invariant every at in 0..text.size {
      if covers(found[..index], at) { rules.replaces(replaced, at) or covers(unchanged, at) }
    }

    invariant every left in unchanged { not rules.is_plain(text, left.start, left.move.from) }

    if separator_of(text, mention) is some(separator) and is_clear(text, mention, separator) {
      rewritten.extend(text[copied..mention.start])
      rewritten.extend(mention.move.to.map(byte => if byte == '/' { separator } else { byte }))
      proof extends_text(text[..mention.start], copied, replaced)
      spec replaced =
        replaced + [Replacement { start: mention.start, move: mention.move, separator }]
      copied = mention.end
    } else {
      unchanged.push(mention)
    }
  }

  rewritten.extend(text[copied..])
  proof extends_text(text, copied, replaced)
  respelled = first_respelled(moves, text, found)
  Rewritten { text: rewritten, unchanged, respelled, replaced: proof_only(replaced) }
}

// Returns the first mention in the respelled text that isn't within those `found` in `text` itself.
fn first_respelled(moves: [Move], text: [u8], found: [Mention]) -> Mention? {
  from moves

  proved require every at in 0..text.size {
    if rules.is_old_name_at(moves, text, at) { covers(found, at) }
  }

  claim if result is none {
    every at, origin in rules.origins(text) {
      if rules.is_old_name_at(moves, rules.respelled(text), at) { covers(found, origin) }
    }
  }

  plain = try spellings.respell(text)
  origins = spellings.origins(text)
  var is_found = List.filled(text.size, false)
  for mention in found {
    invariant every at, is_marked in is_found { not is_marked or covers(found, at) }

    for at in mention.start..mention.end { is_found[at] = true }
  }

  find(moves, plain)
    .first_where(mention => origins[mention.start..mention.end].any(at => not is_found[at]))
}

proof fn extends_text(text: [u8], copied: Int, replaced: [Replacement]) {
  require 0 <= copied <= text.size
  claim if rules.with_replacements(text[..copied], replaced) is some(start) {
    rules.with_replacements(text, replaced) == start + text[copied..]
  }
}

// Returns none for a package of one word with no name after it, which may be just a word.
fn separator_of(text: [u8], mention: Mention) -> u8? {
  claim if rules.is_mention(text, mention.start, mention.move.from) and result is some(separator) {
    separator is '.' | '/' and rules.is_spelled(text, mention.start, mention.move.from, separator)
  }

  if mention.move.from.find('/') is some(at) { return text[mention.start + at] }
  next = try text.get(mention.end)
  if next is '.' | '/' and is_word_byte(text, mention.end + 1) { next } else { none }
}

// Whether the bytes around a mention rule out its being part of some other name.
fn is_clear(text: [u8], mention: Mention, separator: u8) -> Bool {
  claim if result {
    rules.stands_apart(text, mention.start, mention.end, separator)
  }

  if text.get(mention.end) != separator and may_lengthen(text, mention.end) { return false }

  start = word_start(text, mention.start) else panic("a mention starts a word")
  if start < mention.start {
    return text.get(start - 1) is not some('.' | '/' | 0x80..=0xff)
      and ends_as_descriptor(text[mention.end..], separator)
  }

  // A slash can come before a name, as in /com/old/a.txt and services/com.old.A, but org/com/old
  // is another package, org/old.txt is a file in one, and //com.old is a URL's host.
  if text[..start].ends_with("//") { return false }
  if text.get(start - 1) == '/' {
    is_dotted = separator == '.' and text[mention.start..mention.end].has('.')
    return is_dotted or not may_lengthen(text, start - 2)
  }

  not may_lengthen(text, start - 1)
}

// Whether the byte at `at` could make a name next to it longer. One outside ASCII could be a
// letter.
fn may_lengthen(text: [u8], at: Int) -> Bool {
  is_word_byte(text, at) or text.get(at) is some('.' | '/' | '-' | 0x80..=0xff)
}

// Whether what follows a package is the rest of a class type, such as /A; or /A<.
fn ends_as_descriptor(rest: [u8], separator: u8) -> Bool {
  ender = rest.first_where(byte => not (word_bytes.has(byte) or byte == separator or byte >= 0x80))
  rest.first() == separator and ender is some(';' | '<')
}

// If a name can begin at `at`, returns where its word begins. That's earlier only in a descriptor,
// such as (IJLcom/old/A;)V, where an L and any primitive types come first.
fn word_start(text: [u8], at: Size) -> Size? {
  require at <= text.size
  claim (result is not none) == rules.can_start_name(text, at)
  claim if result is some(start) {
    every between in start..at - 1 { primitive_types.has(text[between]) }
  }

  claim if result is some(start) {
    if text.get(at - 1) == 'L' { start < at } else { start == at }
  }

  var start = at
  if text.get(at - 1) == 'L' {
    start -= 1
    while start > 0 and primitive_types.has(text[start - 1]) { start -= 1 }
  }

  if is_word_byte(text, start - 1) { none } else { start }
}

fn is_word_byte(text: [u8], at: Int) -> Bool {
  claim result == rules.is_word_at(text, at)

  text.get(at) is some(byte) and word_bytes.has(byte)
}

fn longest_move_at(moves: [Move], text: [u8], at: Size) -> Size? {
  require at <= text.size
  claim if rules.can_start_name(text, at) {
    match result {
      some(index) => index < moves.size
        and rules.is_mention(text, at, moves[index].from)
        and rules.is_longest(moves[index], moves, text, at)
      none => every move in moves { not rules.is_mention(text, at, move.from) }
    }
  }

  var longest: Size? = none
  for index, move in moves {
    if longest is some(other) and moves[other].from.size >= move.from.size { continue }
    is_spelled = spells(text[at..], move.from, '.') or spells(text[at..], move.from, '/')
    if is_spelled and not is_word_byte(text, at + move.from.size) { longest = index }
  }

  longest
}

// Whether `text` starts with `package`, with `separator` between its parts.
fn spells(text: [u8], package: [u8], separator: u8) -> Bool {
  claim result == rules.is_spelled(text, 0, package, separator)

  for at, byte in package {
    if text.get(at) != (if byte == '/' { separator } else { byte }) { return false }
  }

  true
}
