// What it means for free text to mention a package, for claims. This shares no helper with the
// search in mentions.stet, so that a slip there can't change both.
import ./packages { Move }

// `text` mentions a package that moves.
pub spec fn has_old_name(moves: [Move], text: [u8]) -> Bool {
  any at in 0..text.size { is_old_name_at(moves, text, at) }
}

// `text` has some OLD as a whole word. No other text may be reported.
pub spec fn has_whole_name(moves: [Move], text: [u8]) -> Bool {
  any at in 0..=text.size {
    any move in moves { is_mention(text, at, move.from) }
  }
}

pub spec fn is_old_name_at(moves: [Move], text: [u8], at: Int) -> Bool {
  any move in moves {
    move.from != move.to
      and is_mention(text, at, move.from)
      and not is_in_kept_name(moves, text, at, move.from.size)
  }
}

// The mention of `size` bytes at `at` gives way to one of a package that stays, which either
// starts earlier and overlaps it, or starts there too and is no shorter.
pub spec fn is_in_kept_name(moves: [Move], text: [u8], at: Int, size: Int) -> Bool {
  any start in 0..=at {
    any kept in moves {
      kept.from == kept.to
        and is_mention(text, start, kept.from)
        and ends_as_package(text, start, kept.from)
        and at < start + kept.from.size
        and (start < at or size <= kept.from.size)
    }
  }
}

// `package` is spelled at `at`, with dots or with slashes, and isn't part of a longer word.
pub spec fn is_mention(text: [u8], at: Int, package: [u8]) -> Bool {
  (is_spelled(text, at, package, '.') or is_spelled(text, at, package, '/'))
    and can_start_name(text, at)
    and not is_word_at(text, at + package.size)
}

// No other move has a longer package that's mentioned at `at`.
pub spec fn is_longest(move: Move, moves: [Move], text: [u8], at: Int) -> Bool {
  every other in moves {
    if is_mention(text, at, other.from) { other.from.size <= move.from.size }
  }
}

pub spec fn is_spelled(text: [u8], at: Int, package: [u8], separator: u8) -> Bool {
  every offset, byte in package {
    text.get(at + offset) == (if byte == '/' { separator } else { byte })
  }
}

// A name starts a word, or follows the L of a type, which may follow primitive types.
pub spec fn can_start_name(text: [u8], at: Int) -> Bool {
  not is_word_at(text, at - 1)
    or (text.get(at - 1) == 'L' and any start in 0..at {
      not is_word_at(text, start - 1) and every between in start..at - 1 {
        text.get(between) is some('B' | 'C' | 'D' | 'F' | 'I' | 'J' | 'S' | 'Z' | 'V')
      }
    })
}

// What's spelled at `at` is the package itself, and not a class or a file with its name.
pub spec fn ends_as_package(text: [u8], at: Int, package: [u8]) -> Bool {
  match text.get(at + package.size) {
    some('.') => is_spelled(text, at, package, '.')
    some('/') => is_spelled(text, at, package, '/')
    else => not is_name_at(text, at + package.size) and text.get(at - 1) != 'L'
  }
}

pub spec fn is_word_at(text: [u8], at: Int) -> Bool {
  text.get(at) is some('a'..='z' | 'A'..='Z' | '0'..='9' | '_' | '$')
}

// The byte at `at` can be part of a package's name.
pub spec fn is_name_at(text: [u8], at: Int) -> Bool {
  is_word_at(text, at) or text.get(at) is some('.' | '/' | '-' | 0x80..=0xff)
}

// ## Other spellings

// `text` mentions a package that moves, perhaps as in -Dcom.old.debug or com\.old.
pub spec fn has_old_name_in_any_spelling(moves: [Move], text: [u8]) -> Bool {
  has_old_name(moves, text) or has_old_name(moves, respelled(text))
}

// `text` if each -D were two spaces, and the backslashes just before each dot were dropped.
pub spec fn respelled(text: [u8]) -> [u8] { respelled_before(text, text.size) }

pub spec fn respelled_before(text: [u8], end: Int) -> [u8] {
  origins_before(text, end)
    .map(at => if is_in_option(text, at) { ' ' } else { text.get(at) else 0 })
}

// For each byte of `respelled(text)`, where it is in `text`.
pub spec fn origins(text: [u8]) -> [Int] { origins_before(text, text.size) }

pub spec fn origins_before(text: [u8], end: Int) -> [Int] {
  range_list(0, end).filter(at => not escapes_dot(text, at))
}

pub spec fn is_in_option(text: [u8], at: Int) -> Bool {
  any start in at - 1..=at { text.get(start) == '-' and text.get(start + 1) == 'D' }
}

pub spec fn escapes_dot(text: [u8], at: Int) -> Bool {
  decreases text.size - at

  text.get(at) == '\\' and (text.get(at + 1) == '.' or escapes_dot(text, at + 1))
}

// ## Replacing

// The old package of `move` is spelled at `start`, and gives way to the new one.
pub spec data Replacement { start: Int, move: Move, separator: u8 }

pub spec fn Replacement.end(self) -> Int { @start + @move.from.size }

pub spec fn differs_in_whole_names(moves: [Move], text: [u8], rewritten: [u8]) -> Bool {
  any replacements: List<Replacement> {
    with_replacements(text, replacements) == rewritten
      and every replacement in replacements { replacement.is_whole_name(moves, text) }
  }
}

// No old name is left, in any spelling.
pub spec fn replaces_every_name(moves: [Move], text: [u8], rewritten: [u8]) -> Bool {
  any replacements: List<Replacement> {
    with_replacements(text, replacements) == rewritten
      and (every at in 0..text.size {
        if is_old_name_at(moves, text, at) { replaces(replacements, at) }
      })
      and every at, origin in origins(text) {
        if is_old_name_at(moves, respelled(text), at) { replaces(replacements, origin) }
      }
  }
}

pub spec fn replaces(replacements: [Replacement], at: Int) -> Bool {
  any replacement in replacements { replacement.start <= at < replacement.end() }
}

// `text` with just these replacements made, or none if they overlap or aren't in order.
pub spec fn with_replacements(text: [u8], replacements: [Replacement]) -> [u8]? {
  decreases replacements.size

  last = replacements.last() else return text
  if not (0 <= last.start and last.end() <= text.size) { return none }
  before = try with_replacements(text[..last.start], replacements[..replacements.size - 1])
  before + spelled(last.move.to, last.separator) + text[last.end()..]
}

pub spec fn spelled(package: [u8], separator: u8) -> [u8] {
  package.map(byte => if byte == '/' { separator } else { byte })
}

// What's replaced is the longest OLD there, and all of a name's leading packages.
pub spec fn Replacement.is_whole_name(self, moves: [Move], text: [u8]) -> Bool {
  moves.has(@move)
    and @separator is '.' | '/'
    and is_spelled(text, @start, @move.from, @separator)
    and is_longest(@move, moves, text, @start)
    and stands_apart(text, @start, @end(), @separator)
}

// The bytes from `start` to `end` aren't part of another name, as com.old is in com.older,
// com.old-extras, telecom.old, org.com.old, org/com/old and a/Lcom/old/A;, and as old is in
// org/old.txt.
pub spec fn stands_apart(text: [u8], start: Int, end: Int, separator: u8) -> Bool {
  can_start_name(text, start)
    and (text.get(end) == separator or not is_name_at(text, end))
    and match text.get(start - 1) {
      some('L') => text.get(end) == separator and text.get(start - 2) is not some('.' | '/')
      some('/') => not is_name_at(text, start - 2)
        or (separator == '.' and any at in start..end { text.get(at) == '.' })
      else => not is_name_at(text, start - 1)
    }
}

// `package` is at the very start of a longer name, as in "see com.old.A", so there's no doubt.
pub spec fn is_plain(text: [u8], at: Int, package: [u8]) -> Bool {
  end = at + package.size
  not is_name_at(text, at - 1)
    and text.get(end) is some(separator)
    and separator is '.' | '/'
    and is_spelled(text, at, package, separator)
    and is_word_at(text, end + 1)
}
