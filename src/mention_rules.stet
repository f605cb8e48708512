// What it means for free text to mention a package, for claims. This shares no helper with the
// search in mentions.stet, so that a slip there can't change both.
import ./packages { Move }

// `text` mentions a package that moves.
pub spec fn has_old_name(moves: [Move], text: [u8]) -> Bool {
  any at in 0..text.size { is_old_name_at(moves, text, at) }
}

pub spec fn is_old_name_at(moves: [Move], text: [u8], at: Int) -> Bool {
  any move in moves {
    move.from != move.to
      and is_mention(text, at, move.from)
      and not is_in_kept_name(moves, text, at, move.from.size)
  }
}

// The mention of `size` bytes at `at` gives way to one of a package that stays, which either
// starts earlier and overlaps it, or starts there too and is no shorter.
pub spec fn is_in_kept_name(moves: [Move], text: [u8], at: Int, size: Int) -> Bool {
  any start in 0..=at {
    any kept in moves {
      kept.from == kept.to
        and is_mention(text, start, kept.from)
        and ends_as_package(text, start, kept.from)
        and at < start + kept.from.size
        and (start < at or size <= kept.from.size)
    }
  }
}

// `package` is spelled at `at`, with dots or with slashes, and isn't part of a longer word.
pub spec fn is_mention(text: [u8], at: Int, package: [u8]) -> Bool {
  (is_spelled(text, at, package, '.') or is_spelled(text, at, package, '/'))
    and can_start_name(text, at)
    and not is_word_at(text, at + package.size)
}

// No other move has a longer package that's mentioned at `at`.
pub spec fn is_longest(move: Move, moves: [Move], text: [u8], at: Int) -> Bool {
  every other in moves {
    if is_mention(text, at, other.from) { other.from.size <= move.from.size }
  }
}

pub spec fn is_spelled(text: [u8], at: Int, package: [u8], separator: u8) -> Bool {
  every offset, byte in package {
    text.get(at + offset) == (if byte == '/' { separator } else { byte })
  }
}

// A name starts a word, or follows the L of a type, which may follow primitive types.
pub spec fn can_start_name(text: [u8], at: Int) -> Bool {
  not is_word_at(text, at - 1)
    or (text.get(at - 1) == 'L' and any start in 0..at {
      not is_word_at(text, start - 1) and every between in start..at - 1 {
        text.get(between) is some('B' | 'C' | 'D' | 'F' | 'I' | 'J' | 'S' | 'Z' | 'V')
      }
    })
}

// What's spelled at `at` is the package itself, and not a class or a file with its name.
pub spec fn ends_as_package(text: [u8], at: Int, package: [u8]) -> Bool {
  match text.get(at + package.size) {
    some('.') => is_spelled(text, at, package, '.')
    some('/') => is_spelled(text, at, package, '/')
    else => not is_name_at(text, at + package.size) and text.get(at - 1) != 'L'
  }
}

pub spec fn is_word_at(text: [u8], at: Int) -> Bool {
  text.get(at) is some('a'..='z' | 'A'..='Z' | '0'..='9' | '_' | '$')
}

// The byte at `at` can be part of a package's name.
pub spec fn is_name_at(text: [u8], at: Int) -> Bool {
  is_word_at(text, at) or text.get(at) is some('.' | '/' | '-' | 0x80..=0xff)
}
