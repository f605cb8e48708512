// Two common spellings hide a package from the search for whole words: -Dcom.old.debug on a command
// line, and com\.old in a pattern. This spells them plainly, so that the same search can find them.
import ./mention_rules as rules

// Returns `text` with two spaces for each -D, and without the backslashes just before each dot.
// Returns none if it has neither.
pub fn respell(text: [u8]) -> List<u8>? {
  claim (result else text) == rules.respelled(text)
  claim if result is none { rules.origins(text) == range_list(0, text.size) }

  if not text.contains("-D") and not text.contains(`\.`) {
    proof stays_the_same(text, text.size)
    return none
  }

  var plain = List<u8>()
  for at, is_escape in find_escapes(text) {
    invariant plain == rules.respelled_before(text, at)

    if is_escape { continue }
    is_in_option = text[at..].starts_with("-D") or text[..=at].ends_with("-D")
    plain.push(if is_in_option { ' ' } else { text[at] })
  }

  plain
}

proof fn stays_the_same(text: [u8], end: Int) {
  require 0 <= end <= text.size, not text.contains("-D"), not text.contains(`\.`)
  decreases end
  claim rules.origins_before(text, end) == range_list(0, end)
  claim rules.respelled_before(text, end) == text[..end]

  if end > 0 {
    stays_the_same(text, end - 1)
    escapes_nothing(text, end - 1)
  }
}

proof fn escapes_nothing(text: [u8], at: Int) {
  require not text.contains(`\.`)
  decreases text.size - at
  claim not rules.escapes_dot(text, at)

  if at < text.size { escapes_nothing(text, at + 1) }
}

// For each byte of the respelled text, returns where it is in `text`.
pub fn origins(text: [u8]) -> List<Int> {
  claim result == rules.origins(text)

  var kept = List<Int>()
  for at, is_escape in find_escapes(text) {
    if not is_escape { kept.push(at) }
  }

  kept
}

// For each byte, returns whether it's one of the backslashes just before a dot.
fn find_escapes(text: [u8]) -> List<Bool> {
  claim result.size == text.size
  claim every at, is_escape in result { is_escape == rules.escapes_dot(text, at) }

  var escapes = List.filled(text.size, false)
  for at in reverse 0..text.size - 1 {
    escapes[at] = text[at] == '\\' and (text[at + 1] == '.' or escapes[at + 1])
  }

  escapes
}
