// Searches a constant's text, a path or a file's contents for an old package to report.
import ./mention_rules
import ./mentions { Mention }
import ./modified_utf8
import ./packages { Move }
import ./spellings

// The old package that a mention names, with dots.
pub fn mentioned_package(mention: Mention) -> Text { packages.with_dots(mention.move.from) }

// An old package that `text` may mention. There's always one if it mentions a package that moves.
pub fn first_package_in(moves: [Move], text: [u8]) -> Text? {
  claim if mention_rules.has_old_name_in_any_spelling(moves, text) { result is not none }
  claim if result is not none {
    mention_rules.has_whole_name(moves, text)
      or mention_rules.has_whole_name(moves, mention_rules.respelled(text))
  }

  first_plain_package(moves, text) else first_plain_package(moves, try spellings.respell(text))
}

// The same, leaving out the spellings -Dcom.old and com\.old.
fn first_plain_package(moves: [Move], text: [u8]) -> Text? {
  claim if mention_rules.has_old_name(moves, text) { result is not none }
  claim if result is not none { mention_rules.has_whole_name(moves, text) }

  mentions.find(moves, text).first().map(mention => mentioned_package(mention))
}

pub spec fn file_has_old_name(moves: [Move], contents: [u8]) -> Bool {
  mention_rules.has_old_name(moves, modified_utf8.from_utf8(contents))
    or mention_rules.has_old_name(moves, modified_utf8.from_utf8(mention_rules.respelled(contents)))
}

// An old package that the contents of a file that isn't a class may mention.
pub fn first_package_in_file(moves: [Move], contents: [u8]) -> Text? {
  claim if file_has_old_name(moves, contents) { result is not none }

  first_plain_package_in_file(moves, contents)
    else first_plain_package_in_file(moves, try spellings.respell(contents))
}

fn first_plain_package_in_file(moves: [Move], contents: [u8]) -> Text? {
  claim if mention_rules.has_old_name(moves, modified_utf8.from_utf8(contents)) {
    result is not none
  }

  if first_plain_package(moves, modified_utf8.from_utf8(contents)) is some(package) {
    return package
  }

  is_binary = contents.any(byte => byte < ' ' and not byte.is_space())
  if not is_binary { return none }
  first_plain_package(moves, modified_utf8.from_utf8(without_lengths(contents)))
}

// In a binary file, a name often comes right after its length, whose last byte may look like a
// letter. That follows a high byte or a tag, so this blanks whatever follows a control character.
fn without_lengths(contents: [u8]) -> List<u8> {
  var blanked = copy contents
  for at in 1..contents.size {
    if contents[at - 1] < ' ' { blanked[at] = ' ' }
  }

  blanked
}

const zip_mark: [u8; 4] = [0x50, 0x4b, 0x03, 0x04]
const gzip_mark: [u8; 2] = [0x1f, 0x8b]

// The search can't see into such a file. A jar is a zip file.
pub fn is_compressed(contents: [u8]) -> Bool {
  contents.starts_with(zip_mark) or contents.starts_with(gzip_mark)
}
