// What the user is told about a file: whatever may still mention an old name, and each string that
// was changed.
import printf
import ./mention_rules
import ./mentions { Mention }
import ./modified_utf8
import ./packages { Move }
import ./spellings

pub table Place | words: Str {
  string        | "string"
  text          | "text"
  unused_text   | "unused text"
}

pub type Finding =
  | in_constant(place: Place, number: Int, package: Text, text: List<u8>)
  | changed_string(number: Int, before: List<u8>, after: List<u8>)
  | stale_hash(number: Int)
  | in_debug_text(package: Text)
  | in_file_name(package: Text)
  | in_file_contents(package: Text)
  | unfamiliar_attribute(name: List<u8>)
  | joined_packages(new_package: List<u8>)
  | compressed_file
  | class_path
  | native_methods
  | wrong_path(read_from: Text)
  | signature_left_out(input: Text)
  | copy_left_out(input: Text)
  | skipped(input: Text)

// The old package that a mention names, with dots.
pub fn package_of(mention: Mention) -> Text { with_dots(mention.move.from) }

fn with_dots(package: [u8]) -> Text {
  modified_utf8.to_utf8(package).utf8_lossy().replace("/", ".")
}

// An old package that `text` may mention. There's always one if it mentions a package that moves.
pub fn first_package_in(moves: [Move], text: [u8]) -> Text? {
  claim if mention_rules.has_old_name_in_any_spelling(moves, text) { result is not none }
  claim if result is not none {
    mention_rules.has_whole_name(moves, text)
      or mention_rules.has_whole_name(moves, mention_rules.respelled(text))
  }

  first_plain_package(moves, text) else first_plain_package(moves, try spellings.respell(text))
}

// The same, leaving out the spellings -Dcom.old and com\.old.
fn first_plain_package(moves: [Move], text: [u8]) -> Text? {
  claim if mention_rules.has_old_name(moves, text) { result is not none }
  claim if result is not none { mention_rules.has_whole_name(moves, text) }

  mentions.find(moves, text).first().map(mention => package_of(mention))
}

pub spec fn file_has_old_name(moves: [Move], contents: [u8]) -> Bool {
  mention_rules.has_old_name(moves, modified_utf8.from_utf8(contents))
    or mention_rules.has_old_name(moves, modified_utf8.from_utf8(mention_rules.respelled(contents)))
}

// An old package that the contents of a file that isn't a class may mention.
pub fn first_package_in_file(moves: [Move], contents: [u8]) -> Text? {
  claim if file_has_old_name(moves, contents) { result is not none }

  first_plain_package_in_file(moves, contents)
    else first_plain_package_in_file(moves, try spellings.respell(contents))
}

fn first_plain_package_in_file(moves: [Move], contents: [u8]) -> Text? {
  claim if mention_rules.has_old_name(moves, modified_utf8.from_utf8(contents)) {
    result is not none
  }

  if first_plain_package(moves, modified_utf8.from_utf8(contents)) is some(package) {
    return package
  }

  is_binary = contents.any(byte => byte < ' ' and not byte.is_space())
  if not is_binary { return none }
  first_plain_package(moves, modified_utf8.from_utf8(without_lengths(contents)))
}

// In a binary file, a name often comes right after its length, whose last byte may look like a
// letter. That follows a high byte or a tag, so this blanks whatever follows a control character.
fn without_lengths(contents: [u8]) -> List<u8> {
  var blanked = copy contents
  for at in 1..contents.size {
    if contents[at - 1] < ' ' { blanked[at] = ' ' }
  }

  blanked
}

const zip_mark: [u8; 4] = [0x50, 0x4b, 0x03, 0x04]
const gzip_mark: [u8; 2] = [0x1f, 0x8b]

// The search can't see into such a file. A jar is a zip file.
pub fn is_compressed(contents: [u8]) -> Bool {
  contents.starts_with(zip_mark) or contents.starts_with(gzip_mark)
}

// Returns the report's line for a finding in the output file at `path`.
pub fn Finding.line(self, path: Str) -> Text {
  message = match self {
    :in_constant(place, number, package, text) =>
      "{place.words} #{number} mentions {package}: {quoted(text)}"
    :changed_string(number, before, after) =>
      "string #{number} changed from {quoted(before)} to {quoted(after)}"
    :stale_hash(number) =>
      "string #{number} may be a case of a switch, which still looks for the old string's hash"
    :in_debug_text(package) => "SourceDebugExtension mentions {package}"
    :in_file_name(package) => "file name mentions {package}"
    :in_file_contents(package) => "file mentions {package}"
    :unfamiliar_attribute(name) => "unfamiliar attribute {quoted(name)} was copied unchanged"
    :joined_packages(new_package) =>
      "two packages that it names become {printf.replace_control_chars(with_dots(new_package))}"
    :compressed_file => "compressed file was copied unchanged, and may hide old names"
    :class_path => "Class-Path was kept, and may load the old classes"
    :native_methods => "has native methods, whose library needs the new name"
    :wrong_path(read_from) => {
      shown = printf.replace_control_chars(read_from)
      "was read from {shown}, which isn't the path that its name gives"
    }
    :signature_left_out(input) => "signature in {printf.replace_control_chars(input)} was left out"
    :copy_left_out(input) =>
      "the copy in {printf.replace_control_chars(input)} differs, and was left out"
    :skipped(input) => "file in {printf.replace_control_chars(input)} was left out, as asked"
  }

  "{printf.replace_control_chars(path)}: {message}\n"
}

// Shows a constant's text on one line, with nothing that a terminal would act on.
fn quoted(encoded: [u8]) -> Text {
  var shown = "\""
  for char in modified_utf8.to_utf8(encoded).utf8_lossy().chars {
    match char {
      '"' | '\\' => shown.add("\\{char}")
      '\n' => shown.add("\\n")
      else => if char.is_unsafe_to_print() {
        shown.add("\\u{Int(char).hex(4)}")
      } else {
        shown.push_char(char)
      }
    }
  }

  shown + "\""
}

expect quoted("é \"a\\b\"\n") == `"é \"a\\b\"\n"`
expect quoted([0x1b, 0xc0, 0x80, 0xff]) == `"\u001b\u0000�"`
