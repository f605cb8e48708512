// What the user is told about a file, and the words for it.
import printf
import ./modified_utf8
import ./packages { with_dots }

pub table Place | words: Str {
  string        | "string"
  text          | "text"
  unused_text   | "unused text"
}

pub type Finding =
  | in_constant(place: Place, number: Int, package: Text, text: List<u8>)
  | changed_string(number: Int, before: List<u8>, after: List<u8>)
  | stale_hash(number: Int)
  | in_debug_text(package: Text)
  | in_file_name(package: Text)
  | in_file_contents(package: Text)
  | unfamiliar_attribute(name: List<u8>)
  | colliding_packages(new_package: List<u8>)
  | compressed_file
  | class_path
  | native_methods
  | wrong_path(read_from: Text)
  | signature_left_out(input: Text)
  | copy_left_out(input: Text)
  | skipped(input: Text)

// Returns the report's line for a finding in the output file at `path`.
pub fn Finding.line(self, path: Str) -> Text {
  message = match self {
    :in_constant(place, number, package, text) =>
      "{place.words} #{number} mentions {package}: {quoted(text)}"
    :changed_string(number, before, after) =>
      "string #{number} changed from {quoted(before)} to {quoted(after)}"
    :stale_hash(number) =>
      "string #{number} may be a case of a switch, which still looks for the old string's hash"
    :in_debug_text(package) => "SourceDebugExtension mentions {package}"
    :in_file_name(package) => "file name mentions {package}"
    :in_file_contents(package) => "file mentions {package}"
    :unfamiliar_attribute(name) => "unfamiliar attribute {quoted(name)} was copied unchanged"
    :colliding_packages(new_package) =>
      "two packages that it names become {printf.replace_control_chars(with_dots(new_package))}"
    :compressed_file => "compressed file was copied unchanged, and may hide old names"
    :class_path => "Class-Path was kept, and may load the old classes"
    :native_methods => "has native methods, whose library needs the new name"
    :wrong_path(read_from) => {
      shown = printf.replace_control_chars(read_from)
      "was read from {shown}, which isn't the path that its name gives"
    }
    :signature_left_out(input) => "signature in {printf.replace_control_chars(input)} was left out"
    :copy_left_out(input) =>
      "the copy in {printf.replace_control_chars(input)} differs, and was left out"
    :skipped(input) => "file in {printf.replace_control_chars(input)} was left out, as asked"
  }

  "{printf.replace_control_chars(path)}: {message}\n"
}

// Shows a constant's text on one line, with nothing that a terminal would act on.
fn quoted(encoded: [u8]) -> Text {
  var shown = "\""
  for char in modified_utf8.to_utf8(encoded).utf8_lossy().chars {
    match char {
      '"' | '\\' => shown.add("\\{char}")
      '\n' => shown.add("\\n")
      else => if char.is_unsafe_to_print() {
        shown.add("\\u{Int(char).hex(4)}")
      } else {
        shown.push_char(char)
      }
    }
  }

  shown + "\""
}

expect quoted("é \"a\\b\"\n") == `"é \"a\\b\"\n"`
expect quoted([0x1b, 0xc0, 0x80, 0xff]) == `"\u001b\u0000�"`
