// Reads and edits a jar's manifest. That's a list of headers, whose main section ends at the first
// empty line. A line that starts with a space continues the one above.
import ./dotted_names { Edited }
import ./packages { Move, Utf8Renamer }

const main_class = "Main-Class:"
const class_path = "Class-Path:"
const multi_release = "Multi-Release:"
const multi_release_on = "Multi-Release: true"
const max_line_bytes = 72
const default_ending = "\r\n"

// Renames the main class.
pub fn rename(moves: [Move], contents: [u8]) -> Edited {
  renamer = Utf8Renamer(moves)
  var edited = Edited {}, section = main_section(contents)
  while section.next() is some(header) {
    if not header.has_name(main_class) {
      edited.keep(header.bytes)
      continue
    }

    var line = Edited {}
    line.keep(header.unfolded[..main_class.size])
    line.add_spaced_name(renamer, header.unfolded[main_class.size..])
    edited.rest.extend(line.rest + header.ending)
    edited.text.extend(
      if line.text == header.unfolded {
        header.bytes
      } else {
        wrap(line.text, section.wrap_ending) + header.ending
      }
    )
  }

  edited.keep(section.unread)
  edited
}

// What to search for mentions, given the `rest` of a renamed manifest. Wrapping may have split a
// mention, so that's the text as it is, and then again with each header on one line.
pub fn text_to_search(rest: [u8]) -> List<u8> {
  unfolded = rest.replace("\r\n ", "").replace("\n ", "").replace("\r ", "")
  concat([rest, "\n", unfolded])
}

pub fn has_class_path(contents: [u8]) -> Bool {
  main_section(contents).any(header => header.has_name(class_path))
}

pub fn is_multi_release(contents: [u8]) -> Bool {
  main_section(contents).any(header => header.unfolded.equals_no_case_ascii(multi_release_on))
}

// Sets Multi-Release to true, on one whole line, since Java sees it in no other form.
pub fn with_multi_release(contents: [u8]) -> List<u8> {
  var text = List<u8>(), section = main_section(contents), is_set = false
  var unended: [u8] = []
  while section.next() is some(header) {
    if header.has_name(multi_release) {
      line = concat([multi_release_on, section.header_ending])
      text.extend(if header.bytes.equals_no_case_ascii(line) { header.bytes } else { line[..] })
      is_set = true
    } else if header.ending.is_empty() {
      unended = header.bytes  // Java ignores such a last header, so it has to stay last.
    } else {
      text.extend(header.bytes)
    }
  }

  if not is_set {
    text.extend(concat([multi_release_on, section.header_ending]))
  }

  // A stray space mustn't continue that line.
  if unended.starts_with(" ") { text.extend(section.header_ending) }
  text.extend(unended)
  text + section.unread
}

data Line { text: [u8], ending: [u8] }

fn Line.size(self) -> Size { @text.size + @ending.size }

fn first_line(bytes: [u8]) -> Line {
  end = bytes.find_in_or_end(dotted_names.line_ends)
  ending_size = if bytes[end..].starts_with("\r\n") { 2 } else { 1 }
  Line { text: bytes[..end], ending: bytes[end..].first_items(ending_size) }
}

data Header {
  // All of its lines, and their text as one line.
  bytes: [u8],
  unfolded: List<u8>,
  // Its last line's ending, which the file's last line may lack.
  ending: [u8],
}

// `name` ends with its colon.
fn Header.has_name(self, name: Str) -> Bool { @unfolded.starts_with_no_case_ascii(name) }

// Reads the main section's headers one at a time. A file may mix its line endings, so this keeps
// the two that an edit of the latest header needs. Where that has none, the one before it counts.
type MainSection {
  unread: [u8],
  // Its first line's ending, so that a header is wrapped again as it was before.
  wrap_ending: [u8],
  // Its last line's ending, for a line that replaces or follows it. Any other might be a CR just
  // before the LF of an empty line, and the section would then lose its end.
  header_ending: [u8],
}

fn main_section(contents: [u8]) -> MainSection {
  MainSection { unread: contents, wrap_ending: default_ending, header_ending: default_ending }
}

MainSection is Iterator {
  fn next(edit self) -> Header? {
    var line = first_line(@unread)
    if line.text.is_empty() { return none }
    if not line.ending.is_empty() { @wrap_ending = line.ending }

    var unfolded = copy line.text, size = line.size()
    while @unread.get(size) == ' ' {
      line = first_line(@unread[size..])
      unfolded.extend(line.text[1..])
      size += line.size()
    }

    if not line.ending.is_empty() { @header_ending = line.ending }
    bytes = @unread[..size]
    @unread = @unread[size..]
    Header { bytes, unfolded, ending: line.ending }
  }
}

// No character is split between two lines.
fn wrap(header: [u8], ending: [u8]) -> List<u8> {
  var wrapped = List<u8>(), rest = header, room = max_line_bytes
  while rest.size > room {
    line = rest[..room].trim_partial_char()
    wrapped.extend(concat([line, ending, " "]))
    rest = rest[line.size..]
    room = max_line_bytes - 1
  }

  wrapped + rest
}
