// Reads and edits a jar's manifest. That's a list of headers, whose main section ends at the first
// empty line. A line that starts with a space continues the one above.
import ./dotted_names { Edited }
import ./packages { Move }

const main_class = "Main-Class:"
const class_path = "Class-Path:"
const multi_release = "Multi-Release:"
const multi_release_on = "Multi-Release: true"
const max_line_bytes = 72

// Renames the main class.
pub fn rename(moves: [Move], contents: [u8]) -> Edited {
  in_utf8 = packages.in_utf8(moves)
  var edited = Edited {}, unread = contents, ending = "\r\n".bytes
  for header in main_section(contents) {
    // The file's last line may have no ending to go by.
    if not first_line(unread).ending.is_empty() { ending = first_line(unread).ending }

    unread = unread[header.bytes.size..]
    if not header.has_name(main_class) {
      edited.keep(header.bytes)
      continue
    }

    var line = Edited {}
    line.keep(header.joined[..main_class.size])
    line.add_spaced_name(in_utf8, header.joined[main_class.size..])
    edited.rest.extend(line.rest + header.ending)
    edited.text.extend(
      if line.text == header.joined {
        header.bytes
      } else {
        wrap(line.text, ending) + header.ending
      }
    )
  }

  edited.keep(unread)

  // Wrapping may have split another mention, so the search gets the lines joined as well.
  joined = edited.rest.replace("\r\n ", "").replace("\n ", "").replace("\r ", "")
  edited.rest.extend(concat(["\n", joined]))
  edited
}

pub fn has_class_path(contents: [u8]) -> Bool {
  main_section(contents).any(header => header.has_name(class_path))
}

pub fn is_multi_release(contents: [u8]) -> Bool {
  main_section(contents).any(header => header.joined.equals_no_case_ascii(multi_release_on))
}

// Sets Multi-Release to true, on one whole line, since Java sees it in no other form.
pub fn with_multi_release(contents: [u8]) -> List<u8> {
  var text = List<u8>(), unread = contents, ending = "\r\n".bytes, is_set = false
  for header in main_section(contents) {
    if not header.ending.is_empty() {
      ending = header.ending
    } else if not header.has_name(multi_release) {
      break  // Java ignores a last header that has no ending, so that has to stay last.
    }

    unread = unread[header.bytes.size..]
    line = concat([multi_release_on, ending])
    is_stale = header.has_name(multi_release) and not header.bytes.equals_no_case_ascii(line)
    text.extend(if is_stale { line[..] } else { header.bytes })
    if header.has_name(multi_release) { is_set = true }
  }

  if not is_set { text.extend(concat([multi_release_on, ending])) }
  if unread.starts_with(" ") { text.extend(ending) }  // A stray space mustn't continue that line.
  text + unread
}

data Line { text: [u8], ending: [u8] }

fn Line.size(self) -> Size { @text.size + @ending.size }

fn first_line(bytes: [u8]) -> Line {
  end = bytes.find_in_or_end(dotted_names.line_ends)
  ending_size = if bytes[end..].starts_with("\r\n") { 2 } else { 1 }
  Line { text: bytes[..end], ending: bytes[end..].first_items(ending_size) }
}

// `bytes` are all of a header's lines, and `ending` is the last one's.
data Header { bytes: [u8], joined: List<u8>, ending: [u8] }

// `name` ends with its colon.
fn Header.has_name(self, name: Str) -> Bool { @joined.starts_with_no_case_ascii(name) }

// The main section's headers, one at a time.
type MainSection { unread: [u8] }

MainSection is Iterator {
  fn next(edit self) -> Header? {
    if first_line(@unread).text.is_empty() { return none }
    header = first_header(@unread)
    @unread = @unread[header.bytes.size..]
    header
  }
}

fn main_section(contents: [u8]) -> MainSection { MainSection { unread: contents } }

fn first_header(bytes: [u8]) -> Header {
  var line = first_line(bytes)
  var joined = copy line.text, size = line.size()
  while bytes.get(size) == ' ' {
    line = first_line(bytes[size..])
    joined.extend(line.text[1..])
    size += line.size()
  }

  Header { bytes: bytes[..size], joined, ending: line.ending }
}

// No character is split between two lines.
fn wrap(header: [u8], ending: [u8]) -> List<u8> {
  var wrapped = List<u8>(), rest = header, room = max_line_bytes
  while rest.size > room {
    line = rest[..room].trim_partial_char()
    wrapped.extend(concat([line, ending, " "]))
    rest = rest[line.size..]
    room = max_line_bytes - 1
  }

  wrapped + rest
}
