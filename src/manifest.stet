// Renames the main class in a jar's manifest. That's a list of headers, whose main section ends at
// the first empty line. A line that starts with a space continues the one above.
import ./dotted_names { Edited }
import ./packages { Move }

const main_class = "Main-Class:"
const max_line_bytes = 72

pub fn rename(moves: [Move], contents: [u8]) -> Edited {
  in_utf8 = packages.in_utf8(moves)
  var edited = Edited {}, unread = contents, ending = "\r\n".bytes
  while not first_line(unread).text.is_empty() {
    // The file's last line may have no ending to go by.
    if not first_line(unread).ending.is_empty() { ending = first_line(unread).ending }

    header = first_header(unread)
    unread = unread[header.bytes.size..]
    if not header.joined.starts_with_no_case_ascii(main_class) {
      edited.keep(header.bytes)
      continue
    }

    var line = Edited {}
    line.keep(header.joined[..main_class.size])
    line.add_spaced_name(in_utf8, header.joined[main_class.size..])
    edited.rest.extend(line.rest + header.ending)
    edited.text.extend(
      if line.text == header.joined {
        header.bytes
      } else {
        wrap(line.text, ending) + header.ending
      }
    )
  }

  edited.keep(unread)

  // Wrapping may have split another mention, so the search gets the lines joined as well.
  joined = edited.rest.replace("\r\n ", "").replace("\n ", "").replace("\r ", "")
  edited.rest.extend(concat(["\n", joined]))
  edited
}

data Line { text: [u8], ending: [u8] }

fn Line.size(self) -> Size { @text.size + @ending.size }

fn first_line(bytes: [u8]) -> Line {
  end = bytes.find_in_or_end(dotted_names.line_ends)
  ending_size = if bytes[end..].starts_with("\r\n") { 2 } else { 1 }
  Line { text: bytes[..end], ending: bytes[end..].first_items(ending_size) }
}

// `bytes` are all of a header's lines, and `ending` is the last one's.
data Header { bytes: [u8], joined: List<u8>, ending: [u8] }

fn first_header(bytes: [u8]) -> Header {
  var line = first_line(bytes)
  var joined = copy line.text, size = line.size()
  while bytes.get(size) == ' ' {
    line = first_line(bytes[size..])
    joined.extend(line.text[1..])
    size += line.size()
  }

  Header { bytes: bytes[..size], joined, ending: line.ending }
}

// No character is split between two lines.
fn wrap(header: [u8], ending: [u8]) -> List<u8> {
  var wrapped = List<u8>(), rest = header, room = max_line_bytes
  while rest.size > room {
    line = rest[..room].trim_partial_char()
    wrapped.extend(concat([line, ending, " "]))
    rest = rest[line.size..]
    room = max_line_bytes - 1
  }

  wrapped + rest
}
