// A service file has the name of a class, and lists the classes that provide it, one on each line.
import system
import ./dotted_names { Edited }
import ./packages { Move, Utf8Renamer }

// Renames the last part of a service file's path.
pub fn rename_path(moves: [Move], path: Str) -> Edited {
  bytes = system.raw_name_bytes(path)
  name = bytes.cut_last('/').1 else bytes
  var edited = Edited {}
  edited.keep(bytes[..bytes.size - name.size])
  edited.add_name(Utf8Renamer(moves), name)
  edited
}

pub fn new_path(moves: [Move], path: Str) -> Text {
  system.decode_file_name(rename_path(moves, path).text)
}

pub fn rename(moves: [Move], contents: [u8]) -> Edited {
  renamer = Utf8Renamer(moves)
  var edited = Edited {}, unread = contents
  while not unread.is_empty() {
    line = unread.first_items(unread.find_in_or_end(dotted_names.line_ends) + 1)
    name_end = line.find_or_end('#')
    edited.add_spaced_name(renamer, line[..name_end])
    edited.keep(line[name_end..])
    unread = unread[line.size..]
  }

  edited
}

// The new names of the providers that a service file lists.
pub fn new_providers(moves: [Move], contents: [u8]) -> List<List<u8>> {
  renamed = rename(moves, contents).text
  var providers = List<List<u8>>()
  for line in renamed.split_in(dotted_names.line_ends) {
    if dotted_names.name_in(line.cut('#').0) is some(name) { providers.push(name) }
  }

  providers
}

// `part` is in `text`, and neither its first line nor its last runs into another.
pub spec fn has_lines(text: [u8], part: [u8]) -> Bool {
  any start in 0..=text.size { has_lines_at(text, start, part) }
}

spec fn has_lines_at(text: [u8], start: Int, part: [u8]) -> Bool {
  end = start + part.size
  0 <= start
    and end <= text.size
    and text[start..end] == part
    and text.get(start - 1) is none | some('\n')
    and (part.last() == '\n' or text.get(end) is none | some('\n'))
}

// Joins the renamed files of one service, less any that equals an earlier one.
pub fn join(files: [Edited]) -> Edited {
  // No provider is lost.
  claim every file in files { has_lines(result.text, file.text) }

  var joined = Edited {}, seen = Set<List<u8>>(), needs_line_feed = false
  spec var starts = SpecMap<[u8], Int>()
  for index, file in files {
    invariant every done in files[..index] { seen.has(done.text) }
    invariant needs_line_feed or joined.text.last() is none | some('\n')
    invariant every text in seen {
      starts.get(text) is some(start)
        and has_lines_at(joined.text, start, text)
        and (needs_line_feed or text.last() == '\n' or start + text.size < joined.text.size)
    }

    if not seen.add(file.text) { continue }
    if needs_line_feed { joined.keep("\n") }
    spec starts = starts.with_entry(file.text, joined.text.size)
    joined.text.extend(file.text)
    joined.rest.extend(file.rest)
    needs_line_feed = not file.text.ends_with("\n")
  }

  joined
}
