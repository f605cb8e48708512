// The files that the inputs hold, and where each one came from. It's main that reads them.
import ./jar_format { BadJar }
import ./jar_reader
import ./meta_inf

// Something that the command line names.
pub type Input =
  | named_class(name: Text, contents: List<u8>)  // It's in no jar or folder, so it has no path.
  | container(List<Source>)

pub data Origin {
  // The jar or the folder that the file is in, as that was named.
  container: Text,
  // Its path from the top of that.
  path: Text,
  // What to call it in a message.
  name: Text,
}

// A file to be read, and its place among its container's files.
pub data Source { origin: Origin, position: Int, location: Location }

pub fn Source.kind(self) -> meta_inf.Kind { meta_inf.kind_of(@origin.path) }

pub type Location = on_disk(Path) | in_jar(jar: Frozen<List<u8>>, jar_reader.Entry)

pub data InputFile { origin: Origin, contents: List<u8> }

// A file that can't be renamed or saved, by what it's called in a message.
pub data Refusal { name: Text, reason: Text }

pub fn list_jar(name: Str, jar: Frozen<List<u8>>) -> List<Source> {
  entries = jar_reader.list_files(jar.value) catch fault { fail refusal_of(name, fault) }
  var sources = List<Source>()
  for position, entry in entries {
    origin = Origin { container: name, path: entry.path, name: name_in_jar(name, entry.path) }
    sources.push(Source { origin, position, location: :in_jar(jar, entry) })
  }

  sources
}

// This is how Java names an entry.
fn name_in_jar(jar: Str, path: Str) -> Text { "{jar}!/{path}" }

pub fn refusal_of(jar: Str, fault: BadJar) -> Refusal {
  name = if fault.entry is some(path) { name_in_jar(jar, path) } else { Text(jar) }
  Refusal { name, reason: fault.problem.message }
}
