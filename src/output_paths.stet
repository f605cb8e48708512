// Which file has each path in the output, so that none takes the place of another, or of a folder.
import ./inputs { Refusal }
import ./layout

pub type OutputPaths {
  pub readonly occupants: Map<Text, Occupant> = Map(),
  // For each folder in the output, the name of an input that goes below it.
  folders: Map<Text, Text> = Map(),
}
  claim every method { @extends(old self) }

// Files are compared by their SHA-256, so that an output folder needn't be held in memory.
pub type Digest = [u8; 32]

pub data Occupant {
  // What to call its input in a message.
  name: Text,
  digest: Digest,
  // Whether it's kept in place of any later metadata with the same path.
  is_metadata: Bool,
}

pub fn OutputPaths.new() -> OutputPaths { OutputPaths {} }

// Each file of `before` is still there as it was.
pub spec fn OutputPaths.extends(self, before: OutputPaths) -> Bool {
  every path, file in before.occupants { @occupants.get(path)?.digest == file.digest }
}

// A file with this digest is at `path`. Either that was free `before`, or an equal copy was there.
pub spec fn OutputPaths.has_admitted(
  self,
  before: OutputPaths,
  path: Str,
  digest: Digest,
  is_first: Bool,
) -> Bool {
  @occupants.get(path)?.digest == digest and match before.occupants.get(path) {
    none => is_first
    some(earlier) => not is_first and earlier.digest == digest
  }
}

// Of several different files below META-INF that have one path, the first is kept.
pub fn OutputPaths.keeps_other_metadata(self, path: Str, digest: Digest) -> Bool {
  @occupants.get(path) is some(first) and first.is_metadata and first.digest != digest
}

// Gives `path` to `file`. Returns false if an equal copy is there.
pub fn OutputPaths.admit(edit self, path: Str, take file: Occupant) -> Bool {
  claim if succeeds { @has_admitted(old self, path, (old file).digest, result) }

  // No path is taken but this one.
  claim every other: Text {
    other == path or identical(@occupants.get(other), (old @occupants).get(other))
  }

  first = @occupants.get(path) else {
    @reserve_folders(path, file.name)
    @occupants[path] = file
    return true
  }

  if first.digest != file.digest {
    reason = "it would be written to {path}, and so would {first.name}"
    fail Refusal { name: file.name, reason }
  }

  false
}

fn OutputPaths.reserve_folders(edit self, path: Str, name: Str) {
  if @folders.get(path) is some(other) {
    fail Refusal { name, reason: "it needs {path} to be a file, and {other} needs a folder" }
  }

  for folder in layout.folders_above(path) {
    if @occupants.get(folder)?.name is some(other) {
      fail Refusal { name, reason: "it needs {folder} to be a folder, and {other} needs a file" }
    }

    @folders[folder] = name
  }
}
