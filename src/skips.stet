// Which files the user asked to leave out, going by their paths from the top of an input.
import ./layout

pub type Skips { paths: Set<Text> }

// A PATH that can't be used.
pub data BadSkip { path: Text, reason: Text }

pub fn Skips.new(given: [Text]) -> Skips {
  var paths = Set<Text>()
  for typed in given {
    path = typed.strip_suffix("/") else typed
    if not layout.is_plain_path(path) {
      fail BadSkip { path: typed, reason: "it's absolute, or has an empty, . or .. part" }
    }

    paths.add(path)
  }

  Skips { paths }
}

// The PATH that `file` is at or below, if there is one.
pub fn Skips.find(self, file: Str) -> Str? {
  for end in 1..=file.size {
    if file.get(end) is none | some('/') and @paths.has(file[..end]) { return file[..end] }
  }

  none
}

pub fn Skips.covers(self, file: Str) -> Bool { @find(file) is not none }
