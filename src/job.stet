// One run of the command, as far as it can be done without touching the disk.
import ./class_file
import ./layout
import ./packages
import ./placement
import ./reader
import ./renamer { Settings }

pub type Job {
  settings: Settings,
  // For each path in the output, the input that it came from.
  origins: Map<Text, Text> = Map(),
  class_count: Int = 0,
  changed_count: Int = 0,
  // A line for each finding so far.
  pub readonly report: Text = "",
}

pub data InputFile {
  // What to call it in a message.
  origin: Text,
  // Its path below the folder that was named. This is empty if the file itself was named.
  path: Text,
  contents: List<u8>,
}

pub data OutputFile { path: Text, contents: List<u8> }

// An input that can't be renamed.
pub data Refusal { origin: Text, reason: Text }

pub fn Job.new(settings: Settings) -> Job { Job { settings } }

pub fn Job.add_class(edit self, input: InputFile) -> OutputFile {
  file = class_file.read(input.contents) catch damage {
    fail Refusal { origin: input.origin, reason: "{damage.message}" }
  }

  renamed = renamer.rename(file, @settings) catch e {
    reason = match e {
      reader.Damage(damage) => "{damage.message}"
      placement.Overflow(overflow) => "{overflow.message}"
    }

    fail Refusal { origin: input.origin, reason }
  }

  new_name = packages.rename_class(@settings.moves, file.name)
  location = layout.locate_class(input.path, file.name, new_name)
  @reserve(location.path, input.origin)
  @class_count += 1
  if renamed.bytes != input.contents { @changed_count += 1 }
  for finding in renamed.findings { @report.add(finding.line(location.path)) }
  OutputFile { path: location.path, contents: renamed.bytes }
}

fn Job.reserve(edit self, path: Str, origin: Str) {
  if @origins.get(path) is some(other) {
    fail Refusal { origin, reason: "it would be written to {path}, and so would {other}" }
  }

  @origins[path] = origin
}

pub fn Job.summary(self) -> Text {
  "changed {@changed_count} of {@class_count.with_noun("class", "classes")}"
}
