// One run of the command, as far as it can be done without touching the disk.
import ./body_format
import ./class_file
import ./findings { Finding }
import ./layout
import ./mentions
import ./packages
import ./placement
import ./reader
import ./renamer { Settings }
import ./spellings

pub type Job {
  settings: Settings,
  // For each path in the output, the input that it came from.
  origins: Map<Text, Text> = Map(),
  // For each folder in the output, an input that goes below it.
  folder_origins: Map<Text, Text> = Map(),
  // The folders in which the packages of the classes so far start.
  roots: Set<Text> = Set(),
  class_count: Int = 0,
  changed_count: Int = 0,
  resource_count: Int = 0,
  // A line for each finding so far.
  pub readonly report: Text = "",
}

pub data InputFile {
  // What to call it in a message.
  origin: Text,
  // Its path below the folder that was named. This is empty if the file itself was named.
  path: Text,
  contents: List<u8>,
}

pub data OutputFile { path: Text, contents: List<u8> }

// An input that can't be renamed.
pub data Refusal { origin: Text, reason: Text }

pub fn Job.new(settings: Settings) -> Job { Job { settings } }

spec fn lines(found: [Finding], path: Str) -> [u8] {
  found.flat_map(finding => finding.line(path).bytes)
}

spec fn line_if(is_due: Bool, finding: Finding, path: Str) -> [u8] {
  if is_due { finding.line(path).bytes } else { [] }
}

spec fn line_for(found: Finding?, path: Str) -> [u8] {
  if found is some(finding) { finding.line(path).bytes } else { [] }
}

pub fn Job.add_class(edit self, input: InputFile) -> OutputFile {
  // The output is the renamed class. The report gains a line for each finding, one if the class
  // moves and has a native method, one if it was at the wrong path, and one for the folder above
  // its package, if that's new and has an old name.
  claim if succeeds {
    moves = (old @settings).moves
    file = class_file.read(input.contents)
    renamed = renamer.rename(file, old @settings)
    new_name = packages.rename_class(moves, file.name)
    location = layout.locate_class(input.path, file.name, new_name)
    needs_new_library = new_name != file.name and body_format.has_native_method(input.contents)
    is_misplaced = not input.path.is_empty() and not layout.is_path_of(file.name, input.path)
    in_root = findings.first_package_in(moves, layout.as_name(location.root))
    root_line = line_for(in_root.map(package => Finding.in_file_name(package)), location.root)
    result == OutputFile { path: location.path, contents: renamed.bytes }
      and @report.bytes
        == old @report.bytes
          + lines(renamed.findings, result.path)
          + line_if(needs_new_library, :native_methods, result.path)
          + line_if(is_misplaced, :wrong_path(input.path), result.path)
          + (if (old @roots).has(location.root) { [] } else { root_line })
      and every root: Text {
        @roots.has(root) == ((old @roots).has(root) or root == location.root)
      }
  }

  file = class_file.read(input.contents) catch damage {
    fail Refusal { origin: input.origin, reason: "{damage.message}" }
  }

  renamed = renamer.rename(file, @settings) catch e {
    reason = match e {
      reader.Damage(damage) => "{damage.message}"
      placement.Overflow(overflow) => "{overflow.message}"
    }

    fail Refusal { origin: input.origin, reason }
  }

  new_name = packages.rename_class(@settings.moves, file.name)
  location = layout.locate_class(input.path, file.name, new_name)
  @reserve(location.path, input.origin)
  @class_count += 1
  if renamed.bytes != input.contents { @changed_count += 1 }
  for index, finding in renamed.findings {
    invariant @report.bytes == old @report.bytes + lines(renamed.findings[..index], location.path)

    @note(location.path, finding)
  }

  if file.has_native_method and new_name != file.name { @note(location.path, :native_methods) }
  if layout.is_misplaced(input.path, file.name) { @note(location.path, :wrong_path(input.path)) }
  @add_root(location.root)
  OutputFile { path: location.path, contents: renamed.bytes }
}

// A root never moves, so an old name in it is reported, once for all the files below it.
fn Job.add_root(edit self, root: Str) {
  if not @roots.add(root) { return }
  if findings.first_package_in(@settings.moves, layout.as_name(root)) is some(package) {
    @note(root, :in_file_name(package))
  }
}

// Adds a file that isn't a class. Add these last, since the classes show where packages start.
pub fn Job.add_resource(edit self, take input: InputFile) -> OutputFile {
  claim if succeeds { result.contents == (old input).contents }
  claim @report.starts_with(old @report)

  // The report gains a line if the path has an old name, one if it's a zip or a gzip file, and one
  // if the contents have an old name.
  claim if succeeds {
    in_name = (old self).package_left_in((old input).path, result.path != (old input).path)
    in_contents = findings.first_package_in_file((old @settings).moves, result.contents)
    is_compressed = result.contents is [0x50, 0x4b, 0x03, 0x04, ..] | [0x1f, 0x8b, ..]
    @report.bytes
      == old @report.bytes
        + line_for(in_name.map(package => Finding.in_file_name(package)), result.path)
        + line_if(is_compressed, :compressed_file, result.path)
        + line_for(in_contents.map(package => Finding.in_file_contents(package)), result.path)
  }

  claim if succeeds and findings.file_has_old_name(@settings.moves, result.contents) {
    any package: Text {
      @report.ends_with(Finding.in_file_contents(package).line(result.path))
    }
  }

  path = layout.locate_resource(input.path, @roots, @settings.moves)
  @reserve(path, input.origin)
  @resource_count += 1

  if @package_left_in(input.path, path != input.path) is some(package) {
    @note(path, :in_file_name(package))
  }

  if findings.is_compressed(input.contents) { @note(path, :compressed_file) }

  if findings.first_package_in_file(@settings.moves, input.contents) is some(package) {
    @note(path, :in_file_contents(package))
  }

  OutputFile { path, contents: input.contents }
}

// An old package that a resource's `path` mentions. If it has moved, that leaves out the package
// that it moved with, and its root, which has a line of its own.
fn Job.package_left_in(self, path: Str, has_moved: Bool) -> Text? {
  if not has_moved {
    return findings.first_package_in(@settings.moves, layout.as_name(path))
  }

  below_root = layout.as_name(path[layout.root_of(path, @roots).size..])
  @package_after_start(below_root) else @package_after_start(try spellings.respell(below_root))
}

fn Job.package_after_start(self, name: [u8]) -> Text? {
  found = mentions.find(@settings.moves, name)
  findings.package_of(try found.first_where(mention => mention.start > 0))
}

fn Job.note(edit self, path: Str, finding: Finding) { @report.add(finding.line(path)) }

fn Job.reserve(edit self, path: Str, origin: Str) {
  if @origins.get(path) is some(other) {
    fail Refusal { origin, reason: "it would be written to {path}, and so would {other}" }
  }

  if @folder_origins.get(path) is some(other) {
    fail Refusal { origin, reason: "it needs {path} to be a file, and {other} needs a folder" }
  }

  for folder in layout.folders_above(path) {
    if @origins.get(folder) is some(other) {
      fail Refusal { origin, reason: "it needs {folder} to be a folder, and {other} needs a file" }
    }

    @folder_origins[folder] = origin
  }

  @origins[path] = origin
}

pub fn Job.summary(self) -> Text {
  classes = "changed {@changed_count.with_commas()} of {@class_count.with_noun("class", "classes")}"
  if @resource_count == 0 { return classes }
  "{classes}, and copied {@resource_count.with_noun("other file", "other files")}"
}
