// One run of the command, as far as it can be done without touching the disk. It takes the files
// one at a time, and decides which go into the output and which lines go into the report.
import sha256
import ./candidates { Candidate, ClassCandidate }
import ./findings { Finding }
import ./inputs { InputFile, Origin, Refusal }
import ./layout
import ./meta_inf
import ./output_paths { Occupant, OutputPaths }
import ./placement
import ./reader
import ./renamer { Settings }
import ./report { Report, lines }
import ./search

pub type Job {
  pub readonly settings: Settings,
  paths: OutputPaths = OutputPaths(),
  // The folders in which the packages of the classes so far start.
  roots: Set<Text> = Set(),
  class_count: Int = 0,
  changed_count: Int = 0,
  resource_count: Int = 0,
  pub readonly report: Report = Report(),
}
  // A file that's in the output stays as it is, and no line of the report is lost.
  claim every method { @paths.extends(old @paths) and @report.extends(old @report) }

pub data OutputFile { path: Text, contents: List<u8> }

pub fn Job.new(settings: Settings) -> Job { Job { settings } }

// The lines for a file's findings, less any that an earlier copy of it got.
spec fn Job.lines_for(self, file: Candidate) -> [u8] {
  if @paths.occupants.has(file.path) {
    @report.new_lines(file.findings, file.path)
  } else {
    lines(file.findings, file.path)
  }
}

// `file` now has its path. Either that was free and `output` is the file, or an equal copy was
// there already and it's none.
spec fn Job.has_kept(self, before: Job, file: Candidate, output: OutputFile?) -> Bool {
  @paths.has_admitted(before.paths, file.path, file.digest, output is not none)
    and if output is some(saved) { saved.path == file.path and saved.contents == file.contents }
}

// `name` is what to call the file in a message, and `path` is where it is in its jar or folder, if
// it's in one. This and the other `add` methods return none if there's nothing to add to the
// output.
pub fn Job.add_class(edit self, name: Str, path: Str?, contents: [u8]) -> OutputFile? {
  // The report gains the class's lines, and one for the folder above its package, if that's new and
  // has an old name.
  claim if succeeds {
    class = candidates.of_class(path, contents, old @settings)
    @has_kept(old self, class.file, result)
      and @report.has_gained(
        old @report,
        (old self).lines_for(class.file) + (old self).line_for_root(class.root),
      )
      and every root: Text {
        @roots.has(root) == ((old @roots).has(root) or root == class.root)
      }
  }

  ClassCandidate { file, root } = candidates.of_class(path, contents, @settings) catch e {
    reason = match e {
      reader.Damage(damage) => "{damage.message}"
      placement.Overflow(overflow) => "{overflow.message}"
    }

    fail Refusal { name, reason }
  }

  output = @admit(file, name, is_metadata: false)
  @add_root(root)
  if output is some(saved) {
    @class_count += 1
    if saved.contents != contents { @changed_count += 1 }
  }

  output
}

spec fn Job.line_for_root(self, root: Str) -> [u8] {
  if @roots.has(root) { return [] }
  package = search.first_package_in(@settings.moves, layout.as_name(root)) else return []
  Finding.in_file_name(package).line(root).bytes
}

// A root never moves, so an old name in it is reported, once for all the files below it.
fn Job.add_root(edit self, root: Str) {
  claim @report.has_gained(old @report, (old self).line_for_root(root))
  claim every other: Text {
    @roots.has(other) == ((old @roots).has(other) or other == root)
  }

  if not @roots.add(root) { return }
  if search.first_package_in(@settings.moves, layout.as_name(root)) is some(package) {
    @report.add(root, [:in_file_name(package)])
  }
}

// This job is `before`, after it took in `file`, which isn't a class and came from `origin`.
spec fn Job.has_added(
  self,
  before: Job,
  origin: Origin,
  file: Candidate,
  output: OutputFile?,
) -> Bool {
  if before.paths.occupants.get(file.path) is some(first) and first.digest != file.digest {
    first.is_metadata
      and meta_inf.kind_of(origin.path) is :manifest | :metadata
      and output is none
      and @report.has_left_out(
        before.report,
        Finding.copy_left_out(origin.container).line(file.path),
      )
  } else {
    @has_kept(before, file, output) and @report.has_gained(before.report, before.lines_for(file))
  }
}

// A signature no longer holds after renaming.
pub fn Job.leave_out_signature(edit self, input: InputFile) {
  claim @report.has_left_out(
    old @report,
    Finding.signature_left_out(input.origin.container).line(input.origin.path),
  )

  @report.leave_out(
    input.origin.path,
    :signature_left_out(input.origin.container),
    :digest(sha256.sha256(input.contents)),
  )
}

// Add the files that aren't classes after those that are, which show where packages start.
pub fn Job.add_resource(edit self, take input: InputFile) -> OutputFile? {
  claim if succeeds {
    given = old input
    file =
      candidates.of_resource(given.origin.path, given.contents, old @settings.moves, old @roots)
    @has_added(old self, given.origin, file, result)
  }

  InputFile { origin, contents } = take input
  @add_file(origin, candidates.of_resource(origin.path, contents, @settings.moves, @roots))
}

pub fn Job.add_manifest(edit self, input: InputFile, is_multi_release: Bool) -> OutputFile? {
  claim if succeeds {
    file = candidates.of_manifest(input, is_multi_release, old @settings.moves, old @roots)
    @has_added(old self, input.origin, file, result)
  }

  @add_file(input.origin, candidates.of_manifest(input, is_multi_release, @settings.moves, @roots))
}

// Adds all the service files that have one path after renaming, as one file.
pub fn Job.add_service(edit self, files: [InputFile]) -> OutputFile? {
  require not files.is_empty()
  claim if succeeds {
    @has_added(old self, files[0].origin, candidates.of_service(files, old @settings.moves), result)
  }

  @add_file(files[0].origin, candidates.of_service(files, @settings.moves))
}

pub spec fn Job.lists_as_skipped(self, container: Str, path: Str) -> Bool {
  @report.lists_as_left_out(Finding.skipped(container).line(path))
}

// Lists a file that the user asked to leave out. `position` is its place among its container's
// files.
pub fn Job.skip(edit self, container: Str, path: Str, position: Int) {
  // It gets its line, and has no other effect.
  claim @report.has_left_out(old @report, Finding.skipped(container).line(path))
  claim identical(self, Job { ..old self, report: @report })

  @report.leave_out(path, :skipped(container), :position(position))
}

// Adds a file that isn't a class.
fn Job.add_file(edit self, origin: Origin, take file: Candidate) -> OutputFile? {
  claim if succeeds { @has_added(old self, origin, old file, result) }

  is_metadata = meta_inf.kind_of(origin.path) is :manifest | :metadata
  if is_metadata and @paths.keeps_other_metadata(file.path, file.digest) {
    @report.leave_out(file.path, :copy_left_out(origin.container), :digest(file.digest))
    return none
  }

  output = @admit(file, origin.name, is_metadata)
  if output is not none { @resource_count += 1 }
  output
}

// Gives `file` its path, and reports what was found in it. Returns none if an equal copy is there.
fn Job.admit(edit self, take file: Candidate, name: Str, is_metadata: Bool) -> OutputFile? {
  claim if succeeds {
    @has_kept(old self, old file, result)
      and @report.has_gained(old @report, (old self).lines_for(old file))
  }

  if not @paths.admit(file.path, Occupant { name, digest: file.digest, is_metadata }) {
    @report.add_unreported(file.path, file.findings)
    return none
  }

  @report.add(file.path, file.findings)
  OutputFile { path: take file.path, contents: take file.contents }
}

pub fn Job.summary(self) -> Text {
  classes = "changed {@changed_count.with_commas()} of {@class_count.with_noun("class", "classes")}"
  if @resource_count == 0 { return classes }
  "{classes}, and copied {@resource_count.with_noun("other file", "other files")}"
}
