// One run of the command, as far as it can be done without touching the disk.
import sha256
import ./body_format
import ./candidates { Candidate, due_if }
import ./class_file
import ./findings { Finding }
import ./inputs { InputFile, Origin, Refusal }
import ./layout
import ./meta_inf
import ./output_paths { Digest, Occupant, OutputPaths }
import ./packages { Move }
import ./placement
import ./reader
import ./renamer { Settings }
import ./report { Report, lines }
import ./search

pub type Job {
  pub readonly settings: Settings,
  paths: OutputPaths = OutputPaths(),
  // The folders in which the packages of the classes so far start.
  roots: Set<Text> = Set(),
  class_count: Int = 0,
  changed_count: Int = 0,
  resource_count: Int = 0,
  pub readonly report: Report = Report(),
}
  // A file that's in the output stays as it is, and no line of the report is lost.
  claim every method { @paths.extends(old @paths) and @report.extends(old @report) }

pub data OutputFile { path: Text, contents: List<u8> }

pub fn Job.new(settings: Settings) -> Job { Job { settings } }

// The lines for `found`, less any that an earlier copy of the file at `path` got.
spec fn Job.new_lines(self, found: [Finding], path: Str) -> [u8] {
  if @paths.occupants.has(path) { @report.new_lines(found, path) } else { lines(found, path) }
}

// These contents are now at `path`. Either it was free and `output` is that file, or they were
// there already and it's none.
spec fn Job.has_kept(
  self,
  before: Job,
  path: Str,
  contents: [u8],
  digest: Digest,
  output: OutputFile?,
) -> Bool {
  @paths.has_admitted(before.paths, path, digest, output is not none)
    and if output is some(file) { file.path == path and file.contents == contents }
}

// This and the other `add` methods return none if there's nothing to add to the output.
pub fn Job.add_class(edit self, input: InputFile) -> OutputFile? {
  // The output is the renamed class. The report gains a line for each finding, one if the class
  // moves and has a native method, one if it was at the wrong path, and one for the folder above
  // its package, if that's new and has an old name.
  claim if succeeds {
    moves = (old @settings).moves
    file = class_file.read(input.contents)
    renamed = renamer.rename(file, old @settings)
    new_name = packages.rename_class(moves, file.name)
    location = layout.locate_class(input.origin.path, file.name, new_name)
    needs_new_library = new_name != file.name and body_format.has_native_method(input.contents)
    is_misplaced =
      not input.origin.path.is_empty() and not layout.is_path_of(file.name, input.origin.path)
    due = renamed.findings
      + due_if(needs_new_library, :native_methods)
      + due_if(is_misplaced, :wrong_path(input.origin.path))
    @has_kept(old self, location.path, renamed.bytes, sha256.sha256(renamed.bytes), result)
      and @report.has_gained(
        old @report,
        (old self).new_lines(due, location.path)
          + (if (old @roots).has(location.root) { [] } else { root_line(moves, location.root) }),
      )
      and every root: Text {
        @roots.has(root) == ((old @roots).has(root) or root == location.root)
      }
  }

  file = class_file.read(input.contents) catch damage {
    fail Refusal { name: input.origin.name, reason: "{damage.message}" }
  }

  renamed = renamer.rename(file, @settings) catch e {
    reason = match e {
      reader.Damage(damage) => "{damage.message}"
      placement.Overflow(overflow) => "{overflow.message}"
    }

    fail Refusal { name: input.origin.name, reason }
  }

  new_name = packages.rename_class(@settings.moves, file.name)
  location = layout.locate_class(input.origin.path, file.name, new_name)
  var found = renamed.findings
  if file.has_native_method and new_name != file.name { found.push(:native_methods) }
  if layout.is_misplaced(input.origin.path, file.name) {
    found.push(:wrong_path(input.origin.path))
  }

  occupant = Occupant { origin: input.origin.name, digest: sha256.sha256(renamed.bytes) }
  is_first = @admit(location.path, occupant, found)
  @add_root(location.root)
  if not is_first { return none }

  @class_count += 1
  if renamed.bytes != input.contents { @changed_count += 1 }
  OutputFile { path: location.path, contents: renamed.bytes }
}

spec fn root_line(moves: [Move], root: Str) -> [u8] {
  package = search.first_package_in(moves, layout.as_name(root)) else return []
  Finding.in_file_name(package).line(root).bytes
}

// A root never moves, so an old name in it is reported, once for all the files below it.
fn Job.add_root(edit self, root: Str) {
  claim @report.has_gained(
    old @report,
    if (old @roots).has(root) { [] } else { root_line(@settings.moves, root) },
  )
  claim every other: Text {
    @roots.has(other) == ((old @roots).has(other) or other == root)
  }

  if not @roots.add(root) { return }
  if search.first_package_in(@settings.moves, layout.as_name(root)) is some(package) {
    @report.add(root, [:in_file_name(package)])
  }
}

// This job is `before`, after it took in `file`, which isn't a class and came from `origin`.
spec fn Job.has_added(
  self,
  before: Job,
  origin: Origin,
  file: Candidate,
  output: OutputFile?,
) -> Bool {
  if before.paths.occupants.get(file.path) is some(first) and first.digest != file.digest {
    first.is_metadata
      and meta_inf.kind_of(origin.path) is :manifest | :metadata
      and output is none
      and @report.has_left_out(
        before.report,
        Finding.copy_left_out(origin.container).line(file.path),
      )
  } else {
    @has_kept(before, file.path, file.contents, file.digest, output)
      and @report.has_gained(before.report, before.new_lines(file.findings, file.path))
  }
}

// A signature no longer holds after renaming.
pub fn Job.leave_out_signature(edit self, input: InputFile) {
  claim @report.has_left_out(
    old @report,
    Finding.signature_left_out(input.origin.container).line(input.origin.path),
  )

  @report.leave_out(
    input.origin.path,
    :signature_left_out(input.origin.container),
    :digest(sha256.sha256(input.contents)),
  )
}

// Add the files that aren't classes after those that are, which show where packages start.
pub fn Job.add_resource(edit self, take input: InputFile) -> OutputFile? {
  claim if succeeds {
    given = old input
    file =
      candidates.of_resource(given.origin.path, given.contents, old @settings.moves, old @roots)
    @has_added(old self, given.origin, file, result)
  }

  InputFile { origin, contents } = take input
  @add_file(origin, candidates.of_resource(origin.path, contents, @settings.moves, @roots))
}

pub fn Job.add_manifest(edit self, input: InputFile, is_multi_release: Bool) -> OutputFile? {
  claim if succeeds {
    file = candidates.of_manifest(input, is_multi_release, old @settings.moves, old @roots)
    @has_added(old self, input.origin, file, result)
  }

  @add_file(input.origin, candidates.of_manifest(input, is_multi_release, @settings.moves, @roots))
}

// Adds all the service files that have one path after renaming, as one file.
pub fn Job.add_service(edit self, files: [InputFile]) -> OutputFile? {
  require not files.is_empty()
  claim if succeeds {
    @has_added(old self, files[0].origin, candidates.of_service(files, old @settings.moves), result)
  }

  @add_file(files[0].origin, candidates.of_service(files, @settings.moves))
}

pub spec fn Job.lists_as_skipped(self, container: Str, path: Str) -> Bool {
  @report.lists_as_left_out(Finding.skipped(container).line(path))
}

// Lists a file that the user asked to leave out. `position` is its place among its container's
// files.
pub fn Job.skip(edit self, container: Str, path: Str, position: Int) {
  // It gets its line, and has no other effect.
  claim @report.has_left_out(old @report, Finding.skipped(container).line(path))
  claim identical(self, Job { ..old self, report: @report })

  @report.leave_out(path, :skipped(container), :position(position))
}

// Adds a file that isn't a class.
fn Job.add_file(edit self, origin: Origin, take file: Candidate) -> OutputFile? {
  claim if succeeds { @has_added(old self, origin, old file, result) }

  is_metadata = meta_inf.kind_of(origin.path) is :manifest | :metadata
  occupant = Occupant { origin: origin.name, digest: file.digest, is_metadata }
  if @paths.gives_way(file.path, occupant) {
    @report.leave_out(file.path, :copy_left_out(origin.container), :digest(file.digest))
    return none
  }

  if not @admit(file.path, occupant, file.findings) { return none }
  @resource_count += 1
  OutputFile { path: take file.path, contents: take file.contents }
}

// Gives `path` to `file` and reports what was found in it. Returns false if an equal copy is there.
fn Job.admit(edit self, path: Str, take file: Occupant, found: [Finding]) -> Bool {
  claim if succeeds {
    @paths.has_admitted(old @paths, path, (old file).digest, result)
      and @report.has_gained(old @report, (old self).new_lines(found, path))
  }

  is_first = @paths.admit(path, file)
  if is_first { @report.add(path, found) } else { @report.add_unreported(path, found) }
  is_first
}

pub fn Job.summary(self) -> Text {
  classes = "changed {@changed_count.with_commas()} of {@class_count.with_noun("class", "classes")}"
  if @resource_count == 0 { return classes }
  "{classes}, and copied {@resource_count.with_noun("other file", "other files")}"
}
