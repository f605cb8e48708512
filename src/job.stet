// One run of the command, as far as it can be done without touching the disk.
import sha256
import ./body_format
import ./class_file
import ./dotted_names { Edited }
import ./findings { Finding }
import ./inputs { InputFile, Refusal }
import ./jar_format { manifest_path }
import ./layout
import ./manifest
import ./mentions
import ./meta_inf
import ./modified_utf8
import ./output_paths { Occupant, OutputPaths }
import ./packages { Move }
import ./placement
import ./reader
import ./renamer { Settings }
import ./report { Report, lines }
import ./services
import ./spellings
import ./search

pub type Job {
  pub readonly settings: Settings,
  paths: OutputPaths = OutputPaths(),
  // The folders in which the packages of the classes so far start.
  roots: Set<Text> = Set(),
  class_count: Int = 0,
  changed_count: Int = 0,
  resource_count: Int = 0,
  pub readonly report: Report = Report(),
}
  // A file that's in the output stays as it is, and no line of the report is lost.
  claim every method { @paths.extends(old @paths) and @report.extends(old @report) }

pub data OutputFile { path: Text, contents: List<u8> }

pub fn Job.new(settings: Settings) -> Job { Job { settings } }

spec fn due_if(is_due: Bool, finding: Finding) -> [Finding] {
  if is_due { [finding] } else { [] }
}

spec fn due_for(found: Finding?) -> [Finding] {
  if found is some(finding) { [finding] } else { [] }
}

// The lines for `found`, less any that an earlier copy of the file at `path` got.
spec fn Job.new_lines(self, found: [Finding], path: Str) -> [u8] {
  if @paths.occupants.has(path) { @report.new_lines(found, path) } else { lines(found, path) }
}

// These contents are now at `path`. Either it was free and `output` is that file, or they were
// there already and it's none.
spec fn Job.has_kept(self, before: Job, path: Str, contents: [u8], output: OutputFile?) -> Bool {
  @paths.has_admitted(before.paths, path, sha256.sha256(contents), output is not none)
    and if output is some(file) { file.path == path and file.contents == contents }
}

// This and the other `add` methods return none if there's nothing to add to the output.
pub fn Job.add_class(edit self, input: InputFile) -> OutputFile? {
  // The output is the renamed class. The report gains a line for each finding, one if the class
  // moves and has a native method, one if it was at the wrong path, and one for the folder above
  // its package, if that's new and has an old name.
  claim if succeeds {
    moves = (old @settings).moves
    file = class_file.read(input.contents)
    renamed = renamer.rename(file, old @settings)
    new_name = packages.rename_class(moves, file.name)
    location = layout.locate_class(input.origin.path, file.name, new_name)
    needs_new_library = new_name != file.name and body_format.has_native_method(input.contents)
    is_misplaced =
      not input.origin.path.is_empty() and not layout.is_path_of(file.name, input.origin.path)
    due = renamed.findings
      + due_if(needs_new_library, :native_methods)
      + due_if(is_misplaced, :wrong_path(input.origin.path))
    @has_kept(old self, location.path, renamed.bytes, result)
      and @report.has_gained(
        old @report,
        (old self).new_lines(due, location.path)
          + (if (old @roots).has(location.root) { [] } else { root_line(moves, location.root) }),
      )
      and every root: Text {
        @roots.has(root) == ((old @roots).has(root) or root == location.root)
      }
  }

  file = class_file.read(input.contents) catch damage {
    fail Refusal { name: input.origin.name, reason: "{damage.message}" }
  }

  renamed = renamer.rename(file, @settings) catch e {
    reason = match e {
      reader.Damage(damage) => "{damage.message}"
      placement.Overflow(overflow) => "{overflow.message}"
    }

    fail Refusal { name: input.origin.name, reason }
  }

  new_name = packages.rename_class(@settings.moves, file.name)
  location = layout.locate_class(input.origin.path, file.name, new_name)
  var found = renamed.findings
  if file.has_native_method and new_name != file.name { found.push(:native_methods) }
  if layout.is_misplaced(input.origin.path, file.name) {
    found.push(:wrong_path(input.origin.path))
  }

  occupant = Occupant { origin: input.origin.name, digest: sha256.sha256(renamed.bytes) }
  is_first = @admit(location.path, occupant, found)
  @add_root(location.root)
  if not is_first { return none }

  @class_count += 1
  if renamed.bytes != input.contents { @changed_count += 1 }
  OutputFile { path: location.path, contents: renamed.bytes }
}

spec fn root_line(moves: [Move], root: Str) -> [u8] {
  package = search.first_package_in(moves, layout.as_name(root)) else return []
  Finding.in_file_name(package).line(root).bytes
}

// A root never moves, so an old name in it is reported, once for all the files below it.
fn Job.add_root(edit self, root: Str) {
  claim @report.has_gained(
    old @report,
    if (old @roots).has(root) { [] } else { root_line(@settings.moves, root) },
  )
  claim every other: Text {
    @roots.has(other) == ((old @roots).has(other) or other == root)
  }

  if not @roots.add(root) { return }
  if search.first_package_in(@settings.moves, layout.as_name(root)) is some(package) {
    @report.add(root, [:in_file_name(package)])
  }
}

// What's due for a file that isn't a class: a line if its path has an old name, one if it's a zip
// or a gzip file, and one if the rest of its contents have an old name.
spec fn due_for_file(in_name: Text?, contents: [u8], in_rest: Text?) -> [Finding] {
  due_for(in_name.map(package => Finding.in_file_name(package)))
    + due_if(contents is [0x50, 0x4b, 0x03, 0x04, ..] | [0x1f, 0x8b, ..], :compressed_file)
    + due_for(in_rest.map(package => Finding.in_file_contents(package)))
}

// This job is `before`, after it took in `input`, whose new path and contents are given.
spec fn Job.has_added(
  self,
  before: Job,
  input: InputFile,
  path: Str,
  contents: [u8],
  due: [Finding],
  output: OutputFile?,
) -> Bool {
  if before.paths.occupants.get(path) is some(first) and first.digest != sha256.sha256(contents) {
    first.is_metadata
      and meta_inf.kind_of(input.origin.path) is :manifest | :metadata
      and output is none
      and @report.has_left_out(
        before.report,
        Finding.copy_left_out(input.origin.container).line(path),
      )
  } else {
    @has_kept(before, path, contents, output)
      and @report.has_gained(before.report, before.new_lines(due, path))
  }
}

// A signature no longer holds after renaming.
pub fn Job.leave_out_signature(edit self, input: InputFile) {
  claim @report.has_left_out(
    old @report,
    Finding.signature_left_out(input.origin.container).line(input.origin.path),
  )

  @report.leave_out(
    input.origin.path,
    :signature_left_out(input.origin.container),
    :digest(sha256.sha256(input.contents)),
  )
}

// Adds a file that's copied unchanged. Add these after the classes, which show where packages
// start.
pub fn Job.add_resource(edit self, take input: InputFile) -> OutputFile? {
  claim if succeeds {
    file = old input
    moves = (old @settings).moves
    path = layout.locate_resource(file.origin.path, old @roots, moves)
    in_name = (old self).package_left_in(file.origin.path, path != file.origin.path)
    due = due_for_file(in_name, file.contents, search.first_package_in_file(moves, file.contents))
    @has_added(old self, file, path, file.contents, due, result)
  }

  path = layout.locate_resource(input.origin.path, @roots, @settings.moves)
  in_name = @package_left_in(input.origin.path, path != input.origin.path)
  found = @review_file(in_name, input.contents, input.contents)
  @add_file(input, path, found)
}

// `is_multi_release` is whether any input's manifest is, and so whether the output's has to be.
pub fn Job.add_manifest(edit self, input: InputFile, is_multi_release: Bool) -> OutputFile? {
  claim if succeeds {
    moves = (old @settings).moves
    compared = manifest.rename(moves, input.contents).text
    written = new_manifest(moves, input.contents, is_multi_release)
    path = (old self).locate_manifest(input.origin.path, is_multi_release)
    in_name = (old self).package_left_in(input.origin.path, path != input.origin.path)
    in_rest = search.first_package_in_file(moves, manifest.text_to_search(written.rest))
    due = due_for_file(in_name, written.text, in_rest)
      + due_if(path == manifest_path and manifest.has_class_path(written.text), :class_path)
    match result {
      none => @has_added(old self, input, path, compared, due, none)
      some(file) => file.contents == written.text
        and @has_added(old self, input, path, compared, due, OutputFile {
          ..file,
          contents: compared,
        })
    }
  }

  // Copies are compared before Multi-Release is set.
  compared = manifest.rename(@settings.moves, input.contents).text
  written = new_manifest(@settings.moves, input.contents, is_multi_release)
  path = @locate_manifest(input.origin.path, is_multi_release)
  in_name = @package_left_in(input.origin.path, path != input.origin.path)
  var found = @review_file(in_name, written.text, manifest.text_to_search(written.rest))
  if path == manifest_path and manifest.has_class_path(written.text) { found.push(:class_path) }

  _ = try @add_file(InputFile { ..input, contents: compared }, path, found)
  OutputFile { path, contents: written.text }
}

fn new_manifest(moves: [Move], contents: [u8], is_multi_release: Bool) -> Edited {
  if not is_multi_release { return manifest.rename(moves, contents) }
  manifest.rename(moves, manifest.with_multi_release(contents))
}

// META-INF can be moved like a package, but an output with no manifest wouldn't be multi-release.
fn Job.locate_manifest(self, path: Str, is_multi_release: Bool) -> Text {
  if is_multi_release { path } else { layout.locate_resource(path, @roots, @settings.moves) }
}

// Adds all the service files that have one path after renaming, as one file.
pub fn Job.add_service(edit self, files: [InputFile]) -> OutputFile? {
  require not files.is_empty()
  claim if succeeds {
    moves = (old @settings).moves
    first = files[0]
    joined = rename_and_join(moves, files)
    rest_of_path = modified_utf8.from_utf8(services.rename_path(moves, first.origin.path).rest)
    in_name = search.first_package_in(moves, rest_of_path)
    due = due_for_file(in_name, joined.text, search.first_package_in_file(moves, joined.rest))
    @has_added(
      old self,
      first,
      services.new_path(moves, first.origin.path),
      joined.text,
      due,
      result,
    )
  }

  moves = @settings.moves
  first = files[0]
  joined = rename_and_join(moves, files)
  rest_of_path = modified_utf8.from_utf8(services.rename_path(moves, first.origin.path).rest)
  found = @review_file(search.first_package_in(moves, rest_of_path), joined.text, joined.rest)
  @add_file(
    InputFile { ..first, contents: joined.text },
    services.new_path(moves, first.origin.path),
    found,
  )
}

fn rename_and_join(moves: [Move], files: [InputFile]) -> Edited {
  claim every input in files {
    services.has_lines(result.text, services.rename(moves, input.contents).text)
  }

  services.join(files.map(input => services.rename(moves, input.contents)))
}

pub spec fn Job.lists_as_skipped(self, container: Str, path: Str) -> Bool {
  @report.lists_as_left_out(Finding.skipped(container).line(path))
}

// Lists a file that the user asked to leave out. `position` is its place among its container's
// files.
pub fn Job.skip(edit self, container: Str, path: Str, position: Int) {
  // It gets its line, and has no other effect.
  claim @report.has_left_out(old @report, Finding.skipped(container).line(path))
  claim identical(self, Job { ..old self, report: @report })

  @report.leave_out(path, :skipped(container), :position(position))
}

// Adds a file that isn't a class, and already has its new contents.
fn Job.add_file(edit self, take input: InputFile, path: Str, found: [Finding]) -> OutputFile? {
  claim if succeeds {
    @has_added(old self, old input, path, (old input).contents, found, result)
  }

  digest = sha256.sha256(input.contents)
  is_metadata = meta_inf.kind_of(input.origin.path) is :manifest | :metadata
  occupant = Occupant { origin: input.origin.name, digest, is_metadata }
  if @paths.gives_way(path, occupant) {
    @report.leave_out(path, :copy_left_out(input.origin.container), :digest(digest))
    return none
  }

  if not @admit(path, occupant, found) { return none }
  @resource_count += 1
  OutputFile { path, contents: input.contents }
}

// What's reported of a file that isn't a class. `rest` is its contents, less any class names.
fn Job.review_file(self, in_name: Text?, contents: [u8], rest: [u8]) -> List<Finding> {
  claim result
    == due_for_file(in_name, contents, search.first_package_in_file(@settings.moves, rest))

  var found = List<Finding>()
  if in_name is some(package) { found.push(:in_file_name(package)) }
  if search.is_compressed(contents) { found.push(:compressed_file) }
  if search.first_package_in_file(@settings.moves, rest) is some(package) {
    found.push(:in_file_contents(package))
  }

  found
}

// An old package that a resource's `path` mentions. If it has moved, that leaves out the package
// that it moved with, and its root, which has a line of its own.
fn Job.package_left_in(self, path: Str, has_moved: Bool) -> Text? {
  if not has_moved {
    return search.first_package_in(@settings.moves, layout.as_name(path))
  }

  below_root = layout.as_name(path[layout.root_of(path, @roots).size..])
  @package_after_start(below_root) else @package_after_start(try spellings.respell(below_root))
}

fn Job.package_after_start(self, name: [u8]) -> Text? {
  found = mentions.find(@settings.moves, name)
  search.mentioned_package(try found.first_where(mention => mention.start > 0))
}

// Gives `path` to `file` and reports what was found in it. Returns false if an equal copy is there.
fn Job.admit(edit self, path: Str, take file: Occupant, found: [Finding]) -> Bool {
  claim if succeeds {
    @paths.has_admitted(old @paths, path, (old file).digest, result)
      and @report.has_gained(old @report, (old self).new_lines(found, path))
  }

  is_first = @paths.admit(path, file)
  if is_first { @report.add(path, found) } else { @report.add_unreported(path, found) }
  is_first
}

pub fn Job.summary(self) -> Text {
  classes = "changed {@changed_count.with_commas()} of {@class_count.with_noun("class", "classes")}"
  if @resource_count == 0 { return classes }
  "{classes}, and copied {@resource_count.with_noun("other file", "other files")}"
}
