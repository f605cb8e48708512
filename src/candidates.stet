// What each kind of file becomes, and what's reported of it, whatever else is in the output.
import sha256
import ./body_format
import ./class_file
import ./dotted_names { Edited }
import ./findings { Finding }
import ./inputs { InputFile }
import ./jar_format { manifest_path }
import ./layout
import ./manifest
import ./mentions
import ./modified_utf8
import ./output_paths { Digest }
import ./packages { Move }
import ./renamer { Settings }
import ./search
import ./services
import ./spellings

// A file as it will be written, unless an earlier one has its path.
pub data Candidate {
  path: Text,
  contents: List<u8>,
  // What it's compared with other files by. That's its contents' digest, except for a manifest.
  digest: Digest,
  findings: List<Finding>,
}

spec fn Candidate.holds(self, contents: [u8]) -> Bool {
  @contents == contents and @digest == sha256.sha256(contents)
}

spec fn due_if(is_due: Bool, finding: Finding) -> [Finding] {
  if is_due { [finding] } else { [] }
}

spec fn due_for(found: Finding?) -> [Finding] {
  if found is some(finding) { [finding] } else { [] }
}

// `root` is the folder in which the class's packages start.
pub data ClassCandidate { file: Candidate, root: Text }

spec fn due_for_path(path: Str?, name: [u8]) -> [Finding] {
  at = path else return []
  due_if(not layout.is_path_of(name, at), :wrong_path(at))
}

// Only a class in a jar or a folder has a `path`.
pub fn of_class(path: Str?, contents: [u8], settings: Settings) -> ClassCandidate {
  // It's the renamed class. Besides the renamer's findings, it has one if it moves and has a native
  // method, and one if it was at the wrong path.
  claim if succeeds {
    class = class_file.read(contents)
    renamed = renamer.rename(class, settings)
    new_name = packages.rename_class(settings.moves, class.name)
    location = layout.locate_class(path, class.name, new_name)
    needs_new_library = new_name != class.name and body_format.has_native_method(contents)
    result.root == location.root
      and result.file.path == location.path
      and result.file.holds(renamed.bytes)
      and result.file.findings
        == renamed.findings
          + due_if(needs_new_library, :native_methods)
          + due_for_path(path, class.name)
  }

  class = class_file.read(contents)
  renamed = renamer.rename(class, settings)
  new_name = packages.rename_class(settings.moves, class.name)
  var found = take renamed.findings
  if class.has_native_method and new_name != class.name { found.push(:native_methods) }
  if path is some(at) and layout.is_misplaced(at, class.name) { found.push(:wrong_path(at)) }

  location = layout.locate_class(path, class.name, new_name)
  digest = sha256.sha256(renamed.bytes)
  ClassCandidate {
    file: Candidate {
      path: take location.path,
      contents: take renamed.bytes,
      digest,
      findings: found,
    },
    root: take location.root,
  }
}

// What's due for a file that isn't a class: a line if its path has an old name, one if it's a zip
// or a gzip file, and one if the rest of its contents have an old name.
spec fn due_for_file(in_name: Text?, contents: [u8], in_rest: Text?) -> [Finding] {
  due_for(in_name.map(package => Finding.in_file_name(package)))
    + due_if(contents is [0x50, 0x4b, 0x03, 0x04, ..] | [0x1f, 0x8b, ..], :compressed_file)
    + due_for(in_rest.map(package => Finding.in_file_contents(package)))
}

// A file that's copied unchanged. `roots` are the folders in which the classes' packages start.
pub fn of_resource(
  path: Str,
  take contents: List<u8>,
  moves: [Move],
  roots: Set<Text>,
) -> Candidate {
  claim result.path == layout.locate_resource(path, roots, moves)
  claim result.holds(old contents)
  claim result.findings == due_for_file(
    package_left_in(path, result.path, moves, roots),
    result.contents,
    search.first_package_in_file(moves, result.contents),
  )

  new_path = layout.locate_resource(path, roots, moves)
  found = review_file(package_left_in(path, new_path, moves, roots), contents, contents, moves)
  digest = sha256.sha256(contents)
  Candidate { path: new_path, contents, digest, findings: found }
}

// `is_multi_release` is whether any input's manifest is, and so whether the output's has to be.
pub fn of_manifest(
  input: InputFile,
  is_multi_release: Bool,
  moves: [Move],
  roots: Set<Text>,
) -> Candidate {
  spec written = manifest.rename(
    moves,
    if is_multi_release { manifest.with_multi_release(input.contents) } else { input.contents },
  )

  claim result.path
    == if is_multi_release {
      input.origin.path
    } else {
      layout.locate_resource(input.origin.path, roots, moves)
    }

  claim result.contents == written.text
  claim result.digest == sha256.sha256(manifest.rename(moves, input.contents).text)
  claim result.findings
    == due_for_file(
      package_left_in(input.origin.path, result.path, moves, roots),
      written.text,
      search.first_package_in_file(moves, manifest.text_to_search(written.rest)),
    ) + due_if(result.path == manifest_path and manifest.has_class_path(written.text), :class_path)

  var path = layout.locate_resource(input.origin.path, roots, moves)
  var renamed = manifest.rename(moves, input.contents)
  digest = sha256.sha256(renamed.text)  // Copies are compared before Multi-Release is set.
  if is_multi_release {
    // META-INF can be moved like a package, but an output with no manifest isn't multi-release.
    path = input.origin.path
    renamed = manifest.rename(moves, manifest.with_multi_release(input.contents))
  }

  in_name = package_left_in(input.origin.path, path, moves, roots)
  var found = review_file(in_name, renamed.text, manifest.text_to_search(renamed.rest), moves)
  if path == manifest_path and manifest.has_class_path(renamed.text) { found.push(:class_path) }
  Candidate { path, contents: take renamed.text, digest, findings: found }
}

// All the service files that have one path after renaming, as one file.
pub fn of_service(files: [InputFile], moves: [Move]) -> Candidate {
  require not files.is_empty()
  claim result.path == services.new_path(moves, files[0].origin.path)
  claim result.holds(rename_and_join(moves, files).text)
  claim result.findings == due_for_file(
    package_in_service_path(files[0].origin.path, moves),
    result.contents,
    search.first_package_in_file(moves, rename_and_join(moves, files).rest),
  )

  old_path = files[0].origin.path
  joined = rename_and_join(moves, files)
  found = review_file(package_in_service_path(old_path, moves), joined.text, joined.rest, moves)
  digest = sha256.sha256(joined.text)
  Candidate {
    path: services.new_path(moves, old_path),
    contents: take joined.text,
    digest,
    findings: found,
  }
}

fn rename_and_join(moves: [Move], files: [InputFile]) -> Edited {
  claim every file in files {
    services.has_lines(result.text, services.rename(moves, file.contents).text)
  }

  services.join(files.map(file => services.rename(moves, file.contents)))
}

// What's reported of a file that isn't a class. `rest` is its contents, less any class names.
fn review_file(in_name: Text?, contents: [u8], rest: [u8], moves: [Move]) -> List<Finding> {
  claim result == due_for_file(in_name, contents, search.first_package_in_file(moves, rest))

  var found = List<Finding>()
  if in_name is some(package) { found.push(:in_file_name(package)) }
  if search.is_compressed(contents) { found.push(:compressed_file) }
  if search.first_package_in_file(moves, rest) is some(package) {
    found.push(:in_file_contents(package))
  }

  found
}

// An old package that a service file's path mentions, apart from the service's own name.
fn package_in_service_path(path: Str, moves: [Move]) -> Text? {
  search.first_package_in(moves, modified_utf8.from_utf8(services.rename_path(moves, path).rest))
}

// An old package that a file's `path` mentions. If it has moved, that leaves out the package that
// it moved with, and its root, which has a line of its own.
fn package_left_in(path: Str, new_path: Str, moves: [Move], roots: Set<Text>) -> Text? {
  if new_path == path { return search.first_package_in(moves, layout.as_name(path)) }

  below_root = layout.as_name(path[layout.root_of(path, roots).size..])
  package_after_start(below_root, moves)
    else package_after_start(try spellings.respell(below_root), moves)
}

fn package_after_start(name: [u8], moves: [Move]) -> Text? {
  found = mentions.find(moves, name)
  search.mentioned_package(try found.first_where(mention => mention.start > 0))
}
