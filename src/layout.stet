// Where each file goes in the output folder. A path is relative to its input or to the output.
import system
import ./modified_utf8
import ./packages { Move, Utf8Renamer }

pub data ClassLocation {
  // The folder that the class's packages start in: "", or one such as "WEB-INF/classes/".
  root: Text,
  path: Text,
}

// A class loader would find the class `name` at `path`, if it started at the top or in some folder.
pub spec fn is_path_of(name: [u8], path: Str) -> Bool {
  own = as_path(name).bytes + ".class".bytes
  path.bytes.ends_with(own) and path.bytes.get(path.size - own.size - 1) is none | some('/')
}

// A class loader finds a class by its name, so that decides the path, whatever the file was called.
pub fn locate_class(path: Str?, old_name: [u8], new_name: [u8]) -> ClassLocation {
  root = if path?.strip_suffix("/{as_path(old_name)}.class") is some(above) {
    "{above}/"
  } else {
    ""
  }

  ClassLocation { root, path: "{root}{as_path(new_name)}.class" }
}

// Whether a class was found in a folder, at a path where no class loader would look for it. Its
// resources then don't move with it.
pub fn is_misplaced(path: Str, name: [u8]) -> Bool {
  claim result == not is_path_of(name, path)

  not "/{path}".ends_with("/{as_path(name)}.class")
}

// A class finds a resource by a path relative to its own package, so the two move together.
pub fn locate_resource(path: Str, roots: Set<Text>, moves: [Move]) -> Text {
  root = root_of(path, roots)
  renamed = Utf8Renamer(moves).rename_path(system.raw_name_bytes(path[root.size..]))
  "{root}{system.decode_file_name(renamed)}"
}

// `roots` are those of the run's classes, and the innermost one that holds the file counts.
pub fn root_of(path: Str, roots: Set<Text>) -> Text {
  for folder in folders_above(path) {
    if roots.has("{folder}/") { return "{folder}/" }
  }

  ""
}

// Returns a/b and then a, for a/b/c.
pub fn folders_above(path: Str) -> List<Str> {
  var folders = List<Str>(), rest = path
  while rest.find_last('/') is some(slash) {
    rest = rest[..slash]
    folders.push(rest)
  }

  folders
}

// Whether `path` is relative, and has no empty, . or .. part.
pub fn is_plain_path(path: [u8]) -> Bool {
  has_drive = path is ['a'..='z' | 'A'..='Z', ':', '/', ..]
  not has_drive and path.split('/').all(part => part is not [] | ['.'] | ['.', '.'])
}

pub fn as_name(path: Str) -> List<u8> { modified_utf8.from_utf8(system.raw_name_bytes(path)) }

fn as_path(name: [u8]) -> Text { system.decode_file_name(modified_utf8.to_utf8(name)) }

expect locate_class("a/B.class", "a/B", "c/B") == ClassLocation { root: "", path: "c/B.class" }
expect locate_class("B.class", "a/B", "c/B") == ClassLocation { root: "", path: "c/B.class" }
expect locate_class(none, "a/B", "c/B") == ClassLocation { root: "", path: "c/B.class" }
expect locate_class("xa/B.class", "a/B", "c/B") == ClassLocation { root: "", path: "c/B.class" }

expect locate_class("9/a/B.class", "a/B", "c/B")
  == ClassLocation { root: "9/", path: "9/c/B.class" }

expect locate_class("B.class", "a/B", modified_utf8.from_utf8("𐐀/B")).path == "𐐀/B.class"

test "a resource moves only if its package starts at a root" {
  moves = packages.parse_moves([("a", "c")])
  roots = Set.of([Text("x/9/"), "x/"])
  expect locate_resource("a/b/é.txt", roots, moves) == "c/b/é.txt"
  expect locate_resource("x/9/a/b.txt", roots, moves) == "x/9/c/b.txt"
  expect locate_resource("docs/a/b.txt", roots, moves) == "docs/a/b.txt"
  expect locate_resource("a.txt", roots, moves) == "a.txt"
}

test "a file's name keeps bytes that would mean something else in a class file" {
  name = system.decode_file_name(each(modified_utf8.from_utf8("𐐀"), modified_utf8.from_utf8([0])))
  expect locate_resource("b/{name}", Set(), packages.parse_moves([("a", "c")])) == "b/{name}"
}

test "only a resource's package changes, whatever is in its path" (
  texts: List<Text>,
  raw: List<u8>,
) {
  moves = packages.parse_moves([("𐐀", "é.𐐁")])
  rest = system.decode_file_name(texts.flat_map(text => modified_utf8.from_utf8(text) + raw))
  expect locate_resource("𐐀/{rest}", Set(), moves) == "é/𐐁/{rest}"
  expect locate_resource("b/{rest}", Set(), moves) == "b/{rest}"
}

test "finding a file's root takes no longer if there are many" {
  roots = Set.of(List.filled_by(200_000, number => "{number}/"))
  for root in roots { expect root_of("{root}a/b.txt", roots) == root }
}
