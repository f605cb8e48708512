import ./assembler { class, class_with_constants }
import ./class_file
import ./mentions
import ./packages { Move }

fn new_job() -> Job {
  Job(Settings { moves: packages.parse_moves([("com.old", "v2")]) })
}

fn written(take output: OutputFile?) -> OutputFile { output else panic("nothing was written") }

fn input_file(path: Str, contents: [u8]) -> InputFile {
  InputFile { origin: inputs.Origin { container: "in", path, name: path }, contents }
}

fn Job.add_class_at(edit self, path: Str, contents: [u8]) -> OutputFile? {
  @add_class(path, path, contents)
}

table Folder | path: Str {
  package    | "com/old/"
  dotted     | "com.old.bundle/"
  similar    | "com/older/"
  plain      | "classes/"
}

fn folder_path(folders: [Folder]) -> Text { folders.map(folder => folder.path).join("") }

fn has_old_name(path: Str) -> Bool { path.contains("com/old/") or path.contains("com.old.") }

// `above` holds a class's packages, and the other file may be anywhere.
test "an output path with an old name is reported, or else a folder above it is" (
  above: List<Folder>,
  is_in_old_package: Bool,
  other_is_below: Bool,
  other: List<Folder>,
) {
  name = if is_in_old_package { "com/old/A" } else { "A" }
  other_path = "{if other_is_below { folder_path(above) } else { "" }}{folder_path(other)}a.txt"

  var work = new_job()
  paths = [
    written(work.add_class_at("{folder_path(above)}{name}.class", class(name))).path,
    written(work.add_resource(input_file(other_path, []))).path,
  ]

  listed = work.report.text.lines().map(line => line.cut(':').0)
  expect listed.all(has_old_name)
  for path in paths {
    expect listed.any(it => path.starts_with(it)) == has_old_name(path)
  }
}

fn reports_contents(contents: [u8]) -> Bool {
  var work = new_job()
  _ = work.add_resource(input_file("a", contents))
  not work.report.text.is_empty()
}

table Start | text: Str      | is_old: Bool {
  dotted    | "com.old."     | true
  slashed   | "com/old/"     | true
  type_name | "Lcom/old/"    | true
  longer    | "com.older."   | false
  inside    | "telecom.old." | false
}

// How a binary file marks off a name: as DataOutput, a Protocol Buffer or C does.
type Framing = two_bytes | four_bytes | protobuf | nul

test "an old name in a binary file is reported, whatever its length" {
  (start, framing) = (each(Start.all), each(Framing.all))
  for size in 20..400 {
    before: List<u8> = match framing {
      :two_bytes => u16(size).be_bytes()
      :four_bytes => u32(size).be_bytes()
      :protobuf if size < 128 => [0, 0x0a, u8(size)]
      :protobuf => [0, 0x0a, u8(128 + size % 128), u8(size / 128)]
      :nul => [0]
    }

    expect reports_contents(concat([before, start.text.pad_end(size, 'A')])) == start.is_old
  }
}

expect not reports_contents("a line\nxcom.old.A")

// Just the whole mark of a zip or a gzip file counts, and only at the start.
test reports_contents {
  [0x50, 0x4b, 0x03, 0x04]    => true
  [0x1f, 0x8b]                => true
  [0x1f, 0x8b, 0x08, 0x00]    => true
  []                          => false
  [0x1f]                      => false
  [0x1f, 0x9d]                => false
  [0x50, 0x4b, 0x03]          => false
  [0x50, 0x4b, 0x05, 0x06]    => false
  [0, 0x50, 0x4b, 0x03, 0x04] => false
}

// The name `old` stands for com/old, which becomes v2.
type Name = old | v2 | v
type Names = List<Name> where 1 <= it.size <= 3

fn path_of(names: [Name]) -> Text { names.map(it => it.name).join("/").replace("old", "com/old") }

fn can_share_a_folder(one: Str, other: Str) -> Bool {
  not "{one}/".starts_with("{other}/") and not "{other}/".starts_with("{one}/")
}

test "a file is refused just if it can't be saved beside the earlier ones" (files: List<Names>) {
  var work = new_job(), saved = List<Text>()
  for index, names in files {
    input = input_file(path_of(names), "{index}")
    path = if names is [:old, _, ..] { "v2/{path_of(names[1..])}" } else { input.origin.path }
    if not saved.all(other => can_share_a_folder(path, other)) {
      expect work.add_resource(input) fails Refusal { .. }
      return
    }

    expect written(work.add_resource(input)).path == path
    saved.push(path)
  }
}

table Piece | text: Str  | is_legal: Bool {
  package   | "com/old/" | true
  letter    | "L"        | true
  odd       | "<é:"      | true
  slash     | "/"        | true
  dot       | "."        | false
  semicolon | ";"        | false
  bracket   | "["        | false
}

test "a class is saved where its new name says, or refused if its name is illegal" (
  pieces: List<Piece>,
) {
  name = pieces.map(piece => piece.text).join("")
  var work = new_job()
  contents = class(name)
  if pieces.all(piece => piece.is_legal) and not "/{name}/".contains("//") {
    output = written(work.add_class("A.class", none, contents))
    expect output.path == "{class_file.read(output.contents).name.utf8_lossy()}.class"
  } else {
    expect work.add_class("A.class", none, contents) fails Refusal { .. }
  }
}

// Some of these end as others do, so a path may end with a class's name but not at a folder.
type Word = a | b | ab
type Words = List<Word> where 1 <= it.size <= 3

fn slashed(words: [Word]) -> Text { words.map(word => word.name).join("/") }

test "a class is reported just if it wasn't where a class loader looks" (name: Words, at: Words) {
  path = "{slashed(at)}.class"
  var work = new_job()
  _ = work.add_class_at(path, class(slashed(name)))
  line = "{slashed(name)}.class: was read from {path}, which isn't the path that its name gives\n"
  expect work.report.text == if at.last_items(name.size) == name { "" } else { line }
}

test "the path that a class was read from can't forge a line of the report" {
  var work = new_job()
  _ = work.add_class_at("a\nb.class", class("A"))
  expect work.report.text
    == "A.class: was read from a�b.class, which isn't the path that its name gives\n"
}

data Member { is_native: Bool, other_flags: u16 }

// A field has no native flag, but it may have that bit set.
fn member_table(members: [Member]) -> Text {
  entries = members.map(member => {
    flags = (member.other_flags & 0xfeff) | if member.is_native { 0x0100 } else { 0 }
    "{flags} text:m text:I 1 Synthetic( )"
  })

  "{members.size} {entries.join(" ")}"
}

test "just a class that moves and has a native method is reported" (
  fields: List<Member>,
  methods: List<Member>,
  is_moved: Bool,
) {
  name = if is_moved { "com/old/N" } else { "com/older/N" }
  var work = new_job()
  _ = work.add_class("A.class", none, class(name, member_table(fields), member_table(methods)))
  line = "v2/N.class: has native methods, whose library needs the new name\n"
  expect work.report.text == if is_moved and methods.any(it => it.is_native) { line } else { "" }
}

test "the line for native methods follows a class's others, and comes before its folder's" {
  bytes = class("com/old/N", methods: "1 hex:0100 text:m text:()V 1 Odd( )")
  var work = new_job()
  _ = work.add_class_at("com.old/com/old/N.class", bytes)
  expect work.report.text == """
    com.old/v2/N.class: unfamiliar attribute "Odd" was copied unchanged
    com.old/v2/N.class: has native methods, whose library needs the new name
    com.old/: file name mentions com.old

    """
}

table Fragment | text: Str {
  com          | "com"
  old          | "old"
  package      | "com.old"
  escaped      | `com\.old`
  dot          | "."
  backslash    | `\`
  option       | "-D"
  hyphen       | "-"
  letter       | "D"
  comma        | ","
}

// A text is also searched with two spaces for each -D, and without the backslashes before each dot.
fn spelled_plainly(text: Str) -> Text {
  var plain = text.replace("-D", "  ")
  while plain.contains(`\.`) { plain = plain.replace(`\.`, ".") }
  plain
}

// Each place that's searched for mentions.
type Site = contents | file_name | moved_file_name | root | string | module | unused | debug_text

fn report_with(site: Site, text: Str) -> Text {
  var work = new_job()
  _ = match site {
    :contents => work.add_resource(input_file("a", text))
    :file_name => work.add_resource(input_file(text, []))
    :moved_file_name => work.add_resource(input_file("com/old/{text}", []))
    :root => work.add_class_at("{text}/A.class", class("A"))
    :string | :module =>
      work.add_class("A.class", none, class_with_constants("A", "{site.name}:{text}"))
    :unused => work.add_class("A.class", none, class_with_constants("A", "text:{text}"))
    :debug_text => work.add_class(
      "A.class",
      none,
      class("A", attributes: "1 SourceDebugExtension( tag:{text} )"),
    )
  }

  work.report.text
}

test "a text is reported just if it has a mention as it is, or when it's spelled plainly" (
  fragments: List<Fragment>,
) {
  moves = new_job().settings.moves
  text = fragments.map(fragment => fragment.text).join("")
  is_due = [text, spelled_plainly(text)].any(it => not mentions.find(moves, it).is_empty())
  for site in Site.all {
    expect report_with(site, text).count("mentions com.old") == if is_due { 1 } else { 0 }
  }
}

test "another spelling in a binary file is reported, though its length runs into it" {
  expect reports_contents(concat([[0, 'A'], `com\.old\.A`]))
}

test "in a file's name or after a length, a package that's spelled plainly is the one named" {
  var work = Job(Settings { moves: packages.parse_moves([("com.old", "v2"), ("org.lib", "v3")]) })
  _ = work.add_resource(input_file("com/old/-Dcom.old org.lib", concat([
    "-Dcom.old",
    [0],
    "Aorg.lib",
  ])))
  expect work.report.text == """
    v2/-Dcom.old org.lib: file name mentions org.lib
    v2/-Dcom.old org.lib: file mentions org.lib

    """
}

test "a copy that's equal after renaming adds nothing, and a line that both get is printed once" {
  var work = new_job()
  odd = "1 Odd( )"
  expect work.add_class_at("com/old/A.class", class("com/old/A", attributes: odd)) is not none
  expect work.add_class_at("v2/A.class", class("v2/A", attributes: odd)) is none
  expect work.add_resource(input_file("v2/a.txt", "com.old")) is not none
  expect work.add_resource(input_file("com/old/a.txt", "com.old")) is none
  expect work.summary() == "changed 1 of 1 class, and copied 1 other file"
  expect work.report.text == """
    v2/A.class: unfamiliar attribute "Odd" was copied unchanged
    v2/a.txt: file mentions com.old

    """
}

test "an equal copy still gets a line that the first didn't, once" {
  var work = new_job()
  for path in ["A.class", "B.class", "B.class"] { _ = work.add_class_at(path, class("A")) }
  expect work.report.text
    == "A.class: was read from B.class, which isn't the path that its name gives\n"
}

test "two classes with one name are refused if they differ" {
  var work = new_job()
  _ = work.add_class_at("A.class", class("A"))
  expect work.add_class_at("A.class", class("A", attributes: "1 Odd( )")) fails Refusal { .. }
}

test "a file that's moved into META-INF isn't left out for one there, or kept in its place" {
  var work = Job(Settings { moves: [Move { from: "moved".bytes, to: "META-INF".bytes }] })
  (first, second) =
    each(("META-INF/LICENSE", "moved/LICENSE"), ("moved/LICENSE", "META-INF/LICENSE"))
  _ = work.add_resource(input_file(first, "one"))
  expect work.add_resource(input_file(second, "two")) fails Refusal { .. }
}
