import ./assembler { class, class_with_constants }
import ./class_meaning { meaning }
import ./class_model
import ./reader

const old_to_new = Settings { moves: [Move { from: "com/old".bytes, to: "lib/v2/x".bytes }] }

fn renamed(bytes: [u8], settings: Settings = old_to_new) -> List<u8> {
  rename(class_file.read(bytes), settings).bytes
}

fn report(bytes: [u8], settings: Settings = old_to_new) -> Text {
  rename(class_file.read(bytes), settings).findings.map(it => it.line("A")).join("")
}

// A class that names `package` in every way, with no constant that serves two purposes. Its
// instructions and its unfamiliar attribute spell the old package, and the number of its name.
fn sample(package: Str) -> List<u8> {
  decoy = "1 tag:Lcom/old/A;"
  variables = "LocalVariableTable( 1 0 1 text:v text:[L{package}/V; 0 )"
  code = "Code( 1 1 0 13 {decoy} 0 1 {variables} )"
  annotation = "RuntimeVisibleAnnotations( 1 text:L{package}/N; 1 text:v tag:s text:com.old.S )"
  constants = [
    "long: class:[[L{package}/E; class:[I class:com/older/A package:{package}",
    "member:com:L{package}/F; method_type:(L{package}/M;)V",
  ]

  assembler.assemble(
    [
      "33 class:{package}/A class:{package}/Base 7 {constants.join(" ")}",
      "1 0 text:f text:L{package}/F; 1 Signature( text:L{package}/F<L{package}/G;>; )",
      "1 0 text:m text:()L{package}/R; 1 {code}",
      "2 {annotation} Odd( {decoy} )",
    ].join(" ")
  )
}

test "a renamed class is the one that would have been built with the new name" {
  expect renamed(sample("com/old")) == sample("lib/v2/x")
  expect renamed(sample("com/old/deep")) == sample("lib/v2/x/deep")
}

test "a class with nothing to rename comes out the same" {
  expect renamed(sample("com/older")) == sample("com/older")
}

test "a string that shares a class name's constant keeps it, and the name gets a new one" {
  before = class_with_constants("com/old/A", "string:com/old/A")
  header = before[..8]
  body = before[before.size - 16..]
  expect renamed(before) == concat([
    header,
    [0, 5],
    [1, 0, 9],
    "com/old/A",
    [7, 0, 4],
    [8, 0, 1],
    [1, 0, 10],
    "lib/v2/x/A",
    body,
  ])
}

test "bytes that only look like the number of a split constant stay as they are" {
  shared = "text:Lcom/old/A;"
  tables = "StackMapTable( {shared} ) LineNumberTable( 1 {shared} {shared} ) Odd( {shared} )"
  code = "Code( {shared} {shared} 0 2 {shared} 1 {shared} {shared} {shared} {shared} 3 {tables} )"
  before = class(
    "A",
    fields: "1 string:Lcom/old/A; text:f {shared} 0",
    methods: "1 {shared} text:m text:()V 1 {code}",
  )

  // Only the field's type changes, to the number of a new constant.
  (was, now) = (class_file.read(before), class_file.read(renamed(before)))
  var body = copy before[was.body_start..]
  body[15] = u8(was.constants.size)
  expect now.bytes[now.body_start..] == body
}

test "a malformed signature is left as it is, and reported" {
  bytes = class("A", attributes: "1 Signature( text:Lcom/old/A<; )")
  expect renamed(bytes) == bytes
  expect report(bytes) == "A: text #4 mentions com.old: \"Lcom/old/A<;\"\n"
}

test "a name that's spelled with dots is left as it is, and reported" {
  bytes = class_with_constants("A", "class:com.old.B method_type:(Lcom.old.C;)V")
  expect renamed(bytes) == bytes
  expect report(bytes) == """
    A: text #3 mentions com.old: "com.old.B"
    A: text #5 mentions com.old: "(Lcom.old.C;)V"

    """
}

test "text that wasn't renamed is reported, and so is an unfamiliar attribute" {
  constants = "string:com.old.A string:com.older.A module:com.old class:org/com/old/A"
  attributes = "3 Odd( text:Lcom/old/B; ) Odd( ) SourceDebugExtension( tag:com/old/C )"
  expect report(assembler.assemble("33 class:com/old/A 0 4 {constants} 0 0 {attributes}")) == """
    A: string #3 mentions com.old: "com.old.A"
    A: text #7 mentions com.old: "com.old"
    A: unused text #12 mentions com.old: "Lcom/old/B;"
    A: SourceDebugExtension mentions com.old
    A: unfamiliar attribute "Odd" was copied unchanged

    """
}

test "one SourceDebugExtension doesn't hide a mention in the next" {
  attributes = "2 SourceDebugExtension( tag:SMAP ) SourceDebugExtension( tag:com/old/A )"
  expect report(class("A", attributes: attributes)) == "A: SourceDebugExtension mentions com.old\n"
}

test "a renamed name isn't reported, even if it contains the old one" {
  settings = Settings { moves: packages.parse_moves([("old", "shaded.old")]) }
  expect report(class("old/A", fields: "1 0 text:old text:Lold/A; 0"), settings) == ""
}

const with_strings = Settings { ..old_to_new, renames_strings: true }

test "on request, a string changes with the name whose constant it shares" {
  expect renamed(class_with_constants("com/old/A", "string:com/old/A"), with_strings)
    == class_with_constants("lib/v2/x/A", "string:lib/v2/x/A")
}

test "a changed string is reported, with any mention that's left in it" {
  expect report(class_with_constants("A", "string:com.old,a.com.old"), with_strings) == """
    A: string #3 changed from "com.old,a.com.old" to "lib.v2.x,a.com.old"
    A: string #3 mentions com.old: "lib.v2.x,a.com.old"

    """
}

test "a string in another spelling is quoted as it is, and never changed" {
  settings = each(old_to_new, with_strings)
  bytes = class_with_constants("A", `string:-Dcom.old.debug string:com\.old\..*`)
  expect renamed(bytes, settings) == bytes
  expect report(bytes, settings).lines() == [
    `A: string #3 mentions com.old: "-Dcom.old.debug"`,
    `A: string #5 mentions com.old: "com\\.old\\..*"`,
  ]
}

test "a longer OLD with an escaped dot is reported, though --strings replaces its plain start" {
  moves = packages.parse_moves([("com.old", "v2"), ("com.old.util", "tools")])
  bytes = class_with_constants("A", `string:com.old\.util`)
  expect report(bytes, Settings { ..with_strings, moves }).lines() == [
    `A: string #3 changed from "com.old\\.util" to "v2\\.util"`,
    `A: string #3 mentions com.old.util: "v2\\.util"`,
  ]
}

// Part of a string, with what --strings makes of it if com.old becomes shaded.com.old.
table Phrase    | before: Str        | after: Str                | is_left: Bool {
  plain         | "com.old.A"        | "shaded.com.old.A"        | false
  value         | "-Dmain=com.old.A" | "-Dmain=shaded.com.old.A" | false
  before_escape | `com.old\.A`       | `shaded.com.old\.A`       | false
  option        | "-Dcom.old.debug"  | "-Dcom.old.debug"         | true
  pattern       | `com\.old\..*`     | `com\.old\..*`            | true
  escaped_twice | `com\\.old`        | `com\\.old`               | true
  longer        | `-Dcom\.older`     | `-Dcom\.older`            | false
  escapes       | `\\\.\.`           | `\\\.\.`                  | false
}

test "with --strings, just a string that's left with another spelling mentions it" (
  phrases: List<Phrase>,
) {
  settings = Settings {
    ..with_strings,
    moves: packages.parse_moves([("com.old", "shaded.com.old")]),
  }

  before = class_with_constants("A", "string:{phrases.map(it => it.before).join(",")}")
  after = class_with_constants("A", "string:{phrases.map(it => it.after).join(",")}")
  expect renamed(before, settings) == after
  expect report(before, settings).contains("#3 mentions com.old") == phrases.any(it => it.is_left)
}

test "a changed string whose hash is in the code is reported" {
  hash = modified_utf8.java_hash("com.old.A").hex(8)
  bytes = class("A", methods: "1 string:com.old.A text:m text:()V 1 Code( 1 1 0 4 hex:{hash} 0 0 )")
  expect report(bytes, with_strings).contains("string #3 may be a case of a switch")
}

// This is how javac compiles a switch on strings whose hashes are close together.
test "a changed string in the middle of a tableswitch is reported" {
  (low, high) = (modified_utf8.java_hash("com.old.A"), modified_utf8.java_hash("com.old.C"))
  code = "Code( 1 1 0 28 hex:aa000000 0 28 hex:{low.hex(8)}{high.hex(8)} 0 28 0 28 0 28 0 0 )"
  bytes = class("A", methods: "1 string:com.old.B text:m text:()V 1 {code}")
  expect report(bytes, with_strings).contains("string #3 may be a case of a switch")
}

// A switch instruction (JVMS 6.5) whose cases are `count` strings with consecutive hashes.
data Switch { is_table: Bool, padding: Padding, first: Letter, count: CaseCount }

type Padding = Int where 0 <= it <= 3
type Letter = Int where 0 <= it <= 15
type CaseCount = Int where 1 <= it <= 10

fn case_string(letter: Int) -> Text { "com.old.{Char(u8('A' + letter))}" }

fn Switch.has_case(self, letter: Int) -> Bool { @first <= letter < @first + @count }

fn Switch.code(self) -> Text {
  keys = List.filled_by(@count, at => modified_utf8.java_hash(case_string(@first + at)).hex(8))
  jump = "00000001"
  (opcode, operands) = if @is_table {
    ("aa", "{keys[0]}{keys[@count - 1]}{jump.repeat(@count)}")
  } else {
    ("ab", "{@count.hex(8)}{keys.map(key => key + jump).join("")}")
  }

  hex = "{"00".repeat(3 - @padding)}{opcode}{"00".repeat(@padding)}{jump}{operands}"
  "Code( 1 1 0 {hex.size / 2} hex:{hex} 0 0 )"
}

test "just the changed strings that a switch tests get a warning" (switches: List<Switch>) {
  strings = List.filled_by(26, letter => "string:{case_string(letter)}").join(" ")
  methods = switches.map(it => "0 text:m text:()V 1 {it.code()}").join(" ")
  bytes = assembler.assemble("33 class:A 0 26 {strings} 0 {switches.size} {methods} 0")
  found = rename(class_file.read(bytes), with_strings).findings
  for letter in 0..26 {
    expect found.has(:stale_hash(3 + 2 * letter)) == switches.any(it => it.has_case(letter))
  }
}

// One text, with what it should become as a class name and as a type.
table Shared | text: Str       | as_class: Str   | as_type: Str {
  name       | "com/old/A"     | "lib/v2/x/A"    | "com/old/A"
  object     | "Lcom/old/A;"   | "Lcom/old/A;"   | "Llib/v2/x/A;"
  array      | "[Lcom/old/A;"  | "[Llib/v2/x/A;" | "[Llib/v2/x/A;"
  other      | "Lcom/older/A;" | "Lcom/older/A;" | "Lcom/older/A;"
}

type Site = class | string | method_type | signature | annotation_string | annotation_class

fn class_with_sites(sites: [(Site, Text)]) -> List<u8> {
  fields = sites.map(((site, text)) => match site {
    :class | :string | :method_type => "{site.name}:{text} text:f text:I 0"
    :signature => "0 text:f text:I 1 Signature( text:{text} )"
    :annotation_string => annotated_field("tag:s text:{text}")
    :annotation_class => annotated_field("tag:c text:{text}")
  })

  class("A", fields: "{sites.size} {fields.join(" ")}")
}

fn annotated_field(value: Str) -> Text {
  "0 text:f text:I 1 RuntimeVisibleAnnotations( 1 text:LN; 1 text:v {value} )"
}

test "each use gets its own text, however constants are shared" (sites: List<(Site, Shared)>) {
  before = class_with_sites(sites.map(((site, shared)) => (site, Text(shared.text))))
  expected = class_with_sites(
    sites.map(
      ((site, shared)) => (
        site,
        match site {
          :class => Text(shared.as_class)
          :method_type | :signature | :annotation_class => Text(shared.as_type)
          :string | :annotation_string => Text(shared.text)
        },
      )
    )
  )

  expect meaning(renamed(before)) == meaning(expected)
}

test "any class becomes the one that's built with the new name" (model: class_model.Class) {
  before = model.bytes("com/old", "com/old")
  expect renamed(before) == model.bytes("lib/v2/x", "com/old")
  expect renamed(before, with_strings) == model.bytes("lib/v2/x", "lib/v2/x")

  similar = model.bytes("com/older", "org/com/old")
  expect renamed(similar, with_strings) == similar
}

test "any class's report lists what's left, and nothing else" (model: class_model.Class) {
  lines = report(model.bytes("com/old", "com/old")).lines().map(line => Text(line))
  expected = [
    ("A: string #", "/String", model.string_count()),
    ("A: text #", "/Other", model.other_text_count()),
    ("A: unused text #", "/Decoy", 1),
    ("A: SourceDebugExtension", "com.old", if model.has_debug_mention() { 1 } else { 0 }),
    ("A: unfamiliar attribute", "Odd", if model.has_unfamiliar_attribute() { 1 } else { 0 }),
  ]

  for (start, word, count) in expected {
    expect lines.count(line => line.starts_with(start) and line.contains(word)) == count
  }

  expect lines.size == expected.sum(it => it.2)
}

test "damage never makes it panic, or write what it can't read" (position: u16, byte: u8) {
  var bytes = sample("com/old")
  bytes[Int(position) % bytes.size] = byte
  written = renamed(bytes) catch reader.Damage(_) { return }
  expect meaning(written).size == meaning(bytes).size
}

// A way for a class to spell a package, which ? stands for, and whether that names it.
table Spelling      | words: Str                                       | is_named: Bool {
  class             | "class:?/A text:f text:I 0"                      | true
  array             | "class:[[L?/A; text:f text:I 0"                  | true
  package           | "package:? text:f text:I 0"                      | true
  member            | "member:m:(ILA;[L?/A;)V text:f text:I 0"         | true
  field             | "0 text:f text:L?/A; 0"                          | true
  bound             | "0 text:f text:I 1 Signature( text:<L:L?/A;>V )" | true
  argument          | "0 text:f text:I 1 Signature( text:LA<+L?/A<*>.B;>; )" | true
  annotation        | "0 text:f text:I 1 RuntimeVisibleAnnotations( 1 text:L?/A; 0 )" | true
  string            | "string:?/A text:f text:I 0"                     | false
  type_in_string    | "string:L?/A; text:f text:I 0"                   | false
  module            | "module:? text:f text:I 0"                       | false
  member_name       | "0 text:?/A text:I 0"                            | false
  type_variable     | "0 text:f text:I 1 Signature( text:<L?/A:>TL?/A; )" | false
  inner_class       | "0 text:f text:I 1 Signature( text:LA.L?/A; )"   | false
  broken_descriptor | "0 text:f text:(L?/A;X)V 0"                      | false
  broken_signature  | "0 text:f text:I 1 Signature( text:L?/A;< )"     | false
  unused            | "text:L?/A; text:f text:I 0"                     | false
}

type Part = a | b | ab
type Package = List<Part> where 1 <= it.size <= 2

fn slashed(parts: [Part]) -> Text { parts.map(part => part.name).join("/") }

fn moved_by_model(package: Package, moves: Map<Package, Package>) -> Text {
  for size in reverse 1..package.size + 1 {
    if moves.get(package[..size]) is some(new) { return slashed(new + package[size..]) }
  }

  slashed(package)
}

test "a class gets a line for just each package that two of those it names become" (
  own: Package,
  spelled: List<(Spelling, Package)>,
  moves: Map<Package, Package>,
  renames_strings: Bool,
) {
  var named = Set.of([own])
  for (spelling, package) in spelled {
    if spelling.is_named { named.add(package) }
  }

  afterward = named.map(package => moved_by_model(package, moves).replace("/", "."))
  collisions = Set.of(afterward).filter(new => afterward.count(other => other == new) > 1)

  fields = spelled.map(((spelling, package)) => spelling.words.replace("?", slashed(package)))
  bytes = class("{slashed(own)}/A", fields: "{fields.size} {fields.join(" ")}")
  pairs = moves.map((from, to) => (slashed(from), slashed(to)))
  printed = report(bytes, Settings { moves: packages.parse_moves(pairs), renames_strings })
  expect printed.lines().filter(line => line.contains("two packages")).join("\n")
    == collisions.keys()
      .sorted()
      .map(new => "A: two packages that it names become {new}")
      .join("\n")
}
