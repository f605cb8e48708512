// Runs the real main on a simulated machine. The command line is tested here, and each other
// subject has a file in end_to_end/, which uses these helpers.
import codec
import server/scenarios { CommandResult, read_file_bytes, run_command, write_file }
import ./assembler { class, class_with_constants }
import ./class_meaning { meaning }
import ./jar_samples

pub fn widget(package: Str) -> List<u8> { class("{package}/Widget") }
pub fn app(package: Str) -> List<u8> { class_with_constants("app/Main", "class:{package}/Widget") }

// What javac made of test/sample, and of the same sources with acme.lib changed to shaded.v2.
// test/reference/compile_sample.sh makes them.
pub const compiled_before = embed "golden/before/"
pub const compiled_after = embed "golden/after/"

pub fn on_empty_machine(scene: fn()) { scenarios.run(main, autostart: false, scene) }

pub fn with_tool(scene: fn()) {
  on_empty_machine(() => {
    write_file("lib/com/old/Widget.class", widget("com/old"))
    write_file("lib/com/older/Widget.class", widget("com/older"))
    write_file("app/app/Main.class", app("com/old"))
    scene()
  })
}

pub fn with_compiled_sample(scene: fn()) {
  with_tool(() => {
    for (path, bytes) in compiled_before { write_file("sample/{path}", bytes) }
    scene()
  })
}

pub fn write_hex(path: Str, hex: Str) {
  write_file(path, codec.from_hex(hex) else panic("that isn't hex"))
}

pub const deflated_jar =
  "504b030414000000080000002100341841720d0000000a0000000d000000636f6d2f6f6c642f612e747874022c"
    + "393f572f3f27452f310900504b0102140014000000080000002100341841720d0000000a0000000d0000000000"
    + "000000000000000000000000636f6d2f6f6c642f612e747874504b050600000000010001003b00000038000000"
    + "0000"

pub const jar_with_wrong_checksum =
  "504b030414000000000000002100351841720a0000000a0000000d000000636f6d2f6f6c642f612e747874636f"
    + "6d2e6f6c642e6162504b0102140014000000000000002100351841720a0000000a0000000d0000000000000000"
    + "000000000000000000636f6d2f6f6c642f612e747874504b050600000000010001003b000000350000000000"

pub fn written_file(path: Str) -> List<u8> {
  read_file_bytes(path) else panic("{path} wasn't written")
}

// The files of the jar at `path`, in order of their paths.
pub fn files_in(path: Str) -> List<(Text, List<u8>)> { jar_samples.unpack_all(written_file(path)) }

pub fn failure(exit_code: Int, message: Str) -> CommandResult {
  CommandResult { exit_code, stderr: "repackage: {message}\n" }
}

// Runs a command with the output out.jar, and again with the folder out. Both runs have to give the
// same result, and the folder has to have each of the jar's files.
pub fn run_to_jar_and_folder(arguments: Str) -> CommandResult {
  to_jar = run_command("{arguments} -o out.jar")
  expect run_command("{arguments} -o out") == to_jar
  if to_jar.exit_code == 0 {
    for (path, contents) in files_in("out.jar") { expect read_file_bytes("out/{path}") == contents }
  }

  to_jar
}

test "a library moves, and the program that uses it follows" with scenarios {
  with_tool(() => {
    expect run_command("-r com.old=v2 lib app -o out")
      == CommandResult { stderr: "repackage: changed 2 of 3 classes\n" }
    expect read_file_bytes("out/v2/Widget.class") == widget("v2")
    expect read_file_bytes("out/com/older/Widget.class") == widget("com/older")
    expect read_file_bytes("out/app/Main.class") == app("v2")
    expect read_file_bytes("out/com/old/Widget.class") is none
    expect read_file_bytes("lib/com/old/Widget.class") == widget("com/old")
  })
}

test "with --strings, each class is what javac makes of the renamed sources" with scenarios {
  with_compiled_sample(() => {
    expect run_command("-r acme.lib=shaded.v2 --strings sample -o out").stderr
      == "repackage: changed 15 of 16 classes\n"
    for (path, bytes) in compiled_after { expect read_file_bytes("out/{path}") == bytes }
  })
}

test "without --strings, a class differs from javac's only in its strings" with scenarios {
  with_compiled_sample(() => {
    expect run_command("-r acme.lib=shaded.v2 sample -o out").stdout == """
      shaded/v2/Box.class: string #21 mentions acme.lib: "acme/lib/Box"
      shaded/v2/Tag.class: string #10 mentions acme.lib: "Lacme/lib/Tag;"

      """

    for (path, bytes) in compiled_after {
      var expected = meaning(bytes)
      for edit use in expected {
        if use.0 is :literal { use.1 = use.1.replace("shaded/v2", "acme/lib") }
      }

      expect meaning(written_file("out/{path}")) == expected
    }
  })
}

test "with nothing to rename, each of javac's classes comes out the same" with scenarios {
  with_compiled_sample(() => {
    expect run_command("-r acme.li=other --strings sample -o out").stdout == ""
    for (path, bytes) in compiled_before { expect read_file_bytes("out/{path}") == bytes }
  })
}

test "a single file is written where its new name says" with scenarios {
  with_tool(() => {
    expect run_command("-r com.old=v2 lib/com/old/Widget.class -o out").exit_code == 0
    expect read_file_bytes("out/v2/Widget.class") == widget("v2")
  })
}

test "the report names each file by its new path" with scenarios {
  with_tool(() => {
    write_file("A.class", class_with_constants("com/old/A", "string:com/old/A"))
    expect run_command("-r com.old=v2 A.class -o out") == CommandResult {
      stdout: "v2/A.class: string #1 mentions com.old: \"com/old/A\"\n",
      stderr: "repackage: changed 1 of 1 class\n",
    }
  })
}

test "strings change on request" with scenarios {
  with_tool(() => {
    write_file("A.class", class_with_constants("A", "string:com.old.B"))
    expect run_command("-r com.old=v2 --strings A.class -o out").stdout
      == "A.class: string #3 changed from \"com.old.B\" to \"v2.B\"\n"
    expect read_file_bytes("out/A.class") == class_with_constants("A", "string:v2.B")
  })
}

test "other files are copied, and move with their package" with scenarios {
  with_tool(() => {
    write_file("lib/META-INF/plugins/com.old.Service", "com.old.Widget\n")
    write_file("lib/com/old/words.txt", "com.older")
    write_file("lib/9/com/old/A.txt", "nine")
    write_file("lib/9/com/old/Widget.class", widget("com/old"))
    expect run_command("-r com.old=v2.com.old lib -o out") == CommandResult {
      stdout: """
        META-INF/plugins/com.old.Service: file name mentions com.old
        META-INF/plugins/com.old.Service: file mentions com.old

        """,
      stderr: "repackage: changed 2 of 3 classes, and copied 3 other files\n",
    }

    expect read_file_bytes("out/META-INF/plugins/com.old.Service") == "com.old.Widget\n".bytes
    expect read_file_bytes("out/v2/com/old/words.txt") == "com.older".bytes
    expect read_file_bytes("out/9/v2/com/old/A.txt") == "nine".bytes
  })
}

test "a path is reported for any mention but the one that moved it" with scenarios {
  with_tool(() => {
    write_file("lib/com/old/com.old.A.txt", "")
    write_file("lib/com/old/plugins/com.old.B/a.txt", "")
    write_file("lib/com/old/plain/a.txt", "")
    write_file("lib/docs/com/old/a.txt", "")
    expect run_command("-r com.old=v2.com.old lib -o out").stdout == """
      v2/com/old/com.old.A.txt: file name mentions com.old
      v2/com/old/plugins/com.old.B/a.txt: file name mentions com.old
      docs/com/old/a.txt: file name mentions com.old

      """
  })
}

test "a folder above a class's package stays, and is reported if it has an old name"
    with scenarios {
  with_tool(() => {
    write_file("lib/com/old/templates/Stub.class", class("Stub"))
    expect run_command("-r com.old=v2 lib -o out").stdout
      == "com/old/templates/: file name mentions com.old\n"
    expect read_file_bytes("out/com/old/templates/Stub.class") == class("Stub")
  })
}

test "a class is reported if the wrong folder was named" with scenarios {
  with_tool(() => {
    write_file("classes/com/old/A.class", class("com/old/A"))
    write_file("classes/com/old/a.txt", "words")
    expect run_command("-r com.old=v2 classes/com -o out") == CommandResult {
      stdout: "v2/A.class: was read from old/A.class, which isn't the path that its name gives\n",
      stderr: "repackage: changed 1 of 1 class, and copied 1 other file\n",
    }

    expect read_file_bytes("out/v2/A.class") == class("v2/A")
    expect read_file_bytes("out/old/a.txt") == "words".bytes
    expect run_command("-r com.old=v2 classes/com/old/A.class -o direct").stdout == ""
  })
}

test "a class with native methods is reported once if it moves" with scenarios {
  with_tool(() => {
    methods = "2 hex:0101 text:f text:()V 0 hex:0108 text:g text:()V 0"
    write_file("in/old/N.class", class("com/old/N", methods: methods))
    expect run_command("-r com.old=v2 in -o out") == CommandResult {
      stdout: """
        v2/N.class: has native methods, whose library needs the new name
        v2/N.class: was read from old/N.class, which isn't the path that its name gives

        """,
      stderr: "repackage: changed 1 of 1 class\n",
    }

    expect run_command("-r com.old=v2 in/old/N.class -o direct") == CommandResult {
      stdout: "v2/N.class: has native methods, whose library needs the new name\n",
      stderr: "repackage: changed 1 of 1 class\n",
    }
  })
}

test "a class below a folder isn't reported, nor a native method in one that stays" with scenarios {
  with_tool(() => {
    methods = "1 hex:0101 text:f text:(Lcom/old/A;)V 0"
    write_file("in/META-INF/versions/9/com/old/A.class", class("com/old/A"))
    write_file("in/app/Main.class", class("app/Main", methods: methods))
    expect run_command("-r com.old=v2 in -o out")
      == CommandResult { stderr: "repackage: changed 2 of 2 classes\n" }
  })
}

const zip_start: [u8; 4] = ['P', 'K', 3, 4]

test "an archive is copied and reported, whatever its name" with scenarios {
  with_tool(() => {
    archive = concat([zip_start, "abc"])
    write_file("in/com/old/data.bin", archive)
    write_file("in/lib/app.jar", archive)
    write_file("in/lib/plain.jar", "PK is not an archive\n")
    expect run_command("-r com.old=v2 in -o out") == CommandResult {
      stdout: """
        v2/data.bin: compressed file was copied unchanged, and may hide old names
        lib/app.jar: compressed file was copied unchanged, and may hide old names

        """,
      stderr: "repackage: changed 0 of 0 classes, and copied 3 other files\n",
    }

    expect read_file_bytes("out/lib/app.jar") == archive
  })
}

test "an archive's line comes between those for its name and its contents" with scenarios {
  with_tool(() => {
    write_file("in/com.old.zip", concat([zip_start, " com/old/A.class"]))
    expect run_command("-r com.old=v2 in -o out").stdout == """
      com.old.zip: file name mentions com.old
      com.old.zip: compressed file was copied unchanged, and may hide old names
      com.old.zip: file mentions com.old

      """
  })
}

test "a property that's set with -D is reported, and never changed" with scenarios {
  with_tool(() => {
    script = "java -Dcom.old.debug=true -jar app.jar\n"
    write_file("in/run.sh", script)
    expect run_command("--strings -r com.old=v2 in -o out").stdout
      == "run.sh: file mentions com.old\n"
    expect read_file_bytes("out/run.sh") == script.bytes
  })
}

test "a pattern whose dots are escaped is reported" with scenarios {
  with_tool(() => {
    write_file("in/a.txt", `^com\.old\..*` + "\n")
    write_file("in/b.properties", `skip=com\\.old\\.A` + "\n")
    expect run_command("-r com.old=v2 in -o out").stdout
      == "a.txt: file mentions com.old\nb.properties: file mentions com.old\n"
  })
}

test "those spellings count only for a whole name that moves" with scenarios {
  with_tool(() => {
    write_file("in/a.txt", `-Dcom.older.debug -Xcom.old telecom\.old com\.older` + "\n")
    write_file("in/b.txt", `-Dcom.old.api.debug com\.old\.api\.A` + "\n")
    expect run_command("-r com.old.api=com.old.api -r com.old=v2 in -o out")
      == CommandResult { stderr: "repackage: changed 0 of 0 classes, and copied 2 other files\n" }
  })
}

test "a package that's spelled plainly is the one named" with scenarios {
  with_tool(() => {
    write_file("in/run.sh", "java -Dcom.old.debug org.lib.Main\n")
    expect run_command("-r org.lib=v3 -r com.old=v2 in -o out").stdout
      == "run.sh: file mentions org.lib\n"
  })
}

// This is how ObjectOutputStream starts an object. The name's length, 49, is the digit 1.
test "a serialized object's class is reported, though its length runs into it" with scenarios {
  with_tool(() => {
    name = "com.old.preferences.storage.Ser$SavedWindowLayout"
    write_file("lib/a.ser", concat([[0xac, 0xed, 0, 5], "sr", [0, 49], name]))
    expect run_command("-r com.old=v2 lib -o out").stdout == "a.ser: file mentions com.old\n"
  })
}

test "a file that only has .class within its name is copied" with scenarios {
  with_tool(() => {
    write_file("lib/A.class.txt", "words")
    expect run_command("-r a=b lib -o out").exit_code == 0
    expect read_file_bytes("out/A.class.txt") == "words".bytes
  })
}

test "a package with a character above U+FFFF is found in another file" with scenarios {
  with_tool(() => {
    write_file("lib/a.txt", "𐐀.A")
    expect run_command("-r 𐐀=b lib -o out").stdout == "a.txt: file mentions 𐐀\n"
  })
}

test "a path may be deep, and can't forge a line of the report" with scenarios {
  with_tool(() => {
    deep = "d/".repeat(200)
    write_file("lib/{deep}a.txt", "")
    write_file("lib/a\nb.txt", "com.old")
    expect run_command("-r com.old=v2 lib -o out").stdout == "a�b.txt: file mentions com.old\n"
    expect read_file_bytes("out/{deep}a.txt") is not none
    expect read_file_bytes("out/a\nb.txt") == "com.old".bytes
  })
}

test "mistakes on the command line" with scenarios {
  with_tool(() => {
    expect run_command("-r a..b=c lib -o out")
      == failure(2, `"a..b" isn't a package name such as com.example`)
    expect run_command("-r a=b -r a=c lib -o out") == failure(2, "the package a is renamed twice")
    expect run_command("-r a=b gone -o out") == failure(2, "gone: no such file or folder")
    expect run_command("-r a=b lib -o app") == failure(2, "app: it already exists")
    expect run_command("-r a=b lib -o lib/out")
      == failure(2, "the output can't be an input, or be inside one")
    expect run_command("lib -o out").exit_code == 2
    expect run_command("-r a=b -o out").exit_code == 2
  })
}

fn joined_line(path: Str, package: Str) -> Text {
  "{path}: two packages that it names become {package}\n"
}

test "a class that names two packages that become one is written, and gets a line" with scenarios {
  with_tool(() => {
    overloads = "2 0 text:f text:(Lcom/old/A;)V 0 0 text:f text:(Lv2/A;)V 0"
    annotations = "1 RuntimeVisibleAnnotations( 2 text:Lcom/old/T; 0 text:Lv2/T; 0 )"
    write_file("in/Ann.class", class("Ann", attributes: annotations))
    write_file("in/Below.class", class_with_constants("Below", "class:com/old/x/A class:v2/x/B"))
    write_file("in/Both.class", class_with_constants("Both", "class:com/old/A class:v2/A"))
    write_file("in/Over.class", class("Over", methods: overloads))
    expect run_command("-r com.old=v2 in -o out") == CommandResult {
      stdout: """
        Ann.class: two packages that it names become v2
        Below.class: two packages that it names become v2.x
        Both.class: two packages that it names become v2
        Over.class: two packages that it names become v2

        """,
      stderr: "repackage: changed 4 of 4 classes\n",
    }

    expect meaning(written_file("out/Both.class"))
      == [(:class_name, "Both"), (:class_name, "v2/A"), (:class_name, "v2/A")]
    expect run_command("-r com.old=v2 -r v2=com.old in -o swapped")
      == CommandResult { stderr: "repackage: changed 4 of 4 classes\n" }
  })
}

test "a string doesn't name a package, even with --strings" with scenarios {
  with_tool(() => {
    write_file("A.class", class_with_constants("A", "class:com/old/A string:v2.A string:v2/A"))
    expect run_command("-r com.old=v2 --strings A.class -o out")
      == CommandResult { stderr: "repackage: changed 1 of 1 class\n" }
  })
}

test "a module's packages count, and so does a class's own" with scenarios {
  with_tool(() => {
    exports = "1 Module( module:m 0 0 0 2 package:com/old 0 0 package:org/old 0 0 0 0 0 )"
    write_file("in/module-info.class", class("module-info", attributes: exports))
    write_file("in/com/old/Base.class", class("com/old/Base"))
    write_file("in/org/old/Sub.class", class_with_constants("org/old/Sub", "class:com/old/Base"))
    expect run_command("-r com.old=v2 -r org.old=v2 in -o out").stdout
      == joined_line("module-info.class", "v2") + joined_line("v2/Sub.class", "v2")
  })
}

test "those lines are in byte order, just before the ones for native methods and a wrong path"
    with scenarios {
  with_tool(() => {
    // In a class file's own encoding, the last two would be the other way round.
    in_order = ["v2", "v2.B", "v2.a", "v2.a.b", "v2.ａ", "v2.𐐀"]
    names = in_order.reversed().flat_map(new => ["{new}.A", "{new.replace("v2", "com.old")}.B"])
    constants = names.map(name => "class:{name.replace(".", "/")}").join(" ")
    methods = "1 hex:0100 text:m text:()V 1 Odd( )"
    write_file(
      "in/N.class",
      assembler.assemble("33 class:com/old/N 0 {names.size} {constants} 0 {methods} 0"),
    )

    expect run_command("-r com.old=v2 in -o out").stdout
      == "v2/N.class: unfamiliar attribute \"Odd\" was copied unchanged\n"
        + in_order.map(package => joined_line("v2/N.class", package)).join("")
        + "v2/N.class: has native methods, whose library needs the new name\n"
        + "v2/N.class: was read from N.class, which isn't the path that its name gives\n"
  })
}

test "a package's name can't forge a line of the report" with scenarios {
  with_tool(() => {
    bytes = class_with_constants("A", "class:com/old/a?b/A class:v2/a?b/A")
    write_file("A.class", bytes.replace("a?b", "a\nb"))
    expect run_command("-r com.old=v2 A.class -o out").stdout == joined_line("A.class", "v2.a�b")
  })
}

test "a NEW with a hyphen or a digit at its start is named, and nothing is saved" with scenarios {
  with_tool(() => {
    write_file("in/META-INF/services/com.old.Codec", "com.old.Fast\n")
    write_file("in/com/old/a.txt", "one\n")
    reason = "can't be a new package, since it has a hyphen or starts with a digit"
    expect run_command("-r com.old=shaded.lib-2 in -o out.jar")
      == failure(2, "\"shaded.lib-2\" {reason}")
    expect read_file_bytes("out.jar") is none
    expect run_command("-r com.old=2x in -o out") == failure(2, "\"2x\" {reason}")
    expect read_file_bytes("out/2x/a.txt") is none
    expect run_command("-r moved=META-INF in -o out") == failure(2, "\"META-INF\" {reason}")
  })
}

test "any other OLD and NEW is taken" with scenarios {
  with_tool(() => {
    write_file("in/com/old/a.txt", "see com.old.A\n")
    write_file("in/com/old/my-lib/b.txt", "two\n")
    write_file("in/org/a-b/c.txt", "see org.a-b.C\n")
    options = "-r com.old=shaded.2x -r com.old.my-lib=com.old.my-lib -r org.a-b=v3"
    expect run_command("{options} in -o out").stdout
      == "shaded/2x/a.txt: file mentions com.old\nv3/c.txt: file mentions org.a-b\n"
    for path in ["shaded/2x/a.txt", "com/old/my-lib/b.txt", "v3/c.txt"] {
      expect read_file_bytes("out/{path}") is not none
    }

    expect run_command("-r com.old=java.time -r 2x.a-b=2x/a-b -r a=٢ in -o other").exit_code == 0
  })
}
