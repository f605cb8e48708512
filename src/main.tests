// Runs the real main on a simulated machine. The command line is tested here, and each other
// subject has a file in end_to_end/, which uses these helpers.
import codec
import server/scenarios { CommandResult, read_file_bytes, run_command, write_file }
import ./assembler { class, class_with_constants }
import ./jar_samples

pub fn widget(package: Str) -> List<u8> { class("{package}/Widget") }
pub fn app(package: Str) -> List<u8> { class_with_constants("app/Main", "class:{package}/Widget") }

// What javac made of test/sample, and of the same sources with acme.lib changed to shaded.v2.
// test/reference/compile_sample.sh makes them.
pub const compiled_before = embed "golden/before/"
pub const compiled_after = embed "golden/after/"

pub fn on_empty_machine(scene: fn()) { scenarios.run(main, autostart: false, scene) }

pub fn with_tool(scene: fn()) {
  on_empty_machine(() => {
    write_file("lib/com/old/Widget.class", widget("com/old"))
    write_file("lib/com/older/Widget.class", widget("com/older"))
    write_file("app/app/Main.class", app("com/old"))
    scene()
  })
}

pub fn with_compiled_sample(scene: fn()) {
  with_tool(() => {
    for (path, bytes) in compiled_before { write_file("sample/{path}", bytes) }
    scene()
  })
}

pub fn write_hex(path: Str, hex: Str) {
  write_file(path, codec.from_hex(hex) else panic("that isn't hex"))
}

pub const deflated_jar =
  "504b030414000000080000002100341841720d0000000a0000000d000000636f6d2f6f6c642f612e747874022c"
    + "393f572f3f27452f310900504b0102140014000000080000002100341841720d0000000a0000000d0000000000"
    + "000000000000000000000000636f6d2f6f6c642f612e747874504b050600000000010001003b00000038000000"
    + "0000"

pub const jar_with_wrong_checksum =
  "504b030414000000000000002100351841720a0000000a0000000d000000636f6d2f6f6c642f612e747874636f"
    + "6d2e6f6c642e6162504b0102140014000000000000002100351841720a0000000a0000000d0000000000000000"
    + "000000000000000000636f6d2f6f6c642f612e747874504b050600000000010001003b000000350000000000"

pub fn written_file(path: Str) -> List<u8> {
  read_file_bytes(path) else panic("{path} wasn't written")
}

// The files of the jar at `path`, in order of their paths.
pub fn files_in(path: Str) -> List<(Text, List<u8>)> { jar_samples.unpack_all(written_file(path)) }

pub fn failure(exit_code: Int, message: Str) -> CommandResult {
  CommandResult { exit_code, stderr: "repackage: {message}\n" }
}

// Runs a command with the output out.jar, and again with the folder out. Both runs have to give the
// same result, and the folder has to have each of the jar's files.
pub fn run_to_jar_and_folder(arguments: Str) -> CommandResult {
  to_jar = run_command("{arguments} -o out.jar")
  expect run_command("{arguments} -o out") == to_jar
  if to_jar.exit_code == 0 {
    for (path, contents) in files_in("out.jar") { expect read_file_bytes("out/{path}") == contents }
  }

  to_jar
}

test "mistakes on the command line" with scenarios {
  with_tool(() => {
    expect run_command("-r a..b=c lib -o out")
      == failure(2, `"a..b" isn't a package name such as com.example`)
    expect run_command("-r a=b -r a=c lib -o out") == failure(2, "the package a is renamed twice")
    expect run_command("-r com.old=v2 -r com/old=v3 lib -o out")
      == failure(2, "the package com/old is renamed twice")
    expect run_command("-r a=b gone -o out") == failure(2, "gone: no such file or folder")
    expect run_command("-r a=b lib -o app") == failure(2, "app: it already exists")
    expect run_command("-r a=b lib -o lib/out")
      == failure(2, "the output can't be an input, or be inside one")
    expect run_command("lib -o out").exit_code == 2
    expect run_command("-r a=b -o out").exit_code == 2
  })
}

test "a NEW with a hyphen or a digit at its start is named, and nothing is saved" with scenarios {
  with_tool(() => {
    write_file("in/META-INF/services/com.old.Codec", "com.old.Fast\n")
    write_file("in/com/old/a.txt", "one\n")
    reason = "can't be a new package, since it has a hyphen or starts with a digit"
    expect run_command("-r com.old=shaded.lib-2 in -o out.jar")
      == failure(2, "\"shaded.lib-2\" {reason}")
    expect read_file_bytes("out.jar") is none
    expect run_command("-r com.old=2x in -o out") == failure(2, "\"2x\" {reason}")
    expect read_file_bytes("out/2x/a.txt") is none
    expect run_command("-r moved=META-INF in -o out") == failure(2, "\"META-INF\" {reason}")
  })
}

test "any other OLD and NEW is taken" with scenarios {
  with_tool(() => {
    write_file("in/com/old/a.txt", "see com.old.A\n")
    write_file("in/com/old/my-lib/b.txt", "two\n")
    write_file("in/org/a-b/c.txt", "see org.a-b.C\n")
    options = "-r com.old=shaded.2x -r com.old.my-lib=com.old.my-lib -r org.a-b=v3"
    expect run_command("{options} in -o out").stdout
      == "shaded/2x/a.txt: file mentions com.old\nv3/c.txt: file mentions org.a-b\n"
    for path in ["shaded/2x/a.txt", "com/old/my-lib/b.txt", "v3/c.txt"] {
      expect read_file_bytes("out/{path}") is not none
    }

    expect run_command("-r com.old=java.time -r 2x.a-b=2x/a-b -r a=٢ in -o other").exit_code == 0
  })
}
