// Reading and writing jars.
import system
import server/scenarios { CommandResult, read_file_bytes, run_command, write_file }
import ../assembler { class }
import ../jar_samples { Sample, entry, jar_of }
import ../main {
  app, compiled_after, compiled_before, deflated_jar, failure, files_in, jar_with_wrong_checksum,
  run_to_jar_and_folder, widget, with_compiled_sample, with_tool, write_hex,
}

// ## Reading

test "a deflated entry is unpacked, and moves with its package" with scenarios {
  with_tool(() => {
    write_hex("lib.jar", deflated_jar)
    expect run_command("-r com.old=v2 lib.jar -o out") == CommandResult {
      stdout: "v2/a.txt: file mentions com.old\n",
      stderr: "repackage: changed 0 of 0 classes, and copied 1 other file\n",
    }

    expect read_file_bytes("out/v2/a.txt") == "com.old.ab".bytes
  })
}

test "an entry with a wrong checksum is refused by name" with scenarios {
  with_tool(() => {
    write_hex("lib.jar", jar_with_wrong_checksum)
    expect run_command("-r com.old=v2 app lib.jar -o out")
      == failure(1, "lib.jar!/com/old/a.txt: its checksum is wrong")
    expect read_file_bytes("out/app/Main.class") is none
  })
}

test "an entry's path can't lead out of the output folder" with scenarios {
  with_tool(() => {
    write_file("lib.jar", jar_of([entry("../a.txt", "com.old.ab")]))
    expect run_command("-r com.old=v2 lib.jar -o out") == failure(
      1,
      "lib.jar!/../a.txt: its path is absolute, or has a backslash, a zero byte, or an empty, . or .. part",
    )

    expect read_file_bytes("a.txt") is none
  })
}

test "a named file is a jar if it starts with PK, whatever it's called" with scenarios {
  with_tool(() => {
    write_file("A.class", jar_of([entry("com/old/Widget.class", widget("com/old"))]))
    write_file("app.jar", app("com/old"))
    expect run_command("-r com.old=v2 A.class app.jar -o out")
      == CommandResult { stderr: "repackage: changed 2 of 2 classes\n" }
    expect read_file_bytes("out/v2/Widget.class") == widget("v2")

    write_file("plain.jar", "PK is not an archive\n")
    expect run_command("-r a=b plain.jar -o other") == failure(1, "plain.jar: it's damaged")
  })
}

test "a jar inside a jar is copied and reported" with scenarios {
  with_tool(() => {
    inner = jar_of([entry("a.txt")])
    write_file("app.jar", jar_of([entry("lib/inner.jar", inner)]))
    expect run_command("-r com.old=v2 app.jar -o out").stdout
      == "lib/inner.jar: compressed file was copied unchanged, and may hide old names\n"
    expect read_file_bytes("out/lib/inner.jar") == inner
  })
}

test "a jar gives the same files and report as its folder, whatever its order" with scenarios {
  with_compiled_sample(() => {
    var samples = compiled_before.map(((path, bytes)) => entry(path, bytes))
    for path in ["a0", "a/x", "é", "a.txt", "a-b/x", "B"] {
      write_file("sample/{path}", "acme.lib")
      samples.push(Sample { ..entry(path, "acme.lib"), is_deflated: true, sizes: :after })
    }

    write_file("sample.jar", jar_of(samples.reversed()))
    expect run_command("-r acme.lib=shaded.v2 --strings sample.jar -o out")
      == run_command("-r acme.lib=shaded.v2 --strings sample -o expected")
    for (path, bytes) in compiled_after { expect read_file_bytes("out/{path}") == bytes }
  })
}

// ## Writing

test "an output that ends in .jar is a jar, with the same bytes each time" with scenarios {
  with_compiled_sample(() => {
    expect run_to_jar_and_folder("-r acme.lib=shaded.v2 --strings sample").exit_code == 0
    expect files_in("out.jar")
      == compiled_after.map(((path, bytes)) => (Text(path), copy bytes)).sorted()

    scenarios.wait(25h)
    expect run_command("-r acme.lib=shaded.v2 --strings sample -o again.jar").exit_code == 0
    expect read_file_bytes("again.jar") == read_file_bytes("out.jar")
  })
}

test "a jar that's written can be read again, and is never replaced" with scenarios {
  with_tool(() => {
    write_file(
      "in/META-INF/MANIFEST.MF",
      "Manifest-Version: 1.0\r\nMain-Class: com.o\r\n ld.Main\r\n\r\n",
    )
    write_file("in/META-INF/services/com.old.Codec", "# was com.old.Slow\n com.old.Fast \r\n")
    write_file("in/com/old/a.txt", "see com.old.A\n")
    expect run_command("-r com.old=v2 in -o out.jar").stdout
      == "META-INF/services/v2.Codec: file mentions com.old\nv2/a.txt: file mentions com.old\n"
    expect files_in("out.jar") == [
      ("META-INF/MANIFEST.MF", "Manifest-Version: 1.0\r\nMain-Class: v2.Main\r\n\r\n"),
      ("META-INF/services/v2.Codec", "# was com.old.Slow\n v2.Fast \r\n"),
      ("v2/a.txt", "see com.old.A\n"),
    ]

    expect run_command("-r v2=v3 -r com.old=x out.jar -o back").stdout
      == "META-INF/services/v3.Codec: file mentions com.old\nv3/a.txt: file mentions com.old\n"

    saved = read_file_bytes("out.jar")
    expect run_command("-r com.old=v4 in -o out.jar") == failure(2, "out.jar: it already exists")
    expect read_file_bytes("out.jar") == saved
  })
}

test "a class whose path a jar can't hold is refused" with scenarios {
  with_tool(() => {
    name = "A".repeat(65_530)
    write_file("A.class", class(name))
    expect run_command("-r a=b A.class -o out.jar").exit_code == 1
    expect read_file_bytes("out.jar") is none
  })
}

const latin1_path = concat(["res/caf", [0xe9], ".txt"])

test "a path that isn't UTF-8 can go in a folder or be skipped, but can't go in a jar"
    with scenarios {
  with_tool(() => {
    path = system.decode_file_name(latin1_path)
    write_file("folder/{path}", "words")
    write_file("in.zip", jar_of([entry(latin1_path, "words")]))
    for input in ["folder", "in.zip"] {
      expect run_command("-r com.old=v2 {input} -o out.jar")
        == failure(1, `out.jar!/res/caf\x{e9}.txt: a path in a jar has to be valid UTF-8`)
      expect read_file_bytes("out.jar") is none

      expect run_command("-r com.old=v2 {input} -o {input}-out").exit_code == 0
      expect read_file_bytes("{input}-out/{path}") == "words".bytes
      expect run_command("-r com.old=v2 --skip res {input} -o {input}.jar").exit_code == 0
    }
  })
}

// Java allows half of a surrogate pair in a class's name, and UTF-8 doesn't.
test "nor can a path that a class's name gives" with scenarios {
  with_tool(() => {
    write_file("A.class", class("???").replace("???", [0xed, 0xa0, 0x81]))
    expect run_command("-r com.old=v2 A.class -o out.jar").exit_code == 1
    expect read_file_bytes("out.jar") is none
  })
}
