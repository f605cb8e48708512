// Signatures, service files and the other files below META-INF, apart from the manifest.
import server/scenarios { CommandResult, read_file_bytes, run_command, write_file }
import ../assembler { class, class_with_constants }
import ../jar_samples { entry, jar_of }
import ../main { failure, files_in, with_tool }

test "signatures and later copies are left out, and listed last in the order read" with scenarios {
  with_tool(() => {
    write_file("a/META-INF/A.SF", "Name: com/old/A.class\n")
    write_file("a/META-INF/LICENSE", "one\n")
    write_file("b.jar", jar_of([
      entry("notes.txt", "com.old\n"),
      entry("META-INF/Z.RSA"),
      entry("META-INF/LICENSE", "two, for com.old\n"),
      entry("META-INF/A.SF", "Name: com/old/A.class\n"),
    ]))

    expect run_command("-r com.old=v2 a/ ./b.jar -o out.jar") == CommandResult {
      stdout: """
        notes.txt: file mentions com.old
        META-INF/A.SF: signature in a/ was left out
        META-INF/A.SF: signature in ./b.jar was left out
        META-INF/LICENSE: the copy in ./b.jar differs, and was left out
        META-INF/Z.RSA: signature in ./b.jar was left out

        """,
      stderr: "repackage: changed 0 of 0 classes, and copied 2 other files\n",
    }

    expect files_in("out.jar") == [("META-INF/LICENSE", "one\n"), ("notes.txt", "com.old\n")]
  })
}

test "a copy that isn't in the output is listed, even if it equals another that was left out"
    with scenarios {
  with_tool(() => {
    for (input, text) in [("a", "one"), ("b", "two"), ("c", "two"), ("d", "one")] {
      write_file("{input}/META-INF/LICENSE", text)
    }

    expect run_command("-r com.old=v2 a b c d b -o out").stdout == """
      META-INF/LICENSE: the copy in b differs, and was left out
      META-INF/LICENSE: the copy in c differs, and was left out

      """
  })
}

test "a class, or a file from anywhere but the top META-INF, is never left out" with scenarios {
  with_tool(() => {
    write_file("a/META-INF/versions/9/A.class", class("A"))
    write_file("b/META-INF/versions/9/A.class", class_with_constants("A", "string:x"))
    write_file("c/lib/META-INF/LICENSE", "one")
    write_file("d/lib/META-INF/LICENSE", "two")
    for inputs in ["a b", "c d"] {
      expect run_command("-r com.old=v2 {inputs} -o out").exit_code == 1
    }

    // Nor is one left out for a file that moves from the top META-INF to its path.
    write_file("e/META-INF/LICENSE", "one")
    write_file("f/moved/LICENSE", "two")
    expect run_command("-r META-INF=moved e f -o out") == failure(
      1,
      "f/moved/LICENSE: it would be written to moved/LICENSE, and so would e/META-INF/LICENSE",
    )
  })
}

// ## Service files

test "two libraries' service files are joined, and their names get no line" with scenarios {
  with_tool(() => {
    write_file("a/META-INF/A.SF", "Name: com/old/A.class\n")
    write_file("a/META-INF/LICENSE", "one\n")
    write_file("a/META-INF/services/com.old.Codec", "com.old.Fast")
    write_file("a/notes.txt", "com.old\n")
    write_file("b/META-INF/LICENSE", "two, for com.old\n")
    write_file("b/META-INF/services/com.old.Codec", "com.old.Slow\ncom.older.Other\n")
    write_file("b/notes.txt", "com.old\n")
    expect run_command("-r com.old=shaded.com.old a b -o out") == CommandResult {
      stdout: """
        notes.txt: file mentions com.old
        META-INF/A.SF: signature in a was left out
        META-INF/LICENSE: the copy in b differs, and was left out

        """,
      stderr: "repackage: changed 0 of 0 classes, and copied 3 other files\n",
    }

    expect read_file_bytes("out/META-INF/A.SF") is none
    expect read_file_bytes("out/META-INF/LICENSE") == "one\n".bytes
    expect read_file_bytes("out/notes.txt") == "com.old\n".bytes
    expect read_file_bytes("out/META-INF/services/shaded.com.old.Codec")
      == "shaded.com.old.Fast\nshaded.com.old.Slow\ncom.older.Other\n".bytes
  })
}

test "a joined service file is reported as one, in the first's place" with scenarios {
  with_tool(() => {
    write_file("a/META-INF/sisu/v2.Codec", "org.Plain\n")
    write_file("a/notes.txt", "com.old")
    write_file("b/META-INF/sisu/com.old.Codec", "# -Dcom.old.debug\n")
    write_file("c/META-INF/sisu/com.old.Codec", "com.old.Fast # org.lib\n")
    expect run_command("-r com.old=v2 -r org.lib=v3 a b c -o out").stdout
      == "META-INF/sisu/v2.Codec: file mentions org.lib\nnotes.txt: file mentions com.old\n"
    expect read_file_bytes("out/META-INF/sisu/v2.Codec")
      == "org.Plain\n# -Dcom.old.debug\nv2.Fast # org.lib\n".bytes
  })
}

test "a mention in a service file's line is reported if that isn't a class name" with scenarios {
  with_tool(() => {
    write_file("a/META-INF/services/org.Module", "extensionClasses=com.old.A\n")
    expect run_command("-r com.old=v2 a -o out").stdout
      == "META-INF/services/org.Module: file mentions com.old\n"
  })
}

test "a service file isn't left out for a file that was moved to its path" with scenarios {
  with_tool(() => {
    write_file("a/META-INF/A.class", class("A"))  // So packages start in META-INF.
    write_file("a/META-INF/moved/org.Codec", "words")
    write_file("b/META-INF/services/org.Codec", "org.Fast")
    for inputs in ["a b", "b a"] {
      expect run_command("-r moved=services {inputs} -o out").exit_code == 1
    }
  })
}
