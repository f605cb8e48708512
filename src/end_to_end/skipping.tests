// Leaving files out with --skip.
import file_details
import server/scenarios { CommandResult, read_file_bytes, run_command, write_file }
import ../assembler { class }
import ../jar_samples { Sample, entry, jar_of }
import ../main {
  deflated_jar, failure, files_in, jar_with_wrong_checksum, on_empty_machine, run_to_jar_and_folder,
  with_tool, write_hex,
}

test "two modules merge if their module-info.class is skipped, valid or not" with scenarios {
  with_tool(() => {
    write_file("a/module-info.class", "one\n")
    write_file("a/notes.txt", "com.old\n")
    write_file("b/module-info.class", "two\n")
    expect run_command("-r com.old=v2 --skip module-info.class a b -o out.jar") == CommandResult {
      stdout: """
        notes.txt: file mentions com.old
        module-info.class: file in a was left out, as asked
        module-info.class: file in b was left out, as asked

        """,
      stderr: "repackage: changed 0 of 0 classes, and copied 1 other file\n",
    }

    expect files_in("out.jar") == [("notes.txt", "com.old\n")]
  })
}

test "a PATH starts at the top of an input, and matches by whole parts" with scenarios {
  with_tool(() => {
    (skipped, kept) = (["docs/a.txt", "docs/deep/b.txt"], ["docs2/c.txt", "x/docs/d.txt"])
    for path in skipped[..] + kept { write_file("in/{path}", "see com.old.A\n") }
    expect run_command("-r com.old=v2 --skip docs in -o out").stdout == """
      docs2/c.txt: file mentions com.old
      x/docs/d.txt: file mentions com.old
      docs/a.txt: file in in was left out, as asked
      docs/deep/b.txt: file in in was left out, as asked

      """

    for path in skipped { expect read_file_bytes("out/{path}") is none }
    for path in kept {
      expect read_file_bytes("out/{path}") == "see com.old.A\n".bytes
    }
  })
}

test "a PATH is matched before renaming" with scenarios {
  with_tool(() => {
    write_file("a/com/old/a.txt", "one\n")
    write_file("a/com/old/b.txt", "com.old\n")
    write_file("b/v2/a.txt", "two, for com.old\n")
    expect run_command("-r com.old=v2 --skip com/old/a.txt --skip v2/b.txt a b -o out").stdout
      == """
        v2/b.txt: file mentions com.old
        v2/a.txt: file mentions com.old
        com/old/a.txt: file in a was left out, as asked

        """

    expect read_file_bytes("out/v2/a.txt") == "two, for com.old\n".bytes
    expect read_file_bytes("out/v2/b.txt") == "com.old\n".bytes
  })
}

test "a skipped file gets one line, among the others that were left out" with scenarios {
  with_tool(() => {
    write_file("a/META-INF/A.SF", "a\n")
    write_file("a/META-INF/LICENSE", "one\n")
    write_file("a/META-INF/maven/pom.xml", "com.old\n")
    write_file("b/META-INF/B.SF", "b\n")
    write_file("b/META-INF/LICENSE", "two\n")
    write_file("b/META-INF/maven/pom.xml", "com.old\n")
    options = "--skip META-INF/maven/ --skip META-INF/B.SF --skip META-INF/maven/pom.xml"
    expect run_command("-r com.old=v2 {options} a b -o out").stdout == """
      META-INF/A.SF: signature in a was left out
      META-INF/maven/pom.xml: file in a was left out, as asked
      META-INF/B.SF: file in b was left out, as asked
      META-INF/LICENSE: the copy in b differs, and was left out
      META-INF/maven/pom.xml: file in b was left out, as asked

      """

    expect read_file_bytes("out/META-INF/LICENSE") == "one\n".bytes
  })
}

test "a jar's entries are skipped too, and a PATH has no wildcards" with scenarios {
  with_tool(() => {
    write_hex("lib.jar", deflated_jar)
    write_file("in/b.txt", "com.old\n")
    expect run_command("-r com.old=v2 --skip com --skip '*.txt' lib.jar in -o out.jar").stdout
      == "b.txt: file mentions com.old\ncom/old/a.txt: file in lib.jar was left out, as asked\n"
    expect files_in("out.jar") == [("b.txt", "com.old\n")]
  })
}

test "a damaged entry is refused, even if it's skipped" with scenarios {
  with_tool(() => {
    write_hex("lib.jar", jar_with_wrong_checksum)
    expect run_command("-r com.old=v2 --skip com lib.jar -o out")
      == failure(1, "lib.jar!/com/old/a.txt: its checksum is wrong")
  })
}

test "a PATH that can't be used is named, and nothing is saved" with scenarios {
  with_tool(() => {
    write_file("in/docs/a.txt", "one\n")
    expect run_command("-r com.old=v2 --skip ../docs in -o out")
      == failure(2, `can't skip "../docs": it's absolute, or has an empty, . or .. part`)
    expect read_file_bytes("out/docs/a.txt") is none
  })
}

test "a class file that's itself named is never skipped" with scenarios {
  with_tool(() => {
    write_file("A.class", class("A"))
    options = "--skip A.class --skip app --skip app/app/Main.class"
    expect run_command("-r com.old=v2 {options} A.class app/app/Main.class -o out")
      == CommandResult { stderr: "repackage: changed 1 of 2 classes\n" }

    write_file("A.class", "words\n")
    expect run_command("-r com.old=v2 --skip A.class A.class -o other")
      == failure(1, "A.class: it isn't a class file")
  })
}

test "each skipped entry is listed, classes first, and once if its input is named twice"
    with scenarios {
  with_tool(() => {
    write_file("a.jar", jar_of([entry("a.txt"), entry("a.txt"), entry("z.class")]))
    expect run_command("-r com.old=v2 --skip a.txt --skip z.class a.jar a.jar -o out.jar").stdout
      == """
        z.class: file in a.jar was left out, as asked
        a.txt: file in a.jar was left out, as asked
        a.txt: file in a.jar was left out, as asked

        """

    expect files_in("out.jar").is_empty()
  })
}

test "a skipped class doesn't show where packages start" with scenarios {
  with_tool(() => {
    write_file("in/9/com/old/A.class", class("com/old/A"))
    write_file("in/9/com/old/a.txt", "nine")
    expect run_command("-r com.old=v2 --skip 9/com/old/A.class in -o out").exit_code == 0
    expect read_file_bytes("out/9/com/old/a.txt") == "nine".bytes
  })
}

test "a skipped file needn't be readable" with scenarios {
  with_tool(() => {
    write_file("app/secret.txt", "words")
    scenarios.main_host().edit_disk(disk => {
      with Fs, Disk, FileInfo, FileControl = edit disk { file_details.chmod("app/secret.txt", 0) }
    })

    expect run_command("-r com.old=v2 app -o out") == failure(2, "app/secret.txt: access is denied")
    expect run_command("-r com.old=v2 --skip secret.txt app -o out").stdout
      == "secret.txt: file in app was left out, as asked\n"
  })
}

// Each of these bears on what becomes of another.
fn entangled_files() -> List<Sample> {
  [
    entry("9/com/old/A.class", class("com/old/A")),
    entry("9/com/old/a.txt", "com.old"),
    entry("9/v2/a.txt", "another"),
    entry("A.class", class("com/old/A", attributes: "1 Odd( )")),
    entry("META-INF/MANIFEST.MF", "Main-Class: com.old.A\n"),
    entry("META-INF/MANIFEST.MF", "Main-Class: com.old.B\n"),
    entry("META-INF/services/com.old.S", "# com.old"),
    entry("META-INF/services/org.S", "# com.old"),
    entry("META-INF/services/v2.S", "# v2"),
    entry("com/old/A.class", class("com/old/A")),
    entry("v2", "a file in a folder's place"),
  ]
}

test "the other files come out as if the skipped ones had never been there" (
  are_skipped: [Bool; 11],
) with scenarios {
  files = entangled_files()
  var given = Set<Text>()
  for index, file in files {
    if are_skipped[index] { given.add(file.path.utf8_lossy()) }
  }

  on_empty_machine(() => {
    write_file("in.jar", jar_of(files))
    options = given.map(path => "--skip {path}").join(" ")
    skipping = run_command("-r com.old=v2 {options} in.jar -o out.jar")

    write_file("in.jar", jar_of(files.filter(file => not given.has(file.path.utf8_lossy()))))
    without = run_command("-r com.old=v2 in.jar -o expected.jar")
    expect read_file_bytes("out.jar") == read_file_bytes("expected.jar")
    expect (skipping.exit_code, skipping.stderr) == (without.exit_code, without.stderr)
    expect skipping.stdout.lines().filter(line => not line.ends_with(", as asked"))
      == without.stdout.lines()
  })
}

// ## Service files

test "a PATH can't be used if a service would lose a provider" with scenarios {
  with_tool(() => {
    write_file("a/META-INF/services/com.old.Codec", "com.old.Fast\ncom.old.Slow\n")
    write_file("b/META-INF/services/v2.Codec", "v2.Fast\n# v2.Slow\n")
    write_file("b/META-INF/services/v2.Other", "v2.Slow\n")
    for path in ["META-INF", "META-INF/services", "META-INF/services/com.old.Codec"] {
      lost = if path.ends_with("Codec") { "v2.Slow" } else { "v2.Fast" }
      expect run_command("-r com.old=v2 --skip {path} a b -o out.jar") == failure(
        2,
        "can't skip \"{path}\": the provider {lost} in a/META-INF/services/com.old.Codec would be lost",
      )
    }

    expect read_file_bytes("out.jar") is none
  })
}

test "a service file is skipped if it lists no provider but those that stay" with scenarios {
  with_tool(() => {
    write_file("a/META-INF/services/com.old.Codec", "com.old.Fast # com.old\n")
    write_file("a/META-INF/sisu/org.Module", "# com.old.A\n\nfactory=com.old.A\n")
    write_file("b/META-INF/services/v2.Codec", "v2.Slow\r\n v2.Fast")
    options = "--skip META-INF/services/com.old.Codec --skip META-INF/sisu"
    expect run_command("-r com.old=v2 {options} a b -o out.jar").stdout == """
      META-INF/services/com.old.Codec: file in a was left out, as asked
      META-INF/sisu/org.Module: file in a was left out, as asked

      """

    expect files_in("out.jar") == [("META-INF/services/v2.Codec", "v2.Slow\r\n v2.Fast")]
  })
}

test "the file that stays is written as it is, though the skipped one came first" with scenarios {
  with_tool(() => {
    write_file("a/META-INF/services/com.old.Codec", "com.old.Fast # com.old\n")
    write_file("b/META-INF/services/v2.Codec", "v2.Slow\nv2.Fast\n")
    expect run_to_jar_and_folder("-r com.old=v2 --skip META-INF/services/com.old.Codec a b").stdout
      == "META-INF/services/com.old.Codec: file in a was left out, as asked\n"
    expect files_in("out.jar") == [("META-INF/services/v2.Codec", "v2.Slow\nv2.Fast\n")]
  })
}
