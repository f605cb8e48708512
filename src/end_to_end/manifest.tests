// The output's manifest: its Main-Class, Multi-Release and Class-Path.
import server/scenarios { CommandResult, read_file_bytes, run_command, write_file }
import ../main { files_in, on_empty_machine, run_to_jar_and_folder, with_tool }

pub const manifest_path = "META-INF/MANIFEST.MF"

// Merges inputs that have these manifests, and returns the output's manifest and the report.
pub fn merge_manifests(manifests: [Text?], options: Str) -> (Text?, Text) {
  var merged: (Text?, Text) = (none, "")
  on_empty_machine(() => {
    for index, manifest in manifests {
      write_file("in{index}/a.txt", "")
      if manifest is some(text) { write_file("in{index}/{manifest_path}", text) }
    }

    names = List.filled_by(manifests.size, index => "in{index}").join(" ")
    merging = run_to_jar_and_folder("{options} {names}")
    expect merging.exit_code == 0
    merged = (scenarios.read_file("out/{manifest_path}"), merging.stdout)
  })

  merged
}

test "manifests are compared after renaming, and only the top one is renamed" with scenarios {
  with_tool(() => {
    write_file("a/META-INF/MANIFEST.MF", "Main-Class: com.old.Main\n")
    write_file("a/lib/META-INF/MANIFEST.MF", "Main-Class: com.old.Main\n")
    write_file("b/META-INF/MANIFEST.MF", "Main-Class: v2.com.old.Main\n")
    write_file("c/META-INF/MANIFEST.MF", "Premain-Class: com.old.Agent\n")
    expect run_command("-r com.old=v2.com.old a b c -o out").stdout == """
      lib/META-INF/MANIFEST.MF: file mentions com.old
      META-INF/MANIFEST.MF: the copy in c differs, and was left out

      """

    expect read_file_bytes("out/META-INF/MANIFEST.MF") == "Main-Class: v2.com.old.Main\n".bytes
    expect read_file_bytes("out/lib/META-INF/MANIFEST.MF") == "Main-Class: com.old.Main\n".bytes
    expect run_command("-r com.old=v2 c -o other").stdout
      == "META-INF/MANIFEST.MF: file mentions com.old\n"
  })
}

// ## Multi-Release

test "a library's Multi-Release header is added to the program's manifest" with scenarios {
  with_tool(() => {
    first =
      "Manifest-Version: 1.0\r\nMain-Class: com.old.Main\r\n\r\nName: a.txt\r\nNote: one\r\n\r\n"
    write_file("a/{manifest_path}", first)
    write_file("b/{manifest_path}", "Manifest-Version: 1.0\r\nMulti-Release: true\r\n\r\n")
    write_file("b/META-INF/versions/9/b.txt", "nine\n")
    write_file("b/b.txt", "eight\n")
    write_file("c/{manifest_path}", first)
    expect run_command("-r com.old=v2 a b c -o out.jar") == CommandResult {
      stdout: "META-INF/MANIFEST.MF: the copy in b differs, and was left out\n",
      stderr: "repackage: changed 0 of 0 classes, and copied 3 other files\n",
    }

    main_section = "Manifest-Version: 1.0\r\nMain-Class: v2.Main\r\nMulti-Release: true\r\n"
    expect files_in("out.jar") == [
      (manifest_path, "{main_section}\r\nName: a.txt\r\nNote: one\r\n\r\n".bytes),
      ("META-INF/versions/9/b.txt", "nine\n"),
      ("b.txt", "eight\n"),
    ]

    expect run_command("-r Multi-Release=x out.jar -o back").stdout
      == "META-INF/MANIFEST.MF: file mentions Multi-Release\n"
  })
}

test "a skipped manifest doesn't make the output multi-release" with scenarios {
  (merged, _) = merge_manifests(["Multi-Release: true\n"], "-r com.old=v2 --skip META-INF")
  expect merged is none
}

test "only the manifest at the top of an input makes the output multi-release" with scenarios {
  with_tool(() => {
    write_file("app/{manifest_path}", "A: b\n")
    write_file("lib/sub/{manifest_path}", "Multi-Release: true\n")
    expect run_command("-r com.old=v2 app lib -o out").exit_code == 0
    expect read_file_bytes("out/{manifest_path}") == "A: b\n".bytes
  })
}

test "the output is multi-release even if META-INF is moved" with scenarios {
  (merged, _) = merge_manifests(["A: b\n", "Multi-Release: true\n"], "-r META-INF=x")
  expect merged == "A: b\nMulti-Release: true\n"
}

test "META-INF moves with its manifest if no input is multi-release" with scenarios {
  with_tool(() => {
    write_file("in/{manifest_path}", "A: b\n")
    expect run_command("-r META-INF=x in -o out.jar").stdout == ""
    expect files_in("out.jar") == [("x/MANIFEST.MF", "A: b\n")]
  })
}

test "a multi-release manifest that stays behind is reported, and the rest of META-INF moves"
    with scenarios {
  with_tool(() => {
    text = "Multi-Release: true\nClass-Path: lib.jar\n"
    write_file("in/META-INF/LICENSE", "one\n")
    write_file("in/{manifest_path}", text)
    expect run_to_jar_and_folder("-r META-INF=x in").stdout
      == "META-INF/MANIFEST.MF: file name mentions META-INF\n{class_path_line}"
    expect files_in("out.jar") == [(manifest_path, text.bytes), ("x/LICENSE", "one\n")]
  })
}

test "a copy differs even if the output's manifest comes to equal it" with scenarios {
  headers = "Manifest-Version: 1.0\r\nPremain-Class: com.o\r\n ld.Agent\r\n"
  second = "{headers}Multi-Release: true\r\n\r\n"
  (merged, report) = merge_manifests(["{headers}\r\n", second], "-r com.old=v2")
  expect merged == second
  expect report == """
    META-INF/MANIFEST.MF: file mentions com.old
    META-INF/MANIFEST.MF: the copy in in1 differs, and was left out

    """
}

// ## Class-Path

pub const class_path_line =
  "META-INF/MANIFEST.MF: Class-Path was kept, and may load the old classes\n"

test "a Class-Path header is kept, and gets a line" with scenarios {
  with_tool(() => {
    first = "Manifest-Version: 1.0\r\nMain-Class: app.Main\r\nClass-Path: lib.jar\r\n\r\n"
    write_file("a/{manifest_path}", first)
    write_file("b/{manifest_path}", "Manifest-Version: 1.0\r\n\r\n")
    write_file("b/com/old/a.txt", "see com.old.A\n")
    expect run_command("-r com.old=v2 a b -o out.jar").stdout == """
      META-INF/MANIFEST.MF: Class-Path was kept, and may load the old classes
      v2/a.txt: file mentions com.old
      META-INF/MANIFEST.MF: the copy in b differs, and was left out

      """

    expect files_in("out.jar")[0] == (manifest_path, first.bytes)
  })
}

test "that line comes once, after the manifest's mentions" with scenarios {
  text = "Manifest-Version: 1.0\nclass-path: lib.jar\nPremain-Class: com.old.Agent\n\n"
  (_, report) = merge_manifests([text, text], "-r com.old=v2")
  expect report == "META-INF/MANIFEST.MF: file mentions com.old\n{class_path_line}"
}

test "only a header in the main section of the output's manifest gets that line" with scenarios {
  with_tool(() => {
    main_section = "Manifest-Version: 1.0\nBoot-Class-Path: x.jar\nNote: no\n Class-Path: here\n"
    write_file("a/{manifest_path}", "{main_section}\nName: a.txt\nClass-Path: lib.jar\n\n")
    write_file("a/sub/{manifest_path}", "Class-Path: lib.jar\n\n")
    write_file("b/{manifest_path}", "Manifest-Version: 1.0\nClass-Path: lib.jar\n\n")
    expect run_command("-r com.old=v2 a b -o out") == CommandResult {
      stdout: "META-INF/MANIFEST.MF: the copy in b differs, and was left out\n",
      stderr: "repackage: changed 0 of 0 classes, and copied 2 other files\n",
    }

    expect run_command("-r META-INF=x b -o moved")
      == CommandResult { stderr: "repackage: changed 0 of 0 classes, and copied 1 other file\n" }
  })
}
