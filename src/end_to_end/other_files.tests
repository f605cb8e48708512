// Files that are copied unchanged, and what the report says of them.
import server/scenarios { CommandResult, read_file_bytes, run_command, write_file }
import ../main { files_in, run_to_jar_and_folder, widget, with_tool }

test "other files are copied, and move with their package" with scenarios {
  with_tool(() => {
    write_file("lib/META-INF/plugins/com.old.Service", "com.old.Widget\n")
    write_file("lib/com/old/words.txt", "com.older")
    write_file("lib/9/com/old/A.txt", "nine")
    write_file("lib/9/com/old/Widget.class", widget("com/old"))
    expect run_command("-r com.old=v2.com.old lib -o out") == CommandResult {
      stdout: """
        META-INF/plugins/com.old.Service: file name mentions com.old
        META-INF/plugins/com.old.Service: file mentions com.old

        """,
      stderr: "repackage: changed 2 of 3 classes, and copied 3 other files\n",
    }

    expect read_file_bytes("out/META-INF/plugins/com.old.Service") == "com.old.Widget\n".bytes
    expect read_file_bytes("out/v2/com/old/words.txt") == "com.older".bytes
    expect read_file_bytes("out/9/v2/com/old/A.txt") == "nine".bytes
  })
}

test "two packages can swap their files" with scenarios {
  with_tool(() => {
    write_file("in/com/old/a.txt", "see org.lib.B\n")
    write_file("in/org/lib/a.txt", "see com.old.A\n")
    expect run_to_jar_and_folder("-r com.old=org.lib -r org.lib=com.old in").stdout
      == "org/lib/a.txt: file mentions org.lib\ncom/old/a.txt: file mentions com.old\n"
    expect files_in("out.jar")
      == [("com/old/a.txt", "see com.old.A\n"), ("org/lib/a.txt", "see org.lib.B\n")]
  })
}

test "a file that only has .class within its name is copied" with scenarios {
  with_tool(() => {
    write_file("lib/A.class.txt", "words")
    expect run_command("-r a=b lib -o out").exit_code == 0
    expect read_file_bytes("out/A.class.txt") == "words".bytes
  })
}

// ## Paths

test "a path is reported for any mention but the one that moved it" with scenarios {
  with_tool(() => {
    write_file("lib/com/old/com.old.A.txt", "")
    write_file("lib/com/old/plugins/com.old.B/a.txt", "")
    write_file("lib/com/old/plain/a.txt", "")
    write_file("lib/docs/com/old/a.txt", "")
    expect run_command("-r com.old=v2.com.old lib -o out").stdout == """
      v2/com/old/com.old.A.txt: file name mentions com.old
      v2/com/old/plugins/com.old.B/a.txt: file name mentions com.old
      docs/com/old/a.txt: file name mentions com.old

      """
  })
}

test "a path may be deep, and can't forge a line of the report" with scenarios {
  with_tool(() => {
    deep = "d/".repeat(200)
    write_file("lib/{deep}a.txt", "")
    write_file("lib/a\nb.txt", "com.old")
    expect run_command("-r com.old=v2 lib -o out").stdout == "a�b.txt: file mentions com.old\n"
    expect read_file_bytes("out/{deep}a.txt") is not none
    expect read_file_bytes("out/a\nb.txt") == "com.old".bytes
  })
}

// ## Compressed files

const zip_start: [u8; 4] = ['P', 'K', 3, 4]

test "an archive is copied and reported, whatever its name" with scenarios {
  with_tool(() => {
    archive = concat([zip_start, "abc"])
    write_file("in/com/old/data.bin", archive)
    write_file("in/lib/app.jar", archive)
    write_file("in/lib/plain.jar", "PK is not an archive\n")
    expect run_command("-r com.old=v2 in -o out") == CommandResult {
      stdout: """
        v2/data.bin: compressed file was copied unchanged, and may hide old names
        lib/app.jar: compressed file was copied unchanged, and may hide old names

        """,
      stderr: "repackage: changed 0 of 0 classes, and copied 3 other files\n",
    }

    expect read_file_bytes("out/lib/app.jar") == archive
  })
}

test "an archive's line comes between those for its name and its contents" with scenarios {
  with_tool(() => {
    write_file("in/com.old.zip", concat([zip_start, " com/old/A.class"]))
    expect run_command("-r com.old=v2 in -o out").stdout == """
      com.old.zip: file name mentions com.old
      com.old.zip: compressed file was copied unchanged, and may hide old names
      com.old.zip: file mentions com.old

      """
  })
}

// ## Mentions in their contents

test "a property that's set with -D is reported, and never changed" with scenarios {
  with_tool(() => {
    script = "java -Dcom.old.debug=true -jar app.jar\n"
    write_file("in/run.sh", script)
    expect run_command("--strings -r com.old=v2 in -o out").stdout
      == "run.sh: file mentions com.old\n"
    expect read_file_bytes("out/run.sh") == script.bytes
  })
}

test "a pattern whose dots are escaped is reported" with scenarios {
  with_tool(() => {
    write_file("in/a.txt", `^com\.old\..*` + "\n")
    write_file("in/b.properties", `skip=com\\.old\\.A` + "\n")
    expect run_command("-r com.old=v2 in -o out").stdout
      == "a.txt: file mentions com.old\nb.properties: file mentions com.old\n"
  })
}

test "those spellings count only for a whole name that moves" with scenarios {
  with_tool(() => {
    write_file("in/a.txt", `-Dcom.older.debug -Xcom.old telecom\.old com\.older` + "\n")
    write_file("in/b.txt", `-Dcom.old.api.debug com\.old\.api\.A` + "\n")
    expect run_command("-r com.old.api=com.old.api -r com.old=v2 in -o out")
      == CommandResult { stderr: "repackage: changed 0 of 0 classes, and copied 2 other files\n" }
  })
}

test "a package that's spelled plainly is the one named" with scenarios {
  with_tool(() => {
    write_file("in/run.sh", "java -Dcom.old.debug org.lib.Main\n")
    expect run_command("-r org.lib=v3 -r com.old=v2 in -o out").stdout
      == "run.sh: file mentions org.lib\n"
  })
}

// This is how ObjectOutputStream starts an object. The name's length, 49, is the digit 1.
test "a serialized object's class is reported, though its length runs into it" with scenarios {
  with_tool(() => {
    name = "com.old.preferences.storage.Ser$SavedWindowLayout"
    write_file("lib/a.ser", concat([[0xac, 0xed, 0, 5], "sr", [0, 49], name]))
    expect run_command("-r com.old=v2 lib -o out").stdout == "a.ser: file mentions com.old\n"
  })
}

test "a package with a character above U+FFFF is found in another file" with scenarios {
  with_tool(() => {
    write_file("lib/a.txt", "𐐀.A")
    expect run_command("-r 𐐀=b lib -o out").stdout == "a.txt: file mentions 𐐀\n"
  })
}
