// The output appears whole or not at all, and no file takes another's place.
import server/scenarios {
  CommandResult, check_all_or_nothing, check_concurrent, read_file_bytes, remove_file, run_command,
  start_command, write_file,
}
import ../assembler { class, class_with_constants }
import ../main { failure, widget, with_tool }

// ## Files that get one path

test "two classes that come out equal are saved once" with scenarios {
  with_tool(() => {
    expect run_command("-r com.old=com.older app lib -o out")
      == CommandResult { stderr: "repackage: changed 2 of 2 classes\n" }
    expect read_file_bytes("out/com/older/Widget.class") == widget("com/older")
  })
}

test "one bad input stops the run, and nothing is written" with scenarios {
  with_tool(() => {
    write_file("lib/com/older/Widget.class", class_with_constants("com/older/Widget", "string:x"))
    expect run_command("-r com.old=com.older app lib -o out") == failure(
      1,
      "lib/com/older/Widget.class: it would be written to com/older/Widget.class, and so would lib/com/old/Widget.class",
    )

    write_file("lib/z.class", widget("z")[..20])
    expect run_command("-r com.old=v2 app lib -o out") == failure(1, "lib/z.class: it's cut short")
    expect read_file_bytes("out/app/Main.class") is none
  })
}

test "a moved file can't take another's place" with scenarios {
  with_tool(() => {
    write_file("lib/com/old/a.txt", "one")
    write_file("lib/v2/a.txt", "two")
    expect run_command("-r com.old=v2 lib -o out")
      == failure(1, "lib/v2/a.txt: it would be written to v2/a.txt, and so would lib/com/old/a.txt")
    expect read_file_bytes("out/v2/a.txt") is none
  })
}

test "a file can't take a folder's place" with scenarios {
  with_tool(() => {
    write_file("lib/v2", "words")
    expect run_command("-r com.old=v2 lib -o out")
      == failure(1, "lib/v2: it needs v2 to be a file, and lib/com/old/Widget.class needs a folder")

    write_file("in/com/old/a.txt", "one\n")
    write_file("in/v2", "two\n")
    expect run_command("-r com.old=v2 in -o out.jar")
      == failure(1, "in/v2: it needs v2 to be a file, and in/com/old/a.txt needs a folder")
  })
}

test "no jar is written if two files clash" with scenarios {
  with_tool(() => {
    write_file("a/com/old/a.txt", "one\n")
    write_file("b/v2/a.txt", "two\n")
    expect run_command("-r com.old=v2 a b -o out.jar")
      == failure(1, "b/v2/a.txt: it would be written to v2/a.txt, and so would a/com/old/a.txt")
    expect read_file_bytes("out.jar") is none
  })
}

// ## The user's own files

test "the output folder may exist if it's empty, and a file there is never replaced"
    with scenarios {
  with_tool(() => {
    write_file("out/v2/Widget.class", "mine")
    expect run_command("-r com.old=v2 lib -o out") == failure(2, "out: it already exists")
    expect read_file_bytes("out/v2/Widget.class") == "mine".bytes

    write_file("empty/last", "")
    remove_file("empty/last")
    expect run_command("-r com.old=v2 lib -o empty").exit_code == 0
    expect read_file_bytes("empty/v2/Widget.class") == widget("v2")
  })
}

test "an output jar replaces nothing, not even an empty folder" with scenarios {
  with_tool(() => {
    write_file("out.jar", "mine")
    expect run_command("-r com.old=v2 lib -o out.jar") == failure(2, "out.jar: it already exists")
    expect read_file_bytes("out.jar") == "mine".bytes

    write_file("empty.jar/last", "")
    remove_file("empty.jar/last")
    expect run_command("-r com.old=v2 lib -o empty.jar")
      == failure(2, "empty.jar: it already exists")
  })
}

test "a class's name can't lead out of the output folder" with scenarios {
  with_tool(() => {
    write_file("evil.class", class("../Evil"))
    expect run_command("-r a=b evil.class -o out")
      == failure(1, "evil.class: its own name isn't a legal class name")
    expect read_file_bytes("Evil.class") is none
  })
}

// ## Faults and races

test "whatever fails, the output is whole or absent" with scenarios {
  with_tool(() => check_all_or_nothing("-r com.old=v2 lib app -o out"))
}

test "whatever fails, the output jar is whole or absent" with scenarios {
  with_tool(() => check_all_or_nothing("-r com.old=v2 lib app -o out.jar"))
}

test "two runs with one output act as if one came after the other" with scenarios {
  with_tool(() => check_concurrent("-r com.old=a lib -o out", "-r com.old=b lib -o out", busy: [
    "busy",
  ]))
}

test "of two runs with one output jar, the first to finish keeps it" with scenarios {
  with_tool(() => check_concurrent("-r com.old=a lib -o out.jar", "-r com.old=b lib -o out.jar"))
}

test "a report that can't be printed isn't lost in silence" with scenarios {
  with_tool(() => {
    write_file("A.class", class("A", attributes: "1 Odd( )"))
    process = start_command("-r com.old=v2 A.class -o out")
    process.close_output()
    expect process.wait_for_exit(1m) == 3
  })
}
