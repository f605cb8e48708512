// Renaming class files, and what the report says of them.
import server/scenarios { CommandResult, read_file_bytes, run_command, write_file }
import ../assembler { class, class_with_constants }
import ../class_meaning { meaning }
import ../main {
  app, compiled_after, compiled_before, widget, with_compiled_sample, with_tool, written_file,
}

test "a library moves, and the program that uses it follows" with scenarios {
  with_tool(() => {
    expect run_command("-r com.old=v2 lib app -o out")
      == CommandResult { stderr: "repackage: changed 2 of 3 classes\n" }
    expect read_file_bytes("out/v2/Widget.class") == widget("v2")
    expect read_file_bytes("out/com/older/Widget.class") == widget("com/older")
    expect read_file_bytes("out/app/Main.class") == app("v2")
    expect read_file_bytes("out/com/old/Widget.class") is none
    expect read_file_bytes("lib/com/old/Widget.class") == widget("com/old")
  })
}

test "with --strings, each class is what javac makes of the renamed sources" with scenarios {
  with_compiled_sample(() => {
    expect run_command("-r acme.lib=shaded.v2 --strings sample -o out").stderr
      == "repackage: changed 15 of 16 classes\n"
    for (path, bytes) in compiled_after { expect read_file_bytes("out/{path}") == bytes }
  })
}

test "without --strings, a class differs from javac's only in its strings" with scenarios {
  with_compiled_sample(() => {
    expect run_command("-r acme.lib=shaded.v2 sample -o out").stdout == """
      shaded/v2/Box.class: string #21 mentions acme.lib: "acme/lib/Box"
      shaded/v2/Tag.class: string #10 mentions acme.lib: "Lacme/lib/Tag;"

      """

    for (path, bytes) in compiled_after {
      var expected = meaning(bytes)
      for edit use in expected {
        if use.0 is :literal { use.1 = use.1.replace("shaded/v2", "acme/lib") }
      }

      expect meaning(written_file("out/{path}")) == expected
    }
  })
}

test "with nothing to rename, each of javac's classes comes out the same" with scenarios {
  with_compiled_sample(() => {
    expect run_command("-r acme.li=other --strings sample -o out").stdout == ""
    for (path, bytes) in compiled_before { expect read_file_bytes("out/{path}") == bytes }
  })
}

test "a single file is written where its new name says" with scenarios {
  with_tool(() => {
    expect run_command("-r com.old=v2 lib/com/old/Widget.class -o out").exit_code == 0
    expect read_file_bytes("out/v2/Widget.class") == widget("v2")
  })
}

test "the report names each file by its new path" with scenarios {
  with_tool(() => {
    write_file("A.class", class_with_constants("com/old/A", "string:com/old/A"))
    expect run_command("-r com.old=v2 A.class -o out") == CommandResult {
      stdout: "v2/A.class: string #1 mentions com.old: \"com/old/A\"\n",
      stderr: "repackage: changed 1 of 1 class\n",
    }
  })
}

test "strings change on request" with scenarios {
  with_tool(() => {
    write_file("A.class", class_with_constants("A", "string:com.old.B"))
    expect run_command("-r com.old=v2 --strings A.class -o out").stdout
      == "A.class: string #3 changed from \"com.old.B\" to \"v2.B\"\n"
    expect read_file_bytes("out/A.class") == class_with_constants("A", "string:v2.B")
  })
}

// ## Wrong paths and native methods

test "a folder above a class's package stays, and is reported if it has an old name"
    with scenarios {
  with_tool(() => {
    write_file("lib/com/old/templates/Stub.class", class("Stub"))
    expect run_command("-r com.old=v2 lib -o out").stdout
      == "com/old/templates/: file name mentions com.old\n"
    expect read_file_bytes("out/com/old/templates/Stub.class") == class("Stub")
  })
}

test "a class is reported if the wrong folder was named" with scenarios {
  with_tool(() => {
    write_file("classes/com/old/A.class", class("com/old/A"))
    write_file("classes/com/old/a.txt", "words")
    expect run_command("-r com.old=v2 classes/com -o out") == CommandResult {
      stdout: "v2/A.class: was read from old/A.class, which isn't the path that its name gives\n",
      stderr: "repackage: changed 1 of 1 class, and copied 1 other file\n",
    }

    expect read_file_bytes("out/v2/A.class") == class("v2/A")
    expect read_file_bytes("out/old/a.txt") == "words".bytes
    expect run_command("-r com.old=v2 classes/com/old/A.class -o direct").stdout == ""
  })
}

test "a class with native methods is reported once if it moves" with scenarios {
  with_tool(() => {
    methods = "2 hex:0101 text:f text:()V 0 hex:0108 text:g text:()V 0"
    write_file("in/old/N.class", class("com/old/N", methods: methods))
    expect run_command("-r com.old=v2 in -o out") == CommandResult {
      stdout: """
        v2/N.class: has native methods, whose library needs the new name
        v2/N.class: was read from old/N.class, which isn't the path that its name gives

        """,
      stderr: "repackage: changed 1 of 1 class\n",
    }

    expect run_command("-r com.old=v2 in/old/N.class -o direct") == CommandResult {
      stdout: "v2/N.class: has native methods, whose library needs the new name\n",
      stderr: "repackage: changed 1 of 1 class\n",
    }
  })
}

test "a class below a folder isn't reported, nor a native method in one that stays" with scenarios {
  with_tool(() => {
    methods = "1 hex:0101 text:f text:(Lcom/old/A;)V 0"
    write_file("in/META-INF/versions/9/com/old/A.class", class("com/old/A"))
    write_file("in/app/Main.class", class("app/Main", methods: methods))
    expect run_command("-r com.old=v2 in -o out")
      == CommandResult { stderr: "repackage: changed 2 of 2 classes\n" }
  })
}

// ## Two packages that become one

fn collision_line(path: Str, package: Str) -> Text {
  "{path}: two packages that it names become {package}\n"
}

test "a class that names two packages that become one is written, and gets a line" with scenarios {
  with_tool(() => {
    overloads = "2 0 text:f text:(Lcom/old/A;)V 0 0 text:f text:(Lv2/A;)V 0"
    annotations = "1 RuntimeVisibleAnnotations( 2 text:Lcom/old/T; 0 text:Lv2/T; 0 )"
    write_file("in/Ann.class", class("Ann", attributes: annotations))
    write_file("in/Below.class", class_with_constants("Below", "class:com/old/x/A class:v2/x/B"))
    write_file("in/Both.class", class_with_constants("Both", "class:com/old/A class:v2/A"))
    write_file("in/Over.class", class("Over", methods: overloads))
    expect run_command("-r com.old=v2 in -o out") == CommandResult {
      stdout: """
        Ann.class: two packages that it names become v2
        Below.class: two packages that it names become v2.x
        Both.class: two packages that it names become v2
        Over.class: two packages that it names become v2

        """,
      stderr: "repackage: changed 4 of 4 classes\n",
    }

    expect meaning(written_file("out/Both.class"))
      == [(:class_name, "Both"), (:class_name, "v2/A"), (:class_name, "v2/A")]
    expect run_command("-r com.old=v2 -r v2=com.old in -o swapped")
      == CommandResult { stderr: "repackage: changed 4 of 4 classes\n" }
  })
}

test "a string doesn't name a package, even with --strings" with scenarios {
  with_tool(() => {
    write_file("A.class", class_with_constants("A", "class:com/old/A string:v2.A string:v2/A"))
    expect run_command("-r com.old=v2 --strings A.class -o out")
      == CommandResult { stderr: "repackage: changed 1 of 1 class\n" }
  })
}

test "a module's packages count, and so does a class's own" with scenarios {
  with_tool(() => {
    exports = "1 Module( module:m 0 0 0 2 package:com/old 0 0 package:org/old 0 0 0 0 0 )"
    write_file("in/module-info.class", class("module-info", attributes: exports))
    write_file("in/com/old/Base.class", class("com/old/Base"))
    write_file("in/org/old/Sub.class", class_with_constants("org/old/Sub", "class:com/old/Base"))
    expect run_command("-r com.old=v2 -r org.old=v2 in -o out").stdout
      == collision_line("module-info.class", "v2") + collision_line("v2/Sub.class", "v2")
  })
}

test "those lines are in byte order, just before the ones for native methods and a wrong path"
    with scenarios {
  with_tool(() => {
    // In a class file's own encoding, the last two would be the other way round.
    in_order = ["v2", "v2.B", "v2.a", "v2.a.b", "v2.ａ", "v2.𐐀"]
    names = in_order.reversed().flat_map(new => ["{new}.A", "{new.replace("v2", "com.old")}.B"])
    constants = names.map(name => "class:{name.replace(".", "/")}").join(" ")
    methods = "1 hex:0100 text:m text:()V 1 Odd( )"
    write_file(
      "in/N.class",
      assembler.assemble("33 class:com/old/N 0 {names.size} {constants} 0 {methods} 0"),
    )

    expect run_command("-r com.old=v2 in -o out").stdout
      == "v2/N.class: unfamiliar attribute \"Odd\" was copied unchanged\n"
        + in_order.map(package => collision_line("v2/N.class", package)).join("")
        + "v2/N.class: has native methods, whose library needs the new name\n"
        + "v2/N.class: was read from N.class, which isn't the path that its name gives\n"
  })
}

test "a package's name can't forge a line of the report" with scenarios {
  with_tool(() => {
    bytes = class_with_constants("A", "class:com/old/a?b/A class:v2/a?b/A")
    write_file("A.class", bytes.replace("a?b", "a\nb"))
    expect run_command("-r com.old=v2 A.class -o out").stdout == collision_line("A.class", "v2.a�b")
  })
}
