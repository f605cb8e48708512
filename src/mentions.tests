fn sample_moves() -> List<Move> {
  packages.parse_moves([
    ("com.old", "shaded.com.old"),
    ("com.old.util", "tools"),
    ("com.old.api", "com.old.api"),
    ("solo", "x.y"),
  ])
}

fn found_in(text: Str) -> Text {
  find(sample_moves(), text).map(it => Text(text[it.start..it.end])).join(" ")
}

test found_in {
  "com.old"                               => "com.old"
  "no class com.old.A or /com/old/b.txt"  => "com.old com/old"
  "(IJLcom/old/A;[Lcom.old.B;)V"          => "com/old com.old"
  "com.old.util.A com.old.utility.B"      => "com.old.util com.old"
  "log4j.logger.com.old.A"                => "com.old"
  "“com.old”"                             => "com.old"
  "a solo run"                            => "solo"
  "com.old.api.A"                         => ""
  "com.old.api, Lcom/old/api/A;"          => ""
  "com.older com.old2 com.old$A com.old_" => ""
  "telecom.old XLcom/old/A;"              => ""
  "com.old/util"                          => "com.old"
  "com-old com.ol"                        => ""
  ""                                      => ""
}

// Returns the new text, and how many mentions were left in it.
fn rewritten(text: Str) -> (Text, Int) {
  moves = sample_moves()
  result = rewrite(moves, text)
  (result.text.utf8_lossy(), result.unchanged.size)
}

test rewritten {
  "com.old"                          => ("shaded.com.old", 0)
  "com.old.util.A, com/old/B"        => ("tools.A, shaded/com/old/B", 0)
  "com.old.util."                    => ("tools.", 0)
  "jar:x!/com/old/util/a.txt"        => ("jar:x!/tools/a.txt", 0)
  "META-INF/services/com.old.util.A" => ("META-INF/services/tools.A", 0)
  "(ILsolo/A<-Lsolo/B;>;)[Lsolo.C;"  => ("(ILx/y/A<-Lx/y/B;>;)[Lx.y.C;", 0)
  "solo.A solo/B"                    => ("x.y.A x/y/B", 0)
  "com.old.api.A com.older.A"        => ("com.old.api.A com.older.A", 0)
  "org.com.old.A solo.A"             => ("org.com.old.A x.y.A", 1)
}

test "a doubtful mention is left for the user" {
  text = each(
    "org/com/old/A",
    "example.com/old/page",
    "com.old-extras",
    "my-com.old",
    "com/old.class",
    "com.oldé.A",
    "écom.old.A",
    "Lcom.old.A",
    "a/Lcom/old/A;",
    "Lcom/old;",
    "solo",
    "https://solo.dev",
    "org/acme/solo.properties",
    "https://example.org/acme/solo.git",
    "Go solo. Now",
  )

  expect rewritten(text) == (Text(text), 1)
}

// Each of these names something in com.old, which moves, and not in com.old.api, which stays.
test "a package that stays doesn't hide a longer name that starts like it" {
  text = each("com.old.apié.A", "com/old/api-v1/A", "com/old/api.txt", "Lcom/old/api;")
  expect rewritten(text) == (Text(text), 1)
}

type Part = com | old | older | util | api | solo | org

test "a class's name becomes the same in a string as in a constant" (parts: List<Part>) {
  name = (parts.map(part => Text(part.name)) + ["A"]).join("/")
  expected = packages.rename_class(sample_moves(), name).utf8_lossy()
  expect rewritten(name).0 == expected
  expect rewritten("see {name.replace("/", ".")}!").0 == "see {expected.replace("/", ".")}!"
  expect rewritten("(JL{name};)V").0 == "(JL{expected};)V"
}
