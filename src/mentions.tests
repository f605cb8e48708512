fn sample_moves() -> List<Move> {
  packages.parse_moves([
    ("com.old", "shaded.com.old"),
    ("com.old.util", "tools"),
    ("com.old.api", "com.old.api"),
    ("solo", "x.y"),
  ])
}

fn found_in(text: Str) -> Text {
  find(sample_moves(), text).map(it => Text(text[it.start..it.end])).join(" ")
}

test found_in {
  "com.old"                               => "com.old"
  "no class com.old.A or /com/old/b.txt"  => "com.old com/old"
  "(IJLcom/old/A;[Lcom.old.B;)V"          => "com/old com.old"
  "com.old.util.A com.old.utility.B"      => "com.old.util com.old"
  "log4j.logger.com.old.A"                => "com.old"
  "“com.old”"                             => "com.old"
  "a solo run"                            => "solo"
  "com.old.api.A"                         => ""
  "com.older com.old2 com.old$A com.old_" => ""
  "telecom.old XLcom/old/A;"              => ""
  "com.old/util"                          => "com.old"
  "com-old com.ol"                        => ""
  ""                                      => ""
}
