import system

fn renamed(name: Str) -> Text {
  moves = parse_moves([
    ("com.old.util", "tools"),
    ("com.old", "shaded.com.old"),
    ("com.old.api", "com.old.api"),
    ("left", "right"),
    ("right", "left"),
  ])

  rename_class(moves, name).utf8_lossy()
}

test renamed {
  "com/old/A"         => "shaded/com/old/A"
  "com/old/deep/A$B"  => "shaded/com/old/deep/A$B"
  "com/old/util/A"    => "tools/A"
  "com/old/utility/A" => "shaded/com/old/utility/A"
  "com/old/api/A"     => "com/old/api/A"
  "left/A"            => "right/A"
  "right/A"           => "left/A"
  "com/older/A"       => "com/older/A"
  "org/com/old/A"     => "org/com/old/A"
  "com/old"           => "com/old"
  "com/old$Inner"     => "com/old$Inner"
  ""                  => ""
}

test "a package matches its own name, which a class of that name doesn't" {
  moves = parse_moves([("com/old", "fresh")])
  expect rename_package(moves, "com/old") == "fresh".bytes
  expect rename_package(moves, "com/old/util") == "fresh/util".bytes
  expect rename_package(moves, "com/older") == "com/older".bytes
  expect rename_package(moves, "com") == "com".bytes
}

test "what isn't a package name is refused" {
  name = each("", ".", "a..b", "a.", "/a", "a.*", "a b", "a;b", "a<b", "../a")
  expect parse_moves([(name, "a")]) fails :not_a_package(_)
  expect parse_moves([("a", name)]) fails :not_a_package(_)
}

test "a name that isn't UTF-8 is refused" {
  latin1 = system.decode_file_name(concat(["caf", [0xe9]]))
  expect parse_moves([(latin1, "a")]) fails :not_a_package(_)
  expect parse_moves([("a", latin1)]) fails :not_a_package(_)
}

expect parse_moves([("a.b", "c"), ("a/b", "d")]) fails :given_twice(_)
expect parse_moves([("𐐀", "é")])[0].from == [0xed, 0xa0, 0x81, 0xed, 0xb0, 0x80]
