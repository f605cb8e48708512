fn edit_with(new_package: Str, text: Str) -> Edited {
  rename(packages.parse_moves([("com.old", Text(new_package))]), text)
}

fn renamed(text: Str) -> Text { edit_with("v2", text).text.utf8_lossy() }

test renamed {
  ""                             => ""
  "A: b\r\nMain-Class: com.o\r\n ld.Main\r\nC: d\r\n e\r\n\r\n" => "A: b\r\nMain-Class: v2.Main\r\nC: d\r\n e\r\n\r\n"
  "main-class:  com.old.Main \r" => "main-class:  v2.Main \r"
  "Main-Class: \n com/old/Main"  => "Main-Class: v2/Main"
}

test "every other byte is kept" {
  text = each(
    "Main-Class: com.ol\n der.Main\n",
    "Main-Class: org.{"a".repeat(100)}\n",
    "X-Main-Class: com.old.Main\nMain-Classes: com.old.Main\n",
    "A: b\n Main-Class: com.old.Main\n",
    "A: b\n\nName: c\nMain-Class: com.old.Main\n",
    "A: b\r\rMain-Class: com.old.Main\r",
    "\r\nMain-Class: com.old.Main\r\n",
  )

  expect renamed(text) == text
}

test "a line holds 72 bytes, and the next starts with a space" {
  ending = each("\r\n", "\n", "\r")
  (full, next) = ("a".repeat(57), "b".repeat(71))
  expect renamed("Main-Class: com.old.{full}{ending}") == "Main-Class: v2.{full}{ending}"
  expect renamed("Main-Class: com.old.{full}{next}c{ending}A: b\n")
    == "Main-Class: v2.{full}{ending} {next}{ending} c{ending}A: b\n"
  expect renamed("A: b{ending}Main-Class: com.old.{full}c")
    == "A: b{ending}Main-Class: v2.{full}{ending} c"
}

test "where endings are mixed, a header is wrapped as its first line was" {
  full = "a".repeat(57)
  expect renamed("Main-Class: com.old.\r {full}c\n") == "Main-Class: v2.{full}\r c\n"
  expect renamed("A: b\r c\nMain-Class: com.old.{full}c") == "A: b\r c\nMain-Class: v2.{full}\r c"
}

table Letter | text: Str {
  narrow     | "abcdefg"
  two_bytes  | "é"
  four_bytes | "𐐀𐐀𐐀"
}

test "a name of any length is renamed wherever it was split" (letters: List<Letter>, split: u8) {
  package = "p{letters.map(letter => letter.text).join("")}"
  at = Int(split) % 13
  text = "Main-Class: {"com.old.Main"[..at]}\r\n {"com.old.Main"[at..]}\r\n"
  output = edit_with(package, text).text.into_text() else panic("a character was split")
  expect output.replace("\r\n ", "") == "Main-Class: {package}.Main\r\n"
  expect output.lines().all(line => line.size <= 72)
}

fn is_left(text: Str) -> Bool {
  text_to_search(edit_with("shaded.com.old", text).rest).contains("com.old")
}

test is_left {
  "Main-Class: com.old.Main\n"                               => false
  "Main-Class: org.com.old.Main\n"                           => false
  "Main-Class: com.old.Main\nPremain-Class: com.old.Agent\n" => true
  "Main-Class: com.old.Main\n\nName: com.o\r\n ld.A\n"       => true
}

fn made_multi_release(text: Str) -> Text { with_multi_release(text).utf8_lossy() }

test made_multi_release {
  ""                             => "Multi-Release: true\r\n"
  " "                            => "Multi-Release: true\r\n\r\n "
  "\nName: a\n"                  => "Multi-Release: true\r\n\nName: a\n"
  "A: b\n c\n\nName: d\n"        => "A: b\n c\nMulti-Release: true\n\nName: d\n"
  "A: b\r c\n\nName: d\n"        => "A: b\r c\nMulti-Release: true\n\nName: d\n"
  "A: b\rjunk"                   => "A: b\rMulti-Release: true\rjunk"
  "multi-release: TRUE\nA: b\n"  => "multi-release: TRUE\nA: b\n"
  "multi-release: false\nA: b\n" => "Multi-Release: true\nA: b\n"
  "A: b\nMulti-Release: true"    => "A: b\nMulti-Release: true\n"
}
