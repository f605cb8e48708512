fn is_skipped(given: Str, file: Str) -> Bool { Skips([Text(given)]).covers(file) }

test is_skipped {
  "docs", "docs"         => true
  "docs", "docs/a/b.txt" => true
  "docs/", "docs/a.txt"  => true
  "a.txt/", "a.txt"      => true
  "é/a", "é/a/é"         => true
  `a\b`, `a\b`           => true
  `a\b`, "a/b"           => false
  "docs", "docs2/a.txt"  => false
  "docs", "docs.txt"     => false
  "docs", "x/docs/a.txt" => false
  "docs", "Docs/a.txt"   => false
  "docs/a", "docs"       => false
  "*.txt", "a.txt"       => false
  "docs", ""             => false
}

test "a PATH that's absolute, or has an empty, . or .. part, is refused as it was typed" {
  path = Text(each("", "/", "/a", "C:/a", "a//b", "a//", ".", "./", "./a", "a/.", "..", "a/../b"))
  expect Skips(["docs", path]) fails BadSkip { path: path, .. }
}

test "matching a file takes no longer if there are many PATHs" {
  skips = Skips(List.filled_by(200_000, number => "a/{number}"))
  for number in 0..400_000 { expect skips.covers("a/{number}/b") == (number < 200_000) }
}
