fn moves() -> List<Move> {
  packages.parse_moves([
    ("com.old", "shaded.com.old"),
    ("com.old.api", "com.old.api"),
    ("𐐀", "é.𐐁"),
  ])
}

fn renamed(text: Str) -> Text { rename(moves(), text).text.utf8_lossy() }
fn searched(text: Str) -> Text { rename(moves(), text).rest.utf8_lossy() }

test renamed {
  ""                                      => ""
  "com.old.A$B"                           => "shaded.com.old.A$B"
  "\t com.old.a.B \r\n\ncom.old.C\rcom.old.D" => "\t shaded.com.old.a.B \r\n\nshaded.com.old.C\rshaded.com.old.D"
  "com.old.A#com.old.B\n# com.old.C"      => "shaded.com.old.A#com.old.B\n# com.old.C"
  "com.older.A\norg.com.old.A\ncom.old\n" => "com.older.A\norg.com.old.A\ncom.old\n"
  "com.old.api.A\ncom.old.api"            => "com.old.api.A\nshaded.com.old.api"
  "com/old/A"                             => "shaded/com/old/A"
  "𐐀.A"                                   => "é.𐐁.A"
}

test searched {
  " com.old.A # com.old.B\norg.com.old.A\n" => "  # com.old.B\n\n"
  "factory=com.old.A"                       => "factory=com.old.A"
  "com.old=on"                              => "com.old=on"
  "com.old.A, com.old.B"                    => ", com.old.B"
}

expect new_path(moves(), "META-INF/sisu/com.old.A") == "META-INF/sisu/shaded.com.old.A"
expect new_path(moves(), "META-INF/services/com.older.A") == "META-INF/services/com.older.A"

fn joined(texts: [Str]) -> Text {
  join(texts.map(text => rename(moves(), text))).text.utf8_lossy()
}

expect joined(["a", "b\n", "c\r", "d"]) == "a\nb\nc\r\nd"
expect joined(["a", "b", "a", "b", "a\n"]) == "a\nb\na\n"
expect joined(["com.old.A", "shaded.com.old.A"]) == "shaded.com.old.A"
expect joined(["", "a"]) == "\na"

table Piece | text: Str {
  old       | "com.old."
  kept      | "api."
  other     | "org."
  class     | "A"
  space     | " "
  comment   | "#"
  lf        | "\n"
  cr        | "\r"
}

// What Java's ServiceLoader reads.
fn providers(text: Str) -> List<Text> {
  lines = text.replace("\r", "\n")
  lines.split('\n').map(line => Text(line.cut('#').0.trim())).filter(name => not name.is_empty())
}

test "just the providers that were listed still are, under their new names" (
  files: List<List<Piece>>,
) {
  texts = files.map(pieces => pieces.map(piece => piece.text).join(""))
  expected = texts.flat_map(text => providers(text)).map(name => {
    has_moved = name.starts_with("com.old.") and not name.starts_with("com.old.api.")
    if has_moved { "shaded.{name}" } else { Text(name) }
  })

  expect Set.of(providers(joined(texts.map(text => text[..])))) == Set.of(expected)
  for text in texts { expect renamed(text).replace("shaded.", "") == text }
}

fn listed(text: Str) -> Text { new_providers(moves(), text).join(" ").utf8_lossy() }

test listed {
  ""                                      => ""
  "# com.old.A\n \t\r\n"                  => ""
  "factory=com.old.A"                     => ""
  "\tcom.old.A$B # org.C\rorg.D\r\n\n𐐀.E" => "shaded.com.old.A$B org.D é.𐐁.E"
}

// ServiceLoader's rule for a provider's name, as far as it concerns ASCII.
fn is_legal_provider(name: [u8]) -> Bool {
  name is [first, ..]
    and (first.is_letter() or first is '_' | '$')
    and name.all(byte => byte.is_letter() or byte.is_digit() or byte is '_' | '$' | '.')
}

table Symbol | text: Str {
  letter     | "a"
  digit      | "2"
  hyphen     | "-"
  underscore | "_"
  dollar     | "$"
  plus       | "+"
}

type Word = List<Symbol> where 1 <= it.size <= 3
type Package = List<Word> where 1 <= it.size <= 3

test "a NEW is taken just if Java can still load a provider that moves there" (package: Package) {
  new = package.map(word => word.map(symbol => symbol.text).join("")).join(".")
  taken = packages.parse_moves([("com.old", new)]) catch _ {
    expect not is_legal_provider("{new}.Fast")
    return
  }

  expect is_legal_provider(rename(taken, "com.old.Fast").text)
}
