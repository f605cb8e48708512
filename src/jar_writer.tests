import ./jar_reader
import ./jar_samples { unpack_all }

fn pack(paths: [Str]) -> List<u8> {
  var writer = Writer()
  for path in paths { writer.add(path, []) }
  writer.finish()
}

// The entries' paths, as a reader that starts at the front finds them.
fn paths_in_order(jar: [u8]) -> List<Text> {
  jar.find_all_bytes(['P', 'K', 3, 4])
    .map(at => jar[at + 30..][..jar.load_le16(at + 26)].utf8_lossy())
}

test "the manifest is the first file, and each folder comes once, before what's in it" {
  expect paths_in_order(pack(["a/b/c", "META-INF/LICENSE", "d", "META-INF/MANIFEST.MF", "a/e"]))
    == ["META-INF/", "META-INF/MANIFEST.MF", "a/", "a/b/", "a/b/c", "META-INF/LICENSE", "d", "a/e"]
}

test "what's written reads back the same" (files: List<(Text, List<u8>)>) {
  var writer = Writer(), expected = List<(Text, List<u8>)>()
  for index, (text, contents) in files {
    name = system.decode_file_name(text.bytes.filter(byte => byte is not 0 | '/' | '\\'))
    path = "{index.zero_pad(5)}/a{name}"
    writer.add(path, contents)
    expected.push((path, contents))
  }

  expect unpack_all(writer.finish()) == expected
}

test "a path is marked as UTF-8, and refused if it isn't" {
  expect pack(["é"]).le16(6) == 0x0800
  expect pack([system.decode_file_name([0xe9])]) fails BadJar { problem: :path_not_utf8, .. }
}

table Piece      | bytes: List<u8>                      | is_utf8: Bool {
  letter         | ['a']                                | true
  folder         | ['a', '/', 'a']                      | true
  two_bytes      | [0xc3, 0xa9]                         | true
  four_bytes     | [0xf0, 0x90, 0x90, 0x80]             | true
  // A file's name is held as a text in which this character stands for the byte E9.
  like_an_escape | [0xf4, 0x8f, 0xbb, 0xa9]             | true
  latin1         | [0xe9]                               | false
  cut_short      | [0xe2, 0x82]                         | false
  overlong       | [0xc0, 0x80]                         | false
  surrogates     | [0xed, 0xa0, 0x81, 0xed, 0xb0, 0x80] | false
  past_the_last  | [0xf4, 0x90, 0x80, 0x80]             | false
}

test "a path is refused by name if it isn't UTF-8, and otherwise keeps its bytes" (
  pieces: List<Piece>,
) {
  path = system.decode_file_name(concat(["a", pieces.flat_map(piece => copy piece.bytes)]))
  if pieces.all(piece => piece.is_utf8) {
    expect jar_reader.list_files(pack([path])).map(file => Text(file.path)) == [path]
  } else {
    expect pack([path]) fails BadJar { entry: some(named), .. } and named == path
  }
}

test "a path may fill its field, and can't have a zero byte" {
  expect pack(["a".repeat(65_535)]) succeeds
  expect pack(["a".repeat(65_536)]) fails BadJar { problem: :path_unfit, .. }
  expect pack(["a\u{0}b"]) fails BadJar { problem: :path_unfit, .. }
}

expect narrowed(0xffff_fffe) == 0xffff_fffe
expect narrowed(0xffff_ffff) fails BadJar { problem: :headers_unfit, .. }
