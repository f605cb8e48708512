import ./jar_samples { Sample, Sizes, entry, jar_of, unpack_all }

fn fault(problem: Problem, path: Str = "a") -> BadJar { BadJar { problem, entry: path } }

fn refusal_of(jar: [u8]) -> BadJar? {
  _ = unpack_all(jar) catch refusal { return refusal }
  none
}

test "every way to write the same files reads the same" (
  files: List<(List<u8>, Bool, Sizes)>,
  is_wide: Bool,
  comment: List<u8>,
) {
  var samples: List<Sample> = [entry("d/")], expected = List<(Text, List<u8>)>()
  for index, (contents, is_deflated, sizes) in files {
    path = "d/{index.zero_pad(5)}"
    samples.push(Sample { path: path.bytes, contents, is_deflated, sizes })
    expected.push((path, contents))
  }

  expect unpack_all(jar_of(samples.reversed(), is_wide, comment)) == expected
}

expect unpack_all(jar_of([])) == []

test "a jar in an entry or in the comment isn't taken for the jar itself" {
  inner = jar_of([entry("inner")])
  outer = jar_of([entry("a", inner)], comment: inner)
  expect unpack_all(outer) == [("a", inner)]
}

test "a jar that's cut short is refused, and so is one with more after it" {
  jar = jar_of([entry("a", jar_of([entry("inner")]))], each(false, true))
  for end in 0..jar.size {
    expect refusal_of(jar[..end]) == BadJar { problem: :damaged }
  }

  expect refusal_of(jar + jar) == BadJar { problem: :damaged }
}

test "damage to any byte is refused, or else makes no difference" {
  (is_deflated, sizes, is_wide) = (each(false, true), each(Sizes.all), each(false, true))
  jar = jar_of([Sample { ..entry("a", "words"), is_deflated, sizes }, entry("b")], is_wide)
  for at in 0..jar.size {
    for flipped in [u8(0x01), 0x80, 0xff] {
      var damaged = copy jar
      damaged[at] ^= flipped
      expect refusal_of(damaged) is not none or unpack_all(damaged) == unpack_all(jar)
    }
  }
}

// Sets a byte in both headers of the last entry, by its offset in the first of them.
fn with_field(take jar: List<u8>, offset: Int, value: u8) -> List<u8> {
  jar[(jar.find_last_bytes(['P', 'K', 3, 4]) else panic("no entry")) + offset] = value
  jar[(jar.find_last_bytes(['P', 'K', 1, 2]) else panic("no entry")) + offset + 2] = value
  jar
}

test "an entry is refused by name for what its headers say" {
  jar = jar_of([Sample { ..entry("a", "words"), is_deflated: each(false, true) }])
  expect refusal_of(with_field(jar, 6, 1)) == fault(:encrypted)
  expect refusal_of(with_field(jar, 8, 12)) == fault(:unknown_method)
  expect refusal_of(with_field(jar, 14, 0)) == fault(:wrong_checksum)
  expect refusal_of(with_field(jar, 18, 99)) == fault(:wrong_size)
  expect refusal_of(with_field(jar, 22, 4)) == fault(:wrong_size)
  expect refusal_of(with_field(jar, 22, 6)) == fault(:wrong_size)
}

test "a wrong checksum or size is refused even if the directory has the right one" {
  (sizes, checksum_at) = each((Sizes.before, 14), (Sizes.after, 45))
  (offset, problem) =
    each((0, Problem.wrong_checksum), (4, Problem.wrong_size), (8, Problem.wrong_size))
  var jar = jar_of([Sample { ..entry("a", "words"), sizes }])
  jar[checksum_at + offset] ^= 1
  expect refusal_of(jar) == fault(problem)
}

test "a path that could lead elsewhere is refused, even for a folder" {
  for path in ["", "/", "/a", "C:/a", `a\b`, "a\u{0}b", "a//b", "a//", ".", "./a", "a/..", "../"] {
    expect refusal_of(jar_of([entry(path)])) == fault(:bad_path, path)
  }

  for path in ["...", "..a/b..", ".a", "a:b", "a b/é", "a\nb"] {
    expect unpack_all(jar_of([entry(path)])) == [(path, [])]
  }
}

test "a folder's entry can't hide contents" {
  expect refusal_of(jar_of([entry("a/", "words")])) == fault(:damaged, "a/")
}

test "two entries can't share their data" {
  var jar = jar_of([entry("a"), entry("a")])
  expect unpack_all(jar).size == 2
  jar[(jar.find_last_bytes(['P', 'K', 1, 2]) else panic("no entry")) + 42] = 0
  expect refusal_of(jar) == fault(:damaged)
}

test "a jar is refused for its size before anything is unpacked" {
  full = with_field(jar_of([entry("a"), entry("b")]), 25, 0x80)
  expect list_files(full).size == 2
  over = with_field(jar_of([entry("a", "x"), entry("b")]), 25, 0x80)
  expect list_files(over) fails BadJar { problem: :too_large, entry: none }
}
