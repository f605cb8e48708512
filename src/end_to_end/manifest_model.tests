// Merges drawn manifests, and judges the result by a model of how Java reads one.
import server/scenarios
import ./manifest { class_path_line, manifest_path, merge_manifests }

// Each ? is a line ending.
table HeaderSample | text: Str {
  version          | "Manifest-Version: 1.0"
  on               | "Multi-Release: true"
  on_in_other_case | "multi-RELEASE: TRUE"
  on_and_continued | "Multi-Release: tr? ue"
  off              | "Multi-Release: false"
  only_starts_on   | "Multi-Release: true? ly"
  longer_name      | "Not-Multi-Release: true"
  in_a_value       | "Note: no? Multi-Release: true"
  class_path       | "Class-Path: a.jar? b.jar"
  in_other_case    | "CLASS-path: "
  boot_class_path  | "Boot-Class-Path: a.jar? Class-Path: b.jar"
  next_section     | "?Name: a.txt"
}

table Ending | text: Str {
  both       | "\r\n"
  line_feed  | "\n"
  carriage   | "\r"
}

data ManifestSample { headers: List<(HeaderSample, Ending)>, is_last_line_ended: Bool }
type SomeManifests = List<ManifestSample?> where 1 <= it.size <= 3

fn ManifestSample.text(self) -> Text {
  whole = @headers.map(((header, ending)) => "{header.text}?".replace("?", ending.text)).join("")
  if @is_last_line_ended { whole } else { whole.trim_end() }
}

// A manifest's headers in small letters. Only those of the main section are unfolded.
data Sections { main: List<Text>, later: Text }

fn sections_of(manifest: Str) -> Sections {
  plain = "\n" + manifest.lower_ascii().replace("\r\n", "\n").replace("\r", "\n")
  (first, later) = plain.cut_text("\n\n")
  headers =
    first.replace("\n ", "").lines().filter(line => not line.is_empty()).map(line => Text(line))
  Sections { main: headers, later: later else "" }
}

// JarFile looks for these very words first. Then it takes the last such header that has an ending.
fn is_multi_release_to_java(manifest: Str) -> Bool {
  ended = manifest[..manifest.bytes.find_last_where(byte => byte is '\r' | '\n') else 0]
  manifest.lower_ascii().contains("multi-release: true")
    and sections_of(ended).main.last_where(it => it.starts_with("multi-release:"))
      == "multi-release: true"
}

fn all_but_multi_release(manifest: Str) -> Sections {
  var sections = sections_of(manifest)
  sections.main.retain(header => not header.starts_with("multi-release:"))
  sections
}

test "the output is multi-release just if an input is, and any Class-Path that it has gets a line" (
  samples: SomeManifests,
) with scenarios {
  manifests = samples.map(sample => sample.map(it => it.text()))
  (merged, report) = merge_manifests(manifests, "-r com.old=v2")
  present = manifests.filter_map(it => it)
  first = present.first() else {
    expect merged is none
    return
  }

  output = merged else panic("the output has no manifest")
  if present.any(it => sections_of(it).main.has("multi-release: true")) {
    expect is_multi_release_to_java(output)
    expect all_but_multi_release(output) == all_but_multi_release(first)
  } else {
    expect output == first
  }

  has_class_path = sections_of(output).main.any(header => header.starts_with("class-path:"))
  var expected: Text = if has_class_path { class_path_line } else { "" }
  for index, manifest in manifests {
    if manifest is some(text) and text != first {
      expected.add("{manifest_path}: the copy in in{index} differs, and was left out\n")
    }
  }

  expect report == expected
}
