// Merges drawn jars and folders, with and without --skip, and compares the result with a model's.
import server/scenarios { read_file_bytes, write_file }
import ../jar_samples { entry, jar_of }
import ../main { files_in, on_empty_machine, run_to_jar_and_folder }

// The model renames com.old to v2. `sharing` is what becomes of a later file that differs.
type Sharing = joined | first_kept | refused | signature

table Spot    | path: Str                     | new_path: Str            | sharing: Sharing {
  signature   | "META-INF/A.SF"               | "META-INF/A.SF"          | :signature
  license     | "META-INF/LICENSE"            | "META-INF/LICENSE"       | :first_kept
  old_service | "META-INF/services/com.old.S" | "META-INF/services/v2.S" | :joined
  new_service | "META-INF/services/v2.S"      | "META-INF/services/v2.S" | :joined
  old_text    | "com/old/a.txt"               | "v2/a.txt"               | :refused
  new_text    | "v2/a.txt"                    | "v2/a.txt"               | :refused
}

table Words | text: Str          | as_service: Str    | provider: Str {
  old       | "com.old.A"        | "v2.A"             | "v2.A"
  new       | "v2.A"             | "v2.A"             | "v2.A"
  comment   | "v2.B # com.old\n" | "v2.B # com.old\n" | "v2.B"
}

table Skip    | path: Str {
  meta_inf    | "META-INF"
  signature   | "META-INF/A.SF"
  license     | "META-INF/LICENSE/"
  old_service | "META-INF/services/com.old.S"
  new_service | "META-INF/services/v2.S"
  old_package | "com/old/"
  new_text    | "v2/a.txt"
  half_a_part | "com/ol"
  not_at_top  | "a.txt"
}

fn is_skipped(path: Str, given: [Skip]) -> Bool {
  parts = path.split('/').list()
  given.any(skip => {
    wanted = skip.path.trim_suffix("/").split('/').list()
    parts.first_items(wanted.size) == wanted
  })
}

fn skip_options(given: [Skip]) -> Text { given.map(skip => "--skip {skip.path}").join(" ") }

data Input { files: Map<Spot, Words>, is_jar: Bool }
type SomeInputs = List<Input> where 1 <= it.size <= 4

data Merged { files: List<(Text, List<u8>)>, report: Text }

fn providers_left(inputs: [Input], given: [Skip]) -> Set<Text> {
  var providers = Set<Text>()
  for input in inputs {
    for spot, words in input.files {
      if spot.sharing is :joined and not is_skipped(spot.path, given) {
        providers.add(words.provider)
      }
    }
  }

  providers
}

// Returns none if the inputs have to be refused.
fn merged_by_model(inputs: [Input], given: [Skip]) -> Merged? {
  var copies = Map<Text, List<Text>>(), left_out = ""
  for index, input in inputs {
    for spot in Spot.all {
      words = input.files.get(spot) else continue
      if is_skipped(spot.path, given) {
        left_out.add("{spot.path}: file in in{index} was left out, as asked\n")
        continue
      }

      if spot.sharing is :signature {
        left_out.add("{spot.path}: signature in in{index} was left out\n")
        continue
      }

      edit earlier = copies.get_or_insert(spot.new_path, [])
      if spot.sharing is :joined {
        earlier.push_unique(words.as_service)
      } else if earlier.is_empty() {
        earlier.push(words.text)
      } else if earlier[0] != words.text {
        if spot.sharing is :refused { return none }
        left_out.add("{spot.path}: the copy in in{index} differs, and was left out\n")
      }
    }
  }

  var files = List<(Text, List<u8>)>(), report = ""
  for path, texts in copies {
    whole = texts.join("\n").replace("\n\n", "\n")
    files.push((path, whole.bytes))
    if whole.contains("com.old") { report.add("{path}: file mentions com.old\n") }
  }

  Merged { files: files.sorted(), report: report + left_out }
}

fn write_input(name: Str, input: Input) {
  if input.is_jar or input.files.is_empty() {
    write_file(name, jar_of(input.files.map((spot, words) => entry(spot.path, words.text))))
  } else {
    for spot, words in input.files { write_file("{name}/{spot.path}", words.text) }
  }
}

fn check_against_model(inputs: [Input], given: [Skip]) {
  on_empty_machine(() => {
    names = List.filled_by(inputs.size, index => "in{index}")
    for index, input in inputs { write_input(names[index], input) }
    merging = run_to_jar_and_folder("-r com.old=v2 {skip_options(given)} {names.join(" ")}")

    if providers_left(inputs, given) != providers_left(inputs, []) {
      expect merging.exit_code == 2 and read_file_bytes("out.jar") is none
      return
    }

    expected = merged_by_model(inputs, given) else {
      expect merging.exit_code == 1 and read_file_bytes("out.jar") is none
      return
    }

    expect merging.exit_code == 0 and merging.stdout == expected.report
    expect files_in("out.jar") == expected.files
  })
}

test "jars and folders merge as the model says, into a jar or a folder" (inputs: SomeInputs)
    with scenarios {
  check_against_model(inputs, [])
}

type SomeSkips = List<Skip> where 1 <= it.size <= 3

test "files are skipped as the model says" (inputs: SomeInputs, given: SomeSkips) with scenarios {
  check_against_model(inputs, given)
}
