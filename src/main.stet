// The command: it reads the command line and the inputs, and saves the output.
import cli
import error
import file_trees
import io
import system
import ./inputs { Input, InputFile, Origin, Refusal, Source }
import ./jar_format { BadJar }
import ./jar_reader
import ./jar_writer
import ./job { Job, OutputFile }
import ./manifest
import ./meta_inf
import ./packages { Move }
import ./renamer { Settings }
import ./schedule { Schedule }
import ./skips { BadSkip, KeptProviders, Skips }

// The output is all that's written, and it's saved in one call.
claim never uses files except [
  files.read,
  file_trees.save_tree_with,
  file_trees.TreeWriter.add_file,
  io.save_new,
]

// Renames packages inside compiled Java class files.
data Options {
  inputs: Inputs,
  rename: Renames,   // move the package OLD, and those below it, to NEW
  out: cli.File,     // the folder to create, or the jar if it ends in .jar
  strings: Bool,     // rename packages inside string literals too
  skip: List<Text>,  // leave out the file or the folder at PATH in each input
}

type Inputs = List<cli.File> where it.size > 0, "name a jar, a class file or a folder"
type Renames = List<(Text, Text)> where it.size > 0, "give at least one"

Options is cli.Cli {
  inputs as "INPUT",
  rename as "-r --rename OLD=NEW",
  out as "-o --out OUTPUT",
  skip as "--skip PATH"
}

// The default limits are meant for untrusted archives. Here the output is about as large as the
// input.
const output_options = system.TreeOptions {
  max_total_bytes: system.no_limit,
  max_entries: system.no_limit,
  max_name_bytes: system.no_limit,
  max_depth: system.no_limit,
  allow_control_chars: true,
  mode: 0o666,
  allow_empty_target: true,
}

fn contents_of(source: Source) -> List<u8> {
  match source.location {
    :on_disk(path) => io.read(path)
    :in_jar(jar, entry) => entry.unpack(jar.value) catch fault {
      fail Refusal { name: source.origin.name, reason: fault.problem.message }
    }
  }
}

fn read(source: Source) -> InputFile {
  InputFile { origin: source.origin, contents: contents_of(source) }
}

fn open_input(input: cli.File) -> Input {
  if io.stat(input.path())?.kind == :folder { return :container(list_folder(input)) }

  // It may be a pipe, which can only be read once.
  contents = io.read(input.path())
  if not jar_reader.is_jar(contents) { return :named_class(input.text(), contents) }
  :container(inputs.list_jar(input.text(), Frozen.of(contents)))
}

fn list_folder(input: cli.File) -> List<Source> {
  var sources = List<Source>()
  for entry in io.walk(input.path(), _ => true) {
    name = "{input.text().trim_suffix("/")}/{entry.name}"
    if entry.stat.kind is :folder { continue }
    if entry.stat.kind is not :file {
      fail Refusal { name, reason: "it's a link or a special file" }
    }

    origin = Origin { container: input.text(), path: entry.name, name }
    sources.push(Source { origin, position: sources.size, location: :on_disk(entry.path) })
  }

  sources
}

type OutputInsideInput {}

// The output appears whole or not at all.
fn run(options: Options) -> Job {
  claim file_trees.save_tree_with.calls.size + io.save_new.calls.size <= 1
  claim if succeeds {
    file_trees.save_tree_with returned _ or io.save_new returned _
  }

  moves = packages.parse_moves(options.rename)
  skipped = Skips(options.skip)
  var work = Job(Settings { moves, renames_strings: options.strings })
  var opened = List<Input>()
  for input in options.inputs {
    if io.is_within(options.out.path(), input.path()) { fail OutputInsideInput {} }
    opened.push(open_input(input))
  }

  schedule = Schedule(opened, skipped, moves)
  check_skipped_services(schedule, moves)
  if options.out.text().ends_with(".jar") {
    save_jar(options.out.path(), schedule, edit work) catch BadJar(fault) {
      fail inputs.refusal_of(options.out.text(), fault)
    }
  } else {
    file_trees.save_tree_with(options.out.path(), output_options, tree => {
      rename_all(schedule, edit work, file => tree.add_file(file.path, add => add(file.contents)))
    })
  }

  work
}

fn check_skipped_services(schedule: Schedule, moves: [Move]) {
  for _, service in schedule.services {
    if service.skipped.is_empty() { continue }
    kept = KeptProviders(moves, service.kept.map(source => read(source)))
    for (path, source) in service.skipped { kept.check_skip(path, read(source)) }
  }
}

fn save_jar(out: Path, schedule: Schedule, edit work: Job) {
  // This only saves time. It's save_new that never replaces a file.
  if io.exists(out) { fail io.error(out, :exists) }

  var jar = jar_writer.Writer()
  rename_all(schedule, edit work, file => jar.add(file.path, file.contents))
  io.save_new(out, jar.finish())
}

// Reads each file in its turn, hands it to `work`, and saves what comes back.
fn rename_all<E>(schedule: Schedule, edit work: Job, save: fn(OutputFile) fails E) {
  // Only the files that were asked for are skipped, and none of those is renamed or copied.
  claim before Job.skip(_, _, path, _) { schedule.skipped.covers(path) }
  claim before Job.add_class(_, _, path, _) {
    if path is some(at) { not schedule.skipped.covers(at) }
  }

  claim before Job.add_manifest(_, file, _) { not schedule.skipped.covers(file.origin.path) }
  claim before Job.add_resource(_, file) { not schedule.skipped.covers(file.origin.path) }
  claim before Job.leave_out_signature(_, file) { not schedule.skipped.covers(file.origin.path) }
  claim before Job.add_service(_, files) {
    every file in files { not schedule.skipped.covers(file.origin.path) }
  }

  // A signature is never copied, and no other file is left out as one.
  claim before Job.add_resource(_, file) { meta_inf.kind_of(file.origin.path) is not :signature }
  claim before Job.leave_out_signature(_, file) { meta_inf.kind_of(file.origin.path) is :signature }

  // Each skipped file is listed.
  claim if succeeds {
    every step in schedule.steps {
      if step is :skip(source) {
        work.lists_as_skipped(source.origin.container, source.origin.path)
      }
    }
  }

  is_multi_release = schedule.steps.any(
    step => step is :manifest(source) and manifest.is_multi_release(contents_of(source))
  )

  for step in schedule.steps {
    output = match step {
      :named_class(name, contents) => work.add_class(name, none, contents)
      :class(source) => work.add_class(source.origin.name, source.origin.path, contents_of(source))
      :manifest(source) => work.add_manifest(read(source), is_multi_release)
      :service(path) => {
        service = schedule.services.get(path) else panic("a service has a step once it has a file")
        work.add_service(service.kept.map(source => read(source)))
      }
      :resource(source) => work.add_resource(read(source))
      :signature(source) => {
        work.leave_out_signature(read(source))
        continue
      }
      :skip(source) => {
        // Only unpacking an entry shows whether it's damaged.
        if source.location is :in_jar(_, _) { _ = contents_of(source) }
        work.skip(source.origin.container, source.origin.path, source.position)
        continue
      }
    }

    if output is some(file) { save(file) }
  }
}

const exit_refused: u8 = 1
const exit_trouble: u8 = 2
const exit_report_lost: u8 = 3

fn exit_with(exit_code: u8, message: Str) -> u8 {
  io.report(exit_code, "repackage: {system.unquoted_line(message)}")
}

fn main() -> u8 {
  // Unless it only answers the command line, as for --help, the command succeeds only if it has
  // saved the output and printed the whole report.
  claim if result == 0 { run returned _ or cli.report returned 0 }
  claim if result == 0 {
    every run returned finished { io.printed() == finished.report.whole().bytes }
  }

  options = cli.read<Options>("repackage") catch e { return cli.report(e) }
  finished = run(options) catch e {
    return match e {
      Refusal(refusal) => exit_with(exit_refused, "{refusal.name}: {refusal.reason}")
      packages.BadMove(move) => exit_with(exit_trouble, "{move}")
      BadSkip(skip) => exit_with(exit_trouble, "can't skip \"{skip.path}\": {skip.reason}")
      OutputInsideInput(_) =>
        exit_with(exit_trouble, "the output can't be an input, or be inside one")
      io.Error(failure) => exit_with(exit_trouble, failure.unquoted())
      error.Error(failure) => exit_with(exit_trouble, failure.operator_message())
    }
  }

  io.write_stdout(finished.report.whole()) catch e {
    return exit_with(
      exit_report_lost,
      "the output was saved, but its report was lost: {e.unquoted()}",
    )
  }

  exit_with(0, finished.summary())
}
