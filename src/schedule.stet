// What's done with each input file, and in which order. This goes by paths alone, and it's the one
// place that asks which files are skipped.
import ./inputs { Input, Origin, Source }
import ./packages { Move }
import ./services
import ./skips { Skips }

pub type Schedule {
  pub readonly skipped: Skips,
  pub readonly steps: List<Step> = [],
  // Each service's files, by their path after renaming.
  pub readonly services: Map<Text, Service> = Map(),
}
  claim every step in @steps { step.is_right(@skipped) }
  claim every _, service in @services {
    every source in service.kept { not @skipped.covers(source.origin.path) }
  }
  claim every method {
    every origin: Origin {
      if (old self).will_skip(origin) { @will_skip(origin) }
    }
  }

pub type Step =
  | named_class(name: Text, contents: List<u8>)
  | class(Source)
  | manifest(Source)
  | service(new_path: Text)
  | resource(Source)
  | signature(Source)
  | skip(Source)

pub data Service {
  kept: List<Source> = [],
  // Each of these comes with the PATH that covers it.
  skipped: List<(Text, Source)> = [],
}

// Just the files that were asked for are skipped, and a signature is never copied.
spec fn Step.is_right(self, skipped: Skips) -> Bool {
  match self {
    :skip(source) => skipped.covers(source.origin.path)
    :class(source) | :manifest(source) => not skipped.covers(source.origin.path)
    :resource(source) => not skipped.covers(source.origin.path) and source.kind() is not :signature
    :signature(source) => not skipped.covers(source.origin.path) and source.kind() is :signature
    :named_class(_, _) | :service(_) => true
  }
}

spec fn Schedule.will_skip(self, origin: Origin) -> Bool {
  any step in @steps { step is :skip(source) and source.origin == origin }
}

spec fn Schedule.will_skip_all_asked(self, input: Input) -> Bool {
  :container(sources) = input else return true
  every source in sources {
    if @skipped.covers(source.origin.path) { @will_skip(source.origin) }
  }
}

pub fn Schedule.new(take given: List<Input>, skipped: Skips, moves: [Move]) -> Schedule {
  claim identical(result.skipped, skipped)
  claim every input in old given { result.will_skip_all_asked(input) }

  var schedule = Schedule { skipped }
  for input in take given {
    invariant identical(schedule.skipped, skipped)

    schedule.add_input(input, moves)
  }

  schedule.steps.sort_by(step => not step.is_for_class())  // A Job needs the classes first.
  schedule
}

fn Schedule.add_input(edit self, take input: Input, moves: [Move]) {
  claim @will_skip_all_asked(old input)

  match take input {
    :named_class(name, contents) => @steps.push(:named_class(name, contents))
    :container(sources) => for source in take sources { @add_source(source, moves) }
  }
}

fn Schedule.add_source(edit self, take source: Source, moves: [Move]) {
  claim if @skipped.covers((old source).origin.path) { @will_skip((old source).origin) }

  if @skipped.find(source.origin.path) is some(path) {
    if source.kind() is :service {
      new_path = services.new_path(moves, source.origin.path)
      @services.get_or_insert(new_path, Service {}).skipped.push((Text(path), source))
    }

    @steps.push(:skip(source))
    return
  }

  match source.kind() {
    :class => @steps.push(:class(source))
    :manifest => @steps.push(:manifest(source))
    :metadata | :resource => @steps.push(:resource(source))
    :signature => @steps.push(:signature(source))
    :service => {
      // All of a service's files are added in the first one's place.
      new_path = services.new_path(moves, source.origin.path)
      edit service = @services.get_or_insert(new_path, Service {})
      if service.kept.is_empty() { @steps.push(:service(new_path)) }
      service.kept.push(source)
    }
  }
}

fn Step.is_for_class(self) -> Bool {
  match self {
    :named_class(_, _) | :class(_) => true
    :skip(source) => source.kind() is :class
    :manifest(_) | :service(_) | :resource(_) | :signature(_) => false
  }
}
