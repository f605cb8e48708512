// Which files the user asked to leave out, going by their paths from the top of an input.
import ./inputs { InputFile }
import ./layout
import ./packages { Move }
import ./services

pub type Skips { pub readonly paths: Set<Text> }
  claim every path in @paths { not path.is_empty() }

// A PATH that can't be used.
pub data BadSkip { path: Text, reason: Text }

// `file` is `path`, or is in the folder `path`.
pub spec fn is_at_or_below(file: [u8], path: [u8]) -> Bool {
  file.starts_with(path) and file.get(path.size) is none | some('/')
}

spec fn without_end_slash(typed: [u8]) -> [u8] {
  if typed.last() == '/' { typed[..typed.size - 1] } else { typed }
}

pub fn Skips.new(given: [Text]) -> Skips {
  claim if succeeds {
    every path: Text {
      result.paths.has(path) == any typed in given { path.bytes == without_end_slash(typed) }
    }
  }

  var paths = Set<Text>()
  for typed in given {
    path = typed.strip_suffix("/") else typed
    if not layout.is_plain_path(path) {
      fail BadSkip { path: typed, reason: "it's absolute, or has an empty, . or .. part" }
    }

    paths.add(path)
  }

  Skips { paths }
}

// The PATH that `file` is at or below, if there is one.
pub fn Skips.find(self, file: Str) -> Str? {
  claim if result is some(path) { @paths.has(path) and is_at_or_below(file, path) }
  claim if result is none {
    every path in @paths { not is_at_or_below(file, path) }
  }

  for end in 1..file.size + 1 {
    invariant every path in @paths {
      if is_at_or_below(file, path) { path.size >= end }
    }

    if file.get(end) is none | some('/') and @paths.has(file[..end]) { return file[..end] }
  }

  none
}

pub fn Skips.covers(self, file: Str) -> Bool {
  claim result == any path in @paths { is_at_or_below(file, path) }

  @find(file) is not none
}

// The new names of the providers that a service's files list, leaving out the skipped files.
pub type KeptProviders { moves: [Move], names: Set<List<u8>> }

pub fn KeptProviders.new(moves: [Move], files: [InputFile]) -> KeptProviders {
  var names = Set<List<u8>>()
  for file in files { names.extend(services.new_providers(moves, file.contents)) }
  KeptProviders { moves, names }
}

// No service may lose a provider, so `path` can skip its `file` only if the others list them all.
pub fn KeptProviders.check_skip(self, path: Str, file: InputFile) {
  providers = services.new_providers(@moves, file.contents)
  lost = providers.first_where(provider => not @names.has(provider)) else return
  fail BadSkip {
    path,
    reason: "the provider {lost.utf8_lossy()} in {file.origin.name} would be lost",
  }
}
