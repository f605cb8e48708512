// Which packages move where. Names are held as class files hold them: in modified UTF-8, with
// slashes between their parts. For a name in plain UTF-8, use a Utf8Renamer.
import system
import ./modified_utf8

// Moves the package `from`, and the packages below it, to `to`.
pub data Move { from: List<u8>, to: List<u8> }

pub type BadMove = not_a_package(Text) | breaks_services(Text) | given_twice(Text)

BadMove is Shown {
  fn text(self) -> LogLine {
    match self {
      :not_a_package(name) => "{name} isn't a package name such as com.example"
      :breaks_services(name) =>
        "{name} can't be a new package, since it has a hyphen or starts with a digit"
      :given_twice(name) => "the package {name} is renamed twice"
    }
  }
}

// Reads pairs of an old and a new package, written with dots or slashes.
pub fn parse_moves(pairs: [(Text, Text)]) -> List<Move> {
  var moves = List<Move>()
  for (old_name, new_name) in pairs {
    move = Move { from: parse_package(old_name), to: parse_package(new_name) }
    if moves.any(other => other.from == move.from) { fail BadMove.given_twice(old_name) }
    if move.to != move.from and breaks_services(move.to) { fail BadMove.breaks_services(new_name) }
    moves.push(move)
  }

  moves
}

fn parse_package(name: Str) -> List<u8> {
  if system.raw_name_bytes(name).utf8() is none { fail BadMove.not_a_package(name) }

  slashed = name.replace(".", "/")
  if not slashed.split('/').all(is_package_part) { fail BadMove.not_a_package(name) }
  modified_utf8.from_utf8(slashed)
}

// The JVM would load a class from such a package, but ServiceLoader refuses its name.
fn breaks_services(package: [u8]) -> Bool { package.has('-') or package is ['0'..='9', ..] }

fn is_package_part(part: Str) -> Bool { not part.is_empty() and part.bytes.all(is_package_byte) }

pub fn is_package_byte(byte: u8) -> Bool {
  byte.is_letter() or byte.is_digit() or byte is '_' | '$' | '-' or byte >= 0x80
}

// A package's name as the user reads it.
pub fn with_dots(package: [u8]) -> Text {
  modified_utf8.to_utf8(package).utf8_lossy().replace("/", ".")
}

// The standard allows any other byte in the name of a class or a package (JVMS 4.2.2).
pub fn is_forbidden_in_name(byte: u8) -> Bool { byte is '.' | ';' | '[' }

// `name` is in `package`, or in a package below it.
pub spec fn lies_in(name: [u8], package: [u8]) -> Bool {
  name.size > package.size and name[..package.size] == package and name[package.size] == '/'
}

// `move` covers `name`, and no move of a longer package does.
pub spec fn is_closest(move: Move, moves: [Move], name: [u8]) -> Bool {
  lies_in(name, move.from) and every other in moves {
    if lies_in(name, other.from) { other.from.size <= move.from.size }
  }
}

// What the class `name` is called afterward.
pub spec fn new_name(moves: [Move], name: [u8]) -> [u8] {
  opaque
  at = moves.find_where(move => is_closest(move, moves, name)) else return name
  moves[at].to + name[moves[at].from.size..]
}

// What `package` is called afterward: the longest OLD that's the same or above it is replaced.
pub spec fn is_new_package(moves: [Move], package: [u8], renamed: [u8]) -> Bool {
  if any move in moves { is_within(package, move.from) } {
    any move in moves {
      is_within(package, move.from)
        and renamed == move.to + package[move.from.size..]
        and every other in moves {
          if is_within(package, other.from) { other.from.size <= move.from.size }
        }
    }
  } else {
    renamed == package
  }
}

// A package goes wherever the classes in it go.
pub spec fn becomes(moves: [Move], package: [u8], renamed: [u8]) -> Bool {
  renamed + ['/'] == new_name(moves, package + ['/'])
}

spec fn is_within(package: [u8], outer: [u8]) -> Bool {
  package == outer or lies_in(package, outer)
}

// The package of a class such as com/old/Widget. It's empty if the class is in none.
pub fn package_of(class: [u8]) -> [u8] { class[..class.find_last('/') else 0] }

// Returns the position of the move with the longest package that `name` lies in.
fn find_move(moves: [Move], name: [u8]) -> Size? {
  claim match result {
    some(at) => at < moves.size and is_closest(moves[at], moves, name)
    none => every move in moves { not lies_in(name, move.from) }
  }

  claim if result is some(at) {
    every earlier in 0..at { not is_closest(moves[earlier], moves, name) }
  }

  var closest: Size? = none
  for at, move in moves {
    if not (name.starts_with(move.from) and name.get(move.from.size) == '/') { continue }
    if closest is some(other) and moves[other].from.size >= move.from.size { continue }
    closest = at
  }

  closest
}

// Returns the new name of a class such as com/old/Widget. Only one move ever applies to a name, so
// two packages can swap places.
pub fn rename_class(moves: [Move], name: [u8]) -> List<u8> {
  claim if any move in moves { lies_in(name, move.from) } {
    any move in moves {
      is_closest(move, moves, name) and result == move.to + name[move.from.size..]
    }
  } else {
    result == name
  }

  claim result == new_name(moves, name)

  at = find_move(moves, name) else return name
  moves[at].to + name[moves[at].from.size..]
}

spec fn with_slashes(name: [u8]) -> [u8] {
  name.map(byte => if byte == '.' { '/' } else { byte })
}

// The same for a name such as com.old.Widget. Java's launcher takes slashes too, so those are kept.
fn rename_dotted_class(moves: [Move], name: [u8]) -> List<u8> {
  claim with_slashes(result) == with_slashes(new_name(moves, with_slashes(name)))
  claim if not name.has('/') { not result.has('/') }

  at = find_move(moves, name.map(byte => if byte == '.' { '/' } else { byte })) else return name
  rest = name[moves[at].from.size..]
  moves[at].to.map(byte => if byte == '/' { rest[0] } else { byte }) + rest
}

// Returns the new name of a package such as com/old/util.
pub fn rename_package(moves: [Move], package: [u8]) -> List<u8> {
  claim is_new_package(moves, package, result)
  claim becomes(moves, package, result)

  renamed = rename_class(moves, concat([package, "/"]))
  renamed[..renamed.size - 1]
}

// Renames in a path or a text file, which are in plain UTF-8. It's the moves that are converted,
// since other bytes may not survive the trip there and back. They're private, so that they can't be
// taken for a class file's.
pub type Utf8Renamer { converted: List<Move> }

pub fn Utf8Renamer.new(moves: [Move]) -> Utf8Renamer {
  converted = moves.map(move => Move {
    from: modified_utf8.to_utf8(move.from),
    to: modified_utf8.to_utf8(move.to),
  })

  Utf8Renamer { converted }
}

// A file such as com/old/a.txt moves as a class there would.
pub fn Utf8Renamer.rename_path(self, path: [u8]) -> List<u8> { rename_class(@converted, path) }

pub fn Utf8Renamer.rename_dotted(self, name: [u8]) -> List<u8> {
  rename_dotted_class(@converted, name)
}

// The new packages that two or more of `old_packages` become, in the order of their UTF-8.
pub fn find_collisions(moves: [Move], old_packages: Set<[u8]>) -> List<List<u8>> {
  claim every package: List<u8> {
    result.has(package) == any one in old_packages, other in old_packages {
      one != other and becomes(moves, one, package) and becomes(moves, other, package)
    }
  }

  var taken = Set<List<u8>>(), collisions = Set<List<u8>>()
  for package in old_packages {
    invariant every new: List<u8> {
      taken.has(new) == any one in old_packages { not _rest.has(one) and becomes(moves, one, new) }
    }

    invariant every new: List<u8> {
      collisions.has(new) == any one in old_packages, other in old_packages {
        one != other
          and not _rest.has(one)
          and not _rest.has(other)
          and becomes(moves, one, new)
          and becomes(moves, other, new)
      }
    }

    renamed = rename_package(moves, package)
    if not taken.add(renamed) { collisions.add(renamed) }
  }

  collisions.into_list().sorted_by(modified_utf8.to_utf8)
}

// A class ends up in the package that its own becomes.
pub proof fn moves_with_package(moves: [Move], name: [u8]) {
  require name.has('/')
  claim becomes(moves, package_of(name), package_of(rename_class(moves, name)))
}

// A class never loses its own name, which its source file and its inner classes also hold.
pub proof fn keeps_simple_name(moves: [Move], name: [u8], last_slash: Size) {
  require last_slash < name.size, every at in last_slash + 1..name.size { name[at] != '/' }
  require name[last_slash] == '/'
  claim rename_class(moves, name).ends_with(name[last_slash..])
}
