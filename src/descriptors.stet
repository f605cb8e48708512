// Renames the classes inside type descriptions: descriptors (JVMS 4.3) and generic signatures
// (JVMS 4.7.9.1). These have to be parsed, since an L also occurs in names and type variables.
import ./packages { Move }
import ./signature_grammar as grammar { name_size }

pub const primitive_types = ascii_set("BCDFIJSZV")
const name_enders = ascii_set(";<>.:")

// A constant's text after renaming, and the packages that it named before, if it's a name or a
// type.
pub data NewText { text: List<u8>, old_packages: List<[u8]> = [] }

// What a descriptor becomes. It's made of brackets, primitive types and class types, and each class
// type is an L, a whole class name and a semicolon.
pub spec fn new_descriptor(moves: [Move], text: [u8]) -> [u8] fails Malformed {
  decreases text.size

  first = text.first() else return []
  if first == 'L' {
    end = text.find(';') else fail Malformed {}
    ['L'] + packages.new_name(moves, text[1..end]) + [';'] + new_descriptor(moves, text[end + 1..])
  } else if first is '(' | ')' | '[' | 'B' | 'C' | 'D' | 'F' | 'I' | 'J' | 'S' | 'Z' | 'V' {
    [first] + new_descriptor(moves, text[1..])
  } else {
    fail Malformed {}
  }
}

// The package of each class type in a descriptor.
pub spec fn packages_in_descriptor(text: [u8]) -> [[u8]] {
  decreases text.size

  first = text.first() else return []
  if first != 'L' { return packages_in_descriptor(text[1..]) }
  end = text.find(';') else return []
  [packages.package_of(text[1..end])] + packages_in_descriptor(text[end + 1..])
}

// Renames the classes in a descriptor such as (I[Lcom/old/A;)V. Returns none if it isn't one.
pub fn rename_descriptor(moves: [Move], descriptor: [u8]) -> NewText? {
  claim (result is not none) == (new_descriptor(moves, descriptor) succeeds)
  claim if result is some(it) { it.text == new_descriptor(moves, descriptor) }
  claim if result is some(it) { it.old_packages == packages_in_descriptor(descriptor) }

  var renamed = List<u8>(), old_packages = List<[u8]>(), rest = descriptor
  while rest.first() is some(first) {
    spec whole = new_descriptor(moves, descriptor)
    spec remainder = new_descriptor(moves, rest)

    invariant (whole succeeds) == (remainder succeeds)
    invariant if whole succeeds { whole == renamed + remainder }
    invariant packages_in_descriptor(descriptor) == old_packages + packages_in_descriptor(rest)

    renamed.push(first)
    rest = rest[1..]
    if first == 'L' {
      (name, after) = rest.cut(';')
      renamed.append(packages.rename_class(moves, name))
      renamed.push(';')
      old_packages.push(packages.package_of(name))
      rest = try after
    } else if not (primitive_types.has(first) or first is '[' | '(' | ')') {
      return none
    }
  }

  NewText { text: renamed, old_packages }
}

// What a signature becomes. Unlike the code, this follows no grammar. A name comes after an L, a T
// or a dot. It's a class's whole name if it comes after an L and doesn't declare a type parameter.
pub spec fn new_signature(moves: [Move], text: [u8]) -> [u8] {
  decreases text.size

  first = text.first() else return []
  if first is not 'L' | 'T' | '.' { return [first] + new_signature(moves, text[1..]) }

  end = 1 + name_size(text[1..])
  is_class = first == 'L' and text.get(end) != ':'
  name = if is_class { packages.new_name(moves, text[1..end]) } else { text[1..end] }
  [first] + name + new_signature(moves, text[end..])
}

// The package of each class whose whole name is in a signature, going by the same signs.
pub spec fn packages_in_signature(text: [u8]) -> [[u8]] {
  decreases text.size

  first = text.first() else return []
  if first is not 'L' | 'T' | '.' { return packages_in_signature(text[1..]) }

  end = 1 + name_size(text[1..])
  later = packages_in_signature(text[end..])
  is_class = first == 'L' and text.get(end) != ':'
  if is_class { [packages.package_of(text[1..end])] + later } else { later }
}

// A type parameter keeps its name, even if that has an L in it.
proof fn keeps_type_parameter(moves: [Move], text: [u8], size: Int) {
  require size == name_size(text), text.get(size) == ':'
  decreases size
  claim new_signature(moves, text) == text[..size] + new_signature(moves, text[size..])
  claim packages_in_signature(text) == packages_in_signature(text[size..])

  if size > 0 { keeps_type_parameter(moves, text[1..], size - 1) }
}

// Renames the classes in the signature of a class, a method or a field, such as
// <T:Lcom/old/A;>(TT;)Lcom/old/Outer<TT;>.Inner;. Returns none if it isn't one.
pub fn rename_signature(moves: [Move], signature: [u8]) -> NewText? {
  claim if grammar.is_signature(signature) { result is not none }
  claim if result is some(it) { it.text == new_signature(moves, signature) }
  claim if result is some(it) { it.old_packages == packages_in_signature(signature) }

  var copier = Copier { moves, rest: signature }
  copier.signature() catch Malformed(_) { return none }
  NewText { text: take copier.renamed, old_packages: take copier.old_packages }
}

// A type that has no L, OLD and slash in a row is left alone, as Lcom/older/A; and Lorg/com/old/A;
// are when com/old moves.
pub proof fn leaves_other_types(moves: [Move], text: [u8]) {
  require every at in 0..text.size {
    text[at] != 'L' or every move in moves { not packages.lies_in(text[at + 1..], move.from) }
  }

  decreases text.size
  claim new_signature(moves, text) == text
  claim if new_descriptor(moves, text) returns renamed { renamed == text }

  if text.size > 0 {
    leaves_other_types(moves, text[1..])
    leaves_other_types(moves, text[1 + name_size(text[1..])..])
    if text.find(';') is some(end) { leaves_other_types(moves, text[end + 1..]) }
  }
}

pub type Malformed {}

// Each method moves what it's named after from `rest` to `renamed`.
type Copier { moves: [Move], rest: [u8], renamed: List<u8> = [], old_packages: List<[u8]> = [] }

// What `renamed` and `old_packages` should be once all of `rest` is copied. No step changes that.
spec fn Copier.outcome(self) -> ([u8], [[u8]]) {
  (@renamed + new_signature(@moves, @rest), @old_packages + packages_in_signature(@rest))
}

fn Copier.signature(edit self) {
  claim if succeeds { @rest.is_empty() and @outcome() == old @outcome() }
  claim if grammar.is_signature(old @rest) { succeeds }

  if @accept('<') {
    while not @accept('>') {
      invariant @outcome() == old @outcome()
      invariant grammar.after_parameters(@rest) == grammar.after_parameters((old @rest)[1..])
        or not grammar.is_signature(old @rest)

      @type_parameter()
    }
  }

  while not @rest.is_empty() {
    invariant if grammar.is_signature(old @rest) { grammar.are_types(@rest) }

    if not (@accept('(') or @accept(')') or @accept('^')) { @java_type() }
  }
}

fn Copier.type_parameter(edit self) {
  claim if grammar.after_parameter(old @rest) is some(rest) { succeeds and @rest == rest }
  claim if succeeds { @outcome() == old @outcome() }

  @renamed.extend(@take_name())
  @demand(':')
  proof keeps_type_parameter(@moves, old @rest, name_size(old @rest))
  if @rest.first() is some('L' | 'T' | '[') { @java_type() }  // The class bound may be empty.
  while @accept(':') {
    invariant if grammar.after_parameter(old @rest) is some(rest) {
      grammar.after_interface_bounds(@rest) == rest
    }

    @java_type()
  }
}

// Type arguments can nest thousands deep, so this counts the open ones and doesn't recurse.
fn Copier.java_type(edit self) {
  claim if grammar.after_type(old @rest) is some(rest) { succeeds and @rest == rest }
  claim if succeeds { @outcome() == old @outcome() }

  var depth = 0
  loop {
    invariant depth >= 0
    invariant if grammar.after_type(old @rest) is some(rest) {
      if depth == 0 { @rest == old @rest } else { grammar.after_open_types(depth, @rest) == rest }
    }

    invariant @outcome() == old @outcome()

    if depth > 0 and not @accept('+') { _ = @accept('-') }
    spec array = @rest
    while @accept('[') {
      invariant grammar.after_type(@rest) == grammar.after_type(array)
      invariant @rest == array or array.first() == '['
      invariant @outcome() == old @outcome()
    }

    if @accept('L') {
      name = @take_name()
      @renamed.append(packages.rename_class(@moves, name))
      @old_packages.push(packages.package_of(name))
      if @class_suffix() is :opened_arguments { depth += 1 }
    } else if depth > 0 and @accept('>') {
      if @class_suffix() is :ended { depth -= 1 }
    } else if @accept('T') {
      @renamed.extend(@take_name())
      @demand(';')
    } else if not (depth > 0 and @accept('*')) {
      first = @rest.first() else fail Malformed {}
      if not primitive_types.has(first) { fail Malformed {} }
      @demand(first)
    }

    if depth == 0 { return }
  }
}

type SuffixEnd = ended | opened_arguments

// Copies the names of any inner classes, which have no package, and the byte that follows them.
fn Copier.class_suffix(edit self) -> SuffixEnd {
  claim if grammar.after_class_suffix(old @rest) is some(rest) {
    succeeds and match result {
      :ended => @rest == rest
      :opened_arguments => grammar.after_open_types(1, @rest) == rest
    }
  }

  claim if succeeds { @outcome() == old @outcome() and (old @rest).first() != ':' }

  while @accept('.') {
    invariant grammar.after_class_suffix(@rest) == grammar.after_class_suffix(old @rest)
    invariant @outcome() == old @outcome()
    invariant @rest == old @rest or (old @rest).first() == '.'

    @renamed.extend(@take_name())
  }

  if @accept('<') { return :opened_arguments }
  @demand(';')
  :ended
}

// Removes a name from `rest` without copying it.
fn Copier.take_name(edit self) -> [u8] {
  claim if succeeds {
    result == (old @rest)[..name_size(old @rest)] and @rest == (old @rest)[result.size..]
  }

  size = @rest.find_in(name_enders) else fail Malformed {}
  if size == 0 { fail Malformed {} }
  name = @rest[..size]
  @rest = @rest[size..]
  name
}

fn Copier.accept(edit self, byte: u8) -> Bool {
  if @rest.first() != byte { return false }
  @renamed.push(byte)
  @rest = @rest[1..]
  true
}

fn Copier.demand(edit self, byte: u8) {
  if not @accept(byte) { fail Malformed {} }
}
