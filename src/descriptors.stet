// Renames the classes inside type descriptions: descriptors (JVMS 4.3) and generic signatures
// (JVMS 4.7.9.1). These have to be parsed, since an L also occurs in names and type variables.
import ./packages { Move }

pub const primitive_types = ascii_set("BCDFIJSZV")
const name_enders = ascii_set(";<>.:")

// What a descriptor becomes. It's made of brackets, primitive types and class types, and each class
// type is an L, a whole class name and a semicolon.
pub spec fn new_descriptor(moves: [Move], text: [u8]) -> [u8] fails Malformed {
  decreases text.size

  first = text.first() else return []
  if first == 'L' {
    end = text.find(';') else fail Malformed {}
    ['L'] + packages.new_name(moves, text[1..end]) + [';'] + new_descriptor(moves, text[end + 1..])
  } else if first is '(' | ')' | '[' | 'B' | 'C' | 'D' | 'F' | 'I' | 'J' | 'S' | 'Z' | 'V' {
    [first] + new_descriptor(moves, text[1..])
  } else {
    fail Malformed {}
  }
}

// Renames the classes in a descriptor such as (I[Lcom/old/A;)V. Returns none if it isn't one.
pub fn rename_descriptor(moves: [Move], descriptor: [u8]) -> List<u8>? {
  claim (result is not none) == (new_descriptor(moves, descriptor) succeeds)
  claim if result is some(text) { text == new_descriptor(moves, descriptor) }

  var renamed = List<u8>(), rest = descriptor
  while rest.first() is some(first) {
    spec whole = new_descriptor(moves, descriptor)
    spec remainder = new_descriptor(moves, rest)

    invariant (whole succeeds) == (remainder succeeds)
    invariant if whole succeeds { whole == renamed + remainder }

    renamed.push(first)
    rest = rest[1..]
    if first == 'L' {
      (name, after) = rest.cut(';')
      renamed.append(packages.rename_class(moves, name))
      renamed.push(';')
      rest = try after
    } else if not (primitive_types.has(first) or first is '[' | '(' | ')') {
      return none
    }
  }

  renamed
}

// Renames the classes in the signature of a class, a method or a field, such as
// <T:Lcom/old/A;>(TT;)Lcom/old/Outer<TT;>.Inner;. Returns none if it isn't one.
pub fn rename_signature(moves: [Move], signature: [u8]) -> List<u8>? {
  var copier = Copier { moves, rest: signature }
  copier.signature() catch Malformed(_) { return none }
  take copier.renamed
}

pub type Malformed {}

// Each method moves what it's named after from `rest` to `renamed`.
type Copier { moves: [Move], rest: [u8], renamed: List<u8> = [] }

fn Copier.signature(edit self) {
  if @accept('<') {
    while not @accept('>') { @type_parameter() }
  }

  while not @rest.is_empty() {
    if not (@accept('(') or @accept(')') or @accept('^')) { @java_type() }
  }
}

fn Copier.type_parameter(edit self) {
  @renamed.extend(@take_name())
  @demand(':')
  if @rest.first() is some('L' | 'T' | '[') { @java_type() }  // The class bound may be empty.
  while @accept(':') { @java_type() }
}

// Type arguments can nest thousands deep, so this counts the open ones and doesn't recurse.
fn Copier.java_type(edit self) {
  var depth = 0
  loop {
    if depth > 0 and not @accept('+') { _ = @accept('-') }
    while @accept('[') {}

    if @accept('L') {
      @renamed.append(packages.rename_class(@moves, @take_name()))
      if @class_suffix() is :opened_arguments { depth += 1 }
    } else if depth > 0 and @accept('>') {
      if @class_suffix() is :ended { depth -= 1 }
    } else if @accept('T') {
      @renamed.extend(@take_name())
      @demand(';')
    } else if not (depth > 0 and @accept('*')) {
      first = @rest.first() else fail Malformed {}
      if not primitive_types.has(first) { fail Malformed {} }
      @demand(first)
    }

    if depth == 0 { return }
  }
}

type SuffixEnd = ended | opened_arguments

// Copies the names of any inner classes, which have no package, and the byte that follows them.
fn Copier.class_suffix(edit self) -> SuffixEnd {
  while @accept('.') { @renamed.extend(@take_name()) }
  if @accept('<') { return :opened_arguments }
  @demand(';')
  :ended
}

// Removes a name from `rest` without copying it.
fn Copier.take_name(edit self) -> [u8] {
  size = @rest.find_in(name_enders) else fail Malformed {}
  if size == 0 { fail Malformed {} }
  name = @rest[..size]
  @rest = @rest[size..]
  name
}

fn Copier.accept(edit self, byte: u8) -> Bool {
  if @rest.first() != byte { return false }
  @renamed.push(byte)
  @rest = @rest[1..]
  true
}

fn Copier.demand(edit self, byte: u8) {
  if not @accept(byte) { fail Malformed {} }
}
