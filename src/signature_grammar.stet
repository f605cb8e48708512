// The grammar of generic signatures (JVMS 4.7.9.1), for claims. It takes in a little more than the
// standard does, such as an empty list of type arguments. It leaves out one form, which Java's
// reflection can't read either: a type parameter with no bound at all, before one whose name starts
// with L or T, as in <A:T:Lx/B;>.
//
// Each `after_` function returns what follows the part that it's named after, or none if the text
// doesn't start with one.

pub spec fn is_signature(text: [u8]) -> Bool {
  if text.first() != '<' { return are_types(text) }
  after_parameters(text[1..]) is some(rest) and are_types(rest)
}

// The types of a field, of a class's parents, or of a method and what it throws.
pub spec fn are_types(text: [u8]) -> Bool {
  decreases text.size

  first = text.first() else return true
  if first is '(' | ')' | '^' { return are_types(text[1..]) }
  after_type(text) is some(rest) and are_types(rest)
}

// Type parameters, and the > that ends them.
pub spec fn after_parameters(text: [u8]) -> [u8]? {
  decreases text.size

  if text.first() == '>' { text[1..] } else { after_parameters(try after_parameter(text)) }
}

pub spec fn after_parameter(text: [u8]) -> [u8]? {
  claim if result is some(rest) { rest.size < text.size }

  bounds = try after_byte(':', try after_name(text))
  has_class_bound = bounds.first() is some('L' | 'T' | '[')
  after_interface_bounds(if has_class_bound { try after_type(bounds) } else { bounds })
}

pub spec fn after_interface_bounds(text: [u8]) -> [u8]? {
  decreases text.size
  claim if result is some(rest) { rest.size <= text.size }

  if text.first() == ':' { after_interface_bounds(try after_type(text[1..])) } else { text }
}

pub spec fn after_type(text: [u8]) -> [u8]? {
  decreases (text.size, 0)
  claim if result is some(rest) { rest.size < text.size }

  match try text.first() {
    'B' | 'C' | 'D' | 'F' | 'I' | 'J' | 'S' | 'Z' | 'V' => text[1..]
    '[' => after_type(text[1..])
    'T' => after_byte(';', try after_name(text[1..]))
    'L' => after_class_suffix(try after_name(text[1..]))
    else => none
  }
}

// What follows a class's name: any type arguments and inner classes, and then a semicolon.
pub spec fn after_class_suffix(text: [u8]) -> [u8]? {
  decreases (text.size, 0)
  claim if result is some(rest) { rest.size < text.size }

  match try text.first() {
    '.' => after_class_suffix(try after_name(text[1..]))
    '<' => after_class_suffix(try after_arguments(text[1..]))
    ';' => text[1..]
    else => none
  }
}

// Type arguments, and the > that ends them.
pub spec fn after_arguments(text: [u8]) -> [u8]? {
  decreases (text.size, 1)
  claim if result is some(rest) { rest.size < text.size }

  match try text.first() {
    '>' => text[1..]
    '*' => after_arguments(text[1..])
    '+' | '-' => after_arguments(try after_type(text[1..]))
    else => after_arguments(try after_type(text))
  }
}

// The rest of `depth` class types, each inside the type arguments of the next.
pub spec fn after_open_types(depth: Int, text: [u8]) -> [u8]? {
  decreases depth

  if depth <= 0 { return text }
  after_open_types(depth - 1, try after_class_suffix(try after_arguments(text)))
}

pub spec fn after_name(text: [u8]) -> [u8]? {
  if name_size(text) > 0 { text[name_size(text)..] } else { none }
}

pub spec fn name_size(text: [u8]) -> Int {
  text.find_where(byte => byte is ';' | '<' | '>' | '.' | ':') else text.size
}

spec fn after_byte(byte: u8, text: [u8]) -> [u8]? {
  if text.first() == byte { text[1..] } else { none }
}
