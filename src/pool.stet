// The constant pool (JVMS 4.4). A pool is a list in which a constant's position is its number.
import ./format
import ./reader { Damage, Reader, Reference, Span }

pub type Constant =
  | text(List<u8>)
  | other(Span)  // where its tag and its fields are in the file
  | gap          // number 0, and the number after a long or a double

pub const text_tag: u8 = 1
const class_tag: u8 = 7

// `constants` are those of the file `bytes`, each under its own number.
pub spec fn describes(constants: [Constant], bytes: [u8]) -> Bool {
  constants.size == format.constant_count(bytes)
    and constants.size > 0
    and format.tag(bytes, constants.size - 1) is not 5 | 6
    and every number, constant in constants { is_constant(constant, bytes, number) }
}

pub spec fn is_constant(constant: Constant, bytes: [u8], number: Int) -> Bool {
  tag = format.tag(bytes, number)
  start = format.constant_start(bytes, number)
  end = start + format.constant_size(bytes, number)
  end <= bytes.size and match constant {
    :text(text) => tag == 1 and text == bytes[start + 3..end]
    :other(span) => format.fixed_size(tag) > 0 and span.start == start and span.end == end
    :gap => number == 0 or format.tag(bytes, number - 1) is 5 | 6
  }
}

// Up to where constant `count` starts, `references` are just those that the format has there.
pub spec fn lists_references(references: [Reference], bytes: [u8], count: Int) -> Bool {
  (every reference in references { reference.offset >= 10 })
    and every number in 0..count { lists_references_of(references, bytes, number) }
}

pub spec fn lists_references_of(references: [Reference], bytes: [u8], number: Int) -> Bool {
  tag = format.tag(bytes, number)
  start = format.constant_start(bytes, number)
  end = start + format.constant_size(bytes, number)
  (every reference in references {
    reference.offset + 2 <= start
      or reference.offset >= end
      or format.role_in_constant(tag, reference.offset - start) == reference.role
  })
    and every offset in 1..4 {
      format.role_in_constant(tag, offset) is none
        or any reference in references { reference.offset == start + offset }
    }
}

// References after the pool make no difference to that.
pub proof fn still_lists_references(earlier: Reader, later: Reader, count: Int) {
  require later.continues(earlier), earlier.position >= format.constant_start(earlier.bytes, count)
  require lists_references(earlier.references, earlier.bytes, count)
  decreases count
  claim lists_references(later.references, later.bytes, count)

  if count > 0 { still_lists_references(earlier, later, count - 1) }
}

pub fn read(edit input: Reader) -> List<Constant> {
  proved require input.position == 8 and input.references.is_empty()
  claim input.bytes == old input.bytes
  claim if succeeds {
    describes(result, input.bytes) and input.position == format.pool_end(input.bytes)
  }

  claim if succeeds { lists_references(input.references, input.bytes, result.size) }

  count = input.u16()
  var constants: List<Constant> = [:gap]
  while constants.size < count {
    invariant input.position == format.constant_start(input.bytes, constants.size)
    invariant format.tag(input.bytes, constants.size - 1) is not 5 | 6
    invariant every number, constant in constants { is_constant(constant, input.bytes, number) }

    start = input.position
    tag = input.u8()
    if tag == text_tag {
      constants.push(:text(input.slice(input.u16())))
    } else {
      read_fields(edit input, tag)
      constants.push(:other(Span { start, end: input.position }))
      if tag is 5 | 6 { constants.push(:gap) }
    }
  }

  if constants.size != count { fail Damage.bad_constant_count }

  constants
}

fn read_fields(edit input: Reader, tag: u8) {
  claim input.continues(old input)
  claim if succeeds {
    format.fixed_size(tag) > 0 and input.position == old input.position + format.fixed_size(tag) - 1
  }

  claim every index in (old input.references).size..input.references.size {
    reference = input.references[index]
    format.role_in_constant(tag, reference.offset - old input.position + 1) == reference.role
  }

  claim if succeeds {
    every offset in 1..4 {
      format.role_in_constant(tag, offset) is none
        or any reference in input.references { reference.offset == old input.position - 1 + offset }
    }
  }

  match tag {
    3 | 4 => input.skip(4)        // Integer, Float
    5 | 6 => input.skip(8)        // Long, Double
    7 => input.text(:class_name)  // Class
    8 => input.text(:literal)     // String
    9 | 10 | 11 => input.skip(4)  // Fieldref, Methodref, InterfaceMethodref
    12 => {                       // NameAndType
      input.text(:simple_name)
      input.text(:descriptor)
    }
    15 => input.skip(3)              // MethodHandle
    16 => input.text(:descriptor)    // MethodType
    17 | 18 => input.skip(4)         // Dynamic, InvokeDynamic
    19 => input.text(:other_text)    // Module
    20 => input.text(:package_name)  // Package
    else => fail Damage.unknown_constant
  }
}

pub fn text_at(constants: [Constant], number: Int) -> [u8] {
  some(:text(text)) = constants.get(number) else fail Damage.bad_reference
  text
}

// Returns the name in a Class constant of the file `bytes`.
pub fn class_name_at(constants: [Constant], bytes: [u8], number: Int) -> [u8] {
  some(:other(span)) = constants.get(number) else fail Damage.bad_reference
  [tag, high, low] = bytes[span.start..span.end] else fail Damage.bad_reference
  if tag != class_tag { fail Damage.bad_reference }
  text_at(constants, Int(high) * 256 + low)
}
