// The constant pool (JVMS 4.4). A pool is a list in which a constant's position is its number.
import ./reader { Damage, Reader, Span }

pub type Constant =
  | text(List<u8>)
  | other(Span)  // where its tag and its fields are in the file
  | gap          // number 0, and the number after a long or a double

pub const text_tag: u8 = 1
const class_tag: u8 = 7

pub fn read(edit input: Reader) -> List<Constant> {
  count = input.u16()
  var constants: List<Constant> = [:gap]
  while constants.size < count {
    start = input.position
    tag = input.u8()
    if tag == text_tag {
      constants.push(:text(input.slice(input.u16())))
    } else {
      read_fields(edit input, tag)
      constants.push(:other(Span { start, end: input.position }))
      if tag is 5 | 6 { constants.push(:gap) }
    }
  }

  if constants.size != count { fail Damage.bad_constant_count }

  constants
}

fn read_fields(edit input: Reader, tag: u8) {
  match tag {
    3 | 4 => input.skip(4)        // Integer, Float
    5 | 6 => input.skip(8)        // Long, Double
    7 => input.text(:class_name)  // Class
    8 => input.text(:literal)     // String
    9 | 10 | 11 => input.skip(4)  // Fieldref, Methodref, InterfaceMethodref
    12 => {                       // NameAndType
      input.text(:simple_name)
      input.text(:descriptor)
    }
    15 => input.skip(3)              // MethodHandle
    16 => input.text(:descriptor)    // MethodType
    17 | 18 => input.skip(4)         // Dynamic, InvokeDynamic
    19 => input.text(:other_text)    // Module
    20 => input.text(:package_name)  // Package
    else => fail Damage.unknown_constant
  }
}

pub fn text_at(constants: [Constant], number: Int) -> [u8] {
  some(:text(text)) = constants.get(number) else fail Damage.bad_reference
  text
}

// Returns the name in a Class constant of the file `bytes`.
pub fn class_name_at(constants: [Constant], bytes: [u8], number: Int) -> [u8] {
  some(:other(span)) = constants.get(number) else fail Damage.bad_reference
  [tag, high, low] = bytes[span.start..span.end] else fail Damage.bad_reference
  if tag != class_tag { fail Damage.bad_reference }
  text_at(constants, Int(high) * 256 + low)
}
