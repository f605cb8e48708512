// Finds the references to text inside annotations (JVMS 4.7.16 to 4.7.22).
import ./reader { Damage, Reader }

pub fn read_annotations(edit input: Reader) {
  for _ in 0..input.u16() { read_annotation(edit input) }
}

pub fn read_parameter_annotations(edit input: Reader) {
  for _ in 0..input.u8() { read_annotations(edit input) }
}

pub fn read_type_annotations(edit input: Reader) {
  for _ in 0..input.u16() {
    skip_target(edit input)
    input.skip(2 * Int(input.u8()))  // The path within the type.
    read_annotation(edit input)
  }
}

pub fn read_default_value(edit input: Reader) {
  read_values(edit input, Values { count: 1, are_named: false })
}

fn skip_target(edit input: Reader) {
  size = match input.u8() {
    0x13..=0x15 => 0
    0x00 | 0x01 | 0x16 => 1
    0x10..=0x12 | 0x17 | 0x42..=0x46 => 2
    0x47..=0x4b => 3
    0x40 | 0x41 => 6 * Int(input.u16())  // A local variable's ranges.
    else => fail Damage.bad_attribute
  }

  input.skip(size)
}

// Values that have yet to be read: an annotation's, which are named, or an array's.
data Values { count: u16, are_named: Bool }

fn read_annotation(edit input: Reader) {
  values = open_annotation(edit input)
  read_values(edit input, values)
}

fn open_annotation(edit input: Reader) -> Values {
  input.text(:descriptor)
  Values { count: input.u16(), are_named: true }
}

// The format lets values nest without limit, so this keeps a stack and doesn't recurse.
fn read_values(edit input: Reader, outermost: Values) {
  var pending: List<Values> = [outermost]
  while pending.pop() is some(values) {
    if values.count == 0 { continue }
    pending.push(Values { ..values, count: values.count - 1 })

    if values.are_named { input.text(:simple_name) }
    match input.u8() {
      'B' | 'C' | 'D' | 'F' | 'I' | 'J' | 'S' | 'Z' => input.skip(2)
      's' => input.text(:literal)
      'c' => input.text(:descriptor)
      'e' => {
        input.text(:descriptor)
        input.text(:simple_name)
      }
      '@' => pending.push(open_annotation(edit input))
      '[' => pending.push(Values { count: input.u16(), are_named: false })
      else => fail Damage.bad_attribute
    }
  }
}
