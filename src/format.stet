// Where the parts of a class file are (JVMS 4), worked out from its bytes alone. Claims use this to
// describe both an input and an output. It shares no helper with the reader or the writer.
import ./reader { Role }

// A byte that's out of range counts as 0.
pub spec fn u8_at(bytes: [u8], at: Int) -> Int { bytes.get(at) else 0 }
pub spec fn u16_at(bytes: [u8], at: Int) -> Int { u8_at(bytes, at) * 256 + u8_at(bytes, at + 1) }

// ## The constant pool

// One more than the highest number.
pub spec fn constant_count(bytes: [u8]) -> Int { u16_at(bytes, 8) }

pub spec fn pool_end(bytes: [u8]) -> Int { constant_start(bytes, constant_count(bytes)) }

// A constant ends where the next one starts. Number 0 takes no bytes.
pub spec fn constant_start(bytes: [u8], number: Int) -> Int {
  decreases (number, 0)
  claim result >= 10

  if number <= 1 { return 10 }
  constant_start(bytes, number - 1) + constant_size(bytes, number - 1)
}

pub spec fn constant_size(bytes: [u8], number: Int) -> Int {
  decreases (number, 2)
  claim result >= 0

  match tag(bytes, number) {
    1 => 3 + u16_at(bytes, constant_start(bytes, number) + 1)
    else => fixed_size(tag(bytes, number))
  }
}

pub spec fn fixed_size(kind: Int) -> Int {
  match kind {
    7 | 8 | 16 | 19 | 20 => 3
    15 => 4
    3 | 4 | 9 | 10 | 11 | 12 | 17 | 18 => 5
    5 | 6 => 9
    else => 0
  }
}

// The kind of a constant. This is 0 for number 0, and for the number after a long or a double.
pub spec fn tag(bytes: [u8], number: Int) -> Int {
  decreases (number, 1)

  if number <= 0 or tag(bytes, number - 1) is 5 | 6 { return 0 }
  u8_at(bytes, constant_start(bytes, number))
}

// The number of the constant that the byte at `at` is in, which is one of the first `count`.
pub spec fn constant_at(bytes: [u8], at: Int, count: Int) -> Int {
  decreases count
  claim if 10 <= at < constant_start(bytes, count) {
    0 < result < count and 0 <= at - constant_start(bytes, result) < constant_size(bytes, result)
  }

  if count <= 1 { return 0 }
  if at >= constant_start(bytes, count - 1) { count - 1 } else { constant_at(bytes, at, count - 1) }
}

pub proof fn lies_in_one_constant(bytes: [u8], at: Int, number: Int, count: Int) {
  require 0 <= number < count
  decreases count
  claim if 0 <= at - constant_start(bytes, number) < constant_size(bytes, number) {
    constant_at(bytes, at, count) == number and at < constant_start(bytes, count)
  }

  if number < count - 1 { lies_in_one_constant(bytes, at, number, count - 1) }
}

// The text that constant `number` holds, if it's a text constant.
pub spec fn text(bytes: [u8], number: Int) -> [u8]? {
  start = constant_start(bytes, number)
  end = start + constant_size(bytes, number)
  if number >= constant_count(bytes) or tag(bytes, number) != 1 or end > bytes.size { return none }
  bytes[start + 3..end]
}

// The text that the two bytes at `at` refer to.
pub spec fn text_for(bytes: [u8], at: Int) -> [u8]? { text(bytes, u16_at(bytes, at)) }

// The role of the text that a constant refers to, `offset` bytes after its tag.
pub spec fn role_in_constant(kind: Int, offset: Int) -> Role? {
  match (kind, offset) {
    (7, 1) => :class_name
    (8, 1) => :literal
    (12, 1) => :simple_name
    (12, 3) | (16, 1) => :descriptor
    (19, 1) => :other_text
    (20, 1) => :package_name
    else => none
  }
}
