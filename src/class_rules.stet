// How the bytes of a renamed class, `after`, compare with those of the original, `before`.
import ./format { constant_count, constant_start, pool_end, tag, u8_at }
import ./reader { Reference }

// Each number still has the same kind of constant, which is the same byte for byte, apart from a
// text and the number of a text. Only texts are added.
pub spec fn keeps_constants(before: [u8], after: [u8]) -> Bool {
  constant_count(after) >= constant_count(before) and every number in 0..constant_count(after) {
    if number < constant_count(before) {
      keeps_constant(before, after, number)
    } else {
      tag(after, number) == 1
    }
  }
}

pub spec fn keeps_constant(before: [u8], after: [u8], number: Int) -> Bool {
  kind = tag(before, number)
  tag(after, number) == kind and every offset in 0..format.fixed_size(kind) {
    format.role_in_constant(kind, offset) is not none
      or format.role_in_constant(kind, offset - 1) is not none
      or u8_at(after, constant_start(after, number) + offset)
        == u8_at(before, constant_start(before, number) + offset)
  }
}

// An instruction that loads a String constant gets the same text.
pub spec fn keeps_strings(before: [u8], after: [u8]) -> Bool {
  every number in 0..constant_count(before) {
    if tag(before, number) == 8 {
      format.text_for(before, constant_start(before, number) + 1) is some(text)
        and format.text_for(after, constant_start(after, number) + 1) == text
    }
  }
}

// Outside the pool, no byte is added or removed, and none changes unless it's in `references`.
pub spec fn keeps_other_bytes(before: [u8], after: [u8], references: [Reference]) -> Bool {
  after.starts_with(before[..min(8, before.size)])
    and after.size - pool_end(after) == before.size - pool_end(before)
    and every at in pool_end(before)..before.size {
      after.get(new_offset(before, after, at)) == before[at]
        or any reference in references { 0 <= at - reference.offset < 2 }
    }
}

pub spec fn keeps_bytes(before: [u8], after: [u8], start: Int, end: Int) -> Bool {
  every at in max(start, pool_end(before))..min(end, before.size) {
    after.get(new_offset(before, after, at)) == before[at]
  }
}

// Where the place `at` is afterward: as far past the start of the same constant, or of what
// follows the pool.
pub spec fn new_offset(before: [u8], after: [u8], at: Int) -> Int {
  if at >= pool_end(before) { return pool_end(after) + at - pool_end(before) }
  number = format.constant_at(before, at, constant_count(before))
  constant_start(after, number) + at - constant_start(before, number)
}
