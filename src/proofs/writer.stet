// Why a pool that's written constant by constant reads back as the same constants. Throughout,
// `source` is the file that their spans lie in.
part of writer

spec fn encoding(constant: Constant, source: [u8]) -> [u8] {
  match constant {
    :text(text) => [1, u8(text.size / 256 % 256), u8(text.size % 256)] + text
    :other(span) => source.slice(span.start, span.end) else []
    :gap => []
  }
}

spec fn encodings(constants: [Constant], source: [u8]) -> [u8] {
  constants.flat_map(constant => encoding(constant, source))
}

spec fn tag_of(constant: Constant, source: [u8]) -> Int {
  match constant {
    :text(_) => 1
    :other(span) => format.u8_at(source, span.start)
    :gap => 0
  }
}

// Each constant has the size that its tag calls for, and the gaps are just where they belong.
spec fn is_pool(constants: [Constant], source: [u8]) -> Bool {
  placement.fits_format(constants) and every number, constant in constants {
    (constant is :gap) == (number == 0 or tag_of(constants[number - 1], source) is 5 | 6)
      and if constant is :other(span) {
        span.start < span.end <= source.size
          and span.end - span.start == format.fixed_size(tag_of(constant, source))
      }
  }
}

spec fn has_pool(written: [u8], constants: [Constant], source: [u8]) -> Bool {
  format.constant_count(written) == constants.size
    and every number, constant in constants { has_constant(written, number, constant, source) }
}

spec fn has_constant(written: [u8], number: Int, constant: Constant, source: [u8]) -> Bool {
  format.tag(written, number) == tag_of(constant, source)
    and format.constant_size(written, number) == encoding(constant, source).size
    and appears_at(written, encoding(constant, source), format.constant_start(written, number))
}

// The first `count` constants read back.
proof fn reads_back(written: [u8], constants: [Constant], source: [u8], count: Int) {
  require 0 <= count <= constants.size, is_pool(constants, source)
  require appears_at(written, encodings(constants[..count], source), 10)
  decreases count
  claim format.constant_start(written, count) == 10 + encodings(constants[..count], source).size
  claim every number in 0..count { has_constant(written, number, constants[number], source) }

  if count > 0 {
    last = count - 1
    reads_back(written, constants, source, last)
    prove format.tag(written, last) == tag_of(constants[last], source)
  }
}

// No reference overlaps a tag, so renumbering changes no constant's kind.
proof fn stays_a_pool(file: ClassFile, constants: [Constant], renumbered: [u8]) {
  require placement.keeps_numbers(file.constants, constants), placement.fits_format(constants)
  require differs_only_in(file.references, file.bytes, renumbered)
  claim every number in 0..file.constants.size {
    tag_of(constants[number], renumbered) == format.tag(file.bytes, number)
  }

  claim is_pool(constants, renumbered)
}

proof fn reference_is_copied(
  file: ClassFile,
  constants: [Constant],
  renumbered: [u8],
  written: [u8],
  reference: Reference,
) {
  require placement.keeps_numbers(file.constants, constants), file.references.has(reference)
  require renumbered.size == file.bytes.size, has_pool(written, constants, renumbered)
  require appears_at(written, renumbered[file.body_start..], format.pool_end(written))
  claim format.u16_at(written, class_rules.new_offset(file.bytes, written, reference.offset))
    == format.u16_at(renumbered, reference.offset)
}
