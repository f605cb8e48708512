// Writes a class file again, with the constants and the numbers that a Placement gives it.
part proofs/writer

import ./class_file { ClassFile }
import ./class_rules
import ./format
import ./placement { Placement, Use }
import ./pool { Constant }
import ./reader { Reference }

// The magic number and the version.
const header_size = 8

pub fn write(file: ClassFile, placed: Placement) -> List<u8> {
  proved require placement.keeps_numbers(file.constants, placed.constants)
  proved require placement.fits_format(placed.constants)
  claim class_rules.keeps_constants(file.bytes, result)
  claim class_rules.keeps_other_bytes(file.bytes, result, file.references)

  // The bytes hold each planned text, and each reference has its planned number.
  claim every number, constant in placed.constants {
    if constant is :text(text) { format.text(result, number) == text }
  }

  claim every reference in file.references {
    placed.numbers.get(placement.use_of(reference)) is some(number)
      and number
        == format.u16_at(result, class_rules.new_offset(file.bytes, result, reference.offset))
  }

  renumbered = renumber(file.bytes, file.references, placed.numbers)
  proof stays_a_pool(file, placed.constants, renumbered)
  written = with_pool(renumbered, placed.constants, file.body_start)

  prove every reference in file.references {
    format.u16_at(written, class_rules.new_offset(file.bytes, written, reference.offset))
      == format.u16_at(renumbered, reference.offset)
  } by {
    reference_is_copied(file, placed.constants, renumbered, written, reference)
  }

  written
}

// Returns the file `bytes` with `constants` in place of its pool, which ends at `body_start`.
fn with_pool(bytes: [u8], constants: [Constant], body_start: Size) -> List<u8> {
  claim result.starts_with(bytes[..header_size]) and result.ends_with(bytes[body_start..])
  claim if is_pool(constants, bytes) {
    has_pool(result, constants, bytes)
      and result.size - format.pool_end(result) == bytes.size - body_start
  }

  var written = copy bytes[..header_size]
  written.put_be16(u16(constants.size))
  spec head = written
  for number, constant in constants {
    invariant written == head + encodings(constants[..number], bytes)

    match constant {
      :text(text) => {
        written.push(pool.text_tag)
        written.put_be16(u16(text.size))
        written.extend(text)
      }
      :other(span) => written.extend(bytes[span.start..span.end])
      :gap => {}
    }
  }

  written.extend(bytes[body_start..])
  prove if is_pool(constants, bytes) {
    has_pool(written, constants, bytes)
      and format.pool_end(written) == 10 + encodings(constants, bytes).size
  } by {
    reads_back(written, constants, bytes, constants.size)
  }

  written
}

spec fn differs_only_in(references: [Reference], bytes: [u8], renumbered: [u8]) -> Bool {
  renumbered.size == bytes.size and every at in 0..bytes.size {
    renumbered[at] == bytes[at] or any reference in references { 0 <= at - reference.offset < 2 }
  }
}

fn renumber(bytes: [u8], references: [Reference], numbers: Map<Use, u16>) -> List<u8> {
  proved require reader.are_in_order(references)
  claim differs_only_in(references, bytes, result)
  claim every reference in references {
    numbers.get(placement.use_of(reference)) is some(number)
      and number == format.u16_at(result, reference.offset)
  }

  var renumbered = copy bytes
  for reference in references {
    number = numbers.get(placement.use_of(reference)) else panic("every use was placed")
    [high, low] = number.be_bytes()
    renumbered[reference.offset] = high
    renumbered[reference.offset + 1] = low
  }

  renumbered
}
