// Writes a class file again, with the constants and the numbers that a Placement gives it.
import ./class_file { ClassFile }
import ./placement { Placement, Use }
import ./pool
import ./reader { Reference }

// The magic number and the version.
const header_size = 8

// The pool's size changes, so a place after it is measured from the end of the file.
pub spec fn keeps_untouchable_bytes(file: ClassFile, written: [u8]) -> Bool {
  written.size >= file.bytes.size - file.body_start and every span in file.untouchable {
    every at in max(span.start, file.body_start)..min(span.end, file.bytes.size) {
      written[written.size - (file.bytes.size - at)] == file.bytes[at]
    }
  }
}

pub fn write(file: ClassFile, placed: Placement) -> List<u8> {
  claim keeps_untouchable_bytes(file, result)

  renumbered = renumber(file.bytes, file.references, placed.numbers)
  var written = copy renumbered[..header_size]
  written.put_be16(u16(placed.constants.size))
  for constant in placed.constants {
    match constant {
      :text(text) => {
        written.push(pool.text_tag)
        written.put_be16(u16(text.size))
        written.extend(text)
      }
      :other(span) => written.extend(renumbered[span.start..span.end])
      :gap => {}
    }
  }

  written.extend(renumbered[file.body_start..])
  written
}

fn renumber(bytes: [u8], references: [Reference], numbers: Map<Use, u16>) -> List<u8> {
  claim result.size == bytes.size
  claim every at in 0..bytes.size {
    result[at] == bytes[at] or any reference in references { 0 <= at - reference.offset < 2 }
  }

  var renumbered = copy bytes
  for reference in references {
    number = numbers.get(placement.use_of(reference)) else panic("every use was placed")
    [high, low] = number.be_bytes()
    renumbered[reference.offset] = high
    renumbered[reference.offset + 1] = low
  }

  renumbered
}
