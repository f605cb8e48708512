// Reads a whole class file (JVMS 4.1), and works out how each text constant is used.
import ./pool { Constant }
import ./reader { Damage, Reader, Reference, Span }

const magic: [u8; 4] = [0xca, 0xfe, 0xba, 0xbe]

pub type ClassFile {
  pub readonly bytes: [u8],
  pub readonly name: List<u8>,
  pub readonly constants: List<Constant>,
  // Where the constant pool ends.
  pub readonly body_start: Size,
  pub readonly references: List<Reference>,
  pub readonly untouchable: List<Span>,
  // The name of each attribute that wasn't looked into, once.
  pub readonly unfamiliar_attributes: Set<List<u8>>,
}
  claim reader.are_apart(@references, @untouchable)
  claim every reference in @references { @constants.get(reference.number) is some(:text(_)) }

pub fn read(bytes: [u8]) -> ClassFile {
  if not bytes.starts_with(magic) { fail Damage.not_a_class }
  var input = Reader(bytes)
  input.skip(8)  // The magic number and the version.
  constants = pool.read(edit input)
  body_start = input.position

  input.skip(2)  // The access flags.
  name = pool.class_name_at(constants, bytes, input.u16())
  input.skip(2)                     // The superclass.
  input.skip(2 * Int(input.u16()))  // The interfaces.

  var unfamiliar_attributes = Set<List<u8>>()
  read_members(edit input, constants, edit unfamiliar_attributes)
  read_members(edit input, constants, edit unfamiliar_attributes)
  read_attributes(edit input, constants, edit unfamiliar_attributes)
  if input.position != bytes.size { fail Damage.trailing_bytes }

  if not input.references.all(reference => constants.get(reference.number) is some(:text(_))) {
    fail Damage.bad_reference
  }

  ClassFile {
    bytes,
    name,
    constants,
    body_start,
    references: input.references,
    untouchable: input.untouchable,
    unfamiliar_attributes,
  }
}

// Reads the fields or the methods.
fn read_members(edit input: Reader, constants: [Constant], edit unfamiliar: Set<List<u8>>) {
  for _ in 0..input.u16() {
    input.skip(2)  // The access flags.
    input.text(:simple_name)
    input.text(:descriptor)
    read_attributes(edit input, constants, edit unfamiliar)
  }
}

fn read_attributes(edit input: Reader, constants: [Constant], edit unfamiliar: Set<List<u8>>) {
  for _ in 0..input.u16() {
    unfamiliar.add(pool.text_at(constants, input.text_number(:simple_name)))
    input.skip_untouchable(input.u32())
  }
}
