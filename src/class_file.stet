// Reads a whole class file (JVMS 4.1), and works out how each text constant is used.
import ./attributes { Owner, Unread }
import ./format
import ./pool { Constant }
import ./reader { Damage, Reader, Reference, Span }

const magic: [u8; 4] = [0xca, 0xfe, 0xba, 0xbe]

pub type ClassFile {
  pub readonly bytes: [u8],
  pub readonly name: List<u8>,
  pub readonly constants: List<Constant>,
  // Where the constant pool ends.
  pub readonly body_start: Size,
  pub readonly references: List<Reference>,
  pub readonly untouchable: List<Span>,
  pub readonly unread: Unread,
}
  claim pool.describes(@constants, @bytes)
  claim @body_start == format.pool_end(@bytes) and @body_start <= @bytes.size
  claim pool.lists_references(@references, @bytes, @constants.size)
  claim reader.are_in_order(@references) and reader.are_read_from(@references, @bytes)
  claim reader.are_apart(@references, @untouchable)
  claim every reference in @references { @constants.get(reference.number) is some(:text(_)) }

pub fn read(bytes: [u8]) -> ClassFile {
  claim if succeeds { result.bytes == bytes }

  if not bytes.starts_with(magic) { fail Damage.not_a_class }
  var input = Reader(bytes)
  input.skip(8)  // The magic number and the version.
  constants = pool.read(edit input)
  body_start = input.position

  input.skip(2)  // The access flags.
  name = pool.class_name_at(constants, bytes, input.u16())
  if name.split('/').any(part => part.is_empty() or part.has('.')) { fail Damage.bad_name }

  input.skip(2)                     // The superclass.
  input.skip(2 * Int(input.u16()))  // The interfaces.

  var unread = Unread {}
  read_members(edit input, constants, :field, edit unread)
  read_members(edit input, constants, :method, edit unread)
  attributes.read(edit input, constants, :class, edit unread)
  if input.position != bytes.size { fail Damage.trailing_bytes }

  if not input.references.all(reference => constants.get(reference.number) is some(:text(_))) {
    fail Damage.bad_reference
  }

  ClassFile {
    bytes,
    name,
    constants,
    body_start,
    references: input.references,
    untouchable: input.untouchable,
    unread,
  }
}

fn read_members(edit input: Reader, constants: [Constant], kind: Owner, edit unread: Unread) {
  claim input.continues(old input)

  for _ in 0..input.u16() {
    input.skip(2)  // The access flags.
    input.text(:simple_name)
    input.text(:descriptor)
    attributes.read(edit input, constants, kind, edit unread)
  }
}
