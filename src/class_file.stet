// Reads a whole class file (JVMS 4.1), and works out how each text constant is used.
import ./attributes { Unread }
import ./body_format
import ./format
import ./packages
import ./pool { Constant }
import ./reader { Damage, Reader, Reference }

const magic: [u8; 4] = [0xca, 0xfe, 0xba, 0xbe]

pub type ClassFile {
  pub readonly bytes: [u8],
  pub readonly name: List<u8>,
  pub readonly constants: List<Constant>,
  // Where the constant pool ends.
  pub readonly body_start: Size,
  pub readonly references: List<Reference>,
  pub readonly unread: Unread,
  pub readonly has_native_method: Bool,
}
  claim pool.describes(@constants, @bytes)
  claim @body_start == format.pool_end(@bytes) and @body_start <= @bytes.size
  claim pool.lists_references(@references, @bytes, @constants.size)
  claim reader.are_in_order(@references) and reader.are_read_from(@references, @bytes)
  claim every part in body_format.parts(@bytes) {
    attributes.is_noted(part, @bytes, @references, @unread)
  }
  claim every reference in @references { @constants.get(reference.number) is some(:text(_)) }
  claim @has_native_method == body_format.has_native_method(@bytes)

pub fn read(bytes: [u8]) -> ClassFile {
  claim if succeeds { result.bytes == bytes }

  if not bytes.starts_with(magic) { fail Damage.not_a_class }
  var input = Reader(bytes)
  input.skip(8)  // The magic number and the version.
  constants = pool.read(edit input)
  body_start = input.position
  spec after_pool = input

  var unread = Unread {}
  Body { name, has_native_method } = read_body(edit input, constants, edit unread)
  if input.position != bytes.size { fail Damage.trailing_bytes }

  if not input.references.all(reference => constants.get(reference.number) is some(:text(_))) {
    fail Damage.bad_reference
  }

  proof pool.still_lists_references(after_pool, input, constants.size)
  ClassFile {
    bytes,
    name,
    constants,
    body_start,
    references: input.references,
    unread,
    has_native_method,
  }
}

data Body { name: List<u8>, has_native_method: Bool }

// Reads all that follows the constant pool.
fn read_body(edit input: Reader, constants: [Constant], edit unread: Unread) -> Body {
  proved require pool.describes(constants, input.bytes)
  proved require input.position == format.pool_end(input.bytes)
  claim input.continues(old input)
  claim if succeeds {
    attributes.has_read(input, unread, body_format.parts(input.bytes))
      and result.has_native_method == body_format.has_native_method(input.bytes)
  }

  input.skip(2)  // The access flags.
  name = pool.class_name_at(constants, input.bytes, input.u16())
  if not is_class_name(name) { fail Damage.bad_name }

  input.skip(2)                     // The superclass.
  input.skip(2 * Int(input.u16()))  // The interfaces.
  attributes.read_members(edit input, constants, :field, edit unread)
  has_native_method = attributes.read_members(edit input, constants, :method, edit unread)
  attributes.read(edit input, constants, :class, edit unread)
  Body { name, has_native_method }
}

fn is_class_name(name: [u8]) -> Bool {
  not name.any(packages.is_forbidden_in_name) and name.split('/').all(part => not part.is_empty())
}
