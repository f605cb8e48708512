// Finds the references to text inside the standard attributes (JVMS 4.7).
import ./annotations
import ./body_format { Part }
import ./format { u16_at }
import ./pool { Constant }
import ./reader { Damage, Owner, Reader, Reference, Role }

// What renaming can't see into, and so has to report.
pub data Unread {
  // The name of each unfamiliar attribute, once.
  unfamiliar: Set<List<u8>> = Set(),
  // The contents of each SourceDebugExtension, which is free text outside the constant pool.
  debug_texts: List<List<u8>> = [],
}

type Layout =
  | no_text
  | one_text(Role)
  | code
  | variables(Role)
  | parameters
  | inner_classes
  | record
  | module
  | annotations
  | parameter_annotations
  | type_annotations
  | default_value
  | debug_text
  | unfamiliar

// A standard name means nothing on an owner that the standard doesn't give it to.
table layout_of(name: [u8], owner: Owner) -> Layout {
  "AnnotationDefault"                    | :method                     => :default_value
  "BootstrapMethods"                     | :class                      => :no_text
  "Code"                                 | :method                     => :code
  "ConstantValue"                        | :field                      => :no_text
  "Deprecated"                           | :class or :field or :method => :no_text
  "EnclosingMethod"                      | :class                      => :no_text
  "Exceptions"                           | :method                     => :no_text
  "InnerClasses"                         | :class                      => :inner_classes
  "LineNumberTable"                      | :code                       => :no_text
  "LocalVariableTable"                   | :code                       => :variables(:descriptor)
  "LocalVariableTypeTable"               | :code                       => :variables(:signature)
  "MethodParameters"                     | :method                     => :parameters
  "Module"                               | :class                      => :module
  "ModuleMainClass"                      | :class                      => :no_text
  "ModulePackages"                       | :class                      => :no_text
  "NestHost"                             | :class                      => :no_text
  "NestMembers"                          | :class                      => :no_text
  "PermittedSubclasses"                  | :class                      => :no_text
  "Record"                               | :class                      => :record
  "RuntimeInvisibleAnnotations"          | :code                       => :unfamiliar
  "RuntimeInvisibleAnnotations"          | _                           => :annotations
  "RuntimeInvisibleParameterAnnotations" | :method                     => :parameter_annotations
  "RuntimeInvisibleTypeAnnotations"      | _                           => :type_annotations
  "RuntimeVisibleAnnotations"            | :code                       => :unfamiliar
  "RuntimeVisibleAnnotations"            | _                           => :annotations
  "RuntimeVisibleParameterAnnotations"   | :method                     => :parameter_annotations
  "RuntimeVisibleTypeAnnotations"        | _                           => :type_annotations
  "Signature"                            | :code                       => :unfamiliar
  "Signature"                            | _                           => :one_text(:signature)
  "SourceDebugExtension"                 | :class                      => :debug_text
  "SourceFile"                           | :class                      => :one_text(:other_text)
  "StackMapTable"                        | :code                       => :no_text
  "Synthetic"                            | :class or :field or :method => :no_text
  _                                      | _                           => :unfamiliar
}

// The reader noted what `part` calls for: no reference in it, a reference there, or its name.
pub spec fn is_noted(part: Part, bytes: [u8], references: [Reference], unread: Unread) -> Bool {
  match part {
    :fixed(start, end) => every reference in references {
      reference.offset + 2 <= start or end <= reference.offset
    }
    :text(at, role) => any reference in references {
      reference.offset == at and reference.role == role
    }
    :unfamiliar(at) => format.text_for(bytes, at) is some(name) and unread.unfamiliar.has(name)
  }
}

// The reader has passed `parts`, so nothing that it reads later can overlap them.
pub spec fn has_read(input: Reader, unread: Unread, parts: [Part]) -> Bool {
  every part in parts {
    is_noted(part, input.bytes, input.references, unread)
      and if part is :fixed(_, end) { end <= input.position }
  }
}

pub spec fn Unread.continues(self, earlier: Unread) -> Bool {
  @unfamiliar.has_all(earlier.unfamiliar)
}

const native_flag: u16 = 0x0100

// Reads a count, and then that many fields, methods or components of a record. Returns whether any
// of them is a native method.
pub fn read_members(
  edit input: Reader,
  constants: [Constant],
  kind: Owner,
  edit unread: Unread,
) -> ignorable Bool {
  proved require pool.describes(constants, input.bytes)
  spec bytes = (old input).bytes
  spec table = (old input).position
  claim input.continues(old input) and unread.continues(old unread)
  claim if succeeds {
    input.position == body_format.member_start(bytes, kind, table, u16_at(bytes, table))
      and has_read(
        input,
        unread,
        body_format.member_parts(bytes, kind, table, u16_at(bytes, table)),
      )
  }

  claim if succeeds {
    result == (kind is :method and body_format.has_native_among(bytes, table, u16_at(bytes, table)))
  }

  var has_native = false
  for index in 0..input.u16() {
    invariant input.position == body_format.member_start(bytes, kind, table, index)
    invariant has_read(input, unread, body_format.member_parts(bytes, kind, table, index))
    invariant has_native == (kind is :method and body_format.has_native_among(bytes, table, index))

    flags = if kind is :record_component { 0 } else { input.u16() }
    if kind is :method and (flags & native_flag) != 0 { has_native = true }
    input.text(:simple_name)
    input.text(:descriptor)
    read(edit input, constants, kind, edit unread)
  }

  has_native
}

// Reads a count, and then that many attributes.
pub fn read(edit input: Reader, constants: [Constant], owner: Owner, edit unread: Unread) {
  proved require pool.describes(constants, input.bytes)
  spec bytes = (old input).bytes
  spec table = (old input).position
  claim input.continues(old input) and unread.continues(old unread)
  claim if succeeds {
    input.position == body_format.attribute_start(bytes, table, u16_at(bytes, table))
      and has_read(
        input,
        unread,
        body_format.attribute_parts(bytes, owner, table, u16_at(bytes, table)),
      )
  }

  for index in 0..input.u16() {
    invariant input.position == body_format.attribute_start(bytes, table, index)
    invariant has_read(input, unread, body_format.attribute_parts(bytes, owner, table, index))

    name = pool.text_at(constants, input.text_number(:simple_name))
    size = input.u32()
    end = input.position + size
    read_contents(edit input, constants, owner, name, size, edit unread)
    if input.position != end { fail Damage.bad_attribute }
  }
}

// Reads the `size` bytes that follow an attribute's name and length.
fn read_contents(
  edit input: Reader,
  constants: [Constant],
  owner: Owner,
  name: [u8],
  size: u32,
  edit unread: Unread,
) {
  spec start = (old input).position - 6
  proved require pool.describes(constants, input.bytes)
  proved require format.text_for(input.bytes, start) == name
  proved require body_format.attribute_end(input.bytes, start) == input.position + size
  claim input.continues(old input) and unread.continues(old unread)
  claim if succeeds {
    has_read(input, unread, body_format.content_parts(input.bytes, owner, start))
  }

  match layout_of(name, owner) {
    :no_text => input.skip(size)
    :one_text(role) => input.text(role)
    :code => {
      skip_code(edit input)
      read(edit input, constants, :code, edit unread)
    }
    :variables(role) => read_variables(edit input, role)
    :parameters => read_parameters(edit input)
    :inner_classes => read_inner_classes(edit input)
    :record => read_members(edit input, constants, :record_component, edit unread)
    :module => read_module(edit input, input.position + size)
    :annotations => annotations.read_annotations(edit input)
    :parameter_annotations => annotations.read_parameter_annotations(edit input)
    :type_annotations => annotations.read_type_annotations(edit input)
    :default_value => annotations.read_default_value(edit input)
    :debug_text => unread.debug_texts.push(input.slice(size))
    :unfamiliar => {
      input.skip(size)
      unread.unfamiliar.add(name)
    }
  }
}

// Instructions never refer to a text constant directly, so they needn't be decoded.
fn skip_code(edit input: Reader) {
  input.skip(4)  // The sizes of the stack and of the locals.
  input.skip(input.u32())
  input.skip(8 * Int(input.u16()))  // The exception handlers.
}

fn read_variables(edit input: Reader, type_role: Role) {
  spec table = (old input).position
  claim input.continues(old input)
  claim if succeeds {
    has_read(
      input,
      Unread {},
      body_format.variable_parts(table, type_role, u16_at(input.bytes, table)),
    )
  }

  for index in 0..input.u16() {
    invariant input.continues(old input) and input.position == table + 2 + 10 * index

    input.skip(4)  // The range of instructions.
    input.text(:simple_name)
    input.text(type_role)
    input.skip(2)  // The slot.
  }
}

fn read_parameters(edit input: Reader) {
  for _ in 0..input.u8() {
    input.optional_text(:simple_name)
    input.skip(2)  // The access flags.
  }
}

fn read_inner_classes(edit input: Reader) {
  for _ in 0..input.u16() {
    input.skip(4)  // The inner and the outer class.
    input.optional_text(:simple_name)
    input.skip(2)  // The access flags.
  }
}

fn read_module(edit input: Reader, end: Int) {
  read_module_and_version(edit input)
  for _ in 0..input.u16() { read_module_and_version(edit input) }  // What it requires.

  // The rest refers only to Module, Package and Class constants.
  input.skip(Size.of(end - input.position) else fail Damage.bad_attribute)
}

fn read_module_and_version(edit input: Reader) {
  input.skip(4)  // The module and its flags.
  input.optional_text(:other_text)
}
