// Finds the references to text inside the standard attributes (JVMS 4.7).
import ./annotations
import ./pool { Constant }
import ./reader { Damage, Reader, Role }

// What an attribute belongs to.
pub type Owner = class | field | method | code | record_component

// What renaming can't see into, and so has to report.
pub data Unread {
  // The name of each unfamiliar attribute, once.
  unfamiliar: Set<List<u8>> = Set(),
  // The contents of a SourceDebugExtension, which is free text outside the constant pool.
  debug_text: List<u8> = [],
}

type Layout =
  | no_text
  | one_text(Role)
  | code
  | variables(Role)
  | parameters
  | inner_classes
  | record
  | module
  | annotations
  | parameter_annotations
  | type_annotations
  | default_value
  | debug_text
  | unfamiliar

// A standard name means nothing on an owner that the standard doesn't give it to.
table layout_of(name: Str, owner: Owner) -> Layout {
  "AnnotationDefault"                    | :method                     => :default_value
  "BootstrapMethods"                     | :class                      => :no_text
  "Code"                                 | :method                     => :code
  "ConstantValue"                        | :field                      => :no_text
  "Deprecated"                           | :class or :field or :method => :no_text
  "EnclosingMethod"                      | :class                      => :no_text
  "Exceptions"                           | :method                     => :no_text
  "InnerClasses"                         | :class                      => :inner_classes
  "LineNumberTable"                      | :code                       => :no_text
  "LocalVariableTable"                   | :code                       => :variables(:descriptor)
  "LocalVariableTypeTable"               | :code                       => :variables(:signature)
  "MethodParameters"                     | :method                     => :parameters
  "Module"                               | :class                      => :module
  "ModuleMainClass"                      | :class                      => :no_text
  "ModulePackages"                       | :class                      => :no_text
  "NestHost"                             | :class                      => :no_text
  "NestMembers"                          | :class                      => :no_text
  "PermittedSubclasses"                  | :class                      => :no_text
  "Record"                               | :class                      => :record
  "RuntimeInvisibleAnnotations"          | :code                       => :unfamiliar
  "RuntimeInvisibleAnnotations"          | _                           => :annotations
  "RuntimeInvisibleParameterAnnotations" | :method                     => :parameter_annotations
  "RuntimeInvisibleTypeAnnotations"      | _                           => :type_annotations
  "RuntimeVisibleAnnotations"            | :code                       => :unfamiliar
  "RuntimeVisibleAnnotations"            | _                           => :annotations
  "RuntimeVisibleParameterAnnotations"   | :method                     => :parameter_annotations
  "RuntimeVisibleTypeAnnotations"        | _                           => :type_annotations
  "Signature"                            | :code                       => :unfamiliar
  "Signature"                            | _                           => :one_text(:signature)
  "SourceDebugExtension"                 | :class                      => :debug_text
  "SourceFile"                           | :class                      => :one_text(:other_text)
  "StackMapTable"                        | :code                       => :no_text
  "Synthetic"                            | :class or :field or :method => :no_text
  _                                      | _                           => :unfamiliar
}

// Reads a count, and then that many attributes.
pub fn read(edit input: Reader, constants: [Constant], owner: Owner, edit unread: Unread) {
  claim input.continues(old input)

  for _ in 0..input.u16() {
    name = pool.text_at(constants, input.text_number(:simple_name))
    size = input.u32()
    end = input.position + size
    match layout_of(name.utf8() else "", owner) {
      :no_text => input.skip(size)
      :one_text(role) => input.text(role)
      :code => {
        skip_code(edit input)
        read(edit input, constants, :code, edit unread)
      }
      :variables(role) => read_variables(edit input, role)
      :parameters => read_parameters(edit input)
      :inner_classes => read_inner_classes(edit input)
      :record => for _ in 0..input.u16() {
        input.text(:simple_name)
        input.text(:descriptor)
        read(edit input, constants, :record_component, edit unread)
      }
      :module => read_module(edit input, end)
      :annotations => annotations.read_annotations(edit input)
      :parameter_annotations => annotations.read_parameter_annotations(edit input)
      :type_annotations => annotations.read_type_annotations(edit input)
      :default_value => annotations.read_default_value(edit input)
      :debug_text => unread.debug_text.extend(input.slice(size))
      :unfamiliar => {
        input.skip_untouchable(size)
        unread.unfamiliar.add(name)
      }
    }

    if input.position != end { fail Damage.bad_attribute }
  }
}

// Instructions never refer to a text constant directly, so they needn't be decoded.
fn skip_code(edit input: Reader) {
  input.skip(4)  // The sizes of the stack and of the locals.
  input.skip_untouchable(input.u32())
  input.skip(8 * Int(input.u16()))  // The exception handlers.
}

fn read_variables(edit input: Reader, type_role: Role) {
  for _ in 0..input.u16() {
    input.skip(4)  // The range of instructions.
    input.text(:simple_name)
    input.text(type_role)
    input.skip(2)  // The slot.
  }
}

fn read_parameters(edit input: Reader) {
  for _ in 0..input.u8() {
    input.optional_text(:simple_name)
    input.skip(2)  // The access flags.
  }
}

fn read_inner_classes(edit input: Reader) {
  for _ in 0..input.u16() {
    input.skip(4)  // The inner and the outer class.
    input.optional_text(:simple_name)
    input.skip(2)  // The access flags.
  }
}

fn read_module(edit input: Reader, end: Int) {
  read_module_and_version(edit input)
  for _ in 0..input.u16() { read_module_and_version(edit input) }  // What it requires.

  // The rest refers only to Module, Package and Class constants.
  input.skip(Size.of(end - input.position) else fail Damage.bad_attribute)
}

fn read_module_and_version(edit input: Reader) {
  input.skip(4)  // The module and its flags.
  input.optional_text(:other_text)
}
