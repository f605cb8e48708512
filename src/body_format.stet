// What follows a class file's constant pool (JVMS 4.1 and 4.5 to 4.7), for claims. Like
// format.stet, this goes by the bytes alone. It finds each attribute by the lengths of those before
// it.
import ./format { u16_at }
import ./reader { Owner, Role }

pub spec type Part =
  | fixed(start: Int, end: Int)  // bytes that don't refer to a text, and so have to stay
  | text(at: Int, role: Role)    // the number of a text constant
  | unfamiliar(name_at: Int)     // an attribute that the standard doesn't give to its owner

pub spec fn parts(bytes: [u8]) -> [Part] {
  fields = field_table(bytes)
  methods = method_table(bytes)
  attributes = member_start(bytes, :method, methods, u16_at(bytes, methods))
  [Part.fixed(format.pool_end(bytes), fields)]
    + member_parts(bytes, :field, fields, u16_at(bytes, fields))
    + member_parts(bytes, :method, methods, u16_at(bytes, methods))
    + attribute_parts(bytes, :class, attributes, u16_at(bytes, attributes))
}

spec fn field_table(bytes: [u8]) -> Int {
  start = format.pool_end(bytes)
  start + 8 + 2 * u16_at(bytes, start + 6)
}

spec fn method_table(bytes: [u8]) -> Int {
  member_start(bytes, :field, field_table(bytes), u16_at(bytes, field_table(bytes)))
}

pub spec fn has_native_method(bytes: [u8]) -> Bool {
  has_native_among(bytes, method_table(bytes), u16_at(bytes, method_table(bytes)))
}

// One of the first `count` methods in `table` has ACC_NATIVE, the lowest bit of its first byte.
pub spec fn has_native_among(bytes: [u8], table: Int, count: Int) -> Bool {
  any index in 0..count {
    format.u8_at(bytes, member_start(bytes, :method, table, index)) % 2 == 1
  }
}

// ## Tables of members and of attributes
// The table at `table` starts with its count. Each `_parts` function covers its first `count`
// items.

pub spec fn member_start(bytes: [u8], kind: Owner, table: Int, index: Int) -> Int {
  decreases index

  if index <= 0 { return table + 2 }
  attributes = member_start(bytes, kind, table, index - 1) + flags_size(kind) + 4
  attribute_start(bytes, attributes, u16_at(bytes, attributes))
}

pub spec fn member_parts(bytes: [u8], kind: Owner, table: Int, count: Int) -> [Part] {
  decreases (nesting(kind), 2, count)

  if count <= 0 { return [:fixed(table, table + 2)] }
  start = member_start(bytes, kind, table, count - 1)
  name = start + flags_size(kind)
  member_parts(bytes, kind, table, count - 1)
    + [Part.fixed(start, name), :text(name, :simple_name), :text(name + 2, :descriptor)]
    + attribute_parts(bytes, kind, name + 4, u16_at(bytes, name + 4))
}

spec fn flags_size(kind: Owner) -> Int {
  if kind is :record_component { 0 } else { 2 }
}

// Whether attributes of this owner can hold others, as a number that shows why the recursion ends.
spec fn nesting(owner: Owner) -> Int {
  if owner is :class | :method { 1 } else { 0 }
}

pub spec fn attribute_start(bytes: [u8], table: Int, index: Int) -> Int {
  decreases index

  if index <= 0 {
    table + 2
  } else {
    attribute_end(bytes, attribute_start(bytes, table, index - 1))
  }
}

pub spec fn attribute_end(bytes: [u8], start: Int) -> Int { start + 6 + u32_at(bytes, start + 2) }

pub spec fn attribute_parts(bytes: [u8], owner: Owner, table: Int, count: Int) -> [Part] {
  decreases (nesting(owner), 1, count)

  if count <= 0 { return [:fixed(table, table + 2)] }
  start = attribute_start(bytes, table, count - 1)
  attribute_parts(bytes, owner, table, count - 1)
    + [Part.text(start, :simple_name), :fixed(start + 2, start + 6)]
    + content_parts(bytes, owner, start)
}

// ## One attribute

pub spec fn content_parts(bytes: [u8], owner: Owner, start: Int) -> [Part] {
  decreases (nesting(owner), 0, 0)

  at = start + 6
  whole = Part.fixed(at, attribute_end(bytes, start))
  match kind_of(format.text_for(bytes, start) else [], owner) {
    :unfamiliar => [whole, :unfamiliar(start)]
    :no_text => [whole]
    :one_text(role) => [:text(at, role)]
    :code => {
      table = code_end(bytes, at)
      [Part.fixed(at, table)] + attribute_parts(bytes, :code, table, u16_at(bytes, table))
    }
    :record => member_parts(bytes, :record_component, at, u16_at(bytes, at))
    :variables(role) => variable_parts(at, role, u16_at(bytes, at))
    :undescribed => []
  }
}

// The end of the stack's and the locals' sizes, the instructions and the exception handlers.
pub spec fn code_end(bytes: [u8], start: Int) -> Int {
  handlers = start + 8 + u32_at(bytes, start + 4)
  handlers + 2 + 8 * u16_at(bytes, handlers)
}

pub spec fn variable_parts(table: Int, role: Role, count: Int) -> [Part] {
  decreases count

  if count <= 0 { return [:fixed(table, table + 2)] }
  at = table + 2 + 10 * (count - 1)
  variable_parts(table, role, count - 1) + [
    Part.fixed(at, at + 4),
    :text(at + 4, :simple_name),
    :text(at + 6, role),
    :fixed(at + 8, at + 10),
  ]
}

pub spec type Kind =
  | unfamiliar
  | no_text
  | one_text(Role)
  | code
  | record
  | variables(Role)
  | undescribed  // a standard attribute whose contents are left to tests

// This is table 4.7-C of the standard.
pub spec fn kind_of(name: [u8], owner: Owner) -> Kind {
  claim if result is :code { owner is :method }
  claim if result is :record { owner is :class }

  match (owner, name) {
    (:class, "SourceFile") => :one_text(:other_text)
    (:class, "Record") => :record
    (:class, "InnerClasses" | "Module") => :undescribed
    (:class, "EnclosingMethod" | "SourceDebugExtension" | "BootstrapMethods") => :no_text
    (:class, "ModulePackages" | "ModuleMainClass") => :no_text
    (:class, "NestHost" | "NestMembers" | "PermittedSubclasses") => :no_text
    (:field, "ConstantValue") => :no_text
    (:method, "Code") => :code
    (:method, "Exceptions") => :no_text
    (:method, "AnnotationDefault" | "MethodParameters") => :undescribed
    (:method, "RuntimeVisibleParameterAnnotations") => :undescribed
    (:method, "RuntimeInvisibleParameterAnnotations") => :undescribed
    (:class | :field | :method, "Synthetic" | "Deprecated") => :no_text
    (:code, "LineNumberTable" | "StackMapTable") => :no_text
    (:code, "LocalVariableTable") => :variables(:descriptor)
    (:code, "LocalVariableTypeTable") => :variables(:signature)
    (_, "RuntimeVisibleTypeAnnotations" | "RuntimeInvisibleTypeAnnotations") => :undescribed
    (:code, _) => :unfamiliar
    (_, "Signature") => :one_text(:signature)
    (_, "RuntimeVisibleAnnotations" | "RuntimeInvisibleAnnotations") => :undescribed
    else => :unfamiliar
  }
}

spec fn u32_at(bytes: [u8], at: Int) -> Int { u16_at(bytes, at) * 65_536 + u16_at(bytes, at + 2) }
