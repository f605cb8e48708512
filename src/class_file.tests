import ./assembler { assemble, class, class_with_constants }

// Lists the uses of text in the file's order, apart from the first, which is the class's own name.
fn uses_in(bytes: [u8]) -> Text {
  file = read(bytes)
  var found = List<Text>()
  for reference in file.references[1..] {
    expect bytes.be16(reference.offset) == reference.number
    text = pool.text_at(file.constants, reference.number).utf8_lossy()
    found.push("{reference.role.name}={text}")
  }

  found.join(" ")
}

test "each kind of constant gives its text a role" {
  words = "long: class:t string:t member:n:t method_type:t module:t package:t"
  expect uses_in(class_with_constants("A", words))
    == "class_name=t literal=t simple_name=n descriptor=t descriptor=t other_text=t package_name=t"
}

test "fields and methods have a name and a descriptor" {
  bytes = class("a/B", fields: "1 0 text:f text:I 0", methods: "1 0 text:m text:()V 0")
  expect read(bytes).name == "a/B".bytes
  expect uses_in(bytes) == "simple_name=f descriptor=I simple_name=m descriptor=()V"
}

test "an unfamiliar attribute is named once, and isn't looked into" {
  bytes = class("A", attributes: "2 Odd( text:t ) Odd( )")
  expect uses_in(bytes) == "simple_name=Odd simple_name=Odd"
  expect read(bytes).unread.unfamiliar.keys() == ["Odd".bytes]
}

test "a method's attributes, and those of its code, are read" {
  variables = "LocalVariableTable( 1 0 1 text:v text:t 0 )"
  generic_variables = "LocalVariableTypeTable( 1 0 1 text:v text:t 0 )"
  code = "Code( 1 1 0 1 hex:b1 1 0 1 0 0 2 {variables} {generic_variables} )"
  parameters = "MethodParameters( hex:02 0 0 text:p 0 )"
  bytes = class("A", methods: "1 0 text:m text:()V 3 {code} {parameters} Signature( text:t )")
  expect uses_in(bytes)
    == [
      "simple_name=m descriptor=()V simple_name=Code",
      "simple_name=LocalVariableTable simple_name=v descriptor=t",
      "simple_name=LocalVariableTypeTable simple_name=v signature=t",
      "simple_name=MethodParameters simple_name=p simple_name=Signature signature=t",
    ].join(" ")
}

fn uses_in_attribute(source: Str) -> Text {
  bytes = class("A", attributes: "1 {source}")
  expect read(bytes).unread.unfamiliar.is_empty()
  uses_in(bytes).cut(' ').1 else ""  // The first use is the attribute's name.
}

test uses_in_attribute {
  "SourceFile( text:t )"                            => "other_text=t"
  "InnerClasses( 2 0 0 0 0 0 0 text:B 0 )"          => "simple_name=B"
  "NestMembers( 1 class:A )"                        => ""
  "Module( 0 0 text:1 2 0 0 0 0 0 text:2 0 0 0 0 )" => "other_text=1 other_text=2"
  "Record( 1 text:x text:I 1 Signature( text:t ) )" =>
    "simple_name=x descriptor=I simple_name=Signature signature=t"
}

test "every kind of value in an annotation is read" {
  attribute = each("RuntimeVisibleAnnotations", "RuntimeInvisibleAnnotations")
  nested = "tag:@ text:N 1 text:n tag:e text:E text:RED"
  array = "tag:[ 4 tag:J long: {nested} tag:[ 0 tag:c text:C"
  expect uses_in_attribute("{attribute}( 1 text:T 2 text:a {array} text:b tag:s text:S )")
    == [
      "descriptor=T simple_name=a descriptor=N simple_name=n descriptor=E simple_name=RED",
      "descriptor=C simple_name=b literal=S",
    ].join(" ")
}

test "each kind of number in an annotation is passed over" {
  for tag in "BCDFIJSZ".chars {
    expect uses_in_attribute("RuntimeVisibleAnnotations( 1 text:T 1 text:a tag:{tag} long: )")
      == "descriptor=T simple_name=a"
  }
}

test "a type annotation is found after each kind of target" {
  attribute = each("RuntimeVisibleTypeAnnotations", "RuntimeInvisibleTypeAnnotations")
  target = each(
    "0001",
    "0101",
    "100001",
    "110102",
    "120102",
    "13",
    "14",
    "15",
    "1601",
    "170001",
    "400001000100020003",
    "400002000100020003000400050006",
    "410000",
    "420001",
    "430001",
    "440001",
    "450001",
    "460001",
    "47000102",
    "48000102",
    "49000102",
    "4a000102",
    "4b000102",
  )

  expect uses_in_attribute("{attribute}( 1 hex:{target} hex:010300 text:T 0 )") == "descriptor=T"
}

test "a method's parameter annotations and default value are read" {
  attribute = each("RuntimeVisibleParameterAnnotations", "RuntimeInvisibleParameterAnnotations")
  both = "{attribute}( hex:02 0 1 text:T 0 ) AnnotationDefault( tag:s text:S )"
  expect uses_in(class("A", methods: "1 0 text:m text:()V 2 {both}"))
    .ends_with("={attribute} descriptor=T simple_name=AnnotationDefault literal=S")
}

test "an annotation's values may nest to any depth" {
  value = "hex:{"5b0001".repeat(100_000)} tag:c text:C"
  expect uses_in_attribute("RuntimeVisibleAnnotations( 1 text:T 1 text:a {value} )")
    == "descriptor=T simple_name=a descriptor=C"
}

test "an unknown kind of value or of target is refused" {
  source = each(
    "RuntimeVisibleAnnotations( 1 text:T 1 text:a tag:? 0 )",
    "RuntimeVisibleTypeAnnotations( 1 hex:9900 text:T 0 )",
  )

  expect read(class("A", attributes: "1 {source}")) fails :bad_attribute
}

test "the standard attributes that hold no text aren't unfamiliar" {
  either = "Deprecated( ) Synthetic( )"
  code = "Code( 1 1 0 0 0 2 LineNumberTable( 0 ) StackMapTable( 0 ) )"
  nest = "NestHost( 2 ) EnclosingMethod( 2 0 ) PermittedSubclasses( 0 )"
  bytes = class(
    "A",
    fields: "1 0 text:f text:J 3 {either} ConstantValue( long: )",
    methods: "1 0 text:m text:()V 4 {either} {code} Exceptions( 0 )",
    attributes: "8 {either} {nest} BootstrapMethods( 0 ) ModuleMainClass( 2 ) ModulePackages( 0 )",
  )

  expect read(bytes).unread.unfamiliar.is_empty()
}

test "each kind of constant that holds no text is passed over" {
  (tag, size): (u8, Int) = each((3, 4), (4, 4), (9, 4), (10, 4), (11, 4), (15, 3), (17, 4), (18, 4))
  plain = class("A")
  (constants, body) = (plain[10..plain.size - 14], plain.last_items(14))
  bytes = concat([plain[..8], [0, 4], constants, [tag], List.filled(size, u8(1)), body])
  expect read(bytes).references.size == 1
}

test "debugging text is kept for the report" {
  bytes = class("A", attributes: "1 SourceDebugExtension( tag:SMAP )")
  expect read(bytes).unread.debug_texts == ["SMAP".bytes]
}

test "a standard name on the wrong owner is unfamiliar" {
  expect read(class("A", attributes: "1 Code( 1 )")).unread.unfamiliar.keys() == ["Code".bytes]
}

test "a standard attribute of the wrong size is refused" {
  source = each("Signature( text:t 0 )", "Signature( ) 1", "Module( 0 0 0 ) 0")
  expect read(class("A", attributes: "1 {source}")) fails :bad_attribute
}

test "a file that's cut short anywhere is refused" {
  bytes = class("A", fields: "1 long: text:f text:I 0", attributes: "1 Odd( 1 )")
  for size in 4..bytes.size { expect read(bytes[..size]) fails :truncated }
}

test "other damage is refused" {
  expect read("PK") fails :not_a_class
  for name in ["", "/A", "a//A", "../A", "[Lcom/old/A;"] {
    expect read(class(name)) fails :bad_name
  }

  expect read(class("A", attributes: "0 0")) fails :trailing_bytes
  expect read(class("A", fields: "1 0 99 text:I 0")) fails :bad_reference
  expect read(class("A", fields: "1 0 0 text:I 0")) fails :bad_reference
  expect read(class("A", fields: "1 0 class:A text:I 0")) fails :bad_reference
  expect read(assemble("33 string:A 0 0 0 0 0")) fails :bad_reference

  header = class("A")[..8]
  expect read(concat([header, [0, 2, 2]])) fails :unknown_constant
  expect read(concat([header, [0, 0]])) fails :bad_constant_count
  expect read(concat([header, [0, 2, 5, 0, 0, 0, 0, 0, 0, 0, 0]])) fails :bad_constant_count
}
