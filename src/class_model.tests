// A model of the classes that tests generate, written from JVMS 4.7. Each is spelled as words for
// the assembler, with ? for a type's package, ! for one in a string, and # for a serial number.
//
// No two texts are the same, so a reference that's overlooked can't be renamed by way of another.
// Every text that has to stay looks like a type in com/old, and so does a decoy that's referred to
// by each field that isn't the number of a text.
import ./assembler

pub data Class { fields: Few<Few<Common>>, methods: Few<Few<OfMethod>>, attributes: Few<OfClass> }

type Count = Int where 0 <= it <= 3
type Few<T> = List<T> where it.size <= 4

type Common =
  | signature
  | annotations(Visibility, Few<Annotation>)
  | type_annotations(Visibility, Few<(Target, Annotation)>)
  | unfamiliar

type OfClass =
  | common(Common)
  | source_file
  | debug_text(has_mention: Bool)
  | inner_classes(are_named: Few<Bool>)
  | record(components: Few<Few<Common>>)
  | module(has_version: Bool, requires_versions: Few<Bool>)

type OfMethod =
  | common(Common)
  | code(typed_handlers: Few<Bool>, Few<OfCode>)
  | parameters(are_named: Few<Bool>)
  | parameter_annotations(Visibility, Few<Few<Annotation>>)
  | default_value(Value)

type OfCode =
  | stack_map
  | variables(Count)
  | generic_variables(Count)
  | type_annotations(Visibility, Few<(Target, Annotation)>)

table Visibility | word: Str {
  visible        | "RuntimeVisible"
  invisible      | "RuntimeInvisible"
}

table Target         | words: Str {
  parameter_of_class | "hex:0001"
  supertype          | "hex:10 {decoy}"
  bound              | "hex:12 {decoy}"
  receiver           | "hex:15"
  formal_parameter   | "hex:1601"
  variable           | "hex:40 1 {decoy} {decoy} {decoy}"
  caught             | "hex:42 {decoy}"
  cast               | "hex:47 {decoy} hex:01"
}

data Annotation { values: Few<Value> }
type Value = number(Primitive) | string | class | enum | nested(Annotation) | array(Few<Value>)
type Primitive = b | c | d | f | i | j | s | z

const decoy = "text:Lcom/old/Decoy;"
const name = "text:Lcom/old/Name#;"
const descriptor = "text:[L?/Type#;"
const signature = "text:L?/Type#<TLcom/old/T;+L?/Bound;>.Inner;"

// The class's bytes if its types are in `package`, and its strings mention `string_package`.
pub fn Class.bytes(self, package: Str, string_package: Str) -> List<u8> {
  var source = ""
  for serial, piece in @words()
      .replace("?", package)
      .replace("!", string_package)
      .split('#')
      .list() {
    source.add(if serial == 0 { Text(piece) } else { "{serial}{piece}" })
  }

  assembler.assemble(source)
}

// How many of its texts are strings or others that are reported, and whether any attribute is.
pub fn Class.string_count(self) -> Int { @words().count("!") }
pub fn Class.other_text_count(self) -> Int { @words().count("/Other#") }
pub fn Class.has_unfamiliar_attribute(self) -> Bool { @words().contains("Odd(") }
pub fn Class.has_debug_mention(self) -> Bool { @attributes.any(it => it is :debug_text(true)) }

fn Class.words(self) -> Text {
  fields = counted(@fields.map(it => member(it.map(common))))
  methods = counted(@methods.map(it => member(it.map(of_method))))
  "{decoy} class:?/A {decoy} 1 {decoy} {fields} {methods} {counted(@attributes.map(of_class))}"
}

fn counted(items: [Text]) -> Text { "{items.size} {items.join(" ")}" }
fn counted_in_a_byte(items: [Text]) -> Text { "hex:{items.size.hex(2)} {items.join(" ")}" }

fn optional(word: Str, is_present: Bool) -> Str {
  if is_present { word } else { "0" }
}

fn member(attributes: [Text]) -> Text { "{decoy} {name} {descriptor} {counted(attributes)}" }

fn common(attribute: Common) -> Text {
  match attribute {
    :signature => "Signature( {signature} )"
    :annotations(visibility, all) =>
      "{visibility.word}Annotations( {counted(all.map(annotation))} )"
    :type_annotations(visibility, all) => type_annotations(visibility, all)
    :unfamiliar => "Odd( {decoy} tag:Lcom/old/A; )"
  }
}

fn of_class(attribute: OfClass) -> Text {
  other = "text:Lcom/old/Other#;"
  match attribute {
    :common(it) => common(it)
    :source_file => "SourceFile( {other} )"
    :debug_text(has_mention) =>
      "SourceDebugExtension( tag:{if has_mention { "com/old/Debug" } else { "SMAP" }} )"
    :inner_classes(are_named) => {
      entries = are_named.map(it => "{decoy} {decoy} {optional(name, it)} {decoy}")
      "InnerClasses( {counted(entries)} )"
    }
    :record(components) => {
      entries = components.map(it => "{name} {descriptor} {counted(it.map(common))}")
      "Record( {counted(entries)} )"
    }
    :module(has_version, requires_versions) => {
      required = counted(requires_versions.map(it => "{decoy} {decoy} {optional(other, it)}"))
      exported = "1 package:?/p# {decoy} 1 {decoy}"
      "Module( {decoy} {decoy} {optional(other, has_version)} {required} {exported} 0 0 0 )"
    }
  }
}

fn of_method(attribute: OfMethod) -> Text {
  match attribute {
    :common(it) => common(it)
    :code(handlers, attributes) => {
      entries =
        handlers.map(is_typed => "{decoy} {decoy} {decoy} {optional("class:?/Thrown#", is_typed)}")
      "Code( {decoy} {decoy} 0 2 {decoy} {counted(entries)} {counted(attributes.map(of_code))} )"
    }
    :parameters(are_named) =>
      "MethodParameters( {counted_in_a_byte(are_named.map(it => "{optional(name, it)} {decoy}"))} )"
    :parameter_annotations(visibility, parameters) => {
      entries = parameters.map(all => counted(all.map(annotation)))
      "{visibility.word}ParameterAnnotations( {counted_in_a_byte(entries)} )"
    }
    :default_value(it) => "AnnotationDefault( {value(it)} )"
  }
}

fn of_code(attribute: OfCode) -> Text {
  match attribute {
    :stack_map => "StackMapTable( 1 hex:4007 {decoy} )"
    :variables(count) => "LocalVariableTable( {variables(count, descriptor)} )"
    :generic_variables(count) => "LocalVariableTypeTable( {variables(count, signature)} )"
    :type_annotations(visibility, all) => type_annotations(visibility, all)
  }
}

fn variables(count: Count, its_type: Str) -> Text {
  counted(List.filled(count, "{decoy} {decoy} {name} {its_type} {decoy}"))
}

fn type_annotations(visibility: Visibility, all: [(Target, Annotation)]) -> Text {
  entries = all.map(((target, it)) => "{target.words} hex:01 {decoy} {annotation(it)}")
  "{visibility.word}TypeAnnotations( {counted(entries)} )"
}

fn annotation(it: Annotation) -> Text {
  "{descriptor} {counted(it.values.map(each => "{name} {value(each)}"))}"
}

fn value(it: Value) -> Text {
  match it {
    :number(primitive) => "tag:{primitive.name.upper_ascii()} {decoy}"
    :string => "tag:s text:L!/String#;"
    :class => "tag:c {descriptor}"
    :enum => "tag:e {descriptor} {name}"
    :nested(inner) => "tag:@ {annotation(inner)}"
    :array(items) => "tag:[ {counted(items.map(value))}"
  }
}
