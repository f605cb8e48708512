const old_to_new: List<Move> = [Move { from: "old".bytes, to: "lib/v2".bytes }]

fn descriptor(text: Str) -> Text? {
  rename_descriptor(old_to_new, text).map(it => it.text.utf8_lossy())
}

fn signature(text: Str) -> Text? {
  rename_signature(old_to_new, text).map(it => it.text.utf8_lossy())
}

test descriptor {
  "()V"                  => "()V"
  "(I[[Lold/A;J)Lold/B;" => "(I[[Llib/v2/A;J)Llib/v2/B;"
  "LLold/A;"             => "LLold/A;"
  "La/Lold/A;"           => "La/Lold/A;"
  "(Lold/<)>;)V"         => "(Llib/v2/<)>;)V"
  "Lold/A"               => none
  "old/A"                => none
}

test signature {
  "<L:Lold/A;Lold:TL;>(TL;)V^Lold/E;" => "<L:Llib/v2/A;Lold:TL;>(TL;)V^Llib/v2/E;"
  "<T::Lold/I;:Lold/J;>Lold/A;"       => "<T::Llib/v2/I;:Llib/v2/J;>Llib/v2/A;"
  "Lold/A<*+Lold/B;>.Lold<-[I>.C;"    => "Llib/v2/A<*+Llib/v2/B;>.Lold<-[I>.C;"
  "Lold/A<Lold/B;"                    => none
  "Lold/A;>;"                         => none
  "<T>Lold/A;"                        => none
  "<A:T:Lold/B;>Lold/A;"              => none
  "*"                                 => none
}

test "type arguments may nest as deep as a constant can hold" {
  expect signature("Lold/A<".repeat(7000) + "*" + ">;".repeat(7000))
    == "Llib/v2/A<".repeat(7000) + "*" + ">;".repeat(7000)
}

// Each name comes with what it should become.
table Name   | before: Str | after: Str {
  moved      | "old/L"     | "lib/v2/L"
  below      | "old/old/T" | "lib/v2/old/T"
  longer     | "older/A"   | "older/A"
  prefixed   | "Lold/A"    | "Lold/A"
  inside     | "a/old/A"   | "a/old/A"
  no_package | "old"       | "old"
}

type Type =
  | variable
  | ints
  | array(Type)
  | class(Name, List<Argument>)
  | inner(Name, List<Argument>, List<Argument>)

type Argument = exactly(Type) | extends(Type) | super(Type) | wildcard

fn spell(java_type: Type, is_renamed: Bool) -> Text {
  match java_type {
    :variable => "TLold;"
    :ints => "[I"
    :array(item) => "[" + spell(item, is_renamed)
    :class(name, arguments) => "{spell_class(name, arguments, is_renamed)};"
    :inner(name, outer, inner) =>
      "{spell_class(name, outer, is_renamed)}.Lold{spell_arguments(inner, is_renamed)};"
  }
}

fn spell_class(name: Name, arguments: [Argument], is_renamed: Bool) -> Text {
  "L{if is_renamed { name.after } else { name.before }}{spell_arguments(arguments, is_renamed)}"
}

fn spell_arguments(arguments: [Argument], is_renamed: Bool) -> Text {
  if arguments.is_empty() { return "" }
  var spelled = "<"
  for argument in arguments {
    spelled.add(match argument {
      :exactly(bound) => spell(bound, is_renamed)
      :extends(bound) => "+" + spell(bound, is_renamed)
      :super(bound) => "-" + spell(bound, is_renamed)
      :wildcard => "*"
    })
  }

  spelled + ">"
}

fn spell_method(bounds: [Type], parameters: [Type], is_renamed: Bool) -> Text {
  declared = bounds.map(bound => "L:{spell(bound, is_renamed)}").join("")
  generics = if bounds.is_empty() { "" } else { "<{declared}>" }
  "{generics}({parameters.map(it => spell(it, is_renamed)).join("")})V"
}

test "a signature is what the renamed types spell" (bounds: List<Type>, parameters: List<Type>) {
  expect signature(spell_method(bounds, parameters, false))
    == spell_method(bounds, parameters, true)
}

test "a descriptor is what the renamed classes spell" (names: List<Name>) {
  expect descriptor("({names.map(name => "J[L{name.before};").join("")})V")
    == "({names.map(name => "J[L{name.after};").join("")})V"
}
