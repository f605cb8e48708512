fn pool_of(texts: [Str]) -> List<Constant> {
  var constants: List<Constant> = [:gap]
  for text in texts { constants.push(:text(text.bytes)) }
  constants
}

fn place_texts(texts: [Str], wanted: [(u16, Role, Str)]) -> Placement {
  var by_use = Map<Use, List<u8>>()
  for (number, role, text) in wanted { by_use[Use { number, role }] = text.bytes }
  place(pool_of(texts), by_use)
}

test "a constant whose uses agree is rewritten in place, and an unused one is left alone" {
  placed = place_texts(["a", "unused"], [(1, :descriptor, "b"), (1, :signature, "b")])
  expect placed.constants == pool_of(["b", "unused"])
  expect placed.numbers.values() == [1, 1]
}

test "the use that wants the old text keeps the number, even if it comes last" {
  placed = place_texts(["a"], [(1, :descriptor, "b"), (1, :signature, "b"), (1, :literal, "a")])
  expect placed.constants == pool_of(["a", "b"])
  expect placed.numbers.values() == [2, 2, 1]
}

test "uses that want different new texts get a constant each" {
  placed = place_texts(["a"], [(1, :class_name, "b"), (1, :package_name, "c")])
  expect placed.constants == pool_of(["b", "c"])
  expect placed.numbers.values() == [1, 2]
}

test "the last number can be used, and none after it" {
  split: List<(u16, Role, Str)> = [(1, :literal, "a"), (1, :class_name, "b")]
  expect place_texts(List.filled(65_533, "a"[..]), split).numbers.values() == [1, 65_534]
  expect place_texts(List.filled(65_534, "a"[..]), split) fails Overflow.too_many_constants
  expect place_texts(List.filled(65_534, "a"[..]), split[1..]) succeeds
}

test "a text can fill a constant, and no more" {
  expect place_texts(["a"], [(1, :class_name, "b".repeat(65_535))]) succeeds
  expect place_texts(["a"], [(1, :class_name, "b".repeat(65_536))]) fails Overflow.text_too_long
}
