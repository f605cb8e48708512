// Builds class files for tests, from words that spell out all that follows the constant pool:
//
//     12                 a number in two bytes
//     hex:2ab1, tag:e    bytes as they are
//     text:T             the number of the text constant T
//     class:T            the number of a Class constant that refers to T, and likewise
//                        string:, method_type:, module: and package:
//     member:NAME:TYPE   the number of a NameAndType constant
//     long:              the number of a Long constant
//     NAME( … )          an attribute
//
// As in javac's output, equal constants share one number.
import codec
import ./modified_utf8

type Assembler { pool: List<u8> = [], count: Int = 1, numbers: Map<List<u8>, u16> = Map() }

fn Assembler.constant(edit self, encoded: [u8]) -> [u8; 2] {
  if not @numbers.has(encoded) {
    @numbers[encoded] = u16(@count)
    @pool.extend(encoded)
    @count += if encoded[0] == 5 { 2 } else { 1 }
  }

  (@numbers.get(encoded) else panic("it was just added")).be_bytes()
}

fn Assembler.text(edit self, text: Str) -> [u8; 2] {
  encoded = modified_utf8.from_utf8(text)
  @constant(concat([[1], u16(encoded.size).be_bytes(), encoded]))
}

fn Assembler.pointer(edit self, tag: u8, texts: [Str]) -> [u8; 2] {
  var encoded: List<u8> = [tag]
  for text in texts { encoded.extend(@text(text)) }
  @constant(encoded)
}

fn Assembler.word(edit self, word: Str) -> List<u8> {
  (kind, some(value)) =
    word.cut(':') else return u16(word.to_int() else panic("not a number")).be_bytes()

  match kind {
    "hex" => codec.from_hex(value) else panic("not hex")
    "tag" => value.bytes
    "text" => @text(value)
    "long" => @constant([5, 0, 0, 0, 0, 0, 0, 0, 1])
    "class" => @pointer(7, [value])
    "string" => @pointer(8, [value])
    "member" => @pointer(12, value.split(':').list())
    "method_type" => @pointer(16, [value])
    "module" => @pointer(19, [value])
    "package" => @pointer(20, [value])
    else => panic("unknown word")
  }
}

pub fn assemble(source: Text) -> List<u8> {
  var assembler = Assembler {}, body = List<u8>(), open_attributes = List<Int>()
  for word in source.words() {
    if word == ")" {
      start = open_attributes.pop() else panic("no attribute is open")
      for at, byte in u32(body.size - start).be_bytes() { body[start - 4 + at] = byte }
    } else if word.strip_suffix("(") is some(name) {
      body.extend(assembler.text(name))
      body.grow_by(4, 0)
      open_attributes.push(body.size)
    } else {
      body.extend(assembler.word(word))
    }
  }

  header: [u8; 8] = [0xca, 0xfe, 0xba, 0xbe, 0, 0, 0, 61]
  concat([header, u16(assembler.count).be_bytes(), assembler.pool, body])
}

// Each of `fields`, `methods` and `attributes` starts with its count.
pub fn class(
  name: Text,
  fields: Text = "0",
  methods: Text = "0",
  attributes: Text = "0",
) -> List<u8> {
  assemble("33 class:{name} 0 0 {fields} {methods} {attributes}")
}

// A class whose pool has the constants that `words` name, and whose body doesn't use their texts.
pub fn class_with_constants(name: Text, words: Text) -> List<u8> {
  assemble("33 class:{name} 0 {words.words().count()} {words} 0 0 0")
}
