// Class files hold text in "modified UTF-8" (JVMS 4.4.7). It differs from UTF-8 in two ways: NUL
// takes two bytes, and a character above U+FFFF is written as two surrogates of three bytes each.
// Both conversions pass any other bytes through, valid or not.

const encoded_nul: [u8; 2] = [0xc0, 0x80]
const first_supplementary = 0x10000
const high_surrogates = 0xd800
const low_surrogates = 0xdc00

pub fn from_utf8(text: [u8]) -> List<u8> {
  var encoded = List<u8>(), at = 0
  while at < text.size {
    if text[at] == 0 {
      encoded.extend(encoded_nul)
      at += 1
    } else if text[at] >= 0xf0 and text.decode_char(at) is some((char, 4)) {
      bits = Int(char) - first_supplementary
      encoded.extend(surrogate_bytes(high_surrogates + (bits >> 10)))
      encoded.extend(surrogate_bytes(low_surrogates + (bits & 0x3ff)))
      at += 4
    } else {
      encoded.push(text[at])
      at += 1
    }
  }

  encoded
}

pub fn to_utf8(encoded: [u8]) -> List<u8> {
  var text = List<u8>(), at = 0
  while at < encoded.size {
    if encoded[at..].starts_with(encoded_nul) {
      text.push(0)
      at += 2
    } else if surrogate_pair(encoded[at..]) is some(char) {
      text.extend("{char}")
      at += 6
    } else {
      text.push(encoded[at])
      at += 1
    }
  }

  text
}

// Returns what Java's String.hashCode does for this text.
pub fn java_hash(encoded: [u8]) -> u32 {
  var hash: u32 = 0, unit: u32 = 0
  for byte in encoded {
    if byte is 0x80..=0xbf {
      unit = (unit <<% 6) | u32(byte & 0x3f)
    } else {
      hash = hash *% 31 +% unit
      unit = if byte < 0x80 { byte } else { byte & 0x1f }
    }
  }

  hash *% 31 +% unit
}

fn surrogate_bytes(surrogate: Int) -> [u8; 3] {
  [0xed, 0x80 | u8((surrogate >> 6) & 0x3f), 0x80 | u8(surrogate & 0x3f)]
}

// Returns the character that the first six bytes stand for, if they're a pair of surrogates.
fn surrogate_pair(encoded: [u8]) -> Char? {
  if encoded is not [0xed, 0xa0..=0xaf, 0x80..=0xbf, 0xed, 0xb0..=0xbf, 0x80..=0xbf, ..] {
    return none
  }

  high = (u32(encoded[1] & 0xf) << 6) | u32(encoded[2] & 0x3f)
  low = (u32(encoded[4] & 0xf) << 6) | u32(encoded[5] & 0x3f)
  Char.of(first_supplementary + ((high << 10) | low))
}

expect from_utf8("café") == "café".bytes
expect from_utf8([0]) == [0xc0, 0x80]
expect from_utf8("𐐀") == [0xed, 0xa0, 0x81, 0xed, 0xb0, 0x80]
expect to_utf8([0xed, 0xa0, 0x81, 'a']) == [0xed, 0xa0, 0x81, 'a']
expect java_hash("hello") == 99_162_322
expect java_hash(from_utf8("é€𐐀")) == ((0xe9 * 31 + 0x20ac) * 31 + 0xd801) * 31 + 0xdc00

test "any text survives the trip there and back" (text: Text) {
  expect to_utf8(from_utf8(text)) == text.bytes
  expect from_utf8(text).all(byte => 0 < byte < 0xf0)
}
