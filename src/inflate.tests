import codec

// The samples in hex are zlib's output.
fn inflate_hex(hex: Str, size: Size) -> List<u8> {
  inflate(codec.from_hex(hex) else panic("that isn't hex"), size)
}

expect inflate_hex("0300", 0) == "".bytes
expect inflate_hex("010300fcff616263", 3) == "abc".bytes
expect inflate_hex("4b4c4a4e842100", 12) == "abcabcabcabc".bytes
expect inflate_hex("4b4c1c05a360140c770000", 1000) == "a".repeat(1000).bytes

test "a block may have codes of its own" {
  packed = "158dd115002108c356e90896ab28fb2f76f1ab0f1ac292158ddcaaadaf955147d7f25a7291092dc480c0d4"
    + "26efe8abc0730d979037da35daa7d5704d1ee6c3fed20fdcf4f372e885c146e5e77421f7f7bee4bddbe51f"
  squares = List.filled_by(40, number => "{number * number}").join(" ")
  expect inflate_hex(packed, squares.size) == squares.bytes
}

test "a run may reach back into an earlier block" {
  expect inflate_hex("4a4c4a4e494d03000000ffff4b049300", 12) == "abcdefabcdef".bytes
}

test "any other size is refused, and so is a byte after the end" {
  for (hex, size) in [("010300fcff616263", 3), ("4b4c4a4e842100", 12)] {
    for wrong in 0..20 {
      if wrong != size { expect inflate_hex(hex, wrong) fails Failure.wrong_size }
    }

    expect inflate_hex("{hex}00", size) fails Failure.wrong_size
  }
}

test "a stream that's cut short is refused" {
  hex = "4a4c4a4e494d03000000ffff4b049300"
  for end in 0..hex.size by 2 { expect inflate_hex(hex[..end], 12) fails Failure.malformed }
}

// A fourth kind of block, a stored size whose check is wrong, and a run from before the start.
expect inflate_hex("07", 0) fails Failure.malformed
expect inflate_hex("010300fdff616263", 3) fails Failure.malformed
expect inflate_hex("030200", 3) fails Failure.malformed

// The first length or distance of each symbol, as the standard lists them, and then the limit.
const first_lengths = [
  3, 4, 5, 6, 7, 8, 9, 10, 11, 13, 15, 17, 19, 23, 27, 31, 35, 43, 51, 59, 67, 83, 99, 115, 131,
  163, 195, 227, 258, 259,
]

const first_distances = [
  1, 2, 3, 4, 5, 7, 9, 13, 17, 25, 33, 49, 65, 97, 129, 193, 257, 385, 513, 769, 1025, 1537, 2049,
  3073, 4097, 6145, 8193, 12289, 16385, 24577, 32769,
]

fn put_word(edit writer: low_bits.Writer, word: Int, bits: Int) {
  for bit in reverse 0..bits { writer.put((word >> bit) & 1, 1) }
}

fn put_offset(edit writer: low_bits.Writer, firsts: [Int], index: Int, value: Int) {
  bits = Int(u32(firsts[index + 1] - firsts[index] - 1).bit_width())
  writer.put(value - firsts[index], bits)
}

// A stored block, and then a block in the fixed codes that has one run.
fn with_run(stored: [u8], length: Int, distance: Int) -> List<u8> {
  size = u16(stored.size)
  var writer = low_bits.Writer.append_to(concat([[0], size.le_bytes(), (~size).le_bytes(), stored]))
  writer.put(0b011, 3)

  index = first_lengths.count(first => first <= length) - 1
  if index < 23 {
    put_word(edit writer, index + 1, 7)
  } else {
    put_word(edit writer, 0xc0 + index - 23, 8)
  }

  put_offset(edit writer, first_lengths, index, length)
  distance_index = first_distances.count(first => first <= distance) - 1
  put_word(edit writer, distance_index, 5)
  put_offset(edit writer, first_distances, distance_index, distance)
  put_word(edit writer, 0, 7)
  writer.finish()
}

test "a run may have any length" {
  for length in 3..=258 {
    expect inflate(with_run("ab", length, 2), 2 + length) == "ab".repeat(130).bytes[..2 + length]
  }
}

test "a run may start at either end of each range of distances" {
  stored = List.filled_by(32_768, at => u8(at * at / 7 % 251))
  for index in 0..30 {
    for distance in [first_distances[index], first_distances[index + 1] - 1] {
      output = inflate(with_run(stored, 9, distance), stored.size + 9)
      expect output[stored.size..] == output[stored.size - distance..][..9]
    }
  }
}
