// Decompresses DEFLATE (RFC 1951), which is how a jar's entries are compressed.
import cursor/low_bits { Reader }

pub type Failure = malformed | wrong_size

// Returns the `size` bytes that `packed` stands for. It has to hold one stream and nothing else.
pub fn inflate(packed: [u8], size: Size) -> List<u8> {
  claim if succeeds { result.size == size }

  var input = low_bits.reader(packed), output = List<u8>()
  loop {
    is_last = read_bits(edit input, 1) == 1
    match read_bits(edit input, 2) {
      0 => copy_stored(edit input, edit output, size)
      1 => expand(edit input, fixed_codes, edit output, size)
      2 => {
        codes = read_codes(edit input)
        expand(edit input, codes, edit output, size)
      }
      else => fail Failure.malformed
    }

    if is_last { break }
  }

  if output.size != size or input.remaining() >= 8 { fail Failure.wrong_size }
  output
}

fn read_bits(edit input: Reader, count: Int) -> Int {
  require 0 <= count <= 16

  input.unsigned(count) catch _ { fail Failure.malformed }
}

fn copy_stored(edit input: Reader, edit output: List<u8>, max_size: Size) {
  _ = input.align()
  size = read_bits(edit input, 16)
  if read_bits(edit input, 16) != 0xffff - size { fail Failure.malformed }
  if size > max_size - output.size { fail Failure.wrong_size }

  input.skip(8 * size) catch _ { fail Failure.malformed }
  output.extend(input.bytes_read().last_items(size))
}

const end_of_block = 256

// Reads a block's symbols, each of which is a byte or the length of a run to repeat.
fn expand(edit input: Reader, codes: Codes, edit output: List<u8>, max_size: Size) {
  loop {
    symbol = codes.literals.read(edit input)
    if symbol == end_of_block { return }
    if symbol < end_of_block {
      if output.size >= max_size { fail Failure.wrong_size }
      output.push(u8(symbol))
      continue
    }

    length = read_length(edit input, symbol - end_of_block - 1)
    distance = read_distance(edit input, codes.distances)
    if distance > output.size { fail Failure.malformed }
    if length > max_size - output.size { fail Failure.wrong_size }
    for _ in 0..length { output.push(output[output.size - distance]) }
  }
}

// This and the next function work out the tables in section 3.2.5.
fn read_length(edit input: Reader, index: Int) -> Int {
  if index < 8 { return 3 + index }
  if index == 28 { return 258 }
  if index > 28 { fail Failure.malformed }

  extra_bits = index / 4 - 1
  3 + ((4 + index % 4) << extra_bits) + read_bits(edit input, extra_bits)
}

fn read_distance(edit input: Reader, code: Code) -> Int {
  index = code.read(edit input)
  if index < 4 { return 1 + index }
  if index > 29 { fail Failure.malformed }

  extra_bits = index / 2 - 1
  1 + ((2 + index % 2) << extra_bits) + read_bits(edit input, extra_bits)
}

const max_code_bits = 15

// A Huffman code. Shorter words come first, and those of one length are consecutive numbers.
type Code {
  // How many words there are of each length.
  counts: [Int; max_code_bits + 1],
  // The symbols, in the order of their words.
  symbols: List<u16>,
}

// `lengths` has the length of each symbol's word, or 0 if it has none.
fn Code.new(lengths: [u8]) -> Code {
  var counts = [0; max_code_bits + 1], symbols = List<u16>()
  for bits in 1..=max_code_bits {
    for symbol, length in lengths {
      if length != bits { continue }
      counts[bits] += 1
      symbols.push(u16(symbol))
    }
  }

  Code { counts, symbols }
}

fn Code.read(self, edit input: Reader) -> Int {
  ahead = input.peek()

  // `rank` is how far the bits so far are past the first word of their length.
  var rank = 0, shorter = 0
  for bits in 1..=max_code_bits {
    rank = 2 * rank + Int((ahead >> (bits - 1)) & 1)
    if rank < @counts[bits] {
      input.skip(bits) catch _ { fail Failure.malformed }
      return @symbols[shorter + rank]
    }

    rank -= @counts[bits]
    shorter += @counts[bits]
  }

  fail Failure.malformed
}

data Codes { literals: Code, distances: Code }

table fixed_length(symbol: Int) -> u8 {
  144..=255 => 9
  256..=279 => 7
  else      => 8
}

const fixed_codes = Codes {
  literals: Code(List.filled_by(288, fixed_length)),
  distances: Code(List.filled(32, u8(5))),
}

const header_order = [16, 17, 18, 0, 8, 7, 9, 6, 10, 5, 11, 4, 12, 3, 13, 2, 14, 1, 15]

// Reads a block's own codes, whose lengths are written in a third code (section 3.2.7).
fn read_codes(edit input: Reader) -> Codes {
  literal_count = 257 + read_bits(edit input, 5)
  total = literal_count + 1 + read_bits(edit input, 5)
  header_count = 4 + read_bits(edit input, 4)

  var header = [u8(0); 19]
  for symbol in header_order[..header_count] { header[symbol] = u8(read_bits(edit input, 3)) }
  length_code = Code(header)

  var lengths = List<u8>()
  while lengths.size < total {
    match length_code.read(edit input) {
      16 => {
        previous = lengths.last() else fail Failure.malformed
        lengths.grow_by(3 + read_bits(edit input, 2), previous)
      }
      17 => lengths.grow_by(3 + read_bits(edit input, 3), 0)
      18 => lengths.grow_by(11 + read_bits(edit input, 7), 0)
      length => lengths.push(u8(length))
    }
  }

  if lengths.size > total { fail Failure.malformed }
  Codes { literals: Code(lengths[..literal_count]), distances: Code(lengths[literal_count..]) }
}
