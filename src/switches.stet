// A switch on strings holds their hashes in its instructions, which never change (JVMS 6.5).
// Instructions aren't decoded, so other bytes may be taken for a switch, but none is missed.

const tableswitch: u8 = 0xaa

// A method has at most 65,535 bytes of code, and each of a table's entries takes four.
const max_table_entries = 65_535 / 4

// Returns those of `hashes` that a switch somewhere in `bytes` may test for.
pub fn tested_hashes(bytes: [u8], hashes: Set<u32>) -> Set<u32> {
  var tested = Set<u32>()
  if hashes.is_empty() { return tested }

  for at, byte in bytes {
    // A lookupswitch holds each of its keys.
    if bytes.be32(at) is some(key) and hashes.has(key) { tested.add(key) }

    if byte != tableswitch { continue }
    for padding in 0..4 {
      (low, count) = table_keys(bytes, at + 1 + padding) else continue
      for entry in 0..count {
        if hashes.has(low +% entry) { tested.add(low +% entry) }
      }
    }
  }

  tested
}

// A tableswitch holds a default jump, and then only its lowest and highest keys. This returns the
// lowest and how many there are. Keys are signed, so as u32s they may wrap around.
fn table_keys(bytes: [u8], operands: Int) -> (u32, u32)? {
  low = try bytes.be32(operands + 4)
  high = try bytes.be32(operands + 8)
  if high -% low < max_table_entries { (low, high -% low + 1) } else { none }
}

test "a table's keys may run from negative to positive" {
  minus_two_to_one = [tableswitch, 0, 0, 0, 1, 0xff, 0xff, 0xff, 0xfe, 0, 0, 0, 1]
  hashes = Set.of<u32>([0xffff_fffd, 0xffff_ffff, 0, 2])
  expect tested_hashes(minus_two_to_one, hashes) == Set.of<u32>([0xffff_ffff, 0])
}
