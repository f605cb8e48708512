// Reads a jar as the folder that it would unpack to.
import crc
import cursor { Cursor }
import system
import ./inflate
import ./jar_format as format { BadJar, Problem }
import ./layout

// What both of an entry's headers say.
data Header { flags: u16, method: u16, checksum: u32, packed_size: Size, size: Size }

const encrypted_flag: u16 = 1
const late_sizes_flag: u16 = 8

pub type Entry {
  pub readonly path: Text,
  header: Header,
  // Where its first header starts, and then where its data does.
  start: Size,
  data_start: Size,
}

pub fn is_jar(contents: [u8]) -> Bool { contents.starts_with("PK") }

// Returns the files in order of their paths, as a folder lists them.
pub fn list_files(jar: [u8]) -> List<Entry> {
  directory = find_directory(jar) else fail BadJar { problem: :damaged }
  var entries = read_entries(jar, directory) catch cursor.Error(_) {
    fail BadJar { problem: :damaged }
  }

  // Entries that shared their data could make a small jar take hours to unpack.
  var taken = 0, unpacked_size = 0
  for entry in entries.sorted_by(entry => entry.start) {
    if entry.start < taken { fail entry.fault(:damaged) }
    taken = entry.data_start + entry.header.packed_size
    unpacked_size += entry.header.size
    if unpacked_size > format.max_unpacked_bytes { fail BadJar { problem: :too_large } }
    if entry.is_folder() and not entry.unpack(jar).is_empty() { fail entry.fault(:damaged) }
  }

  entries.retain(entry => not entry.is_folder())
  entries.sorted_by(entry => entry.path[..])
}

// `jar` has to be the one that listed this entry.
pub fn Entry.unpack(self, jar: [u8]) -> List<u8> {
  claim if succeeds {
    result.size == @header.size and crc.crc32(0, result) == @header.checksum
  }

  packed = jar[@data_start..][..@header.packed_size]
  contents = if @header.method == format.stored {
    copy packed
  } else {
    inflate.inflate(packed, @header.size) catch failure {
      fail @fault(if failure is :wrong_size { :wrong_size } else { :damaged })
    }
  }

  if contents.size != @header.size { fail @fault(:wrong_size) }
  if crc.crc32(0, contents) != @header.checksum { fail @fault(:wrong_checksum) }
  contents
}

fn Entry.is_folder(self) -> Bool { @path.ends_with("/") }
fn Entry.fault(self, problem: Problem) -> BadJar { BadJar { problem, entry: @path } }

data Directory { count: Size, size: Size, start: Size }

const end_size = 22
const locator_size = 20

// The last record may be followed by a comment, which can hold anything.
fn find_directory(jar: [u8]) -> Directory? {
  for comment_size in 0..=min(0xffff, jar.size - end_size) {
    end = jar.size - comment_size - end_size
    if jar.le32(end) != format.end_mark or jar.load_le16(end + 20) != comment_size { continue }
    if (narrow_directory(jar, end) else wide_directory(jar, end)) is some(found) { return found }
  }

  none
}

fn narrow_directory(jar: [u8], end: Size) -> Directory? {
  directory = Directory {
    count: jar.load_le16(end + 10),
    size: jar.load_le32(end + 12),
    start: jar.load_le32(end + 16),
  }

  if directory.start + directory.size == end { directory } else { none }
}

fn wide_directory(jar: [u8], end: Size) -> Directory? {
  locator = end - locator_size
  if jar.le32(locator) != format.locator_mark { return none }
  wide_end = try wide_number(jar, locator + 8)
  if jar.le32(wide_end) != format.wide_end_mark { return none }

  // The record gives the size of the rest of itself.
  if wide_number(jar, wide_end + 4) != locator - wide_end - 12 { return none }
  directory = Directory {
    count: try wide_number(jar, wide_end + 32),
    size: try wide_number(jar, wide_end + 40),
    start: try wide_number(jar, wide_end + 48),
  }

  if directory.start + directory.size == wide_end { directory } else { none }
}

fn wide_number(bytes: [u8], at: Int) -> Size? { Size.of(try bytes.le_i64(at)) }

fn read_entries(jar: [u8], directory: Directory) -> List<Entry> {
  var input = cursor.new(jar[directory.start..][..directory.size]), entries = List<Entry>()
  while not input.is_at_end() { entries.push(read_entry(edit input, jar[..directory.start])) }

  // Tools without Zip64 keep just the low 16 bits of the count.
  if directory.count != entries.size and directory.count != entries.size % 0x1_0000 {
    fail BadJar { problem: :damaged }
  }

  entries
}

// Reads a record of the directory, and checks it against `body`, which is all that comes before.
fn read_entry(edit input: Cursor, body: [u8]) -> Entry {
  if input.le32() != format.directory_mark { fail BadJar { problem: :damaged } }
  _ = input.le16()  // What made it.
  var header = read_header(edit input)
  (name_size, extra_size, comment_size) = (input.le16(), input.le16(), input.le16())
  _ = input.bytes(8)  // Its disk and its attributes.
  var start: Size = input.le32()
  name = input.bytes(name_size)
  extra = input.bytes(extra_size)
  _ = input.bytes(comment_size)

  path = system.decode_file_name(name)
  data_start = {
    if not is_safe_path(name.strip_suffix("/") else name) { fail Problem.bad_path }
    var wide = wide_field(extra)
    header.widen(edit wide)
    start = widened(start, edit wide)
    check_supported(header)
    find_data(body, start, header, name)
  } catch e {
    fail BadJar {
      problem: match e {
        Problem(problem) => problem
        cursor.Error(_) => :damaged
      },
      entry: path,
    }
  }

  Entry { path, header, start, data_start }
}

fn read_header(edit input: Cursor) -> Header {
  _ = input.le16()  // The version that it needs.
  (flags, method) = (input.le16(), input.le16())
  _ = input.le32()  // Its time.
  Header { flags, method, checksum: input.le32(), packed_size: input.le32(), size: input.le32() }
}

fn is_safe_path(path: [u8]) -> Bool {
  layout.is_plain_path(path) and not path.has('\\') and not path.has(0)
}

fn check_supported(header: Header) {
  if header.flags & encrypted_flag != 0 { fail Problem.encrypted }
  if header.method != format.stored and header.method != format.deflated {
    fail Problem.unknown_method
  }
}

// Returns the numbers of the Zip64 field among a header's extra fields, if it has one.
fn wide_field(extra: [u8]) -> Cursor {
  var at = 0
  while extra.le16(at + 2) is some(size) {
    if extra.le16(at) == 1 { return cursor.new(extra[at + 4..].first_items(size)) }
    at += 4 + Int(size)
  }

  cursor.new(extra[..0])
}

fn widened(number: Size, edit wide: Cursor) -> Size {
  if number != format.see_wide_field { return number }
  wide_number(wide.bytes(8), 0) else fail Problem.damaged
}

fn Header.widen(edit self, edit wide: Cursor) {
  @size = widened(@size, edit wide)
  @packed_size = widened(@packed_size, edit wide)
}

// Returns where an entry's data starts. What's around that has to agree with the directory, or
// else a tool that reads from the front would unpack something else.
fn find_data(body: [u8], start: Size, listed: Header, name: [u8]) -> Size {
  var input = cursor.new(body)
  _ = input.bytes(start)
  if input.le32() != format.entry_mark { fail Problem.damaged }
  var header = read_header(edit input)
  (name_size, extra_size) = (input.le16(), input.le16())
  check_supported(header)
  if input.bytes(name_size) != name or header.method != listed.method { fail Problem.damaged }

  var wide = wide_field(input.bytes(extra_size))
  data_start = input.position()
  if listed.packed_size > input.remaining() { fail Problem.wrong_size }
  _ = input.bytes(listed.packed_size)

  if header.flags & late_sizes_flag != 0 {
    check_late_sizes(input.rest, listed)
  } else {
    header.widen(edit wide)
    if header.checksum != listed.checksum { fail Problem.wrong_checksum }
    if header.size != listed.size or header.packed_size != listed.packed_size {
      fail Problem.wrong_size
    }
  }

  data_start
}

// The record after the data may leave out its mark, and has sizes of either four or eight bytes.
fn check_late_sizes(record: [u8], listed: Header) {
  is_marked = record.le32(0) == format.late_sizes_mark and record.le32(4) == listed.checksum
  at = if is_marked { 4 } else { 0 }
  if record.le32(at) != listed.checksum { fail Problem.wrong_checksum }

  fits_narrow = record.le32(at + 4) is some(packed_size)
    and record.le32(at + 8) is some(size)
    and packed_size == listed.packed_size
    and size == listed.size
  fits_wide = wide_number(record, at + 4) == listed.packed_size
    and wide_number(record, at + 12) == listed.size
  if not fits_narrow and not fits_wide { fail Problem.wrong_size }
}
