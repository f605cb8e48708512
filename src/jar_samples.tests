// Builds jars for tests, in each of the ways that other tools write them, and unpacks them.
import crc
import ./jar_reader

// Where an entry's checksum and sizes are, apart from the directory.
pub type Sizes = before | before_wide | after | after_unmarked | after_wide

pub data Sample {
  path: List<u8>,
  contents: List<u8> = [],
  is_deflated: Bool = false,
  sizes: Sizes = :before,
}

pub fn entry(path: [u8], contents: [u8] = []) -> Sample { Sample { path, contents } }

fn two(number: Int) -> [u8; 2] { u16(number).le_bytes() }
fn four(number: Int) -> [u8; 4] { u32(number).le_bytes() }
fn eight(number: Int) -> [u8; 8] { u64(number).le_bytes() }
fn mark(kind: u8) -> [u8; 4] { ['P', 'K', kind, kind + 1] }

// Deflated data is one block that isn't compressed.
fn Sample.packed(self) -> List<u8> {
  if not @is_deflated { return @contents }
  concat([[1], two(@contents.size), two(0xffff - @contents.size), @contents])
}

fn Sample.is_late(self) -> Bool { @sizes is not :before | :before_wide }

fn Sample.numbers(self) -> List<u8> {
  concat([
    crc.crc32(0, @contents).le_bytes(),
    if @sizes is :before_wide {
      List.filled(8, u8(0xff))
    } else {
      concat([four(@packed().size), four(@contents.size)])
    },
  ])
}

// An unknown field, and then any Zip64 field.
fn Sample.extra(self, start: [u8]) -> List<u8> {
  unknown = concat([two(0xcafe), two(1), "x"])
  if @sizes is not :before_wide { return unknown }
  concat([
    unknown,
    two(1),
    two(16 + start.size),
    eight(@contents.size),
    eight(@packed().size),
    start,
  ])
}

fn Sample.header(self, numbers: [u8], extra: [u8]) -> List<u8> {
  (flags, method) = (if @is_late() { 8 } else { 0 }, if @is_deflated { 8 } else { 0 })
  concat([two(20), two(flags), two(method), four(0), numbers, two(@path.size), two(extra.size)])
}

fn Sample.in_body(self) -> List<u8> {
  after: List<u8> = match @sizes {
    :before | :before_wide => []
    :after => concat([mark(7), @numbers()])
    :after_unmarked => @numbers()
    :after_wide => concat([mark(7), @numbers()[..4], eight(@packed().size), eight(@contents.size)])
  }

  numbers = if @is_late() { List.filled(12, u8(0)) } else { @numbers() }
  concat([mark(3), @header(numbers, @extra([])), @path, @extra([]), @packed(), after])
}

fn Sample.in_directory(self, start: Int) -> List<u8> {
  extra = @extra(eight(start))
  short_start = four(if @sizes is :before_wide { 0xffff_ffff } else { start })
  concat([
    mark(1),
    two(20),
    @header(@numbers(), extra),
    two(1),
    eight(0),
    short_start,
    @path,
    extra,
    "c",
  ])
}

pub fn jar_of(samples: [Sample], is_wide: Bool = false, comment: [u8] = []) -> List<u8> {
  var jar = List<u8>(), directory = List<u8>()
  for sample in samples {
    directory.extend(sample.in_directory(jar.size))
    jar.extend(sample.in_body())
  }

  (start, count) = (jar.size, samples.size)
  jar.extend(directory)
  var numbers = concat([two(count % 0x1_0000).repeat(2), four(directory.size), four(start)])
  if is_wide {
    wide_end = jar.size
    jar.extend(concat([[0x50, 0x4b, 6, 6], eight(44), two(45), two(45), eight(0)]))
    jar.extend(concat([eight(count), eight(count), eight(directory.size), eight(start)]))
    jar.extend(concat([mark(6), four(0), eight(wide_end), four(1)]))
    numbers.fill(0xff)
  }

  concat([jar, mark(5), four(0), numbers, two(comment.size), comment])
}

// A jar's files, in order of their paths.
pub fn unpack_all(jar: [u8]) -> List<(Text, List<u8>)> {
  jar_reader.list_files(jar).map(file => (Text(file.path), file.unpack(jar)))
}
