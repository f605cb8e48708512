// Packs files as a jar, without compressing them. Its bytes depend only on what was added.
import crc
import system
import ./jar_format as format { BadJar }
import ./layout

// `path` has the very bytes that go in the jar, without the escapes of system.decode_file_name.
data File { path: Text, contents: List<u8> }

pub type Writer { files: List<File> = [], unpacked_size: Size = 0 }
  claim @unpacked_size == @files.sum(file => file.contents.size)
  claim @unpacked_size <= format.max_unpacked_bytes

pub fn Writer.new() -> Writer { Writer {} }

pub fn Writer.add(edit self, path: Str, take contents: List<u8>) {
  name = system.raw_name_bytes(path).into_text()
    else fail BadJar { problem: :path_not_utf8, entry: path }
  if contents.size > format.max_unpacked_bytes - @unpacked_size {
    fail BadJar { problem: :too_large }
  }

  @unpacked_size += contents.size
  @files.push(File { path: name, contents })
}

pub fn Writer.finish(take self) -> List<u8> {
  // A reader that starts at the front only looks for the manifest there.
  var files = take @files
  files.sort_by(file => file.path != format.manifest_path)

  var archive = Archive {}, folders = Set<Text>()
  for file in take files {
    for folder in layout.folders_above(file.path).reversed() {
      if folders.add(folder) { archive.add("{folder}/", []) }
    }

    archive.add(file.path, file.contents)
  }

  archive.finish()
}

// The two parts of a jar, which both grow with each entry.
type Archive { body: List<u8> = [], directory: List<u8> = [], count: Size = 0 }

const plain_version: u16 = 10
const wide_version: u16 = 45
const made_on_unix: u16 = 0x0300 | wide_version
const utf8_flag: u16 = 0x0800

// Midnight on 1 February 1980, which is within the format's range in every time zone.
const fixed_time: u32 = 0x0041_0000

// Unix's modes, and MS-DOS's flag for a folder.
const file_attributes: u32 = 0o100644 << 16
const folder_attributes: u32 = (0o040755 << 16) | 0x10

fn Archive.add(edit self, path: Str, contents: [u8]) {
  name = path.bytes
  if name.size > 0xffff or name.has(0) {
    fail BadJar { problem: :path_unfit, entry: system.decode_file_name(name) }
  }

  header = shared_header(name, contents)
  @directory.put_le32(format.directory_mark)
  @directory.put_le16(made_on_unix)
  @directory.extend(header)
  @directory.grow_by(6, 0)  // No comment, the first disk, and no internal attributes.
  @directory.put_le32(if path.ends_with("/") { folder_attributes } else { file_attributes })
  @directory.put_le32(narrowed(@body.size))
  @directory.extend(name)

  @body.put_le32(format.entry_mark)
  @body.extend(header)
  @body.extend(name)
  @body.extend(contents)
  @count += 1
}

// The fields that are in both of an entry's headers.
fn shared_header(name: [u8], contents: [u8]) -> List<u8> {
  // Java can't open a jar that has any other name in it.
  proved require name.utf8() is not none

  var header = List<u8>()
  header.put_le16(plain_version)
  header.put_le16(utf8_flag)
  header.put_le16(format.stored)
  header.put_le32(fixed_time)
  header.put_le32(crc.crc32(0, contents))
  for _ in 0..2 { header.put_le32(u32(contents.size)) }
  header.put_le16(u16(name.size))
  header.put_le16(0)  // No extra fields.
  header
}

fn Archive.finish(take self) -> List<u8> {
  Archive { body, directory, count } = take self
  var jar = body
  start = narrowed(jar.size)
  jar.extend(directory)
  end = narrowed(jar.size)

  if count >= 0xffff {
    jar.put_le32(format.wide_end_mark)
    jar.put_le64(44)  // The size of the rest of this record.
    jar.put_le16(made_on_unix)
    jar.put_le16(wide_version)
    jar.grow_by(8, 0)  // It's all on the first disk.
    for number in [count, count, directory.size, start] { jar.put_le_i64(number) }

    jar.put_le32(format.locator_mark)
    jar.put_le32(0)
    jar.put_le64(end)
    jar.put_le32(1)  // The number of disks.
  }

  jar.put_le32(format.end_mark)
  jar.grow_by(4, 0)
  for _ in 0..2 { jar.put_le16(u16(min(count, 0xffff))) }
  jar.put_le32(end - start)
  jar.put_le32(start)
  jar.put_le16(0)  // No comment.
  jar
}

fn narrowed(offset: Size) -> u32 {
  if offset >= format.see_wide_field { fail BadJar { problem: :headers_unfit } }
  u32(offset)
}
