// What reading and writing a jar share. A jar is a zip file: each entry has a header before its
// data, and another in the directory at the end (PKWARE's APPNOTE, section 4.3).

pub const entry_mark: u32 = 0x0403_4b50
pub const late_sizes_mark: u32 = 0x0807_4b50
pub const directory_mark: u32 = 0x0201_4b50
pub const end_mark: u32 = 0x0605_4b50

// Zip64 adds these two records before the end, for numbers that don't fit there.
pub const wide_end_mark: u32 = 0x0606_4b50
pub const locator_mark: u32 = 0x0706_4b50

// A size or an offset with this value is really in a Zip64 field.
pub const see_wide_field: u32 = 0xffff_ffff

pub const stored: u16 = 0
pub const deflated: u16 = 8

pub const max_unpacked_bytes = 1 << 31

pub const manifest_path = "META-INF/MANIFEST.MF"

pub table Problem | message: Str {
  damaged         | "it's damaged"
  encrypted       | "it's encrypted"
  unknown_method  | "it's neither stored nor deflated"
  wrong_checksum  | "its checksum is wrong"
  wrong_size      | "its size is wrong"
  bad_path        | "its path is absolute, or has a backslash, a zero byte, or an empty, . or .. part"
  too_large       | "it's over 2 GB unpacked"
  path_unfit      | "a path in a jar can't have a zero byte, or be over 65,535 bytes"
  path_not_utf8   | "a path in a jar has to be valid UTF-8"
  headers_unfit   | "with its paths and headers, it would be 4 GB or more"
}

// Why a jar is refused. `entry` is the path of the entry at fault, if one is.
pub data BadJar { problem: Problem, entry: Text? = none }
