// Renames classes where a text file names them, as a service file or a manifest does.
import ./packages { Utf8Renamer }

pub const line_ends = ascii_set("\r\n")

// What Java trims from around a name.
const white_space = ascii_set_where(byte => byte <= ' ')

// A text as it's built up.
pub data Edited {
  text: List<u8> = [],
  // The same without its class names, which is what's left to search for mentions.
  rest: List<u8> = [],
}

pub fn Edited.keep(edit self, bytes: [u8]) {
  @text.extend(bytes)
  @rest.extend(bytes)
}

// Adds a class's name, which may have white space around it.
pub fn Edited.add_spaced_name(edit self, renamer: Utf8Renamer, spaced: [u8]) {
  start = spaced.skip(0, white_space)
  name = spaced[start..].trim_end_chars(white_space)
  @keep(spaced[..start])
  @add_name(renamer, name)
  @keep(spaced[start + name.size..])
}

pub fn Edited.add_name(edit self, renamer: Utf8Renamer, name: [u8]) {
  renamed = renamer.rename_dotted(name)
  @text.extend(renamed)

  // Text such as factory=com.old.A isn't really a name, so what renaming missed is still searched.
  if name.find_where(byte => not can_be_in_name(byte)) is some(stray) {
    @rest.extend(if renamed == name { name } else { name[stray..] })
  }
}

// Returns none if `spaced` is blank, or can't be a class's name.
pub fn name_in(spaced: [u8]) -> [u8]? {
  name = spaced.trim_chars(white_space)
  if not name.is_empty() and name.all(can_be_in_name) { name } else { none }
}

fn can_be_in_name(byte: u8) -> Bool { packages.is_package_byte(byte) or byte is '.' | '/' }
