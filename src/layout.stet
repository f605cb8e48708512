// Where each file goes in the output folder. A path is relative to its input or to the output.
import system
import ./modified_utf8

pub data ClassLocation {
  // The folder that the class's packages start in: "", or one such as "WEB-INF/classes/".
  root: Text,
  path: Text,
}

// A class loader finds a class by its name, so that decides the path, whatever the file was called.
pub fn locate_class(path: Str, old_name: [u8], new_name: [u8]) -> ClassLocation {
  root = if path.strip_suffix("/{as_path(old_name)}.class") is some(above) {
    "{above}/"
  } else {
    ""
  }

  ClassLocation { root, path: "{root}{as_path(new_name)}.class" }
}

fn as_path(name: [u8]) -> Text { system.decode_file_name(modified_utf8.to_utf8(name)) }

expect locate_class("a/B.class", "a/B", "c/B") == ClassLocation { root: "", path: "c/B.class" }
expect locate_class("B.class", "a/B", "c/B") == ClassLocation { root: "", path: "c/B.class" }
expect locate_class("xa/B.class", "a/B", "c/B") == ClassLocation { root: "", path: "c/B.class" }

expect locate_class("9/a/B.class", "a/B", "c/B")
  == ClassLocation { root: "9/", path: "9/c/B.class" }

expect locate_class("B.class", "a/B", modified_utf8.from_utf8("𐐀/B")).path == "𐐀/B.class"
