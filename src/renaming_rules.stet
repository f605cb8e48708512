// What renaming a class has to do, and what it has to report. `renamer.rename` claims these.
import ./attributes { Unread }
import ./body_format
import ./class_file { ClassFile }
import ./class_rules
import ./descriptors
import ./findings { Finding }
import ./format
import ./mention_rules
import ./packages { Move }
import ./reader { Role }
import ./renamer { Settings }
import ./signature_grammar

// What a text has to become, for each way that it can be used.
pub spec fn is_new_text(text: [u8], role: Role, settings: Settings, renamed: [u8]) -> Bool {
  opaque
  moves = settings.moves
  match role {
    :class_name if text.first() != '[' => renamed == packages.new_name(moves, text)
    :package_name => packages.is_new_package(moves, text, renamed)
    :class_name | :descriptor =>
      renamed == (descriptors.new_descriptor(moves, text) catch _ { text })
    :signature => renamed == descriptors.new_signature(moves, text)
      or (renamed == text and not signature_grammar.is_signature(text))
    :literal if settings.renames_strings =>
      mention_rules.differs_in_whole_names(moves, text, renamed)
    :literal | :simple_name | :other_text => renamed == text
  }
}

// The place `at` refers to a text in `before`, and to what that has to become in `after`.
pub spec fn is_renamed_at(
  before: [u8],
  after: [u8],
  at: Int,
  role: Role,
  settings: Settings,
) -> Bool {
  format.text_for(before, at) is some(text)
    and format.text_for(after, class_rules.new_offset(before, after, at)) is some(renamed)
    and is_new_text(text, role, settings, renamed)
}

// Each constant that refers to a text refers to what that has to become. This doesn't depend on
// what the reader found.
pub spec fn renames_constants(before: [u8], after: [u8], settings: Settings) -> Bool {
  every number in 0..format.constant_count(before) {
    renames_constant(before, after, number, settings)
  }
}

pub spec fn renames_constant(before: [u8], after: [u8], number: Int, settings: Settings) -> Bool {
  every offset in 1..4 {
    if format.role_in_constant(format.tag(before, number), offset) is some(role) {
      format.text_for(before, format.constant_start(before, number) + offset) is some(text)
        and format.text_for(after, format.constant_start(after, number) + offset) is some(renamed)
        and is_new_text(text, role, settings, renamed)
    }
  }
}

// Each name and type after the pool is renamed too, and instructions, exception handlers, stack
// maps and unfamiliar attributes are the same byte for byte.
pub spec fn renames_body(before: [u8], after: [u8], settings: Settings) -> Bool {
  every part in body_format.parts(before) {
    match part {
      :text(at, role) => is_renamed_at(before, after, at, role, settings)
      :fixed(start, end) => class_rules.keeps_bytes(before, after, start, end)
      :unfamiliar(_) => true
    }
  }
}

// The packages that a text names, or names classes in. A string names none, and nor does a type
// that's left as it is because it can't be parsed.
pub spec fn packages_in(text: [u8], role: Role, moves: [Move]) -> [[u8]] {
  opaque
  match role {
    :class_name if text.first() != '[' => [packages.package_of(text)]
    :package_name => [text]
    :class_name | :descriptor if descriptors.new_descriptor(moves, text) succeeds =>
      descriptors.packages_in_descriptor(text)
    :signature if descriptors.rename_signature(moves, text) is not none =>
      descriptors.packages_in_signature(text)
    else => []
  }
}

pub spec fn names_package(file: ClassFile, package: [u8], moves: [Move]) -> Bool {
  any reference in file.references {
    file.constants.get(reference.number) is some(:text(text))
      and packages_in(text, reference.role, moves).has(package)
  }
}

// Two different packages that `file` names are both called `new_package` afterward.
pub spec fn has_collision(file: ClassFile, new_package: [u8], moves: [Move]) -> Bool {
  any one: [u8], other: [u8] {
    one != other
      and names_package(file, one, moves)
      and names_package(file, other, moves)
      and packages.becomes(moves, one, new_package)
      and packages.becomes(moves, other, new_package)
  }
}

// A use of `text` became `renamed`, in the constant `number`. If it may still mention an old name,
// or it's a string that changed, `found` says so. A member's name is never reported.
pub spec fn is_accounted_for(
  text: [u8],
  role: Role,
  settings: Settings,
  renamed: [u8],
  number: Int,
  found: [Finding],
) -> Bool {
  (needs_no_report(text, role, settings, renamed) or lists_constant(found, number))
    and lists_change(found, role, number, text, renamed)
}

pub spec fn lists_change(
  found: [Finding],
  role: Role,
  number: Int,
  text: [u8],
  renamed: [u8],
) -> Bool {
  role is not :literal or renamed == text or any finding in found {
    finding is :changed_string(changed, before, after)
      and changed == number
      and before == text
      and after == renamed
  }
}

pub spec fn needs_no_report(text: [u8], role: Role, settings: Settings, renamed: [u8]) -> Bool {
  opaque
  moves = settings.moves
  not mention_rules.has_old_name_in_any_spelling(moves, text) or match role {
    :simple_name => true
    :class_name if text.first() != '[' => is_plain_name(text)
    :package_name => is_plain_name(text)
    :class_name | :descriptor =>
      descriptors.new_descriptor(moves, text) succeeds and not text.has('.')
    :signature => renamed == descriptors.new_signature(moves, text)
    :literal => settings.renames_strings and mention_rules.replaces_every_name(moves, text, renamed)
    :other_text => false
  }
}

// A name has none of the punctuation that the standard forbids in one (JVMS 4.2.2).
pub spec fn is_plain_name(name: [u8]) -> Bool {
  every byte in name { byte is not '.' | ';' | '[' }
}

pub spec fn lists_constant(found: [Finding], number: Int) -> Bool {
  any finding in found {
    finding is :in_constant(_, listed, _, _) and listed == number
  }
}

pub spec fn lists_no_collision(found: [Finding]) -> Bool {
  every finding in found { finding is not :colliding_packages(_) }
}

pub spec fn lists_unread(found: [Finding], unread: Unread, moves: [Move]) -> Bool {
  (every name in unread.unfamiliar { found.has(:unfamiliar_attribute(name)) })
    and every text in unread.debug_texts {
      not mention_rules.has_old_name_in_any_spelling(moves, text)
        or any finding in found { finding is :in_debug_text(_) }
    }
}
