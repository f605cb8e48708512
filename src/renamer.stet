// Renames the packages in one class file.
import ./body_format
import ./class_file { ClassFile }
import ./class_rules
import ./descriptors
import ./findings { Finding, Place }
import ./format
import ./mention_rules
import ./mentions
import ./modified_utf8
import ./packages { Move }
import ./placement { Placement, Use }
import ./pool
import ./reader { Role }
import ./signature_grammar
import ./writer

pub data Settings { moves: List<Move>, renames_strings: Bool = false }

pub data Renamed { bytes: List<u8>, findings: List<Finding> }

// What a text has to become, for each way that it can be used.
pub spec fn is_new_text(text: [u8], role: Role, settings: Settings, renamed: [u8]) -> Bool {
  opaque
  moves = settings.moves
  match role {
    :class_name if text.first() != '[' => renamed == packages.new_name(moves, text)
    :package_name => packages.is_new_package(moves, text, renamed)
    :class_name | :descriptor =>
      renamed == (descriptors.new_descriptor(moves, text) catch _ { text })
    :signature => renamed == descriptors.new_signature(moves, text)
      or (renamed == text and not signature_grammar.is_signature(text))
    :literal if settings.renames_strings =>
      mention_rules.differs_in_whole_names(moves, text, renamed)
    :literal | :simple_name | :other_text => renamed == text
  }
}

// The place `at` refers to a text in `before`, and to what that has to become in `after`.
pub spec fn is_renamed_at(
  before: [u8],
  after: [u8],
  at: Int,
  role: Role,
  settings: Settings,
) -> Bool {
  format.text_for(before, at) is some(text)
    and format.text_for(after, class_rules.new_offset(before, after, at)) is some(renamed)
    and is_new_text(text, role, settings, renamed)
}

// Each constant that refers to a text refers to what that has to become. This doesn't depend on
// what the reader found.
pub spec fn renames_constants(before: [u8], after: [u8], settings: Settings) -> Bool {
  every number in 0..format.constant_count(before) {
    renames_constant(before, after, number, settings)
  }
}

spec fn renames_constant(before: [u8], after: [u8], number: Int, settings: Settings) -> Bool {
  every offset in 1..4 {
    if format.role_in_constant(format.tag(before, number), offset) is some(role) {
      format.text_for(before, format.constant_start(before, number) + offset) is some(text)
        and format.text_for(after, format.constant_start(after, number) + offset) is some(renamed)
        and is_new_text(text, role, settings, renamed)
    }
  }
}

// Each name and type after the pool is renamed too, and instructions, exception handlers, stack
// maps and unfamiliar attributes are the same byte for byte.
pub spec fn renames_body(before: [u8], after: [u8], settings: Settings) -> Bool {
  every part in body_format.parts(before) {
    match part {
      :text(at, role) => is_renamed_at(before, after, at, role, settings)
      :fixed(start, end) => class_rules.keeps_bytes(before, after, start, end)
      :unfamiliar(_) => true
    }
  }
}

pub fn rename(file: ClassFile, settings: Settings) -> Renamed {
  claim if succeeds { class_rules.keeps_constants(file.bytes, result.bytes) }
  claim if succeeds {
    class_rules.keeps_other_bytes(file.bytes, result.bytes, file.references)
  }

  claim if succeeds {
    every reference in file.references {
      is_renamed_at(file.bytes, result.bytes, reference.offset, reference.role, settings)
    }
  }

  claim if succeeds { renames_constants(file.bytes, result.bytes, settings) }
  claim if succeeds { renames_body(file.bytes, result.bytes, settings) }
  claim if succeeds and not settings.renames_strings {
    class_rules.keeps_strings(file.bytes, result.bytes)
  }

  placed = plan(file, settings)
  bytes = writer.write(file, placed)
  prove every reference in file.references {
    is_renamed_at(file.bytes, bytes, reference.offset, reference.role, settings)
  } by {
    prove pool.is_constant(file.constants[reference.number], file.bytes, reference.number)
    prove format.text_for(file.bytes, reference.offset)
      == pool.text_at(file.constants, reference.number)
  }

  proof covers_the_pool(file, bytes, settings)
  Renamed { bytes, findings: review(file, placed, settings) }
}

// The reader leaves out no reference in the pool.
proof fn covers_the_pool(file: ClassFile, after: [u8], settings: Settings) {
  require every reference in file.references {
    is_renamed_at(file.bytes, after, reference.offset, reference.role, settings)
  }

  claim renames_constants(file.bytes, after, settings)
  claim settings.renames_strings or class_rules.keeps_strings(file.bytes, after)

  prove every number in 0..file.constants.size {
    renames_constant(file.bytes, after, number, settings)
  } by {
    prove pool.lists_references_of(file.references, file.bytes, number)
    start = format.constant_start(file.bytes, number)
    format.lies_in_one_constant(file.bytes, start + 1, number, file.constants.size)
    format.lies_in_one_constant(file.bytes, start + 3, number, file.constants.size)
  }
}

// Decides what each reference to a text constant refers to afterward.
fn plan(file: ClassFile, settings: Settings) -> Placement {
  claim if succeeds { placement.keeps_numbers(file.constants, result.constants) }
  claim if succeeds { placement.fits_format(result.constants) }

  // Each reference gets the text that its own role calls for, whatever shared its constant.
  claim if succeeds {
    every reference in file.references {
      placement.serves(
        result,
        placement.use_of(reference),
        new_text(pool.text_at(file.constants, reference.number), reference.role, settings),
      )
    }
  }

  claim if succeeds {
    every reference in file.references {
      result.numbers.get(placement.use_of(reference)) is some(number)
        and result.constants.get(number) is some(:text(text))
        and is_new_text(
          pool.text_at(file.constants, reference.number),
          reference.role,
          settings,
          text,
        )
    }
  }

  // A string keeps its old text unless the user asked otherwise, and a member always keeps its
  // name.
  claim if succeeds {
    every reference in file.references {
      if reference.role is :simple_name
          or (reference.role is :literal and not settings.renames_strings) {
        placement.serves(
          result,
          placement.use_of(reference),
          pool.text_at(file.constants, reference.number),
        )
      }
    }
  }

  var wanted = Map<Use, List<u8>>()
  for done, reference in file.references {
    invariant every earlier in file.references[..done] { wanted.has(placement.use_of(earlier)) }
    invariant every use, text in wanted {
      file.constants.get(use.number) is some(:text(old_text))
        and text == new_text(old_text, use.role, settings)
        and is_new_text(old_text, use.role, settings, text)
    }

    use = placement.use_of(reference)
    if not wanted.has(use) {
      wanted[use] = new_text(pool.text_at(file.constants, use.number), use.role, settings)
    }
  }

  placement.place(file.constants, wanted)
}

fn new_text(text: [u8], role: Role, settings: Settings) -> List<u8> {
  claim is_new_text(text, role, settings, result)

  if role is :literal and settings.renames_strings {
    return mentions.rewrite(settings.moves, text).text
  }

  rename_names(text, role, settings.moves) else text
}

// Returns none if the text isn't a name or a type. That includes a malformed signature, which an
// obfuscator may leave and the JVM accepts.
fn rename_names(text: [u8], role: Role, moves: [Move]) -> List<u8>? {
  match role {
    :class_name if not text.starts_with("[") => packages.rename_class(moves, text)
    :package_name => packages.rename_package(moves, text)
    :class_name | :descriptor => descriptors.rename_descriptor(moves, text)
    :signature => descriptors.rename_signature(moves, text)
    :literal | :simple_name | :other_text => none
  }
}

// Lists what may still mention an old name. It searches the old texts, because a new name may
// contain an old one.
fn review(file: ClassFile, placed: Placement, settings: Settings) -> List<Finding> {
  var found = List<Finding>(), is_used = List.filled(file.constants.size, false)
  for use, number in placed.numbers {
    is_used[use.number] = true
    text = pool.text_at(file.constants, use.number)
    if use.role is :literal and settings.renames_strings {
      found.append(review_rewritten_string(file, number, text, settings.moves))
    } else if use.role is not :simple_name
        and rename_names(text, use.role, settings.moves) is none
        and mentions.find(settings.moves, text).first() is some(mention) {
      place: Place = if use.role is :literal { :string } else { :text }
      found.push(:in_constant(place, number, findings.package_of(mention), text))
    }
  }

  // An unfamiliar attribute may be what uses these.
  for number, constant in file.constants {
    :text(text) = constant else continue
    if not is_used[number] and mentions.find(settings.moves, text).first() is some(mention) {
      found.push(:in_constant(:unused_text, number, findings.package_of(mention), text))
    }
  }

  if mentions.find(settings.moves, file.unread.debug_text).first() is some(mention) {
    found.push(:in_debug_text(findings.package_of(mention)))
  }

  for name in file.unread.unfamiliar { found.push(:unfamiliar_attribute(name)) }

  found
}

fn review_rewritten_string(
  file: ClassFile,
  number: Int,
  text: [u8],
  moves: [Move],
) -> List<Finding> {
  rewritten = mentions.rewrite(moves, text)
  var found = List<Finding>()
  if rewritten.text != text {
    found.push(:changed_string(number, text, rewritten.text))

    // A switch on strings holds their hashes in its instructions, which never change.
    if file.bytes[file.body_start..].contains(modified_utf8.java_hash(text).be_bytes()) {
      found.push(:stale_hash(number))
    }
  }

  if rewritten.unchanged.first() is some(mention) {
    found.push(:in_constant(:string, number, findings.package_of(mention), rewritten.text))
  }

  found
}
