// Renames the packages in one class file.
import ./class_file { ClassFile }
import ./descriptors
import ./findings { Finding, Place }
import ./mentions
import ./modified_utf8
import ./packages { Move }
import ./placement { Placement, Use }
import ./pool
import ./reader { Role }
import ./writer

pub data Settings { moves: List<Move>, renames_strings: Bool = false }

pub data Renamed { bytes: List<u8>, findings: List<Finding> }

pub fn rename(file: ClassFile, settings: Settings) -> Renamed {
  claim if succeeds { writer.keeps_untouchable_bytes(file, result.bytes) }

  placed = plan(file, settings)
  Renamed { bytes: writer.write(file, placed), findings: review(file, placed, settings) }
}

// Decides what each reference to a text constant refers to afterward.
fn plan(file: ClassFile, settings: Settings) -> Placement {
  claim if succeeds { placement.keeps_numbers(file.constants, result.constants) }
  claim if succeeds { placement.fits_format(result.constants) }

  // Each reference gets the text that its own role calls for, whatever shared its constant.
  claim if succeeds {
    every reference in file.references {
      placement.serves(
        result,
        placement.use_of(reference),
        new_text(pool.text_at(file.constants, reference.number), reference.role, settings),
      )
    }
  }

  // A string keeps its old text unless the user asked otherwise, and a member always keeps its
  // name.
  claim if succeeds {
    every reference in file.references {
      if reference.role is :simple_name
          or (reference.role is :literal and not settings.renames_strings) {
        placement.serves(
          result,
          placement.use_of(reference),
          pool.text_at(file.constants, reference.number),
        )
      }
    }
  }

  var wanted = Map<Use, List<u8>>()
  for reference in file.references {
    use = placement.use_of(reference)
    if not wanted.has(use) {
      wanted[use] = new_text(pool.text_at(file.constants, use.number), use.role, settings)
    }
  }

  placement.place(file.constants, wanted)
}

fn new_text(text: [u8], role: Role, settings: Settings) -> List<u8> {
  if role is :literal and settings.renames_strings {
    return mentions.rewrite(settings.moves, text).text
  }

  rename_names(text, role, settings.moves) else text
}

// Returns none if the text isn't a name or a type. That includes a malformed signature, which an
// obfuscator may leave and the JVM accepts.
fn rename_names(text: [u8], role: Role, moves: [Move]) -> List<u8>? {
  match role {
    :class_name if not text.starts_with("[") => packages.rename_class(moves, text)
    :package_name => packages.rename_package(moves, text)
    :class_name | :descriptor => descriptors.rename_descriptor(moves, text)
    :signature => descriptors.rename_signature(moves, text)
    :literal | :simple_name | :other_text => none
  }
}

// Lists what may still mention an old name. It searches the old texts, because a new name may
// contain an old one.
fn review(file: ClassFile, placed: Placement, settings: Settings) -> List<Finding> {
  var found = List<Finding>(), is_used = List.filled(file.constants.size, false)
  for use, number in placed.numbers {
    is_used[use.number] = true
    text = pool.text_at(file.constants, use.number)
    if use.role is :literal and settings.renames_strings {
      found.append(review_rewritten_string(file, number, text, settings.moves))
    } else if use.role is not :simple_name
        and rename_names(text, use.role, settings.moves) is none
        and mentions.find(settings.moves, text).first() is some(mention) {
      place: Place = if use.role is :literal { :string } else { :text }
      found.push(:in_constant(place, number, findings.package_of(mention), text))
    }
  }

  // An unfamiliar attribute may be what uses these.
  for number, constant in file.constants {
    :text(text) = constant else continue
    if not is_used[number] and mentions.find(settings.moves, text).first() is some(mention) {
      found.push(:in_constant(:unused_text, number, findings.package_of(mention), text))
    }
  }

  if mentions.find(settings.moves, file.unread.debug_text).first() is some(mention) {
    found.push(:in_debug_text(findings.package_of(mention)))
  }

  for name in file.unread.unfamiliar { found.push(:unfamiliar_attribute(name)) }

  found
}

fn review_rewritten_string(
  file: ClassFile,
  number: Int,
  text: [u8],
  moves: [Move],
) -> List<Finding> {
  rewritten = mentions.rewrite(moves, text)
  var found = List<Finding>()
  if rewritten.text != text {
    found.push(:changed_string(number, text, rewritten.text))

    // A switch on strings holds their hashes in its instructions, which never change.
    if file.bytes[file.body_start..].contains(modified_utf8.java_hash(text).be_bytes()) {
      found.push(:stale_hash(number))
    }
  }

  if rewritten.unchanged.first() is some(mention) {
    found.push(:in_constant(:string, number, findings.package_of(mention), rewritten.text))
  }

  found
}
