// Renames the packages in one class file.
part proofs/renamer

import ./attributes { Unread }
import ./body_format
import ./class_file { ClassFile }
import ./class_rules
import ./descriptors { NewText }
import ./findings { Finding, Place }
import ./format
import ./mention_rules
import ./mentions
import ./modified_utf8
import ./packages { Move }
import ./placement { Placement, Use }
import ./pool { Constant }
import ./reader { Role }
import ./renaming_rules as rules
import ./switches
import ./writer
import ./search

pub data Settings { moves: List<Move>, renames_strings: Bool = false }

pub data Renamed { bytes: List<u8>, findings: List<Finding> }

spec fn is_used(file: ClassFile, number: Int) -> Bool {
  any reference in file.references { reference.number == number }
}

pub fn rename(file: ClassFile, settings: Settings) -> Renamed {
  claim if succeeds { class_rules.keeps_constants(file.bytes, result.bytes) }
  claim if succeeds {
    class_rules.keeps_other_bytes(file.bytes, result.bytes, file.references)
  }

  claim if succeeds {
    every reference in file.references {
      rules.is_renamed_at(file.bytes, result.bytes, reference.offset, reference.role, settings)
    }
  }

  claim if succeeds { rules.renames_constants(file.bytes, result.bytes, settings) }
  claim if succeeds { rules.renames_body(file.bytes, result.bytes, settings) }
  claim if succeeds and not settings.renames_strings {
    class_rules.keeps_strings(file.bytes, result.bytes)
  }

  // Whatever may still mention an old name is reported, by its number in the output.
  claim if succeeds {
    every reference in file.references {
      number = format.u16_at(
        result.bytes,
        class_rules.new_offset(file.bytes, result.bytes, reference.offset),
      )
      format.text_for(file.bytes, reference.offset) is some(text)
        and format.text(result.bytes, number) is some(renamed)
        and rules.is_accounted_for(text, reference.role, settings, renamed, number, result.findings)
    }
  }

  // So is a text that nothing known refers to, which stays as it is.
  claim if succeeds {
    every number in 0..format.constant_count(file.bytes) {
      if format.text(file.bytes, number) is some(text) and not is_used(file, number) {
        format.text(result.bytes, number) == text
          and (rules.lists_constant(result.findings, number)
            or not mention_rules.has_old_name_in_any_spelling(settings.moves, text))
      }
    }
  }

  claim if succeeds {
    rules.lists_unread(result.findings, file.unread, settings.moves)
  }

  claim if succeeds {
    every part in body_format.parts(file.bytes) {
      if part is :unfamiliar(at) {
        format.text_for(file.bytes, at) is some(name)
          and result.findings.has(:unfamiliar_attribute(name))
      }
    }
  }

  // A new package is listed just if two that the class names become it.
  claim if succeeds {
    every package: List<u8> {
      result.findings.has(:colliding_packages(package))
        == rules.has_collision(file, package, settings.moves)
    }
  }

  planned = plan(file, settings)
  bytes = writer.write(file, planned.placed)

  proof covers_the_pool(file, bytes, settings)
  found = review_uses(file, planned)
    + review_unused(file.constants, planned.placed, settings.moves)
    + review_unread(file.unread, settings.moves)
    + packages.find_collisions(settings.moves, planned.old_packages)
      .map(it => Finding.colliding_packages(it))
  Renamed { bytes, findings: found }
}

data Plan {
  placed: Placement,
  // For each use whose text may still mention an old package, that package.
  leftovers: Map<Use, Text>,
  // Each package that the class names, as it was called before.
  old_packages: Set<[u8]>,
}

// Decides what each reference to a text constant refers to afterward.
fn plan(file: ClassFile, settings: Settings) -> Plan {
  claim if succeeds {
    placement.keeps_numbers(file.constants, result.placed.constants)
  }

  claim if succeeds { placement.fits_format(result.placed.constants) }

  claim if succeeds {
    every use, _ in result.placed.numbers {
      any reference in file.references { reference.number == use.number }
    }
  }

  claim if succeeds {
    every number, constant in file.constants {
      result.placed.constants[number] == constant or is_used(file, number)
    }
  }

  // Each reference gets the text that its own role calls for, whatever shared its constant.
  claim if succeeds {
    every reference in file.references {
      placement.serves(
        result.placed,
        placement.use_of(reference),
        decide(pool.text_at(file.constants, reference.number), reference.role, settings).new.text,
      )
    }
  }

  claim if succeeds {
    every reference in file.references {
      result.placed.numbers.get(placement.use_of(reference)) is some(number)
        and result.placed.constants.get(number) is some(:text(text))
        and rules.is_new_text(
          pool.text_at(file.constants, reference.number),
          reference.role,
          settings,
          text,
        )
    }
  }

  claim if succeeds {
    every reference in file.references {
      use = placement.use_of(reference)
      result.placed.numbers.get(use) is some(number)
        and result.placed.constants.get(number) is some(:text(text))
        and (result.leftovers.has(use)
          or rules.needs_no_report(
            pool.text_at(file.constants, use.number),
            use.role,
            settings,
            text,
          ))
    }
  }

  // A string keeps its old text unless the user asked otherwise, and a member always keeps its
  // name.
  claim if succeeds {
    every reference in file.references {
      if reference.role is :simple_name
          or (reference.role is :literal and not settings.renames_strings) {
        placement.serves(
          result.placed,
          placement.use_of(reference),
          pool.text_at(file.constants, reference.number),
        )
      }
    }
  }

  claim if succeeds {
    every package: List<u8> {
      result.old_packages.has(package) == rules.names_package(file, package, settings.moves)
    }
  }

  var wanted = Map<Use, List<u8>>(), leftovers = Map<Use, Text>(), named = Set<[u8]>()
  for done, reference in file.references {
    invariant every earlier in file.references[..done] { wanted.has(placement.use_of(earlier)) }
    invariant every use, _ in wanted {
      any earlier in file.references { earlier.number == use.number }
    }

    invariant every use, text in wanted {
      file.constants.get(use.number) is some(:text(old_text))
        and text == decide(old_text, use.role, settings).new.text
        and rules.is_new_text(old_text, use.role, settings, text)
        and (leftovers.has(use) or rules.needs_no_report(old_text, use.role, settings, text))
    }

    invariant every use, _ in wanted {
      file.constants.get(use.number) is some(:text(old_text))
        and every package in rules.packages_in(old_text, use.role, settings.moves) {
          named.has(package)
        }
    }

    invariant every package in named { rules.names_package(file, package, settings.moves) }

    use = placement.use_of(reference)
    if wanted.has(use) { continue }
    Decision { new, leftover } =
      decide(pool.text_at(file.constants, use.number), use.role, settings)
    named.extend(new.old_packages)
    wanted[use] = take new.text
    if leftover is some(package) { leftovers[use] = package }
  }

  Plan { placed: placement.place(file.constants, wanted), leftovers, old_packages: named }
}

// What one use of a text becomes, and an old package that it may still mention.
data Decision { new: NewText, leftover: Text? = none }

// This searches the old text for leftovers, because a new name may contain an old one.
fn decide(text: [u8], role: Role, settings: Settings) -> Decision {
  claim rules.is_new_text(text, role, settings, result.new.text)
  claim result.leftover is not none or rules.needs_no_report(text, role, settings, result.new.text)
  claim result.new.old_packages == rules.packages_in(text, role, settings.moves)

  if role is :simple_name { return Decision { new: NewText { text } } }

  if role is :literal and settings.renames_strings {
    rewritten = mentions.rewrite(settings.moves, text)
    left = rewritten.unchanged.first() else rewritten.respelled
    leftover = left.map(mention => search.mentioned_package(mention))
    return Decision { new: NewText { text: rewritten.text }, leftover }
  }

  renamed = rename_names(text, role, settings.moves)
  is_understood = renamed is not none and not has_stray_punctuation(text, role)
  leftover = if is_understood { none } else { search.first_package_in(settings.moves, text) }
  Decision { new: take renamed else NewText { text }, leftover }
}

// Whether a name or a type has punctuation that may hide an old package, as com.old.A does where
// com/old/A belongs. In a signature, a dot comes before an inner class.
fn has_stray_punctuation(text: [u8], role: Role) -> Bool {
  match role {
    :class_name if text.starts_with("[") => text.has('.')
    :descriptor => text.has('.')
    :class_name | :package_name => text.any(packages.is_forbidden_in_name)
    :signature | :literal | :simple_name | :other_text => false
  }
}

// Returns none if the text isn't a name or a type. That includes a malformed signature, which an
// obfuscator may leave and the JVM accepts.
fn rename_names(text: [u8], role: Role, moves: [Move]) -> NewText? {
  match role {
    :class_name if not text.starts_with("[") => NewText {
      text: packages.rename_class(moves, text),
      old_packages: [packages.package_of(text)],
    }
    :package_name => NewText { text: packages.rename_package(moves, text), old_packages: [text] }
    :class_name | :descriptor => descriptors.rename_descriptor(moves, text)
    :signature => descriptors.rename_signature(moves, text)
    :literal | :simple_name | :other_text => none
  }
}

// Lists each string that changed, and each use whose text may still mention an old name.
fn review_uses(file: ClassFile, planned: Plan) -> List<Finding> {
  claim if succeeds { rules.lists_no_collision(result) }
  claim if succeeds {
    every use, number in planned.placed.numbers {
      (not planned.leftovers.has(use) or rules.lists_constant(result, number))
        and rules.lists_change(
          result,
          use.role,
          number,
          pool.text_at(file.constants, use.number),
          pool.text_at(planned.placed.constants, number),
        )
    }
  }

  stale_hashes = switches.tested_hashes(
    file.bytes[file.body_start..],
    hashes_of_changed_strings(file.constants, planned.placed),
  )

  var found = List<Finding>()
  for use, number in planned.placed.numbers {
    before = pool.text_at(file.constants, use.number)
    after = pool.text_at(planned.placed.constants, number)
    if use.role is :literal and after != before {
      found.push(:changed_string(number, before, after))
      if stale_hashes.has(modified_utf8.java_hash(before)) { found.push(:stale_hash(number)) }
    }

    if planned.leftovers.get(use) is some(package) {
      place: Place = if use.role is :literal { :string } else { :text }
      found.push(:in_constant(place, number, package, after))
    }
  }

  found
}

fn hashes_of_changed_strings(constants: [Constant], placed: Placement) -> Set<u32> {
  var hashes = Set<u32>()
  for use, number in placed.numbers {
    before = pool.text_at(constants, use.number)
    if use.role is :literal and pool.text_at(placed.constants, number) != before {
      hashes.add(modified_utf8.java_hash(before))
    }
  }

  hashes
}

// An unfamiliar attribute may be what uses a text that nothing else does.
fn review_unused(constants: [Constant], placed: Placement, moves: [Move]) -> List<Finding> {
  claim rules.lists_no_collision(result)
  claim every number, constant in constants {
    if constant is :text(text) and mention_rules.has_old_name_in_any_spelling(moves, text) {
      rules.lists_constant(result, number) or any use, _ in placed.numbers { use.number == number }
    }
  }

  var has_use = List.filled(constants.size, false)
  for use, _ in placed.numbers {
    invariant every number, used in has_use {
      not used or any other, _ in placed.numbers { other.number == number }
    }

    has_use[use.number] = true
  }

  var found = List<Finding>()
  for number, constant in constants {
    :text(text) = constant else continue
    if not has_use[number] and search.first_package_in(moves, text) is some(package) {
      found.push(:in_constant(:unused_text, number, package, text))
    }
  }

  found
}

fn review_unread(unread: Unread, moves: [Move]) -> List<Finding> {
  claim rules.lists_unread(result, unread, moves) and rules.lists_no_collision(result)

  var found = List<Finding>()
  for text in unread.debug_texts {
    if search.first_package_in(moves, text) is some(package) {
      found.push_unique(:in_debug_text(package))
    }
  }

  for name in unread.unfamiliar { found.push(:unfamiliar_attribute(name)) }

  found
}
