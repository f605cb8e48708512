// Renames the packages in one class file.
import ./attributes { Unread }
import ./body_format
import ./class_file { ClassFile }
import ./class_rules
import ./descriptors
import ./findings { Finding, Place }
import ./format
import ./mention_rules
import ./mentions
import ./modified_utf8
import ./packages { Move }
import ./placement { Placement, Use }
import ./pool { Constant }
import ./reader { Role }
import ./signature_grammar
import ./writer

pub data Settings { moves: List<Move>, renames_strings: Bool = false }

pub data Renamed { bytes: List<u8>, findings: List<Finding> }

// What a text has to become, for each way that it can be used.
pub spec fn is_new_text(text: [u8], role: Role, settings: Settings, renamed: [u8]) -> Bool {
  opaque
  moves = settings.moves
  match role {
    :class_name if text.first() != '[' => renamed == packages.new_name(moves, text)
    :package_name => packages.is_new_package(moves, text, renamed)
    :class_name | :descriptor =>
      renamed == (descriptors.new_descriptor(moves, text) catch _ { text })
    :signature => renamed == descriptors.new_signature(moves, text)
      or (renamed == text and not signature_grammar.is_signature(text))
    :literal if settings.renames_strings =>
      mention_rules.differs_in_whole_names(moves, text, renamed)
    :literal | :simple_name | :other_text => renamed == text
  }
}

// The place `at` refers to a text in `before`, and to what that has to become in `after`.
pub spec fn is_renamed_at(
  before: [u8],
  after: [u8],
  at: Int,
  role: Role,
  settings: Settings,
) -> Bool {
  format.text_for(before, at) is some(text)
    and format.text_for(after, class_rules.new_offset(before, after, at)) is some(renamed)
    and is_new_text(text, role, settings, renamed)
}

// Each constant that refers to a text refers to what that has to become. This doesn't depend on
// what the reader found.
pub spec fn renames_constants(before: [u8], after: [u8], settings: Settings) -> Bool {
  every number in 0..format.constant_count(before) {
    renames_constant(before, after, number, settings)
  }
}

spec fn renames_constant(before: [u8], after: [u8], number: Int, settings: Settings) -> Bool {
  every offset in 1..4 {
    if format.role_in_constant(format.tag(before, number), offset) is some(role) {
      format.text_for(before, format.constant_start(before, number) + offset) is some(text)
        and format.text_for(after, format.constant_start(after, number) + offset) is some(renamed)
        and is_new_text(text, role, settings, renamed)
    }
  }
}

// Each name and type after the pool is renamed too, and instructions, exception handlers, stack
// maps and unfamiliar attributes are the same byte for byte.
pub spec fn renames_body(before: [u8], after: [u8], settings: Settings) -> Bool {
  every part in body_format.parts(before) {
    match part {
      :text(at, role) => is_renamed_at(before, after, at, role, settings)
      :fixed(start, end) => class_rules.keeps_bytes(before, after, start, end)
      :unfamiliar(_) => true
    }
  }
}

// A use of `text` became `renamed`, in the constant `number`. If it may still mention an old name,
// or it's a string that changed, `found` says so. A member's name is never reported.
pub spec fn is_accounted_for(
  text: [u8],
  role: Role,
  settings: Settings,
  renamed: [u8],
  number: Int,
  found: [Finding],
) -> Bool {
  (needs_no_report(text, role, settings, renamed) or lists_constant(found, number))
    and lists_change(found, role, number, text, renamed)
}

spec fn lists_change(found: [Finding], role: Role, number: Int, text: [u8], renamed: [u8]) -> Bool {
  role is not :literal or renamed == text or any finding in found {
    finding is :changed_string(changed, before, after)
      and changed == number
      and before == text
      and after == renamed
  }
}

spec fn needs_no_report(text: [u8], role: Role, settings: Settings, renamed: [u8]) -> Bool {
  opaque
  moves = settings.moves
  not mention_rules.has_old_name(moves, text) or match role {
    :class_name if text.first() != '[' => true
    :package_name | :simple_name => true
    :class_name | :descriptor => descriptors.new_descriptor(moves, text) succeeds
    :signature => renamed == descriptors.new_signature(moves, text)
    :literal => settings.renames_strings and mention_rules.replaces_every_name(moves, text, renamed)
    :other_text => false
  }
}

pub spec fn lists_constant(found: [Finding], number: Int) -> Bool {
  any finding in found {
    finding is :in_constant(_, listed, _, _) and listed == number
  }
}

spec fn lists_unread(found: [Finding], unread: Unread, moves: [Move]) -> Bool {
  (every name in unread.unfamiliar { found.has(:unfamiliar_attribute(name)) })
    and (not mention_rules.has_old_name(moves, unread.debug_text)
      or any finding in found { finding is :in_debug_text(_) })
}

pub fn rename(file: ClassFile, settings: Settings) -> Renamed {
  claim if succeeds { class_rules.keeps_constants(file.bytes, result.bytes) }
  claim if succeeds {
    class_rules.keeps_other_bytes(file.bytes, result.bytes, file.references)
  }

  claim if succeeds {
    every reference in file.references {
      is_renamed_at(file.bytes, result.bytes, reference.offset, reference.role, settings)
    }
  }

  claim if succeeds { renames_constants(file.bytes, result.bytes, settings) }
  claim if succeeds { renames_body(file.bytes, result.bytes, settings) }
  claim if succeeds and not settings.renames_strings {
    class_rules.keeps_strings(file.bytes, result.bytes)
  }

  // Whatever may still mention an old name is reported, by its number in the output.
  claim if succeeds {
    every reference in file.references {
      number = format.u16_at(
        result.bytes,
        class_rules.new_offset(file.bytes, result.bytes, reference.offset),
      )
      format.text_for(file.bytes, reference.offset) is some(text)
        and format.text(result.bytes, number) is some(renamed)
        and is_accounted_for(text, reference.role, settings, renamed, number, result.findings)
    }
  }

  // So is a text that nothing known refers to.
  claim if succeeds {
    every number in 0..format.constant_count(file.bytes) {
      if format.text(file.bytes, number) is some(text)
          and mention_rules.has_old_name(settings.moves, text) {
        lists_constant(result.findings, number)
          or any reference in file.references { reference.number == number }
      }
    }
  }

  claim if succeeds { lists_unread(result.findings, file.unread, settings.moves) }
  claim if succeeds {
    every part in body_format.parts(file.bytes) {
      if part is :unfamiliar(at) {
        format.text_for(file.bytes, at) is some(name)
          and result.findings.has(:unfamiliar_attribute(name))
      }
    }
  }

  planned = plan(file, settings)
  bytes = writer.write(file, planned.placed)
  prove every reference in file.references {
    is_renamed_at(file.bytes, bytes, reference.offset, reference.role, settings)
  } by {
    prove pool.is_constant(file.constants[reference.number], file.bytes, reference.number)
    prove format.text_for(file.bytes, reference.offset)
      == pool.text_at(file.constants, reference.number)
  }

  proof covers_the_pool(file, bytes, settings)
  found = review_uses(file, planned)
    + review_unused(file.constants, planned.placed, settings.moves)
    + review_unread(file.unread, settings.moves)
  Renamed { bytes, findings: found }
}

// The reader leaves out no reference in the pool.
proof fn covers_the_pool(file: ClassFile, after: [u8], settings: Settings) {
  require every reference in file.references {
    is_renamed_at(file.bytes, after, reference.offset, reference.role, settings)
  }

  claim renames_constants(file.bytes, after, settings)
  claim settings.renames_strings or class_rules.keeps_strings(file.bytes, after)

  prove every number in 0..file.constants.size {
    renames_constant(file.bytes, after, number, settings)
  } by {
    prove pool.lists_references_of(file.references, file.bytes, number)
    start = format.constant_start(file.bytes, number)
    format.lies_in_one_constant(file.bytes, start + 1, number, file.constants.size)
    format.lies_in_one_constant(file.bytes, start + 3, number, file.constants.size)
  }
}

data Plan {
  placed: Placement,
  // For each use whose text may still mention an old package, that package.
  leftovers: Map<Use, Text>,
}

// Decides what each reference to a text constant refers to afterward.
fn plan(file: ClassFile, settings: Settings) -> Plan {
  claim if succeeds {
    placement.keeps_numbers(file.constants, result.placed.constants)
  }

  claim if succeeds { placement.fits_format(result.placed.constants) }

  claim if succeeds {
    every use, _ in result.placed.numbers {
      any reference in file.references { reference.number == use.number }
    }
  }

  // Each reference gets the text that its own role calls for, whatever shared its constant.
  claim if succeeds {
    every reference in file.references {
      placement.serves(
        result.placed,
        placement.use_of(reference),
        new_text(pool.text_at(file.constants, reference.number), reference.role, settings).text,
      )
    }
  }

  claim if succeeds {
    every reference in file.references {
      result.placed.numbers.get(placement.use_of(reference)) is some(number)
        and result.placed.constants.get(number) is some(:text(text))
        and is_new_text(
          pool.text_at(file.constants, reference.number),
          reference.role,
          settings,
          text,
        )
    }
  }

  claim if succeeds {
    every reference in file.references {
      use = placement.use_of(reference)
      result.placed.numbers.get(use) is some(number)
        and result.placed.constants.get(number) is some(:text(text))
        and (result.leftovers.has(use)
          or needs_no_report(pool.text_at(file.constants, use.number), use.role, settings, text))
    }
  }

  // A string keeps its old text unless the user asked otherwise, and a member always keeps its
  // name.
  claim if succeeds {
    every reference in file.references {
      if reference.role is :simple_name
          or (reference.role is :literal and not settings.renames_strings) {
        placement.serves(
          result.placed,
          placement.use_of(reference),
          pool.text_at(file.constants, reference.number),
        )
      }
    }
  }

  var wanted = Map<Use, List<u8>>(), leftovers = Map<Use, Text>()
  for done, reference in file.references {
    invariant every earlier in file.references[..done] { wanted.has(placement.use_of(earlier)) }
    invariant every use, _ in wanted {
      any earlier in file.references { earlier.number == use.number }
    }

    invariant every use, text in wanted {
      file.constants.get(use.number) is some(:text(old_text))
        and text == new_text(old_text, use.role, settings).text
        and is_new_text(old_text, use.role, settings, text)
        and (leftovers.has(use) or needs_no_report(old_text, use.role, settings, text))
    }

    use = placement.use_of(reference)
    if wanted.has(use) { continue }
    NewText { text, leftover } =
      new_text(pool.text_at(file.constants, use.number), use.role, settings)
    wanted[use] = text
    if leftover is some(package) { leftovers[use] = package }
  }

  Plan { placed: placement.place(file.constants, wanted), leftovers }
}

// `leftover` is an old package that the text may still mention.
data NewText { text: List<u8>, leftover: Text? = none }

// This searches the old text for leftovers, because a new name may contain an old one.
fn new_text(text: [u8], role: Role, settings: Settings) -> NewText {
  claim is_new_text(text, role, settings, result.text)
  claim result.leftover is not none or needs_no_report(text, role, settings, result.text)

  if role is :simple_name { return NewText { text } }

  if role is :literal and settings.renames_strings {
    rewritten = mentions.rewrite(settings.moves, text)
    leftover = rewritten.unchanged.first().map(mention => findings.package_of(mention))
    return NewText { text: rewritten.text, leftover }
  }

  if rename_names(text, role, settings.moves) is some(renamed) { return NewText { text: renamed } }
  NewText { text, leftover: findings.first_package_in(settings.moves, text) }
}

// Returns none if the text isn't a name or a type. That includes a malformed signature, which an
// obfuscator may leave and the JVM accepts.
fn rename_names(text: [u8], role: Role, moves: [Move]) -> List<u8>? {
  match role {
    :class_name if not text.starts_with("[") => packages.rename_class(moves, text)
    :package_name => packages.rename_package(moves, text)
    :class_name | :descriptor => descriptors.rename_descriptor(moves, text)
    :signature => descriptors.rename_signature(moves, text)
    :literal | :simple_name | :other_text => none
  }
}

fn review_uses(file: ClassFile, planned: Plan) -> List<Finding> {
  claim if succeeds {
    every use, number in planned.placed.numbers {
      (not planned.leftovers.has(use) or lists_constant(result, number))
        and lists_change(
          result,
          use.role,
          number,
          pool.text_at(file.constants, use.number),
          pool.text_at(planned.placed.constants, number),
        )
    }
  }

  var found = List<Finding>()
  for use, number in planned.placed.numbers {
    before = pool.text_at(file.constants, use.number)
    after = pool.text_at(planned.placed.constants, number)
    if use.role is :literal and after != before {
      found.push(:changed_string(number, before, after))

      // A switch on strings holds their hashes in its instructions, which never change.
      if file.bytes[file.body_start..].contains(modified_utf8.java_hash(before).be_bytes()) {
        found.push(:stale_hash(number))
      }
    }

    if planned.leftovers.get(use) is some(package) {
      place: Place = if use.role is :literal { :string } else { :text }
      found.push(:in_constant(place, number, package, after))
    }
  }

  found
}

// An unfamiliar attribute may be what uses a text that nothing else does.
fn review_unused(constants: [Constant], placed: Placement, moves: [Move]) -> List<Finding> {
  claim every number, constant in constants {
    if constant is :text(text) and mention_rules.has_old_name(moves, text) {
      lists_constant(result, number) or any use, _ in placed.numbers { use.number == number }
    }
  }

  var is_used = List.filled(constants.size, false)
  for use, _ in placed.numbers {
    invariant every number, used in is_used {
      not used or any other, _ in placed.numbers { other.number == number }
    }

    is_used[use.number] = true
  }

  var found = List<Finding>()
  for number, constant in constants {
    :text(text) = constant else continue
    if not is_used[number] and findings.first_package_in(moves, text) is some(package) {
      found.push(:in_constant(:unused_text, number, package, text))
    }
  }

  found
}

fn review_unread(unread: Unread, moves: [Move]) -> List<Finding> {
  claim lists_unread(result, unread, moves)

  var found = List<Finding>()
  if findings.first_package_in(moves, unread.debug_text) is some(package) {
    found.push(:in_debug_text(package))
  }

  for name in unread.unfamiliar { found.push(:unfamiliar_attribute(name)) }

  found
}
