// Renames the packages in one class file.
import ./class_file { ClassFile }
import ./descriptors
import ./packages { Move }
import ./placement { Placement, Use }
import ./pool
import ./reader { Role }
import ./writer

pub data Settings { moves: List<Move> }

pub fn rename(file: ClassFile, settings: Settings) -> List<u8> {
  claim if succeeds { writer.keeps_untouchable_bytes(file, result) }

  writer.write(file, plan(file, settings))
}

// Decides what each reference to a text constant refers to afterward.
fn plan(file: ClassFile, settings: Settings) -> Placement {
  claim if succeeds { placement.keeps_numbers(file.constants, result.constants) }

  // Each reference gets the text that its own role calls for, whatever shared its constant.
  claim if succeeds {
    every reference in file.references {
      placement.serves(
        result,
        placement.use_of(reference),
        new_text(pool.text_at(file.constants, reference.number), reference.role, settings),
      )
    }
  }

  // A string, or the name of a member, still has its old text.
  claim if succeeds {
    every reference in file.references {
      if reference.role is :literal | :simple_name | :other_text {
        placement.serves(
          result,
          placement.use_of(reference),
          pool.text_at(file.constants, reference.number),
        )
      }
    }
  }

  var wanted = Map<Use, List<u8>>()
  for reference in file.references {
    use = placement.use_of(reference)
    if not wanted.has(use) {
      wanted[use] = new_text(pool.text_at(file.constants, use.number), use.role, settings)
    }
  }

  placement.place(file.constants, wanted)
}

fn new_text(text: [u8], role: Role, settings: Settings) -> List<u8> {
  match role {
    :class_name if not text.starts_with("[") => packages.rename_class(settings.moves, text)
    :package_name => packages.rename_package(settings.moves, text)
    // The JVM loads a class whose signatures are malformed, as an obfuscator's may be.
    :class_name | :descriptor => descriptors.rename_descriptor(settings.moves, text) else text
    :signature => descriptors.rename_signature(settings.moves, text) else text
    :literal | :simple_name | :other_text => text
  }
}
