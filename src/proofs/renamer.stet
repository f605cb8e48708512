part of renamer

// The reader leaves out no reference in the pool.
proof fn covers_the_pool(file: ClassFile, after: [u8], settings: Settings) {
  require every reference in file.references {
    rules.is_renamed_at(file.bytes, after, reference.offset, reference.role, settings)
  }

  claim rules.renames_constants(file.bytes, after, settings)
  claim settings.renames_strings or class_rules.keeps_strings(file.bytes, after)

  prove every number in 0..file.constants.size {
    rules.renames_constant(file.bytes, after, number, settings)
  } by {
    start = format.constant_start(file.bytes, number)
    format.lies_in_one_constant(file.bytes, start + 1, number, file.constants.size)
    format.lies_in_one_constant(file.bytes, start + 3, number, file.constants.size)
  }
}
