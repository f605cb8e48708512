// Reads a class file from front to back, and notes each place that refers to a text constant.
// Those places are the only bytes outside the constant pool that renaming may change.

// What a text constant means at one place that refers to it.
pub type Role =
  | class_name    // com/old/A, or an array's descriptor
  | package_name  // com/old, in a module
  | descriptor    // (Lcom/old/A;)V
  | signature     // Lcom/old/A<TT;>;
  | literal       // a string in code or in an annotation
  | simple_name   // the name of a member, a variable or an attribute, which holds no package
  | other_text    // a module's name or version, or a source file's name

// What an attribute belongs to.
pub type Owner = class | field | method | code | record_component

// The two bytes at `offset` hold `number`, which is that of a text constant.
pub data Reference { offset: Size, number: u16, role: Role }

pub data Span { start: Size, end: Size }

pub table Damage     | message: LogLine {
  not_a_class        | "it isn't a class file"
  truncated          | "it's cut short"
  trailing_bytes     | "there are bytes after the end of the class"
  unknown_constant   | "it has a constant of an unknown kind"
  bad_constant_count | "its count of constants is wrong"
  bad_reference      | "it refers to a constant that's missing or of the wrong kind"
  bad_name           | "its own name isn't a legal class name"
  bad_attribute      | "a standard attribute doesn't have its standard layout"
}

pub type Reader {
  pub readonly bytes: [u8],
  pub readonly position: Size = 0,
  pub readonly references: List<Reference> = [],
}
  claim @position <= @bytes.size
  claim every reference in @references { reference.offset + 2 <= @position }
  claim are_in_order(@references) and are_read_from(@references, @bytes)

pub spec fn are_in_order(references: [Reference]) -> Bool {
  every later in 0..references.size {
    every earlier in 0..later { references[earlier].offset + 2 <= references[later].offset }
  }
}

pub spec fn are_read_from(references: [Reference], bytes: [u8]) -> Bool {
  every reference in references { bytes.be16(reference.offset) == reference.number }
}

// This reader is `earlier`, after it has read on. What it noted before then is as it was.
pub spec fn Reader.continues(self, earlier: Reader) -> Bool {
  @bytes == earlier.bytes
    and @position >= earlier.position
    and earlier.references.is_prefix_of(@references)
    and every index in earlier.references.size..@references.size {
      @references[index].offset >= earlier.position
    }
}

pub fn Reader.new(bytes: [u8]) -> Reader { Reader { bytes } }

pub fn Reader.skip(edit self, size: Size) {
  if size > @bytes.size - @position { fail Damage.truncated }
  @position += size
}

pub fn Reader.slice(edit self, size: Size) -> [u8] {
  @skip(size)
  @bytes[@position - size..@position]
}

pub fn Reader.u8(edit self) -> u8 { @slice(1)[0] }

pub fn Reader.u16(edit self) -> u16 {
  number = @bytes.be16(@position) else fail Damage.truncated
  @position += 2
  number
}

pub fn Reader.u32(edit self) -> u32 {
  number = @bytes.be32(@position) else fail Damage.truncated
  @position += 4
  number
}

// Reads the number of a text constant, and notes how it's used.
pub fn Reader.text_number(edit self, role: Role) -> u16 {
  offset = @position
  number = @u16()
  @references.push(Reference { offset, number, role })
  number
}

pub fn Reader.text(edit self, role: Role) { _ = @text_number(role) }

// Reads the number of a text constant, or 0 for none.
pub fn Reader.optional_text(edit self, role: Role) {
  if @bytes.be16(@position) == 0 { @skip(2) } else { @text(role) }
}
