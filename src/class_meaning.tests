// Lets tests compare classes whose constants are numbered differently.
import ./class_file
import ./pool
import ./reader { Role }

// Each text that a class refers to, in order, and what it's used as.
pub fn meaning(bytes: [u8]) -> List<(Role, List<u8>)> {
  file = class_file.read(bytes)
  file.references.map(it => (it.role, copy pool.text_at(file.constants, it.number)))
}
