// What a file is to Java, going by its path from the top of its input.
import ./jar_format

pub type Kind =
  | class
  | signature
  | service
  | manifest
  | metadata  // any other file below META-INF
  | resource

const signature_endings: List<Text> = [".SF", ".RSA", ".DSA", ".EC"]

pub fn kind_of(path: Str) -> Kind {
  if path.ends_with(".class") { return :class }
  if path == jar_format.manifest_path { return :manifest }

  below = path.strip_prefix("META-INF/") else return :resource
  match below.split('/').list() {
    [name] if signature_endings.any(ending => name.ends_with(ending)) => :signature
    ["services" | "sisu", _] => :service
    else => :metadata
  }
}

test kind_of {
  "A.class"                               => :class
  "META-INF/versions/9/module-info.class" => :class
  "META-INF/MANIFEST.MF"                  => :manifest
  "META-INF/A.SF"                         => :signature
  "META-INF/A.RSA"                        => :signature
  "META-INF/A.DSA"                        => :signature
  "META-INF/A.EC"                         => :signature
  "META-INF/A.SF.txt"                     => :metadata
  "META-INF/SPEC"                         => :metadata
  "META-INF/keys/A.SF"                    => :metadata
  "META-INF/services/a.EC"                => :service
  "META-INF/sisu/a.B"                     => :service
  "META-INF/services"                     => :metadata
  "META-INF/services/a/B"                 => :metadata
  "lib/META-INF/services/a.B"             => :resource
  "A.SF"                                  => :resource
  "META-INF"                              => :resource
  "lib/META-INF/A.SF"                     => :resource
}
