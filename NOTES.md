# Notes

## Open questions
- The spec speaks only of class files. Should a jar be read directly? For now it has to be unpacked.
- Does a package include the packages below it? Here it does, since a library is a tree of packages.
- Should the report list a jar or another compressed file inside an input folder? It's copied
  unchanged, and its classes are neither renamed nor searched.
- Should it list other spellings, such as `com\.old`, `-Dcom.old.debug`, `Java_com_old_A_f` or UTF-16?
  It lists only whole words with dots or slashes. A looser search would find these, and more noise.
- Should a class that isn't at the path its name gives be reported? It's moved there in silence. So
  if `classes/com` is named in place of `classes`, the classes move and their other files don't.
- Should `--strings` leave a string that may be a file's name or a case of a `switch`? It changes and
  lists them, though the file keeps its name (`META-INF/services/com.old.A`, or `util.properties` if
  `util` moves) and the `switch` stops matching.
- Should two inputs be able to hold the same file? Two unpacked jars that each have a
  `META-INF/MANIFEST.MF` are refused, even if those are equal. The first could win instead.

## Rules that must always hold
1. Every place where a class file names a class of a moved package names its new package afterward.
2. My strings don't change unless I ask, even one that shares its constant with a class name.
3. A package matches only as a whole name: moving `com.old` leaves `com.older` and `org.com.old` alone.
4. No constant changes its number, and no instruction byte changes.
5. An unfamiliar attribute is copied byte for byte, and I'm told of it, and of any text that may
   still mention an old name.
6. I get all of the output or none of it, and no file of mine is overwritten.

## Other rules
- All renames apply at once, and only one to each name, so two packages can swap. Naming one OLD
  twice is an error. Classes in no package can't be moved.
- A class is written to the path that its new name gives. A folder above its package, such as
  `META-INF/versions/9/`, is kept, and other files in that folder move within it too.
- If that folder's path mentions an old package, it gets one line in the report. Another file's path
  is reported if it mentions one, apart from the package that it moved with and the folder above that.
- A file is binary if it has a control character that isn't white space. There a mention may also
  start one byte after any control character, since that byte may be its length.
- Module names, source file names and member names (even `$SwitchMap$com$old$Color`) never change.
  The first two are reported if they mention an old package.
- A string in an annotation counts as a string. So does a class name that a compiler stored as one,
  as for a serializable lambda or in Kotlin's metadata: such classes need `--strings`.
- `--strings` knows `com.old.A`, `com/old/A` and `Lcom/old/A;`. It leaves and reports a mention
  that touches a hyphen or a character outside ASCII, continues a longer dotted or slashed name, or
  follows `//`. But a dotted package may follow a folder, as in `services/com.old.A`. A package of
  one word may not, and is renamed only if a dot or a slash and a name follow it.
- A mention of a package that stays is reported only if it may be the start of another name, as
  `com/old/api` is in `com/old/api.txt`, `com/old/api-v1` and `Lcom/old/api;`.
- A descriptor or a signature that can't be parsed is left as it is, and so is a text constant that
  nothing known uses. Each is reported if it mentions an old package. So is a class's or a package's
  name with `.`, `;` or `[` in it, and a descriptor with a dot, though these are renamed if they can be.
- An attribute with a standard name is unfamiliar on an owner that the standard doesn't give it to.
  On the right owner, a layout that can't be read refuses the class.
- An unfamiliar attribute that refers to a constant sees the new text if all known uses changed it,
  and otherwise the old one.
- Any class file version is accepted, but a kind of constant that Java 25 doesn't have is refused.
- Empty folders, file modes and times aren't copied.
