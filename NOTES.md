# Notes

## Open questions
None.

## Rules that must always hold
1. Every place where a class file names a class of a moved package names its new package afterward.
2. My strings don't change unless I ask, even one that shares its constant with a class name.
3. A package matches only as a whole name: moving `com.old` leaves `com.older` and `org.com.old` alone.
4. No constant changes its number, and no instruction byte changes.
5. An unfamiliar attribute is copied byte for byte, and I'm told of it, and of any text that may
   still mention an old name. README.md's known limits list the mentions that get no line.
6. I get all of the output or none of it, and no file of mine is overwritten.
7. I'm told of each class that was at the wrong path, each moved class with a native method, and each
   zip or gzip file that was copied.
8. The spellings `-Dcom.old` and `com\.old` are reported only at a whole name, and never rewritten.
   README.md's known limits say where a service file hides one.
9. A jar gives the same files as its unpacked folder, and an output jar holds just what the output
   folder would. The same inputs always give the same bytes.
10. No input file is lost in silence: it's in the output, or an equal copy is, or the report names it.
11. Every provider that an input listed for a service is still listed for it, under their new names.
12. `--skip` leaves out only files at or below a PATH that I gave, and lists each one.
13. The other files come out as they would if the skipped ones had never been in the inputs.
14. No class file has two of the packages that it names made one without a line, and no other class
    file gets that line.
15. If an input's manifest is multi-release and isn't skipped, the output's is too.
16. Every path in a jar that's written is valid UTF-8.

## Other rules
- All renames apply at once, and only one to each name, so two packages can swap. Naming one OLD
  twice is an error. Classes in no package can't be moved.
- A NEW is the same as its OLD even if one is written with dots and the other with slashes.
- A class is written to the path that its new name gives. A folder above its package, such as
  `META-INF/versions/9/`, is kept, and other files in that folder move within it too.
- If that folder's path mentions an old package, it gets one line in the report. Another file's path
  is reported if it mentions one, apart from the package that it moved with and the folder above that.
- A file is binary if it has a control character that isn't white space. There a mention may also
  start one byte after any control character, since that byte may be its length.
- A file counts as zip or gzip if it starts with the bytes 50 4b 03 04 or 1f 8b, whatever its name.
- A class's lines for native methods and for a wrong path follow its others, in that order, and come
  before its folder's. A compressed file's line comes between those for its name and its contents.
- Module names, source file names and member names (even `$SwitchMap$com$old$Color`) never change.
  The first two are reported if they mention an old package.
- A string in an annotation counts as a string. So does a class name that a compiler stored as one,
  as for a serializable lambda or in Kotlin's metadata: such classes need `--strings`.
- `--strings` knows `com.old.A`, `com/old/A` and `Lcom/old/A;`. It leaves and reports a mention
  that touches a hyphen or a character outside ASCII, continues a longer dotted or slashed name, or
  follows `//`. But a dotted package may follow a folder, as in `services/com.old.A`. A package of
  one word may not, and is renamed only if a dot or a slash and a name follow it.
- A text is also reported if it would be with two spaces for each `-D`, and without the backslashes
  just before each dot. The line quotes the real text, and names a package that's spelled plainly if
  one is left.
- `--strings` does change a plain OLD that's followed by an escaped dot, as in `com.old\.util`. That
  also counts as a mention only if it spells a longer OLD that moves.
- A mention of a package that stays is reported only if it may be the start of another name, as
  `com/old/api` is in `com/old/api.txt`, `com/old/api-v1` and `Lcom/old/api;`.
- A descriptor or a signature that can't be parsed is left as it is, and so is a text constant that
  nothing known uses. Each is reported if it mentions an old package. So is a class's or a package's
  name with `.`, `;` or `[` in it, and a descriptor with a dot, though these are renamed if they can be.
- A type that can't be parsed, an unused text and a module's name don't count as naming a package, for
  the line about two that become one. Those lines are in the order of the new packages' UTF-8.
- An attribute with a standard name is unfamiliar on an owner that the standard doesn't give it to.
  On the right owner, a layout that can't be read refuses the class.
- An unfamiliar attribute that refers to a constant sees the new text if all known uses changed it,
  and otherwise the old one.
- Any class file version is accepted, but a kind of constant that Java 25 doesn't have is refused.
- Empty folders, file modes and times aren't copied.
- Inputs are read in the order named, classes first. A jar's entries are read in the order of their
  paths, as a folder's files are. Two entries with one path are two files for one output path.
- A message calls an entry `lib.jar!/com/old/A.class`. An entry that's marked as a link is a plain
  file, as it is to Java. A path such as `C:/a` counts as absolute.
- A jar is damaged if its two records of an entry disagree, if entries overlap, if a folder's entry
  has contents, or if there are bytes after its end.
- An output jar is refused (exit 1) if a path has a zero byte or is over 65,535 bytes, or if its
  paths and headers would take it to 4 GB. Its entries are all dated 1 February 1980.
- A file that ends in `.class` is a class, even in `META-INF/services/`. A file that a rename moves
  into that folder isn't a service file, and isn't left out for another.
- In a service file or a manifest, a line ends at LF, CR or both, and white space is any byte up to
  the space. `Main-Class` may be in any case. A name there that's written with slashes keeps them.
- A wrapped `Main-Class` has up to 72 bytes before each line ending, and no character is split. A
  mention elsewhere in the manifest is reported even if it's continued on the next line.
- A manifest is multi-release if any header in its main section is just `Multi-Release: true`, even one
  that Java would miss because it's continued, has no line ending, or is followed by a `false`.
- In the output, each `Multi-Release` header is then set to `true`, on one whole line. If there's none,
  it's added at the end of the main section, but before a last header that has no line ending, which
  Java ignores. Manifests are compared before that's done, and searched for mentions after.
- `-r META-INF=x` moves the manifest, so that the output has none, unless it has to be multi-release.
- A copy that equals an earlier one still gets any line that's its own, as for a wrong path. The
  summary counts the first copy. A "left out" line isn't repeated for an input that's named twice.
- If `META-INF/LICENSE` is the same in the second and third inputs and differs in the first, both get
  a "left out" line.
- A service file's name, and each of its lines up to any `#`, is taken for a class name if it has only
  letters, digits, `_$-./` and bytes outside ASCII. It then isn't searched for mentions, even if nothing
  in it was renamed. Any other line, such as `factory=com.old.A`, is searched, and doesn't count as a
  provider when the file is skipped.
- A skipped file that ends in `.class` is listed before the other files that were left out, since
  classes are read first. Two skipped entries of a jar that have one path get a line each.
- `--skip` doesn't get a jar past an entry that's encrypted, has another compression or has an unsafe
  path.
- A skipped file in a folder isn't opened, unless it's a service file. The folders below a PATH are
  still listed, so they have to be readable.
- In a PATH, a backslash is an ordinary character, since a file in a folder may have one in its name.
  Capitals and small letters differ, and `C:/a` counts as absolute.
- Skipping the main class doesn't change the manifest.
