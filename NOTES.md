# Notes

## Open questions
None.

## Rules that must always hold
1. Every place where a class file names a class of a moved package names its new package afterward.
2. My strings don't change unless I ask, even one that shares its constant with a class name.
3. A package matches only as a whole name: moving `com.old` leaves `com.older` and `org.com.old` alone.
4. No constant changes its number, and no instruction byte changes.
5. An unfamiliar attribute is copied byte for byte, and I'm told of it, and of any text that may
   still mention an old name. README.md's known limits list the mentions that get no line.
6. I get all of the output or none of it, and no file of mine is overwritten.
7. I'm told of each class that was at the wrong path, each moved class with a native method, and each
   zip or gzip file that was copied.
8. The spellings `-Dcom.old` and `com\.old` are reported only at a whole name, and never rewritten.
   README.md's known limits say where a service file hides one.
9. A jar gives the same files as its unpacked folder, and an output jar holds just what the output
   folder would. The same inputs always give the same bytes.
10. No input file is lost in silence: it's in the output, or an equal copy is, or the report names it.
11. Every provider that an input listed for a service is still listed for it, under their new names.
12. `--skip` leaves out only files at or below a PATH that I gave, and lists each one. The other files
    come out as they would if those had never been in the inputs.
13. No class file has two of the packages that it names made one without a line, and no other class
    file gets that line.
14. If an input's manifest is multi-release and isn't skipped, the output's is too.
15. Every path in a jar that's written is valid UTF-8.

## Other rules

### The command line
- All renames apply at once, and only one to each name, so two packages can swap. Classes in no package
  can't be moved.
- A package is the same with dots or with slashes, and naming one OLD twice is an error.
- A NEW that's the same as its OLD may have a hyphen or start with a digit. Any NEW's later parts may
  start with a digit, as in `shaded.2x`. Characters outside ASCII aren't checked.
- A named file is a jar if it starts with `PK`, and otherwise a class, which is never skipped.
- Inputs are read in the order named, classes first, and each one's files in the order of their paths.
- Empty folders, file modes and times aren't copied.
- The output is built under a temporary name beside it. A run that's killed may leave that there, as a
  hidden file or `.partial-tree-of-FOLDER`, until the next run with the same output.

### Classes
- Any class file version is accepted, but a kind of constant that Java 25 doesn't have is refused.
- A class is written to the path that its new name gives. A folder above its package, such as
  `META-INF/versions/9/`, is kept, and other files in that folder move within it too.
- If a string and a name share a constant, the string keeps it, and the name gets a new one at the end.
- Module names, source file names and member names (even `$SwitchMap$com$old$Color`) never change, and
  nor does a text that nothing known uses. Member names aren't reported.
- A type is malformed if it can't be parsed, and is then left as it is. That includes a rare signature
  that the standard allows but Java's reflection can't read, such as `<A:T:Lx/B;>`. A descriptor with a
  dot, and a class's or a package's name with `.`, `;` or `[`, are reported as malformed types are, but
  are renamed if they can be. In a signature, a dot starts an inner class.
- An attribute with a standard name is unfamiliar on an owner that the standard doesn't give it to.
  On the right owner, a layout that can't be read refuses the class.
- An unfamiliar attribute that refers to a constant sees the new text if all known uses changed it,
  and otherwise the old one.
- For rule 13, a class names its own package, and one that doesn't move counts too. A string, a type
  that can't be parsed, an unused text and a module's name don't name one. The class is still written,
  with a line for each such new package, in the order of their UTF-8.

### Mentions and strings
- A mention is OLD as a whole word, with dots or slashes. It doesn't count inside the name of a package
  that stays, unless that may be the start of another name, as `com/old/api` is in `com/old/api.txt`,
  `com/old/api-v1` and `Lcom/old/api;`.
- A text is also reported if it would be with two spaces for each `-D`, and without the backslashes
  just before each dot. The line quotes the real text, and names a package that's spelled plainly if
  one is left.
- A file is binary if it has a control character that isn't white space. There a mention may also
  start one byte after any control character, since that byte may be its length.
- If the folder above a class's package mentions an old package, it gets one line. Another file's path
  is reported if it mentions one, apart from the package that it moved with and the folder above that.
- A string in an annotation counts as a string. So does a class name that a compiler stored as one,
  as for a serializable lambda or in Kotlin's metadata: such classes need `--strings`.
- `--strings` knows `com.old.A`, `com/old/A` and `Lcom/old/A;`. It leaves and reports a mention
  that touches a hyphen or a character outside ASCII, continues a longer dotted or slashed name, or
  follows `//`. But a dotted package may follow a folder, as in `services/com.old.A`. A package of
  one word may not, and is renamed only if a dot or a slash and a name follow it. In `com.old\.util`,
  OLD is renamed, and the string is also reported only if it spells a longer OLD that moves.

### The report
- A class's lines for native methods and for a wrong path follow its others, in that order, and come
  before its folder's. Another file's lines are for its name, for being compressed, for its contents
  and for a `Class-Path`, in that order. Files that were left out are listed in the order read.
- A file counts as zip or gzip if it starts with the bytes 50 4b 03 04 or 1f 8b, whatever its name.
- An equal copy repeats no line, but gets any that's its own, as for a wrong path. The summary counts
  the first copy.
- Each file that's left out gets a line, even if it equals one from another input, or is a second
  skipped entry with the same path. But no line is repeated for an input that's named twice.

### Jars
- A message calls an entry `lib.jar!/com/old/A.class`. An entry that's marked as a link is a plain
  file, as it is to Java. Two entries with one path are two files for one output path.
- A jar is damaged if a checksum or a size is wrong, if its two records of an entry disagree, if entries
  overlap, if a folder's entry has contents, or if there are bytes after its end.
- A path such as `C:/a` counts as absolute, in a jar or as a PATH.
- An output jar is refused (exit 1) if a path has a zero byte, is over 65,535 bytes or isn't UTF-8, and
  the message names that path. An output folder takes a path that isn't UTF-8. A jar is also refused if
  its paths and headers would take it to 4 GB. Its entries are all dated 1 February 1980.

### META-INF
- Only the `META-INF` at the top of an input counts. Signatures are the `.SF`, `.RSA`, `.DSA` and `.EC`
  files directly in it, and service files are directly in their folders. The names of signatures and of
  the manifest count only in capitals, though Java takes any case.
- A file that ends in `.class` is a class, even in `META-INF/services/`. A file that a rename moves
  into that folder isn't a service file, and isn't left out for another.
- In a service file or a manifest, a line ends at LF, CR or both, and white space is any byte up to
  the space. A name there that's written with slashes keeps them.
- A service file's name, each of its lines up to any `#`, and the value of `Main-Class` are taken for
  class names if they have only letters, digits, `_$-./` and bytes outside ASCII. They then aren't
  searched for mentions, even if nothing in them was renamed. Other text is searched, such as a comment,
  another header or `factory=com.old.A`, and doesn't count as a provider.
- `Main-Class`, `Class-Path` and `Multi-Release` count only in the manifest's main section, in any case.
  Only the output's own manifest gets the line for a `Class-Path`.
- A wrapped `Main-Class` has up to 72 bytes before each line ending, and no character is split. A
  mention elsewhere in the manifest is reported even if it's continued on the next line.
- A manifest is multi-release if any header is just `Multi-Release: true`, even one that Java would miss
  because it's continued, has no line ending, or is followed by a `false`. In the output, each
  `Multi-Release` header is then set to `true`, on one whole line, even if it said `false`. If there's
  none, it's added at the end of the main section, but before a last header that has no line ending,
  which Java ignores. The rest stays. Manifests are compared before that's done, and searched for
  mentions after.
- `-r META-INF=x` moves the manifest, so that the output has none, unless it has to be multi-release.

### Skipping
- A PATH is matched by whole parts, and needn't match anything. One `/` at its end is ignored, a
  backslash is an ordinary character, and capitals and small letters differ. It can't be absolute, or
  have an empty, `.` or `..` part.
- A skipped file isn't searched, compared or counted, and needn't be a valid class. But a link is still
  refused, and so is a jar that's bad or too large.
- A skipped file in a folder isn't opened, unless it's a service file, whose providers have to stay in
  the same service after renaming. The folders below a PATH are still listed, so they have to be
  readable.
