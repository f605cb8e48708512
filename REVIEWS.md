# Reviews

## 9 January 2027, at 03b7650

### What I tried
- 73 real jars, each as a jar and as a folder, in and out, and renamed there and back. Maven's 42 jars
  merged into one, all of JDK 25's classes, and jars from Info-ZIP, Python and `jar`.
- 2,500 random merges with `--skip`, against the same inputs without the skipped files, and 16,000
  damaged or cut jars and classes. None gave a difference, a panic or a partial output.
- Odd PATHs and file names, links, pipes, its own output as input, three runs with one output, a kill,
  and a full standard output.
- Files of 500 MB, 100,000 service files or folders, 65,534 to 65,536 entries, and a rename for each of
  the JDK's packages. None took over 10 s.
- Running outputs on the JVM, with services, modules, resources and a multi-release jar.

### Bugs, worst first
Each exits 0 with no line about the fault, though an empty report should mean that there's nothing to
look at (the ticket in f93f941). `app.jar` below is a program that runs: `com.old.Main` loads the
providers of `com.old.Codec`, and its service file lists `com.old.Fast`.

1. **One file name that isn't UTF-8 gives a jar that Java can't open at all.**

       mkdir res; echo x > "res/$(printf 'caf\351.txt')"
       repackage -r com.old=v2 app.jar res -o all.jar

   - Right: a jar that runs, or else a refusal or a line that names the file. The inputs run on the
     class path, and so does the output if it's a folder.
   - Seen: `java -jar all.jar` says "An unexpected error occurred while trying to open file", on Java
     17 and 25. `jar tf` says "invalid CEN header (bad entry name)". Neither names the file. The same
     happens if `res` is a zip with `café.txt` in code page 437.

2. **A NEW with a hyphen is accepted, and breaks the services that move.**

       repackage -r com.old=shaded.lib-2 app.jar -o all.jar

   - Right: exit 2, as for other names that aren't packages, or a line for the service file. Rule 11
     is there so that the providers are still found.
   - Seen: the classes load, and then `ServiceLoader` throws "Illegal provider-class name:
     shaded.lib-2.Fast".

3. **Moving two of a module's packages to one NEW writes an invalid `module-info.class`.** `m.jar` is
   `module m { exports com.old; exports org.old; }`, with `com.old.A` and `org.old.B`.

       repackage -r com.old=v2 -r org.old=v2 m.jar -o out.jar

   - Right: a module that loads, or else a refusal or a line. Nothing forbids two OLDs with one NEW.
   - Seen: `java -p out.jar -m m/v2.A` stops with "Exported package v2 already declared".

4. **In a service file, a name after a byte order mark is neither renamed nor reported.** The input
   is a folder whose `META-INF/services/com.old.Codec` holds `\xef\xbb\xbfcom.old.Fast\n`, with
   `-r com.old=v2`.
   - Right: `v2.Fast`, or "file mentions com.old" (rule 5), which the same bytes get in a `.txt` file.
   - Seen: `META-INF/services/v2.Codec` still says `com.old.Fast`. This is minor, since Java's own
     `ServiceLoader` refuses that file before the rename too.

### For the owner to decide
I saw each of these. README.md and NOTES.md allow them, or promise nothing there.

- **A provider can't be left out, though the ticket says that `--skip` leaves out the file at PATH.**
  Skipping `com/old/Fast.class` and its service file exits 2 (the first question in NOTES.md). Skipping
  just the class exits 0, with no line for the service file, and the jar then throws "Provider v2.Fast
  not found". So the safe command is refused, and the one that breaks the jar is accepted. I'd let
  `--skip` win, since the file gets its line.
- **A merged multi-release library runs its oldest classes.** The program's manifest is kept, and the
  library's `Multi-Release: true` is lost. A method that gave 11 on the class path gave 8 from the
  merged jar. The only line is the usual one for a manifest that differs, which nearly every merge has.
- **A file can move away from the string that finds it, with no line,** even with `--strings`.
  - With `-r com.old.util=v2.util`, `getResource("util/a.txt")` in `com.old.M` returns null.
  - With `-r com.old=v2 -r com.old.api=com.old.api`, the file `com/old/api.properties` moves, and
    `ResourceBundle.getBundle("com.old.api")` throws.
- **Some ordinary spellings get no line:** `"x\ncom.old.A"` and `"com\/old\/A"` in JSON, a name that's
  continued on the next line of a `.properties` file, `com\old\A` and `%20com.old.A`.
- **It can write a jar that it won't read.** A folder's `a\b.txt` or `C:/a` goes into an output jar,
  which is then refused as an input.
- **Memory can be far more than the input.** A jar of 128 KB with a path 32,000 folders deep took 6 GB.
  One of 2 MB with a 500 MB file took 2 GB.
- **`<(cat app.jar)` as an input** fails with "/dev/fd/63: access is denied" (exit 2), though a named
  pipe and `/dev/stdin` work.

## 9 January 2027, second review, at dad364d

The code is the same as above, so those findings are still open. I didn't repeat them, and I didn't
check README.md's proved section.

### What I tried
- Running renamed programs: javac 25 (which then wrote the same classes as before), Maven with three
  of its libraries moved, and a class with pattern switches, records and a serializable lambda.
- One folder packed 27 ways that Java can open: by Go at each level, zlib's five strategies, Java's zip
  file system, and Info-ZIP streamed or with Zip64. Each gave the folder's output and report.
- Renames that make two names one, odd NEWs, a signed jar signed again, JNI, and merging jars that have
  a `Class-Path`, an index or just one module.
- Inputs and outputs named through links, as `.` or with odd characters, and 3,000 inputs.
- During a run: removing an input file, swapping it for a link or a pipe, and creating the output. Also
  a limit on file size. Each exited 2, saved nothing and overwrote nothing.
- A file of 2.2 GB in a folder (22 s, 7 GB of memory), and 200 renames over 100 MB of text (13 s).

### Bugs, worst first

1. **A class that names both `com.old.A` and `v2.A` comes out invalid, with exit 0 and an empty
   report.** A library that supports two versions of an API does this, as with `javax.inject` and
   `jakarta.inject`. Compile these against both packages, and put just their classes in `in`:

       class Both implements com.old.A, v2.A {}
       class Over { static void f(com.old.A a) {} static void f(v2.A a) {} }
       @com.old.T @v2.T class Ann {}    // both are kept at run time

       repackage -r com.old=v2 in -o out.jar

   - Right: a refusal, as when two different classes get one path, or a line for each class. An empty
     report should mean that there's nothing to look at (the ticket in f93f941).
   - Seen: all three work before. Afterward the JVM throws `ClassFormatError` for `Both` ("Duplicate
     interface name") and for `Over` ("Duplicate method name"), and `Ann.class.getAnnotations()` throws
     `AnnotationFormatError`. The first review's bug 3 is the like case in a module.

2. **A path or an option in a service file is neither renamed nor reported.** `in` holds
   `com/old/a.txt`, and `META-INF/services/x.Y` with the line `/com/old/a.txt`. Use `-r com.old=v2`.
   - Right: "META-INF/services/x.Y: file mentions com.old". NOTES.md says that a mention is reported in
     a line that's no class name, and the same line is reported in a `.txt` file.
   - Seen: exit 0 and an empty report. The file moves to `v2/a.txt`, and the line stays. Nor is
     `-Dcom.old.debug` reported there (rule 8), or a service file named `default-com.old.Codec`. This is
     minor, since only a library's own loader would read such a file.

3. **An input in a folder that doesn't exist gets the wrong error.** With no `target` folder:

       repackage -r com.old=v2 target/app.jar -o out.jar

   - Right: "target/app.jar: no such file or folder", as when only the jar is missing.
   - Seen: `Limits: denied a read of "target", which package.stet doesn't list`, and then
     "target/app.jar: access is denied". The exit code is right (2), but a typo or an unbuilt project
     looks like a matter of permissions.

4. **`-o .` is refused in an empty folder.** Minor.

       mkdir out; cd out; repackage -r com.old=v2 ../app.jar -o .

   - Right: the files in `out`, since README.md asks only that the folder be new or empty. Or else a
     message that says what's wrong.
   - Seen: exit 2 and ".: the path or the operation is invalid". `-o "$PWD"` exits 0, but it replaces
     the folder, so `ls` in that shell shows nothing until you enter it again.

### For the owner to decide
I saw each of these. The tickets allow them, or promise nothing there.

- **A merged jar can still load the old library.** If `app.jar`'s manifest has `Class-Path: lib.jar`,
  README.md's first example keeps that header, and writes `all.jar` beside `lib.jar`.
  - `java -jar all.jar` then finds a provider of a service that didn't move twice, as `v2.L` and as
    `com.old.L`.
  - With `-cp all.jar:lib2.jar`, code that wants version 2 of `com.old` gets version 1. That defeats the
    purpose in SPEC.md.
  - The only line is the usual one for the library's manifest. I'd add one for a `Class-Path` that's kept.
- **Moving two packages to one NEW can change an answer, with no line.** `com.old.Base` and its subclass
  `org.old.Sub` each have a package-private `limit()`. After `-r com.old=v2 -r org.old=v2`, one overrides
  the other, and a program that printed 10 printed 99. A line whenever two packages become one would
  cover this, and the first review's bug 3.
- **A native method can break in a class that doesn't move.** `app.N` has the native methods
  `f(com.old.A)` and `f(int)`, so the JNI name of the first spells its parameter's type. After the rename
  it throws `UnsatisfiedLinkError`. The ticket in f93f941 asks for no line when the class stays.
- **If just one input is a module, the merged jar becomes that module.** A plain `app.jar` and a modular
  `lib.jar` ran on the module path. `all.jar` is the module `lib`, and there `app.Main` can't be found.
  No line names `module-info.class`. `java -jar` works.
- **A NEW that Java can't use is accepted, with no line.** `java.x` gives "Prohibited package name", and
  `2x` breaks services as the hyphen does in the first review's bug 2.
