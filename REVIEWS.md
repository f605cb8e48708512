# Reviews

## 9 January 2027, at 03b7650

### What I tried
- 73 real jars, each as a jar and as a folder, in and out, and renamed there and back. Maven's 42 jars
  merged into one, all of JDK 25's classes, and jars from Info-ZIP, Python and `jar`.
- 2,500 random merges with `--skip`, against the same inputs without the skipped files, and 16,000
  damaged or cut jars and classes. None gave a difference, a panic or a partial output.
- Odd PATHs and file names, links, pipes, its own output as input, three runs with one output, a kill,
  and a full standard output.
- Files of 500 MB, 100,000 service files or folders, 65,534 to 65,536 entries, and a rename for each of
  the JDK's packages. None took over 10 s.
- Running outputs on the JVM, with services, modules, resources and a multi-release jar.

### Bugs, worst first
Each exits 0 with no line about the fault, though an empty report should mean that there's nothing to
look at (the ticket in f93f941). `app.jar` below is a program that runs: `com.old.Main` loads the
providers of `com.old.Codec`, and its service file lists `com.old.Fast`.

1. **One file name that isn't UTF-8 gives a jar that Java can't open at all.**

       mkdir res; echo x > "res/$(printf 'caf\351.txt')"
       repackage -r com.old=v2 app.jar res -o all.jar

   - Right: a jar that runs, or else a refusal or a line that names the file. The inputs run on the
     class path, and so does the output if it's a folder.
   - Seen: `java -jar all.jar` says "An unexpected error occurred while trying to open file", on Java
     17 and 25. `jar tf` says "invalid CEN header (bad entry name)". Neither names the file. The same
     happens if `res` is a zip with `café.txt` in code page 437.

2. **A NEW with a hyphen is accepted, and breaks the services that move.**

       repackage -r com.old=shaded.lib-2 app.jar -o all.jar

   - Right: exit 2, as for other names that aren't packages, or a line for the service file. Rule 11
     is there so that the providers are still found.
   - Seen: the classes load, and then `ServiceLoader` throws "Illegal provider-class name:
     shaded.lib-2.Fast".

3. **Moving two of a module's packages to one NEW writes an invalid `module-info.class`.** `m.jar` is
   `module m { exports com.old; exports org.old; }`, with `com.old.A` and `org.old.B`.

       repackage -r com.old=v2 -r org.old=v2 m.jar -o out.jar

   - Right: a module that loads, or else a refusal or a line. Nothing forbids two OLDs with one NEW.
   - Seen: `java -p out.jar -m m/v2.A` stops with "Exported package v2 already declared".

4. **In a service file, a name after a byte order mark is neither renamed nor reported.** The input
   is a folder whose `META-INF/services/com.old.Codec` holds `\xef\xbb\xbfcom.old.Fast\n`, with
   `-r com.old=v2`.
   - Right: `v2.Fast`, or "file mentions com.old" (rule 5), which the same bytes get in a `.txt` file.
   - Seen: `META-INF/services/v2.Codec` still says `com.old.Fast`. This is minor, since Java's own
     `ServiceLoader` refuses that file before the rename too.

### For the owner to decide
I saw each of these. README.md and NOTES.md allow them, or promise nothing there.

- **A provider can't be left out, though the ticket says that `--skip` leaves out the file at PATH.**
  Skipping `com/old/Fast.class` and its service file exits 2 (the first question in NOTES.md). Skipping
  just the class exits 0, with no line for the service file, and the jar then throws "Provider v2.Fast
  not found". So the safe command is refused, and the one that breaks the jar is accepted. I'd let
  `--skip` win, since the file gets its line.
- **A merged multi-release library runs its oldest classes.** The program's manifest is kept, and the
  library's `Multi-Release: true` is lost. A method that gave 11 on the class path gave 8 from the
  merged jar. The only line is the usual one for a manifest that differs, which nearly every merge has.
- **A file can move away from the string that finds it, with no line,** even with `--strings`.
  - With `-r com.old.util=v2.util`, `getResource("util/a.txt")` in `com.old.M` returns null.
  - With `-r com.old=v2 -r com.old.api=com.old.api`, the file `com/old/api.properties` moves, and
    `ResourceBundle.getBundle("com.old.api")` throws.
- **Some ordinary spellings get no line:** `"x\ncom.old.A"` and `"com\/old\/A"` in JSON, a name that's
  continued on the next line of a `.properties` file, `com\old\A` and `%20com.old.A`.
- **It can write a jar that it won't read.** A folder's `a\b.txt` or `C:/a` goes into an output jar,
  which is then refused as an input.
- **Memory can be far more than the input.** A jar of 128 KB with a path 32,000 folders deep took 6 GB.
  One of 2 MB with a 500 MB file took 2 GB.
- **`<(cat app.jar)` as an input** fails with "/dev/fd/63: access is denied" (exit 2), though a named
  pipe and `/dev/stdin` work.
