#!/bin/sh
# Renames what javac makes of test/sample, runs it, and compares it with what javac makes of the
# same sources after a rename by hand.
set -eu
here=$(dirname "$0")
. "$here/needs_jdk.sh"

sh "$here/reference/compile_sample.sh" "$here/sample"

# The JVM verifies and runs the renamed classes, whose strings are still the old ones.
"$PROGRAM" -r acme.lib=shaded.v2 before -o renamed > report
java -Xverify:all --module-path renamed --module sample/app.Main > printed
diff - printed <<'END'
Path[points=[Point[]], color=BLUE]
2
acme/lib/Box
shaded.v2.Box<L>$Lid<? super shaded.v2.shapes.Shape[]>
acme.library.Shelf
1.5
Lacme/lib/Tag; BLUE [Lshaded.v2.Box;
END

sed 's/#[0-9]*/#N/' report > listed
diff - listed <<'END'
shaded/v2/Box.class: string #N mentions acme.lib: "acme/lib/Box"
shaded/v2/Tag.class: string #N mentions acme.lib: "Lacme/lib/Tag;"
END

# With the strings renamed too, every byte is as javac would have written it.
"$PROGRAM" -r acme.lib=shaded.v2 --strings before -o with_strings > /dev/null
diff -r after with_strings
