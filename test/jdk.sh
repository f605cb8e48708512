#!/bin/sh
# The largest input at hand: moves the package `java` in all of the JDK's own classes, and compares
# each with what the ASM library makes of it.
set -eu
reference=$(dirname "$0")/reference/CompareWithAsm.java
asm=jdk.internal.org.objectweb.asm

if ! javap "$asm.ClassWriter" 2> /dev/null | grep -q visitPermittedSubclassExperimental; then
  echo "this needs JDK 17, for the copy of ASM inside it" > "$SKIP_FILE"
  exit 0
fi

home=$(java -XshowSettings:properties -version 2>&1 | sed -n 's/^ *java.home = //p')
"$home/bin/jimage" extract --dir before "$home/lib/modules"

"$PROGRAM" -r java=moved.away before -o after > report
java --add-exports "java.base/$asm=ALL-UNNAMED" --add-exports "java.base/$asm.commons=ALL-UNNAMED" \
  "$reference" before after java moved/away

# With nothing to rename, every byte stays the same.
"$PROGRAM" -r no.such=other --strings before -o same > /dev/null
diff -r before same
