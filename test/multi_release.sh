#!/bin/sh
# Merges a program with a multi-release library, whose newer class has to be the one that runs.
set -eu
. "$(dirname "$0")/needs_jdk.sh"

for version in 8 9; do
  echo "package com.old; public class Lib { public static int get() { return $version; } }" > Lib.java
  javac --release 9 -d "lib$version" Lib.java
done
jar --create --file lib.jar -C lib8 . --release 9 -C lib9 .

cat > Main.java <<'END'
public class Main {
  public static void main(String[] args) { System.out.println(com.old.Lib.get()); }
}
END
javac -d app -cp lib.jar Main.java
mkdir app/META-INF

# Java doesn't read a last line that has no ending.
for rest in '\r\n' '' 'multi-release: false\n' 'Multi-Release: tr\r\n ue\r\n' 'Multi-Release: true' 'junk'; do
  printf "Manifest-Version: 1.0\r\nMain-Class: Main\r\n$rest" > app/META-INF/MANIFEST.MF
  "$PROGRAM" -r com.old=v2 app lib.jar -o all.jar > report
  echo 'META-INF/MANIFEST.MF: the copy in lib.jar differs, and was left out' | diff - report
  # With junk in its manifest, a jar runs only from the class path, merged or not.
  if [ "$rest" = junk ]; then java -cp all.jar Main; else java -jar all.jar; fi > printed
  echo 9 | diff - printed
  rm all.jar
done
