#!/bin/sh
# Does the whole job with the JDK's own tools: two jars go in, one of them signed, and the jar that
# comes out runs and finds the providers of both.
set -eu
. "$(dirname "$0")/needs_jdk.sh"

cat > Codec.java <<'END'
package com.old;
public interface Codec {}
END
cat > Main.java <<'END'
package com.old;
public class Main {
  public static void main(String[] args) {
    for (Codec codec : java.util.ServiceLoader.load(Codec.class)) {
      System.out.println(codec.getClass().getName());
    }
  }
}
END
echo 'package com.old; public class Fast implements Codec {}' > Fast.java
echo 'package com.old; public class Slow implements Codec {}' > Slow.java

javac -d app Main.java Codec.java Fast.java
javac -d lib -cp app Slow.java
mkdir -p app/META-INF/services lib/META-INF/services
printf com.old.Fast > app/META-INF/services/com.old.Codec
printf com.old.Slow > lib/META-INF/services/com.old.Codec
jar --create --file app.jar --main-class com.old.Main -C app .
jar --create --file lib.jar -C lib .

keytool -genkeypair -keystore keys -storepass secret -alias a -keyalg EC -dname CN=test 2> /dev/null
jarsigner -keystore keys -storepass secret lib.jar a > /dev/null

# The second name is long enough that Main-Class has to be wrapped.
for new in v2 "shaded.$(printf %080d 0 | tr 0 x).com.old"; do
  "$PROGRAM" -r "com.old=$new" app.jar lib.jar -o all.jar > report
  diff - report <<'END'
META-INF/A.EC: signature in lib.jar was left out
META-INF/A.SF: signature in lib.jar was left out
META-INF/MANIFEST.MF: the copy in lib.jar differs, and was left out
END

  java -jar all.jar > printed
  printf '%s\n' "$new.Fast" "$new.Slow" | diff - printed

  # This reads from the front, and never looks at the directory.
  jar --list < all.jar | head -2 > first
  printf '%s\n' META-INF/ META-INF/MANIFEST.MF | diff - first
  rm all.jar
done

# Java can't open a jar that has a path which isn't UTF-8, so none is written.
mkdir latin1 utf8
echo x > "latin1/$(printf 'caf\351.txt')"
echo x > utf8/café.txt
code=0
"$PROGRAM" -r com.old=v2 app.jar latin1 -o all.jar > report || code=$?
[ "$code" = 1 ]
[ ! -e all.jar ]
"$PROGRAM" -r com.old=v2 app.jar utf8 -o all.jar > report
java -jar all.jar > printed
echo v2.Fast | diff - printed
rm all.jar

# Two modular jars merge once their module-info.class files are skipped.
for name in app lib; do
  echo "module $name {}" > module-info.java
  javac -d "$name-module" module-info.java
done
jar --update --file app.jar -C app-module .
jar --update --file lib.jar -C lib-module .

"$PROGRAM" -r com.old=v2 --skip module-info.class app.jar lib.jar -o all.jar > report
[ "$(grep -c '^module-info.class: .* as asked$' report)" = 2 ]
java -jar all.jar > printed
printf '%s\n' v2.Fast v2.Slow | diff - printed
