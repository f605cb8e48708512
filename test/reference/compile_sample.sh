# Compiles the sample twice, into the working folder: as it is into before/, and into after/ with
# acme.lib changed to shaded.v2 in its sources. Its one argument is the sample's folder.
#
# src/golden holds a copy of both, for machines with no JDK. If the sample changes, empty that
# folder and run this there:
#
#     sh ../../test/reference/compile_sample.sh ../../test/sample
set -eu

compile() { javac --release 17 -g -parameters -d "$2" $(find "$1" -name '*.java' | sort); }

compile "$1" before

cp -R "$1" edited
mkdir edited/shaded
mv edited/acme/lib edited/shaded/v2
for source in $(find edited -name '*.java'); do
  sed 's|acme\([./]\)lib\([./;]\)|shaded\1v2\2|g' "$source" > next
  mv next "$source"
done

compile edited after
rm -r edited
