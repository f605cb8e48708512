#!/bin/sh
# Tests the output and exit codes of the built program, $PROGRAM. It runs in an empty folder.
set -eu

# Runs a command, saves what it prints in the files out and err, and checks its exit code.
expect_exit() {
  expected_code=$1
  shift
  code=0
  "$@" > out 2> err || code=$?
  if [ "$code" != "$expected_code" ]; then
    echo "$*: expected exit code $expected_code, but got $code: $(cat err)"
    exit 1
  fi
}

expect_text() {
  grep -qF -- "$2" "$1" || { echo "expected '$2' in $1, but got: $(cat "$1")"; exit 1; }
}

# The smallest class, whose name is the three bytes of $1.
class() {
  printf '\312\376\272\276\0\0\0\75\0\3\1\0\3%s\7\0\1\0\41\0\2\0\0\0\0\0\0\0\0\0\0' "$1"
}

mkdir -p classes/a
class a/X > classes/a/X.class
class b/X > expected
expect_exit 0 "$PROGRAM" -r a=b classes -o renamed
cmp expected renamed/b/X.class

mkdir empty
expect_exit 0 "$PROGRAM" -r a=b classes -o empty
cmp expected empty/b/X.class

expect_exit 2 "$PROGRAM" -r a=c classes -o renamed
expect_text err 'already exists'

ln -s a/X.class classes/link.class
expect_exit 1 "$PROGRAM" -r a=b classes -o refused
expect_text err 'link'
expect_exit 1 "$PROGRAM" -r a=b --skip link.class classes -o refused
expect_text err 'link'
rm classes/link.class

mkfifo classes/pipe.class
expect_exit 1 "$PROGRAM" -r a=b classes -o refused
expect_text err 'special file'
[ ! -e refused ]

expect_exit 0 "$PROGRAM" --help
expect_text out usage
