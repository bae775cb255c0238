#!/bin/sh
# Tests the output and exit codes of the built program, $PROGRAM. It runs in an empty folder.
set -eu

# Runs a command, saves what it prints in the files out and err, and checks its exit code.
expect_exit() {
  expected_code=$1
  shift
  code=0
  "$@" > out 2> err || code=$?
  if [ "$code" != "$expected_code" ]; then
    echo "$*: expected exit code $expected_code, but got $code: $(cat err)"
    exit 1
  fi
}

expect_text() {
  grep -qF -- "$2" "$1" || { echo "expected '$2' in $1, but got: $(cat "$1")"; exit 1; }
}

expect_exit 2 "$PROGRAM" check missing
expect_text err 'no such file or folder'

expect_exit 0 "$PROGRAM" --help
expect_text out usage

# A symbolic link is somebody's own work, whatever it leads to.
printf 'table t\nmetric m = count(t)\n' > shared
for name in a b; do printf 'report %s\n  show m\n' "$name" > "$name"; done
expect_exit 0 "$PROGRAM" build shared b --out built
mkdir built/kept
mv built/b.sql built/kept
ln -s kept/b.sql built/b.sql
ln -s ../shared built/outside.sql

expect_exit 2 "$PROGRAM" build shared a b --out built
expect_text err "b.sql wasn't generated"
test ! -e built/a.sql

expect_exit 0 "$PROGRAM" build shared a --out built
test -L built/b.sql
test -L built/outside.sql
