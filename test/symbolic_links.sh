#!/bin/sh
# A symbolic link in the output folder is somebody's own work, whatever it leads to.
set -eu
. "$(dirname "$0")/support/expect.sh"

printf 'table t\nmetric m = count(t)\n' > shared
for name in a b; do printf 'report %s\n  show m\n' "$name" > "$name"; done
expect_exit 0 "$PROGRAM" build shared b --out built
mkdir built/kept
mv built/b.sql built/kept
ln -s kept/b.sql built/b.sql
ln -s ../shared built/outside.sql

expect_exit 2 "$PROGRAM" build shared a b --out built
expect_text err "b.sql wasn't generated"
test ! -e built/a.sql

expect_exit 0 "$PROGRAM" build shared a --out built
test -L built/b.sql
test -L built/outside.sql
