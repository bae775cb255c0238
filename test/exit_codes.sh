#!/bin/sh
# Checks what the built program prints, and exits with, for a missing file and for --help.
set -eu
. "$(dirname "$0")/support/expect.sh"

expect_exit 2 "$PROGRAM" check missing
expect_text err 'no such file or folder'

expect_exit 0 "$PROGRAM" --help
expect_text out usage
