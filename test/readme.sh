#!/bin/sh
# Runs the example in README.md, and checks that it prints what's shown there.
set -eu
readme="$(dirname "$0")/../README.md"

# Prints the fenced block that follows the line that begins with these words.
block_after() {
  sed -n "/^$1/,/^\`\`\`\$/p" "$readme" | sed '1,/^```/d; $d'
}

mkdir out
ln -s "$PROGRAM" out/metrics
block_after 'This example finds' > example.sh
block_after 'It prints this' > expected
test -s expected
sh -e example.sh > found
diff expected found
