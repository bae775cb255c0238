# Helpers for the shell scripts in the folder above.

# Runs a report's query on shop.db, and compares its rows with standard input. SQLite writes a whole
# quotient as 40.0.
expect_rows() {
  sqlite3 -header -nullvalue NULL shop.db < "out/$1.sql" | sed -E 's/\.0(\||$)/\1/g' > found
  diff - found
}

# Runs a command, saves what it prints in the files out and err, and checks its exit code.
expect_exit() {
  expected_code=$1
  shift
  code=0
  "$@" > out 2> err || code=$?
  if [ "$code" != "$expected_code" ]; then
    echo "$*: expected exit code $expected_code, but got $code: $(cat err)"
    exit 1
  fi
}

expect_text() {
  grep -qF -- "$2" "$1" || { echo "expected '$2' in $1, but got: $(cat "$1")"; exit 1; }
}
