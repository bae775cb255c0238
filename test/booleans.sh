#!/bin/sh
# SQLite takes TRUE for a column's name if the table has such a column, as a pivot table may.
set -eu

cat > tests.metrics <<'END'
table tests
  column passed boolean
metric passes = count(tests)
  where tests.passed = true
metric failures = count(tests)
  where tests.passed in (false)
report results
  show passes, failures
END

"$PROGRAM" build tests.metrics --out out > /dev/null
sqlite3 tests.db 'CREATE TABLE tests (passed, "True", "False");
  INSERT INTO tests VALUES (1, 5, 2), (1, 7, 0), (0, 4, 3)'
test "$(sqlite3 tests.db < out/results.sql)" = '2|1'
