#!/bin/sh
# Looks back from every month of some years that end or begin a century, or the calendar itself. The
# expected periods come from SQLite's own date functions, which the queries don't use.
set -eu

cat > days.metrics <<'END'
table days
  column day date
metric day_count = count(days)
  dated days.day
metric before = previous(day_count)
metric last_year = year_before(day_count)
END

sqlite3 days.db "CREATE TABLE days AS
  WITH RECURSIVE offsets(n) AS (SELECT 0 UNION ALL SELECT n + 1 FROM offsets WHERE n < 729),
    starts(day) AS (VALUES ('0001-01-01'), ('0999-01-01'), ('2099-01-01'), ('9998-01-01'))
  SELECT date(day, n || ' days') AS day FROM starts, offsets"

# Takes a period, its length, and the SQL that names the one that `day` is in. SQLite gives NULL for
# a date after 9999.
check() {
  printf 'report r\n  show day_count, before, last_year\n  by %s\n' "$1" > report.metrics
  "$PROGRAM" build days.metrics report.metrics --out out > /dev/null
  sqlite3 days.db < out/r.sql > found
  sqlite3 days.db "SELECT $3, SUM(kind = 0), SUM(kind = 1), SUM(kind = 2) FROM (
      SELECT 0 AS kind, day FROM days
      UNION ALL SELECT 1, date(day, 'start of month', '$2') FROM days
      UNION ALL SELECT 2, date(day, 'start of month', '1 year') FROM days
    ) WHERE day IS NOT NULL GROUP BY 1 ORDER BY 1" | diff - found
}

check year '1 year' "strftime('%Y', day)"
check quarter '3 months' "strftime('%Y-Q', day) || ((strftime('%m', day) + 2) / 3)"
check month '1 month' "strftime('%Y-%m', day)"
test "$(wc -l < found)" -eq 132
