#!/bin/sh
# Looks back at full size: a catalog of 1,000 dated tables and 2,000 reports, and then ten years of
# days for 50 shops. Joining each day to all those before it would take minutes.
set -eu
ulimit -t 60

awk 'BEGIN {
  for (t = 0; t < 1000; t++) {
    printf "table t%d\n  key id\n  column id number\n  column parent number\n  column day date\n", t
    for (c = 0; c < 30; c++) printf "  column c%d number\n", c
    if (t > 0) printf "link l%d: one t%d(id) to many t%d(parent)\n", t, int((t - 1) / 2), t
    printf "metric a%d = sum(t%d.c0)\n  dated t%d.day\n", t, t, t
    printf "metric b%d = average(t%d.c1)\n  dated t0.day\n", t, t
    printf "metric growth%d = a%d / previous(a%d) - year_before(b%d)\n", t, t, t, t
    printf "metric so_far%d = running(a%d) / running(b%d)\n", t, t, (t * 7 + 1) % 1000
  }
  for (r = 0; r < 2000; r++) {
    printf "report r%d\n  show growth%d, so_far%d\n", r, r % 1000, (r * 13) % 1000
    printf "  by month\n  by t0.c2\n  where year = 2027\n"
  }
}' > history.metrics
"$PROGRAM" build history.metrics --out out > written
test "$(wc -l < written)" -eq 2001

awk '{ print } /^report/ { print "  total" }' history.metrics > totaled.metrics
"$PROGRAM" build totaled.metrics --out out > written
test "$(grep -l is_total out/*.sql | wc -l)" -eq 2000

cat > sales.metrics <<'END'
table sales
  column shop number
  column day date
metric sold = count(sales)
  dated sales.day
metric so_far = running(sold)
report daily
  show so_far
  by day
  by sales.shop
report daily_with_total
  show so_far, sold
  by day
  by sales.shop
  total
END
"$PROGRAM" build sales.metrics --out daily > /dev/null

# Shop n sells once a day, and closes n days before the end.
sqlite3 sales.db "CREATE TABLE sales AS
  WITH RECURSIVE numbers(n) AS (SELECT 0 UNION ALL SELECT n + 1 FROM numbers WHERE n < 3651)
  SELECT shops.n AS shop, date('2017-01-01', days.n || ' days') AS day
  FROM numbers AS shops, numbers AS days WHERE shops.n < 50 AND days.n + shops.n <= 3651"
sqlite3 sales.db < daily/daily.sql > found
test "$(wc -l < found)" -eq $((3652 * 50))
test "$(tail -n 1 found)" = '2026-12-31|49|3603'

sqlite3 sales.db < daily/daily_with_total.sql > found
test "$(wc -l < found)" -eq $((3652 * 50 + 1))
sold=$((3652 * 50 - 49 * 50 / 2))
test "$(tail -n 1 found)" = "||$sold|$sold|1"
