#!/bin/sh
# Runs the uses of a linked calendar that are allowed, and compares with the owner's numbers.
set -eu

cat > shop.metrics <<'END'
table fiscal_years
  key id
  column id number
  column name text

table calendar
  key day
  column day date
  column fiscal_year_id number
  column weekend boolean

table orders
  column placed_on date
  column shipped_on date
  column amount number

link fiscal: one fiscal_years(id) to many calendar(fiscal_year_id)
link placed: one calendar(day) to many orders(placed_on)
link shipped: one calendar(day) to many orders(shipped_on)

metric revenue = sum(orders.amount)
  dated orders.placed_on
metric revenue_before = previous(revenue)
metric revenue_so_far = running(revenue)
metric weekend_revenue = sum(orders.amount)
  where calendar.weekend = true via placed
  dated orders.placed_on
metric weekend_before = previous(weekend_revenue)

report january
  show revenue, revenue_before, revenue_so_far, weekend_before
  by month
  where month = '2027-01'

report shipped_at_weekends
  show revenue, revenue_before
  by month
  where calendar.weekend = true via shipped

report no_look_back
  show revenue
  by month
  where year(calendar.day) = 2027 via placed
END

sqlite3 shop.db <<'END'
CREATE TABLE fiscal_years (id INTEGER, name TEXT);
INSERT INTO fiscal_years VALUES (1, 'FY26'), (2, 'FY27');
CREATE TABLE calendar (day DATE, fiscal_year_id INTEGER, weekend BOOLEAN);
INSERT INTO calendar VALUES
  ('2026-12-10', 1, FALSE), ('2026-12-12', 1, TRUE), ('2027-01-05', 2, FALSE), ('2027-01-09', 2, TRUE);
CREATE TABLE orders (placed_on DATE, shipped_on DATE, amount NUMERIC);
INSERT INTO orders VALUES
  ('2026-12-10', '2026-12-12', 100), ('2026-12-12', '2027-01-05', 40),
  ('2027-01-05', '2027-01-09', 10), ('2027-01-09', NULL, 7);
END

"$PROGRAM" build shop.metrics --out out > /dev/null
for report in january shipped_at_weekends no_look_back; do
  sqlite3 -header shop.db < "out/$report.sql"
done > found

diff - found <<'END'
month|revenue|revenue_before|revenue_so_far|weekend_before
2027-01|17|140|157|40
month|revenue|revenue_before
2026-12|100|0
2027-01|10|100
2027-02|0|10
month|revenue
2027-01|17
END
