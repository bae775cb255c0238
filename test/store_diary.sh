#!/bin/sh
# Looks back by a diary that's keyed by a store and a day, and compares with the owner's numbers.
# Its link isn't on the date alone, so a report may use any column but its day.
set -eu
. "$(dirname "$0")/support/expect.sh"

cat > shop.metrics <<'END'
table diary
  key store_id, day
  column store_id number
  column day date
  column weather text

table orders
  column store_id number
  column placed_on date
  column amount number

link entry: one diary(store_id, day) to many orders(store_id, placed_on)

metric revenue = sum(orders.amount)
  dated orders.placed_on
metric revenue_before = previous(revenue)
metric growth = revenue / previous(revenue) - 1

report by_weather
  show revenue, revenue_before
  by month
  by diary.weather
  where year = 2027

report all_months
  show revenue, growth
  by month
  total
END

sqlite3 shop.db <<'END'
CREATE TABLE diary (store_id INTEGER, day DATE, weather TEXT);
INSERT INTO diary VALUES (1, '2026-12-10', 'rain'), (1, '2027-01-05', 'rain'), (2, '2027-01-05', 'sun');
CREATE TABLE orders (store_id INTEGER, placed_on DATE, amount NUMERIC);
INSERT INTO orders VALUES (1, '2026-12-10', 100), (1, '2027-01-05', 40), (2, '2027-01-05', 10);
END

"$PROGRAM" build shop.metrics --out out > /dev/null

expect_rows by_weather <<'END'
month|weather|revenue|revenue_before
2027-01|rain|40|100
2027-01|sun|10|0
2027-02|rain|0|40
2027-02|sun|0|10
END

# With no bare filter, both sides of the total row's growth have every row.
expect_rows all_months <<'END'
month|revenue|growth|is_total
2026-12|100|NULL|0
2027-01|50|-0.5|0
2027-02|0|-1|0
NULL|150|0|1
END
