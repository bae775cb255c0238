#!/bin/sh
# Runs a ratio of two tables that have dates but no link, and compares with the owner's numbers.
set -eu

cat > shop.metrics <<'END'
table ads
  column day date
  column cost number

table customers
  column joined_on date

metric ad_spend = sum(ads.cost)
  dated ads.day
metric signups = count(customers)
  dated customers.joined_on
metric cost_per_signup = ad_spend / signups

report cost
  show cost_per_signup
  by month
END

sqlite3 shop.db <<'END'
CREATE TABLE ads (day DATE, cost NUMERIC);
INSERT INTO ads VALUES ('2026-12-01', 30), ('2026-12-15', 20), ('2027-01-04', 12);
CREATE TABLE customers (joined_on DATE);
INSERT INTO customers VALUES ('2026-12-02'), ('2026-12-20'), ('2027-01-05');
END

"$PROGRAM" build shop.metrics --out out > /dev/null
sqlite3 -header shop.db < out/cost.sql > found

diff - found <<'END'
month|cost_per_signup
2026-12|25.0
2027-01|12.0
END
