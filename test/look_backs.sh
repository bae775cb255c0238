#!/bin/sh
# Runs reports that look back, and compares with the owner's numbers.
set -eu
. "$(dirname "$0")/support/expect.sh"
shop="$(dirname "$0")/shop"
sqlite3 shop.db < "$shop/data.sql"

cat > reports.metrics <<'END'
report monthly_growth
  show revenue, revenue_before, growth, revenue_last_year
  by month
  where year = 2027

report per_customer
  show revenue, customers_so_far, revenue_per_customer
  by quarter as period
  by regions.name as region
  where year >= 2026

report so_far
  show signups, customers_so_far, average_so_far
  by year
END

"$PROGRAM" build "$shop/shop.metrics" reports.metrics --out out > /dev/null

expect_rows monthly_growth <<'END'
month|revenue|revenue_before|growth|revenue_last_year
2027-01|120|80|0.5|40
2027-02|0|120|-1|0
2027-03|50|0|NULL|0
2027-04|0|50|-1|0
2027-11|0|0|NULL|160
2027-12|0|0|NULL|80
END

expect_rows per_customer <<'END'
period|region|revenue|customers_so_far|revenue_per_customer
2026-Q1|North|40|1|40
2026-Q4|North|180|2|90
2026-Q4|South|60|1|60
2027-Q1|North|120|2|60
2027-Q1|South|0|1|0
2027-Q1|NULL|50|1|50
END

expect_rows so_far <<'END'
year|signups|customers_so_far|average_so_far
2025|1|1|NULL
2026|2|3|70
2027|1|4|75
NULL|1|NULL|NULL
END
