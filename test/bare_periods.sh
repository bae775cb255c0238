#!/bin/sh
# Runs reports that go by each total's own date, and compares with the owner's numbers.
set -eu
. "$(dirname "$0")/support/expect.sh"
shop="$(dirname "$0")/shop"
sqlite3 shop.db < "$shop/data.sql"

cat > reports.metrics <<'END'
report monthly_review
  show revenue, shipped, refunded, later_refunded, net_revenue, signups
  by month

report regions_in_2026
  show revenue, refunded, signups
  by regions.name as region
  where year = 2026

report order_quarters
  show revenue, refunded
  by quarter(orders.placed_at)
  where quarter(orders.placed_at) >= '2026-Q4'
END

"$PROGRAM" build "$shop/shop.metrics" reports.metrics --out out > /dev/null

expect_rows monthly_review <<'END'
month|revenue|shipped|refunded|later_refunded|net_revenue|signups
2025-11|0|0|0|0|0|1
2026-01|40|40|0|0|40|0
2026-11|160|100|0|45|160|1
2026-12|80|60|5|0|75|1
2027-01|120|80|40|0|80|1
2027-03|50|50|0|0|50|0
NULL|0|120|0|0|0|1
END

expect_rows regions_in_2026 <<'END'
region|revenue|refunded|signups
North|220|0|1
South|60|5|1
END

expect_rows order_quarters <<'END'
quarter|revenue|refunded
2026-Q4|240|45
2027-Q1|170|0
END
