#!/bin/sh
# Runs reports that have a total row, and compares with the owner's numbers.
set -eu
. "$(dirname "$0")/support/expect.sh"
shop="$(dirname "$0")/shop"
sqlite3 shop.db < "$shop/data.sql"

cat > totals.metrics <<'END'
metric order_count = count(orders)
  dated orders.placed_at

report by_region
  show revenue, refunded, net_revenue, signups
  by regions.name as region
  total

report plain
  show revenue, refunded, net_revenue, signups
  by regions.name as region

report months_of_2026
  total
  show revenue, order_count, refunded
  by month
  where year = 2026

report customers_and_years
  show revenue
  by customers.id as customer
  total
  by year(orders.placed_at)
  where orders.amount >= 50

report nothing_sold
  show revenue, order_count
  by regions.name as region
  where year = 2020
  total

report only_guests
  show revenue
  by regions.name as region
  where orders.customer_id is null
  total

metric total = sum(orders.amount)

report named_total
  show total
  by year(orders.placed_at)
  total

report no_total_line
  show total
  by year(orders.placed_at) as is_total
END

"$PROGRAM" build "$shop/shop.metrics" totals.metrics --out out > /dev/null

expect_rows by_region <<'END'
region|revenue|refunded|net_revenue|signups|is_total
North|340|40|300|2|0
South|60|5|55|2|0
NULL|50|0|50|1|0
NULL|450|45|405|5|1
END

expect_rows plain <<'END'
region|revenue|refunded|net_revenue|signups
North|340|40|300|2
South|60|5|55|2
NULL|50|0|50|1
END

expect_rows months_of_2026 <<'END'
month|revenue|order_count|refunded|is_total
2026-01|40|1|0|0
2026-11|160|2|0|0
2026-12|80|1|5|0
NULL|280|4|5|1
END

expect_rows customers_and_years <<'END'
customer|year|revenue|is_total
1|2026|180|0
2|2026|60|0
3|2027|120|0
NULL|2027|50|0
NULL|NULL|410|1
END

expect_rows nothing_sold <<'END'
region|revenue|order_count|is_total
NULL|0|0|1
END

expect_rows only_guests <<'END'
region|revenue|is_total
NULL|50|0
NULL|50|1
END

expect_rows named_total <<'END'
year|total|is_total
2026|280|0
2027|170|0
NULL|450|1
END

expect_rows no_total_line <<'END'
is_total|total
2026|280
2027|170
END

# The rest were worked out by hand. None of these totals is the sum of its column, and a metric
# named is_total that isn't shown mustn't sort the rows.
cat > more.metrics <<'END'
metric is_total = max(orders.amount)
  dated orders.placed_at
metric largest = is_total

report not_added_up
  show buyers, average_order, largest
  by quarter
  total
END

"$PROGRAM" build "$shop/shop.metrics" more.metrics --out out > /dev/null

expect_rows not_added_up <<'END'
quarter|buyers|average_order|largest|is_total
2026-Q1|1|40|40|0
2026-Q4|2|80|100|0
2027-Q1|1|85|120|0
NULL|3|75|120|1
END
