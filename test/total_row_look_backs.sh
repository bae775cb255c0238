#!/bin/sh
# Runs reports that look back and have a total row, and compares with numbers worked out by hand.
set -eu
. "$(dirname "$0")/support/expect.sh"
shop="$(dirname "$0")/shop"
sqlite3 shop.db < "$shop/data.sql"

# The total row leaves out the periods that aren't listed, and takes each earlier row once.
cat > earlier.metrics <<'END'
metric buyers_before = previous(buyers)

report growth_in_2027
  show revenue, buyers, revenue_before, buyers_before, growth, revenue_last_year
  by quarter
  where year = 2027
  total

report customers_in_2026
  show signups, customers_so_far, revenue_per_customer
  by quarter
  by regions.name as region
  where year = 2026
  total

report all_years
  show signups, customers_so_far
  by year
  total

report no_years
  show revenue, revenue_before, customers_so_far, average_so_far
  by year
  where year = 2020
  total

report alone
  show customers_so_far
  by month
  where month = '2027-03'
  total

report beside_revenue
  show customers_so_far, revenue
  by month
  where month = '2027-03'
  total
END

"$PROGRAM" build "$shop/shop.metrics" earlier.metrics --out out > /dev/null

expect_rows growth_in_2027 <<'END'
quarter|revenue|buyers|revenue_before|buyers_before|growth|revenue_last_year|is_total
2027-Q1|170|1|240|2|-0.291666666666667|40|0
2027-Q2|0|0|170|1|-1|0|0
2027-Q4|0|0|0|0|NULL|240|0
NULL|170|1|410|3|-0.585365853658537|280|1
END

expect_rows customers_in_2026 <<'END'
quarter|region|signups|customers_so_far|revenue_per_customer|is_total
2026-Q1|North|0|1|40|0
2026-Q4|North|1|2|90|0
2026-Q4|South|1|1|60|0
NULL|NULL|2|3|93.3333333333333|1
END

expect_rows all_years <<'END'
year|signups|customers_so_far|is_total
2025|1|1|0
2026|2|3|0
2027|1|4|0
NULL|1|NULL|0
NULL|5|4|1
END

expect_rows no_years <<'END'
year|revenue|revenue_before|customers_so_far|average_so_far|is_total
NULL|0|0|0|NULL|1
END

# Nobody signed up in March, so only revenue lists it. That mustn't change the customers' number.
expect_rows alone <<'END'
month|customers_so_far|is_total
NULL|4|1
END

expect_rows beside_revenue <<'END'
month|customers_so_far|revenue|is_total
2027-03|4|50|0
NULL|4|50|1
END

# No row looks back at the last year there is, so neither does the total row.
sqlite3 shop.db "INSERT INTO orders VALUES (7, 1, '9999-12-31 00:00:00', NULL, 1000)"
printf 'report never\n  show revenue, revenue_before\n  by year\n  total\n' > never.metrics
"$PROGRAM" build "$shop/shop.metrics" never.metrics --out out > /dev/null

expect_rows never <<'END'
year|revenue|revenue_before|is_total
2026|280|0|0
2027|170|280|0
2028|0|170|0
9999|1000|0|0
NULL|1450|450|1
END
