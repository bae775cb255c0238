#!/bin/sh
# Runs reports that go by each total's own date, look back or have a total row, and compares with
# the owner's numbers.
set -eu
. "$(dirname "$0")/support/expect.sh"

cat > shop.metrics <<'END'
table regions
  key id
  column id number
  column name text

table customers
  key id
  column id number
  column region_id number
  column joined_on date

table orders
  key id
  column id number
  column customer_id number
  column placed_at timestamp
  column shipped_on date
  column amount number

table refunds
  column order_id number
  column paid_on date
  column amount number

link home: one regions(id) to many customers(region_id)
link buyer: one customers(id) to many orders(customer_id)
link refunded_order: one orders(id) to many refunds(order_id)

metric revenue = sum(orders.amount)
  dated orders.placed_at
metric shipped = sum(orders.amount)
  dated orders.shipped_on
metric average_order = average(orders.amount)
  dated orders.placed_at
metric buyers = count_distinct(orders.customer_id)
  dated orders.placed_at
metric refunded = sum(refunds.amount)
  dated refunds.paid_on
metric later_refunded = sum(refunds.amount)
  dated orders.placed_at via refunded_order
metric signups = count(customers)
  dated customers.joined_on
metric accounts = count(customers)

metric net_revenue = revenue - refunded
metric revenue_before = previous(revenue)
metric growth = revenue / previous(revenue) - 1
metric revenue_last_year = year_before(revenue)
metric customers_so_far = running(signups)
metric revenue_per_customer = revenue / running(signups)
metric average_so_far = running(average_order)

report monthly_review
  show revenue, shipped, refunded, later_refunded, net_revenue, signups
  by month

report regions_in_2026
  show revenue, refunded, signups
  by regions.name as region
  where year = 2026

report order_quarters
  show revenue, refunded
  by quarter(orders.placed_at)
  where quarter(orders.placed_at) >= '2026-Q4'

report monthly_growth
  show revenue, revenue_before, growth, revenue_last_year
  by month
  where year = 2027

report per_customer
  show revenue, customers_so_far, revenue_per_customer
  by quarter as period
  by regions.name as region
  where year >= 2026

report so_far
  show signups, customers_so_far, average_so_far
  by year
END

sqlite3 shop.db <<'END'
CREATE TABLE regions (id INTEGER, name TEXT);
INSERT INTO regions VALUES (1, 'North'), (2, 'South');
CREATE TABLE customers (id INTEGER, region_id INTEGER, joined_on DATE);
INSERT INTO customers VALUES
  (1, 1, '2025-11-20'), (2, 2, '2026-11-05'), (3, 1, '2026-12-31'), (4, NULL, '2027-01-02'), (5, 2, NULL);
CREATE TABLE orders (id INTEGER, customer_id INTEGER, placed_at TIMESTAMP, shipped_on DATE, amount NUMERIC);
INSERT INTO orders VALUES
  (1, 1, '2026-01-15 10:00:00', '2026-01-16', 40),
  (2, 1, '2026-11-03 09:15:00', '2026-11-04', 100),
  (3, 2, '2026-11-30 23:59:00', '2026-12-02', 60),
  (4, 1, '2026-12-24 16:30:00', '2027-01-04', 80),
  (5, 3, '2027-01-02 12:00:00', NULL, 120),
  (6, NULL, '2027-03-01 00:00:00', '2027-03-02', 50);
CREATE TABLE refunds (order_id INTEGER, paid_on DATE, amount NUMERIC);
INSERT INTO refunds VALUES (2, '2027-01-05', 10), (2, '2027-01-06', 30), (3, '2026-12-10', 5);
END

"$PROGRAM" build shop.metrics --out out > /dev/null

expect_rows monthly_review <<'END'
month|revenue|shipped|refunded|later_refunded|net_revenue|signups
2025-11|0|0|0|0|0|1
2026-01|40|40|0|0|40|0
2026-11|160|100|0|45|160|1
2026-12|80|60|5|0|75|1
2027-01|120|80|40|0|80|1
2027-03|50|50|0|0|50|0
NULL|0|120|0|0|0|1
END

expect_rows regions_in_2026 <<'END'
region|revenue|refunded|signups
North|220|0|1
South|60|5|1
END

expect_rows order_quarters <<'END'
quarter|revenue|refunded
2026-Q4|240|45
2027-Q1|170|0
END

expect_rows monthly_growth <<'END'
month|revenue|revenue_before|growth|revenue_last_year
2027-01|120|80|0.5|40
2027-02|0|120|-1|0
2027-03|50|0|NULL|0
2027-04|0|50|-1|0
2027-11|0|0|NULL|160
2027-12|0|0|NULL|80
END

expect_rows per_customer <<'END'
period|region|revenue|customers_so_far|revenue_per_customer
2026-Q1|North|40|1|40
2026-Q4|North|180|2|90
2026-Q4|South|60|1|60
2027-Q1|North|120|2|60
2027-Q1|South|0|1|0
2027-Q1|NULL|50|1|50
END

expect_rows so_far <<'END'
year|signups|customers_so_far|average_so_far
2025|1|1|NULL
2026|2|3|70
2027|1|4|75
NULL|1|NULL|NULL
END

cat > totals.metrics <<'END'
metric order_count = count(orders)
  dated orders.placed_at

report by_region
  show revenue, refunded, net_revenue, signups
  by regions.name as region
  total

report plain
  show revenue, refunded, net_revenue, signups
  by regions.name as region

report months_of_2026
  total
  show revenue, order_count, refunded
  by month
  where year = 2026

report customers_and_years
  show revenue
  by customers.id as customer
  total
  by year(orders.placed_at)
  where orders.amount >= 50

report nothing_sold
  show revenue, order_count
  by regions.name as region
  where year = 2020
  total

report only_guests
  show revenue
  by regions.name as region
  where orders.customer_id is null
  total

metric total = sum(orders.amount)

report named_total
  show total
  by year(orders.placed_at)
  total

report no_total_line
  show total
  by year(orders.placed_at) as is_total
END

"$PROGRAM" build shop.metrics totals.metrics --out out > /dev/null

expect_rows by_region <<'END'
region|revenue|refunded|net_revenue|signups|is_total
North|340|40|300|2|0
South|60|5|55|2|0
NULL|50|0|50|1|0
NULL|450|45|405|5|1
END

expect_rows plain <<'END'
region|revenue|refunded|net_revenue|signups
North|340|40|300|2
South|60|5|55|2
NULL|50|0|50|1
END

expect_rows months_of_2026 <<'END'
month|revenue|order_count|refunded|is_total
2026-01|40|1|0|0
2026-11|160|2|0|0
2026-12|80|1|5|0
NULL|280|4|5|1
END

expect_rows customers_and_years <<'END'
customer|year|revenue|is_total
1|2026|180|0
2|2026|60|0
3|2027|120|0
NULL|2027|50|0
NULL|NULL|410|1
END

expect_rows nothing_sold <<'END'
region|revenue|order_count|is_total
NULL|0|0|1
END

expect_rows only_guests <<'END'
region|revenue|is_total
NULL|50|0
NULL|50|1
END

expect_rows named_total <<'END'
year|total|is_total
2026|280|0
2027|170|0
NULL|450|1
END

expect_rows no_total_line <<'END'
is_total|total
2026|280
2027|170
END

# The rest were worked out by hand. None of these totals is the sum of its column, and a metric
# named is_total that isn't shown mustn't sort the rows.
cat > more.metrics <<'END'
metric is_total = max(orders.amount)
  dated orders.placed_at
metric largest = is_total

report not_added_up
  show buyers, average_order, largest
  by quarter
  total
END

"$PROGRAM" build shop.metrics more.metrics --out out > /dev/null

expect_rows not_added_up <<'END'
quarter|buyers|average_order|largest|is_total
2026-Q1|1|40|40|0
2026-Q4|2|80|100|0
2027-Q1|1|85|120|0
NULL|3|75|120|1
END

# The total row leaves out the periods that aren't listed, and takes each earlier row once.
cat > earlier.metrics <<'END'
metric buyers_before = previous(buyers)

report growth_in_2027
  show revenue, buyers, revenue_before, buyers_before, growth, revenue_last_year
  by quarter
  where year = 2027
  total

report customers_in_2026
  show signups, customers_so_far, revenue_per_customer
  by quarter
  by regions.name as region
  where year = 2026
  total

report all_years
  show signups, customers_so_far
  by year
  total

report no_years
  show revenue, revenue_before, customers_so_far, average_so_far
  by year
  where year = 2020
  total

report alone
  show customers_so_far
  by month
  where month = '2027-03'
  total

report beside_revenue
  show customers_so_far, revenue
  by month
  where month = '2027-03'
  total
END

"$PROGRAM" build shop.metrics earlier.metrics --out out > /dev/null

expect_rows growth_in_2027 <<'END'
quarter|revenue|buyers|revenue_before|buyers_before|growth|revenue_last_year|is_total
2027-Q1|170|1|240|2|-0.291666666666667|40|0
2027-Q2|0|0|170|1|-1|0|0
2027-Q4|0|0|0|0|NULL|240|0
NULL|170|1|410|3|-0.585365853658537|280|1
END

expect_rows customers_in_2026 <<'END'
quarter|region|signups|customers_so_far|revenue_per_customer|is_total
2026-Q1|North|0|1|40|0
2026-Q4|North|1|2|90|0
2026-Q4|South|1|1|60|0
NULL|NULL|2|3|93.3333333333333|1
END

expect_rows all_years <<'END'
year|signups|customers_so_far|is_total
2025|1|1|0
2026|2|3|0
2027|1|4|0
NULL|1|NULL|0
NULL|5|4|1
END

expect_rows no_years <<'END'
year|revenue|revenue_before|customers_so_far|average_so_far|is_total
NULL|0|0|0|NULL|1
END

# Nobody signed up in March, so only revenue lists it. That mustn't change the customers' number.
expect_rows alone <<'END'
month|customers_so_far|is_total
NULL|4|1
END

expect_rows beside_revenue <<'END'
month|customers_so_far|revenue|is_total
2027-03|4|50|0
NULL|4|50|1
END

# No row looks back at the last year there is, so neither does the total row.
sqlite3 shop.db "INSERT INTO orders VALUES (7, 1, '9999-12-31 00:00:00', NULL, 1000)"
printf 'report never\n  show revenue, revenue_before\n  by year\n  total\n' > never.metrics
"$PROGRAM" build shop.metrics never.metrics --out out > /dev/null

expect_rows never <<'END'
year|revenue|revenue_before|is_total
2026|280|0|0
2027|170|280|0
2028|0|170|0
9999|1000|0|0
NULL|1450|450|1
END
