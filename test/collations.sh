#!/bin/sh
# A total compares values as their column does, whether or not it has filters.
set -eu

cat > shop.metrics <<'END'
table orders
  column email text
  column status text
  column placed_on date

metric buyers = count_distinct(orders.email)
  dated orders.placed_on
metric first_email = min(orders.email)
metric last_email = max(orders.email)
metric paid_buyers = count_distinct(orders.email)
  where orders.status = 'paid'
metric first_paid = min(orders.email)
  where orders.status = 'paid'
metric last_paid = max(orders.email)
  where orders.status = 'paid'
metric order_count = count(orders)
  dated orders.placed_on
metric orders_before = previous(order_count)

report both
  show buyers, first_email, last_email, paid_buyers, first_paid, last_paid

report back
  show buyers, orders_before
  by month
  where month = '2027-01'
  total
END

"$PROGRAM" build shop.metrics --out out > /dev/null
sqlite3 shop.db "CREATE TABLE orders (email TEXT COLLATE NOCASE, status TEXT, placed_on DATE);
  INSERT INTO orders VALUES
    ('ann@x.org', 'paid', '2027-01-05'), ('bob@x.org', 'paid', '2027-01-06'),
    ('Bob@x.org', 'paid', '2027-01-07'), ('Cy@x.org', 'paid', '2027-01-08')"
cat out/both.sql out/back.sql | sqlite3 -nullvalue NULL shop.db > found

diff - found <<'END'
3|ann@x.org|Cy@x.org|3|ann@x.org|Cy@x.org
2027-01|3|0|0
NULL|3|0|1
END

# SQLite 3.40 may read just one row for each value of an index, though a later one passes the filter.
printf 'report alone\n  show paid_buyers\n' > alone.metrics
"$PROGRAM" build shop.metrics alone.metrics --out out > /dev/null
sqlite3 shop.db "INSERT INTO orders SELECT email, 'canceled', placed_on FROM orders, generate_series(1, 50);
  CREATE INDEX by_buyer ON orders (email, status); ANALYZE"
test "$(sqlite3 shop.db < out/alone.sql)" = 3
