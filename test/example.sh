#!/bin/sh
# Builds the example, runs its queries in SQLite, and compares them with numbers worked out by hand.
set -eu
example="$(dirname "$0")/../example"

"$PROGRAM" build "$example"/*.metrics --out out > /dev/null
sqlite3 shop.db < "$example/data.sql"
for query in out/*.sql; do sqlite3 -header shop.db < "$query"; done > found

diff - found <<'END'
region|category|item_sales|is_total
North|books|55|0
North|games|60|0
South|books|45|0
South|games|90|0
||250|1
month|revenue|refunded|net_revenue|average_order
2026-11|145|40|105|72.5
2026-12|90|5|85|45.0
month|revenue|refunded|net_revenue|growth|revenue_last_year|signups|customers_so_far|revenue_per_customer_so_far
2026-12|90|5|85|-0.379310344827586|0|2|3|30.0
2027-01|15|30|-15|-0.833333333333333|0|1|4|3.75
region|revenue|customer_count|revenue_per_customer
North|175|2|87.5
South|60|1|60.0
West|0|1|0.0
|15|1|15.0
END

# The dictionary's key checks find nothing, until a key is repeated.
sed -n '/^```sql/,/^```$/p' out/dictionary.md | grep -v '^```' > key_checks.sql
sqlite3 shop.db < key_checks.sql > repeated
test ! -s repeated
sqlite3 shop.db "CREATE TABLE r AS SELECT * FROM regions; DROP TABLE regions;
  ALTER TABLE r RENAME TO regions; INSERT INTO regions VALUES (2, 'South again')"
test "$(sqlite3 shop.db < key_checks.sql)" = 2
