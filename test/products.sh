#!/bin/sh
# Runs reports on tables that have a two-column key and other names in the database, and compares
# with the owner's numbers. One item has no product, and two have no discount.
set -eu
. "$(dirname "$0")/support/expect.sh"

cat > shop.metrics <<'END'
table products from "Product List"
  key maker, code
  column maker text
  column code number from "Code No"
  column category text

table items from order_items
  column maker text
  column code number
  column quantity number
  column price number
  column discount number

link item_product: many items(maker, code) to one products(maker, code)

metric sales = sum(items.quantity * items.price)
metric units = sum(items.quantity)
metric unit_price = sales / units
metric mean_price = average(items.price)
metric product_count = count(products)
metric discounts = sum(items.discount)
metric after_discount = sum(items.quantity * items.price - items.discount)

report by_category
  show sales, units, unit_price, mean_price, product_count
  by products.category

report not_games
  show sales
  where products.category != 'games'

report discounted
  show sales, discounts, after_discount
END

sqlite3 shop.db <<'END'
CREATE TABLE "Product List" (maker TEXT, "Code No" INTEGER, category TEXT);
INSERT INTO "Product List" VALUES
  ('acme', 1, 'books'), ('acme', 2, 'games'), ('bolt', 1, 'games'), ('bolt', 2, 'toys');
CREATE TABLE order_items (maker TEXT, code INTEGER, quantity INTEGER, price NUMERIC, discount NUMERIC);
INSERT INTO order_items VALUES
  ('acme', 1, 2, 10, 2), ('acme', 1, 3, 20, NULL), ('bolt', 1, 1, 30, 5), ('acme', 2, 4, 5, 0),
  ('zed', 1, 1, 7, NULL);
END

"$PROGRAM" build shop.metrics --out out > written
diff - written <<'END'
wrote by_category.sql
wrote not_games.sql
wrote discounted.sql
wrote dictionary.md
END

expect_rows by_category <<'END'
category|sales|units|unit_price|mean_price|product_count
books|80|5|16|15|1
games|50|5|10|17.5|2
toys|0|0|NULL|NULL|1
NULL|7|1|7|7|0
END

# `!=` leaves out the item that has no product.
expect_rows not_games <<'END'
sales
80
END

# A NULL discount drops that item's whole amount.
expect_rows discounted <<'END'
sales|discounts|after_discount
137|7|63
END
