# The tables of a small shop, and the links between them.

table regions
  about "One row for each sales region."
  key id
  column id number
  column name text

table customers
  about "One row for each person who has an account, even if they've never ordered."
  key id
  column id number
  column region_id number about "The region that they live in."
  column segment text about "Either consumer or business."
  column joined_on date about "When they signed up. The oldest accounts have no date."

table stores
  about "One row for each store."
  key id
  column id number
  column region_id number
  column name text

table products
  about "One row for each product."
  key id
  column id number
  column category text

table orders
  about "One row for each order. A guest's order has no customer."
  key id
  column id number
  column customer_id number
  column store_id number
  column placed_at timestamp
  column status text about "Either paid or canceled."
  column amount number about "What was charged, in dollars."

table items from order_items
  about "One row for each product in an order."
  column order_id number
  column product_id number
  column quantity number
  column price number about "The price of one unit, in dollars."

table refunds
  about "One row for each refund. An order may have several."
  column order_id number
  column amount number about "What was paid back, in dollars."
  column paid_on date

link home: one regions(id) to many customers(region_id)
  about "Where the customer lives."
link location: one regions(id) to many stores(region_id)
  about "Where the store is."
link buyer: one customers(id) to many orders(customer_id)
link seller: one stores(id) to many orders(store_id)
link item_order: one orders(id) to many items(order_id)
link item_product: one products(id) to many items(product_id)
link refunded_order: one orders(id) to many refunds(order_id)
