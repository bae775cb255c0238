# The shop that the owner gave numbers for. Several scripts add their own reports to it.

table regions
  key id
  column id number
  column name text

table customers
  key id
  column id number
  column region_id number
  column joined_on date

table orders
  key id
  column id number
  column customer_id number
  column placed_at timestamp
  column shipped_on date
  column amount number

table refunds
  column order_id number
  column paid_on date
  column amount number

link home: one regions(id) to many customers(region_id)
link buyer: one customers(id) to many orders(customer_id)
link refunded_order: one orders(id) to many refunds(order_id)

metric revenue = sum(orders.amount)
  dated orders.placed_at
metric shipped = sum(orders.amount)
  dated orders.shipped_on
metric average_order = average(orders.amount)
  dated orders.placed_at
metric buyers = count_distinct(orders.customer_id)
  dated orders.placed_at
metric refunded = sum(refunds.amount)
  dated refunds.paid_on
metric later_refunded = sum(refunds.amount)
  dated orders.placed_at via refunded_order
metric signups = count(customers)
  dated customers.joined_on
metric accounts = count(customers)

metric net_revenue = revenue - refunded
metric revenue_before = previous(revenue)
metric growth = revenue / previous(revenue) - 1
metric revenue_last_year = year_before(revenue)
metric customers_so_far = running(signups)
metric revenue_per_customer = revenue / running(signups)
metric average_so_far = running(average_order)
