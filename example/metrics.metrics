# The one definition of each number that the shop reports.

metric revenue = sum(orders.amount)
  about "What customers paid, before refunds."
  where orders.status = 'paid'
  dated orders.placed_at

metric order_count = count(orders)
  about "How many orders were paid."
  where orders.status = 'paid'
  dated orders.placed_at

metric customer_count = count(customers)
  about "Everyone with an account, whether or not they've ordered."

metric signups = count(customers)
  about "How many accounts were opened."
  dated customers.joined_on

metric refunded = sum(refunds.amount)
  about "What was paid back."
  dated refunds.paid_on

metric item_sales = sum(items.quantity * items.price)
  about "Revenue by order line. Unlike revenue, it can be broken down by product."
  where orders.status = 'paid'
  dated orders.placed_at

metric average_order = average(orders.amount)
  about "The average value of a paid order."
  where orders.status = 'paid'
  dated orders.placed_at

metric net_revenue = revenue - refunded
  about "What the shop kept."

metric revenue_per_customer = revenue / customer_count
  about "Revenue for each account, including the accounts that have never ordered."

metric net_revenue_per_customer = net_revenue / customer_count
  about "The same as revenue per customer, after refunds."

metric growth = revenue / previous(revenue) - 1
  about "How much revenue has grown since the period before. 0.1 is ten percent."

metric revenue_last_year = year_before(revenue)

metric customers_so_far = running(signups)
  about "The accounts opened by the end of the period, without those that have no date."

metric revenue_per_customer_so_far = revenue / customers_so_far
  about "The period's revenue, for each account that had been opened by its end."
