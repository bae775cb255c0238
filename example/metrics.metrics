# The one definition of each number that the shop reports.

metric revenue = sum(orders.amount)
  about "What customers paid, before refunds."

metric order_count = count(orders)
  about "How many orders were paid."

metric customer_count = count(customers)
  about "Everyone with an account, whether or not they've ordered."

metric refunded = sum(refunds.amount)
  about "What was paid back."

metric item_sales = sum(items.quantity * items.price)
  about "Revenue by order line. Unlike revenue, it can be broken down by product."
