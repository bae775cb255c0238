# Each report becomes one SQL file.

report revenue_per_customer_by_region
  about "What customers spend, by the region that they live in."
  show revenue, customer_count, revenue_per_customer
  by regions.name as region via buyer.home

report monthly_net_revenue
  about "Refunds count toward the month of their order."
  show revenue, refunded, net_revenue, average_order
  by month(orders.placed_at)
  where year(orders.placed_at) = 2026

report item_sales_by_store_region
  show item_sales
  by regions.name as region via seller.location
  by products.category
  total

report monthly_review
  about "Orders, refunds and signups each count toward the month in which they happened."
  show revenue, refunded, net_revenue, growth, revenue_last_year
  show signups, customers_so_far, revenue_per_customer_so_far
  by month
  where month >= '2026-12'
  where month <= '2027-01'
