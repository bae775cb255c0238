import ./helpers { catalog_of, refusal, with_metrics }

fn report_with(details: [Str]) -> Text { with_metrics("report r\n  {details.join("\n  ")}") }

// Returns each source, with its totals and the links that it follows to each breakdown.
fn plan(details: [Str]) -> List<Text> {
  catalog_of(report_with(details)).reports[0].sources.map(source => {
    totals = source.totals.map(total => total.name).join(", ")
    joins = source.groups.map(group => group.steps.map(step => step.link).join(".")).join(", ")
    "{source.table.name}: {totals} [{joins}]"
  })
}

fn report_refusal(details: [Str]) -> Text { refusal(report_with(details)) }

test "each table is totaled on its own" {
  expect plan([
    "show revenue, refunded",
    "show order_count, customer_count",
    "by regions.name via home",
  ])
    == [
      "orders: revenue, order_count [buyer.home]",
      "refunds: refunded [refunded_order.buyer.home]",
      "customers: customer_count [home]",
    ]
}

test "a table can be reached by two paths in one report" {
  expect plan(["show revenue", "by regions.name as lives via home", "by regions.name via location"])
    == ["orders: revenue [buyer.home, seller.location]"]
}

test "a breakdown is refused if any metric can't support it" {
  expect report_refusal(["show item_sales", "by products.category"]) == "accepted"
  expect report_refusal(["show item_sales, revenue", "by products.category"])
    .starts_with("revenue can't be broken down by products.category: one row of orders has many")
  expect report_refusal(["show revenue", "by regions.name"])
    .starts_with("revenue can't be broken down by regions.name: more than one join path")
}

test "a report's other mistakes are refused" {
  expect report_refusal(["by stores.name"]) == "a report needs a `show` line"
  expect report_refusal(["show profit"]) == "there's no metric named profit"
  expect report_refusal(["show revenue, revenue"]) == "revenue is shown twice"
  expect report_refusal(["show revenue", "by stores.name", "by regions.name via home"])
    == "this report already uses the name name. Choose another with `as`"
  expect report_refusal(["show revenue", "by stores.name as revenue"])
    .starts_with("this report already uses the name revenue")
}

test "only a date has periods" {
  expect report_refusal(["show revenue", "by month(orders.status)"])
    == "orders.status isn't a date or a timestamp"
  expect report_refusal(["show revenue", "by week(orders.placed_at)"])
    == "week isn't year, month or day"
}
