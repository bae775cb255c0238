import ./helpers { catalog_of, refusal, with_shop }

fn metric(definition: Str) -> Metric {
  catalog_of(with_shop("metric m = {definition}")).metrics["m"].value
}

fn metric_refusal(definition: Str) -> Text { refusal(with_shop("metric m = {definition}")) }

test "a total is over the table whose columns it names" {
  sales = metric("sum(items.quantity * items.price)").totals[0]
  expect sales.table.name == "items" and sales.aggregate == :sum
  expect sales.amount?.expression.names() == ["quantity", "price"]
  expect metric("count(orders)").totals[0].amount is none
  expect metric("count(orders.customer_id)").totals[0].amount is not none
  expect metric("max(orders.placed_at)").totals[0].aggregate == :max
}

test "a total can't take in another table's values" {
  expect metric_refusal("sum(items.price + orders.amount)").starts_with("a total needs columns of")
  expect metric_refusal("sum(1)").starts_with("a total needs columns of")
}

test "a row's amount can't be divided" {
  expect metric_refusal("sum(1 + items.price / items.quantity)")
    == "rows can't be divided. Define each total as a metric, and divide those"
}

test "a total's other mistakes are refused" {
  expect metric_refusal("sum(orders.status)") == "orders.status isn't a number"
  expect metric_refusal("max(orders.placed_at + 1)") == "orders.placed_at isn't a number"
  expect metric_refusal("sum(orders)") == "expected `.`, but found `)`"
  expect metric_refusal("sum(orders.tax)") == "the table orders has no column tax"
  expect metric_refusal("count(people)") == "there's no table named people"
  expect metric_refusal("median(orders.amount)").starts_with("median isn't sum, count")
}
