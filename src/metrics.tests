import ./helpers { catalog_of, refusal, with_shop }

fn metric(definition: Str) -> Metric {
  catalog_of(with_shop("metric m = {definition}")).metrics["m"].value
}

fn metric_refusal(definition: Str) -> Text { refusal(with_shop("metric m = {definition}")) }

test "a total is over the table whose columns it names" {
  sales = metric("sum(items.quantity * items.price)").totals[0]
  expect sales.table.name == "items" and sales.aggregate == :sum
  expect sales.amount?.expression.names() == ["quantity", "price"]
  expect metric("count(orders)").totals[0].amount is none
  expect metric("count(orders.customer_id)").totals[0].amount is not none
  expect metric("max(orders.placed_at)").totals[0].aggregate == :max
}

test "a total can't take in another table's values" {
  expect metric_refusal("sum(items.price + orders.amount)").starts_with("a total needs columns of")
  expect metric_refusal("sum(1)").starts_with("a total needs columns of")
}

test "a row's amount can't be divided" {
  expect metric_refusal("sum(1 + items.price / items.quantity)")
    == "rows can't be divided. Define each total as a metric, and divide those"
}

test "a total's other mistakes are refused" {
  expect metric_refusal("sum(orders.status)") == "orders.status isn't a number"
  expect metric_refusal("max(orders.placed_at + 1)") == "orders.placed_at isn't a number"
  expect metric_refusal("sum(orders)") == "expected `.`, but found `)`"
  expect metric_refusal("sum(orders.tax)") == "the table orders has no column tax"
  expect metric_refusal("count(people)") == "there's no table named people"
  expect metric_refusal("median(orders.amount)").starts_with("median isn't sum, count")
}

fn date_of(definition: Str) -> List<Text> {
  metric(definition).totals.filter_map(total => {
    date = try total.date
    "{date.field} [{date.steps.map(step => step.link).join(".")}]"
  })
}

test "a total is dated by a column of its own table, or of one that it leads to" {
  expect date_of("count(orders)") == []
  expect date_of("sum(refunds.amount)\n dated refunds.paid_on") == ["refunds.paid_on []"]
  expect date_of("count(refunds)\n dated orders.placed_at via refunded_order")
    == ["orders.placed_at [refunded_order]"]
  expect date_of("average(items.price)\n dated customers.joined_on\n where items.price > 0")
    == ["customers.joined_on [item_order.buyer]", "customers.joined_on [item_order.buyer]"]
}

test "a date needs one safe path, as a filter does" {
  expect metric_refusal("count(customers)\n dated orders.placed_at")
    == "m can't be dated by orders.placed_at: one row of customers has many rows of orders "
      + "(link buyer), so rows of customers would be counted more than once"

  payer = "link payer: one customers(id) to many orders(store_id)"
  expect metric_refusal("count(orders)\n dated customers.joined_on\n{payer}")
    .starts_with("m can't be dated by customers.joined_on: more than one join path")
  expect date_of("count(orders)\n dated customers.joined_on via payer\n{payer}")
    == ["customers.joined_on [payer]"]
}

test "a date's other mistakes are refused" {
  expect metric_refusal("count(orders)\n dated orders.status")
    == "orders.status isn't a date or a timestamp"
  expect metric_refusal("count(orders)\n dated month(orders.placed_at)")
    .starts_with("`dated` takes a column by itself")
  expect metric_refusal("count(orders)\n dated orders.placed_at\n dated orders.placed_at")
    == "m can have only one `dated` line"
  expect formula_refusal("metric m = a\n dated orders.placed_at")
    .starts_with("a formula has only `about` lines")
}

const two_totals = "metric a = sum(orders.amount)\nmetric b = count(customers)\n"

fn formula(definitions: Str) -> Text {
  catalog_of(with_shop(two_totals + definitions)).metrics["m"].formula.write(:plain, name => name)
}

fn formula_refusal(definitions: Str) -> Text { refusal(with_shop(two_totals + definitions)) }

test "a formula is written out in totals, whatever order the metrics are defined in" {
  expect formula("metric m = 100 * net / b\nmetric net = a - ratio\nmetric ratio = a / b")
    == "100 * (a - a / b) / b"
  expect formula("metric m = a") == "a"
}

test "an average is a sum over a count of the same values" {
  average = metric("average(orders.amount)")
  expect average.formula.write(:plain, name => name) == "m sum / m count"
  expect average.totals.map(total => total.aggregate) == [:sum, :count]
  expect average.totals[0].amount == average.totals[1].amount
}

test "a cycle is refused, and named without the metrics that only use it" {
  expect formula_refusal("metric m = x\nmetric x = a + y\nmetric y = x / b")
    == "x is defined in terms of itself: x -> y -> x"
  expect formula_refusal("metric m = m") == "m is defined in terms of itself: m -> m"
}

test "a formula that doubles at each step is refused before it fills the memory" {
  doublings = List.filled_by(60, i => "metric m{i + 1} = m{i} + m{i}").join("\n")
  expect formula_refusal("metric m0 = a\n{doublings}")
    == "written out in full, m9 has more than 1000 parts"
}

test "a formula's other mistakes are refused" {
  expect formula_refusal("metric m = a / c") == "there's no metric named c"
  expect formula_refusal("metric m = 1 + 2") == "a formula has to use a metric"
  expect formula_refusal("metric m = sum(orders.amount) / b").starts_with("a total stands alone")
  expect formula_refusal("metric m = a / count(orders)").starts_with("a total stands alone")
  expect formula_refusal("metric last = max(orders.placed_at)\nmetric m = last + 1")
    == "last isn't a number"
}

const dated_totals = """
  metric sales = sum(orders.amount)
    dated orders.placed_at
  metric mean = average(refunds.amount)
    dated refunds.paid_on
  metric latest = max(orders.placed_at)
    dated orders.placed_at

  """

test "looking back at a formula looks back at each of its totals" {
  expect formula("{dated_totals}metric m = sales / previous(sales) - 1")
    == "sales / previous(sales) - 1"
  expect formula("{dated_totals}metric m = year_before(x) * 2\nmetric x = 1 + sales / mean")
    == "(1 + year_before(sales) / (year_before(mean sum) / year_before(mean count))) * 2"
}

test "only a dated number that doesn't look back can be looked back at" {
  kind = each(LookBack.all).name
  (operand, reason) = each(
    ("1 + previous(sales)", "already looks back"),
    ("sales / b", "has a total with no `dated` line: b"),
    ("latest", "isn't a number"),
  )
  expect formula_refusal("{dated_totals}metric m = {kind}(x)\nmetric x = {operand}")
    == "m can't use {kind}(x), since x {reason}"
}

test "a formula that looks back is refused at its own line if it has an undated total" {
  (written, undated) = each(
    ("previous(sales) / b", "b"),
    ("a - year_before(sales)", "a"),
    ("so_far / b", "b"),
    ("so_far * each_customer", "b"),
    ("so_far + undated_mean", "undated_mean"),
  )
  definitions = with_shop("""
    {two_totals}{dated_totals}
    metric so_far = running(sales)
    metric each_customer = sales / b
    metric undated_mean = average(orders.amount)
    metric m = {written}
    """)
  expect refusal(definitions)
    == "m looks back, so no report could show it, since {undated} has no `dated` line"
  _ = catalog_of(definitions) catch refused {
    expect refused.problems[0].place.line == definitions.lines().size
  }
}

test "a distinct count can be looked back at, but not added up over periods" {
  buyers = """
    metric buyers = count_distinct(orders.customer_id)
      dated orders.placed_at
    metric spend = sales / buyers
    """
  used = each("buyers", "spend")
  expect formula_refusal("{dated_totals}{buyers}\nmetric m = previous({used})") == "accepted"
  expect formula_refusal("{dated_totals}{buyers}\nmetric m = running({used})")
    .starts_with("m can't use running({used}), since {used} has a distinct count")
}

test "a look back's other mistakes are refused" {
  operand = each("previous(sales)", "sales - mean", "sum(orders.amount)", "1", "")
  expect formula_refusal("{dated_totals}metric m = previous({operand})")
    == "m has to give `previous` just the name of a metric"
  expect formula_refusal("metric m = previous(c)") == "there's no metric named c"
  expect formula_refusal("metric m = a + previous(m)") == "m is defined in terms of itself: m -> m"
}

test "a metric can still have a look back's name" {
  expect formula("{dated_totals}metric previous = sales\nmetric m = previous - previous(previous)")
    == "sales - previous(sales)"
}
