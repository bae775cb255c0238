import ./helpers { catalog_of, refusal, shipped_link, with_calendar, with_metrics }

// The example's definitions, with more metrics that have dates or look back.
const shop = with_metrics("""
  metric new_money = sum(orders.amount)
    dated customers.joined_on
  metric mean_refund = average(refunds.amount)
  metric change = revenue / previous(revenue) - 1
  metric yearly_change = revenue - year_before(revenue)
  metric so_far = running(revenue)

  """)

// In these helpers, `lines` are a report's details, with a line break and a space between them.
fn with_report(lines: Str, definitions: Str) -> Text { "{definitions}\nreport r\n {lines}" }

fn report_refusal(lines: Str, definitions: Str = shop) -> Text {
  refusal(with_report(lines, definitions))
}

fn report_of(lines: Str) -> Report { catalog_of(with_report(lines, shop)).reports[0] }

// Returns each source's table and totals, and then the fields that it's grouped by and filtered by.
fn plan(lines: Str) -> List<Text> {
  report_of(lines).sources.map(source => {
    totals = source.totals.map(total => total.name).join(", ")
    joined = source.groups + source.all_filters().map(filter => filter.joined)
    fields = joined.map(used => {
      path = used.steps.map(step => step.link).join(".")
      if path.is_empty() { "{used.field}" } else { "{used.field} via {path}" }
    })

    "{source.table.name}: {totals} [{fields.join(", ")}]"
  })
}

test "each table is totaled on its own" {
  expect plan(
    "show revenue, refunded\n show order_count, customer_count\n by regions.name via home"
  )
    == [
      "orders: revenue, order_count [regions.name via buyer.home]",
      "refunds: refunded [regions.name via refunded_order.buyer.home]",
      "customers: customer_count [regions.name via home]",
    ]
}

test "a table can be reached by two paths in one report" {
  expect plan("show revenue\n by regions.name as lives via home\n by regions.name via location")
    == ["orders: revenue [regions.name via buyer.home, regions.name via seller.location]"]
}

test "a breakdown is refused if any metric can't support it" {
  expect report_refusal("show item_sales\n by products.category") == "accepted"
  expect report_refusal("show item_sales, revenue\n by products.category")
    .starts_with("revenue can't be broken down by products.category: one row of orders has many")
  expect report_refusal("show revenue\n by regions.name")
    .starts_with("revenue can't be broken down by regions.name: more than one join path")
}

test "a `where` doesn't follow the `via` of a `by`" {
  expect report_refusal("show revenue\n by regions.name via home\n where regions.name != 'a'")
    .starts_with("revenue can't be filtered by regions.name: more than one join path")
}

test "a report's other mistakes are refused" {
  expect report_refusal("by stores.name") == "a report needs a `show` line"
  expect report_refusal("show profit") == "there's no metric named profit"
  expect report_refusal("show revenue, revenue") == "revenue is shown twice"
  expect report_refusal("show revenue\n by stores.name\n by regions.name via home")
    == "this report already uses the name name. Choose another with `as`"
  expect report_refusal("show revenue\n by stores.name as revenue")
    .starts_with("this report already uses the name revenue")
}

test "`total` is refused with no `by`, twice, or beside a column named is_total" {
  expect report_refusal("show revenue\n total")
    == "`total` needs a `by` line. With none, the only row is the total"
  expect report_refusal("total\n show revenue\n by month\n total")
    == "a report can have only one `total` line"
  expect report_refusal("show revenue\n by stores.name as is_total\n total")
    == "`total` adds a column named is_total. Choose another name with `as`"
  expect report_refusal(
    "show is_total\n by stores.name\n total",
    shop + "metric is_total = revenue",
  ) == "`total` adds a column named is_total, so this report can't show a metric of that name"
  expect report_refusal("show revenue\n by month\n total revenue")
    == "expected the end of the line, but found `revenue`"
}

test "a table and a breakdown can still be named total" {
  definitions = """
    table total
      column total number
      column is_total number
    metric m = count(total)
    report r
      total
      show m

    """
  expect refusal("{definitions} by total.total\n by total.is_total as flag") == "accepted"
  expect refusal("{definitions} by total.is_total").starts_with("`total` adds a column named")
}

test "only a date has periods" {
  expect report_refusal("show revenue\n by month(orders.status)")
    == "orders.status isn't a date or a timestamp"
  expect report_refusal("show revenue\n by week(orders.placed_at)")
    == "week isn't year, quarter, month or day"
}

test "a bare period is of each total's own date, even within one table" {
  expect plan("show revenue, new_money, order_count, refunded\n by month\n where year = 2026") == [
    "orders: revenue, order_count [month(orders.placed_at), year(orders.placed_at)]",
    "orders: new_money [month(customers.joined_on) via buyer, year(customers.joined_on) via buyer]",
    "refunds: refunded [month(refunds.paid_on), year(refunds.paid_on)]",
  ]
  expect plan("show revenue, new_money\n where day is null") == [
    "orders: revenue [day(orders.placed_at)]",
    "orders: new_money [day(customers.joined_on) via buyer]",
  ]
}

test "dates don't split a table's totals if the report has no bare period" {
  expect plan("show revenue, new_money\n by month(orders.placed_at)")
    == ["orders: revenue, new_money [month(orders.placed_at)]"]
}

test "a bare period is refused if a total has no date" {
  line = each("by month", "where year = 2026")
  (shown, total) = each(("revenue_per_customer", "customer_count"), ("mean_refund", "mean_refund"))
  expect report_refusal("show revenue, {shown}\n {line}")
    == "{shown} can't go by a bare period, since {total} has no `dated` line"
}

test "a bare period's other mistakes are refused" {
  expect report_refusal("show revenue\n by month\n by year")
    == "a report can have only one `by` with a bare period"
  line = each("by year via buyer", "by year as y via itself", "where year = 2026 via buyer")
  expect report_refusal("show revenue\n {line}").starts_with("a bare year takes no `via`")
  expect report_refusal("show revenue\n where month = 2026").starts_with("expected a month such as")
  expect refusal(
    with_metrics("metric m = count(orders)\n dated orders.placed_at\n where year = 2026")
  ).starts_with("only a report can use a bare year")
}

test "a report that looks back keeps every period's rows, and applies its other filters to them" {
  expect plan("show change, refunded\n by month\n where year = 2027\n where orders.amount > 1") == [
    "orders: revenue, previous(revenue) [month(orders.placed_at), orders.amount]",
    "refunds: refunded [month(refunds.paid_on), orders.amount via refunded_order]",
  ]
}

test "a report that looks back is refused unless it has whole periods to look back at" {
  shown = each("change", "yearly_change", "so_far")
  (lines, reason) = each(
    ("by stores.name\n where year = 2027", "the report needs a bare period"),
    ("by month(orders.placed_at)", "the report needs a bare period"),
    ("by month\n where day <= '2027-01-15'", "a filter on a bare day"),
    ("by quarter\n where month is null", "a filter on a bare month"),
    ("by year\n where quarter = '2027-Q1'", "a filter on a bare quarter"),
    ("by month\n where year(orders.placed_at) = 2027", "the report can't filter or break down by"),
    ("by month\n by year(orders.placed_at)", "the report can't filter or break down by"),
    ("by month\n by orders.placed_at", "the report can't filter or break down by"),
  )
  expect report_refusal("show refunded, {shown}\n {lines}")
    .starts_with("{shown} looks back, so {reason}")
}

test "only `running` can go by day" {
  shown = each("change", "yearly_change")
  expect report_refusal("show so_far\n by day") == "accepted"
  expect report_refusal("show so_far, {shown}\n by day")
    .starts_with("{shown} looks back, so the report can't go by day")
}

test "a report that looks back may use the date of a total that doesn't" {
  expect report_refusal("show change, new_money\n by month\n by year(customers.joined_on)")
    == "accepted"
}

test "a report that looks back can't use a calendar that's linked to the date" {
  (shown, date) = each(("before", "orders.placed_on"), ("so_far", "calendar.day"))
  line = each(
    "where year(calendar.day) = 2027",
    "where year(orders.placed_on) = 2027",
    "where calendar.fiscal_year_id = 2027",
    "by calendar.weekend",
    "by fiscal_years.name",
    "by diary.day",
  )
  message = report_refusal("show revenue, {shown}\n by month\n {line}", with_calendar(""))
  expect message.starts_with("{shown} looks back, so the report can't filter or break down by")
  expect message.contains("{date}, which dates")
}

test "a column that's matched with the date is refused by any path, or with none named" {
  via = each("via placed", "via shipped", "")
  expect report_refusal(
    "show before\n by month\n by calendar.day {via}",
    with_calendar(shipped_link),
  ).contains("orders.placed_on, which dates revenue")
}

test "a calendar is refused where another link has carried the date to it" {
  second = """
    table weeks
      key day
      column day date
      column number number
    link week: one weeks(day) to many {each("orders(placed_on)", "diary(day)")}
    """
  (shown, date) = each(("before", "orders.placed_on"), ("so_far", "calendar.day"))
  expect report_refusal("show {shown}\n by month\n where weeks.number = 1", with_calendar(second))
    .contains("{date}, which dates")
}

test "a report that looks back may follow a link that isn't on the date alone" {
  line = each(
    "where calendar.weekend = true via shipped",
    "by fiscal_years.name via shipped.fiscal",
    "by orders.shipped_on",
    "by diary.weather",
  )
  expect report_refusal("show before\n by month\n {line}", with_calendar(shipped_link))
    == "accepted"
}

test "a total that's dated by the calendar's day can't follow any link on that day" {
  expect report_refusal(
    "show so_far\n by month\n where calendar.weekend = true via shipped",
    with_calendar(shipped_link),
  ).contains("calendar.weekend, since it's linked to calendar.day, which dates by_calendar")
}

test "a total's own `where` may use the calendar, as may a report that doesn't look back" {
  weekends = """
    metric weekends = sum(orders.amount)
      where calendar.weekend = true
      dated orders.placed_on
    metric m = previous(weekends)
    """
  expect report_refusal("show m\n by month\n where year = 2027", with_calendar(weekends))
    == "accepted"
  expect report_refusal(
    "show revenue\n by month\n where year(calendar.day) = 2027",
    with_calendar(""),
  ) == "accepted"
}

test "a breakdown can't take the name of a total that's only looked back at" {
  expect report_refusal("show m\n by month as revenue", shop + "metric m = previous(revenue)")
    .starts_with("this report already uses the name revenue")
}

test "a table can still have a period's name" {
  expect refusal("""
    table month
      column day date
    metric m = count(month)
      where month.day is not null
    report r
      show m
      by month.day
      where month.day > '2027-01-01'
    """)
    == "accepted"
}

test "the last period that bare filters allow is found by the calendar" {
  (period, filters, last) = each(
    ("month", "year >= 2027", "9999-12"),
    ("month", "year = 2027", "2027-12"),
    ("month", "year = 2027\n where month != '2027-12'", "2027-11"),
    ("month", "year < 2028\n where quarter not in ('2027-Q3', '2027-Q4')", "2027-06"),
    ("quarter", "quarter in ('2027-Q2', '2026-Q4', '2028-Q1')\n where year <= 2027", "2027-Q2"),
    ("day", "month < '2028-03'", "2028-02-29"),
    ("day", "day < '2027-03-01'\n where day != '2027-02-28'", "2027-02-27"),
    ("year", "year != 9999\n where year is not null", "9998"),
    ("quarter", "year = 9999", "9999-Q4"),
    ("month", "year = 0001", "0001-12"),
    ("month", "year < 0000", "none"),
    ("month", "year > 9999", "none"),
    ("month", "year = 2026\n where month > '2026-12'", "none"),
    ("month", "year is null", "none"),
  )
  report = report_of("show so_far\n by {period}\n where {filters}")
  timeline = report.timeline() else panic("no timeline")
  expect (timeline.last_allowed() else "none") == last
}
