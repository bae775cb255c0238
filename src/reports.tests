import ./helpers { catalog_of, refusal, shipped_link, with_calendar, with_metrics }

fn report_with(details: [Str]) -> Text { with_metrics("report r\n  {details.join("\n  ")}") }

// Returns each source, with its totals and the links that it follows to each breakdown.
fn plan(details: [Str]) -> List<Text> {
  catalog_of(report_with(details)).reports[0].sources.map(source => {
    totals = source.totals.map(total => total.name).join(", ")
    joins = source.groups.map(group => group.steps.map(step => step.link).join(".")).join(", ")
    "{source.table.name}: {totals} [{joins}]"
  })
}

fn report_refusal(details: [Str]) -> Text { refusal(report_with(details)) }

test "each table is totaled on its own" {
  expect plan([
    "show revenue, refunded",
    "show order_count, customer_count",
    "by regions.name via home",
  ])
    == [
      "orders: revenue, order_count [buyer.home]",
      "refunds: refunded [refunded_order.buyer.home]",
      "customers: customer_count [home]",
    ]
}

test "a table can be reached by two paths in one report" {
  expect plan(["show revenue", "by regions.name as lives via home", "by regions.name via location"])
    == ["orders: revenue [buyer.home, seller.location]"]
}

test "a breakdown is refused if any metric can't support it" {
  expect report_refusal(["show item_sales", "by products.category"]) == "accepted"
  expect report_refusal(["show item_sales, revenue", "by products.category"])
    .starts_with("revenue can't be broken down by products.category: one row of orders has many")
  expect report_refusal(["show revenue", "by regions.name"])
    .starts_with("revenue can't be broken down by regions.name: more than one join path")
}

test "a `where` doesn't follow the `via` of a `by`" {
  expect report_refusal(["show revenue", "by regions.name via home", "where regions.name != 'a'"])
    .starts_with("revenue can't be filtered by regions.name: more than one join path")
}

test "a report's other mistakes are refused" {
  expect report_refusal(["by stores.name"]) == "a report needs a `show` line"
  expect report_refusal(["show profit"]) == "there's no metric named profit"
  expect report_refusal(["show revenue, revenue"]) == "revenue is shown twice"
  expect report_refusal(["show revenue", "by stores.name", "by regions.name via home"])
    == "this report already uses the name name. Choose another with `as`"
  expect report_refusal(["show revenue", "by stores.name as revenue"])
    .starts_with("this report already uses the name revenue")
}

test "`total` is refused with no `by`, twice, or beside a column named is_total" {
  expect report_refusal(["show revenue", "total"])
    == "`total` needs a `by` line. With none, the only row is the total"
  expect report_refusal(["total", "show revenue", "by month", "total"])
    == "a report can have only one `total` line"
  expect report_refusal(["show revenue", "by stores.name as is_total", "total"])
    == "`total` adds a column named is_total. Choose another name with `as`"
  expect report_refusal(["show is_total", "by stores.name", "total\nmetric is_total = revenue"])
    == "`total` adds a column named is_total, so this report can't show a metric of that name"
  expect report_refusal(["show revenue", "by month", "total revenue"])
    == "expected the end of the line, but found `revenue`"
}

test "a table and a breakdown can still be named total" {
  definitions = """
    table total
      column total number
      column is_total number
    metric m = count(total)
    report r
      total
      show m

    """
  expect refusal("{definitions} by total.total\n by total.is_total as flag") == "accepted"
  expect refusal("{definitions} by total.is_total").starts_with("`total` adds a column named")
}

test "only a date has periods" {
  expect report_refusal(["show revenue", "by month(orders.status)"])
    == "orders.status isn't a date or a timestamp"
  expect report_refusal(["show revenue", "by week(orders.placed_at)"])
    == "week isn't year, quarter, month or day"
}

const order_dates = """
  metric new_money = sum(orders.amount)
    dated customers.joined_on
  metric mean_refund = average(refunds.amount)
  metric change = revenue / previous(revenue) - 1
  metric yearly_change = revenue - year_before(revenue)
  metric so_far = running(revenue)

  """

// Returns each source's totals, and the fields that it's grouped by and filtered by.
fn dated_plan(details: Str) -> List<Text> {
  catalog_of(with_metrics("{order_dates}report r\n {details}")).reports[0].sources.map(source => {
    joined = source.groups + source.all_filters().map(filter => filter.joined)
    totals = source.totals.map(total => total.name).join(", ")
    "{totals}: {joined.map(used => "{used.field}").join(", ")}"
  })
}

fn dated_refusal(details: Str) -> Text {
  refusal(with_metrics("{order_dates}report r\n {details}"))
}

test "a bare period is of each total's own date, even within one table" {
  expect dated_plan("show revenue, new_money, order_count, refunded\n by month\n where year = 2026")
    == [
      "revenue, order_count: month(orders.placed_at), year(orders.placed_at)",
      "new_money: month(customers.joined_on), year(customers.joined_on)",
      "refunded: month(refunds.paid_on), year(refunds.paid_on)",
    ]
  expect dated_plan("show revenue, new_money\n where day is null")
    == ["revenue: day(orders.placed_at)", "new_money: day(customers.joined_on)"]
}

test "dates don't split a table's totals if the report has no bare period" {
  expect dated_plan("show revenue, new_money\n by month(orders.placed_at)")
    == ["revenue, new_money: month(orders.placed_at)"]
}

test "a bare period is refused if a total has no date" {
  line = each("by month", "where year = 2026")
  (shown, total) = each(("revenue_per_customer", "customer_count"), ("mean_refund", "mean_refund"))
  expect dated_refusal("show revenue, {shown}\n {line}")
    == "{shown} can't go by a bare period, since {total} has no `dated` line"
}

test "a bare period's other mistakes are refused" {
  expect dated_refusal("show revenue\n by month\n by year")
    == "a report can have only one `by` with a bare period"
  line = each("by year via buyer", "by year as y via itself", "where year = 2026 via buyer")
  expect dated_refusal("show revenue\n {line}").starts_with("a bare year takes no `via`")
  expect dated_refusal("show revenue\n where month = 2026").starts_with("expected a month such as")
  expect refusal(
    with_metrics("metric m = count(orders)\n dated orders.placed_at\n where year = 2026")
  ).starts_with("only a report can use a bare year")
}

test "a report that looks back keeps every period's rows, and applies its other filters to them" {
  expect dated_plan(
    "show change, refunded\n by month\n where year = 2027\n where orders.amount > 1"
  )
    == [
      "revenue, previous(revenue): month(orders.placed_at), orders.amount",
      "refunded: month(refunds.paid_on), orders.amount",
    ]
}

test "a report that looks back is refused unless it has whole periods to look back at" {
  shown = each("change", "yearly_change", "so_far")
  (lines, reason) = each(
    ("by stores.name\n where year = 2027", "the report needs a bare period"),
    ("by month(orders.placed_at)", "the report needs a bare period"),
    ("by month\n where day <= '2027-01-15'", "a filter on a bare day"),
    ("by quarter\n where month is null", "a filter on a bare month"),
    ("by year\n where quarter = '2027-Q1'", "a filter on a bare quarter"),
    ("by month\n where year(orders.placed_at) = 2027", "the report can't filter or break down by"),
    ("by month\n by year(orders.placed_at)", "the report can't filter or break down by"),
    ("by month\n by orders.placed_at", "the report can't filter or break down by"),
  )
  expect dated_refusal("show refunded, {shown}\n {lines}")
    .starts_with("{shown} looks back, so {reason}")
}

test "only `running` can go by day" {
  shown = each("change", "yearly_change")
  expect dated_refusal("show so_far\n by day") == "accepted"
  expect dated_refusal("show so_far, {shown}\n by day")
    .starts_with("{shown} looks back, so the report can't go by day")
}

test "a report that looks back may use the date of a total that doesn't" {
  expect dated_refusal("show change, new_money\n by month\n by year(customers.joined_on)")
    == "accepted"
}

fn calendar_refusal(shown: Str, line: Str, more: Str = "") -> Text {
  refusal("{with_calendar}{more}\nreport r\n show {shown}\n by month\n {line}")
}

test "a report that looks back can't use a calendar that's linked to the date" {
  (shown, date) = each(("before", "orders.placed_on"), ("so_far", "calendar.day"))
  line = each(
    "where year(calendar.day) = 2027",
    "where year(orders.placed_on) = 2027",
    "where calendar.fiscal_year_id = 2027",
    "by calendar.weekend",
    "by fiscal_years.name",
    "by diary.day",
  )
  message = calendar_refusal("revenue, {shown}", line)
  expect message.starts_with("{shown} looks back, so the report can't filter or break down by")
  expect message.contains("{date}, which dates")
}

test "a column that's matched with the date is refused by any path, or with none named" {
  via = each("via placed", "via shipped", "")
  expect calendar_refusal("before", "by calendar.day {via}", shipped_link)
    .contains("orders.placed_on, which dates revenue")
}

test "a calendar is refused where another link has carried the date to it" {
  second = """
    table weeks
      key day
      column day date
      column number number
    link week: one weeks(day) to many {each("orders(placed_on)", "diary(day)")}
    """
  (shown, date) = each(("before", "orders.placed_on"), ("so_far", "calendar.day"))
  expect calendar_refusal(shown, "where weeks.number = 1", second).contains("{date}, which dates")
}

test "a report that looks back may follow a link that isn't on the date alone" {
  line = each(
    "where calendar.weekend = true via shipped",
    "by fiscal_years.name via shipped.fiscal",
    "by orders.shipped_on",
    "by diary.weather",
  )
  expect calendar_refusal("before", line, shipped_link) == "accepted"
}

test "a total that's dated by the calendar's day can't follow any link on that day" {
  expect calendar_refusal("so_far", "where calendar.weekend = true via shipped", shipped_link)
    .contains("calendar.weekend, since it's linked to calendar.day, which dates by_calendar")
}

test "a total's own `where` may use the calendar, as may a report that doesn't look back" {
  weekends = """
    metric weekends = sum(orders.amount)
      where calendar.weekend = true
      dated orders.placed_on
    metric m = previous(weekends)
    """
  expect calendar_refusal("m", "where year = 2027", weekends) == "accepted"
  expect calendar_refusal("revenue", "where year(calendar.day) = 2027") == "accepted"
}

test "a breakdown can't take the name of a total that's only looked back at" {
  expect dated_refusal("show m\n by month as revenue\nmetric m = previous(revenue)")
    .starts_with("this report already uses the name revenue")
}

test "a table can still have a period's name" {
  expect refusal("""
    table month
      column day date
    metric m = count(month)
      where month.day is not null
    report r
      show m
      by month.day
      where month.day > '2027-01-01'
    """)
    == "accepted"
}

// Orders reach products through their items, which repeats them, or by their store's featured one.
const featuring = """
  table categories
    key id
    column id number
    column name text
  table products
    key id
    column id number
    column category_id number
    column name text
  table stores
    key id
    column id number
    column featured_id number
    column name text
  table orders
    key id
    column id number
    column store_id number
    column amount number
  table items
    column order_id number
    column product_id number
  link category: one categories(id) to many products(category_id)
  link featured: one products(id) to many stores(featured_id)
  link seller: one stores(id) to many orders(store_id)
  link item_order: one orders(id) to many items(order_id)
  link item_product: one products(id) to many items(product_id)
  metric revenue = sum(orders.amount)
  metric order_count = count(orders)

  """

test "revenue doesn't go by a store's featured product unless that's named" {
  (definition, safe_path) = each(
    ("report r\n show revenue\n by products.name", "seller.featured"),
    ("report r\n show revenue\n by categories.name via category", "seller.featured.category"),
    ("report r\n show revenue\n where products.name = 'Emma'", "seller.featured"),
    ("metric m = sum(orders.amount)\n where categories.name = 'books'", "seller.featured.category"),
  )
  message = refusal(featuring + definition)
  expect message.contains("(link item_order)") and message.ends_with("`via {safe_path}`")
}

test "revenue goes by a store's featured product if that's named" {
  breakdown = each(
    "products.name via seller.featured",
    "categories.name via featured.category",
    "categories.name via category, featured.category",
    "stores.name",
  )
  expect refusal("{featuring}report r\n show revenue, order_count\n by {breakdown}") == "accepted"
}

// Employees are at the end of `head`, and can also reach its start by their department.
const staffing = """
  table cities
    key id
    column id number
    column name text
  table employees
    key id
    column id number
    column name text
    column department_id number
    column city_id number
  table departments
    key id
    column id number
    column head_id number
    column budget number
  table badges
    key employee_id
    column employee_id number
  link home: one cities(id) to many employees(city_id)
  link department: one departments(id) to many employees(department_id)
  link head: one employees(id) to many departments(head_id)
  link holder: one employees(id) to one badges(employee_id)
  metric headcount = count(employees)
  metric badge_count = count(badges)
  metric budget = sum(departments.budget)
  metric budget_per_head = budget / headcount

  """

test "headcount by department head has to say whose names it means" {
  (definition, readings) = each(
    (
      "report r\n show budget_per_head\n by employees.name via head",
      "`department.head` or `itself`",
    ),
    (
      "report r\n show headcount\n by cities.name via head.home",
      "`department.head.home` or `home`",
    ),
    (
      "report r\n show headcount\n where employees.id = 1 via holder, head",
      "`department.head` or `itself`",
    ),
    (
      "metric m = count(employees)\n where cities.id = 1 via head.home",
      "`department.head.home` or `home`",
    ),
  )
  expect refusal(staffing + definition).ends_with(readings)
}

test "a table that can only reach a path's start by that path has one reading" {
  expect refusal("{staffing}report r\n show badge_count, headcount\n by employees.name via holder")
    == "accepted"
}

test "`itself` doesn't serve a report's other tables" {
  expect refusal("{staffing}report r\n show budget, headcount\n by employees.name via itself")
    .starts_with("budget can't be broken down by employees.name: no path that `via` names")
}

test "the last period that bare filters allow is found by the calendar" {
  (period, filters, last) = each(
    ("month", "year >= 2027", "9999-12"),
    ("month", "year = 2027", "2027-12"),
    ("month", "year = 2027\n where month != '2027-12'", "2027-11"),
    ("month", "year < 2028\n where quarter not in ('2027-Q3', '2027-Q4')", "2027-06"),
    ("quarter", "quarter in ('2027-Q2', '2026-Q4', '2028-Q1')\n where year <= 2027", "2027-Q2"),
    ("day", "month < '2028-03'", "2028-02-29"),
    ("day", "day < '2027-03-01'\n where day != '2027-02-28'", "2027-02-27"),
    ("year", "year != 9999\n where year is not null", "9998"),
    ("quarter", "year = 9999", "9999-Q4"),
    ("month", "year = 0001", "0001-12"),
    ("month", "year < 0000", "none"),
    ("month", "year > 9999", "none"),
    ("month", "year = 2026\n where month > '2026-12'", "none"),
    ("month", "year is null", "none"),
  )
  definitions = "{order_dates}report r\n show so_far\n by {period}\n where {filters}"
  timeline = catalog_of(with_metrics(definitions)).reports[0].timeline() else panic("no timeline")
  expect (timeline.last_allowed() else "none") == last
}
