import ./helpers { catalog_of, shipped_link, with_calendar, with_metrics }

// Returns the text below a heading.
fn section(heading: Str, definitions: Str = "") -> Text {
  page = write(catalog_of(with_metrics(definitions)))
  (_, some(rest)) = page.cut_text("# {heading}\n\n") else panic("there's no such heading")
  rest.cut_text("\n\n#").0
}

test "a report's section gives each step, with the path that was taken" {
  definitions = """
    report r
      show revenue_per_customer
      by regions.name as region via home
      where customers.segment = 'business'
    """
  expect section("Report r", definitions).cut_text("How it's calculated:\n\n").1 == """
    1. Take the rows of [`orders`](#table-orders).
        - Keep those where `customers.segment = 'business'` (following `buyer` to `customers`).
        - Group them by `regions.name` (following `buyer` to `customers`, then `home` to `regions`).
        - `revenue` is the sum of `orders.amount`, where `orders.status = 'paid'`.
    2. Take the rows of [`customers`](#table-customers).
        - Keep those where `customers.segment = 'business'`.
        - Group them by `regions.name` (following `home` to `regions`).
        - `customer_count` is the number of rows of `customers`.
    3. Put these totals side by side. Taking them separately keeps any row from being repeated.
    4. From the totals, work out `revenue_per_customer` as `revenue / customer_count`.
    """
}

test "a metric's section lists only the breakdowns that all its totals support" {
  text = section(`Metric net\_revenue\_per\_customer`)
  expect text.contains("It's `net_revenue / customer_count`, worked out after totaling.")
  expect text.contains("of [`customers`](#table-customers), [`regions`](#table-regions).")
}

const unlinked = """
  table ads
    column day date
    column cost number
  table visits
    column day date
  table clicks
  metric ad_spend = sum(ads.cost)
    dated ads.day
  metric visit_count = count(visits)
    dated visits.day

  """

test "a metric that no column suits can go by a bare period if its totals are dated" {
  written = each("ad_spend / signups", "previous(ad_spend) / signups", "running(visit_count)")
  text = section("Metric m", "{unlinked}metric m = {written}")
  expect text.ends_with("- It can go by a bare period, such as `by month`, but by no column.")
}

test "a metric that no `by` suits can't be broken down" {
  written = each("ad_spend / customer_count", "count(clicks)")
  expect section("Metric m", "{unlinked}metric m = {written}")
    .ends_with("- It can't be broken down.")
}

// Returns what an entry says of the breakdowns for `previous(revenue)`.
fn offers(definitions: Str) -> Text {
  known = catalog_of(definitions)
  entry = describe_metric(known.metrics["before"].value, known).join("\n")
  entry.cut_text("It can be broken down by the columns of ").1 else panic("nothing is offered")
}

test "a metric that looks back isn't offered the calendar that's linked to its date" {
  expect offers(with_calendar("")) == """
    [`orders`](#table-orders), [`diary`](#table-diary), apart from `orders.placed_on`, `diary.day`.
    - A breakdown's path from `orders` can't follow `placed`, which is on the date.
    """
}

test "it's offered the rest of a calendar that another link leads to" {
  expect offers(with_calendar(shipped_link)).contains(
    "[`calendar`](#table-calendar), [`fiscal_years`](#table-fiscal_years), "
      + "apart from `orders.placed_on`, `diary.day`, `calendar.day`.\n"
  )
}

test "a metric's section gives each total's date, and the path to it" {
  text = section("Metric m", "metric m = item_sales - refunded")
  expect text.contains(
    "`item_sales` is dated by `orders.placed_at` (following `item_order` to `orders`)."
  )
  expect text.contains("`refunded` is dated by `refunds.paid_on`.")
}

test "a metric's section explains each look back, even in a metric that it uses" {
  text = section("Metric m", "metric m = x / running(signups)\nmetric x = previous(net_revenue)")
  expect text.contains(
    "`previous(net_revenue)` is `net_revenue` worked out on the rows dated in the calendar period"
  )
  expect text.contains(
    "`running(signups)` is `signups` worked out on the rows dated in this period"
  )
  expect text.contains("such as `by month`, but not `by day`.")
  expect text.contains("apart from `orders.placed_at`, `refunds.paid_on`, `customers.joined_on`.")
}

test "a report that looks back chooses its periods last" {
  definitions = """
    metric m = year_before(refunded)
    report r
      show m
      by quarter
      where year = 2027
    """
  expect section("Report r", definitions).cut_text("How it's calculated:\n\n").1 == """
    1. Take the rows of [`refunds`](#table-refunds).
        - Group them by `quarter(refunds.paid_on)`.
        - `refunded` is the sum of `refunds.amount`.
    2. Look back. The other breakdowns stay the same, and in the NULL period each look back is NULL.
        - `year_before(refunded)` is `refunded` worked out on the rows dated in the same period a year earlier. Each dated group of `refunded` is also listed a year later.
    3. From the totals, work out `m` as `year_before(refunded)`.
    4. List only the periods where `year = '2027'`. The others still count for looking back.
    """
}

test "a report's section explains its total row, and that row's column" {
  text = section("Report r", "report r\n show refunded\n by stores.name\n total")
  expect text.contains("returns one row for each group and then a total row, with these columns:")
  expect text.contains(
    "What was paid back.\n- `is_total` is 1 in the total row, and 0 in the others."
  )
  expect text.ends_with("\n2. {total_row}")
}

test "a total row says which periods each total takes, if the report looks back" {
  (filter, so_far) = each(
    ("year = 2027", "each row dated in or before `2027-12` once. That's the last period that"),
    ("year >= 2027", "each dated row once."),
    ("year is null", "no rows, since the filters allow no dated period."),
  )
  text = section(
    "Report r",
    "report r\n show growth, customers_so_far\n by month\n where {filter}\n total",
  )
  expect text.contains("- `revenue` takes the rows of the periods that are listed.")
  expect text.contains("- `previous(revenue)` takes the rows that the listed periods look back at.")
  expect text.contains("- `running(signups)` takes {so_far}")
}

test "only sums and counts are said to add up" {
  (definition, is_additive) = each(
    ("revenue - refunded", true),
    ("count(orders)", true),
    ("revenue + 1", false),
    ("running(revenue)", false),
    ("revenue - previous(revenue)", false),
    ("year_before(revenue)", false),
    ("revenue * refunded", false),
    ("average(orders.amount)", false),
    ("count_distinct(orders.customer_id)", false),
  )
  expect section("Metric m", "metric m = {definition}").contains("Its groups add up") == is_additive
}

test "each kind of total is put into words" {
  (definition, words) = each(
    ("count(orders)", "the number of rows of `orders`"),
    ("count(orders.amount)", "the number of rows that have a value for `orders.amount`"),
    ("count_distinct(orders.amount)", "the number of different values of `orders.amount`"),
    ("sum(2 * (orders.amount - 1))", "the sum of `2 * (orders.amount - 1)`"),
    ("min(orders.placed_at)", "the lowest value of `orders.placed_at`"),
    ("max(orders.placed_at)", "the highest value of `orders.placed_at`"),
  )
  expect section("Metric m", "metric m = {definition}").starts_with("- `m` is {words}.\n")
}

test "a report's section names its file and its columns" {
  definitions = """
    report r
      about "Sales."
      show revenue
      by year(orders.placed_at) as placed
    """
  expect section("Report r", definitions).cut_text("\n\nHow it's").0 == """
    Sales.

    [r.sql](r.sql) returns one row for each group, with these columns:

    - `placed` is `year(orders.placed_at)`.
    - [`revenue`](#metric-revenue). What customers paid, before refunds.
    """
}

test "a table's section has its names in the database, and checks the whole of a key" {
  definitions = """
    table t from sales.Lines
      key a, b
      column a number from "Order ID"
      column b date about "When."
    """
  expect section("Table t", definitions) == """
    It's stored as `"sales"."Lines"`.

    | Column | Type | Meaning |
    |-|-|-|
    | `a` | number |  |
    | `b` | date | When. |

    Key: `a, b`

    ```sql
    SELECT t."Order ID", t."b" FROM "sales"."Lines" AS t WHERE t."Order ID" IS NOT NULL AND t."b" IS NOT NULL
    GROUP BY t."Order ID", t."b" HAVING COUNT(*) > 1;
    ```
    """
}

test "a link says how many rows one row has" {
  links = section("Links", "link flagship: one stores(id) to one regions(id)")
  expect links.contains(
    "`buyer`: one row of `customers(id)` has many rows of `orders(customer_id)`."
  )
  expect links.contains("`flagship`: one row of `stores(id)` has at most one row of `regions(id)`.")
}

test "a description can't break the page" {
  expect section("Table t", "table t\n column c text about '<b> | x'").ends_with(`| \<b\> \| x |`)
}
