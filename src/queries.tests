import ./helpers { catalog_of, with_metrics }

fn query(definitions: Str) -> Text { write(catalog_of(with_metrics(definitions)).reports[0]) }

test "two sources are totaled apart, and then stacked" {
  expect query("report r\n show refunded, customer_count\n by customers.segment") == """
    WITH "totals_of_refunds" AS (
      SELECT
        "customers"."segment" AS "segment",
        COALESCE(SUM("refunds"."amount"), 0) AS "refunded"
      FROM "refunds"
      LEFT JOIN "orders" ON "orders"."id" = "refunds"."order_id"
      LEFT JOIN "customers" ON "customers"."id" = "orders"."customer_id"
      GROUP BY 1
    ),
    "totals_of_customers" AS (
      SELECT
        "customers"."segment" AS "segment",
        COUNT(*) AS "customer_count"
      FROM "customers"
      GROUP BY 1
    ),
    "totals" AS (
      SELECT
        "segment",
        SUM("refunded") AS "refunded",
        SUM("customer_count") AS "customer_count"
      FROM (
        SELECT "segment", "refunded", 0 AS "customer_count" FROM "totals_of_refunds"
        UNION ALL
        SELECT "segment", 0 AS "refunded", "customer_count" FROM "totals_of_customers"
      ) AS stacked
      GROUP BY 1
    )
    SELECT
      "segment",
      "refunded",
      "customer_count"
    FROM "totals"
    ORDER BY "segment" NULLS LAST;

    """
}

// SQLite would take a bare NULL too. PostgreSQL would make the first two rows' column text, and
// then refuse to stack a timestamp on it.
test "the blank for another source's min or max has that total's own type" {
  function = each("min", "max")
  text = query("""
    metric m = {function}(orders.placed_at)
    report r
      show refunded, customer_count, m
    """)
  blank = `(SELECT "m" FROM "totals_of_orders" WHERE 1 = 0) AS "m"`
  expect text.contains(`SELECT "refunded", 0 AS "customer_count", ` + blank)
  expect text.contains(`SELECT 0 AS "refunded", "customer_count", ` + blank)
  expect text.contains(`SELECT 0 AS "refunded", 0 AS "customer_count", "m" FROM "totals_of_orders"`)
}

test "a min or a max of booleans is taken of 0 and 1, since PostgreSQL has no other" {
  text = query("""
    table t
      column is_new boolean
    metric all_new = min(t.is_new)
    metric any_new = max(t.is_new)
      where t.is_new is not null
    metric known = count(t.is_new)
    report r
      show all_new, any_new, known
    """)
  expect text.contains(`MIN(CAST("t"."is_new" AS INTEGER)) AS "all_new"`)
  expect text.contains(
    `MAX(CAST("t"."is_new" AS INTEGER)) FILTER (WHERE "t"."is_new" IS NOT NULL) AS "any_new"`
  )
  expect text.contains(`COUNT("t"."is_new") AS "known"`)
}

test "paths share their first joins, and a table that's reached twice gets two names" {
  text = query("""
    report r
      show item_sales
      by regions.name as lives via home
      by regions.name as shops via location
    """)
  expect text.contains(`FROM "order_items" AS "items"`) and text.count(`JOIN "orders"`) == 1
  expect text.contains(`JOIN "regions" AS "regions_2" ON "regions_2"."id" = "stores"."region_id"`)
  expect text.contains(`"regions_2"."name" AS "shops"`)
}

test "names are quoted, and a subquery doesn't hide a table" {
  text = query("""
    table a from Totals_Of_A
      column x number from 'say "x"'
    metric m = sum(a.x)
    report r
      show m
    """)
  expect text.starts_with(`WITH "totals_of_a_2" AS`) and text.contains(`SUM("a"."say ""x""")`)
  expect not text.contains("GROUP BY") and not text.contains("ORDER BY")
}

test "a ratio is divided once, after the last GROUP BY" {
  text = query("report r\n show net_revenue_per_customer\n by customers.segment")
  (totaling, some(ending)) = text.cut_text("  GROUP BY 1\n)\nSELECT\n") else panic("no last SELECT")
  expect not totaling.contains("/") and not ending.contains("GROUP BY")
  expect ending.contains(`1.0 * ("revenue" - "refunded") / NULLIF("customer_count", 0) AS`)
}

test "a date can be grouped by its year, month or day" {
  (period, size) = each(("year", 4), ("month", 7), ("day", 10))
  expect query("report r\n show revenue\n by {period}(orders.placed_at)")
    .contains("SUBSTR(CAST(\"orders\".\"placed_at\" AS VARCHAR), 1, {size}) AS \"{period}\"")
}

test "a report's filter covers every metric, and a metric's covers only itself" {
  text = query("""
    metric placed = count(orders)
    report r
      show order_count, placed
      where regions.name = 'North' via home
      where orders.amount > 5
    """)
  expect text.contains(`COUNT(*) FILTER (WHERE "orders"."status" = 'paid') AS "order_count"`)
  expect text.contains(`COUNT(*) AS "placed"`)
  expect text.contains(`WHERE "regions"."name" = 'North' AND "orders"."amount" > 5`)
}

test "the total row totals the same rows with no groups, and then divides" {
  text = query("""
    metric m = average(orders.amount)
    report r
      show m
      by orders.status
      where orders.amount > 5
      total
    """)
  expect text.cut_text("  GROUP BY 1\n),\n").1 == """
    "overall_of_orders" AS (
      SELECT
        COALESCE(SUM("orders"."amount"), 0) AS "m sum",
        COUNT("orders"."amount") AS "m count"
      FROM "orders"
      WHERE "orders"."amount" > 5
    )
    SELECT
      "status",
      1.0 * "m sum" / NULLIF("m count", 0) AS "m",
      0 AS "is_total"
    FROM "totals_of_orders"
    UNION ALL
    SELECT
      (SELECT "status" FROM "totals_of_orders" WHERE 1 = 0) AS "status",
      1.0 * "m sum" / NULLIF("m count", 0) AS "m",
      1 AS "is_total"
    FROM "overall_of_orders"
    ORDER BY "is_total" NULLS LAST, "status" NULLS LAST;

    """
}
