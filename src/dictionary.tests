import ./helpers { catalog_of, with_metrics }

// Returns the text below a heading.
fn section(heading: Str, definitions: Str = "") -> Text {
  page = write(catalog_of(with_metrics(definitions)))
  (_, some(rest)) = page.cut_text("# {heading}\n\n") else panic("there's no such heading")
  rest.cut_text("\n\n#").0
}

test "a report's section gives each step, with the path that was taken" {
  definitions = """
    report r
      show revenue_per_customer
      by regions.name as region via home
      where customers.segment = 'business'
    """
  expect section("Report r", definitions).cut_text("How it's calculated:\n\n").1 == """
    1. Take the rows of [`orders`](#table-orders).
        - Keep those where `customers.segment = 'business'` (following `buyer` to `customers`).
        - Group them by `regions.name` (following `buyer` to `customers`, then `home` to `regions`).
        - `revenue` is the sum of `orders.amount`, where `orders.status = 'paid'`.
    2. Take the rows of [`customers`](#table-customers).
        - Keep those where `customers.segment = 'business'`.
        - Group them by `regions.name` (following `home` to `regions`).
        - `customer_count` is the number of rows of `customers`.
    3. Put these totals side by side. Taking them separately keeps any row from being repeated.
    4. From the totals, work out `revenue_per_customer` as `revenue / customer_count`.
    """
}

test "a metric's section lists only the breakdowns that all its totals support" {
  text = section(`Metric net\_revenue\_per\_customer`)
  expect text.contains("It's `net_revenue / customer_count`, worked out after totaling.")
  expect text.contains("of [`customers`](#table-customers), [`regions`](#table-regions).")
}

test "only sums and counts are said to add up" {
  (definition, is_additive) = each(
    ("revenue - refunded", true),
    ("count(orders)", true),
    ("revenue + 1", false),
    ("revenue * refunded", false),
    ("average(orders.amount)", false),
    ("count_distinct(orders.customer_id)", false),
  )
  expect section("Metric m", "metric m = {definition}").contains("Its groups add up") == is_additive
}

test "a description can't break the page" {
  expect section("Table t", "table t\n column c text about '<b> | x'").ends_with(`| \<b\> \| x |`)
}
