import ./helpers { catalog_of, refusal, with_metrics }

const events = """
  table events
    column size number
    column label text
    column is_test boolean
    column held_on date
    column logged_at timestamp
  metric m = count(events)
  """

// Returns the test as it's written out, or the reason why it's refused.
fn written(condition: Str, notation: Notation = :sql) -> Text {
  found = catalog_of("{events}\n  where {condition}") catch refused {
    return refused.problems[0].message
  }

  found.metrics["m"].totals[0].filters[0].test.write(notation)
}

test "each kind of test is written as SQL" {
  expect written("events.size <= -1.50") == "<= -1.50"
  expect written("events.label != \"it's\"") == "!= 'it''s'"
  expect written("events.label not in ('a', 'b')") == "NOT IN ('a', 'b')"
  expect written("events.is_test = false") == "= (1 = 0)"
  expect written("events.is_test = false", :plain) == "= FALSE"
  expect written("events.logged_at is not null") == "IS NOT NULL"
  expect written("events.held_on > '2028-02-29'") == "> '2028-02-29'"
  expect written("year(events.logged_at) in (2026, '2027')") == "IN ('2026', '2027')"
}

test "a value has to suit its field" {
  expect written("events.size = 'big'") == "expected a number, but found \"big\""
  expect written("events.label = null") == "expected text in quotes, but found `null`"
  expect written("events.is_test = 1") == "expected `true` or `false`, but found `1`"
  expect written("events.logged_at <= '2027-01-31'")
    == "events.logged_at is a timestamp, so compare day(events.logged_at) instead"
}

test "a date has to exist, and be as long as its period" {
  day = each("2027-02-29", "2027-1-31", "2027-01", "", "2027-01-31 10:00")
  expect written("events.held_on = '{day}'").starts_with("expected a day such as '2027-01-31'")
  month = each("2027-13", "2027", "2027-01-01")
  expect written("month(events.held_on) = '{month}'").starts_with("expected a month such as")
}

test "a quarter is written as a report shows it" {
  expect written("quarter(events.held_on) >= '2026-Q4'") == ">= '2026-Q4'"
  quarter = each("2027-Q0", "2027-Q5", "2027-q1", "2027-01", "2027", "27-Q1", "2027-01-Q1", "-Q1")
  expect written("quarter(events.held_on) = '{quarter}'")
    .starts_with("expected a quarter such as '2027-Q1'")
}

test "a filter needs one safe path, as a breakdown does" {
  expect refusal(with_metrics("metric m = sum(orders.amount)\n where items.price > 5"))
    .starts_with("m can't be filtered by items.price: one row of orders has many rows of items")
  expect refusal(with_metrics("report r\n show revenue_per_customer\n where stores.name = 'a'"))
    .starts_with("revenue_per_customer can't be filtered by stores.name: one row of regions")
  expect refusal(with_metrics("report r\n show revenue\n where regions.name = 'a'"))
    .starts_with("revenue can't be filtered by regions.name: more than one join path")
}

expect refusal(with_metrics("metric m = revenue\n where orders.amount > 5"))
  .starts_with("a formula has only `about` lines")
