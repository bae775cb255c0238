import ./helpers { catalog_of, refusal }

const two_tables = """
  table customers
    key id
    column id number
    column name text
  table orders
    key id
    column id number
    column customer_id number

  """

fn directions(link: Str) -> List<Text> {
  catalog_of("{two_tables}link l: {link}").links[0]
    .steps()
    .map(step => "{step.from.table.name} > {step.to.table.name}")
}

fn link_refusal(link: Str) -> Text { refusal("{two_tables}link l: {link}") }

test "a link is only joined toward a `one` end" {
  expect directions("one customers(id) to many orders(customer_id)") == ["orders > customers"]
  expect directions("many orders(customer_id) to one customers(id)") == ["orders > customers"]
  expect directions("one customers(id) to one orders(id)")
    == ["orders > customers", "customers > orders"]
}

test "a link that's declared backward is refused" {
  message = "orders(customer_id) isn't a key, so it can't be the `one` end of a link"
  expect link_refusal("one orders(customer_id) to many customers(id)") == message
  expect link_refusal("one customers(id) to one orders(customer_id)") == message
}

test "a link's other mistakes are refused" {
  expect link_refusal("many customers(id) to many orders(id)").starts_with("a many-to-many link")
  expect link_refusal("one orders(id) to many customers(name)")
    == "orders.id (number) and customers.name (text) have different types"
  expect link_refusal("one customers(id) to many orders(id, customer_id)")
    == "both ends of a link need the same number of columns"
  expect link_refusal("one customers(id, id) to many orders(id, id)") == "id is listed twice"
  expect link_refusal("one customers(id) to many orders(x)") == "the table orders has no column x"
  expect link_refusal("one people(id) to many orders(id)") == "there's no table named people"
  expect refusal("{two_tables}link itself: one customers(id) to many orders(customer_id)")
    == "a link can't be named `itself`, which in a `via` means a table's own row"
  expect link_refusal("customers(id)") == "expected `one` or `many`, but found `customers`"
}
