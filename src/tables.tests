import ./helpers { catalog_of, refusal }

test "a table has columns, keys and names in the database" {
  found = catalog_of("""
    table items from Sales."Order Lines"
      key order_id, position
      column order_id number from "Order ID" about "Its order."
      column position number
    """)
  items = found.tables["items"]
  expect items.stored_as == ["Sales", "Order Lines"]
  expect items.columns[0]
    == Column { name: "order_id", kind: :number, stored_as: "Order ID", about: "Its order." }
  expect items.columns[1].stored_as == "position"
  expect items.has_key_among(["position", "order_id"]) and not items.has_key_among(["order_id"])
}

test "a table's mistakes are refused" {
  expect refusal("table a\n key id") == "the table a has no column id"
  expect refusal("table a\n column x text\n column x date") == "the table a has two columns named x"
  expect refusal("table a\n column x money")
    == "expected `number`, `text`, `boolean`, `date` or `timestamp`, but found `money`"
  expect refusal("table a\n index x") == "expected `column`, `key` or `about`, but found `index`"
  expect refusal("table a from ''") == "a name in the database can't be empty"
  expect refusal("table a b") == "expected the end of the line, but found `b`"
}
