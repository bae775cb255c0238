// Helpers for tests that start from the text of some definitions.
import ./blocks { File }
import ./catalog { Catalog }

pub fn catalog_of(text: Str) -> Catalog { catalog.read([File { name: "test", text }]) }

// Returns the problems' messages, one on each line.
pub fn refusal(text: Str) -> Text {
  _ = catalog_of(text) catch refused {
    return refused.problems.map(problem => problem.message).join("\n")
  }

  "accepted"
}

const shop_bytes: [u8] = embed "../example/tables.metrics"

// Returns the example's tables and links, followed by more definitions.
pub fn with_shop(more: Str) -> Text { "{shop_bytes.utf8_lossy()}\n{more}" }

const metric_bytes: [u8] = embed "../example/metrics.metrics"

// The same, with the example's metrics too.
pub fn with_metrics(more: Str) -> Text { with_shop("{metric_bytes.utf8_lossy()}\n{more}") }

// Orders are dated by the day they're placed. Their stores keep a diary of their own.
const calendar_shop = """
  table fiscal_years
    key id
    column id number
    column name text
  table calendar
    key day
    column day date
    column fiscal_year_id number
    column weekend boolean
  table diary
    key store_id, day
    column store_id number
    column day date
    column weather text
  table orders
    column store_id number
    column placed_on date
    column shipped_on date
    column amount number
  link fiscal: one fiscal_years(id) to many calendar(fiscal_year_id)
  link placed: one calendar(day) to many orders(placed_on)
  link entry: many orders(placed_on, store_id) to one diary(day, store_id)
  metric revenue = sum(orders.amount)
    dated orders.placed_on
  metric before = previous(revenue)
  metric by_calendar = sum(orders.amount)
    dated calendar.day via placed
  metric so_far = running(by_calendar)
  """

// Returns a shop that has a calendar table, followed by more definitions.
pub fn with_calendar(more: Str) -> Text { "{calendar_shop}\n{more}" }

pub const shipped_link = "link shipped: one calendar(day) to many orders(shipped_on)\n"
