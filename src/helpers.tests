// Helpers for tests that start from the text of some definitions.
import ./blocks { File }
import ./catalog { Catalog }

pub fn catalog_of(text: Str) -> Catalog { catalog.read([File { name: "test", text }]) }

// Returns the problems' messages, one on each line.
pub fn refusal(text: Str) -> Text {
  _ = catalog_of(text) catch refused {
    return refused.problems.map(problem => problem.message).join("\n")
  }

  "accepted"
}

const shop_bytes: [u8] = embed "../example/tables.metrics"

// Returns the example's tables and links, followed by more definitions.
pub fn with_shop(more: Str) -> Text { "{shop_bytes.utf8_lossy()}\n{more}" }

const metric_bytes: [u8] = embed "../example/metrics.metrics"

// The same, with the example's metrics too.
pub fn with_metrics(more: Str) -> Text { with_shop("{metric_bytes.utf8_lossy()}\n{more}") }
