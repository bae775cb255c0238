import ./helpers { refusal, with_metrics }
import ./outputs

const report_bytes: [u8] = embed "../example/reports.metrics"

const replacements: List<Text> = [
  "", "orders", "regions", "revenue", "net_revenue", "home", "one", "many", "via", "id", "1", "(",
  "'", "/", "\n", "\n  ",
]

test "the example is built or refused if any of its words is changed" (edits: [(u16, u8); 2]) {
  var words = with_metrics(report_bytes.utf8_lossy()).split(' ').map(word => Text(word))
  for (position, choice) in edits {
    words[Int(position) * 7 % words.size] = replacements[Int(choice) % replacements.size]
  }

  found = read([File { name: "test", text: words.join(" ") }]) catch refused {
    expect not refused.problems.is_empty()
    return
  }

  expect outputs.all(found).size == found.reports.size + 1
}

test "a mistake isn't reported again by what relies on it" {
  expect refusal("table a\n key x\nmetric m = count(a)\nreport r\n show m")
    == "the table a has no column x"
}

test "no definitions at all make just a dictionary" { expect outputs.all(read([])).size == 1 }
