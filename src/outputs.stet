// The files that a build makes, and the first line that marks each as generated.
import ./catalog { Catalog }
import ./dictionary
import ./queries
import ./reports { Report }

pub data Output { name: Text, text: Text }

const dictionary_name = "dictionary.md"

// The mark names its own file, so that a copy under another name counts as somebody's own work.
pub fn mark(name: Str) -> Text {
  notice = "{name} is generated by `metrics build`. Edit the definitions instead."
  if name == dictionary_name { "<!-- {notice} -->" } else { "-- {notice}" }
}

pub fn all(catalog: Catalog) -> List<Output> {
  page = marked(dictionary_name, dictionary.write(catalog))
  catalog.reports.map(report => query_file(report)) + [page]
}

fn query_file(report: Report) -> Output {
  about = if report.about.is_empty() { "" } else { "-- {report.about}\n" }
  marked("{report.name}.sql", about + queries.write(report))
}

fn marked(name: Str, text: Str) -> Output { Output { name, text: "{mark(name)}\n{text}" } }
