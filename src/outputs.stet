// The files that a build makes, and the first line that marks each as generated.
import ./catalog { Catalog }
import ./queries

pub data Output { name: Text, text: Text }

// The mark names its own file, so that a copy under another name counts as somebody's own work.
pub fn mark(name: Str) -> Text {
  "-- {name} is generated by `metrics build`. Edit the definitions instead."
}

pub fn all(catalog: Catalog) -> List<Output> {
  catalog.reports.map(report => {
    name = "{report.name}.sql"
    about = if report.about.is_empty() { "" } else { "-- {report.about}\n" }
    Output { name, text: "{mark(name)}\n{about}{queries.write(report)}" }
  })
}
