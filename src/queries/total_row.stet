// Writes the subqueries that have the totals for a report's total row.
import ../joins { Joins, quote }
import ../reports { Report, Timeline }
import ../totals { Total }
import ./bases { Base, from_rows, joins_for, write_field, write_total }
import ./looking_back { can_move, listing_tests }
import ./parts { add_combined, add_part }
import ./sql { WithClause, select }

// Totals each source's rows again for the total row, since the groups' distinct counts can't be
// added up. With no GROUP BY, each of these subqueries has one row, even if its source has none.
pub fn add_overall(edit clause: WithClause, report: Report, bases: [Base]) -> Text {
  timeline = report.timeline()
  parts = bases.map(base => {
    joins = joins_for(base.source)
    columns = base.source.totals.map(total => {
      tests = timeline.map(periods => counted_periods(total, joins, periods, base.name)) else []
      "{write_total(total, joins, tests)} AS {quote(total.name)}"
    })

    lines = select(columns) + from_rows(base.source, joins)
    add_part(edit clause, base, "overall", lines, base.source.totals)
  })

  add_combined(edit clause, "overall", [], parts)
}

// A report that looks back has every period's rows. This tests whether one counts toward the total
// in any period that the filters allow. The total row then takes it once, however many those are.
fn counted_periods(total: Total, joins: Joins, timeline: Timeline, base: Str) -> List<Text> {
  date = total.date else panic("a report with a bare period has no undated total")
  own = write_field(date.by_period(timeline.period), joins)
  earlier = total.earlier else return listing_tests(own, timeline)
  distance = earlier.kind.distance(timeline.period) else {
    // Stopping at the last period that's listed would make `running` depend on the other metrics.
    last = timeline.last_allowed() else return ["1 = 0"]
    return ["{own} <= '{last}'"]
  }

  period = quote(timeline.column)
  is_listed_later = listing_tests(distance.write_after(period), timeline)
  tests = [can_move(period, distance)] + is_listed_later
  ["{own} IN (SELECT {period} FROM {base} WHERE {tests.join(" AND ")})"]
}
