# Notes

## Rules that must always hold
1. No row is counted twice in a number, whatever is named, as long as each declared key is unique in the data. No total, even a distinct count, a minimum or a maximum, is taken after a join that can repeat its rows.
2. No row is lost in a join, or for having no date. The groups of a sum or a row count add up to its grand total.
3. A ratio divides totals, and only at the end.
4. The tool never guesses between two readings of a path. When two are possible, the definition must name one. Each path that a refusal offers can be written in the definition, and settles that table's path, though rule 12 may still refuse it.
5. A breakdown or a filter that a metric can't support is refused.
6. A metric has one definition, and gives the same number and takes the same path whatever else the report shows.
7. If any definition is refused, nothing is written. A file that the tool didn't write is never replaced or removed.
8. Looking back gives exactly the metric's number for those earlier periods, whichever periods the report lists.
9. `total` adds exactly one row, which comes last. It leaves the other rows, their numbers and their order as they were.
10. A look back in the total row takes each earlier row once. `running` closes there at the last period that the filters allow, even if that isn't listed.
11. The dictionary never offers a breakdown that no report can use, nor denies one that works.
12. A report's use of a calendar that's linked on the date alone never cuts a look back short. A calendar that's keyed by a store and a day has only its day refused, so its other columns can still remove earlier rows.
13. A filter that every row passes changes no number.

## Other rules

### Rows and numbers
- A report has a row for each group in which any total's table has a row, by that total's date, after the report's filters. Those apply to all of its metrics, on both sides of a ratio. A metric's own filters never add or remove a group.
- A row with no match in a joined table goes in the NULL group, along with rows whose value is NULL. That group is listed last.
- A sum or a count of no rows is 0. A minimum, a maximum or an average of none is NULL, and so is a division by 0.
- Values are compared as their column compares them, by its collation. If it takes two spellings for one value, a label, a minimum or a maximum may be either.
- A minimum or a maximum of a boolean is given as 0 or 1, since PostgreSQL has none of booleans.
- A query writes `true` as `(1 = 1)` and `false` as `(1 = 0)`, since SQLite would take those words for a column of that name.
- A breakdown's column is named after its column or its period, unless it has an `as`.

### Dates and looking back
- A period is text, such as `2027-01`. Quarters are the calendar's. A period is cut from the database's own text for the date, so it follows the session's time zone.
- A row whose path to its date finds no match has no date. Such rows are in no period's `running`.
- A period that's listed only because of `previous` or `year_before` counts as one in which the report has a row, so `running` carries its groups there too.
- No period after 9999 is listed, so a date such as 9999-12-31 gets no row one period later.
- A total's own `where` may test the column that dates it. That's part of the metric, so it applies to the earlier periods too. It can't use a bare period.
- Rule 12 follows the date through links. Besides its own column, a column holds the date if the `dated` path matches it with the date, as `orders.placed_on` does for `dated calendar.day`, or if a link on several columns carries the date on to it. A report that looks back can't use any of those columns by any path, or follow a link that has just that column at either end.
- That's so even where no period would be lost. A manager's `hired_on` is refused if `hired_on` is the date, and with `dated calendar.day via placed`, so is a filter `via shipped`.
- A look back in the total row isn't NULL for having no period, and a sum there is 0 if there's nothing to look back at. Bare filters choose periods and not rows, so one can change a look back's total even if every row's date passes it.

### Paths
- A path that comes back to a table, such as to an employee's manager, is taken only if it's named. A one-to-one link within one table is followed toward the end that's written first.
- With a `via`, no table falls back on a path that wasn't named.
- Two different named paths that start at one table are refused. The path that's offered then replaces them, where any other is added to the list.
- If several named paths come to the same thing for a table, only its way to the nearest one's start can have a rival.
- If a named path passes through a metric's table twice, that table takes what follows the first visit.
- A total's filter that has two paths names one in the metric, so it means the same in every report.

### The dictionary
- It lists a table among a metric's breakdowns even if the report would need a `via` to reach it, but not if the table has no column that the metric can use. With no table to list, it offers a bare period if every total is dated, and only otherwise says that the metric can't be broken down.
- It never says that the groups of a metric that looks back add up, since that has no overall value. Its number in a total row is for that report's periods.

### Definitions and files
- Names are lower-case ASCII letters, digits and underscores, and can't be `true` or `false`. Text goes in either kind of quote, which is doubled to include it.
- Lines end in LF or CR LF. A bare CR between two lines is refused, even after a comment.
- The columns at the two ends of a link need the same types. A many-to-many link is refused.
- A calculation may have 1,000 parts, with the metrics that it uses written out.
- Mistakes are reported one for each definition, and only for the first kind that has any: syntax, tables, links, metrics, then reports.
- A file counts as generated if it begins with the tool's notice and that names this file. Edits to such a file are lost. A symbolic link never counts. If any other file has an output's name, the build stops before it writes.
- Each file is replaced whole, but one at a time. A build that's cut short leaves some old and some new, until it's run again.
