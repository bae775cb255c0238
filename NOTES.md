# Notes

## Open questions
- **Which database?** The spec names none. The queries keep to SQL that SQLite and PostgreSQL share.
- **Is a distinct count or a maximum allowed after a join that repeats rows?** Repeats wouldn't change one group's value, but a row would then be in several groups. It's refused, as a sum is.
- **May a row's amount be divided before it's summed,** as in a currency conversion? The spec says that ratios divide totals only at the end, so it's refused.

## Rules that must always hold
1. No row is counted twice. A sum is never taken after a join that can repeat its rows.
2. No row is lost in a join. The groups of a sum or a row count add up to its grand total.
3. A ratio divides totals, and only at the end.
4. The tool never guesses a join path. When two are possible, the report must name one.
5. A breakdown or a filter that a metric can't support is refused.
6. A metric has one definition, and gives the same number whatever else the report shows.
7. If any definition is refused, nothing is written. A file that the tool didn't write is never replaced or removed.
