# Reviews

## 2027-01-07, at 8fa3e13

Two bugs were found. Every query below was run in SQLite 3.40. None was run in PostgreSQL.

Tried, with nothing wrong:
- 20,000 random edits of the example's definitions. None panicked, and each accepted one gave SQL that runs, unless it named a table that the data lacks.
- Filters at the calendar's edges, years 0 and 9999, with `running` and `total`. A `COLLATE NOCASE` breakdown that looks back. A view of tables that have the names of the query's subqueries.
- Output folders with dangling links, hard links, a pipe, a folder named `d.sql` and names that aren't UTF-8, or reached through a link or `..`. Six builds at once. Definitions from a pipe, given twice, or not in UTF-8.
- A million orders and 50,000 customers, with look backs and total rows. The slowest query took 11 s, and gave a million rows.

### Bug 1: distinct counts, minimums and maximums sometimes ignore a column's collation
The numbers are wrong, with no warning. With this data:

    CREATE TABLE orders (email TEXT COLLATE NOCASE, status TEXT, placed_on DATE);
    INSERT INTO orders VALUES ('ann@x.org', 'paid', '2027-01-05'), ('Ann@x.org', 'paid', '2027-01-06');

and these definitions:

    table orders
      column email text
      column status text
      column placed_on date
    metric buyers = count_distinct(orders.email)
      dated orders.placed_on
    metric paid_buyers = count_distinct(orders.email)
      where orders.status = 'paid'
    metric order_count = count(orders)
      dated orders.placed_on
    metric orders_before = previous(order_count)
    report both
      show buyers, paid_buyers
    report back
      show buyers, orders_before
      by month
      where month = '2027-01'
      total

- `both` should give 1 and 1, since every row passes the filter, and a filter can't add a buyer. It gives 1 buyer and **2** paid buyers.
- `back` has one row, with 1 buyer, so its total row should have 1. It has **2**. Without `orders_before` it has 1, so this also breaks rule 6 in NOTES.md: a metric's number doesn't depend on what else is shown.
- Add `('Bob@x.org', 'paid', '2027-01-07')`. Then `min(orders.email)` is `ann@x.org`, but with `where orders.status = 'paid'` it's `Ann@x.org`, though the rows are the same.

### Bug 2: adding `total` to a wide report that looks back gives a query that SQLite won't run
This writes a report of 24 metrics, the lowest and highest amounts of four tables, each with its `previous` and `year_before`:

    tables='orders refunds invoices payments'
    printf 'table regions\n  key id\n  column id number\n  column name text\n'
    for t in $tables; do
      printf 'table %s\n  column region_id number\n  column day date\n  column amount number\n' $t
      echo "link ${t}_region: one regions(id) to many $t(region_id)"
      for a in min max; do
        echo "metric ${a}_$t = $a($t.amount)"
        echo "  dated $t.day"
        echo "metric ${a}_${t}_p = previous(${a}_$t)"
        echo "metric ${a}_${t}_y = year_before(${a}_$t)"
      done
    done
    printf 'report r\n  by month\n  by regions.name\n  total\n'
    for t in $tables; do for a in min max; do echo "  show ${a}_$t, ${a}_${t}_p, ${a}_${t}_y"; done; done

Give `regions` the row `(1, 'N')`, and each other table the row `(1, '2027-01-05', 3)`. Without `total`, the query gives three rows in 0.02 s. By rules 9 and 10, it should give those and a total row with it. The tool accepts the report, but SQLite gives no rows, and stops with `too many references to "regions": max 65535`.

Reports that stay under that limit are costly too. With five such tables, and a `sum` in place of each `min`, adding `total` takes the query from 0.01 s and 18 MB to 2.7 s and 567 MB, on one row in each table.

### For the owner to decide
README.md or NOTES.md allows each of these, or names it as a gap, but each can give a misleading number with no warning.
1. **A filter on a calendar table loses the earlier rows.** Revenue is `dated orders.placed_on`, which is linked to `calendar.day`. There's 100 in December 2026 and 10 in January 2027. By month, `where year(calendar.day) = 2027` gives January a `previous` of 0 and a `running` of 10, not 100 and 110. The same filter on `orders.placed_on` is refused for that reason. Should a column that's linked to the date be refused too?
2. **Growth in a total row is 0 if no bare filter limits the periods.** On the example's data, `show revenue, growth` with `by month` and `total` has revenue falling from 145 to 90 to 15, above a total growth of 0.0, since all the revenue is divided by itself. This bears on the first open question in NOTES.md.
3. **A ratio's two sides may reach a breakdown by unrelated paths.** If orders are linked only to stores, and stores and customers each to regions, then `revenue / customer_count` by `regions.name` is accepted. It divides revenue by the store's region by customers by their home region.
4. **A longer rival path is ignored.** If an order has a promoted product, and also items that have products, then `revenue` by `products.category` goes by the promoted product. Only the dictionary says so.
5. **A key that repeats in the data counts rows twice.** A second `(1, 'North')` in the example's regions turns North's revenue from 175 into 350. Only the dictionary's key query would show it.
6. **Dates in SQLite that aren't exactly ISO dates.** An empty text, as a CSV import leaves for a missing date, counts in every period's `running`, and `previous` lists a month named `-01`. A `date` column that holds `2027-01-31 00:00:00` is in January `by month`, but fails `<= '2027-01-31'`.

## 2027-01-07, a second review, at 703358e

Two small bugs were found, both in the dictionary's words, and no new one in the SQL. The code hasn't changed since the review above, so its bugs and gaps still stand. Every query below was run in SQLite 3.40. None was run in PostgreSQL.

Tried, with nothing wrong:
- 38,000 random reports against the model of test/worlds.py, on databases that the tests don't build: with indexes, `ANALYZE`, `WITHOUT ROWID`, sorted and `UNION ALL` views, fractions, and text that looks like numbers.
- 10,000 more by a `COLLATE NOCASE` column of mixed case, each with and without `total`. Links whose two ends have different collations.
- 30,000 paths that refusals offered, each written back into its report. All were accepted, as rule 4 says.
- 504 mixes of total, look back, bare period and bare filter with a total row, for SQLite's limit on nesting. Reports of 40 tables with a total row, and of 25 tables that look back without one. Each ran in under a second.
- Builds that were killed, interrupted or stopped by a limit on file size, and then run again. A killed one can leave a hidden `.saving~` file, which the next doesn't remove. Odd folder and file names. A replaced file keeps its permissions.

### Bug 3: the dictionary says "It can't be broken down" of a metric that can be
Build the example with this file added:

    table ads
      column day date
      column cost number
    metric ad_spend = sum(ads.cost)
      dated ads.day
    metric cost_per_signup = ad_spend / signups
    report cost
      show cost_per_signup
      by month

Both totals are dated, so the metric can be broken down by year, quarter, month or day, and `cost` rightly gives a row for each month. Its entry should say so, or at least not deny it. It says **"It can't be broken down."**, just above "It's shown in `cost`". A reader would give up on a report that works.

### Bug 4: the dictionary offers breakdowns for a metric that no report can show
Build the example with this line added:

    metric last_revenue_per_customer = previous(revenue) / customer_count

The build passes. The entry says "Its report needs a bare period, such as `by month`", and "It can be broken down by the columns of `customers`, `regions`". But every report that shows it is refused:
- With `by month`, alone or with `by customers.segment`: "can't go by a bare period, since customer_count has no `dated` line".
- With no bare `by`: "looks back, so the report needs a bare period, such as `by month`".

README.md expects a metric's listed breakdowns to be those that `check` accepts. So either the metric should be refused, or its entry should say that it can't be shown until `customer_count` is dated.

### More for the owner to decide
No rule forbids these, but each can mislead or lose something with no warning.

7. **A NULL in one column drops the row's whole amount.** With orders whose `(amount, discount)` are `(100, NULL)`, `(9, 1)` and `(20, 0)`, `sum(orders.amount - orders.discount)` is 28, while the two sums' difference is 128. That's SQL's rule, but README.md, NOTES.md and the dictionary don't mention it, and a definition can't say that a NULL means 0.
8. **Nothing checks a column's declared type, and README.md doesn't list that as unchecked.** The `.import --csv` of `sqlite3` makes every column text. With amounts of 100, 9 and 20, `max` is then 9, and the sum `where orders.amount >= 50` is 9. A boolean stored as the text `true` fails `= true`. Rule 1 depends on types too. If a text key has `'1'` and `'01'`, and the link's other end is declared `text` but stored as `INTEGER`, a sale of 10 is in both groups and totals 20. The dictionary's key query finds nothing.
9. **A `where` doesn't follow the `via` of a `by` on the same column.** A headcount `by employees.name via manager` has the rows `Ann, 1` and `Bob, 2`, where Ann manages Bob. Add `where employees.name = 'Bob'`, and the only row is `Ann, 1`, since the filter goes by each person's own name. Should such a filter have to say `via manager` or `via itself`?
10. **Rounding can turn a division by 0 into a huge number.** README.md warns only of last digits. In the example's tables, a paid order of 30.30 with refunds of 10.10 and 20.20 has a `net_revenue` of 3.6e-15. So `refunded / net_revenue` is 8.5e+15, not NULL.
11. **`!=` drops the rows that have no match.** On the example's data, revenue is 145 `where customers.segment = 'business'` and 90 with `!=`, out of 250. The guest's order is in neither. NOTES.md has this rule, but the dictionary says only that such a row is counted in the NULL group.
12. **A build that's given too few files removes the other queries.** Leave out example/reports.metrics, or give just an empty file, and all four queries are removed, with exit code 0. It does print their names. Two sets of definitions that share a folder would likewise remove each other's queries.
