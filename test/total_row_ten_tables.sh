#!/bin/sh
# Runs a report of the lowest and highest amounts of up to ten tables, each with two look backs, and
# a total row. SQLite has about a second for each, and more on a slow machine.
set -eu
ulimit -t 5

for count in 4 5 10; do
  printf 'table regions\n  key id\n  column id number\n  column name text\n' > wide.metrics
  printf 'report wide\n  by month\n  by regions.name\n  total\n' > report.metrics
  echo "CREATE TABLE regions (id INTEGER, name TEXT); INSERT INTO regions VALUES (1, 'North');" > data.sql
  now='2027-01|North' next='2027-02|North' next_year='2028-01|North' total='|'
  for n in $(seq "$count"); do
    cat >> wide.metrics <<END
table t$n
  column region_id number
  column day date
  column amount number
link region$n: one regions(id) to many t$n(region_id)
END
    echo "CREATE TABLE t$n (region_id INTEGER, day DATE, amount NUMERIC);
      INSERT INTO t$n VALUES (1, '2027-01-05', $n), (1, '2027-01-20', ${n}0);" >> data.sql
    for function in min max; do
      m=$function$n
      cat >> wide.metrics <<END
metric $m = $function(t$n.amount)
  dated t$n.day
metric ${m}_before = previous($m)
metric ${m}_last_year = year_before($m)
END
      echo "  show $m, ${m}_before, ${m}_last_year" >> report.metrics
    done
    now="$now|$n|||${n}0||" next="$next||$n|||${n}0|" next_year="$next_year|||$n|||${n}0"
    total="$total|$n|$n|$n|${n}0|${n}0|${n}0"
  done

  "$PROGRAM" build wide.metrics report.metrics --out out > /dev/null
  cat data.sql out/wide.sql | sqlite3 > found
  printf '%s\n' "$now|0" "$next|0" "$next_year|0" "$total|1" | diff - found
done
