#!/bin/sh
# A total row is added by a UNION, which mustn't change how a column's own collation sorts the other
# rows. Nor may its subqueries hide the tables that have their names.
set -eu

cat > names.metrics <<'END'
table overall
  key name
  column name text
table visits from overall_of_overall
  column name text
link visitor: one overall(name) to many visits(name)
metric people = count(overall)
metric visit_count = count(visits)
report by_name
  show people, visit_count
  by overall.name
  total
END

"$PROGRAM" build names.metrics --out out > /dev/null
sqlite3 names.db "CREATE TABLE overall (name TEXT COLLATE NOCASE);
  INSERT INTO overall VALUES ('cy'), ('Bo'), (NULL), ('al');
  CREATE TABLE overall_of_overall (name TEXT);
  INSERT INTO overall_of_overall VALUES ('Bo'), ('Bo'), ('cy')"
sqlite3 -nullvalue NULL names.db < out/by_name.sql > found

diff - found <<'END'
al|1|0|0
Bo|1|2|0
cy|1|1|0
NULL|1|0|0
NULL|4|3|1
END
