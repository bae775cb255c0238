#!/bin/sh
# Ann heads the only department, which has four people and a budget of 400. Both readings of a
# report by its head can be named, and give different rows.
set -eu

cat > staff.metrics <<'END'
table employees
  key id
  column id number
  column name text
  column department_id number
table departments
  key id
  column id number
  column head_id number
  column budget number
link department: one departments(id) to many employees(department_id)
link head: one employees(id) to many departments(head_id)
metric headcount = count(employees)
metric budget = sum(departments.budget)
metric budget_per_head = budget / headcount
report by_head
  show budget, headcount, budget_per_head
  by employees.name via head, department.head
report by_person
  show budget, headcount, budget_per_head
  by employees.name via head, itself
END

"$PROGRAM" build staff.metrics --out out > /dev/null
sqlite3 staff.db "CREATE TABLE employees (id, name, department_id);
  INSERT INTO employees VALUES (1, 'Ann', 1), (2, 'Bo', 1), (3, 'Cy', 1), (4, 'Di', 1);
  CREATE TABLE departments (id, head_id, budget);
  INSERT INTO departments VALUES (1, 1, 400)"

test "$(sqlite3 staff.db < out/by_head.sql)" = 'Ann|400|4|100.0'
sqlite3 staff.db < out/by_person.sql > found
diff - found <<'END'
Ann|400|1|400.0
Bo|0|1|0.0
Cy|0|1|0.0
Di|0|1|0.0
END
