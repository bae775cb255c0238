# Helpers for the shell scripts in the folder above.

# Runs a report's query on shop.db, and compares its rows with standard input. SQLite writes a whole
# quotient as 40.0.
expect_rows() {
  sqlite3 -header -nullvalue NULL shop.db < "out/$1.sql" | sed -E 's/\.0(\||$)/\1/g' > found
  diff - found
}
