#!/usr/bin/env python3
"""Checks that a total row adds little to a query, for random reports of up to twelve tables.

SQLite copies a WITH subquery at each mention of its name, before it reads any row. So its time and
memory, and its limit on references to a table, go by the query's size with those copies made.
"""
import random
import re
import sqlite3

from support.definitions import LOOK_BACKS
from support.program import build, read_query, save
from support.trials import run_trials


def size_with_copies(query):
    sizes = {}

    def size_of(text):
        return len(text) + sum(sizes.get(name, 0) for name in re.findall(r'(?:FROM|JOIN) ("\w+")', text))

    for name, body in re.findall(r'^(?:WITH )?("\w+") AS \(\n(.*?)\n\)', query, flags=re.M | re.S):
        sizes[name] = size_of(body)
    assert sizes, query
    return size_of(query.split("\n)\nSELECT\n")[1])


def random_definitions(rng, database):
    """Returns the definitions of some tables, which it also creates, and the metrics to show."""
    lines = ["table regions", "  key id", "  column id number", "  column name text"]
    database.execute("CREATE TABLE regions AS SELECT 1 AS id, 'North' AS name")
    functions = rng.sample(["sum", "count", "average", "min", "max"], rng.randint(1, 3))
    kinds, shown = rng.sample(LOOK_BACKS, rng.randint(0, 3)), []
    for table in (f"t{number}" for number in range(rng.randint(1, 12))):
        database.execute(f"CREATE TABLE {table} AS SELECT 1 AS region, '2027-01-05' AS day, 3 AS n")
        lines += [f"table {table}", "  column region number", "  column day date", "  column n number"]
        lines.append(f"link {table}_region: one regions(id) to many {table}(region)")
        for function in functions:
            name = f"{function}_{table}"
            lines += [f"metric {name} = {function}({table}.n)", f"  dated {table}.day"]
            lines += [f"metric {kind}_{name} = {kind}({name})" for kind in kinds]
            shown += [name] + [f"{kind}_{name}" for kind in kinds]
    return lines, shown


def try_report(seed, tally):
    rng, database = random.Random(f"widths {seed}"), sqlite3.connect(":memory:")
    lines, shown = random_definitions(rng, database)
    details = [f"  show {', '.join(shown)}", f"  by {rng.choice(['year', 'quarter', 'month'])}"]
    details += [f"  by regions.name as name{number}" for number in range(rng.choice([0, 1, 1, 6]))]
    details += ["  where year >= 2027"] * rng.randrange(2)
    save("wide", lines + ["report plain", *details, "report totaled", *details, "  total"])
    build("wide")

    plain, totaled = read_query("plain"), read_query("totaled")
    growth = size_with_copies(totaled) / size_with_copies(plain)
    assert growth <= 10, f"`total` makes the query {growth:.0f} times as large"
    *rows, last = database.execute(totaled)
    assert rows == [row + (0,) for row in database.execute(plain)] and last[-1] == 1, totaled
    tally["reports"] += 1


run_trials(try_report, 100, {"reports": 100})
