"""Small random schemas with no data, for tests of what `check` accepts.

Unlike a World's, their tables have few columns or none, and their links are mostly on dates.
"""
import itertools
import re
from collections import namedtuple

from support.definitions import LOOK_BACKS, Edge, Field, write_field
from support.model import all_paths
from support.program import run, save

COLUMNS = {"day": "date", "paid": "date", "id": "number"}

# A count of a table's rows. `date` is a Field with one named path, or None.
Count = namedtuple("Count", "table date")

# `looked_at` has those of its totals that it looks back at.
Metric = namedtuple("Metric", "totals looked_at")


class Sketch:
    def __init__(self, rng):
        self.tables = [f"t{number}" for number in range(rng.randint(3, 5))]
        self.columns = {t: rng.sample(list(COLUMNS), rng.choice([0, 1, 2, 3, 3, 3])) for t in self.tables}
        self.keys = {table: [] for table in self.tables}
        self.edges, self.lines, self.metrics = [], [], {}
        for number in range(rng.randint(2, 9)):
            self.add_link(rng, f"link{number}")
        for table in self.tables:
            self.lines.append(f"table {table}")
            self.lines += [f"  column {column} {COLUMNS[column]}" for column in self.columns[table]]
            self.lines += [f"  key {', '.join(key)}" for key in self.keys[table]]
        for _ in range(4):
            self.add_count(rng)
        for _ in range(6):
            self.add_formula(rng)

    def of_type(self, table, kind):
        return [column for column in self.columns[table] if COLUMNS[column] == kind]

    def add_link(self, rng, name):
        child, parent = rng.choice(self.tables), rng.choice(self.tables)
        kinds = rng.choice([["date"], ["date"], ["number"], ["date", "number"], ["number", "date"]])
        if not all(self.of_type(table, kind) for table in (child, parent) for kind in kinds):
            return
        start, end = ([rng.choice(self.of_type(table, kind)) for kind in kinds] for table in (child, parent))
        count = "one" if child != parent and rng.random() < 0.2 else "many"
        self.lines.append(f"link {name}: one {parent}({', '.join(end)}) to {count} {child}({', '.join(start)})")
        self.keys[parent].append(end)
        self.edges.append(Edge(name, child, parent, start, end))
        if count == "one":
            self.keys[child].append(start)
            self.edges.append(Edge(name, parent, child, end, start))

    def add_count(self, rng):
        name, table = f"m{len(self.metrics)}", rng.choice(self.tables)
        dates = [
            Field(end, column, None, [path])
            for end in self.tables for path in all_paths(self.edges, table, end) for column in self.of_type(end, "date")
        ]
        date = rng.choice(dates) if dates and rng.random() < 0.9 else None
        self.lines.append(f"metric {name} = count({table})")
        self.lines += [f"  dated {write_field(date, '')}"] if date else []
        self.metrics[name] = Metric([Count(table, date)], [])

    def add_formula(self, rng):
        used = {name: self.metrics[name].totals[0] for name in rng.sample(list(self.metrics)[:4], rng.randint(1, 2))}
        is_dated = all(total.date for total in used.values())
        earlier = [name for name in used if is_dated and rng.random() < 0.7]
        operands = [f"{rng.choice(LOOK_BACKS)}({name})" if name in earlier else name for name in used]
        self.lines.append(f"metric m{len(self.metrics)} = {' / '.join(operands)}")
        self.metrics[f"m{len(self.metrics)}"] = Metric(list(used.values()), [used[name] for name in earlier])

    def uses(self, metric):
        """Lists each column that the metric's tables all reach, by each choice of their paths."""
        sources = list(dict.fromkeys(total.table for total in metric.totals))
        return [
            (Field(table, column, None, list(via)), dict(zip(sources, via)))
            for table in self.tables
            for via in itertools.product(*(all_paths(self.edges, source, table) for source in sources))
            for column in self.columns[table]
        ]

    def refusals(self, reports):
        """Each report is a list of details. Returns the message for each, or None if it's accepted."""
        lines, owners = [], []
        for number, details in enumerate(reports):
            lines += [f"report r{number}"] + [f"  {detail}" for detail in details]
            owners += [number] * (1 + len(details))
        save("shared", self.lines)
        save("reports", lines)
        checked, messages = run("check", "shared", "reports"), [None] * len(reports)
        for problem in checked.stderr.splitlines():
            found = re.fullmatch(r"reports:(\d+): (.*)", problem)
            assert found, problem
            messages[owners[int(found[1]) - 1]] = found[2]
        assert checked.returncode == any(messages), checked
        return messages
