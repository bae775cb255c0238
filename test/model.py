#!/usr/bin/env python3
"""Compares the built program with a model, on random schemas, data and reports.

The model uses no SQL and no joins. It lists every path, looks up each row's group by hand, and
counts that row once. The program has to refuse the same reports, and its queries have to give the
same rows in SQLite.
"""
import operator
import os
import random
import sqlite3
import subprocess
import sys
from collections import Counter, namedtuple
from fractions import Fraction

# Some of these are SQL keywords, or names that the queries use for themselves.
TABLES = ["order", "group", "totals", "stacked", "order_2", "totals_of_order"]
VALUES = {
    "n": [None, -3, 0, 1, 2, 7],
    "label": [None, "", "a", "it's"],
    "held": [None, "2026-12-31 23:00:00", "2027-01-01 00:00:00", "2027-01-31 09:30:00"],
    "flag": [None, True, False],
}
TYPES = {"label": "text", "held": "timestamp", "flag": "boolean"}
PERIODS = {"year": 4, "month": 7, "day": 10}
COMPARISONS = {"=": operator.eq, "!=": operator.ne, "<": operator.lt, ">=": operator.ge}
ARITHMETIC = {"+": operator.add, "-": operator.sub, "*": operator.mul, "/": operator.truediv}

Edge = namedtuple("Edge", "link start end start_columns end_columns")
Field = namedtuple("Field", "table column period via")
Condition = namedtuple("Condition", "field text accepts")
Total = namedtuple("Total", "table function amount conditions")
Formula = namedtuple("Formula", "left symbol right")
Report = namedtuple("Report", "shown fields conditions")


class Refused(Exception):
    pass


class World:
    """Tables, their rows and links, with NULLs, missing parents, cycles and two-column keys."""

    def __init__(self, rng):
        self.tables = rng.sample(TABLES, rng.randint(2, 5))
        self.keys = {table: rng.choice([["id"], ["id", "part"]]) for table in self.tables}
        self.rows = {table: self.random_rows(rng, table) for table in self.tables}
        self.edges, self.link_lines = [], []
        for number in range(rng.randint(2, 7)):
            self.add_link(rng, f"link{number}")

    def key_values(self, table, number):
        return [number] if len(self.keys[table]) == 1 else list(divmod(number, 2))

    def random_rows(self, rng, table):
        return [
            dict(zip(self.keys[table], self.key_values(table, number)))
            | {column: rng.choice(values) for column, values in VALUES.items()}
            for number in rng.sample(range(9), rng.choice([0, 5, 8, 8, 8]))
        ]

    def add_link(self, rng, name):
        many, one = rng.choice(self.tables), rng.choice(self.tables)
        key = self.keys[one]
        if many != one and self.keys[many] == key and rng.random() < 0.3:
            self.edges += [Edge(name, many, one, key, key), Edge(name, one, many, key, key)]
            other_end = f"one {many}({', '.join(key)})"
        else:
            columns = [f"{name}_{column}" for column in key]
            for row in self.rows[many]:
                parent = self.key_values(one, rng.randrange(9))
                row.update(zip(columns, parent if rng.random() < 0.9 else [None, None]))
            self.edges.append(Edge(name, many, one, columns, key))
            other_end = f"many {many}({', '.join(columns)})"
        self.link_lines.append(f"link {name}: one {one}({', '.join(key)}) to {other_end}")

    def columns(self, table):
        linked = [c for edge in self.edges if edge.start == table for c in edge.start_columns]
        return list(dict.fromkeys(self.keys[table] + list(VALUES) + linked))

    def definitions(self):
        lines = []
        for table in self.tables:
            lines += [f"table {table}", f"  key {', '.join(self.keys[table])}"]
            lines += [f"  column {c} {TYPES.get(c, 'number')}" for c in self.columns(table)]
        return lines + self.link_lines

    def database(self):
        database = sqlite3.connect(":memory:")
        for table in self.tables:
            columns = self.columns(table)
            database.execute(f'CREATE TABLE "{table}" ({", ".join(columns)})')
            database.executemany(
                f'INSERT INTO "{table}" VALUES ({", ".join("?" * len(columns))})',
                [[row[column] for column in columns] for row in self.rows[table]],
            )
        return database

    def all_paths(self, start, end, visited=()):
        if start == end:
            return [[]]
        visited += (start,)
        return [
            [edge] + rest
            for edge in self.edges
            if edge.start == start and edge.end not in visited
            for rest in self.all_paths(edge.end, end, visited)
        ]

    def path(self, table, field):
        found = self.all_paths(table, field.table)
        if field.via:
            starting = [path for path in field.via if path[0].start == table]
            passing = [
                path[[edge.end for edge in path].index(table) + 1 :]
                for path in field.via
                if any(edge.end == table for edge in path)
            ]
            joining = [way + p for p in field.via for way in self.all_paths(table, p[0].start)]
            found = starting or passing or joining
        if not found:
            raise Refused("no path")
        if any(path != found[0] for path in found):
            raise Refused("several paths")
        return found[0]

    def value(self, table, row, field):
        for edge in self.path(table, field):
            wanted = [row[column] for column in edge.start_columns]
            matches = [r for r in self.rows[edge.end] if [r[c] for c in edge.end_columns] == wanted]
            if not matches:
                return None
            (row,) = matches
        value = row[field.column]
        return value[: PERIODS[field.period]] if field.period and value else value

    def passing(self, table, rows, conditions):
        return [r for r in rows if all(c.accepts(self.value(table, r, c.field)) for c in conditions)]


def random_field(rng, world, near):
    """Mostly chooses a table that `near` leads to, and sometimes names ways to it."""
    reached = [table for table in world.tables if world.all_paths(near, table)]
    table = rng.choice(reached if rng.random() < 0.9 else world.tables)
    via = []
    for _ in range(rng.choice([0, 0, 0, 1, 1, 2])):
        path = []
        for _ in range(rng.randint(1, 2)):
            edges = [e for e in world.edges if e.end == (path[0].start if path else table)]
            path = rng.sample(edges, min(1, len(edges))) + path
        via += [path] if path else []
    column = rng.choice(list(VALUES))
    return Field(table, column, rng.choice(list(PERIODS)) if column == "held" else None, via)


def write_field(field, middle):
    column = f"{field.table}.{field.column}"
    text = f"{field.period}({column}) {middle}" if field.period else f"{column} {middle}"
    paths = ", ".join(".".join(edge.link for edge in path) for path in field.via)
    return f"{text} via {paths}" if paths else text


def random_conditions(rng, world, near):
    return [random_condition(rng, world, near) for _ in range(rng.choice([0, 0, 0, 1, 1, 2]))]


def random_condition(rng, world, near):
    field = random_field(rng, world, near)
    a, b = rng.sample(VALUES[field.column][1:], 2)
    if field.period:
        a, b = a[: PERIODS[field.period]], b[: PERIODS[field.period]]
    first, second = (f'"{v}"' if isinstance(v, str) else str(v).lower() for v in (a, b))
    symbol = rng.choice(list(COMPARISONS))
    text, accepts = rng.choice([
        (f"{symbol} {first}", lambda v: v is not None and COMPARISONS[symbol](v, a)),
        (f"in ({first}, {second})", lambda v: v in (a, b)),
        (f"not in ({first}, {second})", lambda v: v not in (a, b, None)),
        ("is null", lambda v: v is None),
        ("is not null", lambda v: v is not None),
    ])
    return Condition(field, f"  where {write_field(field, text)}", accepts)


def random_metrics(rng, world):
    """Returns the metrics by name, and their definitions."""
    metrics, lines = {}, []
    while len(metrics) < 6:
        table = rng.choice(world.tables)
        function = rng.choice(["sum", "sum", "count", "count_distinct", "average", "min", "max"])
        text, amount = rng.choice(
            [
                (f"{table}.n", lambda row: row["n"]),
                (f"{table}.n * (1 - {table}.id)", lambda row: row["n"] and row["n"] * (1 - row["id"])),
            ]
            + [(table, lambda row: 1)] * (function == "count")
        )
        conditions = random_conditions(rng, world, table)
        try:
            [world.path(table, condition.field) for condition in conditions]
        except Refused:
            continue
        lines += [f"metric m{len(metrics)} = {function}({text})"] + [c.text for c in conditions]
        metrics[f"m{len(metrics)}"] = Total(table, function, amount, conditions)
    while len(metrics) < 10:
        left, right = rng.sample(list(metrics), 2)
        symbol = rng.choice("+-*//")
        lines.append(f"metric m{len(metrics)} = {left} {symbol} {right}")
        metrics[f"m{len(metrics)}"] = Formula(metrics[left], symbol, metrics[right])
    return metrics, lines


def sources(metric):
    if isinstance(metric, Total):
        return [metric.table]
    return sources(metric.left) + sources(metric.right)


def evaluate(world, metric, rows_by_table):
    if isinstance(metric, Formula):
        left, right = (evaluate(world, side, rows_by_table) for side in (metric.left, metric.right))
        if left is None or right is None or (metric.symbol == "/" and right == 0):
            return None
        return ARITHMETIC[metric.symbol](Fraction(left), right)
    rows = world.passing(metric.table, rows_by_table.get(metric.table, []), metric.conditions)
    values = [value for value in map(metric.amount, rows) if value is not None]
    return {
        "sum": sum(values),
        "count": len(values),
        "count_distinct": len(set(values)),
        "average": Fraction(sum(values), len(values)) if values else None,
        "min": min(values, default=None),
        "max": max(values, default=None),
    }[metric.function]


def expected_rows(world, report):
    groups = {} if report.fields else {(): {}}
    for table in dict.fromkeys(table for metric in report.shown for table in sources(metric)):
        for field in report.fields + [condition.field for condition in report.conditions]:
            world.path(table, field)
        for row in world.passing(table, world.rows[table], report.conditions):
            group = tuple(world.value(table, row, field) for field in report.fields)
            groups.setdefault(group, {}).setdefault(table, []).append(row)
    return [
        list(group) + [evaluate(world, metric, groups[group]) for metric in report.shown]
        for group in sorted(groups, key=lambda group: [(v is None, v) for v in group])
    ]


def random_report(rng, world, metrics, name):
    names = rng.sample(list(metrics), rng.randint(1, 3))
    near = sources(metrics[names[0]])[0]
    fields = [random_field(rng, world, near) for _ in range(rng.choice([0, 1, 1, 1, 2]))]
    conditions = random_conditions(rng, world, near)
    lines = [f"report {name}", f"  show {', '.join(names)}"]
    lines += [f"  by {write_field(f, f'as {alias}')}" for f, alias in zip(fields, ["n", "id"])]
    return Report([metrics[n] for n in names], fields, conditions), lines + [c.text for c in conditions]


def is_same(found, expected):
    if isinstance(expected, Fraction) and found is not None:
        return abs(found - expected) <= 1e-9 * max(1, abs(expected))
    return found == expected


def save(name, lines):
    with open(name, "w") as file:
        file.write("\n".join(lines) + "\n")


def run(*arguments):
    return subprocess.run([os.environ["PROGRAM"], *arguments], capture_output=True, text=True)


def try_world(seed, tally):
    rng = random.Random(seed)
    world = World(rng)
    metrics, metric_lines = random_metrics(rng, world)
    save("shared", world.definitions() + metric_lines)
    accepted, refused = {}, {}
    for name in (f"r{number}" for number in range(20)):
        report, lines = random_report(rng, world, metrics, name)
        save(name, lines)
        try:
            accepted[name] = expected_rows(world, report)
            tables = {table for metric in report.shown for table in sources(metric)}
            tally["several sources in groups"] += len(tables) > 1 and len(accepted[name]) > 1
            tally["named paths"] += any(field.via for field in report.fields)
        except Refused as reason:
            refused[name] = str(reason)
            tally[str(reason)] += 1

    checked = run("check", "shared", *accepted, *refused)
    named = [line.split(":")[0] for line in checked.stderr.splitlines()]
    assert named == list(refused), (seed, refused, checked.stderr)
    assert checked.returncode == (1 if refused else 0), seed

    built = run("build", "shared", *accepted, "--out", "out")
    assert built.returncode == 0, (seed, built.stderr)
    database = world.database()
    for name, expected in accepted.items():
        with open(f"out/{name}.sql") as file:
            found = database.execute(file.read()).fetchall()
        assert [len(row) for row in found] == [len(row) for row in expected], (seed, name)
        for found_row, expected_row in zip(found, expected):
            assert all(map(is_same, found_row, expected_row)), (seed, name, found_row, expected_row)
        tally["queries"] += 1


def main():
    tally = Counter()
    for seed in range(int(sys.argv[1]) if len(sys.argv) > 1 else 200):
        try_world(seed, tally)
    print(dict(tally))
    assert len(tally) == 5 and min(tally.values()) >= 100, "a kind of case was hardly tried"


main()
