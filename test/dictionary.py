#!/usr/bin/env python3
"""Checks that the dictionary tells the truth, on random schemas, data and reports.

It reads the page as a person would, does by hand what that says, and compares the result with what
the queries return in SQLite.
"""
import random
import re
import sqlite3
import sys
from collections import Counter

from worlds import (
    Condition, Field, Formula, Refused, Total, World, are_same_rows, expected_rows, random_metrics,
    random_report, run, save, tabulate,
)

FUNCTIONS = {
    "the number of rows of": "count",
    "the number of rows that have a value for": "count",
    "the number of different values of": "count_distinct",
    "the sum of": "sum",
    "the lowest value of": "min",
    "the highest value of": "max",
}
JOINED = r"`([^`]*)`(?: \(following (.*?)\))?"

calculator = sqlite3.connect(":memory:")


def read_sections():
    """Returns the text below each heading, such as "Metric m0"."""
    with open("out/dictionary.md") as file:
        parts = re.split(r"^#+ (.*)\n", file.read(), flags=re.M)
    return {heading.replace("\\", ""): text for heading, text in zip(parts[1::2], parts[2::2])}


def read_field(world, start, text, hops):
    period, table, column = re.fullmatch(r"(?:(\w+)\()?(\w+)\.(\w+)\)?", text).groups()
    path = []
    for link, end in re.findall(r"`(\w+)` to `(\w+)`", hops or ""):
        path += [edge for edge in world.edges if edge[:3] == (link, start, end)]
        start = end
    assert start == table, (text, hops)
    return Field(table, column, period, [path] if path else [])


def read_condition(world, table, text):
    condition, hops = re.fullmatch(JOINED, text).groups()
    field, test = condition.split(" ", 1)
    return Condition(
        read_field(world, table, field, hops),
        test,
        lambda value: calculator.execute(f"SELECT ? {test}", [value]).fetchone()[0],
    )


def as_identifiers(text):
    """Joins up the names of an average's two totals, such as `m0 sum`."""
    return re.sub(r" (sum|count)\b", r"_\1", text)


def read_totals(world, section):
    totals = {}
    for name, words, amount, filters in re.findall(
        r"- `([\w ]+)` is (the [a-z ]+) `([^`]*)`(?:, where (.*))?\.$", section, flags=re.M
    ):
        table = re.search(r"[a-z]\w*", amount)[0]
        conditions = [read_condition(world, table, text) for text in filters.split(" and ") if text]
        totals[as_identifiers(name)] = Total(table, FUNCTIONS[words], amount, conditions)
    return totals


def follow_report(world, section):
    """Returns the names of a report's columns, and the rows that its steps give."""
    columns, steps = section.split("How it's calculated:")
    plans, totals = {}, {}
    for table, details in re.findall(r"Take the rows of \[`(\w+)`.*((?:\n    - .*)*)", steps):
        groups = re.findall(rf"Group them by {JOINED}\.", details)
        filters = re.findall(r"Keep those where (.*)\.", details)
        plans[table] = (
            [read_field(world, table, *group) for group in groups],
            [read_condition(world, table, text) for text in filters],
        )
        totals |= read_totals(world, details)
    formulas = dict(re.findall(r"work out `(\w+)` as `(.*)`", steps))
    metrics = re.findall(r"^- \[`(\w+)`", columns, flags=re.M)
    shown = [Formula(as_identifiers(formulas.get(name, name)), totals) for name in metrics]
    return re.findall(r"^- `(\w+)` is", columns, flags=re.M) + metrics, tabulate(world, shown, plans)


def read_metric(world, sections, name):
    section = sections[f"Metric {name}"]
    operands = read_totals(world, section)
    formula = re.search(r"It's `(.*)`, worked out after totaling", section)
    text = as_identifiers(formula[1]) if formula else name
    for used in set(re.findall(r"m\w+", text)) - set(operands):
        operands[used] = read_metric(world, sections, used)
    return Formula(text, operands)


def run_query(database, name):
    with open(f"out/{name}.sql") as file:
        return database.execute(file.read())


def check_reports(world, database, sections, reports, tally):
    for name in reports:
        columns, rows = follow_report(world, sections[f"Report {name}"])
        found = run_query(database, name)
        assert [column[0] for column in found.description] == columns, name
        assert are_same_rows(found.fetchall(), rows), name
        tally["reports followed"] += 1


def check_metrics(world, database, sections, metrics, reports, tally):
    for name in metrics:
        described = read_metric(world, sections, name)
        rows = tabulate(world, [described], dict.fromkeys(world.tables, ([], [])))
        assert are_same_rows(run_query(database, f"all_{name}").fetchall(), rows), name
        users = [report for report, lines in reports.items() if name in re.findall(r"\w+", lines[1])]
        assert re.findall(r"#report-(\w+)", sections[f"Metric {name}"]) == users, name
        tally["metrics followed"] += 1


def random_reports(rng, world, metrics):
    """Returns the lines of some reports that the model accepts, and of one for each metric alone."""
    reports = {f"all_{name}": [f"report all_{name}", f"  show {name}"] for name in metrics}
    for name in (f"r{number}" for number in range(20)):
        report, lines = random_report(rng, world, metrics, name)
        try:
            expected_rows(world, report)
        except Refused:
            continue
        reports[name] = lines
    return reports


def build(reports):
    save("reports", sum(reports.values(), []))
    built = run("build", "shared", "reports", "--out", "out")
    assert built.returncode == 0, built.stderr


def try_world(seed, tally):
    rng = random.Random(f"dictionary {seed}")
    world = World(rng)
    metrics, metric_lines, _ = random_metrics(rng, world)
    save("shared", world.definitions() + metric_lines)
    reports = random_reports(rng, world, metrics)
    build(reports)
    database, sections = world.database(), read_sections()
    check_reports(world, database, sections, reports, tally)
    check_metrics(world, database, sections, metrics, reports, tally)


def main():
    tally = Counter()
    for seed in range(int(sys.argv[1]) if len(sys.argv) > 1 else 100):
        try:
            try_world(seed, tally)
        except Exception:
            print(f"in world {seed}:", file=sys.stderr)
            raise
    print(dict(tally))
    assert len(tally) == 2 and min(tally.values()) >= 50, "a kind of case was hardly tried"


main()
