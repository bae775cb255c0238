#!/usr/bin/env python3
"""Compares the built program with the model in worlds.py, on random schemas, data and reports.

The program has to refuse the same definitions, and its queries have to give the same rows in SQLite.
"""
import random
import re

from support.trials import at_least, run_trials
from worlds import (
    COMPARISONS, PERIODS, TYPES, Formula, Refused, World, are_same_rows, expected_rows, random_metrics,
    random_report, run, save, sources, value_type,
)

FORMULA_KINDS = {"parentheses": r"\(.* .*\)", "number": r"\b\d", "minus": r"-m", "alias": r"^m\d+$"}
MINIMUMS = at_least(100, [
    "queries", "several sources in groups", "named paths", "a metric's filter or date refused",
    "no path", "several paths", "two readings", "a rival path", "a loop that wasn't named",
]) | at_least(20, [
    *FORMULA_KINDS,
    *(f"`{test}`" for test in [*COMPARISONS, "in", "not", "is"]),
    *(f"whole {kind}" for kind in ["number", *TYPES.values()]),
    *(f"{period} {kind}" for period in PERIODS for kind in ["date", "timestamp"]),
    *(
        f"{function} of {kind}, beside another source"
        for function in ["min", "max"] for kind in ["number", *TYPES.values()]
    ),
    *(
        ends + where
        for ends in ["one to many", "many to one", "one to one"] for where in ["", " in one table"]
    ),
    "itself", "itself, beside another source", "renamed column", "renamed table",
])


def kinds_tried(world, report):
    """Names the kinds of case in a report that's accepted, so that none goes untried unnoticed."""
    tables = {table for metric in report.shown for table in sources(metric)}
    kinds = {f"`{c.test.split()[0]}`" for c in report.conditions}
    for metric in report.shown:
        if isinstance(metric, Formula):
            kinds.update(kind for kind, sign in FORMULA_KINDS.items() if re.search(sign, metric.text))
        elif metric.function in ("min", "max") and len(tables) > 1:
            kinds.add(f"{metric.function} of {value_type(metric)}, beside another source")
    for field in report.fields + [condition.field for condition in report.conditions]:
        kinds.add(f"{field.period or 'whole'} {TYPES.get(field.column, 'number')}")
        if [] in field.via and field.table in tables:
            kinds.add("itself" + ", beside another source" * (len(tables) > 1))
        if world.stored_columns[field.table][field.column] != field.column:
            kinds.add("renamed column")
        for edge in (edge for table in tables for edge in world.path(table, field)):
            (ends,) = (link.ends for link in world.links if link.name == edge.link)
            kinds.add(f"{ends[0].count} to {ends[1].count}" + " in one table" * (edge.start == edge.end))
            if world.stored_tables[edge.end] != [edge.end]:
                kinds.add("renamed table")
    return kinds


def check_form(query):
    """Checks what SQLite's answers can't show, since it allows more than PostgreSQL does."""
    assert not re.search(r"(?<!IS )(?<!IS NOT )\bNULL\b", query), f"a NULL has no type in {query}"
    totaling, ending = query.split("\n)\nSELECT\n")
    assert "/" not in totaling and "GROUP BY" not in ending, f"a division isn't last in {query}"
    assert ending.count("/") == ending.count("/ NULLIF("), f"a divisor may be 0 in {query}"


def expect_refused(seed, accepted, refused):
    """Checks files that have one definition each."""
    checked = run("check", "shared", *accepted, *refused)
    named = [line.split(":")[0] for line in checked.stderr.splitlines()]
    assert named == list(refused), (seed, refused, checked.stderr)
    assert checked.returncode == (1 if refused else 0), seed


def check_metrics(seed, definitions, refused):
    save("shared", definitions)
    for number, lines in enumerate(refused):
        save(f"m{number}", lines)
    expect_refused(seed, [], [f"m{number}" for number in range(len(refused))])


def check_reports(seed, world, accepted, refused):
    """`accepted` has the rows that each of those reports should give."""
    expect_refused(seed, accepted, refused)
    built = run("build", "shared", *accepted, "--out", "out")
    assert built.returncode == 0, (seed, built.stderr)
    database = world.database()
    for name, expected in accepted.items():
        with open(f"out/{name}.sql") as file:
            query = file.read()
        check_form(query)
        found = database.execute(query).fetchall()
        assert are_same_rows(found, expected), (seed, name, found, expected)


def try_world(seed, tally):
    rng = random.Random(seed)
    world = World(rng)
    metrics, metric_lines, refused_metrics = random_metrics(rng, world)
    check_metrics(seed, world.definitions() + metric_lines, refused_metrics)
    tally["a metric's filter or date refused"] += len(refused_metrics)

    accepted, refused = {}, {}
    for name in (f"r{number}" for number in range(20)):
        report, lines = random_report(rng, world, metrics, name)
        save(name, lines)
        try:
            accepted[name] = expected_rows(world, report)
            tables = {table for metric in report.shown for table in sources(metric)}
            tally["several sources in groups"] += len(tables) > 1 and len(accepted[name]) > 1
            tally["named paths"] += any(field.via for field in report.fields)
            tally.update(kinds_tried(world, report))
        except Refused as reason:
            refused[name] = str(reason)
            tally[str(reason)] += 1

    check_reports(seed, world, accepted, refused)
    tally["queries"] += len(accepted)


if __name__ == "__main__":
    run_trials(try_world, 800, MINIMUMS)
