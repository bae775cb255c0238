#!/usr/bin/env python3
"""Compares the built program with support/model.py, on random schemas, data and reports.

The program has to refuse the same definitions, and its queries have to give the same rows in SQLite.
"""
import random
import re

from support.comparisons import compare_metrics, compare_reports
from support.definitions import TYPES, Formula, sources, value_type, write_schema
from support.draws import random_metrics, random_report
from support.model import COMPARISONS, PERIODS, Refused, chosen_path, expected_rows
from support.program import save
from support.trials import at_least, run_trials
from support.worlds import World

FORMULA_KINDS = {"parentheses": r"\(.* .*\)", "number": r"\b\d", "minus": r"-m", "alias": r"^m\d+$"}
MINIMUMS = at_least(100, [
    "queries", "several sources in groups", "named paths", "a metric's filter or date refused",
    "no path", "several paths", "two readings", "a rival path", "a loop that wasn't named",
]) | at_least(20, [
    *FORMULA_KINDS,
    *(f"`{test}`" for test in [*COMPARISONS, "in", "not", "is"]),
    *(f"whole {kind}" for kind in ["number", *TYPES.values()]),
    *(f"{period} {kind}" for period in PERIODS for kind in ["date", "timestamp"]),
    *(
        f"{function} of {kind}, beside another source"
        for function in ["min", "max"] for kind in ["number", *TYPES.values()]
    ),
    *(
        ends + where
        for ends in ["one to many", "many to one", "one to one"] for where in ["", " in one table"]
    ),
    "itself", "itself, beside another source", "renamed column", "renamed table",
])


def kinds_tried(world, report):
    """Names the kinds of case in a report that's accepted, so that none goes untried unnoticed."""
    tables = {table for metric in report.shown for table in sources(metric)}
    kinds = {f"`{c.test.split()[0]}`" for c in report.conditions}
    for metric in report.shown:
        if isinstance(metric, Formula):
            kinds.update(kind for kind, sign in FORMULA_KINDS.items() if re.search(sign, metric.text))
        elif metric.function in ("min", "max") and len(tables) > 1:
            kinds.add(f"{metric.function} of {value_type(metric)}, beside another source")
    for field in report.fields + [condition.field for condition in report.conditions]:
        kinds.add(f"{field.period or 'whole'} {TYPES.get(field.column, 'number')}")
        if [] in field.via and field.table in tables:
            kinds.add("itself" + ", beside another source" * (len(tables) > 1))
        if world.stored_columns[field.table][field.column] != field.column:
            kinds.add("renamed column")
        for edge in (edge for table in tables for edge in chosen_path(world, table, field)):
            (ends,) = (link.ends for link in world.links if link.name == edge.link)
            kinds.add(f"{ends[0].count} to {ends[1].count}" + " in one table" * (edge.start == edge.end))
            if world.stored_tables[edge.end] != [edge.end]:
                kinds.add("renamed table")
    return kinds


def try_world(seed, tally):
    rng = random.Random(seed)
    world = World(rng)
    metrics, metric_lines, refused_metrics = random_metrics(rng, world)
    compare_metrics(write_schema(world) + metric_lines, refused_metrics)
    tally["a metric's filter or date refused"] += len(refused_metrics)

    accepted, refused = {}, {}
    for name in (f"r{number}" for number in range(20)):
        report, lines = random_report(rng, world, metrics, name)
        save(name, lines)
        try:
            accepted[name] = expected_rows(world, report)
            tables = {table for metric in report.shown for table in sources(metric)}
            tally["several sources in groups"] += len(tables) > 1 and len(accepted[name]) > 1
            tally["named paths"] += any(field.via for field in report.fields)
            tally.update(kinds_tried(world, report))
        except Refused as reason:
            refused[name] = str(reason)
            tally[str(reason)] += 1

    compare_reports(world, accepted, refused)
    tally["queries"] += len(accepted)


run_trials(try_world, 800, MINIMUMS)
