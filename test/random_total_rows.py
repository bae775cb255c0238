#!/usr/bin/env python3
"""Compares total rows with the model, and each report with its twin that has none."""
import random

from support.comparisons import compare_reports
from support.definitions import (
    LOOK_BACKS, Earlier, Formula, look_backs, sources, totals, write_schema,
)
from support.draws import add_look_backs, random_metrics, random_report
from support.model import Refused, expected_rows
from support.program import run_query, save
from support.trials import at_least, run_trials
from support.worlds import World

MINIMUMS = at_least(10, [
    "queries", "no other row", "the NULL group", "several breakdowns", "several sources",
    "a column added up", "a look back added up", "refused for having no breakdown",
    "sum", "count", "count_distinct", "average", "min", "max",
    *(f"{kind} of {function}" for kind in LOOK_BACKS for function in ["sum", "count", "average", "min", "max"]),
    *(f"{kind} where {period}" for kind in LOOK_BACKS for period in ["year", "quarter", "month"]),
    "running where day", "previous of count_distinct", "year_before of count_distinct",
])


def adds_up(metric):
    """Whether a spreadsheet's sum of its column would be right."""
    if isinstance(metric, Formula):
        return metric.text in metric.operands and adds_up(metric.operands[metric.text])
    if isinstance(metric, Earlier):
        return metric.kind != "running" and adds_up(metric.metric)
    return metric.function in ("sum", "count")


def kinds_tried(report, rows):
    """Names the kinds of case in a report that's accepted, so that none goes untried unnoticed."""
    if len(rows) == 1:
        return {"no other row"}
    kinds = {total.function for metric in report.shown for total in totals(metric)}
    kinds.update("the NULL group" for row in rows[:-1] if None in row[: len(report.fields)])
    kinds.update("several breakdowns" for _ in report.fields[1:])
    if len({table for metric in report.shown for table in sources(metric)}) > 1:
        kinds.add("several sources")
    for earlier in (earlier for metric in report.shown for earlier in look_backs(metric)):
        kinds.update(f"{earlier.kind} of {total.function}" for total in totals(earlier))
        kinds.update(f"{earlier.kind} where {c.field.period}" for c in report.conditions if not c.field.table)
    return kinds


def check_twins(database, name, report, tally):
    """This doesn't use the model. It compares by `repr`, which tells 1 from 1.0."""
    plain_columns, plain = run_query(database, f"{name}_plain")
    columns, (*rows, last) = run_query(database, name)
    assert columns == plain_columns + ["is_total"], name
    assert repr(rows) == repr([row + (0,) for row in plain]), name
    assert set(last[: len(report.fields)]) == {None} and last[-1] == 1, name
    for at, metric in enumerate(report.shown, len(report.fields)):
        if adds_up(metric):
            assert last[at] == sum(row[at] or 0 for row in rows), name
            tally["a look back added up" if look_backs(metric) else "a column added up"] += 1


def try_world(seed, tally):
    rng = random.Random(f"total rows {seed}")
    world = World(rng)
    metrics, metric_lines, _ = random_metrics(rng, world)
    plain_metrics = dict(metrics)
    look_back_lines, _ = add_look_backs(rng, metrics)
    save("shared", write_schema(world) + metric_lines + look_back_lines)

    accepted, refused, reports = {}, [], {}
    for number in range(40):
        name, is_dated = f"r{number}", number >= 8
        plain, (head, *details) = random_report(rng, world, metrics if is_dated else plain_metrics, name, is_dated)
        report, at = plain._replace(has_total=True), rng.randint(0, len(details))
        save(name, [head, *details[:at], "  total", *details[at:]])
        try:
            accepted[name] = expected_rows(world, report)
        except Refused:
            refused.append(name)
            tally["refused for having no breakdown"] += not report.fields
            continue
        save(f"{name}_plain", [f"{head}_plain", *details])
        accepted[f"{name}_plain"], reports[name] = expected_rows(world, plain), report
        tally.update(kinds_tried(report, accepted[name]))

    compare_reports(world, accepted, refused)
    database = world.database()
    for name, report in reports.items():
        check_twins(database, name, report, tally)
    tally["queries"] += len(reports)


run_trials(try_world, 750, MINIMUMS)
