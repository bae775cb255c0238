#!/usr/bin/env python3
"""Compares the built program with the model, on bare periods and looking back."""
import random

from support.comparisons import compare_metrics, compare_reports
from support.definitions import LOOK_BACKS, look_backs, totals, write_schema
from support.draws import add_look_backs, random_metrics, random_report
from support.model import PERIODS, Refused, chosen_path, expected_rows
from support.program import save
from support.trials import at_least, run_trials
from support.worlds import World

MINIMUMS = at_least(10, [
    "queries", "the NULL period", "a date by a join", "two dates for one table",
    *(f"{line} {period}" for line in ["by", "where"] for period in PERIODS),
    *(f"{kind} by {period}" for kind in LOOK_BACKS for period in ["year", "quarter", "month"]),
    *(f"{kind} of {function}" for kind in LOOK_BACKS for function in ["sum", "count", "average", "min", "max"]),
    *(
        f"{kind} with a {line}"
        for kind in LOOK_BACKS for line in ["second breakdown", "bare filter", "column filter"]
    ),
    "running by day", "previous of count_distinct", "year_before of count_distinct",

    # The rest are refused.
    "no path", "several paths", "two readings", "a rival path", "a loop that wasn't named",
    "a look back refused", "a total has no date", "two bare breakdowns", "looking back by day",
    "looking back with no bare breakdown", "looking back with a shorter filter",
    "looking back with the date's column",
])


def kinds_tried(world, report, rows):
    """Names the kinds of case in a report that's accepted, so that none goes untried unnoticed."""
    used = [total for metric in report.shown for total in totals(metric) if total.date]
    kinds = {f"where {c.field.period}" for c in report.conditions if not c.field.table}
    for at, field in enumerate(report.fields):
        if not field.table:
            kinds.add(f"by {field.period}")
            kinds.update("the NULL period" for row in rows if row[at] is None)
            kinds.update("a date by a join" for total in used if chosen_path(world, total.table, total.date))
            if any(a.table == b.table and a.date.column != b.date.column for a in used for b in used):
                kinds.add("two dates for one table")
            for earlier in (earlier for metric in report.shown for earlier in look_backs(metric)):
                kinds.add(f"{earlier.kind} by {field.period}")
                kinds.update(f"{earlier.kind} of {total.function}" for total in totals(earlier))
                kinds.update(f"{earlier.kind} with a second breakdown" for _ in report.fields[1:])
                for condition in report.conditions:
                    kinds.add(f"{earlier.kind} with a {'column' if condition.field.table else 'bare'} filter")
    return kinds if rows else set()


def try_world(seed, tally):
    rng = random.Random(f"periods {seed}")
    world = World(rng)
    metrics, metric_lines, refused_metrics = random_metrics(rng, world)
    look_back_lines, refused_look_backs = add_look_backs(rng, metrics)
    definitions = write_schema(world) + metric_lines + look_back_lines
    compare_metrics(definitions, refused_metrics)
    for lines in refused_look_backs:
        compare_metrics(definitions, [lines])
    tally["a look back refused"] += len(refused_look_backs)

    accepted, refused = {}, []
    for name in (f"r{number}" for number in range(40)):
        report, lines = random_report(rng, world, metrics, name, has_bare_periods=True)
        save(name, lines)
        try:
            accepted[name] = expected_rows(world, report)
            tally.update(kinds_tried(world, report, accepted[name]))
        except Refused as reason:
            refused.append(name)
            tally[str(reason)] += 1

    compare_reports(world, accepted, refused)
    tally["queries"] += len(accepted)


run_trials(try_world, 400, MINIMUMS)
