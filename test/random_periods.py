#!/usr/bin/env python3
"""Compares the built program with the model as random_reports.py does, on bare periods and looking back."""
import random
import sys
from collections import Counter

from random_reports import check_metrics, check_reports
from worlds import (
    Refused, World, add_look_backs, expected_rows, look_backs, random_metrics, random_report, save,
    totals,
)


def kinds_tried(world, report, rows):
    """Names the kinds of case in a report that's accepted, so that none goes untried unnoticed."""
    used = [total for metric in report.shown for total in totals(metric) if total.date]
    kinds = {f"where {c.field.period}" for c in report.conditions if not c.field.table}
    for at, field in enumerate(report.fields):
        if not field.table:
            kinds.add(f"by {field.period}")
            kinds.update("the NULL period" for row in rows if row[at] is None)
            kinds.update("a date by a join" for total in used if world.path(total.table, total.date))
            if any(a.table == b.table and a.date.column != b.date.column for a in used for b in used):
                kinds.add("two dates for one table")
            for earlier in (earlier for metric in report.shown for earlier in look_backs(metric)):
                kinds.add(f"{earlier.kind} by {field.period}")
                kinds.update(f"{earlier.kind} of {total.function}" for total in totals(earlier))
                kinds.update(f"{earlier.kind} with a second breakdown" for _ in report.fields[1:])
                for condition in report.conditions:
                    kinds.add(f"{earlier.kind} with a {'column' if condition.field.table else 'bare'} filter")
    return kinds if rows else set()


def try_world(seed, tally):
    rng = random.Random(f"periods {seed}")
    world = World(rng)
    metrics, metric_lines, refused_metrics = random_metrics(rng, world)
    look_back_lines, refused_look_backs = add_look_backs(rng, metrics)
    definitions = world.definitions() + metric_lines + look_back_lines
    check_metrics(seed, definitions, refused_metrics)
    for lines in refused_look_backs:
        check_metrics(seed, definitions, [lines])
    tally["a look back refused"] += len(refused_look_backs)

    accepted, refused = {}, []
    for name in (f"r{number}" for number in range(40)):
        report, lines = random_report(rng, world, metrics, name, has_bare_periods=True)
        save(name, lines)
        try:
            accepted[name] = expected_rows(world, report)
            tally.update(kinds_tried(world, report, accepted[name]))
        except Refused as reason:
            refused.append(name)
            tally[str(reason)] += 1

    check_reports(seed, world, accepted, refused)
    tally["queries"] += len(accepted)


def main():
    tally = Counter()
    for seed in range(int(sys.argv[1]) if len(sys.argv) > 1 else 400):
        try_world(seed, tally)
    print(dict(tally))
    assert len(tally) == 60 and min(tally.values()) >= 10, "a kind of case was hardly tried"


main()
