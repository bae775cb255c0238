#!/usr/bin/env python3
"""Checks which columns a report that looks back may use, on the random schemas of support/sketches.py.

It tries every column by every path, as a breakdown or as a filter.
"""
import random

from support.definitions import write_field
from support.sketches import Sketch
from support.trials import at_least, run_trials

MINIMUMS = at_least(20, [
    "allowed", "harmful", "the date", "matched with the date", "holds the date",
    "through a link on the date", "through a link on a column that holds the date",
])


def origin(path, column):
    """Follows a joined column back to the first one that it's equal to, and gives the path to that."""
    while path and column in path[-1].end_columns:
        path, column = path[:-1], path[-1].start_columns[path[-1].end_columns.index(column)]
    return path, column


def would_lose_rows(total, field, path):
    """This is the harm, and not the rule: the field is a row's date, or is looked up by just that."""
    date = origin(total.date.via[0], total.date.column)
    return origin(path, field.column) == date or any(
        all(origin(path[:at], column) == date for column in edge.start_columns) for at, edge in enumerate(path)
    )


def ends(edge):
    return [(edge.start, c) for c in edge.start_columns], [(edge.end, c) for c in edge.end_columns]


def holders(sketch, total):
    """The columns that hold the date, as NOTES.md defines them."""
    path = total.date.via[0]
    held = [total.date[:2]]
    for edge in reversed(path):
        copied = [start for start, end in zip(*ends(edge)) if end == held[-1]]
        if not copied:
            break
        held += copied
    carried = [pair for edge in sketch.edges if len(edge.start_columns) > 1 for pair in zip(*ends(edge))]
    for column in held:
        held += {end for start, end in carried if start == column} - set(held)
    return held


def why_refused(sketch, total, field, path):
    date, column = total.date[:2], field[:2]
    if column == date:
        return "the date"
    if any({*pair} == {date, column} for edge in sketch.edges for pair in zip(*ends(edge))):
        return "matched with the date"
    if any([date] in ends(edge) for edge in path):
        return "through a link on the date"
    held = holders(sketch, total)
    if column in held:
        return "holds the date"
    if any([holder] in ends(edge) for edge in path for holder in held):
        return "through a link on a column that holds the date"
    return None


def check_metric(rng, sketch, name, tally):
    metric = sketch.metrics[name]
    uses = sketch.uses(metric)
    lines = [
        rng.choice([f"by {write_field(field, '')}", f"where {write_field(field, 'is not null')}"])
        for field, _ in uses
    ]
    start = [f"show {name}"] + ["by month"] * all(total.date for total in metric.totals)
    refusals = sketch.refusals([start + [line] for line in lines])
    for (field, paths), line, refusal in zip(uses, lines, refusals):
        is_harmful = any(would_lose_rows(total, field, paths[total.table]) for total in metric.looked_at)
        assert refusal or not is_harmful, f"{name} would lose its earlier rows with `{line}`"

        reasons = [(total.date, why_refused(sketch, total, field, paths[total.table])) for total in metric.looked_at]
        dates = [f"{date.table}.{date.column}, which dates" for date, reason in reasons if reason]
        assert any(date in refusal for date in dates) if refusal else not dates, (name, line, refusal)
        tally.update(reason or "allowed" for _, reason in reasons)
        tally["harmful"] += is_harmful


def try_sketch(seed, tally):
    rng = random.Random(f"calendars {seed}")
    sketch = Sketch(rng)
    for name in sketch.metrics:
        check_metric(rng, sketch, name, tally)


run_trials(try_sketch, 500, MINIMUMS)
