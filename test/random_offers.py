#!/usr/bin/env python3
"""Checks that the dictionary offers each metric just the breakdowns that `check` accepts.

It tries a bare period, and every column by every path, on the random schemas of support/sketches.py.
"""
import random
import re

from support.definitions import write_field
from support.program import build, read_sections, save
from support.sketches import Sketch
from support.trials import at_least, run_trials

MINIMUMS = at_least(20, [
    "a column offered", "a column refused", "a table whose columns are all refused",
    "just a bare period", "no breakdown",
])


def is_offered(section, field, paths):
    closed = re.findall(r"path from `(\w+)` can't follow `(\w+)`", section)
    if any(edge.link == link for source, link in closed for edge in paths[source]):
        return False
    sentence = "".join(re.findall(r"It can be broken down by the columns of .*", section))
    tables, _, exceptions = sentence.partition("apart from")
    return f"(#table-{field.table})" in tables and f"`{field.table}.{field.column}`" not in exceptions


def check_metric(sketch, name, section, tally):
    metric = sketch.metrics[name]
    uses = sketch.uses(metric)
    start = [f"show {name}"] + ["by month"] * bool(metric.looked_at)
    bare_refusal, *refusals = sketch.refusals(
        [[f"show {name}", "by month"]] + [start + [f"by {write_field(field, '')}"] for field, _ in uses]
    )
    for (field, paths), refusal in zip(uses, refusals):
        assert is_offered(section, field, paths) == (not refusal), (field, refusal, section)
        tally["a column refused" if refusal else "a column offered"] += 1

    usable = {field.table for (field, _), refusal in zip(uses, refusals) if not refusal}
    assert set(re.findall(r"#table-(\w+)", section)) == usable, section
    assert ("It can't be broken down" in section) == bool(bare_refusal and not usable), section
    assert ("It can go by a bare period" in section) == (not bare_refusal and not usable), section
    assert not (bare_refusal and "bare period" in section), section
    if not usable:
        tally["no breakdown" if bare_refusal else "just a bare period"] += 1
    tally["a table whose columns are all refused"] += any(field.table not in usable for field, _ in uses)


def try_sketch(seed, tally):
    sketch = Sketch(random.Random(f"offers {seed}"))
    save("shared", sketch.lines)
    build("shared")
    sections = read_sections()
    for name in sketch.metrics:
        check_metric(sketch, name, sections[f"Metric {name}"], tally)


run_trials(try_sketch, 300, MINIMUMS)
