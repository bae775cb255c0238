#!/usr/bin/env python3
"""Compares the built program with the model, on text that ignores case.

It then adds filters that every row passes, to the totals and the reports, and expects the same rows.
The text has an index, since SQLite takes shortcuts by those.
"""
import operator
import random
import re

from support.comparisons import compare_reports
from support.definitions import Total, look_backs, quote, sources, totals, write_schema, write_total
from support.draws import add_look_backs, random_metrics, random_report
from support.model import Refused, expected_rows
from support.program import save
from support.trials import at_least, run_trials
from support.worlds import VALUES, World

MINIMUMS = at_least(20, [
    "queries", "by text", "where text", "text in a total row that looks back",
    "count_distinct of text", "min of text", "max of text",
    "count_distinct of text with a filter", "min of text with a filter", "max of text with a filter",
])


def ignoring_case(compare):
    return lambda left, right: compare(left.lower(), right.lower() if isinstance(right, str) else right)


class NoCase(str):
    """Text that the model compares as a COLLATE NOCASE column does."""

    __eq__, __ne__, __lt__, __le__, __gt__, __ge__ = map(
        ignoring_case, [operator.eq, operator.ne, operator.lt, operator.le, operator.gt, operator.ge]
    )

    def __hash__(self):
        return hash(self.lower())


LABELS = [None, *map(NoCase, ["a", "A", "b", "B", "C"])]


class NoCaseWorld(World):
    def __init__(self, rng):
        super().__init__(rng, VALUES | {"label": LABELS}, {"label": "NOCASE"})
        self.indexed = {table: rng.choice([["label"], ["label"], ["flag", "label"]]) for table in self.tables}

    def database(self):
        database = super().database()
        for table, first in self.indexed.items():
            *schema, name = map(quote, self.stored_tables[table])
            columns = first + [column for column in self.columns[table] if column not in first]
            stored = ", ".join(quote(self.stored_columns[table][column]) for column in columns)
            database.execute(f"CREATE INDEX {'.'.join(schema + [f'index_{table}'])} ON {name} ({stored})")

        # SQLite plans as it would if each value had thousands of rows.
        database.execute("ANALYZE")
        for schema in ("main", "crm"):
            database.execute(f"UPDATE {schema}.sqlite_stat1 SET stat = '100000 20000 5000'")
            database.execute(f"ANALYZE {schema}.sqlite_master")
        return database


def add_label_totals(rng, metrics):
    """Adds totals of text, with the filters and dates of others. Returns their definitions."""
    definitions = []
    others = [metric for metric in metrics.values() if isinstance(metric, Total)]
    for function in ["count_distinct", "min", "max"] * 2:
        name, other = f"m{len(metrics)}", rng.choice(others)
        metrics[name] = other._replace(function=function, amount=f"{other.table}.label")
        definitions += write_total(name, metrics[name])
    return definitions


def with_idle_filters(definitions):
    """No row's `id` is NULL."""
    for line in definitions:
        yield line
        if total := re.match(r"metric \w+ = (?:sum|count|count_distinct|average|min|max)\(.*?([a-z]\w*)", line):
            yield f"  where {total[1]}.id is not null"


def kinds_tried(report):
    """Names the kinds of case in a report that's accepted, so that none goes untried unnoticed."""
    used = [total for metric in report.shown for total in totals(metric) if total.amount.endswith(".label")]
    kinds = {f"{total.function} of text" + " with a filter" * bool(total.conditions) for total in used}
    kinds = {kind for kind in kinds if not kind.startswith("count of")}
    kinds.update("by text" for field in report.fields if field.column == "label")
    kinds.update("where text" for c in report.conditions if c.field.column == "label")
    if used and report.has_total and any(map(look_backs, report.shown)):
        kinds.add("text in a total row that looks back")
    return kinds


def try_world(seed, tally):
    rng = random.Random(f"filters {seed}")
    world = NoCaseWorld(rng)
    metrics, metric_lines, _ = random_metrics(rng, world)
    metric_lines += add_label_totals(rng, metrics)
    plain_metrics = dict(metrics)
    metric_lines += add_look_backs(rng, metrics)[0]

    accepted, written = {}, {}
    for number in range(40):
        name, is_dated = f"r{number}", number >= 10
        report, lines = random_report(rng, world, metrics if is_dated else plain_metrics, name, is_dated)
        report = report._replace(has_total=rng.random() < 0.5)
        try:
            accepted[name] = expected_rows(world, report)
        except Refused:
            continue
        written[name] = report, lines + ["  total"] * report.has_total
        tally.update(kinds_tried(report))

    save("shared", write_schema(world) + metric_lines)
    for name, (_, lines) in written.items():
        save(name, lines)
    compare_reports(world, accepted, [])

    save("shared", write_schema(world) + list(with_idle_filters(metric_lines)))
    for name, (report, lines) in written.items():
        table, *others = {table for metric in report.shown for table in sources(metric)}
        save(name, lines + [f"  where {table}.id is not null"] * (not others))
    compare_reports(world, accepted, [])
    tally["queries"] += len(accepted)


run_trials(try_world, 150, MINIMUMS)
