#!/usr/bin/env python3
"""Checks that the dictionary tells the truth, on random schemas, data and reports.

It reads the page as a person would, does by hand what that says, and compares the result with what
the queries return in SQLite, and with what `check` accepts.
"""
import random
import re
import sqlite3

from support.comparisons import are_same_rows
from support.definitions import (
    Condition, Earlier, End, Field, Formula, Total, bare, look_backs, sources, totals, write_field,
    write_schema,
)
from support.draws import add_look_backs, random_metrics, random_report
from support.model import (
    Refused, Timeline, all_paths, calendar, chosen_path, expected_rows, is_allowed, tabulate,
)
from support.program import build, read_sections, rows_of, run, run_query, save
from support.trials import at_least, run_trials
from support.worlds import World

FUNCTIONS = {
    "the number of rows of": "count",
    "the number of rows that have a value for": "count",
    "the number of different values of": "count_distinct",
    "the sum of": "sum",
    "the lowest value of": "min",
    "the highest value of": "max",
}
LOOK_BACKS = {
    "the calendar period just before, even if that had no rows": ("previous", "one period later"),
    "the same period a year earlier": ("year_before", "a year later"),
    "this period and all before it": ("running", "in each later period that has any row"),
}
EARLIER = r"- `(.*)` is `(.*)` worked out on the rows dated in ([^.]*)\."
JOINED = r"`([^`]*)`(?: \(following (.*?)\))?"
NAME = r"\w+\(m\w+\)|m\w+"
MINIMUMS = at_least(20, [
    "reports followed", "reports by a bare period", "reports that look back",
    "reports with a total row", "total rows with `running`",
    "metrics followed", "metrics that look back", "breakdowns accepted", "breakdowns refused",
    "groups of a Total added up", "groups of a Formula added up",
    "links to many rows", "links to at most one row", "repeats in a key of 1", "repeats in a key of 2",
])

calculator = sqlite3.connect(":memory:")


def read_field(world, start, text, hops):
    period, table, column = re.fullmatch(r"(?:(\w+)\()?(\w+)\.(\w+)\)?", text).groups()
    path = []
    for link, end in re.findall(r"`(\w+)` to `(\w+)`", hops or ""):
        path += [edge for edge in world.edges if edge[:3] == (link, start, end)]
        start = end
    assert start == table, (text, hops)
    return Field(table, column, period, [path] if path else [])


def read_condition(world, table, text):
    condition, hops = re.fullmatch(JOINED, text).groups()
    field, test = condition.split(" ", 1)
    return as_condition(read_field(world, table, field, hops), test)


def as_condition(field, test):
    query = f"SELECT ? {test}"
    return Condition(field, test, lambda value: calculator.execute(query, [value]).fetchone()[0])


def as_identifiers(text):
    """Joins up the names of an average's two totals, such as `m0 sum`."""
    return re.sub(r" (sum|count)\b", r"_\1", text)


def read_totals(world, section):
    totals = {}
    for name, words, amount, filters in re.findall(
        r"- `([\w ]+)` is (the [a-z ]+) `([^`]*)`(?:, where (.*))?\.$", section, flags=re.M
    ):
        table = re.search(r"[a-z]\w*", amount)[0]
        conditions = [read_condition(world, table, text) for text in filters.split(" and ") if text]
        totals[as_identifiers(name)] = Total(table, FUNCTIONS[words], amount, conditions)
    return totals


def read_timeline(columns, steps):
    if "Look back." not in steps:
        return None
    breakdowns = re.findall(r"^- `\w+` is (?:the (\w+) of each total's own date)?", columns, flags=re.M)
    ((at, period),) = [(at, period) for at, period in enumerate(breakdowns) if period]
    tests = re.findall(r"List only the periods where `(\w+) (.*)`", steps)
    return Timeline(at, period, [as_condition(bare(length), test) for length, test in tests])


def closing_words(timeline):
    """How the total row's `running` should be described. No filter names the calendar's last period."""
    periods = calendar(timeline.period)
    last = max((now for now in periods if is_allowed(now, timeline.conditions)), default=None)
    if last == max(periods):
        return "each dated row once"
    return f"each row dated in or before `{last}` once" if last else "no rows"


def follow_report(world, section):
    """Returns the names of a report's columns, and the rows that its steps give."""
    columns, steps = section.split("How it's calculated:")
    columns, has_total, _ = columns.partition("- `is_total` is 1 in the total row")
    assert bool(has_total) == ("Add the total row" in steps), section
    plans, totals = {}, {}
    for table, details in re.findall(r"Take the rows of \[`(\w+)`.*((?:\n    - .*)*)", steps):
        groups = re.findall(rf"Group them by {JOINED}\.", details)
        filters = re.findall(r"Keep those where (.*)\.", details)
        plan = (
            [read_field(world, table, *group) for group in groups],
            [read_condition(world, table, text) for text in filters],
        )
        for name, total in read_totals(world, details).items():
            totals[name], plans[id(total)] = total, plan
    for name, used, when, listed in re.findall(
        rf"{EARLIER} Each dated group of `\2` is also listed (.*)\.", steps
    ):
        assert listed == LOOK_BACKS[when][1], name
        totals[as_identifiers(name)] = Earlier(LOOK_BACKS[when][0], totals[as_identifiers(used)])
    formulas = dict(re.findall(r"work out `(\w+)` as `(.*)`", steps))
    metrics = re.findall(r"^- \[`(\w+)`", columns, flags=re.M)
    texts = [as_identifiers(formulas.get(name, name)) for name in metrics]
    shown = [Formula(text, {name: totals[name] for name in re.findall(NAME, text)}) for text in texts]
    timeline = read_timeline(columns, steps)
    rows = tabulate(world, shown, lambda total: plans[id(total)], timeline, has_total)
    for closing in re.findall(r"`running\(.*\)` takes (.*)", steps):
        assert closing.startswith(closing_words(timeline)), section
    breakdowns = re.findall(r"^- `(\w+)` is", columns, flags=re.M)
    return breakdowns + metrics + ["is_total"] * bool(has_total), rows


def read_metric(world, sections, name):
    section = sections[f"Metric {name}"]
    operands = read_totals(world, section)
    formula = re.search(r"It's `(.*)`, worked out after totaling", section)
    text = as_identifiers(formula[1]) if formula else name
    for look_back, used, when in re.findall(EARLIER, section):
        operands[look_back] = Earlier(LOOK_BACKS[when][0], read_metric(world, sections, used))
    return Formula(text, {
        used: operands.get(used) or read_metric(world, sections, used) for used in re.findall(NAME, text)
    })


def check_report_sections(world, database, sections, reports, tally):
    for name in reports:
        columns, rows = follow_report(world, sections[f"Report {name}"])
        found_columns, found = run_query(database, name)
        assert found_columns == columns, name
        assert are_same_rows(found, rows), name
        tally["reports followed"] += 1
        tally["reports that look back"] += "Look back." in sections[f"Report {name}"]
        tally["reports with a total row"] += "is_total" in columns
        tally["total rows with `running`"] += bool(re.search(r"`running.*` takes", sections[f"Report {name}"]))
        tally["reports by a bare period"] += "each total's own date" in sections[f"Report {name}"]


def check_look_back(section, described, metric):
    """Such a metric has no overall value to compare, so this compares the words with its definition."""

    def outline(metric):
        return {(earlier.kind, table) for earlier in look_backs(metric) for table in sources(earlier)}

    assert outline(described) == outline(metric), section
    assert "groups add up" not in section and "don't add up its groups" in section, section
    assert ("not `by day`" in section) == any(e.kind != "running" for e in look_backs(metric)), section
    dates = {total.date[:2] for earlier in look_backs(metric) for total in totals(earlier)}
    if "It can go by a bare period" not in section:
        exceptions = re.search("apart from (.*)", section)[1]
        assert set(re.findall(r"`(\w+)\.(\w+)`", exceptions)) == dates, section


def check_metric_sections(world, database, sections, metrics, reports, tally):
    for name in metrics:
        described = read_metric(world, sections, name)
        if look_backs(described):
            check_look_back(sections[f"Metric {name}"], described, metrics[name])
            tally["metrics that look back"] += 1
        else:
            rows = tabulate(world, [described], lambda total: ([], []))
            assert are_same_rows(rows_of(database, f"all_{name}"), rows), name
        dates = re.findall(rf"is dated by {JOINED}\.", sections[f"Metric {name}"])
        assert {(text, *re.findall(r"`(\w+)` to", hops)) for text, hops in dates} == {
            (f"{t.date.table}.{t.date.column}", *(edge.link for edge in chosen_path(world, t.table, t.date)))
            for t in totals(metrics[name]) if t.date
        }, name
        users = [report for report, lines in reports.items() if name in re.findall(r"\w+", lines[1])]
        assert re.findall(r"#report-(\w+)", sections[f"Metric {name}"]) == users, name
        tally["metrics followed"] += 1


def breakdown(world, name, metric, table):
    """Writes a report that helps as much as it can, by naming a path from each table that has one."""
    ways = [all_paths(world.edges, source, table)[:1] for source in dict.fromkeys(sources(metric))]
    field = Field(table, "label", None, [path for way in ways for path in way])
    return [f"report {name}_by_{table}", f"  show {name}", f"  by {write_field(field, '')}"]


def check_breakdowns(world, sections, metrics, tally):
    """Returns the reports of each metric by each table that it's said to support."""
    supported, unsupported = {}, []
    for name, metric in metrics.items():
        (sentence,) = re.findall(r"It (?:can|can't) (?:be broken down|go by).*", sections[f"Metric {name}"])
        listed = re.findall(r"#table-(\w+)", sentence)
        is_dated = all(total.date for total in totals(metric))
        assert ("can't" in sentence) == (not listed and not is_dated), name
        for table in world.tables:
            lines = breakdown(world, name, metric, table)
            if table in listed:
                supported[f"{name}_by_{table}"] = lines
            else:
                unsupported.append(lines)

    # Each report has three lines, and those that aren't listed are refused at their last.
    save("breakdowns", sum(unsupported + list(supported.values()), []))
    problems = run("check", "shared", "breakdowns").stderr
    refused = re.findall(r"^breakdowns:(\d+): \w+ can't be broken down", problems, flags=re.M)
    assert refused == [str(3 * n + 3) for n in range(len(unsupported))], problems
    assert len(refused) == len(problems.splitlines()), problems
    tally.update({"breakdowns accepted": len(supported), "breakdowns refused": len(unsupported)})
    return supported


def check_sums(database, sections, metrics, breakdowns, tally):
    for report in breakdowns:
        name = report.split("_")[0]
        metric = metrics[name]
        adds_up = "Its groups add up" in sections[f"Metric {name}"]
        assert adds_up != ("don't add up its groups" in sections[f"Metric {name}"]), name
        assert adds_up or not (isinstance(metric, Total) and metric.function in ("sum", "count")), name
        if adds_up:
            groups = [value for _, value in rows_of(database, report)]
            assert rows_of(database, f"all_{name}") == [(sum(groups),)], report
            tally[f"groups of a {type(metric).__name__} added up"] += len(groups) > 1


def check_links(world, section, tally):
    end = r"`(\w+)\((.*?)\)`"
    found = re.findall(rf"`(\w+)`: one row of {end} has (.*) of {end}", section)
    assert len(found) == len(world.links), section
    for (name, one, key, how_many, other, columns), link in zip(found, world.links):
        count = {"many rows": "many", "at most one row": "one"}[how_many]
        ends = [End("one", one, key.split(", ")), End(count, other, columns.split(", "))]
        assert name == link.name and sorted(ends) == sorted(link.ends), link
        tally[f"links to {how_many}"] += 1


def check_keys(world, database, sections, tally):
    """A key's query finds nothing until some rows are repeated, and then finds just their keys."""
    for table in world.tables:
        found = re.findall(r"Key: `(.*)`\n\n```sql\n([^`]*)```", sections[f"Table {table}"])
        assert [key.split(", ") for key, _ in found] == world.keys[table], table
        assert all(database.execute(query).fetchall() == [] for _, query in found), table
        repeated = world.rows[table][:3]
        world.insert(database, table, repeated)
        for key, (_, query) in zip(world.keys[table], found):
            values = [tuple(row[column] for column in key) for row in repeated]
            assert sorted(database.execute(query)) == sorted(v for v in values if None not in v), query
            tally[f"repeats in a key of {len(key)}"] += bool(repeated)


def random_reports(rng, world, plain, metrics):
    """Returns the lines of some reports that the model accepts, and of one for each plain metric."""
    reports = {f"all_{name}": [f"report all_{name}", f"  show {name}"] for name in plain}
    for number in range(50):
        name, is_dated = f"r{number}", number >= 20
        report, lines = random_report(rng, world, metrics if is_dated else plain, name, is_dated)
        try:
            expected_rows(world, report)
        except Refused:
            continue
        reports[name] = lines
        if report.fields and number % 3 == 0:
            reports[f"{name}_total"] = [f"{lines[0]}_total", *lines[1:], "  total"]
    return reports


def build_reports(reports):
    save("reports", sum(reports.values(), []))
    build("shared", "reports")


def try_world(seed, tally):
    rng = random.Random(f"dictionary {seed}")
    world = World(rng)
    metrics, metric_lines, _ = random_metrics(rng, world)
    look_back_lines, _ = add_look_backs(rng, metrics)
    plain = {name: metric for name, metric in metrics.items() if not look_backs(metric)}
    save("shared", write_schema(world) + metric_lines + look_back_lines)
    reports = random_reports(rng, world, plain, metrics)
    build_reports(reports)
    database, sections = world.database(), read_sections()
    check_report_sections(world, database, sections, reports, tally)
    check_metric_sections(world, database, sections, metrics, reports, tally)
    breakdowns = check_breakdowns(world, sections, plain, tally)
    build_reports(reports | breakdowns)
    check_sums(database, sections, metrics, breakdowns, tally)
    check_links(world, sections["Links"], tally)
    check_keys(world, database, sections, tally)


run_trials(try_world, 150, MINIMUMS)
