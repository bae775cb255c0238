"""The model: which definitions should be refused, and which rows a report should give.

It uses no SQL and no joins. It lists every path, looks up each row's group by hand, and counts that
row once.
"""
import ast
import datetime
import functools
import operator
from collections import namedtuple
from fractions import Fraction

from support.definitions import Earlier, Edge, Formula, Total, look_backs, totals, value_type

# These name the period that a date is in, and go from the longest to the shortest.
PERIODS = {
    "year": lambda date: date[:4],
    "quarter": lambda date: f"{date[:4]}-Q{(int(date[5:7]) + 2) // 3}",
    "month": lambda date: date[:7],
    "day": lambda date: date[:10],
}
COMPARISONS = {
    "=": operator.eq, "!=": operator.ne,
    "<": operator.lt, "<=": operator.le, ">": operator.gt, ">=": operator.ge,
}
ARITHMETIC = {
    ast.Add: operator.add, ast.Sub: operator.sub, ast.Mult: operator.mul, ast.Div: operator.truediv,
}
AGGREGATES = {
    "sum": sum,
    "count": len,
    "count_distinct": lambda values: len(set(values)),
    "average": lambda values: Fraction(sum(values), len(values)) if values else None,
    "min": lambda values: min(values, default=None),
    "max": lambda values: max(values, default=None),
}

# For a report that looks back: where its bare breakdown is, that period, and its bare conditions.
Timeline = namedtuple("Timeline", "at period conditions")


class Refused(Exception):
    pass


def all_paths(edges, start, end, visited=()):
    if start == end:
        return [[]]
    visited += (start,)
    return [
        [edge] + rest
        for edge in edges
        if edge.start == start and edge.end not in visited
        for rest in all_paths(edges, edge.end, end, visited)
    ]


def rivals(world, path):
    """Lists the other paths between its ends that are no longer, following links either way."""
    if not path:
        return []
    edges = [
        Edge(link.name, start.table, end.table, start.columns, end.columns)
        for link in world.links
        for start, end in (link.ends, link.ends[::-1])
    ]
    others = all_paths(edges, path[0].start, path[-1].end)
    return [other for other in others if other != path and len(other) <= len(path)]


def has_two_readings(world, table, path):
    """Whether the table is on the path, and can also reach its start by other links."""
    others = [edge for edge in world.edges if all(edge.link != used.link for used in path)]
    return any(edge.end == table for edge in path) and all_paths(others, table, path[0].start)


def chosen_path(world, table, field):
    found = unnamed = all_paths(world.edges, table, field.table)
    if field.via:
        starting = [path for path in field.via if (path[0].start if path else field.table) == table]
        passing = [
            path[[edge.end for edge in path].index(table) + 1 :]
            for path in field.via
            if any(edge.end == table for edge in path)
        ]
        joining = [(way, p) for p in field.via if p for way in all_paths(world.edges, table, p[0].start)]
        found = starting or passing or [way + path for way, path in joining]
        if not starting and any(has_two_readings(world, table, path) for path in field.via):
            raise Refused("two readings")
        unnamed = [[]] if starting or passing else [way for way, _ in joining]
    if not found:
        raise Refused("no path")
    if any(path != found[0] for path in found):
        raise Refused("several paths")
    visits = [table] + [edge.end for edge in found[0]]
    for at, visited in enumerate(visits):
        is_named = any(path[at - len(found[0]) :] == found[0][at:] for path in field.via)
        if visited in visits[at + 1 :] and not is_named:
            raise Refused("a loop that wasn't named")
    if rivals(world, min(unnamed, key=len)):
        raise Refused("a rival path")
    return found[0]


def joined_value(world, path, row, field):
    for edge in path:
        wanted = [row[column] for column in edge.start_columns]
        matches = [r for r in world.rows[edge.end] if [r[c] for c in edge.end_columns] == wanted]
        if None in wanted or not matches:
            return None
        (row,) = matches
    value = row[field.column]
    return PERIODS[field.period](value) if field.period and value else value


def passing(world, table, rows, conditions):
    for condition in conditions:
        path = chosen_path(world, table, condition.field)
        rows = [row for row in rows if condition.accepts(joined_value(world, path, row, condition.field))]
    return rows


def calculate(text, value_of):
    """Works out a calculation exactly. It's read by Python, whose precedence is the usual one."""

    def visit(node):
        if isinstance(node, ast.Constant):
            return Fraction(node.value)
        if isinstance(node, ast.UnaryOp):
            return visit(ast.BinOp(ast.Constant(0), ast.Sub(), node.operand))
        if not isinstance(node, ast.BinOp):
            return value_of(ast.unparse(node))
        left, right = visit(node.left), visit(node.right)
        if left is None or right is None or (isinstance(node.op, ast.Div) and right == 0):
            return None
        return ARITHMETIC[type(node.op)](Fraction(left), Fraction(right))

    return visit(parse(text))


@functools.cache
def parse(text):
    return ast.parse(text, mode="eval").body


def can_look_back(kind, metric):
    if kind == "running" and any(total.function == "count_distinct" for total in totals(metric)):
        return False
    is_dated = all(total.date for total in totals(metric))
    return is_dated and value_type(metric) == "number" and not look_backs(metric)


def first_day(period):
    year, _, rest = period.partition("-")
    if rest.startswith("Q"):
        return datetime.date(int(year), 3 * int(rest[1]) - 2, 1)
    return datetime.date.fromisoformat((period + "-01-01")[:10])


@functools.cache
def is_looked_at(kind, length, then, now):
    """Whether looking back from the period `now` takes in the period `then`."""
    start = first_day(now)
    if kind == "running":
        return first_day(then) <= start
    day = start - datetime.timedelta(days=1) if kind == "previous" else start.replace(year=start.year - 1)
    return then == PERIODS[length](day.isoformat())


@functools.cache
def calendar(length):
    """Lists the periods of the data, and of the year after it."""
    days = (datetime.date(2025, 1, 1) + datetime.timedelta(days=n) for n in range(4 * 366))
    return {PERIODS[length](day.isoformat()) for day in days}


def in_period(group, at, period):
    return group[:at] + (period,) + group[at + 1 :]


def evaluate(world, metric, groups, grouped, timeline):
    """Works out a metric on the rows of these groups. `grouped` has each total's rows, by group."""
    if isinstance(metric, Formula):
        return calculate(
            metric.text, lambda name: evaluate(world, metric.operands[name], groups, grouped, timeline)
        )
    if isinstance(metric, Earlier):
        (group,), (at, length, _) = groups, timeline
        if group[at] is None:
            return None
        dated = {found[at] for total in totals(metric) for found in grouped[id(total)]} - {None}
        periods = [then for then in dated if is_looked_at(metric.kind, length, then, group[at])]
        return evaluate(world, metric.metric, [in_period(group, at, p) for p in periods], grouped, None)
    rows = [row for group in groups for row in grouped[id(metric)].get(group, [])]
    rows = passing(world, metric.table, rows, metric.conditions)
    if metric.amount == metric.table:
        return len(rows)
    amounts = [calculate(metric.amount, lambda name: row[name.split(".")[1]]) for row in rows]
    values = [amount for amount in amounts if amount is not None]
    result = AGGREGATES[metric.function](values)

    # Only a Fraction is allowed a rounding error, and a total has none unless it divides.
    return float(result) if isinstance(result, Fraction) and metric.function != "average" else result


def own_field(total, field):
    """A bare period means the total's own date."""
    if field.table:
        return field
    if not total.date:
        raise Refused("a total has no date")
    return total.date._replace(period=field.period)


def timeline_of(report):
    """Returns None for a report that doesn't look back."""
    found = [earlier for metric in report.shown for earlier in look_backs(metric)]
    if not found:
        return None
    at = next((at for at, field in enumerate(report.fields) if not field.table), None)
    if at is None:
        raise Refused("looking back with no bare breakdown")
    period, conditions = report.fields[at].period, [c for c in report.conditions if not c.field.table]
    if any(list(PERIODS).index(c.field.period) > list(PERIODS).index(period) for c in conditions):
        raise Refused("looking back with a shorter filter")
    if period == "day" and any(earlier.kind != "running" for earlier in found):
        raise Refused("looking back by day")
    dates = {total.date[:2] for earlier in found for total in totals(earlier)}
    if any(field[:2] in dates for field in report.fields + [c.field for c in report.conditions]):
        raise Refused("looking back with the date's column")
    return Timeline(at, period, conditions)


def expected_rows(world, report):
    if report.has_total and not report.fields:
        raise Refused("a total with no breakdown")
    if sum(not field.table for field in report.fields) > 1:
        raise Refused("two bare breakdowns")
    timeline = timeline_of(report)
    for_rows = [c for c in report.conditions if c.field.table or not timeline]

    def plan_of(total):
        conditions = [c._replace(field=own_field(total, c.field)) for c in for_rows]
        return [own_field(total, field) for field in report.fields], conditions

    return tabulate(world, report.shown, plan_of, timeline, report.has_total)


def group_rows(world, table, fields, conditions):
    paths = [chosen_path(world, table, field) for field in fields]
    groups = {} if fields else {(): []}
    for row in passing(world, table, world.rows[table], conditions):
        group = tuple(joined_value(world, path, row, field) for path, field in zip(paths, fields))
        groups.setdefault(group, []).append(row)
    return groups


def is_allowed(period, conditions):
    start = period and first_day(period).isoformat()
    return all(c.accepts(start and PERIODS[c.field.period](start)) for c in conditions)


def list_periods(groups, shown, grouped, timeline):
    """Adds the groups that looking back lists, and keeps those that the bare conditions allow."""
    at, length, conditions = timeline

    def later_groups(kinds, periods):
        return {
            in_period(group, at, now)
            for metric in shown for earlier in look_backs(metric) if earlier.kind in kinds
            for total in totals(earlier) for group in grouped[id(total)] if group[at]
            for now in periods if is_looked_at(earlier.kind, length, group[at], now)
        }

    groups = groups | later_groups(["previous", "year_before"], calendar(length))
    groups = {group for group in groups if is_allowed(group[at], conditions)}
    return groups | later_groups(["running"], {group[at] for group in groups} - {None})


def evaluate_overall(world, metric, listed, grouped, timeline):
    """Works out a metric for the total row, on the rows of all the groups that are listed."""
    if isinstance(metric, Formula):
        return calculate(
            metric.text, lambda name: evaluate_overall(world, metric.operands[name], listed, grouped, timeline)
        )
    if isinstance(metric, Total):
        return evaluate(world, metric, listed, grouped, None)
    at, length, conditions = timeline
    allowed = [now for now in calendar(length) if is_allowed(now, conditions)]
    looked_at = {
        group for total in totals(metric) for group in grouped[id(total)]
        if group[at] and any(is_looked_at(metric.kind, length, group[at], now) for now in allowed)
    }
    return evaluate(world, metric.metric, looked_at, grouped, None)


def tabulate(world, shown, plan_of, timeline=None, has_total=False):
    """`plan_of` gives the breakdowns and the conditions for a total's rows."""
    used = [total for metric in shown for total in totals(metric)]
    grouped = {id(total): group_rows(world, total.table, *plan_of(total)) for total in used}
    groups = {group for found in grouped.values() for group in found}
    if timeline:
        groups = list_periods(groups, shown, grouped, timeline)
    rows = [
        list(group) + [evaluate(world, metric, [group], grouped, timeline) for metric in shown]
        for group in sorted(groups, key=lambda group: [(v is None, v) for v in group])
    ]
    if not has_total:
        return rows
    blanks = [None for _ in plan_of(used[0])[0]]
    overall = [evaluate_overall(world, metric, groups, grouped, timeline) for metric in shown]
    return [row + [0] for row in rows] + [blanks + overall + [1]]
