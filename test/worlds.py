"""Random schemas, data, metrics and reports, and a model of what their queries should return.

The model uses no SQL and no joins. It lists every path, looks up each row's group by hand, and
counts that row once.
"""
import ast
import datetime
import functools
import operator
import re
import sqlite3
from collections import namedtuple
from fractions import Fraction

# Some of these are SQL keywords, or names that the queries use for themselves.
TABLES = ["order", "group", "totals", "stacked", "order_2", "totals_of_order"]
VALUES = {
    "n": [None, -3, 0, 1, 2, 7],
    "label": [None, "", "a", "it's"],
    "held": [
        None, "2026-01-01 00:00:00", "2026-09-30 23:59:59", "2026-10-01 00:00:00",
        "2026-12-31 23:00:00", "2027-01-01 00:00:00", "2027-01-31 09:30:00",
    ],
    "due": [None, "2025-12-31", "2026-12-31", "2027-01-01", "2027-01-31", "2027-02-01", "2027-04-01"],
    "flag": [None, True, False],
}
TYPES = {"label": "text", "held": "timestamp", "due": "date", "flag": "boolean"}

# Every table also has these columns, which no definition mentions and which mustn't change a result.
# They're the words that a query leaves unquoted, and names that it gives to its own columns.
UNDESCRIBED = """true false null nulls last is not in and case when then else end distinct sum count
    min max coalesce nullif substr cast varchar integer stacked rowid m0 m1 m7 m8""".split()

# These name the period that a date is in, and go from the longest to the shortest.
PERIODS = {
    "year": lambda date: date[:4],
    "quarter": lambda date: f"{date[:4]}-Q{(int(date[5:7]) + 2) // 3}",
    "month": lambda date: date[:7],
    "day": lambda date: date[:10],
}
COMPARISONS = {
    "=": operator.eq, "!=": operator.ne,
    "<": operator.lt, "<=": operator.le, ">": operator.gt, ">=": operator.ge,
}
ARITHMETIC = {
    ast.Add: operator.add, ast.Sub: operator.sub, ast.Mult: operator.mul, ast.Div: operator.truediv,
}
AGGREGATES = {
    "sum": sum,
    "count": len,
    "count_distinct": lambda values: len(set(values)),
    "average": lambda values: Fraction(sum(values), len(values)) if values else None,
    "min": lambda values: min(values, default=None),
    "max": lambda values: max(values, default=None),
}

Edge = namedtuple("Edge", "link start end start_columns end_columns")
Link = namedtuple("Link", "name ends")
End = namedtuple("End", "count table columns")
Field = namedtuple("Field", "table column period via")  # A bare period has no table or column.
Condition = namedtuple("Condition", "field test accepts")
Total = namedtuple("Total", "table function amount conditions date", defaults=[None])
Formula = namedtuple("Formula", "text operands")
Earlier = namedtuple("Earlier", "kind metric")
Report = namedtuple("Report", "shown fields conditions has_total", defaults=[False])

# For a report that looks back: where its bare breakdown is, that period, and its bare conditions.
Timeline = namedtuple("Timeline", "at period conditions")
LOOK_BACKS = ["previous", "year_before", "running"]


class Refused(Exception):
    pass


def quote(name):
    return '"' + name.replace('"', '""') + '"'


def stored_names(rng, names):
    """Gives names for the database. Shuffled ones make a query that mixes them up run, but wrongly."""
    spell = rng.choice([None, str, str.title, lambda name: f'the "{name}"'])
    return dict(zip(names, map(spell, rng.sample(names, len(names))) if spell else names))


class World:
    """Tables, their rows and links, with NULLs, missing parents, cycles and two-column keys."""

    def __init__(self, rng):
        self.tables = rng.sample(TABLES, rng.randint(2, 5))
        self.keys = {table: [rng.choice([["id"], ["id", "part"]])] for table in self.tables}
        self.rows = {table: self.random_rows(rng, table) for table in self.tables}
        self.columns = {table: self.keys[table][0] + list(VALUES) for table in self.tables}
        self.edges, self.links = [], []
        for number in range(rng.randint(2, 7)):
            self.add_link(rng, f"link{number}")
        self.stored_tables = {
            table: rng.choice([[], [], ["crm"]]) + [name]
            for table, name in stored_names(rng, TABLES).items()
        }
        self.stored_columns = {table: stored_names(rng, self.columns[table]) for table in self.tables}
        self.is_typed = rng.random() < 0.5
        self.collations = {}

    def key_values(self, table, number):
        return [number] if len(self.keys[table][0]) == 1 else list(divmod(number, 2))

    def random_rows(self, rng, table):
        return [
            dict(zip(self.keys[table][0], self.key_values(table, number)))
            | {column: rng.choice(values) for column, values in VALUES.items()}
            for number in rng.sample(range(9), rng.choice([0, 5, 8, 8, 8]))
        ]

    def add_link(self, rng, name):
        child, parent = rng.choice(self.tables), rng.choice(self.tables)
        key = self.keys[parent][0]
        is_one_to_one = rng.random() < (0.5 if child == parent else 0.25)
        if is_one_to_one and child != parent and self.keys[child][0] == key:
            columns = key
        else:
            columns = [f"{name}_{column}" for column in key]
            self.add_reference(rng, child, columns, parent, is_one_to_one)

        # The ends may come in either order, and so may the pairs of columns.
        order = rng.choice([1, -1])
        ends = [End("one", parent, key[::order])]
        ends.insert(rng.randrange(2), End("one" if is_one_to_one else "many", child, columns[::order]))
        self.links.append(Link(name, ends))
        edges = [
            Edge(name, start.table, end.table, start.columns, end.columns)
            for end, start in (ends, ends[::-1])
            if end.count == "one"
        ]

        # Within one table, a one-to-one link is followed toward the end that's written first.
        self.edges += edges[:1] if child == parent else edges

    def add_reference(self, rng, child, columns, parent, is_unique):
        self.columns[child] += columns
        self.keys[child] += [columns] * is_unique
        numbers = rng.sample(range(9), 9) if is_unique else rng.choices(range(9), k=9)
        for row, number in zip(self.rows[child], numbers):
            values = self.key_values(parent, number) if rng.random() < 0.9 else [None, None]
            row.update(zip(columns, values))

    def stored_table(self, table):
        return ".".join(map(quote, self.stored_tables[table]))

    def definitions(self):
        lines = []
        for table in self.tables:
            is_renamed = self.stored_tables[table] != [table]
            lines.append(f"table {table}" + f" from {self.stored_table(table)}" * is_renamed)
            lines += [f"  key {', '.join(key)}" for key in self.keys[table]]
            for column, stored in self.stored_columns[table].items():
                renaming = f" from {quote(stored)}" * (stored != column)
                lines.append(f"  column {column} {TYPES.get(column, 'number')}{renaming}")
        for link in self.links:
            ends = [f"{end.count} {end.table}({', '.join(end.columns)})" for end in link.ends]
            lines.append(f"link {link.name}: {' to '.join(ends)}")
        return lines

    def database(self):
        database = sqlite3.connect(":memory:")
        database.execute("ATTACH ':memory:' AS crm")
        for table in self.tables:
            # SQLite converts values to a column's type, if it has one, before comparing them.
            columns = [
                f"{quote(stored)} {TYPES.get(column, 'integer') * self.is_typed}"
                + f" COLLATE {self.collations.get(column, 'BINARY')}"
                for column, stored in self.stored_columns[table].items()
            ]
            columns += [f"{quote(name)} DEFAULT 5" for name in UNDESCRIBED]
            database.execute(f"CREATE TABLE {self.stored_table(table)} ({', '.join(columns)})")
            self.insert(database, table, self.rows[table])
        return database

    def insert(self, database, table, rows):
        columns = self.columns[table]
        stored = ", ".join(quote(self.stored_columns[table][column]) for column in columns)
        database.executemany(
            f"INSERT INTO {self.stored_table(table)} ({stored}) VALUES ({', '.join('?' * len(columns))})",
            [[row[column] for column in columns] for row in rows],
        )

    def all_paths(self, start, end, edges=None, visited=()):
        if start == end:
            return [[]]
        visited += (start,)
        return [
            [edge] + rest
            for edge in (self.edges if edges is None else edges)
            if edge.start == start and edge.end not in visited
            for rest in self.all_paths(edge.end, end, edges, visited)
        ]

    def rivals(self, path):
        """Lists the other paths between its ends that are no longer, following links either way."""
        if not path:
            return []
        edges = [
            Edge(link.name, start.table, end.table, start.columns, end.columns)
            for link in self.links
            for start, end in (link.ends, link.ends[::-1])
        ]
        others = self.all_paths(path[0].start, path[-1].end, edges)
        return [other for other in others if other != path and len(other) <= len(path)]

    def has_two_readings(self, table, path):
        """Whether the table is on the path, and can also reach its start by other links."""
        others = [edge for edge in self.edges if all(edge.link != used.link for used in path)]
        return any(edge.end == table for edge in path) and self.all_paths(table, path[0].start, others)

    def path(self, table, field):
        found = unnamed = self.all_paths(table, field.table)
        if field.via:
            starting = [path for path in field.via if (path[0].start if path else field.table) == table]
            passing = [
                path[[edge.end for edge in path].index(table) + 1 :]
                for path in field.via
                if any(edge.end == table for edge in path)
            ]
            joining = [(way, p) for p in field.via if p for way in self.all_paths(table, p[0].start)]
            found = starting or passing or [way + path for way, path in joining]
            if not starting and any(self.has_two_readings(table, path) for path in field.via):
                raise Refused("two readings")
            unnamed = [[]] if starting or passing else [way for way, _ in joining]
        if not found:
            raise Refused("no path")
        if any(path != found[0] for path in found):
            raise Refused("several paths")
        visits = [table] + [edge.end for edge in found[0]]
        for at, visited in enumerate(visits):
            is_named = any(path[at - len(found[0]) :] == found[0][at:] for path in field.via)
            if visited in visits[at + 1 :] and not is_named:
                raise Refused("a loop that wasn't named")
        if self.rivals(min(unnamed, key=len)):
            raise Refused("a rival path")
        return found[0]

    def value(self, path, row, field):
        for edge in path:
            wanted = [row[column] for column in edge.start_columns]
            matches = [r for r in self.rows[edge.end] if [r[c] for c in edge.end_columns] == wanted]
            if None in wanted or not matches:
                return None
            (row,) = matches
        value = row[field.column]
        return PERIODS[field.period](value) if field.period and value else value

    def passing(self, table, rows, conditions):
        for condition in conditions:
            path = self.path(table, condition.field)
            rows = [row for row in rows if condition.accepts(self.value(path, row, condition.field))]
        return rows


def random_field(rng, world, near):
    """Mostly chooses a table that `near` leads to, and sometimes names ways to it."""
    reached = [table for table in world.tables if world.all_paths(near, table)]
    table = rng.choice(reached if rng.random() < 0.9 else world.tables)
    via = []
    for _ in range(rng.choice([0, 0, 0, 1, 1, 2])):
        path = []
        for _ in range(rng.randint(1, 2)):
            edges = [e for e in world.edges if e.end == (path[0].start if path else table)]
            path = rng.sample(edges, min(1, len(edges))) + path
        via += [path] if path else []
    if rng.random() < (0.2 if via else 0.03):
        via.insert(rng.randint(0, len(via)), [])  # This is `itself`.
    column = rng.choice(list(VALUES))
    is_time = column in ("held", "due")
    return Field(table, column, rng.choice([None, *PERIODS]) if is_time else None, via)


def bare(period):
    return Field(None, None, period, [])


def write_field(field, middle):
    if not field.table:
        return f"{field.period} {middle}"
    column = f"{field.table}.{field.column}"
    text = f"{field.period}({column}) {middle}" if field.period else f"{column} {middle}"
    paths = ", ".join(".".join(edge.link for edge in path) or "itself" for path in field.via)
    return f"{text} via {paths}" if paths else text


def random_conditions(rng, world, near):
    return [random_condition(rng, world, near) for _ in range(rng.choice([0, 0, 0, 1, 1, 2]))]


def random_condition(rng, world, near):
    field = random_field(rng, world, near)
    if field.column == "held" and not field.period:
        field = field._replace(period="day")  # A timestamp is compared by its period.
    return random_test(rng, field)


def random_test(rng, field):
    a, b = rng.sample(VALUES[field.column or rng.choice(["held", "due"])][1:], 2)
    if field.period:
        a, b = map(PERIODS[field.period], (a, b))
    first, second = (f'"{v}"' if isinstance(v, str) else str(v).lower() for v in (a, b))
    symbol = rng.choice(list(COMPARISONS))
    comparison = (f"{symbol} {first}", lambda v: v is not None and COMPARISONS[symbol](v, a))
    test, accepts = rng.choice([comparison] * 3 + [
        (f"in ({first}, {second})", lambda v: v in (a, b)),
        (f"not in ({first}, {second})", lambda v: v not in (a, b, None)),
        ("is null", lambda v: v is None),
        ("is not null", lambda v: v is not None),
    ])
    return Condition(field, test, accepts)


def write_conditions(conditions):
    return [f"  where {write_field(c.field, c.test)}" for c in conditions]


def random_arithmetic(rng, names, symbols, depth=2):
    """Writes a calculation that uses at least one of the names."""
    if depth == 0:
        return rng.choice(["", "", "", "-"]) + rng.choice(names)
    operands = [random_arithmetic(rng, names, symbols, rng.randrange(depth)) for _ in range(2)]
    if rng.random() < 0.3:
        operands[rng.randrange(2)] = rng.choice(["0", "1", "2", "100", "0.5", "2.25"])
    operands = [f"({operand})" if rng.random() < 0.4 else operand for operand in operands]
    return f" {rng.choice(symbols)} ".join(operands)


def calculate(text, value_of):
    """Works out a calculation exactly. It's read by Python, whose precedence is the usual one."""

    def visit(node):
        if isinstance(node, ast.Constant):
            return Fraction(node.value)
        if isinstance(node, ast.UnaryOp):
            return visit(ast.BinOp(ast.Constant(0), ast.Sub(), node.operand))
        if not isinstance(node, ast.BinOp):
            return value_of(ast.unparse(node))
        left, right = visit(node.left), visit(node.right)
        if left is None or right is None or (isinstance(node.op, ast.Div) and right == 0):
            return None
        return ARITHMETIC[type(node.op)](Fraction(left), Fraction(right))

    return visit(parse(text))


@functools.cache
def parse(text):
    return ast.parse(text, mode="eval").body


def random_total(rng, world):
    table = rng.choice(world.tables)
    function = rng.choice(["sum", "sum", "count", "count_distinct", "average", "min", "max"])
    amounts = [f"{table}.n", random_arithmetic(rng, [f"{table}.n", f"{table}.id"], "+-*")]
    if function not in ("sum", "average"):
        amounts += [f"{table}.{column}" for column in rng.sample(list(TYPES), 2)]
    amounts += [table] * (function == "count")
    date = random_field(rng, world, table)._replace(column=rng.choice(["held", "due"]), period=None)
    conditions = random_conditions(rng, world, table)
    return Total(table, function, rng.choice(amounts), conditions, date if rng.random() < 0.9 else None)


def write_total(name, total):
    dated = [f"  dated {write_field(total.date, '')}"] if total.date else []
    return [f"metric {name} = {total.function}({total.amount})"] + write_conditions(total.conditions) + dated


def value_type(metric):
    if isinstance(metric, Earlier):
        return "number"
    if isinstance(metric, Formula):
        return value_type(metric.operands[metric.text]) if metric.text in metric.operands else "number"
    is_extreme = metric.function in ("min", "max")
    return TYPES.get(metric.amount.split(".")[-1], "number") if is_extreme else "number"


def random_metrics(rng, world):
    """Returns the metrics by name, their definitions, and some definitions that have to be refused."""
    metrics, definitions, refused = {}, [], []
    while len(metrics) < 7:
        name, total = f"m{len(metrics)}", random_total(rng, world)
        try:
            [world.path(total.table, condition.field) for condition in total.conditions]
            if total.date:
                world.path(total.table, total.date)
        except Refused:
            refused.append(write_total(f"refused{len(refused)}", total))
            continue
        definitions.append(write_total(name, total))
        metrics[name] = total
    while len(metrics) < 11:
        numbers = [name for name in metrics if value_type(metrics[name]) == "number"]
        if rng.random() < 0.1 or not numbers:
            text = rng.choice(list(metrics))
        else:
            operands = rng.sample(numbers, min(2, len(numbers)))
            text = random_arithmetic(rng, operands, rng.choice(["+-", "+-*//", "+-*//"]))
        definitions.append([f"metric m{len(metrics)} = {text}"])
        metrics[f"m{len(metrics)}"] = Formula(text, {n: metrics[n] for n in re.findall(r"m\d+", text)})
    rng.shuffle(definitions)
    return metrics, sum(definitions, []), refused


def can_look_back(kind, metric):
    if kind == "running" and any(total.function == "count_distinct" for total in totals(metric)):
        return False
    is_dated = all(total.date for total in totals(metric))
    return is_dated and value_type(metric) == "number" and not look_backs(metric)


def add_look_backs(rng, metrics):
    """Adds formulas that look back. Returns their definitions, and some that have to be refused."""
    definitions, refused = [], []
    for _ in range(12):
        operands = {}
        for used in rng.sample(list(metrics), rng.choice([1, 1, 2])):
            kind = rng.choice(LOOK_BACKS)
            if operands and value_type(metrics[used]) == "number" and rng.random() < 0.5:
                operands[used] = metrics[used]
            else:
                operands[f"{kind}({used})"] = Earlier(kind, metrics[used])
        text = random_arithmetic(rng, list(operands), "+-*/", rng.randrange(3))
        written = {name: operands[name] for name in re.findall(r"\w+\(m\d+\)|m\d+", text)}
        formula = Formula(text, written)
        has_dates = not look_backs(formula) or all(total.date for total in totals(formula))
        if has_dates and all(can_look_back(*used) for used in written.values() if isinstance(used, Earlier)):
            definitions.append(f"metric m{len(metrics)} = {text}")
            metrics[f"m{len(metrics)}"] = formula
        else:
            refused.append([f"metric refused_look{len(refused)} = {text}"])
    return definitions, refused


def totals(metric):
    if isinstance(metric, Total):
        return [metric]
    if isinstance(metric, Earlier):
        return totals(metric.metric)
    return [total for operand in metric.operands.values() for total in totals(operand)]


def look_backs(metric):
    if isinstance(metric, Formula):
        return [found for operand in metric.operands.values() for found in look_backs(operand)]
    return [metric] if isinstance(metric, Earlier) else []


def first_day(period):
    year, _, rest = period.partition("-")
    if rest.startswith("Q"):
        return datetime.date(int(year), 3 * int(rest[1]) - 2, 1)
    return datetime.date.fromisoformat((period + "-01-01")[:10])


@functools.cache
def is_looked_at(kind, length, then, now):
    """Whether looking back from the period `now` takes in the period `then`."""
    start = first_day(now)
    if kind == "running":
        return first_day(then) <= start
    day = start - datetime.timedelta(days=1) if kind == "previous" else start.replace(year=start.year - 1)
    return then == PERIODS[length](day.isoformat())


@functools.cache
def calendar(length):
    """Lists the periods of the data, and of the year after it."""
    days = (datetime.date(2025, 1, 1) + datetime.timedelta(days=n) for n in range(4 * 366))
    return {PERIODS[length](day.isoformat()) for day in days}


def in_period(group, at, period):
    return group[:at] + (period,) + group[at + 1 :]


def sources(metric):
    return [total.table for total in totals(metric)]


def evaluate(world, metric, groups, grouped, timeline):
    """Works out a metric on the rows of these groups. `grouped` has each total's rows, by group."""
    if isinstance(metric, Formula):
        return calculate(
            metric.text, lambda name: evaluate(world, metric.operands[name], groups, grouped, timeline)
        )
    if isinstance(metric, Earlier):
        (group,), (at, length, _) = groups, timeline
        if group[at] is None:
            return None
        dated = {found[at] for total in totals(metric) for found in grouped[id(total)]} - {None}
        periods = [then for then in dated if is_looked_at(metric.kind, length, then, group[at])]
        return evaluate(world, metric.metric, [in_period(group, at, p) for p in periods], grouped, None)
    rows = [row for group in groups for row in grouped[id(metric)].get(group, [])]
    rows = world.passing(metric.table, rows, metric.conditions)
    if metric.amount == metric.table:
        return len(rows)
    amounts = [calculate(metric.amount, lambda name: row[name.split(".")[1]]) for row in rows]
    values = [amount for amount in amounts if amount is not None]
    result = AGGREGATES[metric.function](values)

    # Only a Fraction is allowed a rounding error, and a total has none unless it divides.
    return float(result) if isinstance(result, Fraction) and metric.function != "average" else result


def own_field(total, field):
    """A bare period means the total's own date."""
    if field.table:
        return field
    if not total.date:
        raise Refused("a total has no date")
    return total.date._replace(period=field.period)


def timeline_of(report):
    """Returns None for a report that doesn't look back."""
    found = [earlier for metric in report.shown for earlier in look_backs(metric)]
    if not found:
        return None
    at = next((at for at, field in enumerate(report.fields) if not field.table), None)
    if at is None:
        raise Refused("looking back with no bare breakdown")
    period, conditions = report.fields[at].period, [c for c in report.conditions if not c.field.table]
    if any(list(PERIODS).index(c.field.period) > list(PERIODS).index(period) for c in conditions):
        raise Refused("looking back with a shorter filter")
    if period == "day" and any(earlier.kind != "running" for earlier in found):
        raise Refused("looking back by day")
    dates = {total.date[:2] for earlier in found for total in totals(earlier)}
    if any(field[:2] in dates for field in report.fields + [c.field for c in report.conditions]):
        raise Refused("looking back with the date's column")
    return Timeline(at, period, conditions)


def expected_rows(world, report):
    if report.has_total and not report.fields:
        raise Refused("a total with no breakdown")
    if sum(not field.table for field in report.fields) > 1:
        raise Refused("two bare breakdowns")
    timeline = timeline_of(report)
    for_rows = [c for c in report.conditions if c.field.table or not timeline]

    def plan_of(total):
        conditions = [c._replace(field=own_field(total, c.field)) for c in for_rows]
        return [own_field(total, field) for field in report.fields], conditions

    return tabulate(world, report.shown, plan_of, timeline, report.has_total)


def group_rows(world, table, fields, conditions):
    paths = [world.path(table, field) for field in fields]
    groups = {} if fields else {(): []}
    for row in world.passing(table, world.rows[table], conditions):
        group = tuple(world.value(path, row, field) for path, field in zip(paths, fields))
        groups.setdefault(group, []).append(row)
    return groups


def is_allowed(period, conditions):
    start = period and first_day(period).isoformat()
    return all(c.accepts(start and PERIODS[c.field.period](start)) for c in conditions)


def list_periods(groups, shown, grouped, timeline):
    """Adds the groups that looking back lists, and keeps those that the bare conditions allow."""
    at, length, conditions = timeline

    def later_groups(kinds, periods):
        return {
            in_period(group, at, now)
            for metric in shown for earlier in look_backs(metric) if earlier.kind in kinds
            for total in totals(earlier) for group in grouped[id(total)] if group[at]
            for now in periods if is_looked_at(earlier.kind, length, group[at], now)
        }

    groups = groups | later_groups(["previous", "year_before"], calendar(length))
    groups = {group for group in groups if is_allowed(group[at], conditions)}
    return groups | later_groups(["running"], {group[at] for group in groups} - {None})


def evaluate_overall(world, metric, listed, grouped, timeline):
    """Works out a metric for the total row, on the rows of all the groups that are listed."""
    if isinstance(metric, Formula):
        return calculate(
            metric.text, lambda name: evaluate_overall(world, metric.operands[name], listed, grouped, timeline)
        )
    if isinstance(metric, Total):
        return evaluate(world, metric, listed, grouped, None)
    at, length, conditions = timeline
    allowed = [now for now in calendar(length) if is_allowed(now, conditions)]
    looked_at = {
        group for total in totals(metric) for group in grouped[id(total)]
        if group[at] and any(is_looked_at(metric.kind, length, group[at], now) for now in allowed)
    }
    return evaluate(world, metric.metric, looked_at, grouped, None)


def tabulate(world, shown, plan_of, timeline=None, has_total=False):
    """`plan_of` gives the breakdowns and the conditions for a total's rows."""
    used = [total for metric in shown for total in totals(metric)]
    grouped = {id(total): group_rows(world, total.table, *plan_of(total)) for total in used}
    groups = {group for found in grouped.values() for group in found}
    if timeline:
        groups = list_periods(groups, shown, grouped, timeline)
    rows = [
        list(group) + [evaluate(world, metric, [group], grouped, timeline) for metric in shown]
        for group in sorted(groups, key=lambda group: [(v is None, v) for v in group])
    ]
    if not has_total:
        return rows
    blanks = [None for _ in plan_of(used[0])[0]]
    overall = [evaluate_overall(world, metric, groups, grouped, timeline) for metric in shown]
    return [row + [0] for row in rows] + [blanks + overall + [1]]


def random_report(rng, world, metrics, name, has_bare_periods=False):
    names = rng.sample(list(metrics), rng.randint(1, 3))
    near = sources(metrics[names[0]])[0]
    counts = [0, 0, 1, 1, 2] if has_bare_periods else [0, 1, 1, 1, 2]
    fields = [random_field(rng, world, near) for _ in range(rng.choice(counts))]
    conditions = random_conditions(rng, world, near)
    if has_bare_periods:
        for _ in range(rng.choices([0, 1, 2], [10, 87, 3])[0]):
            fields.insert(rng.randint(0, len(fields)), bare(rng.choice(list(PERIODS))))
        for period in rng.choices(list(PERIODS), [4, 3, 2, 2], k=rng.choice([0, 0, 1, 1, 2])):
            conditions.insert(rng.randint(0, len(conditions)), random_test(rng, bare(period)))
    lines = [f"report {name}", f"  show {', '.join(names)}"]
    lines += [f"  by {write_field(f, f'as {alias}')}" for f, alias in zip(fields, ["n", "id", "due", "held"])]
    return Report([metrics[n] for n in names], fields, conditions), lines + write_conditions(conditions)
