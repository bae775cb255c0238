"""Draws random metrics and reports for a World."""
import re

from support.definitions import (
    LOOK_BACKS, TYPES, Condition, Earlier, Field, Formula, Report, Total, bare, look_backs, sources,
    totals, value_type, write_conditions, write_field, write_total,
)
from support.model import COMPARISONS, PERIODS, Refused, all_paths, can_look_back, chosen_path


def random_field(rng, world, near):
    """Mostly chooses a table that `near` leads to, and sometimes names ways to it."""
    reached = [table for table in world.tables if all_paths(world.edges, near, table)]
    table = rng.choice(reached if rng.random() < 0.9 else world.tables)
    via = []
    for _ in range(rng.choice([0, 0, 0, 1, 1, 2])):
        path = []
        for _ in range(rng.randint(1, 2)):
            edges = [e for e in world.edges if e.end == (path[0].start if path else table)]
            path = rng.sample(edges, min(1, len(edges))) + path
        via += [path] if path else []
    if rng.random() < (0.2 if via else 0.03):
        via.insert(rng.randint(0, len(via)), [])  # This is `itself`.
    column = rng.choice(list(world.values))
    is_time = column in ("held", "due")
    return Field(table, column, rng.choice([None, *PERIODS]) if is_time else None, via)


def random_conditions(rng, world, near):
    return [random_condition(rng, world, near) for _ in range(rng.choice([0, 0, 0, 1, 1, 2]))]


def random_condition(rng, world, near):
    field = random_field(rng, world, near)
    if field.column == "held" and not field.period:
        field = field._replace(period="day")  # A timestamp is compared by its period.
    return random_test(rng, world, field)


def random_test(rng, world, field):
    a, b = rng.sample(world.values[field.column or rng.choice(["held", "due"])][1:], 2)
    if field.period:
        a, b = map(PERIODS[field.period], (a, b))
    first, second = (f'"{v}"' if isinstance(v, str) else str(v).lower() for v in (a, b))
    symbol = rng.choice(list(COMPARISONS))
    comparison = (f"{symbol} {first}", lambda v: v is not None and COMPARISONS[symbol](v, a))
    test, accepts = rng.choice([comparison] * 3 + [
        (f"in ({first}, {second})", lambda v: v in (a, b)),
        (f"not in ({first}, {second})", lambda v: v not in (a, b, None)),
        ("is null", lambda v: v is None),
        ("is not null", lambda v: v is not None),
    ])
    return Condition(field, test, accepts)


def random_arithmetic(rng, names, symbols, depth=2):
    """Writes a calculation that uses at least one of the names."""
    if depth == 0:
        return rng.choice(["", "", "", "-"]) + rng.choice(names)
    operands = [random_arithmetic(rng, names, symbols, rng.randrange(depth)) for _ in range(2)]
    if rng.random() < 0.3:
        operands[rng.randrange(2)] = rng.choice(["0", "1", "2", "100", "0.5", "2.25"])
    operands = [f"({operand})" if rng.random() < 0.4 else operand for operand in operands]
    return f" {rng.choice(symbols)} ".join(operands)


def random_total(rng, world):
    table = rng.choice(world.tables)
    function = rng.choice(["sum", "sum", "count", "count_distinct", "average", "min", "max"])
    amounts = [f"{table}.n", random_arithmetic(rng, [f"{table}.n", f"{table}.id"], "+-*")]
    if function not in ("sum", "average"):
        amounts += [f"{table}.{column}" for column in rng.sample(list(TYPES), 2)]
    amounts += [table] * (function == "count")
    date = random_field(rng, world, table)._replace(column=rng.choice(["held", "due"]), period=None)
    conditions = random_conditions(rng, world, table)
    return Total(table, function, rng.choice(amounts), conditions, date if rng.random() < 0.9 else None)


def random_metrics(rng, world):
    """Returns the metrics by name, their definitions, and some definitions that have to be refused."""
    metrics, definitions, refused = {}, [], []
    while len(metrics) < 7:
        name, total = f"m{len(metrics)}", random_total(rng, world)
        try:
            [chosen_path(world, total.table, condition.field) for condition in total.conditions]
            if total.date:
                chosen_path(world, total.table, total.date)
        except Refused:
            refused.append(write_total(f"refused{len(refused)}", total))
            continue
        definitions.append(write_total(name, total))
        metrics[name] = total
    while len(metrics) < 11:
        numbers = [name for name in metrics if value_type(metrics[name]) == "number"]
        if rng.random() < 0.1 or not numbers:
            text = rng.choice(list(metrics))
        else:
            operands = rng.sample(numbers, min(2, len(numbers)))
            text = random_arithmetic(rng, operands, rng.choice(["+-", "+-*//", "+-*//"]))
        definitions.append([f"metric m{len(metrics)} = {text}"])
        metrics[f"m{len(metrics)}"] = Formula(text, {n: metrics[n] for n in re.findall(r"m\d+", text)})
    rng.shuffle(definitions)
    return metrics, sum(definitions, []), refused


def add_look_backs(rng, metrics):
    """Adds formulas that look back. Returns their definitions, and some that have to be refused."""
    definitions, refused = [], []
    for _ in range(12):
        operands = {}
        for used in rng.sample(list(metrics), rng.choice([1, 1, 2])):
            kind = rng.choice(LOOK_BACKS)
            if operands and value_type(metrics[used]) == "number" and rng.random() < 0.5:
                operands[used] = metrics[used]
            else:
                operands[f"{kind}({used})"] = Earlier(kind, metrics[used])
        text = random_arithmetic(rng, list(operands), "+-*/", rng.randrange(3))
        written = {name: operands[name] for name in re.findall(r"\w+\(m\d+\)|m\d+", text)}
        formula = Formula(text, written)
        has_dates = not look_backs(formula) or all(total.date for total in totals(formula))
        if has_dates and all(can_look_back(*used) for used in written.values() if isinstance(used, Earlier)):
            definitions.append(f"metric m{len(metrics)} = {text}")
            metrics[f"m{len(metrics)}"] = formula
        else:
            refused.append([f"metric refused_look{len(refused)} = {text}"])
    return definitions, refused


def random_report(rng, world, metrics, name, has_bare_periods=False):
    names = rng.sample(list(metrics), rng.randint(1, 3))
    near = sources(metrics[names[0]])[0]
    counts = [0, 0, 1, 1, 2] if has_bare_periods else [0, 1, 1, 1, 2]
    fields = [random_field(rng, world, near) for _ in range(rng.choice(counts))]
    conditions = random_conditions(rng, world, near)
    if has_bare_periods:
        for _ in range(rng.choices([0, 1, 2], [10, 87, 3])[0]):
            fields.insert(rng.randint(0, len(fields)), bare(rng.choice(list(PERIODS))))
        for period in rng.choices(list(PERIODS), [4, 3, 2, 2], k=rng.choice([0, 0, 1, 1, 2])):
            conditions.insert(rng.randint(0, len(conditions)), random_test(rng, world, bare(period)))
    lines = [f"report {name}", f"  show {', '.join(names)}"]
    lines += [f"  by {write_field(f, f'as {alias}')}" for f, alias in zip(fields, ["n", "id", "due", "held"])]
    return Report([metrics[n] for n in names], fields, conditions), lines + write_conditions(conditions)
