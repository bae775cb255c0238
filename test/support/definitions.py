"""What the random tests know of a definition, and how each kind is written for the program."""
from collections import namedtuple

TYPES = {"label": "text", "held": "timestamp", "due": "date", "flag": "boolean"}
LOOK_BACKS = ["previous", "year_before", "running"]

Edge = namedtuple("Edge", "link start end start_columns end_columns")
Link = namedtuple("Link", "name ends")
End = namedtuple("End", "count table columns")
Field = namedtuple("Field", "table column period via")  # A bare period has no table or column.
Condition = namedtuple("Condition", "field test accepts")
Total = namedtuple("Total", "table function amount conditions date", defaults=[None])
Formula = namedtuple("Formula", "text operands")
Earlier = namedtuple("Earlier", "kind metric")
Report = namedtuple("Report", "shown fields conditions has_total", defaults=[False])


def totals(metric):
    if isinstance(metric, Total):
        return [metric]
    if isinstance(metric, Earlier):
        return totals(metric.metric)
    return [total for operand in metric.operands.values() for total in totals(operand)]


def look_backs(metric):
    if isinstance(metric, Formula):
        return [found for operand in metric.operands.values() for found in look_backs(operand)]
    return [metric] if isinstance(metric, Earlier) else []


def sources(metric):
    return [total.table for total in totals(metric)]


def value_type(metric):
    if isinstance(metric, Earlier):
        return "number"
    if isinstance(metric, Formula):
        return value_type(metric.operands[metric.text]) if metric.text in metric.operands else "number"
    is_extreme = metric.function in ("min", "max")
    return TYPES.get(metric.amount.split(".")[-1], "number") if is_extreme else "number"


def bare(period):
    return Field(None, None, period, [])


def quote(name):
    return '"' + name.replace('"', '""') + '"'


def write_schema(world):
    lines = []
    for table in world.tables:
        is_renamed = world.stored_tables[table] != [table]
        lines.append(f"table {table}" + f" from {world.stored_table(table)}" * is_renamed)
        lines += [f"  key {', '.join(key)}" for key in world.keys[table]]
        for column, stored in world.stored_columns[table].items():
            renaming = f" from {quote(stored)}" * (stored != column)
            lines.append(f"  column {column} {TYPES.get(column, 'number')}{renaming}")
    for link in world.links:
        ends = [f"{end.count} {end.table}({', '.join(end.columns)})" for end in link.ends]
        lines.append(f"link {link.name}: {' to '.join(ends)}")
    return lines


def write_field(field, middle):
    if not field.table:
        return f"{field.period} {middle}"
    column = f"{field.table}.{field.column}"
    text = f"{field.period}({column}) {middle}" if field.period else f"{column} {middle}"
    paths = ", ".join(".".join(edge.link for edge in path) or "itself" for path in field.via)
    return f"{text} via {paths}" if paths else text


def write_conditions(conditions):
    return [f"  where {write_field(c.field, c.test)}" for c in conditions]


def write_total(name, total):
    dated = [f"  dated {write_field(total.date, '')}"] if total.date else []
    return [f"metric {name} = {total.function}({total.amount})"] + write_conditions(total.conditions) + dated
