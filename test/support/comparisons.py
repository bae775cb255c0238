"""Compares the built program's answers with those that a test expects.

The definitions that the reports share are in the file `shared`. Each report is in a file of its name.
"""
import re
from fractions import Fraction

from support.program import build, read_query, rows_of, run, save


def is_same(found, expected):
    if isinstance(expected, Fraction) and found is not None:
        return abs(found - expected) <= 1e-9 * max(1, abs(expected))
    return found == expected


def are_same_rows(found, expected):
    if [len(row) for row in found] != [len(row) for row in expected]:
        return False
    return all(all(map(is_same, *rows)) for rows in zip(found, expected))


def check_form(query):
    """Checks what SQLite's answers can't show, since it allows more than PostgreSQL does."""
    assert not re.search(r"(?<!IS )(?<!IS NOT )\bNULL\b", query), f"a NULL has no type in {query}"
    totaling, ending = query.split("\n)\nSELECT\n")
    assert "/" not in totaling and "GROUP BY" not in ending, f"a division isn't last in {query}"
    assert ending.count("/") == ending.count("/ NULLIF("), f"a divisor may be 0 in {query}"


def expect_refused(accepted, refused):
    """Checks files that have one definition each."""
    checked = run("check", "shared", *accepted, *refused)
    named = [line.split(":")[0] for line in checked.stderr.splitlines()]
    assert named == list(refused), (refused, checked.stderr)
    assert checked.returncode == (1 if refused else 0), checked


def compare_metrics(definitions, refused):
    save("shared", definitions)
    for number, lines in enumerate(refused):
        save(f"m{number}", lines)
    expect_refused([], [f"m{number}" for number in range(len(refused))])


def compare_reports(world, accepted, refused):
    """`accepted` has the rows that each of those reports should give."""
    expect_refused(accepted, refused)
    build("shared", *accepted)
    database = world.database()
    for name, expected in accepted.items():
        check_form(read_query(name))
        found = rows_of(database, name)
        assert are_same_rows(found, expected), (name, found, expected)
