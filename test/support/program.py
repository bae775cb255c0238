"""Runs the built program, and reads what it wrote in the folder `out`."""
import os
import re
import subprocess


def save(name, lines):
    with open(name, "w") as file:
        file.write("\n".join(lines) + "\n")


def run(*arguments):
    return subprocess.run([os.environ["PROGRAM"], *arguments], capture_output=True, text=True)


def build(*files):
    built = run("build", *files, "--out", "out")
    assert built.returncode == 0, built.stderr


def read_query(report):
    with open(f"out/{report}.sql") as file:
        return file.read()


def run_query(database, report):
    """Returns the names of the report's columns, and its rows."""
    cursor = database.execute(read_query(report))
    return [column[0] for column in cursor.description], cursor.fetchall()


def rows_of(database, report):
    return run_query(database, report)[1]


def read_sections():
    """Returns the dictionary's text below each heading, such as "Metric m0"."""
    with open("out/dictionary.md") as file:
        parts = re.split(r"^#+ (.*)\n", file.read(), flags=re.M)
    return {heading.replace("\\", ""): text for heading, text in zip(parts[1::2], parts[2::2])}
