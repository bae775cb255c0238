"""Random schemas and their data, which can be loaded into SQLite."""
import sqlite3

from support.definitions import TYPES, Edge, End, Link, quote

# Some of these are SQL keywords, or names that the queries use for themselves.
TABLES = ["order", "group", "totals", "stacked", "order_2", "totals_of_order"]
VALUES = {
    "n": [None, -3, 0, 1, 2, 7],
    "label": [None, "", "a", "it's"],
    "held": [
        None, "2026-01-01 00:00:00", "2026-09-30 23:59:59", "2026-10-01 00:00:00",
        "2026-12-31 23:00:00", "2027-01-01 00:00:00", "2027-01-31 09:30:00",
    ],
    "due": [None, "2025-12-31", "2026-12-31", "2027-01-01", "2027-01-31", "2027-02-01", "2027-04-01"],
    "flag": [None, True, False],
}

# Every table also has these columns, which no definition mentions and which mustn't change a result.
# They're the words that a query leaves unquoted, and names that it gives to its own columns.
UNDESCRIBED = """true false null nulls last is not in and case when then else end distinct sum count
    min max coalesce nullif substr cast varchar integer stacked rowid m0 m1 m7 m8""".split()


def stored_names(rng, names):
    """Gives names for the database. Shuffled ones make a query that mixes them up run, but wrongly."""
    spell = rng.choice([None, str, str.title, lambda name: f'the "{name}"'])
    return dict(zip(names, map(spell, rng.sample(names, len(names))) if spell else names))


class World:
    """Tables, their rows and links, with NULLs, missing parents, cycles and two-column keys.

    `values` has what each column may hold, beginning with NULL. `collations` is for the database.
    """

    def __init__(self, rng, values=VALUES, collations=None):
        self.values, self.collations = values, collations or {}
        self.tables = rng.sample(TABLES, rng.randint(2, 5))
        self.keys = {table: [rng.choice([["id"], ["id", "part"]])] for table in self.tables}
        self.rows = {table: self.random_rows(rng, table) for table in self.tables}
        self.columns = {table: self.keys[table][0] + list(values) for table in self.tables}
        self.edges, self.links = [], []
        for number in range(rng.randint(2, 7)):
            self.add_link(rng, f"link{number}")
        self.stored_tables = {
            table: rng.choice([[], [], ["crm"]]) + [name]
            for table, name in stored_names(rng, TABLES).items()
        }
        self.stored_columns = {table: stored_names(rng, self.columns[table]) for table in self.tables}
        self.is_typed = rng.random() < 0.5

    def key_values(self, table, number):
        return [number] if len(self.keys[table][0]) == 1 else list(divmod(number, 2))

    def random_rows(self, rng, table):
        return [
            dict(zip(self.keys[table][0], self.key_values(table, number)))
            | {column: rng.choice(values) for column, values in self.values.items()}
            for number in rng.sample(range(9), rng.choice([0, 5, 8, 8, 8]))
        ]

    def add_link(self, rng, name):
        child, parent = rng.choice(self.tables), rng.choice(self.tables)
        key = self.keys[parent][0]
        is_one_to_one = rng.random() < (0.5 if child == parent else 0.25)
        if is_one_to_one and child != parent and self.keys[child][0] == key:
            columns = key
        else:
            columns = [f"{name}_{column}" for column in key]
            self.add_reference(rng, child, columns, parent, is_one_to_one)

        # The ends may come in either order, and so may the pairs of columns.
        order = rng.choice([1, -1])
        ends = [End("one", parent, key[::order])]
        ends.insert(rng.randrange(2), End("one" if is_one_to_one else "many", child, columns[::order]))
        self.links.append(Link(name, ends))
        edges = [
            Edge(name, start.table, end.table, start.columns, end.columns)
            for end, start in (ends, ends[::-1])
            if end.count == "one"
        ]

        # Within one table, a one-to-one link is followed toward the end that's written first.
        self.edges += edges[:1] if child == parent else edges

    def add_reference(self, rng, child, columns, parent, is_unique):
        self.columns[child] += columns
        self.keys[child] += [columns] * is_unique
        numbers = rng.sample(range(9), 9) if is_unique else rng.choices(range(9), k=9)
        for row, number in zip(self.rows[child], numbers):
            values = self.key_values(parent, number) if rng.random() < 0.9 else [None, None]
            row.update(zip(columns, values))

    def stored_table(self, table):
        return ".".join(map(quote, self.stored_tables[table]))

    def database(self):
        database = sqlite3.connect(":memory:")
        database.execute("ATTACH ':memory:' AS crm")
        for table in self.tables:
            # SQLite converts values to a column's type, if it has one, before comparing them.
            columns = [
                f"{quote(stored)} {TYPES.get(column, 'integer') * self.is_typed}"
                + f" COLLATE {self.collations.get(column, 'BINARY')}"
                for column, stored in self.stored_columns[table].items()
            ]
            columns += [f"{quote(name)} DEFAULT 5" for name in UNDESCRIBED]
            database.execute(f"CREATE TABLE {self.stored_table(table)} ({', '.join(columns)})")
            self.insert(database, table, self.rows[table])
        return database

    def insert(self, database, table, rows):
        columns = self.columns[table]
        stored = ", ".join(quote(self.stored_columns[table][column]) for column in columns)
        database.executemany(
            f"INSERT INTO {self.stored_table(table)} ({stored}) VALUES ({', '.join('?' * len(columns))})",
            [[row[column] for column in columns] for row in rows],
        )
