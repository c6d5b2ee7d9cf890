"""Imports rows with psql, where there are too many to send one at a time.

The functions that begin with `add_` return statements, which `load` runs.
"""
import os
import subprocess

from serving import ANN

GENERATION = 2_000


def run_sql(statements):
    subprocess.run(["psql", "-q", "-o", os.devnull, "-v", "ON_ERROR_STOP=1", os.environ["DATABASE_URL"]],
                   input=statements, text=True, check=True)


def load(statements):
    """The database only takes a parent in a serializable transaction."""
    run_sql("set default_transaction_isolation = serializable;" + statements)


def add_dogs(first, last):
    """They're Ann's. The first is male, and then the sexes alternate. New ids go on from `last`."""
    return f"""
        insert into dog (id, breeder_id, name, sex)
          select n, {ANN}, 'dog ' || n, case (n - {first}) % 2 when 0 then 'male' else 'female' end
          from generate_series({first}, {last}) n;
        select setval('dog_id_seq', {last});"""


def add_parents(first, last, male):
    """Gives each dog `n` a sire and a dam. `male` is SQL that's run for each of the two, and a dam
    is the dog after the one that it picks."""
    return f"""
        insert into record (dog_id, author_id, kind, parent_id)
          select n, {ANN}, kind, {male} + side
          from generate_series({first}, {last}) n, (values ('sire', 0), ('dam', 1)) role (kind, side)
          order by n;"""


def add_descent(first, last):
    """Draws each dog's parents from the generation before. The first generation is given none."""
    male = f"{first} + ((n - {first}) / {GENERATION} - 1) * {GENERATION} + floor(random() * {GENERATION // 2}) * 2"
    return "select setseed(0.5);" + add_parents(first + GENERATION, last, male)
