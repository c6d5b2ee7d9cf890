#!/usr/bin/env python3
"""Checks that replies stay quick when Postgres's statistics say little or nothing of a family.

A statement takes no time in a Stet test, so only the built server can show a bad plan.
"""
from concurrent.futures import ThreadPoolExecutor

from importing import add_descent, add_dogs, add_parents, load, run_sql
from serving import ANN, GENELAB, get_quickly, server


def add_litter():
    """Dogs 1 and 2, and their 28 puppies."""
    return add_dogs(1, 30) + add_parents(3, 30, male=1)


def add_breed(first, last):
    return add_dogs(first, last) + add_descent(first, last)


def add_stud(first, last):
    """`first` is the sire of all the rest."""
    return add_dogs(first, last) + f"""
        insert into record (dog_id, author_id, kind, parent_id)
          select n, {ANN}, 'sire', {first} from generate_series({first + 1}, {last}) n;"""


def start_with(statements):
    """Leaves only these rows, with statistics on them."""
    load("truncate record, dog;" + statements + "analyze record, dog")


def expect_undetermined(dogs):
    with ThreadPoolExecutor(len(dogs)) as crowd:
        for report in crowd.map(lambda dog: get_quickly(f"/dogs/{dog}/traits"), dogs):
            assert [each["verdict"] for each in report["traits"]] == ["undetermined"]


def check_a_young_registry():
    start_with(add_litter())
    load(add_breed(31, 50_030))
    expect_undetermined([50_030, 50_029, 50_028, 50_027, 3])


def check_a_lone_stud():
    start_with(add_stud(1, 20_001))
    expect_undetermined([20_001])


def add_tests(dogs, count):
    return f"""
        insert into record (dog_id, author_id, kind, trait_id, result)
          select n, {GENELAB}, 'test', 1, 'carrier' from generate_series(1, {dogs}) n, generate_series(1, {count});"""


# Each misleads Postgres in its own way about how many records match a dog, a parent or neither.
BEGINNINGS = {
    "one litter": add_litter(),
    "one stud": add_stud(1, 30),
    "no parents": add_dogs(1, 30) + add_tests(30, 10),
    "one tested dog": add_dogs(1, 30) + add_tests(1, 300),
    "nothing standing": add_litter() + add_tests(30, 10) + "update record set withdrawn_at = now();",
}


def ask_everything(sire, dam, accounts):
    """Calls each route that reads a family."""
    for path in [f"/dogs/{dam}/traits?", f"/matings?sire_id={sire}&dam_id={dam}&"]:
        for query in ["", "trait_id=1"]:
            assert len(get_quickly(path + query)["traits"]) == 1
    assert get_quickly(f"/dogs/{dam}/contradictions")["items"] == []
    for token in accounts:
        assert get_quickly("/contradictions", token)["items"] == []


def check_an_import(accounts):
    """The server is used first, since Postgres may keep a statement's plan after five calls."""
    for _ in range(6):
        ask_everything(1, 2, accounts)
    last = 16_030
    load(add_breed(31, last) + add_tests(last, 2))
    ask_everything(last - 1, last, accounts)


with server() as accounts:
    run_sql("""
        alter table record set (autovacuum_enabled = false);
        alter table dog set (autovacuum_enabled = false);
        insert into trait (name, is_visible) values ('PRA', false)""")

    print("with no statistics at all")
    load(add_litter())
    check_an_import(accounts)
    for name, statements in BEGINNINGS.items():
        print("with statistics on", name)
        start_with(statements)
        check_an_import(accounts)

    check_a_young_registry()
    check_a_lone_stud()
