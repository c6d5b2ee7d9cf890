#!/usr/bin/env python3
"""Checks an account's list of contradictions when its families are small, but together are more
than one request has the memory for."""
import random
from concurrent.futures import ThreadPoolExecutor

from importing import load
from serving import ANN, GENELAB, add_account, ok, server

BOB = 4
FAMILIES = 2_000
TRAITS = 200
DOGS = 5 * FAMILIES


def add_families():
    """Family f of Bob's has the sire 5f + 1, the dam 5f + 2 and three puppies. The sire and the
    first puppy carry two traits. Checking each of these records would take over a minute."""
    load(f"""
        alter table record set (autovacuum_enabled = false), disable trigger sound_record,
          drop constraint record_dog_id_fkey, drop constraint record_author_id_fkey, drop constraint record_trait_id_fkey;
        insert into trait (name, is_visible) select 'trait ' || n, false from generate_series(1, {TRAITS}) n;
        insert into dog (breeder_id, name, sex)
          select {BOB}, 'dog ' || n, case n % 5 when 2 then 'female' else 'male' end from generate_series(1, {DOGS}) n;
        insert into record (dog_id, author_id, kind, parent_id)
          select 5 * f + puppy, {BOB}, kind, 5 * f + side
          from generate_series(0, {FAMILIES - 1}) f, generate_series(3, 5) puppy, (values ('sire', 1), ('dam', 2)) role (kind, side);
        insert into record (dog_id, author_id, kind, trait_id, result)
          select n, {GENELAB}, 'test', t,
            case when n % 5 in (1, 3) and (t - 1) / 2 = (n - 1) / 5 % {TRAITS // 2} then 'carrier' else 'clear' end
          from generate_series(1, {DOGS}) n, generate_series(1, {TRAITS}) t order by n, t""")


def places(page):
    return [(item["trait_id"], item["dog_id"]) for item in page["items"]]


def check_one_contradiction(ann, bob, lab):
    rex, tot = (ok("POST", "/dogs", {"name": name, "sex": "male"}, ann)["id"] for name in ["Rex", "Tot"])
    ok("POST", f"/dogs/{tot}/parents", {"role": "sire", "parent_id": rex}, ann)
    for dog, result in [(rex, "clear"), (tot, "affected")]:
        ok("POST", f"/dogs/{dog}/tests", {"trait_id": 1, "result": result}, lab)

    page = ok("GET", f"/dogs/{tot}/contradictions")
    assert places(page) == [(1, tot)] and page.get("next") is None
    for token, query in [(lab, ""), (lab, "?limit=1"), (ann, "")]:
        assert ok("GET", "/contradictions" + query, token=token) == page
    assert ok("GET", "/contradictions", token=bob) == {**page, "items": []}
    return places(page)


def add_hard_cases():
    """Every dam is made a carrier of every trait, so that no trait can be left unread. Ann's new
    puppies join the families into groups of 40, in which she has only a few dogs. Then some of the
    second puppies, whose tests are all clear, get one that disagrees. Returns where those are."""
    rng = random.Random(1)
    wrong = sorted({(rng.randint(1, TRAITS), 5 * rng.randrange(FAMILIES) + 4) for _ in range(250)})
    first = DOGS + 100
    load(f"""
        update record set result = 'carrier' where kind = 'test' and dog_id % 5 = 2 and dog_id < {DOGS};
        insert into dog (id, breeder_id, name, sex) select {first} + f, {ANN}, 'Kit', 'male' from generate_series(1, {FAMILIES - 1}) f;
        insert into record (dog_id, author_id, kind, parent_id)
          select {first} + f, {ANN}, kind, 5 * f + side
          from generate_series(1, {FAMILIES - 1}) f, (values ('sire', 1), ('dam', -3)) role (kind, side) where f % 40 > 0;
        insert into record (trait_id, dog_id, author_id, kind, result)
          select *, {GENELAB}, 'test', 'carrier' from (values {", ".join(map(str, wrong))}) wrong""")
    return wrong


def check_pages(token, expected):
    query = ""
    for start in range(0, len(expected), 100):
        page = ok("GET", "/contradictions" + query, token=token)
        assert places(page) == expected[start:start + 100]
        assert page["items"][-1] in ok("GET", f"/dogs/{page['items'][-1]['dog_id']}/contradictions")["items"]
        query = f"?after={page.get('next')}"
    assert page.get("next") is None


with server() as (ann, lab):
    bob = add_account(BOB, "Bob", "breeder")
    add_families()
    of_ann = check_one_contradiction(ann, bob, lab)
    of_bob = add_hard_cases()
    with ThreadPoolExecutor(3) as crowd:
        list(crowd.map(check_pages, [ann, bob, lab], [of_ann, of_bob, sorted(of_ann + of_bob)]))
