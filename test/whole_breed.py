#!/usr/bin/env python3
"""Runs the built server on one very large family, and checks its answers under load.

Every dog is related to every other, so each report has to read them all. The rows are added by
psql, since there are too many to send one at a time.
"""
import json
import sys
import time
from concurrent.futures import ThreadPoolExecutor

from importing import GENERATION, add_descent, add_dogs, add_parents, load, run_sql
from serving import ANN, GENELAB, call, get_quickly, ok, server, time_taken

DOGS = int(sys.argv[1]) if len(sys.argv) > 1 else 50_000
TRAITS = 50


def add_breed():
    """Odd dogs are male. Only the founders are tested for trait 1, so the rest are clear by descent."""
    load(f"""
        -- These make the import fail if the check for loops is badly planned, or is compiled for
        -- each link, as it otherwise would be only in a larger breed. It takes a few seconds.
        set statement_timeout = '120s';
        set jit_above_cost = 10000;
        insert into trait (name, is_visible) select 'trait ' || n, false from generate_series(1, {TRAITS}) n;
        {add_dogs(1, DOGS)}
        insert into record (dog_id, author_id, kind, trait_id, result)
          select n, {GENELAB}, 'test', 1, 'clear' from generate_series(1, {GENERATION}) n;
        insert into record (dog_id, author_id, kind, trait_id, result)
          select n, {GENELAB}, 'test', 2 + n % {TRAITS - 1}, 'carrier' from generate_series(1, {DOGS}) n;
        {add_descent(1, DOGS)}
        analyze""")


def verdict(dog):
    return ok("GET", f"/dogs/{dog}/traits")["traits"][0]["verdict"]


def check_answers(breeder, lab):
    assert verdict(DOGS) == "clear"

    test = ok("POST", f"/dogs/{DOGS}/tests", {"trait_id": 1, "result": "carrier"}, lab)
    assert verdict(DOGS) == "undetermined"
    for path in ["/contradictions", f"/dogs/{DOGS}/contradictions"]:
        assert [item["dog_id"] for item in ok("GET", path, token=breeder)["items"]] == [DOGS]

    ok("DELETE", f"/records/{test['id']}", token=lab)
    assert verdict(DOGS) == "clear"


def mating_path(sire, dam):
    return f"/matings?sire_id={sire}&dam_id={dam}"


def plan_quickly(sire, dam):
    traits = get_quickly(mating_path(sire, dam))["traits"]
    assert len(traits) == TRAITS
    return traits


def check_a_mating():
    """Both are clear by descent, from mostly the same ancestors, who are only explained once."""
    sire, dam = DOGS - 1, DOGS
    plan = plan_quickly(sire, dam)[0]
    assert plan["outlook"] == "safe" and plan["pairs"] == [{"sire": "clear", "dam": "clear"}]
    own = [json.dumps(step) for dog in [sire, dam] for step in ok("GET", f"/dogs/{dog}/traits")["traits"][0]["reasoning"]]
    assert [json.dumps(step) for step in plan["reasoning"]] == list(dict.fromkeys(own))


def time_to_name_dam(breeder, dam):
    puppy = ok("POST", "/dogs", {"name": "Pip", "sex": "male"}, breeder)
    return time_taken("POST", f"/dogs/{puppy['id']}/parents", {"role": "dam", "parent_id": dam}, breeder)


def check_a_puppy_is_quick(breeder):
    """A dam with thousands of ancestors takes no longer to name than one with none. The best of
    several tries is compared, so that a busy machine doesn't matter."""
    tries = [(time_to_name_dam(breeder, 2), time_to_name_dam(breeder, DOGS)) for _ in range(10)]
    founder, youngest = map(min, zip(*tries))
    print(f"naming a dam took {founder:.4f} s for a founder, and {youngest:.4f} s for the youngest")
    assert youngest < 3 * founder

    # So many can be registered at once, and none is refused.
    with ThreadPoolExecutor(64) as crowd:
        slowest = max(crowd.map(lambda n: time_to_name_dam(breeder, DOGS - 2 * n), range(128)))
    print(f"the slowest of a crowd of puppies took {slowest:.2f} s")


def check_a_crowd(breeder):
    """Each of a crowd gets its report or plan, or is told to come back, and breeders can still write."""
    with ThreadPoolExecutor(32) as crowd:
        replies = [crowd.submit(call, "GET", f"/dogs/{DOGS - n}/traits") for n in range(24)]
        plans = [crowd.submit(call, "GET", mating_path(DOGS - 1, DOGS - 2 * n)) for n in range(8)]
        time.sleep(1)
        puppy = ok("POST", "/dogs", {"name": "Pip", "sex": "male"}, breeder)
        ok("POST", f"/dogs/{puppy['id']}/parents", {"role": "dam", "parent_id": DOGS}, breeder)
        replies = [reply.result() for reply in replies]
        plans = [plan.result() for plan in plans]

    statuses = [status for status, _ in replies]
    print("a crowd got", statuses)
    assert set(statuses) <= {200, 503} and statuses.count(200) >= 4, statuses
    assert all(reply["traits"][0]["verdict"] == "clear" for status, reply in replies if status == 200)

    print("its plans got", [status for status, _ in plans])
    assert all(status == 503 or (status == 200 and plan["traits"][0]["outlook"] == "safe") for status, plan in plans)


def check_many_contradictions(breeder):
    """The whole last generation contradicts its ancestry, and each cites thousands of records."""
    first = DOGS - GENERATION + 1
    run_sql(f"""
        insert into record (dog_id, author_id, kind, trait_id, result)
          select n, {GENELAB}, 'test', 1, 'carrier' from generate_series({first}, {DOGS}) n""")
    assert verdict(DOGS) == "undetermined"
    assert [item["dog_id"] for item in ok("GET", f"/dogs/{DOGS}/contradictions")["items"]] == [DOGS]

    page = ok("GET", "/contradictions", token=breeder)
    assert page["items"][0]["dog_id"] == first
    following = ok("GET", f"/contradictions?after={page['next']}", token=breeder)
    assert following["items"][0]["dog_id"] == first + len(page["items"])


def whole_paths(sire, dam):
    return [f"/dogs/{dam}/traits?", mating_path(sire, dam) + "&"]


def check_one_trait(sire, dam):
    """A reply about trait 1 has that trait's entry of the whole reply, and only the records set
    aside that bear on it. No coat is in dispute yet."""
    for path in whole_paths(sire, dam):
        whole = ok("GET", path)
        kept = [record for record in whole["set_aside"] if record.get("trait_id", 1) == 1]
        assert ok("GET", path + "trait_id=1") == {**whole, "traits": whole["traits"][:1], "set_aside": kept}


def check_a_panel(breeder):
    """A dam's puppies are all tested for every trait, and a few of the traits have carriers. Asking
    about one should be about three times quicker. The limit leaves room for a busy machine."""
    dam = ok("POST", "/dogs", {"name": "Eve", "sex": "female"}, breeder)["id"]
    load(f"""
        insert into dog (breeder_id, name, sex) select {ANN}, 'Kit', 'male' from generate_series(1, 2000);
        analyze dog;
        insert into record (dog_id, author_id, kind, parent_id) select id, {ANN}, 'dam', {dam} from dog where name = 'Kit';
        insert into record (dog_id, author_id, kind, trait_id, result)
          select dog.id, {GENELAB}, 'test', trait.id, case when trait.id % 20 + dog.id % 2 = 0 then 'carrier' else 'clear' end
          from dog, trait where dog.name = 'Kit' order by dog.id;
        analyze record""")
    check_one_trait(dam + 1, dam)
    for path in whole_paths(dam + 1, dam):
        tries = [(time_taken("GET", path), time_taken("GET", path + "trait_id=1")) for _ in range(5)]
        every, one = map(min, zip(*tries))
        print(f"with a panel, every trait took {every:.3f} s, and one took {one:.3f} s")
        assert one * 1.3 < every


def check_a_disputed_stud():
    """A clear stud has thousands of puppies whose coat shows every trait. Each is warned of under
    each trait, and his summaries stay short."""
    puppies = 5_000
    load(f"""
        insert into color (name, shows, lacks) select 'all', array_agg(id), array[]::bigint[] from trait;
        insert into dog (breeder_id, name, sex) values ({ANN}, 'Stud', 'male');
        insert into dog (breeder_id, name, sex) select {ANN}, 'Tot', 'male' from generate_series(1, {puppies});
        analyze dog;
        insert into record (dog_id, author_id, kind, trait_id, result)
          select id, {GENELAB}, 'test', 1, 'clear' from dog where name = 'Stud';
        insert into record (dog_id, author_id, kind, parent_id)
          select tot.id, {ANN}, 'sire', stud.id from dog tot, dog stud where tot.name = 'Tot' and stud.name = 'Stud';
        insert into record (dog_id, author_id, kind, color_id) select id, {ANN}, 'coat', 1 from dog where name = 'Tot'""")
    stud = ok("GET", "/dogs?name=Stud")["items"][0]["id"]
    traits = ok("GET", f"/dogs/{stud}/traits")["traits"]
    assert [len(each["warnings"]) for each in traits] == [puppies + 1] + [puppies] * (TRAITS - 1)
    assert [each["summary"].count("In dispute: ") for each in traits] == [1] + [0] * (TRAITS - 1)


def check_a_closed_colony(breeder):
    """A second family as large all descends from one pair. Its youngest dog carries every trait, so
    each trait has two pairs that are ruled out only by lines through most of the family."""
    first = ok("POST", "/dogs", {"name": "Adam", "sex": "male"}, breeder)["id"]
    ok("POST", "/dogs", {"name": "Eve", "sex": "female"}, breeder)
    eldest, youngest = first + 2, first + DOGS - 1
    load(f"""
        {add_dogs(eldest, youngest)}
        {add_parents(eldest, eldest + GENERATION - 1, male=first)}
        {add_descent(eldest, youngest)}
        insert into record (dog_id, author_id, kind, trait_id, result)
          select {youngest}, {GENELAB}, 'test', id, 'carrier' from trait;
        analyze""")
    for plan in plan_quickly(first, first + 1):
        assert len(plan["pairs"]) == 7 and len(plan["reasoning"]) == 3

    # This reads both families.
    his, hers = (ok("GET", f"/dogs/{dog}/traits")["traits"] for dog in [first, 2])
    for plan, sire, dam in zip(plan_quickly(first, 2), his, hers):
        assert plan["pairs"] == [{"sire": one, "dam": other} for one in sire["could_be"] for other in dam["could_be"]]


with server() as (breeder, lab):
    add_breed()
    check_answers(breeder, lab)
    check_a_mating()
    check_one_trait(DOGS - 1, DOGS)
    check_a_puppy_is_quick(breeder)
    check_a_crowd(breeder)
    check_many_contradictions(breeder)
    check_one_trait(DOGS - 1, DOGS)
    check_a_panel(breeder)
    check_a_disputed_stud()
    check_a_closed_colony(breeder)
