#!/usr/bin/env python3
"""Runs the built server on one very large family, and checks its answers under load.

Every dog is related to every other, so each report has to read them all. The rows are added by
psql, since there are too many to send one at a time.
"""
import json
import os
import subprocess
import sys
import time
import urllib.error
import urllib.request
from concurrent.futures import ThreadPoolExecutor

DOGS = int(sys.argv[1]) if len(sys.argv) > 1 else 50_000
GENERATION = 2_000
TRAITS = 50
ADMIN = "the admin's token for this script"


def call(method, path, body=None, token=None):
    headers = {"content-type": "application/json"}
    if token:
        headers["authorization"] = f"Bearer {token}"
    data = None if body is None else json.dumps(body).encode()
    request = urllib.request.Request(os.environ["URL"] + path, data, headers, method=method)
    try:
        with urllib.request.urlopen(request, timeout=100) as reply:
            return reply.status, json.loads(reply.read() or "null")
    except urllib.error.HTTPError as refusal:
        return refusal.code, refusal.read()


def ok(method, path, body=None, token=None):
    began = time.time()
    status, reply = call(method, path, body, token)
    print(f"{method} {path}: {status} in {time.time() - began:.2f} s", flush=True)
    assert status < 300, reply
    return reply


def add_account(name, role):
    account = ok("POST", "/accounts", {"name": name, "role": role}, ADMIN)
    return ok("POST", f"/accounts/{account['id']}/token", token=ADMIN)["token"]


def wait_until_up():
    for _ in range(600):
        try:
            return urllib.request.urlopen(os.environ["URL"] + "/healthz").close()
        except OSError:
            time.sleep(0.1)
    sys.exit("the server didn't start")


def run_sql(statements):
    subprocess.run(["psql", "-q", "-o", os.devnull, "-v", "ON_ERROR_STOP=1", os.environ["DATABASE_URL"]],
                   input=statements, text=True, check=True)


def add_breed():
    """Odd dogs are male. Only the founders are tested for trait 1, so the rest are clear by descent."""
    mate = f"(n - 1) / {GENERATION} * {GENERATION} - {GENERATION} + floor(random() * {GENERATION // 2}) * 2"
    run_sql(f"""
        set default_transaction_isolation = serializable;
        -- These make the import fail if the check for loops is badly planned, or is compiled for
        -- each link, as it otherwise would be only in a larger breed. It takes a few seconds.
        set statement_timeout = '120s';
        set jit_above_cost = 10000;
        select setseed(0.5);
        insert into trait (name, is_visible) select 'trait ' || n, false from generate_series(1, {TRAITS}) n;
        insert into dog (breeder_id, name, sex)
          select 2, 'dog ' || n, case n % 2 when 1 then 'male' else 'female' end from generate_series(1, {DOGS}) n;
        insert into record (dog_id, author_id, kind, trait_id, result)
          select n, 3, 'test', 1, 'clear' from generate_series(1, {GENERATION}) n;
        insert into record (dog_id, author_id, kind, trait_id, result)
          select n, 3, 'test', 2 + n % {TRAITS - 1}, 'carrier' from generate_series(1, {DOGS}) n;
        insert into record (dog_id, author_id, kind, parent_id)
          select n, 2, kind, {mate} + side
          from generate_series({GENERATION + 1}, {DOGS}) n, (values ('sire', 1), ('dam', 2)) role (kind, side)
          order by n;
        analyze""")


def verdict(dog):
    return ok("GET", f"/dogs/{dog}/traits")["traits"][0]["verdict"]


def check_answers(breeder, lab):
    assert verdict(DOGS) == "clear"

    test = ok("POST", f"/dogs/{DOGS}/tests", {"trait_id": 1, "result": "carrier"}, lab)
    assert verdict(DOGS) == "undetermined"
    for path in ["/contradictions", f"/dogs/{DOGS}/contradictions"]:
        assert [item["dog_id"] for item in ok("GET", path, token=breeder)["items"]] == [DOGS]

    ok("DELETE", f"/records/{test['id']}", token=lab)
    assert verdict(DOGS) == "clear"


def time_to_name_dam(breeder, dam):
    puppy = ok("POST", "/dogs", {"name": "Pip", "sex": "male"}, breeder)
    began = time.time()
    ok("POST", f"/dogs/{puppy['id']}/parents", {"role": "dam", "parent_id": dam}, breeder)
    return time.time() - began


def check_a_puppy_is_quick(breeder):
    """A dam with thousands of ancestors takes no longer to name than one with none. The best of
    several tries is compared, so that a busy machine doesn't matter."""
    tries = [(time_to_name_dam(breeder, 2), time_to_name_dam(breeder, DOGS)) for _ in range(10)]
    founder, youngest = map(min, zip(*tries))
    print(f"naming a dam took {founder:.4f} s for a founder, and {youngest:.4f} s for the youngest")
    assert youngest < 3 * founder

    # So many can be registered at once, and none is refused.
    with ThreadPoolExecutor(64) as crowd:
        slowest = max(crowd.map(lambda n: time_to_name_dam(breeder, DOGS - 2 * n), range(128)))
    print(f"the slowest of a crowd of puppies took {slowest:.2f} s")


def check_a_crowd(breeder):
    """Each of a crowd gets its report or is told to come back, and breeders can still write."""
    with ThreadPoolExecutor(24) as crowd:
        replies = [crowd.submit(call, "GET", f"/dogs/{DOGS - n}/traits") for n in range(24)]
        time.sleep(1)
        puppy = ok("POST", "/dogs", {"name": "Pip", "sex": "male"}, breeder)
        ok("POST", f"/dogs/{puppy['id']}/parents", {"role": "dam", "parent_id": DOGS}, breeder)
        replies = [reply.result() for reply in replies]

    statuses = [status for status, _ in replies]
    print("a crowd got", statuses)
    assert set(statuses) <= {200, 503} and statuses.count(200) >= 4, statuses
    assert all(reply["traits"][0]["verdict"] == "clear" for status, reply in replies if status == 200)


def check_many_contradictions(breeder):
    """The whole last generation contradicts its ancestry, and each cites thousands of records."""
    first = DOGS - GENERATION + 1
    run_sql(f"""
        insert into record (dog_id, author_id, kind, trait_id, result)
          select n, 3, 'test', 1, 'carrier' from generate_series({first}, {DOGS}) n""")
    assert verdict(DOGS) == "undetermined"
    assert [item["dog_id"] for item in ok("GET", f"/dogs/{DOGS}/contradictions")["items"]] == [DOGS]

    page = ok("GET", "/contradictions", token=breeder)
    assert page["items"][0]["dog_id"] == first
    following = ok("GET", f"/contradictions?after={page['next']}", token=breeder)
    assert following["items"][0]["dog_id"] == first + len(page["items"])


def check_a_disputed_stud():
    """A clear stud has thousands of puppies whose coat shows every trait. Each is warned of under
    each trait, and his summaries stay short."""
    puppies = 5_000
    run_sql(f"""
        set default_transaction_isolation = serializable;
        insert into color (name, shows, lacks) select 'all', array_agg(id), array[]::bigint[] from trait;
        insert into dog (breeder_id, name, sex) values (2, 'Stud', 'male');
        insert into dog (breeder_id, name, sex) select 2, 'Tot', 'male' from generate_series(1, {puppies});
        insert into record (dog_id, author_id, kind, trait_id, result)
          select id, 3, 'test', 1, 'clear' from dog where name = 'Stud';
        insert into record (dog_id, author_id, kind, parent_id)
          select tot.id, 2, 'sire', stud.id from dog tot, dog stud where tot.name = 'Tot' and stud.name = 'Stud';
        insert into record (dog_id, author_id, kind, color_id) select id, 2, 'coat', 1 from dog where name = 'Tot'""")
    stud = ok("GET", "/dogs?name=Stud")["items"][0]["id"]
    traits = ok("GET", f"/dogs/{stud}/traits")["traits"]
    assert [len(each["warnings"]) for each in traits] == [puppies + 1] + [puppies] * (TRAITS - 1)
    assert [each["summary"].count("In dispute: ") for each in traits] == [1] + [0] * (TRAITS - 1)


server = subprocess.Popen([os.environ["PROGRAM"]], env={**os.environ, "ADMIN_TOKEN": ADMIN})
try:
    wait_until_up()
    breeder, lab = add_account("Ann", "breeder"), add_account("Genelab", "laboratory")
    add_breed()
    check_answers(breeder, lab)
    check_a_puppy_is_quick(breeder)
    check_a_crowd(breeder)
    check_many_contradictions(breeder)
    check_a_disputed_stud()
finally:
    server.terminate()
    server.wait()
