"""What the scripts share: running the built server, and calling it."""
import contextlib
import json
import os
import subprocess
import sys
import time
import urllib.error
import urllib.request

ADMIN = "the admin's token for this script"

# The ids of the accounts that `server` adds.
ANN, GENELAB = 2, 3


def call(method, path, body=None, token=None):
    headers = {"content-type": "application/json"}
    if token:
        headers["authorization"] = f"Bearer {token}"
    data = None if body is None else json.dumps(body).encode()
    request = urllib.request.Request(os.environ["URL"] + path, data, headers, method=method)
    try:
        with urllib.request.urlopen(request, timeout=100) as reply:
            return reply.status, json.loads(reply.read() or "null")
    except urllib.error.HTTPError as refusal:
        return refusal.code, refusal.read()


def ok(method, path, body=None, token=None):
    began = time.time()
    status, reply = call(method, path, body, token)
    print(f"{method} {path}: {status} in {time.time() - began:.2f} s", flush=True)
    assert status < 300, reply
    return reply


def time_taken(method, path, body=None, token=None):
    began = time.time()
    ok(method, path, body, token)
    return time.time() - began


def get_quickly(path, token=None):
    """It should take a few seconds at most. The limit leaves room for a busy machine."""
    began = time.time()
    reply = ok("GET", path, token=token)
    assert time.time() - began < 10, path
    return reply


def add_account(account_id, name, role):
    """Returns its token. Imports name the account by `account_id`, which has to be the next."""
    assert ok("POST", "/accounts", {"name": name, "role": role}, ADMIN)["id"] == account_id
    return ok("POST", f"/accounts/{account_id}/token", token=ADMIN)["token"]


def wait_until_up():
    for _ in range(600):
        try:
            return urllib.request.urlopen(os.environ["URL"] + "/healthz").close()
        except OSError:
            time.sleep(0.1)
    sys.exit("the server didn't start")


@contextlib.contextmanager
def server():
    """Gives the tokens of Ann, a breeder, and Genelab, a laboratory."""
    process = subprocess.Popen([os.environ["PROGRAM"]], env={**os.environ, "ADMIN_TOKEN": ADMIN})
    try:
        wait_until_up()
        yield add_account(ANN, "Ann", "breeder"), add_account(GENELAB, "Genelab", "laboratory")
    finally:
        process.terminate()
        process.wait()
