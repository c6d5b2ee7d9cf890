"""What the scripts share: running the built server, calling it, and importing rows with psql."""
import contextlib
import json
import os
import subprocess
import sys
import time
import urllib.error
import urllib.request

ADMIN = "the admin's token for this script"


def call(method, path, body=None, token=None):
    headers = {"content-type": "application/json"}
    if token:
        headers["authorization"] = f"Bearer {token}"
    data = None if body is None else json.dumps(body).encode()
    request = urllib.request.Request(os.environ["URL"] + path, data, headers, method=method)
    try:
        with urllib.request.urlopen(request, timeout=100) as reply:
            return reply.status, json.loads(reply.read() or "null")
    except urllib.error.HTTPError as refusal:
        return refusal.code, refusal.read()


def ok(method, path, body=None, token=None):
    began = time.time()
    status, reply = call(method, path, body, token)
    print(f"{method} {path}: {status} in {time.time() - began:.2f} s", flush=True)
    assert status < 300, reply
    return reply


def add_account(name, role):
    account = ok("POST", "/accounts", {"name": name, "role": role}, ADMIN)
    return ok("POST", f"/accounts/{account['id']}/token", token=ADMIN)["token"]


def wait_until_up():
    for _ in range(600):
        try:
            return urllib.request.urlopen(os.environ["URL"] + "/healthz").close()
        except OSError:
            time.sleep(0.1)
    sys.exit("the server didn't start")


def run_sql(statements):
    subprocess.run(["psql", "-q", "-o", os.devnull, "-v", "ON_ERROR_STOP=1", os.environ["DATABASE_URL"]],
                   input=statements, text=True, check=True)


@contextlib.contextmanager
def server():
    """Gives the tokens of Ann, a breeder, and Genelab, a laboratory. They're accounts 2 and 3."""
    process = subprocess.Popen([os.environ["PROGRAM"]], env={**os.environ, "ADMIN_TOKEN": ADMIN})
    try:
        wait_until_up()
        yield add_account("Ann", "breeder"), add_account("Genelab", "laboratory")
    finally:
        process.terminate()
        process.wait()
