"""What the scripts share: a walk at the limits, and the built server to run it on. It isn't a script.

The walk has 20,000 walkers, 50 checkpoints, 100 stretches and 20 loops.
"""
import json
import os
import subprocess
import time
import urllib.error
import urllib.request
from concurrent.futures import ThreadPoolExecutor
from datetime import datetime, timedelta, timezone

WALKERS, BATCH = 20_000, 1000
BATCHES = [range(first, first + BATCH) for first in range(1, WALKERS, BATCH)]
TOKEN = "a-long-token-for-this-test"
NAMES = [f"checkpoint-{n:021}" for n in range(50)]
LOOPS = [f"loop-{n:027}" for n in range(20)]
WALK = "/walks/big"
BEGAN = datetime.now(timezone.utc) - timedelta(days=2)
slowest = {}


def start():
    environment = {**os.environ, "COORDINATOR_TOKEN": TOKEN}
    server = subprocess.Popen([os.environ["PROGRAM"]], env=environment, stdout=subprocess.PIPE)
    assert server.stdout.readline(), "the server didn't start"
    return server


def call(label, path, body=None, status=200, token=TOKEN, method=None):
    data = None if body is None else json.dumps(body).encode()
    headers = {"authorization": f"Bearer {token}", "content-type": "application/json"}
    began = time.monotonic()
    try:
        request = urllib.request.Request(os.environ["URL"] + path, data, headers, method=method)
        reply = urllib.request.urlopen(request)
    except urllib.error.HTTPError as refusal:
        reply = refusal
    text = reply.read()
    slowest[label] = max(slowest.get(label, 0), time.monotonic() - began)
    assert reply.status == status, (label, reply.status, text[:200])
    return json.loads(text) if text else None


def upload(checkpoint, badges, scan=0, token=TOKEN):
    times = (BEGAN + timedelta(minutes=15 * checkpoint + scan, seconds=badge % 59) for badge in badges)
    loop = LOOPS[(checkpoint + scan) % len(LOOPS)]
    sightings = [{"badge": badge, "at": at.isoformat(), "loop": loop} for badge, at in zip(badges, times)]
    path = f"{WALK}/checkpoints/{NAMES[checkpoint]}/reports"
    return call("upload", path, {"sightings": sightings}, token=token)


def issue_key(checkpoint):
    return call("phone", f"{WALK}/checkpoints/{NAMES[checkpoint]}/phones", {"label": "Bo"}, 201)["key"]


def read_overdue_lists():
    with ThreadPoolExecutor(50) as marshals:
        return list(marshals.map(lambda name: call("all overdue lists", f"{WALK}/checkpoints/{name}/overdue"), NAMES))


def set_up():
    pairs = [(n, n + step) for step in (1, 2, 3) for n in range(50 - step)][:100]
    stretches = [{"from": NAMES[a], "to": NAMES[b], "meters": 1000} for a, b in pairs]
    call("create", "/walks", {"name": "big", "checkpoints": NAMES, "stretches": stretches}, 201)
    for name in LOOPS:
        call("loop", f"{WALK}/loops/{name}", {"checkpoints": NAMES}, 204, method="PUT")
    for badges in BATCHES:
        walkers = [{"badge": badge, "name": "n" * 200, "phone": "5" * 40, "loop": LOOPS[0]} for badge in badges]
        call("register", f"{WALK}/walkers", {"walkers": walkers}, 204)


def run(before_kill, *after_restart):
    server = start()
    try:
        before_kill()
        server.kill()
        server.wait()
        server = start()
        for step in after_restart:
            step()
        server.terminate()
        assert server.wait(30) == 0, "the server didn't stop cleanly"
    finally:
        server.kill()

    for label, seconds in slowest.items():
        print(f"{label}: {seconds:.2f} s at most")
