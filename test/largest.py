#!/usr/bin/env python3
"""Runs the largest walk through the built server, kills it, and checks that nothing was lost.

The walk has 20,000 walkers, 50 checkpoints and 100 stretches. Everyone is scanned everywhere but
the finish, long enough ago to be overdue. SCANS is how often each checkpoint scans each walker.
"""
import json
import os
import subprocess
import time
import urllib.error
import urllib.request
from concurrent.futures import ThreadPoolExecutor
from datetime import datetime, timedelta, timezone

WALKERS, BATCH = 20_000, 1000
SCANS = int(os.environ.get("SCANS", "1"))
TOKEN = "a-long-token-for-this-test"
NAMES = [f"checkpoint-{n:021}" for n in range(50)]
WALK = "/walks/big"
BEGAN = datetime.now(timezone.utc) - timedelta(days=2)
slowest = {}


def start():
    environment = {**os.environ, "COORDINATOR_TOKEN": TOKEN}
    server = subprocess.Popen([os.environ["PROGRAM"]], env=environment, stdout=subprocess.PIPE)
    assert server.stdout.readline(), "the server didn't start"
    return server


def call(label, path, body=None, status=200, token=TOKEN):
    data = None if body is None else json.dumps(body).encode()
    headers = {"authorization": f"Bearer {token}", "content-type": "application/json"}
    began = time.monotonic()
    try:
        reply = urllib.request.urlopen(urllib.request.Request(os.environ["URL"] + path, data, headers))
    except urllib.error.HTTPError as refusal:
        reply = refusal
    text = reply.read()
    slowest[label] = max(slowest.get(label, 0), time.monotonic() - began)
    assert reply.status == status, (label, reply.status, text[:200])
    return json.loads(text) if text else None


def upload(checkpoint, badges, scan=0, token=TOKEN):
    times = (BEGAN + timedelta(minutes=15 * checkpoint + scan, seconds=badge % 59) for badge in badges)
    sightings = [{"badge": badge, "at": at.isoformat()} for badge, at in zip(badges, times)]
    path = f"{WALK}/checkpoints/{NAMES[checkpoint]}/reports"
    return call("upload", path, {"sightings": sightings}, token=token)


def issue_key(checkpoint):
    return call("phone", f"{WALK}/checkpoints/{NAMES[checkpoint]}/phones", {"label": "Bo"}, 201)["key"]


def fill():
    pairs = [(n, n + step) for step in (1, 2, 3) for n in range(50 - step)][:100]
    stretches = [{"from": NAMES[a], "to": NAMES[b], "meters": 1000} for a, b in pairs]
    call("create", "/walks", {"name": "big", "checkpoints": NAMES, "stretches": stretches}, 201)
    batches = [range(first, first + BATCH) for first in range(1, WALKERS, BATCH)]
    for badges in batches:
        walkers = [{"badge": badge, "name": "n" * 200, "phone": "5" * 40} for badge in badges]
        call("register", f"{WALK}/walkers", {"walkers": walkers}, 204)

    for checkpoint in range(49):
        # The start has no phone, so it's flagged below. A marshal's upload has more rules to pass.
        token = issue_key(checkpoint) if checkpoint > 0 else TOKEN
        for badges in batches:
            for scan in range(SCANS):
                assert upload(checkpoint, badges, scan, token)["recorded"] == BATCH

        # This is the longest reply: everyone is overdue, with every checkpoint flagged.
        if checkpoint == 0:
            overdue = call("overdue", f"{WALK}/overdue")["overdue"]
            assert [walker["offline_checkpoints"] for walker in overdue] == [NAMES] * WALKERS

    assert upload(0, [WALKERS + 1])["refused"][0]["reason"] == "too_many_walkers"
    call("register", f"{WALK}/walkers", {"walkers": [{"badge": WALKERS + 1, "name": "n"}]}, 409)


def check():
    counts = call("board", WALK)["counts"]
    assert counts["starters"] == counts["still_out"] == WALKERS
    assert len(call("overdue", f"{WALK}/overdue")["overdue"]) == WALKERS
    with ThreadPoolExecutor(50) as marshals:
        views = marshals.map(lambda name: call("all marshals", f"{WALK}/checkpoints/{name}"), NAMES)
        assert [view["still_to_come"] for view in views] == [0] * 49 + [WALKERS]
    assert len(call("walker", f"{WALK}/walkers/{WALKERS}")["sightings"]) == 49 * SCANS
    assert call("list", f"{WALK}/walkers?awaited_at={NAMES[1]}&limit=1000")["walkers"] == []
    call("close", f"{WALK}/checkpoints/{NAMES[0]}/close", {}, 204)
    call("close", f"{WALK}/checkpoints/{NAMES[49]}/close", {}, 409)


server = start()
try:
    fill()
    server.kill()
    server.wait()
    server = start()
    check()
    server.terminate()
    assert server.wait(30) == 0, "the server didn't stop cleanly"
finally:
    server.kill()

for label, seconds in slowest.items():
    print(f"{label}: {seconds:.2f} s at most")
