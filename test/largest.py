#!/usr/bin/env python3
"""Runs the largest walk through the built server, kills it, and checks that nothing was lost.

The walk has 20,000 walkers, 50 checkpoints, 100 stretches and 20 loops. Everyone is scanned everywhere
but the finish, long enough ago to be overdue, and every scan carries a switch. SCANS is how often each
checkpoint scans each walker.
"""
import json
import os
import subprocess
import time
import urllib.error
import urllib.request
from concurrent.futures import ThreadPoolExecutor
from datetime import datetime, timedelta, timezone

WALKERS, BATCH = 20_000, 1000
BATCHES = [range(first, first + BATCH) for first in range(1, WALKERS, BATCH)]
SCANS = int(os.environ.get("SCANS", "1"))
TOKEN = "a-long-token-for-this-test"
NAMES = [f"checkpoint-{n:021}" for n in range(50)]
LOOPS = [f"loop-{n:027}" for n in range(20)]
WALK = "/walks/big"
BEGAN = datetime.now(timezone.utc) - timedelta(days=2)
slowest = {}


def start():
    environment = {**os.environ, "COORDINATOR_TOKEN": TOKEN}
    server = subprocess.Popen([os.environ["PROGRAM"]], env=environment, stdout=subprocess.PIPE)
    assert server.stdout.readline(), "the server didn't start"
    return server


def call(label, path, body=None, status=200, token=TOKEN, method=None):
    data = None if body is None else json.dumps(body).encode()
    headers = {"authorization": f"Bearer {token}", "content-type": "application/json"}
    began = time.monotonic()
    try:
        request = urllib.request.Request(os.environ["URL"] + path, data, headers, method=method)
        reply = urllib.request.urlopen(request)
    except urllib.error.HTTPError as refusal:
        reply = refusal
    text = reply.read()
    slowest[label] = max(slowest.get(label, 0), time.monotonic() - began)
    assert reply.status == status, (label, reply.status, text[:200])
    return json.loads(text) if text else None


def upload(checkpoint, badges, scan=0, token=TOKEN):
    times = (BEGAN + timedelta(minutes=15 * checkpoint + scan, seconds=badge % 59) for badge in badges)
    loop = LOOPS[(checkpoint + scan) % len(LOOPS)]
    sightings = [{"badge": badge, "at": at.isoformat(), "loop": loop} for badge, at in zip(badges, times)]
    path = f"{WALK}/checkpoints/{NAMES[checkpoint]}/reports"
    return call("upload", path, {"sightings": sightings}, token=token)


def issue_key(checkpoint):
    return call("phone", f"{WALK}/checkpoints/{NAMES[checkpoint]}/phones", {"label": "Bo"}, 201)["key"]


def read_nearby_lists():
    with ThreadPoolExecutor(50) as marshals:
        return list(marshals.map(lambda name: call("all nearby", f"{WALK}/checkpoints/{name}/overdue"), NAMES))


def set_up():
    pairs = [(n, n + step) for step in (1, 2, 3) for n in range(50 - step)][:100]
    stretches = [{"from": NAMES[a], "to": NAMES[b], "meters": 1000} for a, b in pairs]
    call("create", "/walks", {"name": "big", "checkpoints": NAMES, "stretches": stretches}, 201)
    for name in LOOPS:
        call("loop", f"{WALK}/loops/{name}", {"checkpoints": NAMES}, 204, method="PUT")
    for badges in BATCHES:
        walkers = [{"badge": badge, "name": "n" * 200, "phone": "5" * 40, "loop": LOOPS[0]} for badge in badges]
        call("register", f"{WALK}/walkers", {"walkers": walkers}, 204)


def fill():
    set_up()
    for checkpoint in range(49):
        # The start has no phone, so it's flagged below. A marshal's upload has more rules to pass.
        token = issue_key(checkpoint) if checkpoint > 0 else TOKEN
        for badges in BATCHES:
            for scan in range(SCANS):
                assert upload(checkpoint, badges, scan, token)["recorded"] == BATCH

        # This is the longest reply: everyone is overdue, with every checkpoint flagged.
        if checkpoint == 0:
            overdue = call("overdue", f"{WALK}/overdue")["overdue"]
            assert [walker["offline_checkpoints"] for walker in overdue] == [NAMES] * WALKERS
            assert [walker["likely_stretch"]["to"] for walker in overdue] == [NAMES[49]] * WALKERS
            assert read_nearby_lists() == [{"overdue": overdue[:100], "total": WALKERS}] * 50

    assert upload(0, [WALKERS + 1])["refused"][0]["reason"] == "too_many_walkers"
    call("register", f"{WALK}/walkers", {"walkers": [{"badge": WALKERS + 1, "name": "n"}]}, 409)


def check():
    board = call("board", WALK)
    assert board["counts"]["starters"] == board["counts"]["still_out"] == WALKERS
    assert [stretch["walkers"]["likely"] for stretch in board["stretches"]] == [0] * 99 + [WALKERS]
    assert len(call("overdue", f"{WALK}/overdue")["overdue"]) == WALKERS
    with ThreadPoolExecutor(50) as marshals:
        views = marshals.map(lambda name: call("all marshals", f"{WALK}/checkpoints/{name}"), NAMES)
        assert [view["still_to_come"] for view in views] == [0] * 49 + [WALKERS]
    assert [nearby["total"] for nearby in read_nearby_lists()] == [0] * 48 + [WALKERS] * 2
    assert len(call("walker", f"{WALK}/walkers/{WALKERS}")["sightings"]) == 49 * SCANS
    assert call("list", f"{WALK}/walkers?awaited_at={NAMES[1]}&limit=1000")["walkers"] == []

    switch = {"at": datetime.now(timezone.utc).isoformat(), "loop": LOOPS[19]}
    call("switch", f"{WALK}/walkers/{WALKERS}/switch", switch, 204, method="PUT")
    assert [each["badge"] for each in call("list", f"{WALK}/walkers?loop={LOOPS[19]}")["walkers"]] == [WALKERS]

    # The badge that didn't fit holds the start open until it's dismissed.
    gate = f"{WALK}/checkpoints/{NAMES[0]}"
    assert call("close", f"{gate}/close", {}, 409)["error"] == "scan_was_refused"
    [refusal] = call("refusals", f"{gate}/refusals")["refusals"]
    assert refusal.pop("reason") == "too_many_walkers"
    call("dismiss", f"{gate}/dismissals", {"sightings": [refusal]}, 204)
    call("close", f"{gate}/close", {}, 204)
    call("close", f"{WALK}/checkpoints/{NAMES[49]}/close", {}, 409)


def refuse_and_dismiss():
    """Overfills each checkpoint's list of refusals, takes a full upload beside it, and empties it."""
    early = (BEGAN + timedelta(days=3)).isoformat()
    sightings = [{"badge": badge, "at": early} for badge in range(1, BATCH + 2)]
    paths = [f"{WALK}/checkpoints/{name}" for name in NAMES]
    keys = [issue_key(checkpoint) for checkpoint in range(50)]
    for path, key in zip(paths, keys):
        for batch in (sightings[:BATCH], sightings[1:]):
            assert len(call("refuse", f"{path}/reports", {"sightings": batch}, token=key)["refused"]) == BATCH

    assert upload(1, range(1, BATCH + 1), token=keys[1])["repeated"] == BATCH
    assert call("board", WALK)["checkpoints"][0]["standing"] == "needed_again"
    assert call("close", f"{paths[48]}/close", {}, 409)["error"] == "scan_was_refused"
    for path in paths:
        standing = call("refusals", f"{path}/refusals")
        assert len(standing["refusals"]) == BATCH and standing["has_more"]
        call("dismiss", f"{path}/dismissals", {"sightings": sightings[:BATCH], "more": True}, 204)

    call("close", f"{paths[48]}/close", {}, 204)


def run(before_kill, *after_restart):
    server = start()
    try:
        before_kill()
        server.kill()
        server.wait()
        server = start()
        for step in after_restart:
            step()
        server.terminate()
        assert server.wait(30) == 0, "the server didn't stop cleanly"
    finally:
        server.kill()

    for label, seconds in slowest.items():
        print(f"{label}: {seconds:.2f} s at most")


if __name__ == "__main__":
    run(fill, check, refuse_and_dismiss)
