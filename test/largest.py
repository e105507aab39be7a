#!/usr/bin/env python3
"""Runs the largest walk through the built server, kills it, and checks that nothing was lost.

Everyone is scanned everywhere but the finish, long enough ago to be overdue, and every scan carries a
switch. SCANS is how often each checkpoint scans each walker.
"""
import os
from concurrent.futures import ThreadPoolExecutor
from datetime import datetime, timedelta, timezone

from big_walk import BATCH, BATCHES, BEGAN, LOOPS, NAMES, TOKEN, WALK, WALKERS
from big_walk import call, issue_key, read_overdue_lists, run, set_up, upload

SCANS = int(os.environ.get("SCANS", "1"))


def fill():
    set_up()
    for checkpoint in range(49):
        # The start has no phone, so it's flagged below. A marshal's upload has more rules to pass.
        token = issue_key(checkpoint) if checkpoint > 0 else TOKEN
        for badges in BATCHES:
            for scan in range(SCANS):
                assert upload(checkpoint, badges, scan, token)["recorded"] == BATCH

        # This is the longest reply: everyone is overdue, with every checkpoint flagged.
        if checkpoint == 0:
            overdue = call("overdue", f"{WALK}/overdue")["overdue"]
            assert [walker["offline_checkpoints"] for walker in overdue] == [NAMES] * WALKERS
            assert [walker["likely_stretch"]["to"] for walker in overdue] == [NAMES[49]] * WALKERS
            assert read_overdue_lists() == [{"overdue": overdue[:100], "total": WALKERS}] * 50

    assert upload(0, [WALKERS + 1])["refused"][0]["reason"] == "too_many_walkers"
    call("register", f"{WALK}/walkers", {"walkers": [{"badge": WALKERS + 1, "name": "n"}]}, 409)


def check():
    board = call("board", WALK)
    assert board["counts"]["starters"] == board["counts"]["still_out"] == WALKERS
    assert [stretch["walkers"]["likely"] for stretch in board["stretches"]] == [0] * 99 + [WALKERS]
    assert len(call("overdue", f"{WALK}/overdue")["overdue"]) == WALKERS
    with ThreadPoolExecutor(50) as marshals:
        views = marshals.map(lambda name: call("all marshals", f"{WALK}/checkpoints/{name}"), NAMES)
        assert [view["still_to_come"] for view in views] == [0] * 49 + [WALKERS]
    assert [own["total"] for own in read_overdue_lists()] == [0] * 48 + [WALKERS] * 2
    assert len(call("walker", f"{WALK}/walkers/{WALKERS}")["sightings"]) == 49 * SCANS
    assert call("list", f"{WALK}/walkers?awaited_at={NAMES[1]}&limit=1000")["walkers"] == []

    switch = {"at": datetime.now(timezone.utc).isoformat(), "loop": LOOPS[19]}
    call("switch", f"{WALK}/walkers/{WALKERS}/switch", switch, 204, method="PUT")
    assert [each["badge"] for each in call("list", f"{WALK}/walkers?loop={LOOPS[19]}")["walkers"]] == [WALKERS]

    # The badge that didn't fit holds the start open until it's dismissed.
    gate = f"{WALK}/checkpoints/{NAMES[0]}"
    assert call("close", f"{gate}/close", {}, 409)["error"] == "scan_was_refused"
    [refusal] = call("refusals", f"{gate}/refusals")["refusals"]
    assert refusal.pop("reason") == "too_many_walkers"
    call("dismiss", f"{gate}/dismissals", {"sightings": [refusal]}, 204)
    call("close", f"{gate}/close", {}, 204)
    call("close", f"{WALK}/checkpoints/{NAMES[49]}/close", {}, 409)


def refuse_and_dismiss():
    """Overfills each checkpoint's list of refusals, takes a full upload beside it, and empties it."""
    ahead = (BEGAN + timedelta(days=3)).isoformat()
    sightings = [{"badge": badge, "at": ahead} for badge in range(1, BATCH + 2)]
    paths = [f"{WALK}/checkpoints/{name}" for name in NAMES]
    keys = [issue_key(checkpoint) for checkpoint in range(50)]
    for path, key in zip(paths, keys):
        for batch in (sightings[:BATCH], sightings[1:]):
            assert len(call("refuse", f"{path}/reports", {"sightings": batch}, token=key)["refused"]) == BATCH

    assert upload(1, range(1, BATCH + 1), token=keys[1])["repeated"] == BATCH
    assert call("board", WALK)["checkpoints"][0]["standing"] == "needed_again"
    assert call("close", f"{paths[48]}/close", {}, 409)["error"] == "scan_was_refused"
    for path in paths:
        standing = call("refusals", f"{path}/refusals")
        assert len(standing["refusals"]) == BATCH and standing["has_more"]
        call("dismiss", f"{path}/dismissals", {"sightings": sightings[:BATCH], "more": True}, 204)

    call("close", f"{paths[48]}/close", {}, 204)


run(fill, check, refuse_and_dismiss)
