#!/usr/bin/env python3
"""Gives each of 20,000 walkers a finish that's too soon and a withdrawal from behind them, and sends
the most bad badges that an upload can hold. After a kill, everyone must still be out.
"""
from datetime import timedelta

from big_walk import BATCH, BATCHES, BEGAN, LOOPS, NAMES, WALK, WALKERS, call, issue_key, run, set_up, upload

GATE, FINISH = (f"{WALK}/checkpoints/{name}" for name in (NAMES[0], NAMES[49]))
TOO_SOON, LATE = ((BEGAN + after).isoformat() for after in (timedelta(minutes=2), timedelta(days=1)))
BAD = [{"badge": n + 1 - 10**15, "at": LATE} for n in range(BATCH)]


def fill():
    set_up()
    for badges in BATCHES:
        for checkpoint in (0, 48):
            upload(checkpoint, badges)
        finishes = [{"badge": badge, "at": TOO_SOON, "loop": LOOPS[1]} for badge in badges]
        assert call("upload", f"{FINISH}/reports", {"sightings": finishes})["recorded"] == BATCH
        strays = [{"badge": badge, "at": LATE} for badge in badges]
        assert call("upload", f"{GATE}/reports", {"sightings": strays, "withdrawals": strays})["recorded"] == 2 * BATCH

    refused = call("bad badges", f"{GATE}/reports", {"sightings": BAD, "withdrawals": BAD}, token=issue_key(0))["refused"]
    assert [refusal["reason"] for refusal in refused] == ["bad_badge"] * 2 * BATCH


def check():
    counts = call("board", WALK)["counts"]
    assert counts["starters"] == counts["still_out"] == WALKERS
    assert len(call("overdue", f"{WALK}/overdue")["overdue"]) == WALKERS
    assert [refusal["badge"] for refusal in call("refusals", f"{GATE}/refusals")["refusals"]] == [scan["badge"] for scan in BAD]
    call("dismiss", f"{GATE}/dismissals", {"sightings": BAD}, 204)
    call("close", f"{GATE}/close", {}, 204)
    assert call("close", f"{FINISH}/close", {}, 409)["error"] == "walkers_to_come"


run(fill, check)
