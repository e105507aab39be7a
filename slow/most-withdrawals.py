#!/usr/bin/env python3
"""Asks for the longest overdue list: 20,000 walkers, each with 199 withdrawals from behind them.

Like a script in test/, it needs an empty folder to start in, and PROGRAM, PORT and URL.
"""
import sys
from datetime import timedelta
from pathlib import Path

sys.path.insert(0, str(Path(__file__).resolve().parent.parent / "test"))
from big_walk import BATCH, BATCHES, BEGAN, NAMES, WALK, WALKERS, call, issue_key, read_overdue_lists, run, set_up, upload

WITHDRAWALS = 199


def fill():
    set_up()
    key = issue_key(0)
    for badges in BATCHES:
        upload(1, badges)
        for n in range(WITHDRAWALS):
            at = (BEGAN + timedelta(hours=1, minutes=n)).isoformat()
            body = {"withdrawals": [{"badge": badge, "at": at} for badge in badges]}
            assert call("withdraw", f"{WALK}/checkpoints/{NAMES[0]}/reports", body, token=key)["recorded"] == BATCH


def check():
    assert call("board", WALK)["counts"]["still_out"] == WALKERS
    assert len(call("walker", f"{WALK}/walkers/1")["checkpoint_withdrawals"]) == WITHDRAWALS
    call("close", f"{WALK}/checkpoints/{NAMES[49]}/close", {}, 409)
    overdue = call("overdue", f"{WALK}/overdue")["overdue"]
    assert [len(walker["checkpoint_withdrawals"]) for walker in overdue] == [WITHDRAWALS] * WALKERS
    assert read_overdue_lists()[1:] == [{"overdue": overdue[:100], "total": WALKERS}] * 49


run(fill, check)
