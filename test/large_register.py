#!/usr/bin/env python3
"""Fills the built server with 2,000 tests, and has eight callers race to quarantine them all.

Every behavior has to end up with one guard, which is waiting for the lead.
"""
import datetime
from concurrent.futures import ThreadPoolExecutor

from built_server import LEAD, call, running, timed_call

BEHAVIORS = 200
TESTS_EACH = 10


def add_behavior_and_tests(number):
    behavior_id = call("behaviors/add", details={"name": f"Behavior {number}"})
    return [
        call("catalog/add", details={"name": f"test {number}.{i}"}, behavior_ids=[behavior_id])
        for i in range(TESTS_EACH)
    ]


def quarantine(test_id):
    next_week = datetime.date.today() + datetime.timedelta(days=7)
    call("removals/quarantine", id=test_id, reason="Times out", due=next_week.isoformat())


def play():
    call("account/sign_in", **LEAD)
    with ThreadPoolExecutor(8) as callers:
        groups = list(callers.map(add_behavior_and_tests, range(BEHAVIORS)))
        list(callers.map(quarantine, [test_id for group in groups for test_id in group]))

    assert timed_call("behaviors/totals") == {
        "unguarded": 0,
        "one_guard": BEHAVIORS,
        "idle": 0,
        "quarantined": BEHAVIORS * (TESTS_EACH - 1),
        "overdue": 0,
        "waiting": BEHAVIORS,
    }
    assert [it["guard_count"] for it in timed_call("behaviors/list")] == [1] * BEHAVIORS
    assert len(timed_call("catalog/list", selection="all")) == BEHAVIORS * TESTS_EACH


with running():
    play()
