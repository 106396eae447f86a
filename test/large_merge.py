#!/usr/bin/env python3
"""Searches 10,000 tests that have the longest names, and merges two that have 1,500 behaviors each."""
from concurrent.futures import ThreadPoolExecutor

from built_server import LEAD, as_runner, call, running, timed_call

TESTS = 10_000
BEHAVIORS = 2_000
SUITE = "é" * 200

def add_other_tests():
    names = [f"test {i} ".ljust(200, "é") for i in range(TESTS)]
    cases = "".join(f'<testcase classname="{SUITE}" name="{name}"/>' for name in names)
    key = call("keys/create", name="CI")
    assert as_runner(key, "runs/first", f"<testsuite>{cases}</testsuite>".encode())[0] == 200
    for first in range(0, TESTS, 100):
        keys = [f"{SUITE} > {name}" for name in names[first : first + 100]]
        assert call("reports/add_unlisted", lines=keys, behavior_ids=[]) == 100

def add_behavior(number):
    return call("behaviors/add", details={"name": f"Behavior {number}"})

with running():
    call("account/sign_in", **LEAD)
    add_other_tests()
    with ThreadPoolExecutor(8) as callers:
        ids = list(callers.map(add_behavior, range(BEHAVIORS)))
    card = call("catalog/add", details={"name": "card"}, behavior_ids=ids[500:])
    visa = call("catalog/add", details={"name": "visa"}, behavior_ids=ids[:-500])

    for search, count in [("", 50), ("visa", 1), ("e " * 100_000, 50), ("w" * 200_000, 0)]:
        assert len(timed_call("merges/candidates", duplicate_id=card, search=search)) == count
    shown = timed_call("merges/preview", duplicate_id=card, kept_id=visa)["possible"]
    timed_call("merges/merge", seen=shown)
    assert [it["id"] for it in call("catalog/one", id=visa)["test"]["behaviors"]] == ids
    assert [it["guard_count"] for it in timed_call("behaviors/list")] == [1] * BEHAVIORS
