#!/usr/bin/env python3
"""Sends the built server 25 reports of 10,000 listed tests, and then the largest that it allows."""
import itertools
import json
import string
from concurrent.futures import ThreadPoolExecutor

from built_server import LEAD, as_runner, call, running, timed, timed_call

TESTS = 10_000
MAX_BYTES = 10_000_000
RUNS = [f"build-{number}".ljust(100, "_") for number in range(25)]

def send(key, run, report):
    """Returns the matched and unlisted counts, and how many seconds they took."""
    (status, body), seconds = timed(run[:12], lambda: as_runner(key, f"runs/{run}", report))
    assert status == 200, (status, body)
    counts = json.loads(body)
    return (counts["matched"], counts["unlisted"]), seconds

def suite_of(cases):
    return f"<testsuite>{''.join(cases)}</testsuite>".encode()

def unlisted(search=""):
    query = {"search": search, "page_size": 100}
    return timed_call("reports/unlisted", query=query)

def pass_every_test(key):
    report = suite_of(f'<testcase classname="shop" name="test {i}"/>' for i in range(TESTS))
    assert send(key, "first", report)[0] == (0, TESTS)
    behavior_id = call("behaviors/add", details={"name": "Paying"})
    keys = [f"shop > test {i}" for i in range(TESTS)]
    assert timed_call("reports/add_unlisted", lines=keys, behavior_ids=[behavior_id]) == TESTS
    for run in RUNS:
        counts, seconds = send(key, run, report)
        assert counts == (TESTS, 0) and seconds < 10

def check_the_results():
    tests = timed_call("catalog/list", selection="all")
    assert len(tests) == TESTS and not any(test["marks"] for test in tests)
    with ThreadPoolExecutor(4) as callers:
        for results in callers.map(lambda it: call("reports/results_of", test_id=it["id"]), tests):
            assert [(it["run"], it["verdict"]) for it in results] == [(run, "passed") for run in RUNS[5:]]

def send_the_largest(key):
    count = (MAX_BYTES - len(suite_of([]))) // len('<testcase name="abcd"/>')
    names = itertools.islice(itertools.product(string.ascii_lowercase, repeat=4), count)
    most_tests = suite_of(f'<testcase name="{"".join(name)}"/>' for name in names).ljust(MAX_BYTES)
    assert as_runner(key, "runs/most-tests", most_tests + b" ")[0] == 413
    assert send(key, "most-tests", most_tests)[0] == (0, count)
    assert unlisted()["total"] == count
    assert [it["name"] for it in unlisted("test")["rows"]] == ["test"]

    depth = (MAX_BYTES - 100) // len("<s></s>")
    deepest = b"<s>" * depth + b'<testcase classname="shop" name="test 1"/>' + b"</s>" * depth
    assert send(key, "deepest", deepest)[0] == (1, 0)
    longest_name = suite_of([f'<testcase name="{"É" * (MAX_BYTES // 2 - 50)}"/>'])
    assert send(key, "longest-name", longest_name)[0] == (0, 0)
    most_entries = suite_of(["<testcase/>"] * (MAX_BYTES // 11 - 10))
    assert send(key, "most-entries", most_entries)[0] == (0, 0)

with running():
    call("account/sign_in", **LEAD)
    key = call("keys/create", name="CI")
    pass_every_test(key)
    check_the_results()

with running():
    check_the_results()
    send_the_largest(key)
