#!/usr/bin/env python3
"""Starts the built server on data from the last version that had no reports, and sends some.

before_reports.zip was saved by commit b41e640. Paying has three tests in the suite "pay": "card" has
been quarantined and restored, "cash" has always worked, and "wallet" is in quarantine.
"""
import pathlib
import zipfile

from built_server import LEAD, as_runner, call, running

REPORT = b"""<testsuite>
  <testcase classname="pay" name="card"><failure/></testcase>
  <testcase classname="pay" name="card"/>
  <testcase classname="pay" name="wallet"/>
</testsuite>"""


def marks_and_result_counts():
    return {
        it["test"]["details"]["name"]: (it["marks"], len(call("reports/results_of", test_id=it["id"])))
        for it in call("catalog/list", selection="all")
    }


with zipfile.ZipFile(pathlib.Path(__file__).with_suffix(".zip")) as saved:
    saved.extractall("data")

with running():
    call("account/sign_in", **LEAD)
    assert marks_and_result_counts() == {"card": ([], 0), "cash": ([], 0), "wallet": ([], 0)}
    assert call("behaviors/totals")["idle"] == 0

    key = call("keys/create", name="CI")
    assert as_runner(key, "skip-list") == (200, "pay > wallet\n")
    for number in range(10):
        assert as_runner(key, f"runs/build-{number}", REPORT) == (200, '{"matched":2,"unlisted":0}')
    assert marks_and_result_counts() == {
        "card": (["flaky"], 10),
        "cash": ([], 0),
        "wallet": (["ready_to_return"], 10),
    }
