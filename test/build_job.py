#!/usr/bin/env python3
"""Runs the build job that README.md prints against the built server, with a stand-in for run-tests."""
import datetime
import itertools
import os
import pathlib
import re
import shutil
import subprocess
import tempfile

from built_server import LEAD, URL, call, running

README = pathlib.Path(__file__).resolve().parent.parent / "README.md"
[JOB] = re.findall(r"```sh\n(.*?)```", README.read_text(), re.DOTALL)

# MAIN and QUARANTINED hold what each run does, as shell commands.
RUN_TESTS = """#!/bin/sh
report=$4
case $1 in
  --except-from) eval "$MAIN" ;;
  --only-from) eval "$QUARANTINED" ;;
esac
"""


def writing(report, status=0):
    return f"echo '{report}' > \"$report\"; exit {status}"


def report_of(**children):
    cases = (f'<testcase classname="pay" name="{n}">{c}</testcase>' for n, c in children.items())
    return f"<testsuite>{''.join(cases)}</testsuite>"


MAIN_PASSES = writing(report_of(amex="", card="", wallet=""))
WALLET_FAILS = writing(report_of(amex="", card="", wallet="<failure/>"), 1)
VISA_PASSES = writing(report_of(visa=""))
CRASHES = "kill -KILL $$"
HAS_NO_TESTCASE = writing(report_of())
IS_CUT_SHORT = writing(report_of(visa="")[:40])

build_numbers = itertools.count(1)


def new_folder():
    return tempfile.mkdtemp(dir=".")


def results(name):
    return [(it["run"], it["verdict"]) for it in call("reports/results_of", test_id=ids[name])]


def build(folder, main, quarantined, **overrides):
    """Returns the job's status, whether it warned, and the verdicts that each test gained."""
    settings = {
        "PATH": f"{os.getcwd()}:{os.environ['PATH']}",
        "no_proxy": "*",
        "KEY": key,
        "REGISTER": URL,
        "BUILD_NUMBER": str(next(build_numbers)),
        "MAIN": main,
        "QUARANTINED": quarantined,
    } | overrides
    before = {name: results(name) for name in ids}
    job = subprocess.run(
        ["sh", "-c", JOB], cwd=folder, env=os.environ | settings, capture_output=True, timeout=60
    )
    gained = {name: it[1] for name in ids for it in results(name) if it not in before[name]}
    return job.returncode, b"warning" in job.stderr.lower(), gained


def used_folder():
    folder = new_folder()
    assert build(folder, MAIN_PASSES, VISA_PASSES)[0] == 0
    return folder


def keep_one_folder():
    folder = new_folder()
    for quarantined in [VISA_PASSES] + [CRASHES] * 9:
        build(folder, MAIN_PASSES, quarantined)
    counts = (len(results("visa")), len(results("wallet")))
    assert counts == (1, 10), counts
    assert call("catalog/one", id=ids["visa"])["marks"] == []
    status, _, gained = build(folder, CRASHES, CRASHES)
    assert status != 0 and gained == {}, (status, gained)


def lose_the_quarantined_report():
    for quarantined in [CRASHES, HAS_NO_TESTCASE, IS_CUT_SHORT]:
        for main, status, wallet in [(MAIN_PASSES, 0, "passed"), (WALLET_FAILS, 1, "failed")]:
            outcome = build(new_folder(), main, quarantined)
            gained = {"amex": "passed", "card": "passed", "wallet": wallet}
            assert outcome == (status, True, gained), (quarantined, outcome)


# Ways for a run to leave no report that the server accepts, whatever it exits with.
NO_REPORT = [
    CRASHES,
    HAS_NO_TESTCASE,
    IS_CUT_SHORT,
    "exit 0",
    ': > "$report"',
    'head -c 10000001 /dev/zero > "$report"',
]


def try_every_pair_of_runs():
    """The main run alone decides the status, and each result comes from a run of this build."""
    all_pass = {"amex": "passed", "card": "passed", "wallet": "passed"}
    main_runs = [
        (MAIN_PASSES, 0, all_pass),
        (WALLET_FAILS, 1, all_pass | {"wallet": "failed"}),
        (writing(report_of(card="<error/>"), 7), 7, {"card": "failed"}),
    ]
    quarantined_runs = [
        (VISA_PASSES, {"visa": "passed"}),
        (writing(report_of(visa="<failure/>"), 1), {"visa": "failed"}),
        ('rm -f ./*; mkdir "$report"', {}),
    ] + [(run, {}) for run in NO_REPORT]

    for is_kept in [False, True]:
        for main, status, from_main in main_runs:
            for quarantined, from_quarantined in quarantined_runs:
                outcome = build(used_folder() if is_kept else new_folder(), main, quarantined)
                expected = (status, not from_quarantined, from_main | from_quarantined)
                assert outcome == expected, (is_kept, main, quarantined, outcome)
        for main in NO_REPORT:
            status, _, gained = build(used_folder() if is_kept else new_folder(), main, VISA_PASSES)
            assert status != 0 and gained == {}, (is_kept, main, status, gained)


def leave_what_cannot_be_removed():
    folder = new_folder()
    for quarantined in ['mkdir "$report"', VISA_PASSES]:
        assert build(folder, MAIN_PASSES, quarantined)[:2] == (0, True)


def lose_the_skip_list():
    status, _, gained = build(used_folder(), MAIN_PASSES, VISA_PASSES, KEY="revoked")
    assert status != 0 and gained == {}, (status, gained)


def empty_the_quarantine():
    folder = used_folder()
    call("removals/restore", seen=call("catalog/one", id=ids["visa"])["test"], note="")
    status, has_warned, gained = build(folder, MAIN_PASSES, VISA_PASSES)
    assert (status, has_warned, sorted(gained)) == (0, False, ["amex", "card", "wallet"])


if not shutil.which("curl"):
    pathlib.Path(os.environ["SKIP_FILE"]).write_text("The build job needs curl.")
    raise SystemExit

pathlib.Path("run-tests").write_text(RUN_TESTS)
os.chmod("run-tests", 0o755)
with running():
    call("account/sign_in", **LEAD)
    key = call("keys/create", name="CI")
    paying = call("behaviors/add", details={"name": "Paying"})
    ids = {
        name: call("catalog/add", details={"name": name, "suite": "pay"}, behavior_ids=[paying])
        for name in ["amex", "card", "visa", "wallet"]
    }
    next_week = datetime.date.today() + datetime.timedelta(days=7)
    call("removals/quarantine", id=ids["visa"], reason="Times out", due=str(next_week))
    keep_one_folder()
    lose_the_quarantined_report()
    try_every_pair_of_runs()
    leave_what_cannot_be_removed()
    lose_the_skip_list()
    empty_the_quarantine()
