#!/usr/bin/env python3
"""Starts the built server on data that an earlier version saved, and that this one would refuse.

older_data.zip was saved by commit 1c5a8b8. Besides the lead, it has the developers ann and bo, and
invitations to cy and di. Di's name is U+3164, and the other three are all called "Ann". One
behavior, its one test, and the reason for Bo's request to delete that are each U+3164 too.
"""
import json
import pathlib
import urllib.error
import zipfile

from built_server import LEAD, call, running

INVISIBLE = "\u3164"


def person(mailbox):
    return next(it for it in call("people/list") if it["email"] == f"{mailbox}@example.com")


def rename(mailbox, name):
    held = person(mailbox)
    change = {"was": {"name": held["name"]}, "now": {"name": name}}
    call("people/rename", id=held["id"], change=change)


def work_as_a_namesake():
    call("account/sign_in", email="bo@example.com", password="a-password")
    [behavior] = call("behaviors/list")
    [listed] = call("catalog/list", selection="all")
    assert listed["test"]["request"]["reason"] == INVISIBLE
    for module, row, field in [("behaviors", behavior, "area"), ("catalog", listed["test"], "suite")]:
        was = row["details"]
        assert was["name"] == INVISIBLE
        for edit in [{field: "shop"}, {"name": "Paying"}]:
            was = call(f"{module}/update", id=row["id"], change={"was": was, "now": was | edit})
        assert (was["name"], was[field]) == ("Paying", "shop")


def approve_the_request():
    [listed] = call("catalog/list", selection="waiting")
    seen = {"test": listed["test"], "would_unguard": listed["would_unguard"]}
    call("requests/approve", seen=seen, note="")
    assert call("catalog/list", selection="all") == []


def manage_the_namesakes():
    assert [it["name"] for it in call("people/list")[1:]] == ["Ann", "Ann", "Ann", INVISIBLE]
    bo_id = person("bo")["id"]
    for held, role in [("developer", "lead"), ("lead", "developer")]:
        call("people/set_role", seen={"id": bo_id, "role": held}, role=role)
    for is_disabled in [True, False]:
        call("people/set_disabled", id=bo_id, is_disabled=is_disabled)
    call("people/invite", name="Ann", email="cy@example.com", role="lead")
    call("people/invite", name=INVISIBLE, email="di@example.com", role="developer")


def rename_the_namesakes():
    try:
        rename("bo", "ANN")
        raise SystemExit("A namesake was renamed to a name that isn't free.")
    except urllib.error.HTTPError as refusal:
        assert "already called" in json.load(refusal)["message"]

    for name in ["Bo", "Cy", "Di", "ANN"]:
        rename(name.lower(), name)
    assert [it["name"] for it in call("people/list")[1:]] == ["ANN", "Bo", "Cy", "Di"]


with zipfile.ZipFile(pathlib.Path(__file__).with_suffix(".zip")) as saved:
    saved.extractall("data")

with running():
    work_as_a_namesake()
    call("account/sign_in", **LEAD)
    approve_the_request()
    manage_the_namesakes()
    rename_the_namesakes()
