"""Runs the built server for a script, and calls its exports and the runner's routes."""
import contextlib
import json
import os
import subprocess
import time
import urllib.error
import urllib.request

LEAD = {"email": "lead@example.com", "password": "a-password"}
URL = os.environ["URL"].rstrip("/")

browser = urllib.request.build_opener(
    urllib.request.ProxyHandler({}), urllib.request.HTTPCookieProcessor()
)


def call(export, **arguments):
    body = json.dumps(arguments).encode()
    headers = {"content-type": "application/json"}
    request = urllib.request.Request(f"{URL}/_calls/{export}", body, headers)
    with browser.open(request, timeout=30) as reply:
        return json.load(reply)


def as_runner(key, path, report=None):
    """Returns the status and the body. This sends no cookie."""
    method = "GET" if report is None else "PUT"
    headers = {"authorization": f"Bearer {key}", "content-type": "application/xml"}
    request = urllib.request.Request(f"{URL}/runner/{path}", report, headers, method=method)
    job = urllib.request.build_opener(urllib.request.ProxyHandler({}))
    try:
        with job.open(request, timeout=60) as reply:
            return reply.status, reply.read().decode()
    except urllib.error.HTTPError as refusal:
        return refusal.code, refusal.read().decode()


def timed(name, work):
    """Prints how long the work took. Returns its result, and that time in seconds."""
    start = time.monotonic()
    result = work()
    seconds = time.monotonic() - start
    print(f"{name} took {seconds * 1000:.0f} ms")
    return result, seconds


def timed_call(export, **arguments):
    return timed(export, lambda: call(export, **arguments))[0]


def wait_for_server():
    for _ in range(300):
        try:
            return browser.open(f"{URL}/healthz", timeout=5).close()
        except OSError:
            time.sleep(0.1)
    raise SystemExit("The server didn't start.")


@contextlib.contextmanager
def running():
    settings = {"ADMIN_EMAIL": LEAD["email"], "ADMIN_PASSWORD": LEAD["password"], "SMTP": "log"}
    server = subprocess.Popen([os.environ["PROGRAM"]], env=os.environ | settings)
    try:
        wait_for_server()
        yield
    finally:
        server.terminate()
        server.wait()
