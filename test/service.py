"""Starts the built server and calls it, for the scripts beside this file."""
import contextlib
import datetime
import json
import os
import subprocess
import time
import urllib.error
import urllib.request

ADMIN = "the-admin-token-for-this-script"
KERALA = datetime.timezone(datetime.timedelta(minutes=330))


def day(ahead):
    return str(datetime.datetime.now(KERALA).date() + datetime.timedelta(days=ahead))


def call(method, path, body=None, token=ADMIN):
    request = urllib.request.Request(
        os.environ["URL"] + path,
        method=method,
        data=None if body is None else json.dumps(body).encode(),
        headers={"authorization": f"Bearer {token}", "content-type": "application/json"},
    )
    try:
        with urllib.request.urlopen(request, timeout=60) as reply:
            return json.loads(reply.read() or "null")
    except urllib.error.HTTPError as error:
        raise AssertionError(f"{method} {path}: {error.code} {error.read()}") from None


def every_item(path):
    items, after = [], ""
    while after is not None:
        page = call("GET", f"{path}?after={after}")
        items += page["items"]
        after = page.get("next")
    return items


def wait_until_up():
    for _ in range(300):
        try:
            return urllib.request.urlopen(os.environ["URL"] + "/healthz", timeout=5).close()
        except OSError:
            time.sleep(0.1)
    raise AssertionError("the server didn't start")


@contextlib.contextmanager
def running_server():
    server = subprocess.Popen([os.environ["PROGRAM"]], env={**os.environ, "ADMIN_TOKEN": ADMIN})
    try:
        wait_until_up()
        yield
    finally:
        server.terminate()
        server.wait()
