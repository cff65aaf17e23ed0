"""What the scripts share: starting the built server, and calling it. It isn't a script itself."""

import json
import os
import subprocess
import time
import urllib.error
import urllib.request
from contextlib import contextmanager

ADMIN = "the-admin-token-for-this-script"
FUTURE = "2999-01-01T12:00:00Z"
opener = urllib.request.build_opener(urllib.request.ProxyHandler({}))


def port_of(server):
    return int(os.environ["PORT"]) + server


def wait_until_up(server):
    for _ in range(600):
        try:
            return opener.open(f"http://127.0.0.1:{port_of(server)}/healthz", timeout=5).close()
        except OSError:
            time.sleep(0.1)
    raise AssertionError("the server didn't start")


@contextmanager
def serving(copies=1):
    """The copies share the script's database, and are numbered from 0."""
    processes = []
    try:
        for server in range(copies):
            settings = {**os.environ, "PORT": str(port_of(server)), "ADMIN_TOKEN": ADMIN}
            processes.append(subprocess.Popen([os.environ["PROGRAM"]], env=settings))
            wait_until_up(server)
        yield
    finally:
        for process in processes:
            process.terminate()
        for process in processes:
            process.wait(60)


def call(token, method, path, body=None, server=0, key=None):
    """Returns the reply's status and its JSON."""
    request = urllib.request.Request(
        f"http://127.0.0.1:{port_of(server)}{path}",
        data=None if body is None else json.dumps(body).encode(),
        method=method,
        headers={"authorization": f"Bearer {token}", "content-type": "application/json"},
    )
    if key is not None:
        request.add_header("idempotency-key", key)
    try:
        reply = opener.open(request, timeout=60)
    except urllib.error.HTTPError as refusal:
        reply = refusal
    with reply:
        return reply.status, json.load(reply)


def expect(expected, token, method, path, body=None):
    status, reply = call(token, method, path, body)
    assert status == expected, (method, path, status, reply)
    return reply


def ok(token, method, path, body=None):
    return expect(201 if method == "POST" else 200, token, method, path, body)


def all_pages(token, path):
    page = ok(token, "GET", path)
    items = page["items"]
    while page.get("next"):
        page = ok(token, "GET", f"{path}{'&' if '?' in path else '?'}after={page['next']}")
        items += page["items"]
    return items
