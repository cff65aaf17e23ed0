#!/usr/bin/env python3
"""Runs the built server on a million reports, with airports whose last one is new, old or missing."""

import json
import os
import subprocess
import time
import urllib.error
import urllib.request

ADMIN = "the-admin-token-for-this-script"
FUTURE = "2999-01-01T12:00:00Z"
opener = urllib.request.build_opener(urllib.request.ProxyHandler({}))

# OLD1 and OLD2 have only the oldest reports, which have expired, and 150 flights were released on
# them. LONG's only report is as old, but still good. Thirty other airports share the rest.
RECORD = f"""
    begin;
    insert into airport select 'B' || lpad(n::text, 3, '0') from generate_series(0, 29) as n;
    insert into airport values ('OLD1'), ('OLD2'), ('LONG');
    insert into weather_report (airport, report, expires_at, entered_by, entered_at) values
      ('OLD1', 'CAVOK', '2020-01-02Z', 2, '2020-01-01Z'),
      ('OLD2', 'CAVOK', '2020-01-02Z', 2, '2020-01-01Z'),
      ('LONG', 'CAVOK', '{FUTURE}', 2, '2020-01-01Z'),
      ('B000', 'CAVOK', '2020-01-02Z', 2, '2020-01-01Z');
    insert into flight (number, captain_id, departs_at, version)
      select 'ST' || n, 3, '2020-01-01 12:00Z', 1 from generate_series(1, 150) as n;
    insert into release (flight_id, version, captain_id, departs_at, origin, via, destination,
        alternate, total_fuel_kg, component_count, drafted_by, drafted_at)
      select id, 1, 3, departs_at, 'B000', '{{}}', 'OLD1', 'OLD2', 70, 1, 2, '2020-01-01Z' from flight;
    insert into fuel_component select id, 'trip', 70 from release;
    insert into signature select release.id, role, account.id, '2020-01-01 11:00Z'
      from release, account where account.id in (2, 3);
    commit;

    insert into weather_report (airport, report, expires_at, entered_by, entered_at)
      select 'B' || lpad((n % 30)::text, 3, '0'), '27008KT 10SM FEW040', '{FUTURE}', 2,
        timestamptz '2020-01-02Z' + n * interval '2 minutes'
      from generate_series(1, 1000000) as n;
    analyze;
"""


def sql(statements):
    psql = ["psql", "-XqAt", "-v", "ON_ERROR_STOP=1", os.environ["DATABASE_URL"]]
    return subprocess.run(psql, input=statements, text=True, stdout=subprocess.PIPE, check=True).stdout


def call(token, path, expected, body=None):
    """It's a POST if it has a body."""
    request = urllib.request.Request(
        os.environ["URL"] + path,
        data=None if body is None else json.dumps(body).encode(),
        headers={"authorization": f"Bearer {token}", "content-type": "application/json"},
    )
    try:
        reply = opener.open(request, timeout=60)
    except urllib.error.HTTPError as refusal:
        reply = refusal
    with reply:
        shown = json.load(reply)
    assert reply.status == expected, (path, reply.status, shown)
    return shown


def wait_until_up():
    for _ in range(600):
        try:
            return opener.open(os.environ["URL"] + "/healthz", timeout=5).close()
        except OSError:
            time.sleep(0.1)
    raise AssertionError("the server didn't start")


def drafted_flight(dispatcher, origin, destination):
    body = {"number": "ST1", "captain_id": 3, "departs_at": FUTURE}
    flight = f"/flights/{call(dispatcher, '/flights', 201, body)['id']}"
    call(dispatcher, f"{flight}/releases", 201, {
        "based_on": 0,
        "route": {"origin": origin, "via": [], "destination": destination},
        "alternate": origin,
        "fuel": {"total_kg": 70, "components": {"trip": 70}},
    })
    return flight


def quick_page(supervisor, path):
    """Takes the best of three, since other tests are using this machine."""
    times = []
    for _ in range(3):
        started = time.monotonic()
        page = call(supervisor, path, 200)
        times.append(time.monotonic() - started)
    print(f"{path} took {min(times):.3f} s")
    assert min(times) < 0.5, times
    return page["items"]


def lists(dispatcher, supervisor):
    late = quick_page(supervisor, "/unreleased-flights?with_warnings=true&from=2000-01-01T00:00:00Z")
    warned = [[warning["airport"] for warning in item["warnings"]] for item in late]
    assert warned == [["OLD1", "OLD2"]] * 100, warned

    for n in range(10):
        drafted_flight(dispatcher, f"NA{n:02}", f"NB{n:02}")
    upcoming = quick_page(supervisor, "/unreleased-flights")
    reasons = [[blocker["reason"] for blocker in item["blockers"]] for item in upcoming]
    assert reasons == [["weather_missing"] * 2 + ["unsigned"] * 2] * 10, reasons


def main():
    server = subprocess.Popen([os.environ["PROGRAM"]], env={**os.environ, "ADMIN_TOKEN": ADMIN})
    try:
        wait_until_up()
        dispatcher, captain, supervisor = (
            call(ADMIN, "/accounts", 201, {"name": role, "role": role})["token"]
            for role in ["dispatcher", "captain", "supervisor"]
        )
        sql(RECORD)
        lists(dispatcher, supervisor)
    finally:
        server.terminate()
        server.wait(60)


main()
