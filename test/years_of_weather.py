#!/usr/bin/env python3
"""Runs the built server on a million reports, with airports whose last one is new, old or missing."""

import os
import subprocess
import time
from contextlib import contextmanager

from harness import ADMIN, FUTURE, expect, ok, serving

# OLD1 and OLD2 have only the oldest reports, which have expired, and 150 flights were released on
# them. LONG's only report is as old, but still good. Thirty other airports share the rest.
RECORD = f"""
    begin;
    insert into airport select 'B' || lpad(n::text, 3, '0') from generate_series(0, 29) as n;
    insert into airport values ('OLD1'), ('OLD2'), ('LONG');
    insert into weather_report (airport, report, expires_at, entered_by, entered_at) values
      ('OLD1', 'CAVOK', '2020-01-02Z', 2, '2020-01-01Z'),
      ('OLD2', 'CAVOK', '2020-01-02Z', 2, '2020-01-01Z'),
      ('LONG', 'CAVOK', '{FUTURE}', 2, '2020-01-01Z'),
      ('B000', 'CAVOK', '2020-01-02Z', 2, '2020-01-01Z');
    insert into flight (number, captain_id, departs_at, version)
      select 'ST' || n, 3, '2020-01-01 12:00Z', 1 from generate_series(1, 150) as n;
    insert into release (flight_id, version, captain_id, departs_at, origin, via, destination,
        alternate, total_fuel_kg, component_count, drafted_by, drafted_at)
      select id, 1, 3, departs_at, 'B000', '{{}}', 'OLD1', 'OLD2', 70, 1, 2, '2020-01-01Z' from flight;
    insert into fuel_component select id, 'trip', 70 from release;
    insert into signature select release.id, role, account.id, '2020-01-01 11:00Z'
      from release, account where account.id in (2, 3);
    commit;

    -- Checking the foreign keys afterwards is much quicker than checking each row.
    alter table weather_report
      drop constraint weather_report_airport_fkey, drop constraint weather_report_entered_by_fkey;
    insert into weather_report (airport, report, expires_at, entered_by, entered_at)
      select 'B' || lpad((n % 30)::text, 3, '0'), '27008KT 10SM FEW040', '{FUTURE}', 2,
        timestamptz '2020-01-02Z' + n * interval '2 minutes'
      from generate_series(1, 1000000) as n;
    alter table weather_report
      add foreign key (airport) references airport, add foreign key (entered_by) references account;
    analyze account, airport, flight, fuel_component, release, signature, weather_report;
"""


def sql(statements):
    psql = ["psql", "-XqAt", "-v", "ON_ERROR_STOP=1", os.environ["DATABASE_URL"]]
    return subprocess.run(psql, input=statements, text=True, stdout=subprocess.PIPE, check=True).stdout


def drafted_flight(dispatcher, origin, destination):
    body = {"number": "ST1", "captain_id": 3, "departs_at": FUTURE}
    flight = f"/flights/{ok(dispatcher, 'POST', '/flights', body)['id']}"
    ok(dispatcher, "POST", f"{flight}/releases", {
        "based_on": 0,
        "route": {"origin": origin, "via": [], "destination": destination},
        "alternate": origin,
        "fuel": {"total_kg": 70, "components": {"trip": 70}},
    })
    return flight


def quick_page(supervisor, path):
    """Takes the best of three, since other tests are using this machine."""
    times = []
    for _ in range(3):
        started = time.monotonic()
        page = ok(supervisor, "GET", path)
        times.append(time.monotonic() - started)
    print(f"{path} took {min(times):.3f} s")
    assert min(times) < 0.5, times
    return page["items"]


def other_lookups(dispatcher, captain):
    """Postgres may plan a statement anew once it has been sent five times, so each is sent more."""
    for _ in range(8):
        for airport, status in [("B001", 200), ("OLD1", 200), ("LONG", 200), ("NONE", 404)]:
            expect(status, captain, "GET", f"/weather/{airport}")

    for n in range(1, 9):
        for airport, code in [("OLD1", "weather_expired"), ("NONE", "weather_missing")]:
            flight = drafted_flight(dispatcher, "B001", airport)
            assert ok(captain, "GET", flight)["blockers"][0] == {"reason": code, "airport": airport}
            assert expect(409, captain, "POST", f"{flight}/releases/1/signatures")["code"] == code
            ok(dispatcher, "POST", f"{flight}/cancellation", {"reason": "No weather"})

        flight = drafted_flight(dispatcher, "B001", "LONG")
        for signer in [dispatcher, captain]:
            ok(signer, "POST", f"{flight}/releases/1/signatures")
        for leaving, airports in [(flight, ["B001", "LONG"]), (f"/flights/{n}", ["B000", "OLD1", "OLD2"])]:
            weather = ok(captain, "POST", f"{leaving}/releases/1/departure")["weather"]
            assert [report["airport"] for report in weather] == airports, weather


def lists(dispatcher, supervisor):
    late = quick_page(supervisor, "/unreleased-flights?with_warnings=true&from=2000-01-01T00:00:00Z")
    warned = [[warning["airport"] for warning in item["warnings"]] for item in late]
    assert warned == [["OLD1", "OLD2"]] * 100, warned

    for n in range(10):
        drafted_flight(dispatcher, f"NA{n:02}", f"NB{n:02}")
    upcoming = quick_page(supervisor, "/unreleased-flights")
    reasons = [[blocker["reason"] for blocker in item["blockers"]] for item in upcoming]
    assert reasons == [["weather_missing"] * 2 + ["unsigned"] * 2] * 10, reasons


def reports_read():
    """A connection's counts are only sure to be in once it has closed."""
    others = """
        select count(*) from pg_stat_activity
        where datname = current_database() and usename = current_user and pid <> pg_backend_pid()"""
    deadline = time.monotonic() + 60
    while int(sql(others)) > 0:
        assert time.monotonic() < deadline, "the server's connections are still open"
        time.sleep(0.1)
    return int(sql("""
        select seq_tup_read + (select sum(idx_tup_read) from pg_stat_user_indexes where relid = whole.relid)
        from pg_stat_user_tables as whole where relname = 'weather_report'"""))


@contextmanager
def reading_few_reports():
    """Counts what Postgres reads for any statement or rule. One airport's history is over the limit."""
    before = reports_read()
    with serving():
        yield
    count = reports_read() - before
    print(f"{count} reports were read")
    assert 0 < count < 10_000, count


def main():
    with serving():
        dispatcher, captain, supervisor = (
            ok(ADMIN, "POST", "/accounts", {"name": role, "role": role})["token"]
            for role in ["dispatcher", "captain", "supervisor"]
        )
    sql(RECORD)
    with reading_few_reports():
        other_lookups(dispatcher, captain)
    with reading_few_reports():
        lists(dispatcher, supervisor)


main()
