#!/usr/bin/env python3
"""Runs two copies of the built server on one database, races them, and sends the largest inputs."""

import time
from collections import Counter
from concurrent.futures import ThreadPoolExecutor
from datetime import datetime

from harness import ADMIN, FUTURE, all_pages, call, ok, serving

LONG_AGO = "2000-01-01T00:00:00Z"


def draft(based_on, alternate="KOAK"):
    return {
        "based_on": based_on,
        "route": {"origin": "KSEA", "via": ["OED"], "destination": "KSFO"},
        "alternate": alternate,
        "fuel": {"total_kg": 6500, "components": {"taxi": 200, "trip": 5000, "reserve": 1300}},
    }


class Desk:
    """One person's writes take turns, so each race has a desk of its own, with two dispatchers."""

    def __init__(self):
        self.planner = self.hire("dispatcher")["token"]
        self.dispatcher = self.hire("dispatcher")["token"]
        self.supervisor = self.hire("supervisor")["token"]
        captain = self.hire("captain")
        self.captain, self.captain_id = captain["token"], captain["id"]

    def hire(self, role):
        return ok(ADMIN, "POST", "/accounts", {"name": "\U0001F6EB" * 100, "role": role})

    def enter_weather(self, airport, report, expires_at=FUTURE):
        body = {"airport": airport, "report": report, "expires_at": expires_at}
        return ok(self.planner, "POST", "/weather", body)

    def drafted_flight(self, first_draft):
        body = {"number": "\U0001F6EB" * 40, "captain_id": self.captain_id, "departs_at": FUTURE}
        flight = f"/flights/{ok(self.dispatcher, 'POST', '/flights', body)['id']}"
        ok(self.dispatcher, "POST", f"{flight}/releases", first_draft)
        return flight


def race_on_one_flight(turn):
    """Both sign version 1 on one server, while the other changes the alternate and the weather."""
    desk, reporter = Desk(), Desk()
    flight = desk.drafted_flight(draft(0))
    here, there = turn % 2, 1 - turn % 2
    with ThreadPoolExecutor(4) as pool:
        change = pool.submit(
            call, desk.planner, "POST", f"{flight}/releases", draft(1, "KSJC"), there
        )
        weather = pool.submit(reporter.enter_weather, "KSEA", f"report {turn}")
        signings = [
            pool.submit(call, token, "POST", f"{flight}/releases/1/signatures", None, here)
            for token in [desk.dispatcher, desk.captain]
        ]

    weather.result()
    assert change.result()[0] == 201, change.result()
    replies = [signing.result() for signing in signings]
    for status, reply in replies:
        assert status == 201 or (status, reply.get("code")) == (409, "superseded"), (status, reply)

    new, old = all_pages(desk.captain, f"{flight}/releases")
    assert (new["status"], new["signatures"]) == ("awaiting_signatures", []), new
    assert (old["status"], old["alternate"]) == ("superseded", "KOAK"), old
    accepted = sorted(reply["seat"] for status, reply in replies if status == 201)
    assert sorted(signature["seat"] for signature in old["signatures"]) == accepted, old
    assert all(signature["is_void"] for signature in old["signatures"]), old
    return len(accepted)


def races(desk):
    with ThreadPoolExecutor(8) as pool:
        counts = list(pool.map(race_on_one_flight, range(120)))
    print("races in which 0, 1 and 2 signed first:", [counts.count(n) for n in range(3)])
    assert len(all_pages(desk.supervisor, "/unreleased-flights")) == 120


def report_expiry_while_signing(turn):
    """Both sign, one on each server, while a report that has expired is entered for the alternate."""
    desk = Desk()
    alternate = f"W{turn:03}"
    desk.enter_weather(alternate, "CAVOK")
    flight = desk.drafted_flight(draft(0, alternate))
    with ThreadPoolExecutor(3) as pool:
        signings = [
            pool.submit(call, token, "POST", f"{flight}/releases/1/signatures", None, server)
            for server, token in enumerate([desk.dispatcher, desk.captain])
        ]
        time.sleep(turn % 10 / 2000)
        report = pool.submit(desk.enter_weather, alternate, "expired", LONG_AGO)

    reported_at = datetime.fromisoformat(report.result()["entered_at"])
    replies = [signing.result() for signing in signings]
    for status, reply in replies:
        assert status == 201 or (status, reply.get("code")) == (409, "weather_expired"), reply

    saved = ok(desk.captain, "GET", f"{flight}/releases/1")["signatures"]
    accepted = sorted(reply["seat"] for status, reply in replies if status == 201)
    assert sorted(signature["seat"] for signature in saved) == accepted, saved
    for signature in saved:
        assert datetime.fromisoformat(signature["signed_at"]) < reported_at, (saved, reported_at)
    return len(accepted)


def expired_reports():
    with ThreadPoolExecutor(4) as pool:
        counts = list(pool.map(report_expiry_while_signing, range(300)))
    print("expired reports that 0, 1 and 2 signed before:", [counts.count(n) for n in range(3)])


def largest_draft(based_on):
    body = draft(based_on)
    body["route"]["via"] = [f"{based_on:020}{n:020}" for n in range(500)]
    body["fuel"] = {"total_kg": 1_000_000, "components": {f"{n:040}": 20_000 for n in range(50)}}
    return body


def largest_inputs(desk):
    desk.enter_weather("KSFO", '"' * 10_000)
    assert len(ok(desk.captain, "GET", "/weather/KSFO")["report"]) == 10_000

    # Each list gets at least one full page of the largest releases.
    before = len(all_pages(desk.supervisor, "/unreleased-flights"))
    flights = [desk.drafted_flight(largest_draft(0)) for _ in range(200)]
    for version in range(1, 101):
        ok(desk.dispatcher, "POST", f"{flights[0]}/releases", largest_draft(version))
    for token in [desk.dispatcher, desk.captain]:
        ok(token, "POST", f"{flights[0]}/releases/101/signatures")

    started = time.monotonic()
    history = all_pages(desk.captain, f"{flights[0]}/releases")
    assert [item["version"] for item in history] == list(range(101, 0, -1))
    assert history[0]["route"] == largest_draft(100)["route"]
    assert len(all_pages(desk.supervisor, "/unreleased-flights")) == before + 199
    print(f"reading the largest lists took {time.monotonic() - started:.2f} s")
    return flights[1:]


def largest_warnings(desk, unsigned):
    """More than a page of the largest releases get a warning for each of their airports."""
    for flight in unsigned:
        for token in [desk.dispatcher, desk.captain]:
            ok(token, "POST", f"{flight}/releases/1/signatures")
    airports = ["KSEA", "KSFO", "KOAK"]
    for airport in airports:
        desk.enter_weather(airport, "expired", LONG_AGO)

    started = time.monotonic()
    listed = all_pages(desk.supervisor, "/unreleased-flights?with_warnings=true")
    print(f"reading {len(listed)} flights with warnings took {time.monotonic() - started:.2f} s")

    # Every flight leaves from KSEA, so none is left out.
    assert [item["flight"] for item in listed] == all_pages(desk.supervisor, "/flights")
    for item in listed[-len(unsigned):]:
        assert item["is_released"], item
        assert [warning["airport"] for warning in item["warnings"]] == airports, item


def depart_in_a_race(turn):
    """The captain departs on one server, as the other cancels or reroutes, and weather comes in."""
    desk, reporter = Desk(), Desk()
    alternate = f"D{turn:03}"
    earlier = desk.enter_weather(alternate, "CAVOK")
    flight = desk.drafted_flight(draft(0, alternate))
    for token in [desk.dispatcher, desk.captain]:
        ok(token, "POST", f"{flight}/releases/1/signatures")

    path, body, state, refusal = [
        ("cancellation", {"reason": "No crew"}, "canceled", "canceled"),
        ("releases", draft(1), "scheduled", "superseded"),
    ][turn % 2]
    with ThreadPoolExecutor(3) as pool:
        weather = pool.submit(reporter.enter_weather, alternate, "FOG")
        departing = pool.submit(call, desk.captain, "POST", f"{flight}/releases/1/departure", None, 1)
        time.sleep(turn % 5 / 2000)
        rival = pool.submit(call, desk.dispatcher, "POST", f"{flight}/{path}", body)

    (status, departure), (rival_status, rival_reply) = departing.result(), rival.result()
    page = ok(desk.captain, "GET", flight)
    if status != 201:
        assert (status, departure.get("code"), rival_status) == (409, refusal, 201), departure
        assert (page["flight"]["state"], page["departure"]) == (state, None), page
        return "lost"

    assert (rival_status, rival_reply.get("code")) == (409, "departed"), rival_reply
    assert (page["flight"]["state"], page["flight"]["version"]) == ("departed", 1), page
    assert (page["departure"], page["cancellation"]) == (departure, None), page
    report = weather.result()
    entered_at = datetime.fromisoformat(report["entered_at"])
    is_in_time = entered_at <= datetime.fromisoformat(departure["departed_at"])
    assert departure["weather"][2] == (report if is_in_time else earlier), (departure, report)
    return "new weather" if is_in_time else "old weather"


def departures():
    with ThreadPoolExecutor(4) as pool:
        print("departures in a race:", dict(Counter(pool.map(depart_in_a_race, range(200)))))


def largest_endings(desk):
    """The largest release leaves on the longest reports, and another gets the longest reason."""
    reports = [desk.enter_weather(airport, "\x01" * 10_000) for airport in ["KSEA", "KSFO", "KOAK"]]
    departed, canceled = (desk.drafted_flight(largest_draft(0)) for _ in range(2))
    for token in [desk.dispatcher, desk.captain]:
        signed_at = ok(token, "POST", f"{departed}/releases/1/signatures")["signed_at"]

    departure = ok(desk.captain, "POST", f"{departed}/releases/1/departure", {"departed_at": signed_at})
    assert (departure["departed_at"], departure["weather"]) == (signed_at, reports)
    assert ok(desk.captain, "GET", departed)["departure"] == departure

    reason = "\U0001F6EB" * 500
    ok(desk.dispatcher, "POST", f"{canceled}/cancellation", {"reason": reason})
    assert ok(desk.captain, "GET", canceled)["cancellation"]["reason"] == reason


def take_back_in_a_race(turn):
    """The dispatcher withdraws on one server, as the other takes a departure and a new signature."""
    desk = Desk()
    flight = desk.drafted_flight(draft(0))
    version = f"{flight}/releases/1"
    given = [ok(token, "POST", f"{version}/signatures") for token in [desk.dispatcher, desk.captain]]

    def send(token, path, server, delay):
        time.sleep(delay / 1000)
        status, reply = call(token, "POST", f"{version}/{path}", None, server)
        assert status in (201, 409), (path, status, reply)
        return reply.get("code", "saved"), reply

    with ThreadPoolExecutor(3) as pool:
        sent = [
            pool.submit(send, desk.dispatcher, "withdrawals", 0, turn % 3),
            pool.submit(send, desk.planner, "signatures", 1, turn % 5),
            pool.submit(send, desk.captain, "departure", 1, turn % 7),
        ]

    codes, (withdrawal, signature, departure) = zip(*(request.result() for request in sent))
    assert codes in [
        ("saved", "saved", "saved"),
        ("saved", "saved", "not_released"),
        ("saved", "already_signed", "not_released"),
        ("departed", "already_signed", "saved"),
        ("departed", "departed", "saved"),
    ], codes

    is_withdrawn, is_signed_again, has_left = (code == "saved" for code in codes)
    standing = (given[1:] if is_withdrawn else given) + ([signature] if is_signed_again else [])
    shown = ok(desk.captain, "GET", version)
    assert shown["withdrawals"] == ([withdrawal] if is_withdrawn else []), shown
    assert [s["signer_id"] for s in shown["signatures"]] == [s["signer_id"] for s in standing], shown
    assert ok(desk.captain, "GET", flight)["departure"] == (departure if has_left else None)
    if is_signed_again:
        times = [withdrawal["withdrawn_at"], signature["signed_at"]]
        times += [departure["departed_at"]] if has_left else []
        assert times == sorted(times, key=datetime.fromisoformat), times
    return " ".join(codes)


def withdrawals():
    with ThreadPoolExecutor(4) as pool:
        counts = Counter(pool.map(take_back_in_a_race, range(105)))
    print("withdrawal, signature and departure in a race:", dict(counts))


def many_withdrawals(desk):
    """Nothing limits how often a seat is signed and taken back, even on the largest release."""
    flight = desk.drafted_flight(largest_draft(0))
    version = f"{flight}/releases/1"
    ok(desk.dispatcher, "POST", f"{version}/signatures")

    started, made = time.monotonic(), []
    for _ in range(200):
        ok(desk.captain, "POST", f"{version}/signatures")
        made.append(ok(desk.captain, "POST", f"{version}/withdrawals"))
    print(f"signing and withdrawing {len(made)} times took {time.monotonic() - started:.2f} s")

    assert ok(desk.captain, "GET", version)["withdrawals"] == made
    listed = all_pages(desk.supervisor, "/unreleased-flights")[-1]
    assert listed == ok(desk.captain, "GET", flight), listed
    assert listed["blockers"] == [{"reason": "unsigned", "seat": "captain"}], listed


def retry_in_a_race(turn):
    """Four copies of a captain's second tap go to both servers, as they take their signature back."""
    desk = Desk()
    version = f"{desk.drafted_flight(draft(0))}/releases/1"
    ok(desk.captain, "POST", f"{version}/signatures")

    def tap(n):
        time.sleep((n + 1) / 500)
        return call(desk.captain, "POST", f"{version}/signatures", None, n % 2, key="tap")

    with ThreadPoolExecutor(4) as pool:
        taps = pool.map(tap, range(4))
        time.sleep(turn % 4 / 500)
        ok(desk.captain, "POST", f"{version}/withdrawals")

    status, reply = first = tap(0)
    assert list(taps) == [first] * 4, first
    assert status == 201 or (status, reply.get("code")) == (409, "already_signed"), first
    shown = ok(desk.captain, "GET", version)
    assert (len(shown["signatures"]), len(shown["withdrawals"])) == (int(status == 201), 1), shown
    return status


def retries():
    with ThreadPoolExecutor(4) as pool:
        print("what a tap and its copies got:", dict(Counter(pool.map(retry_in_a_race, range(100)))))


def largest_retries(desk):
    """The largest replies are kept whole, and the longest query is refused."""
    def twice(path, body=None):
        first, again = (call(desk.dispatcher, "POST", path, body, n, key=path) for n in range(2))
        assert first[0] == 201 and again == first, (path, first[0], again[0])

    for airport in ["KSEA", "KSFO", "KOAK"]:
        desk.enter_weather(airport, "\x01" * 10_000)
    twice("/weather", {"airport": "KSEA", "report": "\x01" * 10_000, "expires_at": FUTURE})
    flight = desk.drafted_flight(draft(0))
    twice(f"{flight}/releases", largest_draft(1))
    ok(desk.captain, "POST", f"{flight}/releases/2/signatures")
    twice(f"{flight}/releases/2/signatures")
    twice(f"{flight}/releases/2/departure")

    status, reply = call(desk.captain, "GET", f"{flight}?{'a&' * 15_000}")
    assert (status, reply["field"]) == (400, "a"), reply


def main():
    with serving(copies=2):
        desk = Desk()
        for airport in ["KSEA", "KSFO", "KOAK", "KSJC"]:
            desk.enter_weather(airport, "CAVOK")
        races(desk)
        expired_reports()
        largest_warnings(desk, unsigned=largest_inputs(desk))
        largest_endings(desk)
        departures()
        withdrawals()
        many_withdrawals(desk)
        retries()
        largest_retries(desk)


main()
