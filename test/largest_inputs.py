#!/usr/bin/env python3
"""Sends the built server the largest inputs that its limits allow, and reads them back."""

import time

from harness import FUTURE, all_pages, call, ok, serving
from regions import LONG_AGO, Desk, Region


def largest_draft(region, based_on):
    body = region.draft(based_on)
    body["route"]["via"] = [f"{based_on:020}{n:020}" for n in range(500)]
    body["fuel"] = {"total_kg": 1_000_000, "components": {f"{n:040}": 20_000 for n in range(50)}}
    return body


def longest_report(region):
    desk = Desk(region)
    desk.enter_weather(region.destination, '"' * 10_000)
    assert len(ok(desk.captain, "GET", f"/weather/{region.destination}")["report"]) == 10_000


def largest_history(region):
    """A flight has more than a page of the largest versions."""
    desk = Desk(region)
    flight = desk.drafted_flight(largest_draft(region, 0))
    for version in range(1, 101):
        ok(desk.dispatcher, "POST", f"{flight}/releases", largest_draft(region, version))
    desk.cosign(flight, 101)

    started = time.monotonic()
    history = all_pages(desk.captain, f"{flight}/releases")
    print(f"reading the largest history took {time.monotonic() - started:.2f} s")
    assert [item["version"] for item in history] == list(range(101, 0, -1))
    assert history[0]["route"] == largest_draft(region, 100)["route"]
    assert desk.listed("/unreleased-flights") == []


def largest_lists(region):
    """More than a page of the largest releases are unsigned, and then have three warnings each."""
    desk = Desk(region)
    never_signed = [desk.drafted_flight(region.draft(0)) for _ in range(50)]
    flights = [desk.drafted_flight(largest_draft(region, 0)) for _ in range(200)]

    started = time.monotonic()
    assert len(desk.listed("/unreleased-flights")) == len(never_signed + flights)
    print(f"reading the largest unsigned flights took {time.monotonic() - started:.2f} s")

    for flight in flights:
        desk.cosign(flight)
    assert len(desk.listed("/unreleased-flights")) == len(never_signed)
    for airport in region.airports:
        desk.enter_weather(airport, "expired", LONG_AGO)

    started = time.monotonic()
    listed = desk.listed("/unreleased-flights", "&with_warnings=true")
    print(f"reading {len(listed)} flights with warnings took {time.monotonic() - started:.2f} s")
    assert [item["flight"] for item in listed] == desk.listed("/flights")
    for item in listed[-len(flights):]:
        assert item["is_released"], item
        assert [warning["airport"] for warning in item["warnings"]] == region.airports, item


def largest_endings(region):
    """The largest release leaves on the longest reports, and another gets the longest reason."""
    desk = Desk(region)
    reports = [desk.enter_weather(airport, "\x01" * 10_000) for airport in region.airports]
    departed, canceled = (desk.drafted_flight(largest_draft(region, 0)) for _ in range(2))
    signed_at = desk.cosign(departed)[-1]["signed_at"]

    departure = ok(desk.captain, "POST", f"{departed}/releases/1/departure", {"departed_at": signed_at})
    assert (departure["departed_at"], departure["weather"]) == (signed_at, reports)
    assert ok(desk.captain, "GET", departed)["departure"] == departure

    reason = "\U0001F6EB" * 500
    ok(desk.dispatcher, "POST", f"{canceled}/cancellation", {"reason": reason})
    assert ok(desk.captain, "GET", canceled)["cancellation"]["reason"] == reason


def many_withdrawals(region):
    """Nothing limits how often a seat is signed and taken back, even on the largest release."""
    desk = Desk(region)
    flight = desk.drafted_flight(largest_draft(region, 0))
    version = f"{flight}/releases/1"
    ok(desk.dispatcher, "POST", f"{version}/signatures")

    started, made = time.monotonic(), []
    for _ in range(200):
        ok(desk.captain, "POST", f"{version}/signatures")
        made.append(ok(desk.captain, "POST", f"{version}/withdrawals"))
    print(f"signing and withdrawing {len(made)} times took {time.monotonic() - started:.2f} s")

    assert ok(desk.captain, "GET", version)["withdrawals"] == made
    [listed] = desk.listed("/unreleased-flights")
    assert listed == ok(desk.captain, "GET", flight), listed
    assert listed["blockers"] == [{"reason": "unsigned", "seat": "captain"}], listed


def largest_retries(region):
    """The largest replies are kept whole, and the longest query is refused."""
    desk = Desk(region)

    def twice(path, body=None):
        first, again = (call(desk.dispatcher, "POST", path, body, n, key=path) for n in range(2))
        assert first[0] == 201 and again == first, (path, first[0], again[0])

    for airport in region.airports:
        desk.enter_weather(airport, "\x01" * 10_000)
    twice("/weather", {"airport": region.origin, "report": "\x01" * 10_000, "expires_at": FUTURE})
    flight = desk.drafted_flight(region.draft(0))
    twice(f"{flight}/releases", largest_draft(region, 1))
    ok(desk.captain, "POST", f"{flight}/releases/2/signatures")
    twice(f"{flight}/releases/2/signatures")
    twice(f"{flight}/releases/2/departure")

    status, reply = call(desk.captain, "GET", f"{flight}?{'a&' * 15_000}")
    assert (status, reply["field"]) == (400, "a"), reply


# The second copy is for `largest_retries`, which repeats each write there.
with serving(copies=2):
    for step in [
        longest_report, largest_history, largest_lists, largest_endings, many_withdrawals,
        largest_retries,
    ]:
        step(Region())
