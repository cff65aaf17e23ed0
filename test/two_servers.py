#!/usr/bin/env python3
"""Runs two copies of the built server on one database, and races them."""

import time
from collections import Counter
from concurrent.futures import ThreadPoolExecutor
from datetime import datetime
from functools import partial

from harness import all_pages, call, ok, serving
from regions import LONG_AGO, Desk, Region, new_airport


def in_parallel(race, region, turns, workers=4):
    """Runs the race that many times, and counts each way that it ended."""
    with ThreadPoolExecutor(workers) as pool:
        return dict(Counter(pool.map(partial(race, region), range(turns))))


def change_while_signing(region, turn):
    """Both sign version 1 on one server, while the other changes the alternate and the weather."""
    desk, reporter = Desk(region), Desk(region)
    flight = desk.drafted_flight(region.draft(0))
    here, there = turn % 2, 1 - turn % 2
    with ThreadPoolExecutor(4) as pool:
        change = pool.submit(
            call, desk.planner, "POST", f"{flight}/releases", region.draft(1, new_airport()), there
        )
        weather = pool.submit(reporter.enter_weather, region.origin, f"report {turn}")
        signings = [
            pool.submit(call, token, "POST", f"{flight}/releases/1/signatures", None, here)
            for token in [desk.dispatcher, desk.captain]
        ]

    weather.result()
    assert change.result()[0] == 201, change.result()
    replies = [signing.result() for signing in signings]
    for status, reply in replies:
        assert status == 201 or (status, reply.get("code")) == (409, "superseded"), (status, reply)

    new, old = all_pages(desk.captain, f"{flight}/releases")
    assert (new["status"], new["signatures"]) == ("awaiting_signatures", []), new
    assert (old["status"], old["alternate"]) == ("superseded", region.alternate), old
    accepted = sorted(reply["seat"] for status, reply in replies if status == 201)
    assert sorted(signature["seat"] for signature in old["signatures"]) == accepted, old
    assert all(signature["is_void"] for signature in old["signatures"]), old
    return len(accepted)


def changes(region):
    counts = in_parallel(change_while_signing, region, turns=120, workers=8)
    print("changes that 0, 1 and 2 signed before:", counts)
    assert len(Desk(region).listed("/unreleased-flights")) == 120


def report_expiry_while_signing(region, turn):
    """Both sign, one on each server, while a report that has expired is entered for the alternate."""
    desk = Desk(region)
    alternate = new_airport()
    desk.enter_weather(alternate, "CAVOK")
    flight = desk.drafted_flight(region.draft(0, alternate))
    with ThreadPoolExecutor(3) as pool:
        signings = [
            pool.submit(call, token, "POST", f"{flight}/releases/1/signatures", None, server)
            for server, token in enumerate([desk.dispatcher, desk.captain])
        ]
        time.sleep(turn % 10 / 2000)
        report = pool.submit(desk.enter_weather, alternate, "expired", LONG_AGO)

    reported_at = datetime.fromisoformat(report.result()["entered_at"])
    replies = [signing.result() for signing in signings]
    for status, reply in replies:
        assert status == 201 or (status, reply.get("code")) == (409, "weather_expired"), reply

    saved = ok(desk.captain, "GET", f"{flight}/releases/1")["signatures"]
    accepted = sorted(reply["seat"] for status, reply in replies if status == 201)
    assert sorted(signature["seat"] for signature in saved) == accepted, saved
    for signature in saved:
        assert datetime.fromisoformat(signature["signed_at"]) < reported_at, (saved, reported_at)
    return len(accepted)


def expired_reports(region):
    counts = in_parallel(report_expiry_while_signing, region, turns=300)
    print("expired reports that 0, 1 and 2 signed before:", counts)


def depart_in_a_race(region, turn):
    """The captain departs on one server, as the other cancels or reroutes, and weather comes in."""
    desk, reporter = Desk(region), Desk(region)
    alternate = new_airport()
    earlier = desk.enter_weather(alternate, "CAVOK")
    flight = desk.drafted_flight(region.draft(0, alternate))
    desk.cosign(flight)

    path, body, state, refusal = [
        ("cancellation", {"reason": "No crew"}, "canceled", "canceled"),
        ("releases", region.draft(1), "scheduled", "superseded"),
    ][turn % 2]
    with ThreadPoolExecutor(3) as pool:
        weather = pool.submit(reporter.enter_weather, alternate, "FOG")
        departing = pool.submit(call, desk.captain, "POST", f"{flight}/releases/1/departure", None, 1)
        time.sleep(turn % 5 / 2000)
        rival = pool.submit(call, desk.dispatcher, "POST", f"{flight}/{path}", body)

    (status, departure), (rival_status, rival_reply) = departing.result(), rival.result()
    page = ok(desk.captain, "GET", flight)
    if status != 201:
        assert (status, departure.get("code"), rival_status) == (409, refusal, 201), departure
        assert (page["flight"]["state"], page["departure"]) == (state, None), page
        return "lost"

    assert (rival_status, rival_reply.get("code")) == (409, "departed"), rival_reply
    assert (page["flight"]["state"], page["flight"]["version"]) == ("departed", 1), page
    assert (page["departure"], page["cancellation"]) == (departure, None), page
    report = weather.result()
    entered_at = datetime.fromisoformat(report["entered_at"])
    is_in_time = entered_at <= datetime.fromisoformat(departure["departed_at"])
    assert departure["weather"][2] == (report if is_in_time else earlier), (departure, report)
    return "new weather" if is_in_time else "old weather"


def departures(region):
    print("departures in a race:", in_parallel(depart_in_a_race, region, turns=200))


def take_back_in_a_race(region, turn):
    """The dispatcher withdraws on one server, as the other takes a departure and a new signature."""
    desk = Desk(region)
    flight = desk.drafted_flight(region.draft(0))
    version = f"{flight}/releases/1"
    given = desk.cosign(flight)

    def send(token, path, server, delay):
        time.sleep(delay / 1000)
        status, reply = call(token, "POST", f"{version}/{path}", None, server)
        assert status in (201, 409), (path, status, reply)
        return reply.get("code", "saved"), reply

    with ThreadPoolExecutor(3) as pool:
        sent = [
            pool.submit(send, desk.dispatcher, "withdrawals", 0, turn % 3),
            pool.submit(send, desk.planner, "signatures", 1, turn % 5),
            pool.submit(send, desk.captain, "departure", 1, turn % 7),
        ]

    codes, (withdrawal, signature, departure) = zip(*(request.result() for request in sent))
    assert codes in [
        ("saved", "saved", "saved"),
        ("saved", "saved", "not_released"),
        ("saved", "already_signed", "not_released"),
        ("departed", "already_signed", "saved"),
        ("departed", "departed", "saved"),
    ], codes

    is_withdrawn, is_signed_again, has_left = (code == "saved" for code in codes)
    standing = (given[1:] if is_withdrawn else given) + ([signature] if is_signed_again else [])
    shown = ok(desk.captain, "GET", version)
    assert shown["withdrawals"] == ([withdrawal] if is_withdrawn else []), shown
    assert [s["signer_id"] for s in shown["signatures"]] == [s["signer_id"] for s in standing], shown
    assert ok(desk.captain, "GET", flight)["departure"] == (departure if has_left else None)
    if is_signed_again:
        times = [withdrawal["withdrawn_at"], signature["signed_at"]]
        times += [departure["departed_at"]] if has_left else []
        assert times == sorted(times, key=datetime.fromisoformat), times
    return " ".join(codes)


def withdrawals(region):
    counts = in_parallel(take_back_in_a_race, region, turns=105)
    print("withdrawal, signature and departure in a race:", counts)


def retry_in_a_race(region, turn):
    """Four copies of a captain's second tap go to both servers, as they take their signature back."""
    desk = Desk(region)
    version = f"{desk.drafted_flight(region.draft(0))}/releases/1"
    ok(desk.captain, "POST", f"{version}/signatures")

    def tap(n):
        time.sleep((n + 1) / 500)
        return call(desk.captain, "POST", f"{version}/signatures", None, n % 2, key="tap")

    with ThreadPoolExecutor(4) as pool:
        taps = pool.map(tap, range(4))
        time.sleep(turn % 4 / 500)
        ok(desk.captain, "POST", f"{version}/withdrawals")

    status, reply = first = tap(0)
    assert list(taps) == [first] * 4, first
    assert status == 201 or (status, reply.get("code")) == (409, "already_signed"), first
    shown = ok(desk.captain, "GET", version)
    assert (len(shown["signatures"]), len(shown["withdrawals"])) == (int(status == 201), 1), shown
    return status


def retries(region):
    print("what a tap and its copies got:", in_parallel(retry_in_a_race, region, turns=100))


with serving(copies=2):
    for step in [changes, expired_reports, departures, withdrawals, retries]:
        step(Region())
