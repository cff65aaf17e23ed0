"""Keeps a script's steps apart. Each step works in a region of its own, so it can run alone or in
any order, though they all share one database."""

import itertools

from harness import ADMIN, FUTURE, all_pages, ok

LONG_AGO = "2000-01-01T00:00:00Z"
airport_numbers = itertools.count()
years = itertools.count(2900)


def new_airport():
    return f"{next(airport_numbers):04}"


def hire(role):
    return ok(ADMIN, "POST", "/accounts", {"name": "\U0001F6EB" * 100, "role": role})


class Region:
    """Airports that start with good weather, and a year for flights, which no other region uses."""

    def __init__(self):
        self.year = next(years)

        # The alternate's code sorts first, so that a reply in the codes' order would be caught.
        self.alternate, self.origin, self.destination = (new_airport() for _ in range(3))
        self.airports = [self.origin, self.destination, self.alternate]

        reporter = Desk(self)
        for airport in self.airports:
            reporter.enter_weather(airport, "CAVOK")

    def draft(self, based_on, alternate=None):
        return {
            "based_on": based_on,
            "route": {"origin": self.origin, "via": ["OED"], "destination": self.destination},
            "alternate": alternate or self.alternate,
            "fuel": {"total_kg": 6500, "components": {"taxi": 200, "trip": 5000, "reserve": 1300}},
        }


class Desk:
    """One person's writes take turns, so each race has a desk of its own, with two dispatchers."""

    def __init__(self, region):
        self.region = region
        self.planner = hire("dispatcher")["token"]
        self.dispatcher = hire("dispatcher")["token"]
        self.supervisor = hire("supervisor")["token"]
        captain = hire("captain")
        self.captain, self.captain_id = captain["token"], captain["id"]

    def enter_weather(self, airport, report, expires_at=FUTURE):
        body = {"airport": airport, "report": report, "expires_at": expires_at}
        return ok(self.planner, "POST", "/weather", body)

    def drafted_flight(self, first_draft):
        """Returns its path."""
        departs_at = f"{self.region.year}-06-01T12:00:00Z"
        body = {"number": "\U0001F6EB" * 40, "captain_id": self.captain_id, "departs_at": departs_at}
        flight = f"/flights/{ok(self.dispatcher, 'POST', '/flights', body)['id']}"
        ok(self.dispatcher, "POST", f"{flight}/releases", first_draft)
        return flight

    def cosign(self, flight, version=1):
        path = f"{flight}/releases/{version}/signatures"
        return [ok(token, "POST", path) for token in [self.dispatcher, self.captain]]

    def listed(self, path, options=""):
        """Returns all that the supervisor is shown there of this region's flights."""
        year = self.region.year
        window = f"from={year}-01-01T00:00:00Z&until={year}-12-31T00:00:00Z"
        return all_pages(self.supervisor, f"{path}?{window}{options}")
