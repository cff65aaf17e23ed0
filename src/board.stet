// Which flights lack a fully signed release, and what is blocking each. Also which released
// flights have weather that has lapsed.
import error
import json { Json }
import server/db { Page, Tx }
import server/http
import server/owned
import server/verbs { Verbs }
import ./access { Login, Supervisor, User }
import ./flights { Flight, Window }
import ./reports
import ./rules/blocking { Blocker, Warning }
import ./times
import ./versions

pub fn add_routes(edit router: http.Router<Login>) {
  router.query("GET /unreleased-flights", list_unreleased)
  router.query("GET /flights/:id", show_flight)
}

data Standing is Json {
  flight: Flight,
  is_released: Bool,
  blockers: List<Blocker>,
  warnings: List<Warning>,
}

// Unless the supervisor gives a `from`, a flight stays on the list until it's this late.
const late_limit = 24h

fn list_unreleased(
  supervisor: Supervisor,
  edit tx: Tx,
  window: Window,
  paging: owned.Wanted<100>,
) -> Page<Standing> {
  (user, now) = (supervisor.user, times.now(edit tx))

  // Each of the two seats can only be signed once, so two signatures are both of them.
  unreleased = flights.leaving(user, window, now - late_limit).where("""
    2 > (
      select count(*) from {access.releases(user)}
      join {access.signatures(user)} on signature.release_id = release.id
      where release.flight_id = flight.id and release.version = flight.version)
    """)

  page = tx.page<Flight>(unreleased, "departs_at, id", paging.page())
  Page { items: standings(edit tx, user, page.items, now), next: page.next }
}

fn show_flight(user: User, edit tx: Tx, id: Int) -> Standing {
  flight = error.found(tx.find<Flight>(access.flights(user), id))
  now = times.now(edit tx)
  standings(edit tx, user, [flight], now)[0]
}

fn standings(edit tx: Tx, user: User, listed: [Flight], now: Moment) -> List<Standing> {
  releases = versions.latest_of_each(edit tx, user, listed)
  airports = Set.of(releases.values().flat_map(latest => latest.terms.airports()))
  expiries = reports.expiries(edit tx, user, airports.keys())
  listed.map(flight => {
    latest = releases.get(flight.id.value)
    blockers = blocking.blockers(flight.departs_at, latest, expiries, now)
    warnings = blocking.warnings(flight.departs_at, latest, expiries, now)
    Standing { flight, is_released: blockers.is_empty(), blockers, warnings }
  })
}
