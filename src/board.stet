// Which flights lack a fully signed release, and what is blocking each. Also which released
// flights have weather that has lapsed.
import error
import json { Json }
import sql
import server/db { Page, Tx }
import server/http
import server/owned
import ./access { Flights, Login, Supervisor, User }
import ./cancellations { Cancellation }
import ./departures { Departure }
import ./flights { Flight, Window }
import ./reports
import ./routes
import ./rules/blocking { Blocker, Warning }
import ./times
import ./versions

pub fn add_routes(edit router: http.Router<Login>) {
  routes.query(edit router, "GET /unreleased-flights", list_unreleased)
  routes.query(edit router, "GET /flights/:id", show_flight)
}

data Standing {
  flight: Flight,
  is_released: Bool,
  blockers: List<Blocker>,
  warnings: List<Warning>,
  departure: Departure?,
  cancellation: Cancellation?,
}

Standing is Json { writes_null = true }

// Unless the supervisor gives a `from`, a flight stays on the list until it's this late.
const late_limit = 24h

// A Bool would also take other words, such as "yes" and "off".
type TrueOrFalse = Text where it == "true" or it == "false", "must be true or false"

data Options is http.Query { with_warnings: TrueOrFalse = "false" }

fn list_unreleased(
  supervisor: Supervisor,
  edit tx: Tx,
  window: Window,
  options: Options,
  paging: owned.Wanted<100>,
) -> Page<Standing> {
  (user, now) = (supervisor.user, times.now(edit tx))

  // The database picks the flights, so that a page is full whenever enough of them qualify.
  // If `state` were a condition by itself, it would expect few rows, and judge the whole window
  // instead of stopping at the end of the page.
  in_window = flights.leaving(user, window, now - late_limit)
  listed = if options.with_warnings == "true" {
    in_window.where("""
      case state when 'scheduled' then {is_unreleased(user)} or {has_lapsed_weather(user, now)} end
      """)
  } else {
    in_window.where("case state when 'scheduled' then {is_unreleased(user)} end")
  }

  page = tx.page<Flight>(listed, "departs_at, id", paging.page())
  Page { items: standings(edit tx, user, page.items, now), next: page.next }
}

// Only one signature can stand in each of the two seats, so two that stand are both of them.
fn is_unreleased(user: User) -> sql.Where<Flights> {
  """
    2 > (
      select count(*) from {access.releases(user)}
      join {access.signatures(user)} on signature.release_id = release.id
      where release.flight_id = flight.id and release.version = flight.version
        and signature.withdrawn_at is null)
    """
}

// Of the released flights that are still scheduled, this has to pick just those that
// `blocking.warnings` warns of.
fn has_lapsed_weather(user: User, now: Moment) -> sql.Where<Flights> {
  """
    {now} >= (
      select min(latest.expires_at)
      from {access.releases(user)},
        unnest(array[release.origin, release.destination, release.alternate]) as wanted (airport),
        lateral (
          select expires_at from {access.reports(user)} where {reports.last_for_wanted}) as latest
      where release.flight_id = flight.id and release.version = flight.version)
    """
}

fn show_flight(user: User, edit tx: Tx, id: Int) -> Standing {
  flight = error.found(tx.find<Flight>(access.flights(user), id))
  now = times.now(edit tx)
  standings(edit tx, user, [flight], now)[0]
}

fn standings(edit tx: Tx, user: User, listed: [Flight], now: Moment) -> List<Standing> {
  releases = versions.latest_of_each(edit tx, user, listed)
  airports = Set.of(releases.values().flat_map(latest => latest.terms.airports()))
  expiries = reports.expiries(edit tx, user, airports.keys())
  listed.map(flight => {
    latest = releases.get(flight.id.value)
    blockers = blocking.blockers(flight.state, flight.departs_at, latest, expiries, now)
    warnings = blocking.warnings(flight.state, latest, expiries, now)
    departure = departures.find(edit tx, user, flight)
    cancellation = cancellations.find(edit tx, user, flight)
    Standing {
      flight,
      is_released: blockers.is_empty(),
      blockers,
      warnings,
      departure,
      cancellation,
    }
  })
}
