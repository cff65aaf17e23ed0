// Dispatchers draft a flight's release, and whoever sees the flight can read all of its versions.
import error
import json { Json }
import server/db { Page, Tx }
import server/http { Created }
import server/owned
import server/row
import server/row_ids { Id }
import ./access { Dispatcher, Login, Releases, User }
import ./flights { Flight }
import ./routes
import ./rules/fuel { Components, Fuel, TotalKg }
import ./rules/release { Route, Seat, Terms, Withdrawal }
import ./rules/states { State }
import ./rules/weather { Airport }
import ./times
import ./versions { Stored }

pub fn add_routes(edit router: http.Router<Login>) {
  routes.change(edit router, "POST /flights/:id/releases", draft_version)
  routes.query(edit router, "GET /flights/:id/releases", list_versions)
  routes.query(edit router, "GET /flights/:id/releases/:version", show_version)
}

type Status = awaiting_signatures | released | superseded | canceled

data ShownSignature { seat: Seat, signer_id: Int, signed_at: Moment, is_void: Bool }

data Version is Json {
  id: Id<Releases>,
  flight_id: Int,
  version: Int,
  status: Status,
  captain_id: Int,
  departs_at: Moment,
  route: Route,
  alternate: Text,
  fuel: Fuel,
  drafted_by: Int,
  drafted_at: Moment,
  signatures: List<ShownSignature>,
  withdrawals: List<Withdrawal>,
}

// These two are part of the row that `id` names.
Version is row_ids.Searchable {
  skip route
  skip fuel
}

fn view(stored: Stored, latest_version: Int, state: State) -> Version {
  spec kept = stored.release
  spec is_latest = kept.version == latest_version
  spec stands = is_latest and state != :canceled

  // An old version never looks usable, and nor does a canceled flight's. Any other is released just
  // when both seats have signed.
  claim (result.status == :superseded) == not is_latest
  claim (result.status == :canceled) == (is_latest and state == :canceled)
  claim (result.status == :released)
    == (stands
      and kept.signatures.any(signature => signature.seat == :dispatcher)
      and kept.signatures.any(signature => signature.seat == :captain))

  // A signer reads the very terms that they would sign.
  claim result.version == kept.version
    and result.captain_id == kept.terms.captain_id
    and result.departs_at == kept.terms.departs_at
    and result.route == kept.terms.route
    and result.alternate == kept.terms.alternate
    and result.fuel == kept.terms.fuel

  // Every signature is shown, and as void just when its version has been replaced or its flight
  // canceled.
  claim result.signatures.size == kept.signatures.size
  claim every i, listed in result.signatures {
    listed.seat == kept.signatures[i].seat
      and listed.signer_id == kept.signatures[i].signer_id
      and listed.signed_at == kept.signatures[i].signed_at
      and listed.is_void == not stands
  }

  // So is every signature that was taken back, whatever became of the version or the flight.
  claim result.withdrawals == stored.withdrawals

  Stored { id, flight_id, drafted_by, drafted_at, release: shown, withdrawals } = stored
  Terms { captain_id, departs_at, route, alternate, fuel } = shown.terms
  status: Status = if shown.version != latest_version {
    :superseded
  } else if state == :canceled {
    :canceled
  } else if shown.is_fully_signed() {
    :released
  } else {
    :awaiting_signatures
  }

  Version {
    id,
    flight_id,
    version: shown.version,
    status,
    captain_id,
    departs_at,
    route,
    alternate,
    fuel,
    drafted_by,
    drafted_at,
    signatures: shown.signatures.map(signature => ShownSignature {
      seat: signature.seat,
      signer_id: signature.signer_id,
      signed_at: signature.signed_at,
      is_void: status is :superseded | :canceled,
    }),
    withdrawals,
  }
}

data StatedFuel { total_kg: TotalKg, components: Components }

// `based_on` is the version that the dispatcher started from, or 0 for the first. It keeps them
// from undoing a change that they haven't seen.
data Draft is Json { based_on: Int, route: Route, alternate: Airport, fuel: StatedFuel }

fn Draft.terms_for(self, flight: Flight) -> Terms {
  fuel = Fuel(@fuel.total_kg, @fuel.components) catch mismatch {
    fail error.bad_request(
      "the fuel components add up to {mismatch.sum_kg} kg, but the total is {@fuel.total_kg} kg",
      code: "fuel_mismatch",
    )
  }

  if @alternate == @route.destination {
    fail error.bad_request("the alternate can't be the destination", code: "bad_alternate")
  }

  Terms {
    captain_id: flight.captain_id,
    departs_at: flight.departs_at,
    route: @route,
    alternate: @alternate,
    fuel,
  }
}

fn draft_version(dispatcher: Dispatcher, edit tx: Tx, id: Int, draft: Draft) -> Created<Version> {
  // What's saved is the draft as it was sent, for that flight, on top of the version that it names.
  claim before flights.lock(_, _, locked_id) { locked_id == id }
  claim before versions.add(_, _, locked, next) {
    draft.based_on == locked.flight.version
      and next.terms.route == draft.route
      and next.terms.alternate == draft.alternate
      and next.terms.fuel.total_kg == draft.fuel.total_kg
      and next.terms.fuel.components == draft.fuel.components
      and next.terms.captain_id == locked.flight.captain_id
      and next.terms.departs_at == locked.flight.departs_at
  }

  // No draft is accepted while the old version and its signatures still stand.
  claim if succeeds { versions.add returned _ }

  locked = flights.lock(edit tx, access.flights_to_plan(dispatcher), id)
  flight = locked.flight
  terms = draft.terms_for(flight)
  flights.check_still_scheduled(flight)
  if draft.based_on != flight.version {
    fail error.conflict("the latest version is {flight.version}", code: "superseded")
  }

  if times.now(edit tx) >= flight.departs_at { fail flights.departure_passed() }

  current = versions.latest(edit tx, dispatcher.user, flight)
  next = release.next_version(current?.release, terms)
    else fail error.conflict("version {flight.version} says the same", code: "unchanged")
  versions.add(edit tx, dispatcher, locked, next)

  saved = row.required(versions.find(edit tx, dispatcher.user, flight, next.version))
  Created(view(saved, next.version, flight.state))
}

fn list_versions(user: User, edit tx: Tx, id: Int, paging: owned.Wanted<100>) -> Page<Version> {
  flight = error.found(tx.find<Flight>(access.flights(user), id))
  page = versions.history(edit tx, user, flight, paging.page())
  items = page.items.map(stored => view(stored, flight.version, flight.state))
  Page { items, next: page.next }
}

fn show_version(user: User, edit tx: Tx, id: Int, version: Int) -> Version {
  flight = error.found(tx.find<Flight>(access.flights(user), id))
  view(error.found(versions.find(edit tx, user, flight, version)), flight.version, flight.state)
}
