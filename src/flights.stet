// Dispatchers schedule flights, and give each a captain.
import error
import json { Json }
import sql { Row }
import server/db { Page, Tx }
import server/http { Created }
import server/owned
import server/row
import server/row_ids { Id }
import ./access { Cosigner, Dispatcher, Flights, Login, User }
import ./routes
import ./rules/states { State }
import ./rules/words { is_visible }
import ./times { Time }

pub fn add_routes(edit router: http.Router<Login>) {
  routes.change(edit router, "POST /flights", add_flight)
  routes.query(edit router, "GET /flights", list_flights)
}

pub data Flight is Json, Row {
  id: Id<Flights>,
  number: Text,
  captain_id: Int,
  departs_at: Moment,
  version: Int,  // its latest release's, or 0 if it has none
  state: State,
}

// A flight that nobody else can change or sign until this transaction ends.
pub check Locked { pub readonly flight: Flight }

// Serializable transactions alone would keep the rows right, but could accept a signature after the
// change that voids it had been answered. With the lock, the two are answered in the order that
// they took effect.
pub fn lock(edit tx: Tx, among: sql.Writable<Flights, sql.Everyone>, id: Int) -> Locked {
  Locked { flight: error.found(tx.find_for_update<Flight>(among, id)) }
}

// How each of a cosigner's writes begins. The flight has to be theirs to act on, have that version,
// and still be scheduled. Whether the version has to be the latest is up to the write's own rule.
pub fn lock_for_cosigner(edit tx: Tx, cosigner: Cosigner, id: Int, version: Int) -> Flight {
  flight = lock(edit tx, access.flights_to_act_on(cosigner), id).flight
  if not 1 <= version <= flight.version { fail error.not_found() }
  check_still_scheduled(flight)
  flight
}

// A transaction that has waited for the lock still sees the signatures as they were before. Writing
// the row, even with no change, makes this one start again if it has missed a signature, and does
// the same to any that are waiting for it.
pub fn touch(edit tx: Tx, among: sql.Writable<Flights, sql.Everyone>, flight: Flight) {
  tx.must_change("update {among} set state = state where id = {flight.id}")
}

// A departure and a cancellation are both final.
pub fn check_still_scheduled(flight: Flight) {
  claim succeeds == (flight.state == :scheduled)

  match flight.state {
    :scheduled => {}
    :departed => fail error.conflict("the flight has departed", code: "departed")
    :canceled => fail error.conflict("the flight has been canceled", code: "canceled")
  }
}

pub fn departure_passed() -> error.Error {
  error.conflict("the flight's departure time has passed", code: "departure_passed")
}

type FlightNumber = Text
  where is_visible(it) and it.char_count() <= 40, "must be 1 to 40 characters"

data NewFlight is Json { number: FlightNumber, captain_id: Int, departs_at: Time }

fn add_flight(dispatcher: Dispatcher, edit tx: Tx, new: NewFlight) -> Created<Flight> {
  check_captain(edit tx, dispatcher, new.captain_id)
  check_is_future(edit tx, new.departs_at)
  Created(row.required(tx.execute_one<Flight>("""
    insert into {access.flights_to_plan(dispatcher)} (number, captain_id, departs_at)
    values ({new.number}, {new.captain_id}, {new.departs_at}) returning *
    """)))
}

pub fn check_captain(edit tx: Tx, dispatcher: Dispatcher, captain_id: Int) {
  found = tx.one<Int>("select id from {access.captains(dispatcher)} where id = {captain_id}")
  error.check(found is not none, "account {captain_id} isn't a captain's", code: "not_a_captain")
}

pub fn check_is_future(edit tx: Tx, departs_at: Moment) {
  now = times.now(edit tx)
  error.check(departs_at > now, "departs_at has to be in the future", code: "in_the_past")
}

// Picks the flights that leave after `from`, and by `until`. Each list has its own default `from`.
pub data Window is http.Query { from: Moment? = none, until: Moment? = none }

pub fn leaving(user: User, window: Window, default_from: Moment) -> sql.Rows<Flights> {
  later = access.flights(user).where("departs_at > {window.from else default_from}")
  if window.until is some(until) { later.where("departs_at <= {until}") } else { later }
}

// An empty `state` is refused like any other unknown one, and doesn't mean all of them.
data Filter { state: State? = none }
Filter is http.Query { null_is_none = false }

fn list_flights(
  user: User,
  edit tx: Tx,
  window: Window,
  filter: Filter,
  paging: owned.Wanted<100>,
) -> Page<Flight> {
  now = times.now(edit tx)
  var listed = leaving(user, window, now)
  if filter.state is some(state) { listed = listed.where("state = {state}") }
  tx.page<Flight>(listed, "departs_at, id", paging.page())
}
