// A dispatcher gives a flight another captain or departure time. Both are among the terms of its
// release, so that gets a new version too.
import json { Json }
import server/db { Tx }
import server/http
import server/row
import ./access { Dispatcher, Login }
import ./flights { Flight }
import ./routes
import ./rules/release { Terms }
import ./times { Time }
import ./versions

pub fn add_routes(edit router: http.Router<Login>) {
  routes.change(edit router, "PATCH /flights/:id", reschedule)
}

data Schedule is Json { captain_id: Int, departs_at: Time }

fn reschedule(dispatcher: Dispatcher, edit tx: Tx, id: Int, patch: http.Patch<Schedule>) -> Flight {
  claim before flights.lock(_, _, locked_id) { locked_id == id }
  claim if succeeds {
    last flights.lock returned found and found.flight.state == :scheduled
  }

  // The route, the alternate and the fuel are carried over as they were.
  claim before versions.add(_, _, _, next) {
    last versions.latest returned some(latest)
      and next.terms.route == latest.release.terms.route
      and next.terms.alternate == latest.release.terms.alternate
      and next.terms.fuel == latest.release.terms.fuel
  }

  locked = flights.lock(edit tx, access.flights_to_plan(dispatcher), id)
  flight = locked.flight
  Schedule { captain_id, departs_at } =
    patch.applied_to(Schedule { captain_id: flight.captain_id, departs_at: flight.departs_at })
  flights.check_captain(edit tx, dispatcher, captain_id)
  flights.check_still_scheduled(flight)
  flights.check_is_future(edit tx, departs_at)

  if versions.latest(edit tx, dispatcher.user, flight) is some(latest) {
    terms = Terms { ..latest.release.terms, captain_id, departs_at }
    if release.next_version(latest.release, terms) is some(next) {
      versions.add(edit tx, dispatcher, locked, next)
    }
  }

  row.required(tx.execute_one<Flight>("""
    update {access.flights_to_plan(dispatcher)}
    set captain_id = {captain_id}, departs_at = {departs_at} where id = {id} returning *
    """))
}
