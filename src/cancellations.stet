// A dispatcher cancels a flight, which is final.
import json { Json }
import sql { Row }
import server/db { Tx }
import server/http { Created }
import server/row
import server/row_ids
import ./access { Dispatcher, Login, User }
import ./flights { Flight }
import ./routes
import ./rules/words { is_visible }
import ./times

pub fn add_routes(edit router: http.Router<Login>) {
  routes.change(edit router, "POST /flights/:id/cancellation", cancel)
}

type Reason = Text where is_visible(it) and it.char_count() <= 500, "must be 1 to 500 characters"

data NewCancellation is Json { reason: Reason }

pub data Cancellation is Json { reason: Text, recorded_by: Int, recorded_at: Moment }
Cancellation is Row { reason as "cancellation_reason" }

// A canceled flight is never deleted, so a retry may always be shown its reason.
pub Cancellation is row_ids.Searchable { skip reason }

fn cancel(
  dispatcher: Dispatcher,
  edit tx: Tx,
  id: Int,
  new: NewCancellation,
) -> Created<Cancellation> {
  claim before flights.lock(_, _, locked_id) { locked_id == id }
  claim if succeeds {
    last flights.lock returned locked and locked.flight.state == :scheduled
  }

  flight = flights.lock(edit tx, access.flights_to_plan(dispatcher), id).flight
  flights.check_still_scheduled(flight)

  now = times.now(edit tx)
  tx.must_change("""
    update {access.flights_to_plan(dispatcher)}
    set state = 'canceled', cancellation_reason = {new.reason},
      recorded_by = {dispatcher.user.id}, recorded_at = {now}
    where id = {flight.id}
    """)

  Created(Cancellation { reason: new.reason, recorded_by: dispatcher.user.id, recorded_at: now })
}

pub fn find(edit tx: Tx, user: User, flight: Flight) -> Cancellation? {
  if flight.state != :canceled { return none }
  row.required(tx.one<Cancellation>("""
    select cancellation_reason, recorded_by, recorded_at from {access.flights(user)}
    where id = {flight.id}
      and cancellation_reason is not null and recorded_by is not null and recorded_at is not null
    """))
}
