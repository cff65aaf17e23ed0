// A dispatcher or the flight's captain records that it has left, which is final.
import error
import json { Json }
import sql { Row }
import server/db { Tx }
import server/http { Created }
import server/row
import server/verbs { Verbs }
import ./access { Cosigner, Login, User }
import ./flights { Flight }
import ./reports { Report }
import ./rules/departing { Refusal }
import ./times
import ./versions

pub fn add_routes(edit router: http.Router<Login>) {
  router.change("POST /flights/:id/releases/:version/departure", depart)
}

data NewDeparture is Json { departed_at: Moment? = none }

pub data Departure is Json {
  version: Int,
  departed_at: Moment,
  recorded_by: Int,
  recorded_at: Moment,
  weather: List<Report>,
}

fn depart(
  cosigner: Cosigner,
  edit tx: Tx,
  id: Int,
  version: Int,
  body: http.Body,
  new: http.Later<NewDeparture>,
) -> Created<Departure> {
  // Like a signature, it may be sent with no body at all.
  stated = if body.bytes.is_empty() { none } else { new.read().departed_at }

  flight = flights.lock(edit tx, access.flights_to_sign(cosigner), id).flight
  if not 1 <= version <= flight.version { fail error.not_found() }
  flights.check_still_scheduled(flight)

  latest = error.found(versions.latest(edit tx, cosigner.user, flight)).release

  // A report that's being saved already has its time, so it may be one that the flight left on.
  airports = latest.terms.airports()
  reports.hold_airports(edit tx, cosigner, airports)

  now = times.now(edit tx)
  departed_at = departing.depart(latest, version, stated, now) catch refusal {
    fail to_error(refusal)
  }

  weather = reports.as_of(edit tx, cosigner.user, airports, departed_at)
  departure = Departure {
    version,
    departed_at,
    recorded_by: cosigner.user.id,
    recorded_at: now,
    weather,
  }

  save(edit tx, cosigner, flight, departure)
  Created(departure)
}

fn to_error(refusal: Refusal) -> error.Error {
  match refusal {
    :superseded => versions.superseded()
    :not_released => error.conflict("both have to sign that version first", code: "not_released")
    :in_the_future =>
      error.bad_request("departed_at can't be in the future", code: "bad_departure_time")
    :before_a_signature =>
      error.bad_request("departed_at can't be before either signature", code: "bad_departure_time")
  }
}

// The reports are kept by id, so that no later one can take their place, even with the same time.
fn save(edit tx: Tx, cosigner: Cosigner, flight: Flight, departure: Departure) {
  report_ids = departure.weather.map(report => report.id.value)
  tx.must_change("""
    update {access.flights_to_sign(cosigner)}
    set state = 'departed', departed_at = {departure.departed_at},
      departure_report_ids = {report_ids}::bigint[],
      recorded_by = {departure.recorded_by}, recorded_at = {departure.recorded_at}
    where id = {flight.id}
    """)
}

data DepartureRow is Row {
  departed_at: Moment,
  recorded_by: Int,
  recorded_at: Moment,
  departure_report_ids: List<Int>,
}

pub fn find(edit tx: Tx, user: User, flight: Flight) -> Departure? {
  if flight.state != :departed { return none }
  DepartureRow { departed_at, recorded_by, recorded_at, departure_report_ids } = row.required(
    tx.one<DepartureRow>("""
      select departed_at, recorded_by, recorded_at, departure_report_ids from {access.flights(user)}
      where id = {flight.id} and departed_at is not null and departure_report_ids is not null
        and recorded_by is not null and recorded_at is not null
      """)
  )

  weather = reports.with_ids(edit tx, user, departure_report_ids)
  Departure { version: flight.version, departed_at, recorded_by, recorded_at, weather }
}
