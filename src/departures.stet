// A dispatcher or the flight's captain records that it has left, which is final.
import error
import json { Json }
import sql { Row }
import server/db { Tx }
import server/http { Created }
import server/row
import ./access { Cosigner, Login, User }
import ./flights { Flight }
import ./reports { Report }
import ./routes
import ./rules/departing { Refusal }
import ./times
import ./versions

pub fn add_routes(edit router: http.Router<Login>) {
  routes.change(edit router, "POST /flights/:id/releases/:version/departure", depart)
}

data NewDeparture is Json { departed_at: Moment? = none }

pub data Departure is Json {
  version: Int,
  departed_at: Moment,
  recorded_by: Int,
  recorded_at: Moment,
  weather: List<Report>,
}

fn depart(
  cosigner: Cosigner,
  edit tx: Tx,
  id: Int,
  version: Int,
  body: http.Body,
  new: http.Later<NewDeparture>,
) -> Created<Departure> {
  // It's saved for the request's flight, which was still scheduled once it was locked.
  claim before flights.lock(_, _, locked_id) { locked_id == id }
  claim before save(_, _, saved_for, _) {
    last flights.lock returned locked
      and locked.flight == saved_for
      and saved_for.state == :scheduled
  }

  // The rule allowed it, for that flight's latest release and the version in the request.
  claim before save(_, _, saved_for, saved) {
    last versions.latest(_, _, loaded_for) returned some(stored)
      and loaded_for == saved_for
      and last departing.depart(current, asked, _, read_at) returned approved
      and current == stored.release
      and asked == version
      and saved.version == version
      and saved.departed_at == approved
      and saved.recorded_at == read_at
      and saved.recorded_by == cosigner.user.id
  }

  // The clock is read once the release's airports are locked, and their weather after that.
  claim before departing.depart(current, _, _, read_at) {
    last reports.hold_airports(_, _, held) returned _
      and held == current.terms.airports()
      and after reports.hold_airports returned _ { times.now returned _ }
      and last times.now returned clock
      and clock == read_at
  }

  claim before save(_, _, _, saved) {
    last reports.hold_airports(_, _, held) returned _
      and after reports.hold_airports returned _ { reports.as_of returned _ }
      and last reports.as_of(_, _, wanted, time) returned found
      and wanted == held
      and time == saved.departed_at
      and found == saved.weather
  }

  // Nobody is told of a departure other than the one that's saved.
  claim if succeeds {
    last save(_, _, _, saved) returned _ and saved == result.value
  }

  // Like a signature, it may be sent with no body at all.
  stated = if body.bytes.is_empty() { none } else { new.read().departed_at }

  flight = flights.lock_for_cosigner(edit tx, cosigner, id, version)
  latest = error.found(versions.latest(edit tx, cosigner.user, flight)).release

  // A report that's being saved already has its time, so it may be one that the flight left on.
  airports = latest.terms.airports()
  reports.hold_airports(edit tx, cosigner, airports)

  now = times.now(edit tx)
  departed_at = departing.depart(latest, version, stated, now) catch refusal {
    fail to_error(refusal)
  }

  weather = reports.as_of(edit tx, cosigner.user, airports, departed_at)
  departure = Departure {
    version,
    departed_at,
    recorded_by: cosigner.user.id,
    recorded_at: now,
    weather,
  }

  save(edit tx, cosigner, flight, departure)
  Created(departure)
}

fn to_error(refusal: Refusal) -> error.Error {
  match refusal {
    :superseded => versions.superseded()
    :not_released => error.conflict("both have to sign that version first", code: "not_released")
    :in_the_future =>
      error.bad_request("departed_at can't be in the future", code: "bad_departure_time")
    :before_a_signature =>
      error.bad_request("departed_at can't be before either signature", code: "bad_departure_time")
  }
}

// The reports are kept by id, so that no later one can take their place, even with the same time.
fn save(edit tx: Tx, cosigner: Cosigner, flight: Flight, departure: Departure) {
  report_ids = departure.weather.map(report => report.id.value)
  tx.must_change("""
    update {access.flights_to_act_on(cosigner)}
    set state = 'departed', departed_at = {departure.departed_at},
      departure_report_ids = {report_ids}::bigint[],
      recorded_by = {departure.recorded_by}, recorded_at = {departure.recorded_at}
    where id = {flight.id}
    """)
}

data DepartureRow is Row {
  departed_at: Moment,
  recorded_by: Int,
  recorded_at: Moment,
  departure_report_ids: List<Int>,
}

pub fn find(edit tx: Tx, user: User, flight: Flight) -> Departure? {
  if flight.state != :departed { return none }
  DepartureRow { departed_at, recorded_by, recorded_at, departure_report_ids } = row.required(
    tx.one<DepartureRow>("""
      select departed_at, recorded_by, recorded_at, departure_report_ids from {access.flights(user)}
      where id = {flight.id} and departed_at is not null and departure_report_ids is not null
        and recorded_by is not null and recorded_at is not null
      """)
  )

  weather = reports.with_ids(edit tx, user, departure_report_ids)
  Departure { version: flight.version, departed_at, recorded_by, recorded_at, weather }
}
