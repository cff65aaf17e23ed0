// What stands between a flight and a fully signed release, and what has lapsed since it got one.
import json { Json }
import ./release { Release, Seat }
import ./states { State }
import ./weather { Airport, Expiries }

pub data At { airport: Airport }
pub data For { seat: Seat }

pub type Blocker =
  | canceled
  | no_release
  | departure_passed
  | weather_missing(At)
  | weather_expired(At)
  | unsigned(For)

pub Blocker is Json { tag = :member("reason") }

// `latest` is the flight's latest release. Weather only blocks a flight that still has to be
// signed.
pub fn blockers(
  state: State,
  departs_at: Moment,
  latest: Release?,
  expiries: Expiries,
  now: Moment,
) -> List<Blocker> {
  spec is_canceled = state == :canceled
  spec is_signed =
    latest is some(signed) and has_signed(signed, :dispatcher) and has_signed(signed, :captain)
  spec is_waiting = not is_canceled and not is_signed

  // No flight looks ready if it's canceled or lacks a signature, and no other is reported.
  claim result.is_empty() == (is_signed and not is_canceled)

  // Each blocker is listed just when it applies.
  claim result.has(:canceled) == is_canceled
  claim if is_canceled { result.size == 1 }
  claim result.has(:no_release) == (is_waiting and latest is none)
  claim result.has(:departure_passed) == (is_waiting and departs_at <= now)
  claim every seat: Seat {
    result.has(:unsigned(For { seat }))
      == (is_waiting and latest is some(open) and not has_signed(open, seat))
  }

  claim every at: At {
    result.has(:weather_missing(at))
      == (is_waiting
        and latest is some(open)
        and open.terms.names(at.airport)
        and not expiries.has(at.airport))
  }

  claim every at: At {
    result.has(:weather_expired(at))
      == (is_waiting
        and latest is some(open)
        and open.terms.names(at.airport)
        and weather.has_expired(expiries, at.airport, now))
  }

  if state == :canceled { return [:canceled] }
  if latest is some(signed) and signed.is_fully_signed() { return [] }

  var found = List<Blocker>()
  if now >= departs_at { found.push(:departure_passed) }
  current = latest else {
    found.push(:no_release)
    return found
  }

  airports = current.terms.airports()
  for done, airport in airports {
    invariant every at: At {
      found.has(:weather_missing(at))
        == (airports[..done].has(at.airport) and not expiries.has(at.airport))
    }

    invariant every at: At {
      found.has(:weather_expired(at))
        == (airports[..done].has(at.airport) and weather.has_expired(expiries, at.airport, now))
    }

    match weather.status(expiries, airport, now) {
      :valid => {}
      :missing => found.push(:weather_missing(At { airport }))
      :expired => found.push(:weather_expired(At { airport }))
    }
  }

  if not current.is_signed(:dispatcher) { found.push(:unsigned(For { seat: :dispatcher })) }
  if not current.is_signed(:captain) { found.push(:unsigned(For { seat: :captain })) }
  found
}

pub type Warning = | weather_expired(At)

pub Warning is Json { tag = :member("reason") }

// Weather that lapses once both have signed doesn't undo the release, but people are told of it
// until the flight departs or is canceled, however late that is.
pub fn warnings(state: State, latest: Release?, expiries: Expiries, now: Moment) -> List<Warning> {
  claim every at: At {
    result.has(:weather_expired(at))
      == (state == :scheduled
        and latest is some(signed)
        and has_signed(signed, :dispatcher)
        and has_signed(signed, :captain)
        and signed.terms.names(at.airport)
        and weather.has_expired(expiries, at.airport, now))
  }

  current = latest else return []
  if state != :scheduled or not current.is_fully_signed() { return [] }

  current.terms.airports()
    .filter(airport => weather.status(expiries, airport, now) == :expired)
    .map(airport => Warning.weather_expired(At { airport }))
}

// While a flight could still leave, expired weather on its release is never hidden, whoever has
// signed and whatever the time. It's a blocker or a warning, and never both.
pub proof fn expired_weather_is_shown(
  departs_at: Moment,
  latest: Release,
  expiries: Expiries,
  now: Moment,
  at: At,
) {
  require latest.terms.names(at.airport)
  require weather.has_expired(expiries, at.airport, now)
  claim blockers(:scheduled, departs_at, latest, expiries, now).has(:weather_expired(at))
    != warnings(:scheduled, latest, expiries, now).has(:weather_expired(at))
}

spec fn has_signed(version: Release, seat: Seat) -> Bool {
  any signature in version.signatures { signature.seat == seat }
}
