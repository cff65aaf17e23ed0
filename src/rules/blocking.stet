// What stands between a flight and a fully signed release, and what has lapsed since it got one.
import json { Json }
import ./release { Release, Seat }
import ./weather { Airport, Expiries }

pub data At { airport: Airport }
pub data For { seat: Seat }

pub type Blocker =
  | no_release
  | departure_passed
  | weather_missing(At)
  | weather_expired(At)
  | unsigned(For)

pub Blocker is Json { tag = :member("reason") }

// `latest` is the flight's latest release. Weather only blocks a flight that still has to be
// signed.
pub fn blockers(
  departs_at: Moment,
  latest: Release?,
  expiries: Expiries,
  now: Moment,
) -> List<Blocker> {
  spec is_released =
    latest is some(signed) and has_signed(signed, :dispatcher) and has_signed(signed, :captain)

  // No flight looks ready without both signatures, and one that has them isn't reported.
  claim result.is_empty() == is_released

  // Each blocker is listed just when it applies.
  claim result.has(:no_release) == (latest is none)
  claim result.has(:departure_passed) == (not is_released and departs_at <= now)
  claim every seat: Seat {
    result.has(:unsigned(For { seat })) == (latest is some(open) and not has_signed(open, seat))
  }

  claim every at: At {
    result.has(:weather_missing(at))
      == (not is_released
        and latest is some(open)
        and open.terms.names(at.airport)
        and not expiries.has(at.airport))
  }

  claim every at: At {
    result.has(:weather_expired(at))
      == (not is_released
        and latest is some(open)
        and open.terms.names(at.airport)
        and weather.has_expired(expiries, at.airport, now))
  }

  if latest is some(signed) and signed.is_fully_signed() { return [] }

  var found = List<Blocker>()
  if now >= departs_at { found.push(:departure_passed) }
  current = latest else {
    found.push(:no_release)
    return found
  }

  for airport in current.terms.airports() {
    match weather.status(expiries, airport, now) {
      :valid => {}
      :missing => found.push(:weather_missing(At { airport }))
      :expired => found.push(:weather_expired(At { airport }))
    }
  }

  if not current.is_signed(:dispatcher) { found.push(:unsigned(For { seat: :dispatcher })) }
  if not current.is_signed(:captain) { found.push(:unsigned(For { seat: :captain })) }
  found
}

pub type Warning = | weather_expired(At)

pub Warning is Json { tag = :member("reason") }

// Weather that lapses once both have signed doesn't undo the release, but people are told of it
// until the flight's departure time.
pub fn warnings(
  departs_at: Moment,
  latest: Release?,
  expiries: Expiries,
  now: Moment,
) -> List<Warning> {
  claim every at: At {
    result.has(:weather_expired(at))
      == (now < departs_at
        and latest is some(signed)
        and has_signed(signed, :dispatcher)
        and has_signed(signed, :captain)
        and signed.terms.names(at.airport)
        and weather.has_expired(expiries, at.airport, now))
  }

  current = latest else return []
  if now >= departs_at or not current.is_fully_signed() { return [] }

  current.terms.airports()
    .filter(airport => weather.status(expiries, airport, now) == :expired)
    .map(airport => Warning.weather_expired(At { airport }))
}

// Until a flight is due, expired weather on its release is never hidden, whoever has signed. It's a
// blocker or a warning, and never both.
pub proof fn expired_weather_is_shown(
  departs_at: Moment,
  latest: Release,
  expiries: Expiries,
  now: Moment,
  at: At,
) {
  require now < departs_at, latest.terms.names(at.airport)
  require weather.has_expired(expiries, at.airport, now)
  claim blockers(departs_at, latest, expiries, now).has(:weather_expired(at))
    != warnings(departs_at, latest, expiries, now).has(:weather_expired(at))
}

spec fn has_signed(version: Release, seat: Seat) -> Bool {
  any signature in version.signatures { signature.seat == seat }
}
