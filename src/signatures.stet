// A dispatcher and the flight's captain each sign a version of its release.
import error
import json { Json }
import server/db { Tx }
import server/http { Created }
import ./access { Cosigner, Login }
import ./flights
import ./reports
import ./routes
import ./rules/release { Seat }
import ./rules/signing { Refusal, Signer }
import ./times
import ./versions

pub fn add_routes(edit router: http.Router<Login>) {
  routes.change(edit router, "POST /flights/:id/releases/:version/signatures", sign)
}

// This doesn't say whether the flight is released, since a retry is sent the same reply later.
data Signed is Json { flight_id: Int, version: Int, seat: Seat, signer_id: Int, signed_at: Moment }

fn sign(cosigner: Cosigner, edit tx: Tx, id: Int, version: Int) -> Created<Signed> {
  // It's saved on the latest version of the request's flight, which was still scheduled once it was
  // locked.
  claim before flights.lock(_, _, locked_id) { locked_id == id }
  claim before versions.add_signature(_, _, stored, _) {
    last flights.lock returned locked
      and locked.flight.state == :scheduled
      and last versions.latest(_, _, loaded_for) returned found
      and loaded_for == locked.flight
      and found == some(stored)
  }

  // What's saved is what the rule gave, for the version in the request and for the caller.
  claim before signing.sign(_, asked, _, _, _) { asked == version }
  claim before versions.add_signature(_, caller, stored, saved) {
    caller == cosigner and any signing.sign(current, _, signer, _, _) returned approved {
      current == stored.release
        and approved == saved
        and signer.id == cosigner.user.id
        and signer.seat == cosigner.seat
    }
  }

  // The rule is given the weather that this transaction holds, for the airports of that version.
  claim before signing.sign(current, _, _, given, _) {
    any reports.hold_expiries(_, _, airports) returned held {
      held == given and airports == current.terms.airports()
    }
  }

  // It's given the database's time, which was read after every wait for a lock.
  claim before signing.sign(_, _, _, _, given) {
    last times.now returned read_at
      and read_at == given
      and after flights.lock returned _ { times.now returned _ }
      and after reports.hold_expiries returned _ { times.now returned _ }
  }

  // Nobody is told that they've signed unless that signature is saved.
  claim if succeeds {
    any versions.add_signature(_, _, stored, saved) returned _ {
      result.value.version == stored.release.version
        and result.value.seat == saved.seat
        and result.value.signer_id == saved.signer_id
        and result.value.signed_at == saved.signed_at
    }
  }

  flight = flights.lock_for_cosigner(edit tx, cosigner, id, version)
  latest = error.found(versions.latest(edit tx, cosigner.user, flight))
  expiries = reports.hold_expiries(edit tx, cosigner, latest.release.terms.airports())

  // The clock is read last, because weather can expire during the wait for the locks.
  now = times.now(edit tx)
  signer = Signer { id: cosigner.user.id, seat: cosigner.seat }
  signature = signing.sign(latest.release, version, signer, expiries, now) catch refusal {
    fail to_error(refusal)
  }

  versions.add_signature(edit tx, cosigner, latest, signature)
  Created(Signed {
    flight_id: id,
    version,
    seat: signature.seat,
    signer_id: signature.signer_id,
    signed_at: signature.signed_at,
  })
}

fn to_error(refusal: Refusal) -> error.Error {
  match refusal {
    :not_their_flight => error.not_found()
    :superseded => versions.superseded()
    :departure_passed => flights.departure_passed()
    :already_signed => error.conflict("that seat has signed already", code: "already_signed")
    :weather_missing(airport) =>
      error.with_field(error.conflict("weather is missing", code: "weather_missing"), airport)
    :weather_expired(airport) =>
      error.with_field(error.conflict("weather has expired", code: "weather_expired"), airport)
  }
}
