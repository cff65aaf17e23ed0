// A dispatcher or a captain takes back their own signature, which leaves its seat unsigned.
import error
import server/db { Tx }
import server/http { Created }
import ./access { Cosigner, Login }
import ./flights
import ./routes
import ./rules/release { Withdrawal }
import ./rules/withdrawing { Refusal }
import ./times
import ./versions

pub fn add_routes(edit router: http.Router<Login>) {
  routes.change(edit router, "POST /flights/:id/releases/:version/withdrawals", withdraw)
}

fn withdraw(cosigner: Cosigner, edit tx: Tx, id: Int, version: Int) -> Created<Withdrawal> {
  // It's taken from the request's version and flight, which was still scheduled once it was locked.
  claim before flights.lock(_, _, locked_id) { locked_id == id }
  claim before versions.withdraw_signature(_, _, taken_from, _) {
    last flights.lock returned locked
      and locked.flight.state == :scheduled
      and last versions.find(_, _, loaded_for, asked) returned some(found)
      and loaded_for == locked.flight
      and asked == version
      and found == taken_from
  }

  // What's saved is the caller's own signature, on that flight's latest version, as it was given.
  claim before versions.withdraw_signature(_, caller, taken_from, saved) {
    last flights.lock returned locked
      and taken_from.release.version == locked.flight.version
      and caller == cosigner
      and saved.signer_id == cosigner.user.id
      and taken_from.release.signatures.any(given => {
        given.signer_id == saved.signer_id
          and given.seat == saved.seat
          and given.signed_at == saved.signed_at
      })
  }

  // Nobody is told that they've taken a signature back unless that withdrawal is saved.
  claim if succeeds {
    last versions.withdraw_signature(_, _, _, saved) returned _ and saved == result.value
  }

  flight = flights.lock_for_cosigner(edit tx, cosigner, id, version)

  // Without this, a withdrawal that's just behind its own signature would be refused, and leave it
  // standing. And a signer who's just behind a withdrawal would find the seat still signed.
  //
  // The other two writes needn't touch the flight. A departure writes its row anyway, and if it has
  // missed the last signature, it's refused as if it had come first. A signing that has missed one
  // in its own seat runs into `one_signature_stands_per_seat`, and starts again.
  flights.touch(edit tx, access.flights_to_act_on(cosigner), flight)

  stored = error.found(versions.find(edit tx, cosigner.user, flight, version))
  now = times.now(edit tx)
  withdrawal = withdrawing.withdraw(
    stored.release, flight.version, cosigner.user.id, now,
  ) catch refusal {
    fail to_error(refusal)
  }

  versions.withdraw_signature(edit tx, cosigner, stored, withdrawal)
  Created(withdrawal)
}

fn to_error(refusal: Refusal) -> error.Error {
  match refusal {
    :not_signed => error.conflict("you have no signature on that version", code: "not_signed")
    :superseded => versions.superseded()
  }
}
