// A dispatcher or a captain takes back their own signature, which leaves its seat unsigned.
import error
import server/db { Tx }
import server/http { Created }
import server/verbs { Verbs }
import ./access { Cosigner, Login }
import ./flights
import ./rules/release { Withdrawal }
import ./rules/withdrawing { Refusal }
import ./times
import ./versions

pub fn add_routes(edit router: http.Router<Login>) {
  router.change("POST /flights/:id/releases/:version/withdrawals", withdraw)
}

fn withdraw(cosigner: Cosigner, edit tx: Tx, id: Int, version: Int) -> Created<Withdrawal> {
  flight = flights.lock(edit tx, access.flights_to_sign(cosigner), id).flight
  if not 1 <= version <= flight.version { fail error.not_found() }
  flights.check_still_scheduled(flight)
  flights.touch(edit tx, access.flights_to_sign(cosigner), flight)

  stored = error.found(versions.find(edit tx, cosigner.user, flight, version))
  now = times.now(edit tx)
  withdrawal = withdrawing.withdraw(
    stored.release, flight.version, cosigner.user.id, now,
  ) catch refusal {
    fail to_error(refusal)
  }

  versions.withdraw_signature(edit tx, cosigner, stored, withdrawal)
  Created(withdrawal)
}

fn to_error(refusal: Refusal) -> error.Error {
  match refusal {
    :not_signed => error.conflict("you have no signature on that version", code: "not_signed")
    :superseded => versions.superseded()
  }
}
