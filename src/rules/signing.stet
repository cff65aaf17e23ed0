// Who may sign a release, and when.
import ./release { Release, Seat, Signature }
import ./weather { Airport, Expiries }

pub data Signer { id: Int, seat: Seat }

pub type Refusal =
  | not_their_flight
  | superseded
  | departure_passed
  | already_signed
  | weather_missing(Airport)
  | weather_expired(Airport)

// Returns the signature to add to `current`, a flight's latest release. `version` is the one that
// the signer has read and means to sign.
pub fn sign(
  current: Release,
  version: Int,
  signer: Signer,
  expiries: Expiries,
  now: Moment,
) -> Signature {
  spec terms = current.terms

  // Nobody signs on missing or expired weather.
  claim if succeeds {
    weather.is_valid(expiries, terms.route.origin, now)
      and weather.is_valid(expiries, terms.route.destination, now)
      and weather.is_valid(expiries, terms.alternate, now)
  }

  // Nobody's name goes on a version that they didn't ask to sign, or on another captain's flight.
  claim if succeeds { version == current.version }
  claim if succeeds and result.seat == :captain { result.signer_id == terms.captain_id }
  claim if succeeds {
    result == Signature { seat: signer.seat, signer_id: signer.id, signed_at: now }
  }

  // No flight is held up without a reason.
  claim succeeds
    == ((signer.seat == :dispatcher or signer.id == terms.captain_id)
      and version == current.version
      and now < terms.departs_at
      and current.signatures.all(signature => signature.seat != signer.seat)
      and terms.airports().all(airport => weather.is_valid(expiries, airport, now)))

  if signer.seat == :captain and signer.id != current.terms.captain_id {
    fail Refusal.not_their_flight
  }

  if version != current.version { fail Refusal.superseded }
  if now >= current.terms.departs_at { fail Refusal.departure_passed }
  if current.is_signed(signer.seat) { fail Refusal.already_signed }
  for airport in current.terms.airports() {
    match weather.status(expiries, airport, now) {
      :valid => {}
      :missing => fail Refusal.weather_missing(airport)
      :expired => fail Refusal.weather_expired(airport)
    }
  }

  Signature { seat: signer.seat, signer_id: signer.id, signed_at: now }
}
