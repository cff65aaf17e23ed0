// Who may take a signature back, and from which version.
import ./release { Release, Withdrawal }

pub type Refusal = not_signed | superseded

// Returns the withdrawal of the signature that `signer_id` has on `signed`. Neither the weather nor
// the time stands in the way.
pub fn withdraw(signed: Release, latest_version: Int, signer_id: Int, now: Moment) -> Withdrawal {
  // Nobody takes back another's signature, and the record keeps who gave theirs and when.
  claim if succeeds { result.signer_id == signer_id and result.withdrawn_at == now }
  claim if succeeds {
    any given in signed.signatures {
      given.signer_id == signer_id
        and given.seat == result.seat
        and given.signed_at == result.signed_at
    }
  }

  // An old version stays as it was, and on the latest nobody is held to their signature.
  claim succeeds
    == (signed.version == latest_version
      and signed.signatures.any(signature => signature.signer_id == signer_id))

  own = signed.signatures.first_where(signature => signature.signer_id == signer_id)
    else fail Refusal.not_signed
  if signed.version != latest_version { fail Refusal.superseded }
  own.withdrawn(now)
}
