// When a flight may be recorded as having left.
import ./release { Release, Seat }

pub type Refusal = superseded | not_released | in_the_future | before_a_signature

// Returns the time to record for a departure on `current`, a flight's latest release. `version` is
// the one that the caller says it left on, and `stated` is when, if they gave a time.
pub fn depart(current: Release, version: Int, stated: Moment?, now: Moment) -> Moment {
  spec left_at = stated else now

  // No flight leaves on a version that has been replaced, or that a seat had yet to sign.
  claim if succeeds { version == current.version }
  claim if succeeds {
    every seat: Seat {
      any signature in current.signatures {
        signature.seat == seat and signature.signed_at <= result
      }
    }
  }

  // The record has the time that was given, and that has come.
  claim if succeeds { result == left_at and result <= now }

  // No true departure is kept off the record, however early or late it was.
  claim succeeds
    == (version == current.version
      and current.signatures.any(signature => signature.seat == :dispatcher)
      and current.signatures.any(signature => signature.seat == :captain)
      and current.signatures.all(signature => signature.signed_at <= left_at)
      and left_at <= now)

  if version != current.version { fail Refusal.superseded }
  if not current.is_fully_signed() { fail Refusal.not_released }

  departed_at = stated else now
  if departed_at > now { fail Refusal.in_the_future }
  if current.signatures.any(signature => departed_at < signature.signed_at) {
    fail Refusal.before_a_signature
  }

  departed_at
}
