// One version of a flight's release, and who has signed it.
import json { Json }
import sql { Row }
import ./fuel { Fuel }
import ./weather { Airport }

// A fix, an airway or a procedure, such as OED, J5 or BDEGA4.
pub type Waypoint = Text
  where 1 <= it.size <= 40 and it.bytes.all(c => c is 'A'..='Z' | '0'..='9' | '/' | '.'),
    "must be 1 to 40 capital letters, digits, slashes or dots"

pub type Waypoints = List<Waypoint> where it.size <= 500, "must have at most 500 waypoints"

pub data Route is Json { origin: Airport, via: Waypoints, destination: Airport }

// All that a signature agrees to.
pub data Terms { captain_id: Int, departs_at: Moment, route: Route, alternate: Airport, fuel: Fuel }

// Each airport is listed once, though the origin may also be the alternate or the destination.
pub fn Terms.airports(self) -> List<Airport> {
  claim every airport: Airport { result.has(airport) == @names(airport) }

  var airports: List<Airport> = [@route.origin]
  airports.push_unique(@route.destination)
  airports.push_unique(@alternate)
  airports
}

pub spec fn Terms.names(self, airport: Airport) -> Bool {
  airport == @route.origin or airport == @route.destination or airport == @alternate
}

// The two places where a release is signed.
pub type Seat = dispatcher | captain
pub Seat is Json
pub Seat is Row

pub data Signature is Json, Row { seat: Seat, signer_id: Int, signed_at: Moment }

// A signature that its signer took back. It's no part of a `Release`, so no rule can count it.
pub data Withdrawal is Json { seat: Seat, signer_id: Int, signed_at: Moment, withdrawn_at: Moment }

pub fn Signature.withdrawn(self, withdrawn_at: Moment) -> Withdrawal {
  Withdrawal { seat: @seat, signer_id: @signer_id, signed_at: @signed_at, withdrawn_at }
}

// A signature belongs to one version, and only counts while that is its flight's latest. So there's
// no step that voids one, which a signer could slip past.
pub data Release { version: Int, terms: Terms, signatures: List<Signature> }

pub fn Release.is_signed(self, seat: Seat) -> Bool {
  @signatures.any(signature => signature.seat == seat)
}

pub fn Release.is_fully_signed(self) -> Bool { @is_signed(:dispatcher) and @is_signed(:captain) }

// Returns the version that follows `current` and has these terms, or none if it has them already.
pub fn next_version(current: Release?, terms: Terms) -> Release? {
  claim (result is none) == (current is some(same) and same.terms == terms)
  claim if result is some(next) {
    next.terms == terms and next.version == (current?.version else 0) + 1
  }

  // So no signature is left standing after a change to the route, the alternate or any other term.
  claim if result is some(next) { next.signatures.is_empty() }

  if current is some(release) and release.terms == terms { return none }
  Release { version: (current?.version else 0) + 1, terms, signatures: [] }
}
