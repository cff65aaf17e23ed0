// A release for the rules' tests, from Seattle to San Francisco with Oakland as its alternate.
import ./fuel { Fuel }
import ./release { Release, Route, Seat, Signature, Terms }
import ./weather { Expiries }

pub const captain_id = 7
pub const noon = Moment.from_seconds(43_200)

pub fn terms() -> Terms {
  Terms {
    captain_id,
    departs_at: noon + 2h,
    route: Route { origin: "KSEA", via: ["OED", "BDEGA4"], destination: "KSFO" },
    alternate: "KOAK",
    fuel: Fuel(5_200, Map.of_pairs([("taxi", 200), ("trip", 5_000)])),
  }
}

pub fn signed_by(seats: [Seat]) -> Release {
  signatures = seats.map(seat => Signature { seat, signer_id: captain_id, signed_at: noon })
  Release { version: 3, terms: terms(), signatures }
}

// Every airport's report expires an hour after noon.
pub fn good_weather() -> Expiries {
  Map.of_pairs([("KSEA", noon + 1h), ("KSFO", noon + 1h), ("KOAK", noon + 1h)])
}
