// Whether an airport's weather is good to sign on.
pub type Airport = Text
  where 3 <= it.size <= 4 and it.bytes.all(c => c is 'A'..='Z' | '0'..='9'),
    "must be 3 or 4 capital letters or digits"

// When the latest report for each airport expires. An airport that has no report isn't in it.
pub type Expiries = Map<Airport, Moment>

pub type Status = valid | missing | expired

pub fn status(expiries: Expiries, airport: Airport, now: Moment) -> Status {
  expires_at = expiries.get(airport) else return :missing
  if now < expires_at { :valid } else { :expired }
}

// The claims use these two, which share no code with `status`.
pub spec fn is_valid(expiries: Expiries, airport: Airport, now: Moment) -> Bool {
  expiries.get(airport) is some(expires_at) and expires_at > now
}

pub spec fn has_expired(expiries: Expiries, airport: Airport, now: Moment) -> Bool {
  expiries.get(airport) is some(expires_at) and expires_at <= now
}
