import server/db { Tx }
import server/row

const earliest = Moment.from_seconds(-62_167_219_200)
const end = Moment.from_seconds(253_402_300_800)

// A time that can be sent back as RFC 3339 in UTC. One that came with an offset may not be.
pub type Time = Moment where earliest <= it < end, "must be in the years 0 to 9999, in UTC"

// The desk's only clock. It's the database's, because the servers' clocks may disagree. Every
// server has to give the same answer, and the record has to show writes in the order of their
// locks.
pub fn now(edit tx: Tx) -> Moment { row.required(tx.one<Moment>("select clock_timestamp()")) }
