// What the races share. One person's writes take turns, so those who race are different people,
// unless a test says so.
import sql
import tasks
import time
import server/db { Db }
import server/scenarios { Reply, wait }
import server/test_db
import ../desk { Person, refusal }

// Starts each caller half a second after the one before, and waits for them all. So if the first
// calls `hold`, the others all start while it has its lock.
pub fn staggered(
  first: concurrent fn(),
  second: concurrent fn(),
  third: concurrent fn() = nobody,
  fourth: concurrent fn() = nobody,
) {
  tasks.each_index(4, place => {
    wait(500ms * place)
    match place {
      0 => first()
      1 => second()
      2 => third()
      else => fourth()
    }
  })
}

pub fn nobody() {}

// Another transaction keeps a lock, for a little less than it may sit idle.
pub fn hold(locking: sql.Statement) {
  with db.Pool = db.new_pool(), Db = test_db.of_scene() {
    db.transaction_no_retry(tx => {
      _ = tx.execute_and_count(locking)
      _ = tasks.sleep(2.5s)
    })
  }
}

pub fn hold_flight(flight: Int) { hold("select id from flight where id = {flight} for update") }

// These stall the next report or signature as it's written, when it has taken its own locks.
pub fn hold_reports() { hold("lock table weather_report in share mode") }

pub fn hold_signatures() { hold("lock table signature in share mode") }

// This stalls the next write to a flight, when it has taken its own locks.
pub fn hold_flight_writes() { hold("lock table flight in share mode") }

pub fn outcome(reply: Reply) -> Text {
  if reply.status() == 201 { "201" } else { refusal(reply) }
}

pub fn time_at(reply: Reply, path: Str) -> Moment {
  time.parse(reply.text_at(path)) else panic("it's a time")
}

// What a dispatcher may do to a released flight, and the state or the version that it leads to.
pub table Rival | state: Str  | version: Int | refuses_others: Str {
  cancel        | "canceled"  | 1            | "409 canceled"
  depart        | "departed"  | 1            | "409 departed"
  reroute       | "scheduled" | 2            | "409 superseded"
  move          | "scheduled" | 2            | "409 superseded"
}

pub fn Rival.send(self, dispatcher: Person, flight: Int) -> Reply {
  match self {
    :cancel => dispatcher.cancel(flight)
    :depart => dispatcher.depart(flight, 1)
    :reroute => dispatcher.reroute(flight)
    :move => dispatcher.move(flight, "15:00")
  }
}
