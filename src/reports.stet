// Dispatchers enter weather reports. The last that was entered for an airport is its weather.
import error
import json { Json }
import sql { Row }
import server/db { Tx }
import server/http { Created }
import server/row
import server/row_ids { Id }
import ./access { Cosigner, Dispatcher, Login, Reports, User }
import ./routes
import ./rules/weather { Airport, Expiries }
import ./rules/words { is_visible }
import ./times { Time }

pub fn add_routes(edit router: http.Router<Login>) {
  routes.change(edit router, "POST /weather", enter_report)
  routes.query(edit router, "GET /weather/:airport", show_latest)
}

type ReportText = Text where is_visible(it) and it.size <= 10_000, "must be 1 to 10,000 bytes"

data NewReport is Json { airport: Airport, report: ReportText, expires_at: Time }

pub data Report is Json, Row {
  id: Id<Reports>,
  airport: Text,
  report: Text,
  expires_at: Moment,
  entered_by: Int,
  entered_at: Moment,
}

fn enter_report(dispatcher: Dispatcher, edit tx: Tx, new: NewReport) -> Created<Report> {
  // A report gets its time once its airport is locked, so after every signature that beat it.
  claim before save(_, _, saved, entered_at) {
    saved == new
      and lock_to_report(airport: new.airport) returned _
      and after lock_to_report returned _ { times.now returned _ }
      and last times.now returned now
      and now == entered_at
  }

  lock_to_report(edit tx, dispatcher, new.airport)
  entered_at = times.now(edit tx)
  Created(save(edit tx, dispatcher, new, entered_at))
}

fn save(edit tx: Tx, dispatcher: Dispatcher, new: NewReport, entered_at: Moment) -> Report {
  row.required(tx.execute_one<Report>("""
    insert into {access.reports_to_enter(dispatcher)}
      (airport, report, expires_at, entered_by, entered_at)
    values ({new.airport}, {new.report}, {new.expires_at}, {dispatcher.user.id}, {entered_at})
    returning *
    """))
}

// Signers and reports queue for an advisory lock before they lock an airport's row. Postgres grants
// those in order, but would let one signer after another share the row ahead of a waiting report.
const queue_key: Sql = "hashtextextended(current_schema() || ' airport ' || code, 0)"

// Waits for whoever is signing on the airport's weather, and keeps others from starting. It has to
// write the row, since that's what makes a signer who was waiting start again, and see the report.
fn lock_to_report(edit tx: Tx, dispatcher: Dispatcher, airport: Airport) {
  tx.execute("select pg_advisory_xact_lock({queue_key}) from (select {airport}::text) as at (code)")
  _ = row.required(tx.execute_one<Text>("""
    insert into {access.airports_to_report(dispatcher)} (code) values ({airport})
    on conflict (code) do update set code = excluded.code returning code
    """))
}

// Ends a `where`, and picks the last report for `wanted.airport`. With a plain `=`, Postgres would
// leave the airport out of the order, and might walk back through every airport's reports by id.
// This way, only the index on both columns has that order.
pub const last_for_wanted: Sql = """
  weather_report.airport between wanted.airport and wanted.airport
  order by weather_report.airport desc, weather_report.id desc limit 1
  """

fn show_latest(user: User, edit tx: Tx, airport: Airport) -> Report {
  error.found(tx.one<Report>("""
    select latest.* from (select {airport}::text) as wanted (airport), lateral (
      select * from {access.reports(user)} where {last_for_wanted}) as latest
    """))
}

// Returns the last report for each of these airports that was entered by `time`, in their order.
pub fn as_of(edit tx: Tx, user: User, airports: [Airport], time: Moment) -> List<Report> {
  tx.all<Report>("""
    select latest.*
    from unnest({airports}::text[]) with ordinality as wanted (airport, place), lateral (
      select * from {access.reports(user)}
      where entered_at <= {time} and {last_for_wanted}) as latest
    order by wanted.place
    """)
}

// Returns the reports that have these ids, in their order.
pub fn with_ids(edit tx: Tx, user: User, ids: [Int]) -> List<Report> {
  tx.all<Report>("""
    select * from {access.reports(user)} where id = any({ids})
    order by array_position({ids}::bigint[], id)
    """)
}

data Expiry is Row { airport: Airport, expires_at: Moment }

// Returns when the latest report for each of these airports expires.
pub fn expiries(edit tx: Tx, user: User, airports: [Airport]) -> Expiries {
  latest = tx.all<Expiry>("""
    select wanted.airport, latest.expires_at
    from unnest({airports}::text[]) as wanted (airport), lateral (
      select expires_at from {access.reports(user)} where {last_for_wanted}) as latest
    """)

  Map.of(latest, found => (found.airport, found.expires_at))
}

// Like `expiries`, but no report can replace one of these until this transaction ends. Serializable
// transactions alone would let a signature be saved as if it had come before a report that the
// record shows as earlier.
pub fn hold_expiries(edit tx: Tx, cosigner: Cosigner, airports: [Airport]) -> Expiries {
  claim before expiries(_, _, wanted) {
    wanted == airports and hold_airports(airports: airports) returned _
  }

  claim if succeeds { last expiries returned found and found == result }

  hold_airports(edit tx, cosigner, airports)
  expiries(edit tx, cosigner.user, airports)
}

// Waits for any report that's being entered for these airports, and holds off others until this
// transaction ends. Signatures and departures don't wait for each other.
pub fn hold_airports(edit tx: Tx, cosigner: Cosigner, airports: [Airport]) {
  tx.execute("""
    select pg_advisory_xact_lock_shared({queue_key}) from unnest({airports.sorted()}::text[]) as code
    """)

  _ = tx.execute_all<Text>("""
    select code from {access.airports_to_hold(cosigner)} where code = any({airports}::text[])
    order by code for share
    """)
}
