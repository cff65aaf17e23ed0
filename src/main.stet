// The dispatch release desk. Any number of copies can share the database. database/ has the tables
// and their rules, access.stet says who may do what, and rules/ has the decisions, which use no
// database.
//
// What must never happen, and what stops it. The numbers are those of NOTES.md.
// 1. Fuel doesn't add up. A `Fuel` can't be made that way, and the database's `fuel_adds_up`
//    checks.
// 2. Someone signs on bad weather. `signing.sign` refuses, and so does
//    `signed_on_unexpired_weather`. A signature and a report both lock the airport, so neither can
//    overtake the other.
// 3. A signature outlives a change, or an old version is altered. A signature belongs to one
//    version, and both writes lock the flight. The database refuses to update or delete a version
//    or an old version's signature, or to add fuel to a version that's on record.
// 4. The wrong person signs. A captain only reaches their own flights, `signing.sign` refuses any
//    other, and so does `signer_has_the_seat`.
// 5. A signature is taken back by someone else, or then counts or is forgotten.
//    `withdrawing.withdraw` refuses anyone else, and `access.signatures_to_withdraw` only reaches
//    their own. `versions.assemble` keeps it out of the `Release` that the rules see, and
//    `departed_on_standing_signatures` doesn't count it. Its row stays, and
//    `signature_is_only_withdrawn` lets nothing else in it change.
// 6. The supervisor isn't told of a blocker, or loses sight of a late flight. `blocking.blockers`
//    is exact, and model.tests compares the list with a model. It goes by the same clock as
//    signing, since package.stet allows no other.
// 7. Weather alters a release, or a released flight hides its lapsed weather. Only drafting,
//    rescheduling, signing and taking a signature back may write a release. `blocking.blockers` is
//    empty just when both seats have signed, whatever the weather, unless the flight is canceled.
//    `blocking.warnings` is exact, and it's worked out for each reply, so can't go stale.
//    model.tests checks that the list picks the same flights.
// 8. A flight leaves unsigned. `departing.depart` refuses, and so does
//    `departed_on_standing_signatures`. Each write locks the flight.
// 9. A departed or canceled flight is altered, or is both. A flight has one state. Each write calls
//    `flights.check_still_scheduled`, and the database's `only_scheduled_flight_…` rules refuse
//    too. A departure locks its airports, and keeps its reports by id.
// 10. A replaced token still works. `access.sign_in` asks the database on every request, even for
//    ADMIN_TOKEN, and `access.hold_token` asks again in each write's transaction.
// 11. A retry is done afresh. `retries.once` saves each reply or refusal with its key, and
//    `retries.keep_keys_for_good` stops that from expiring.
// 12. A refused request changes something. Its transaction is rolled back, or if it has a key, the
//    savepoint that its handler ran in. An unknown query option is refused before that.

import cores
import keys
import settings
import system
import server/config
import server/db { Db, Tx }
import server/http
import ./access { Login, Role }
import ./accounts
import ./database
import ./rules/release
import ./rules/signing
import ./versions
import ./board
import ./cancellations
import ./departures
import ./rescheduling
import ./signatures
import ./releases
import ./flights
import ./reports
import ./retries
import ./withdrawals

// The claims here are about more than one handler. Those about a single write are in its handler.

// A flight's latest version is only loaded for a write once the flight is locked.
claim before versions.latest(_, _, flight) inside db.change {
  last flights.lock returned locked and locked.flight == flight
}

// A version is only saved as `next_version` made it from the locked flight's latest. So it has the
// next number, and no signatures.
claim before versions.add(_, _, locked, next) inside db.change {
  last versions.latest(_, _, flight) returned found
    and flight == locked.flight
    and any release.next_version(current, _) returned made {
      current == found?.release and made == some(next)
    }
}

// A version is only added to a flight that was still scheduled once it was locked.
claim before versions.add(_, _, locked, _) inside db.change { locked.flight.state == :scheduled }

// These handlers' own claims tie what they save to the request.
claim never uses signing.sign except [signatures.sign]
claim never uses versions.add_signature except [signatures.sign]
claim never uses versions.withdraw_signature except [withdrawals.withdraw]
claim never uses versions.add except [releases.draft_version, rescheduling.reschedule]
claim never uses departures.save except [departures.depart]
claim never uses access.reports_to_enter except [reports.enter_report]

// Whatever the route, a change only writes while it holds its caller's token.
claim before Db.write inside db.change { access.hold_token returned _ }

// Nothing else writes to the database.
claim never uses Db.write except [
  accounts.add_account,
  accounts.replace_token,
  cancellations.cancel,
  departures.save,
  flights.add_flight,
  flights.lock,
  flights.touch,
  reports.enter_report,
  reports.hold_airports,
  rescheduling.reschedule,
  versions.add,
  versions.add_signature,
  versions.withdraw_signature,
]

fn add_routes(edit router: http.Router<Login>) {
  accounts.add_routes(edit router)
  reports.add_routes(edit router)
  flights.add_routes(edit router)
  releases.add_routes(edit router)
  signatures.add_routes(edit router)
  withdrawals.add_routes(edit router)
  rescheduling.add_routes(edit router)
  departures.add_routes(edit router)
  cancellations.add_routes(edit router)
  board.add_routes(edit router)
  router.health("/healthz", () => true)
  retries.add_sweep(edit router)
}

// HOSTS lists the names that the server answers to, and DATABASE_URL names the database.
pub fn main() {
  system.private_file_modes()  // so that this machine's other users can't read what it saves
  host = settings.host("HOST") else "127.0.0.1"
  port = settings.port("PORT") else 8080
  admin_token = Keys.get("ADMIN_TOKEN") else fail config.invalid("ADMIN_TOKEN", "it isn't set")
  if not keys.has_min_size(admin_token, 16) {
    fail config.invalid("ADMIN_TOKEN", "it's under 16 bytes, so it could be guessed")
  }

  http_config = http.Config { max_body: 65_536, staff_role: Int(Role.admin) }

  // Check the settings first, since a migration can't be undone.
  http_config.validate(host)

  // Transactions behave as if they ran one at a time, across all copies of the server. So what a
  // handler has checked is still true when it commits.
  var opened = db.open_from_settings(db.all_serializable())
  opened.migrate<database.Migrations>()

  // Up to four cores serve requests. They share what's created above, and the database's
  // connections. Each has its own copy of anything that's created inside this call.
  cores.each(config.core_count(port), _ => {
    with Db = opened {
      http.serve(
        host,
        port,
        http_config,
        request => access.sign_in(request, admin_token),
        http.json_errors,
        add_routes,
      )
    }
  })
}
