# Dispatch Release Desk

An HTTP service on Postgres, where a dispatcher and a captain cosign each flight's release: its route, fuel and alternate. Nobody can sign on missing or expired weather, and a supervisor can see what blocks each upcoming or late flight.

**Any change makes a new version and voids both signatures,** whether it's to the route, the alternate, the fuel, the captain or the departure time. The old version stays on record. Weather voids nothing: if it lapses after both have signed, the flight stays released and shows a warning. NOTES.md has the smaller rules.

**A signer can take their own signature back,** from the latest version of a flight that's still scheduled, however late it is and whatever the weather. That seat is then unsigned, so the flight isn't released until it's signed again. No version is made, the other signature stands, and the one that was taken back stays on record.

**A departure or a cancellation is final.** A flight is `scheduled` until someone records that it has `departed` or been `canceled`, and time alone never changes that. From then on, nothing on its record changes, even if it was recorded by mistake. To fly it after all, add a new flight.

Two things to know before you use it:
- **An admin can sign as anyone.** An admin is shown every token that they issue or replace, and the record names the token's owner. Only give that role to people you trust with everyone's signature.
- **Keep to one kind of airport code.** Airports aren't checked against a list, so SFO and KSFO count as two airports, each with weather of its own.

## Running it

Build it with `stet release`, which writes the program to out/. It needs Postgres 14 or later, and creates its own tables. Any number of copies can share the database, and its tables may be published for logical replication. When you upgrade from a release that couldn't take a signature back, stop its servers first: they would still count such a signature, and won't start again. If it had no flight states either, the flights on record become `scheduled`, including those that have flown. Upgrading keeps the idempotency keys that are on record for good, but an older server forgets each refusal for as long as it's left running.

| Setting | |
|-|-|
| `DATABASE_URL` | The database's Postgres URL |
| `ADMIN_TOKEN` | The first admin's token, of at least 16 bytes. It works until account 1's token is replaced |
| `HOST`, `PORT` | Where it listens, which is 127.0.0.1:8080 by default |
| `HOSTS` | The names that it answers to, once it's deployed |

If the token that replaced `ADMIN_TOKEN` is lost, another admin can replace it again. Failing that, set a new `ADMIN_TOKEN` on every server, and run `update account set token_hash = null where id = 1` on the database.

With the server running on an empty database, and `ADMIN_TOKEN` set, this releases a flight and records its departure:

```sh
api() { token=$1 path=$2; shift 2; curl -s "127.0.0.1:${PORT:-8080}$path" -H "Authorization: Bearer $token" "$@"; echo; }
hire() { api "$ADMIN_TOKEN" /accounts --json "{\"name\": \"$1\", \"role\": \"$2\"}" | sed 's/.*"token": *"\([^"]*\)".*/\1/'; }
dee=$(hire Dee dispatcher); cal=$(hire Cal captain); sue=$(hire Sue supervisor)

api "$dee" /flights --json '{"number": "ST101", "captain_id": 3, "departs_at": "2099-01-01T12:00:00Z"}'
api "$dee" /flights/1/releases --json '{"based_on": 0,
  "route": {"origin": "KSEA", "via": ["OED", "BDEGA4"], "destination": "KSFO"}, "alternate": "KOAK",
  "fuel": {"total_kg": 6500, "components": {"taxi": 200, "trip": 5000, "reserve": 1300}}}'
api "$sue" /unreleased-flights   # no weather at three airports, and two signatures to come

for airport in KSEA KSFO KOAK; do
  api "$dee" /weather --json "{\"airport\": \"$airport\", \"report\": \"CAVOK\", \"expires_at\": \"2099-01-01T13:00:00Z\"}"
done
api "$dee" /flights/1/releases/1/signatures -X POST
api "$cal" /flights/1/releases/1/signatures -X POST
api "$cal" /flights/1            # "is_released": true
api "$cal" /flights/1/releases/1/departure -X POST
```

## Routes

Send `Authorization: Bearer TOKEN`. *Crew* below means dispatchers, supervisors and captains. A captain sees only their own account and flights, and gets 404 for any other flight.

| Route | Who | What |
|-|-|-|
| `POST /accounts` | admin | Takes a `name` and a `role`: `captain`, `dispatcher`, `supervisor` or `admin`. Returns the `id`, and the `token`, which is shown only once |
| `POST /accounts/:id/token` | admin | Replaces the token, and ends the last one |
| `GET /accounts` | anyone signed in | Lists accounts |
| `POST /weather` | dispatcher | Takes an `airport`, a `report` and `expires_at` |
| `GET /weather/:airport` | crew | The latest report |
| `POST /flights` | dispatcher | Takes a `number`, a `captain_id` and `departs_at` |
| `PATCH /flights/:id` | dispatcher | Changes `captain_id` or `departs_at` |
| `GET /flights` | crew | Upcoming flights of every `state`, soonest first. `state=` picks `scheduled`, `departed` or `canceled` |
| `GET /flights/:id` | crew | The `flight`, `is_released`, its `blockers` and `warnings`, and its `departure` and `cancellation`, each null until there is one |
| `POST /flights/:id/releases` | dispatcher | Drafts the next version. `based_on` is the latest version, or 0 for the first |
| `GET /flights/:id/releases` | crew | Every version, newest first |
| `GET /flights/:id/releases/:version` | crew | One version, with its `signatures` and `withdrawals`. Its `status` is `awaiting_signatures`, `released`, `superseded` or `canceled` |
| `POST /flights/:id/releases/:version/signatures` | dispatcher, captain | Signs that version, if it's still the latest |
| `POST /flights/:id/releases/:version/withdrawals` | dispatcher, captain | Takes back the caller's own signature on that version, if it's still the latest |
| `POST /flights/:id/releases/:version/departure` | dispatcher, captain | Records that the flight left on that version, which has to be the latest and signed by both. It may take a `departed_at`, from the later signature up to now, which is the default |
| `POST /flights/:id/cancellation` | dispatcher | Cancels a scheduled flight. Takes a `reason` of up to 500 characters |
| `GET /unreleased-flights` | supervisor | Scheduled flights that aren't released, and are upcoming or less than 24 hours late, soonest first, each as `GET /flights/:id` shows it. `with_warnings=true` also lists the released flights that have a warning |
| `GET /healthz` | anyone | Whether the server is up |

- **Lists** have up to 100 `items`. Pass `limit` for fewer, and a page's `next` as `after` for the following page. The two lists of flights take `from` and `until`, for those whose scheduled time is after the first and by the second. By default `from` is now for `/flights`, and 24 hours ago for `/unreleased-flights`. A flight that's moved while you're paging may be on none of your pages, or on two.
- **A query option** that a route doesn't take gets 400, with its name in `field`, and nothing is done. Only `/healthz` ignores them.
- **A blocker's** `reason` is `no_release`, `departure_passed`, `weather_missing` or `weather_expired` with an `airport`, or `unsigned` with a `seat`. A canceled flight's only blocker is `canceled`.
- **A warning** has the `reason` `weather_expired` and an `airport`. Until it departs or is canceled, however late that is, a released flight has one for each of its airports whose latest report has expired, in the order origin, destination, alternate. Fresh weather clears it. Any other flight's `warnings` is empty.
- **A withdrawal** has the `seat`, `signer_id`, `signed_at` and `withdrawn_at`. The signature leaves its version's `signatures`, and `withdrawals` lists those that were taken back, oldest first. The seat can be signed again under the usual rules, so a late flight has to be moved first.
- **A departure** has the `version`, `departed_at`, `recorded_by`, `recorded_at` and `weather`. That's the last report entered at or before `departed_at` for each airport, in the order origin, destination, alternate, even if it had expired. The flight stays released, and `departs_at` stays its scheduled time.
- **A cancellation** has the `reason`, `recorded_by` and `recorded_at`. The flight is no longer released. Its latest version is `canceled`, with its signatures void.
- **A refusal** has an `error`, and these have a `code`. 400: `fuel_mismatch`, `bad_alternate`, `not_a_captain`, `in_the_past`, `bad_departure_time`. 403: `wrong_role`. 409: `superseded`, `unchanged`, `already_signed`, `not_signed`, `not_released`, `departure_passed`, and `weather_missing` or `weather_expired` with the airport in `field`. A write to a flight that has departed or been canceled gets 409 `departed` or `canceled`, ahead of those 409s and of `in_the_past`.
- **To retry a write safely,** send it with an `idempotency-key` header. A repeat gets the first reply, accepted or refused, and changes nothing. If that reply had a token, the repeat gets 409. Keys never expire, and a different request with a used key gets 409 `key_reused`. So to try again after a refusal, send a new key, or none. A key stays unused after a 401, a 403, a malformed request or a 5xx that saved nothing. Replacing a token ignores the key.
- **Values.** Times are RFC 3339. An airport is 3 or 4 capital letters or digits. Fuel is in whole kilograms, up to 1,000,000, with up to 50 components whose names are in lower case. A route has up to 500 waypoints in capitals, and a report up to 10,000 bytes. A name, a flight's number, a report or a reason gets 400 if it has only white space and Unicode's default-ignorable characters, such as U+00AD, U+200E and U+3164. Any other text is kept as it was sent.

## What's proved, and what isn't

**Proved,** for every input. These are about what the program decides from what it has loaded, and what it then asks the database to save.

*Every write*
- Only a scheduled flight can be drafted, signed, moved, given another captain, recorded as departed or canceled, or have a signature taken back.
- Before anything is saved, a token is checked again in the same transaction.

*Retries,* in the step that runs a keyed write. The two writes that give out a token don't use it.
- It only tries the write once the database has said that the key is unused.
- It only answers with the write's reply or refusal once it has asked for that to be saved with the key.
- That every keyed write goes through this step is only tested, and so is which failures count as refusals.

*Releases*
- The fuel on a release adds up exactly to its total, and the check on fuel accepts any that does.
- An accepted draft makes a new version with the route, alternate and fuel that were sent. It's only accepted if `based_on` is the latest version.
- A new version has the next number, and no signatures.
- A new captain or departure time leaves the route, alternate and fuel as they were. That it makes a new version isn't proved, but the database checks it.

*Signing*
- The rule for signing allows it just when the version is the latest, the seat is unsigned, the departure time hasn't come, and the origin, destination and alternate all have unexpired weather. A captain also has to be the one on the release.
- No other signature is saved. It's in the caller's name and on the version that they asked for, and the reply is what was saved.
- A signature goes by what's true once its turn has come. The release is read after the flight is locked, and the weather and the time after the airports are too. A new report also gets its time after its airport is locked.

*Taking a signature back*
- The rule allows it just when the caller has a signature on that version, and the version is the latest.
- No other withdrawal is saved. It has the signature's own seat, signer and time, and the reply is what was saved.
- A signature that was taken back is left out when a version is loaded, so no rule counts it. It's kept among the version's withdrawals, with who gave it and when. Every other signature is counted.

*Departing*
- The rule for departing allows it just when the version is the latest, both seats have signed, and its time is neither before a signature nor in the future.
- No other departure is saved, and the reply is what was saved. Its weather is looked up for the release's airports and the time that it left, after those airports are locked.

*What's shown*
- A version is `released` just when it's the latest, both seats have signed and the flight isn't canceled. Its signatures are void just when it's an older version or the flight is canceled. Its terms, signatures and withdrawals are shown as they were loaded.
- A flight has just the blockers that apply. It has none just when both seats have signed and it isn't canceled.
- A flight has a warning for an airport on its release just when it's scheduled, both seats have signed and that airport's weather has expired. So on a scheduled flight, expired weather is always a blocker or a warning, and never both.

**The proofs stop short in four places,** which are only tested:
- **The database.** That the locks hold, that loading finds the right rows and reads each column into the right field, and that saving writes what it was asked to. This includes which reports a departure gets and keeps, which flights each list picks, and that the second check of a token refuses a replaced one.
- **Putting a reply together.** That a version's status and a flight's blockers and warnings are worked out from that flight's own state, latest version and weather, at the present time. Also that `is_released` is true just when there are no blockers.
- **Accepting a good request.** That a route refuses nothing more than its rules do. For example, that a signature can still be taken back from a late flight.
- **Sign-in.** That it finds the right person and seat.

**Checked by the database** at every commit:
- Fuel adds up.
- A flight's latest version has its captain and departure time.
- A new signature is on the latest version, by the right person, and states a time at which the latest weather hadn't expired. The database doesn't check that this time is true.
- No version, fuel component, signature or report is deleted, and no component is added to a version on record. None is changed either, except that a signature can be marked as taken back, once, on a scheduled flight's latest version. The database doesn't check who did that.
- Only one signature stands in each seat of a version.
- A flight is never both departed and canceled. A departure needs two signatures that stand on the latest version. Its time isn't before either, or after the time that it states it was recorded.
- A departed or canceled flight isn't changed or deleted, and gets no new version or signature.
- No account's name or role changes, and no flight's number.

**Also only tested:**
- Who may call each route and see each flight, and that replacing a token ends the last one, even for a write that has begun.
- That no reply to a captain depends on what another captain's release says, or on whether it's signed. Ids are given out in order, so a captain can tell roughly how many other flights and versions there are.
- Signing at the instant that the release is changed or the weather is withdrawn, and that later signers can't get ahead of that report.
- Departing at the instant that the flight is changed or canceled, or a report is entered.
- Taking a signature back at the instant that the flight departs, is changed or is canceled, or the seat is signed.
- A withdrawal's time, and the order of a version's `withdrawals`.
- That a departure uses the `departed_at` that was sent, and which refusal comes first.
- That each airport is warned of once, in order.
- That weather changes no version or signature on record.
- That a blank name, flight number, report or reason is refused.
- That the routes agree on the time when a server's clock is wrong. The compiler keeps them from reading that clock.
- That a repeat gets the reply that was saved, that keys never expire, and that a refusal changes nothing. This includes retries after crashes and lost replies, two copies at once, and keys from before an upgrade.
- That each route refuses a query option that it doesn't take.
- The migrations on existing rows, and each write with the tables published for replication.
- Agreement with a plain model of three flights, on each answer, every version, withdrawal, departure and cancellation on record, the flights in each state, and the supervisor's list, with and without warnings.

test/two_servers.py races two real servers, and sends the largest inputs. test/years_of_weather.py counts how many of a million reports are read to find an airport's weather, and needs `psql`.
