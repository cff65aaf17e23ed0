# Dispatch Release Desk

Before a flight leaves, its captain and a dispatcher on the ground both sign its *release*. That's the paper which states its route, its fuel and its alternate, a backup airport. This program is an HTTP service that keeps those releases in Postgres.

Dispatchers schedule flights, draft their releases and enter weather reports. The desk refuses a release whose fuel doesn't add up, and lets nobody sign while the weather at one of its airports is missing or expired. Once both have signed, the flight is *released*, and its departure can be recorded. A supervisor can see which flights aren't released yet, and what is blocking each.

## Releasing a flight

You need Stet, Postgres 14 or later, and curl 7.82 or later. Start the server from this folder. It starts a database of its own, and keeps it for the next run.

```sh
ADMIN_TOKEN=a-token-just-for-trying-it stet run
```

Once it's listening, run this in another shell. It hires three people, releases a flight and records its departure. It expects the database to be new, since it uses the first ids.

```sh
ADMIN_TOKEN=a-token-just-for-trying-it
api() { token=$1 path=$2; shift 2; curl -s "127.0.0.1:${PORT:-8080}$path" -H "Authorization: Bearer $token" "$@"; echo; }
hire() { api "$ADMIN_TOKEN" /accounts --json "{\"name\": \"$1\", \"role\": \"$2\"}" | sed 's/.*"token": *"\([^"]*\)".*/\1/'; }
dee=$(hire Dee dispatcher); cal=$(hire Cal captain); sue=$(hire Sue supervisor)

api "$dee" /flights --json '{"number": "ST101", "captain_id": 3, "departs_at": "2099-01-01T12:00:00Z"}'
api "$dee" /flights/1/releases --json '{"based_on": 0,
  "route": {"origin": "KSEA", "via": ["OED", "BDEGA4"], "destination": "KSFO"}, "alternate": "KOAK",
  "fuel": {"total_kg": 6500, "components": {"taxi": 200, "trip": 5000, "reserve": 1300}}}'
api "$sue" /unreleased-flights   # no weather at three airports, and two signatures to come

for airport in KSEA KSFO KOAK; do
  api "$dee" /weather --json "{\"airport\": \"$airport\", \"report\": \"CAVOK\", \"expires_at\": \"2099-01-01T13:00:00Z\"}"
done
api "$dee" /flights/1/releases/1/signatures -X POST
api "$cal" /flights/1/releases/1/signatures -X POST
api "$cal" /flights/1            # "is_released": true
api "$cal" /flights/1/releases/1/departure -X POST
```

## How it works

**Any change makes a new version of the release, and voids both signatures.** That's so for the route, the alternate, the fuel, the captain and the departure time. The old version stays on record. Weather voids nothing: if it expires after both have signed, the flight stays released and shows a warning.

**A signer can take their own signature back,** which is called a *withdrawal*. They can do so on the latest version of a flight that's still scheduled, however late it is and whatever the weather. Their *seat*, dispatcher or captain, is then unsigned, and the flight isn't released until it's signed again. No version is made, the other signature stands, and the one that was taken back stays on record.

**A departure or a cancellation is final.** A flight is `scheduled` until someone records that it has `departed` or been `canceled`, and time alone never changes that. From then on, nothing on its record changes, even if it was recorded by mistake. To fly it after all, add a new flight.

There are two things to know before you rely on it:
- **An admin can sign as anyone.** An admin is shown every token that they issue or replace, and the record names the token's owner. Only give that role to people you trust with everyone's signature.
- **Keep to one kind of airport code.** Airports aren't checked against a list, so SFO and KSFO count as two airports, each with weather of its own.

NOTES.md has the smaller rules.

## What's proved, and what's only tested

The desk's main decisions are proved right for every input: whether fuel adds up, who may sign, withdraw or depart, and what blocks a flight. It's also proved that the program asks the database to save just the signatures, withdrawals, departures and versions that those decisions allow. The proofs stop at the database. So signing in, loading and saving rows, and what happens when people act at the same instant are only tested.

### Proved

These are about what the program decides from the rows that it has loaded, and what it then asks to have saved.

- **Fuel.** The components on a release add up exactly to its total, and the check on fuel accepts any that do.
- **Changes.** A draft is only accepted if it's based on the latest version. It then makes the next version, which has the route, alternate and fuel that were sent, and no signatures. A new captain or departure time leaves the route, alternate and fuel as they were.
- **Signing.** The rule for signing allows a signature just when the version is the latest, the seat is unsigned, the departure time hasn't come, and the origin, destination and alternate all have unexpired weather. A captain also has to be the one on the release. The release, the weather and the time are each read after the program has asked for the locks that protect them, and a new report gets its time in the same way.
- **Taking a signature back.** The rule allows that just when the caller has a signature on the latest version. A signature that was taken back is never counted, and is kept with who gave it and when. Every other signature is counted.
- **Departing.** The rule allows a departure just when both have signed the latest version, and its time is neither before a signature nor in the future. Its weather is looked up for that release's airports and that time.
- **What's saved.** No signature, withdrawal or departure is saved unless its rule allowed it, for the caller and for the version that they named. The reply says what was saved. Only a scheduled flight is drafted, signed, moved, given another captain, recorded as departed or canceled, or has a signature taken back. Every write checks the caller's token again before it saves anything.
- **A version's status.** A version is `released` just when it's the latest, both have signed it and the flight isn't canceled. Its signatures are void just when it's an older version or the flight is canceled. Its terms, signatures and withdrawals are shown as they were loaded.
- **Blockers and warnings.** A flight has just the blockers that apply, and has none just when both have signed and it isn't canceled. It has a warning for an airport on its release just when it's scheduled, both have signed and that airport's weather has expired. So on a scheduled flight, expired weather is always a blocker or a warning, and never both.
- **Retries.** The step that runs a write with an idempotency key only tries the write if the database says that the key is unused. It only answers with that write's reply or refusal once it has asked for that to be saved with the key. The two writes that give out a token don't use this step.

### Checked by the database

Postgres checks these at every commit, whichever program writes to it. src/database/ has each rule.

- Fuel adds up, and a flight's latest version has the flight's captain and departure time.
- A new signature is on the latest version, is by the right person, and is the only one that stands in its seat. It states a time at which the weather hadn't expired, though the database doesn't check that this time is true.
- No version, fuel component, signature or report is changed or deleted, and no fuel is added to a version on record. The one exception is that a signature on a scheduled flight's latest version can be marked as taken back, once. The database doesn't check who did that.
- A departure needs two signatures that stand on the latest version. Its time isn't before either, or after the time at which it says it was recorded.
- A flight is never both departed and canceled. Once it's either, it isn't changed or deleted, and gets no new version or signature.
- An account's name and role never change, and nor does a flight's number.

### Only tested

- **Who may do what.** Tests check that a token signs in the right person, that a replaced token is refused even during a write, and who may call each route and see each flight. They check that no reply to a captain depends on what another captain's release says, or on whether it's signed. Ids are given out in order, though, so a captain can tell roughly how many other flights and versions there are.
- **Storage.** Tests check that the right rows are loaded and saved, which includes the flights on each list and the reports that a departure keeps. They also cover upgrades of an older database, tables that are published for replication, and finding one report among a million.
- **People acting at once.** Tests race signatures, withdrawals and departures against each other, and against changes and cancellations. They also race signatures and departures against new weather. Some of those races run on two real servers.
- **Whole replies.** It's only tested that a reply is worked out from the right flight, version, weather and time, and that `is_released` is true just when there are no blockers. The same goes for the order of warnings, withdrawals and refusals, and for the times on a withdrawal and a departure.
- **What a request does.** It's only tested that a route refuses nothing more than its rules do, and that it refuses blank text, values over the limits and unknown query options. It's also only tested that a new captain or departure time makes a new version, that weather changes no version or signature, and that a server's wrong clock changes no answer.
- **The rest of retrying.** Tests check that every other write with a key goes through the proved step, and which refusals use up a key. They check that a repeat gets the saved reply, that keys never expire and that a refusal changes nothing, even after a crash or an upgrade.

One test also plays generated steps on both the server and a plain model of three flights, and compares every answer. `stet prove` checks the proofs, and `stet test --scripts` runs the tests. One of the scripts needs `psql`.

## Routes

Send `Authorization: Bearer TOKEN`. *Crew* below means dispatchers, supervisors and captains. A captain sees only their own account and flights, and gets 404 for any other flight.

| Route | Who | What |
|-|-|-|
| `POST /accounts` | admin | Takes a `name` and a `role`: `captain`, `dispatcher`, `supervisor` or `admin`. Returns the `id`, and the `token`, which is shown only once |
| `POST /accounts/:id/token` | admin | Replaces the token, and ends the last one |
| `GET /accounts` | anyone signed in | Lists accounts |
| `POST /weather` | dispatcher | Takes an `airport`, a `report` and `expires_at` |
| `GET /weather/:airport` | crew | The latest report |
| `POST /flights` | dispatcher | Takes a `number`, a `captain_id` and `departs_at` |
| `PATCH /flights/:id` | dispatcher | Changes `captain_id` or `departs_at` |
| `GET /flights` | crew | Upcoming flights of every `state`, soonest first. `state=` picks `scheduled`, `departed` or `canceled` |
| `GET /flights/:id` | crew | The `flight`, `is_released`, its `blockers` and `warnings`, and its `departure` and `cancellation`, each null until there is one |
| `POST /flights/:id/releases` | dispatcher | Drafts the next version. `based_on` is the latest version, or 0 for the first |
| `GET /flights/:id/releases` | crew | Every version, newest first |
| `GET /flights/:id/releases/:version` | crew | One version, with its `signatures` and `withdrawals`. Its `status` is `awaiting_signatures`, `released`, `superseded` or `canceled` |
| `POST /flights/:id/releases/:version/signatures` | dispatcher, captain | Signs that version, if it's still the latest |
| `POST /flights/:id/releases/:version/withdrawals` | dispatcher, captain | Takes back the caller's own signature on that version, if it's still the latest |
| `POST /flights/:id/releases/:version/departure` | dispatcher, captain | Records that the flight left on that version, which has to be the latest and signed by both. It may take a `departed_at`, from the later signature up to now, which is the default |
| `POST /flights/:id/cancellation` | dispatcher | Cancels a scheduled flight. Takes a `reason` of up to 500 characters |
| `GET /unreleased-flights` | supervisor | Scheduled flights that aren't released, and are upcoming or less than 24 hours late, soonest first, each as `GET /flights/:id` shows it. `with_warnings=true` also lists the released flights that have a warning |
| `GET /healthz` | anyone | Whether the server is up |

### Limits

| Value | What it may be |
|-|-|
| An account's name | Up to 100 characters |
| A flight's number | Up to 40 characters |
| A cancellation's reason | Up to 500 characters |
| A weather report | Up to 10,000 bytes |
| An airport | 3 or 4 capital letters or digits |
| A route's `via` | Up to 500 waypoints, each of 1 to 40 capital letters, digits, slashes or dots |
| Fuel | A total of 1 to 1,000,000 whole kilograms, in up to 50 components |
| A fuel component's name | 1 to 40 lower-case letters, digits or underscores |
| A time | RFC 3339, in the years 0 to 9999 |
| A request's body | Up to 64 KiB. A larger one gets 413 |

A name, a flight's number, a report or a reason gets 400 if it has only white space and Unicode's default-ignorable characters, such as U+00AD, U+200E and U+3164. Text with a NUL gets 400 too. Any other text is kept as it was sent.

### Requests and replies

- **Lists** have up to 100 `items`. Pass `limit` for fewer, and a page's `next` as `after` for the following page. The two lists of flights take `from` and `until`, for those whose scheduled time is after the first and by the second. By default `from` is now for `/flights`, and 24 hours ago for `/unreleased-flights`. A flight that's moved while you're paging may be on none of your pages, or on two.
- **A query option** that a route doesn't take gets 400, with its name in `field`, and nothing is done. Only `/healthz` ignores them.
- **A blocker's** `reason` is `no_release`, `departure_passed`, `weather_missing` or `weather_expired` with an `airport`, or `unsigned` with a `seat`. A canceled flight's only blocker is `canceled`.
- **A warning** has the `reason` `weather_expired` and an `airport`. Until it departs or is canceled, however late that is, a released flight has one for each of its airports whose latest report has expired, in the order origin, destination, alternate. Fresh weather clears it. Any other flight's `warnings` is empty.
- **A withdrawal** has the `seat`, `signer_id`, `signed_at` and `withdrawn_at`. The signature leaves its version's `signatures`, and `withdrawals` lists those that were taken back, oldest first. The seat can be signed again under the usual rules, so a late flight has to be moved first.
- **A departure** has the `version`, `departed_at`, `recorded_by`, `recorded_at` and `weather`. That's the last report entered at or before `departed_at` for each airport, in the order origin, destination, alternate, even if it had expired. The flight stays released, and `departs_at` stays its scheduled time.
- **A cancellation** has the `reason`, `recorded_by` and `recorded_at`. The flight is no longer released. Its latest version is `canceled`, with its signatures void.
- **A refusal** has an `error`, and these have a `code`. 400: `fuel_mismatch`, `bad_alternate`, `not_a_captain`, `in_the_past`, `bad_departure_time`. 403: `wrong_role`. 409: `superseded`, `unchanged`, `already_signed`, `not_signed`, `not_released`, `departure_passed`, and `weather_missing` or `weather_expired` with the airport in `field`. A write to a flight that has departed or been canceled gets 409 `departed` or `canceled`, ahead of those 409s and of `in_the_past`.
- **To retry a write safely,** send it with an `idempotency-key` header. A repeat gets the first reply, accepted or refused, and changes nothing. If that reply had a token, the repeat gets 409. Keys never expire, and a different request with a used key gets 409 `key_reused`. So to try again after a refusal, send a new key, or none. A key stays unused after a 401, a 403, a malformed request or a 5xx that saved nothing. Replacing a token ignores the key.

## Running it for real

The command `stet release` builds the program, and writes it to out/. The server creates its own tables. Any number of copies can share the database, and its tables may be published for logical replication.

| Setting | |
|-|-|
| `DATABASE_URL` | The database's Postgres URL |
| `ADMIN_TOKEN` | The first admin's token, of at least 16 bytes. It works until account 1's token is replaced |
| `HOST`, `PORT` | Where it listens, which is 127.0.0.1:8080 by default |
| `HOSTS` | The names that it answers to, once it's deployed |

If the token that replaced `ADMIN_TOKEN` is lost, another admin can replace it again. Failing that, set a new `ADMIN_TOKEN` on every server, and run `update account set token_hash = null where id = 1` on the database.

### Upgrading from an older build

Stop the old servers first. A build from before withdrawals would still count a signature that was taken back, and won't start again once the database is upgraded. A build from before refusals were kept would forget each one for as long as it's left running.

The idempotency keys that are on record are then kept for good, and any blank text on record keeps working. If the old build had no flight states, all of its flights become `scheduled`, including those that have flown.
