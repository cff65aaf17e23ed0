# Dispatch Release Desk

An HTTP service on Postgres, where a dispatcher and a captain cosign each flight's release: its route, fuel and alternate. Nobody can sign on missing or expired weather, and a supervisor can see what blocks each upcoming or late flight.

**Any change makes a new version and voids both signatures,** whether it's to the route, the alternate, the fuel, the captain or the departure time. The old version stays on record. Weather voids nothing: if it lapses after both have signed, the flight stays released and shows a warning. NOTES.md has the smaller rules.

Two things to know before you use it:
- **An admin can sign as anyone.** An admin is shown every token that they issue or replace, and the record names the token's owner. Only give that role to people you trust with everyone's signature.
- **Keep to one kind of airport code.** Airports aren't checked against a list, so SFO and KSFO count as two airports, each with weather of its own.

## Running it

Build it with `stet release`, which writes the program to out/. It needs Postgres 14 or later, and creates its own tables. Any number of copies can share the database. When you upgrade from the first release, stop its servers first: they can't draft once the new migrations have run, and won't start again.

| Setting | |
|-|-|
| `DATABASE_URL` | The database's Postgres URL |
| `ADMIN_TOKEN` | The first admin's token, of at least 16 bytes. It works until account 1's token is replaced |
| `HOST`, `PORT` | Where it listens, which is 127.0.0.1:8080 by default |
| `HOSTS` | The names that it answers to, once it's deployed |

If the token that replaced `ADMIN_TOKEN` is lost, another admin can replace it again. Failing that, set a new `ADMIN_TOKEN` on every server, and run `update account set token_hash = null where id = 1` on the database.

With the server running on an empty database, and `ADMIN_TOKEN` set, this releases a flight:

```sh
api() { token=$1 path=$2; shift 2; curl -s "127.0.0.1:${PORT:-8080}$path" -H "Authorization: Bearer $token" "$@"; echo; }
hire() { api "$ADMIN_TOKEN" /accounts --json "{\"name\": \"$1\", \"role\": \"$2\"}" | sed 's/.*"token": *"\([^"]*\)".*/\1/'; }
dee=$(hire Dee dispatcher); cal=$(hire Cal captain); sue=$(hire Sue supervisor)

api "$dee" /flights --json '{"number": "ST101", "captain_id": 3, "departs_at": "2099-01-01T12:00:00Z"}'
api "$dee" /flights/1/releases --json '{"based_on": 0,
  "route": {"origin": "KSEA", "via": ["OED", "BDEGA4"], "destination": "KSFO"}, "alternate": "KOAK",
  "fuel": {"total_kg": 6500, "components": {"taxi": 200, "trip": 5000, "reserve": 1300}}}'
api "$sue" /unreleased-flights   # no weather at three airports, and two signatures to come

for airport in KSEA KSFO KOAK; do
  api "$dee" /weather --json "{\"airport\": \"$airport\", \"report\": \"CAVOK\", \"expires_at\": \"2099-01-01T13:00:00Z\"}"
done
api "$dee" /flights/1/releases/1/signatures -X POST
api "$cal" /flights/1/releases/1/signatures -X POST
api "$cal" /flights/1            # "is_released": true
```

## Routes

Send `Authorization: Bearer TOKEN`. *Crew* below means dispatchers, supervisors and captains. A captain sees only their own account and flights, and gets 404 for any other flight.

| Route | Who | What |
|-|-|-|
| `POST /accounts` | admin | Takes a `name` and a `role`: `captain`, `dispatcher`, `supervisor` or `admin`. Returns the `id`, and the `token`, which is shown only once |
| `POST /accounts/:id/token` | admin | Replaces the token, and ends the last one |
| `GET /accounts` | anyone signed in | Lists accounts |
| `POST /weather` | dispatcher | Takes an `airport`, a `report` and `expires_at` |
| `GET /weather/:airport` | crew | The latest report |
| `POST /flights` | dispatcher | Takes a `number`, a `captain_id` and `departs_at` |
| `PATCH /flights/:id` | dispatcher | Changes `captain_id` or `departs_at` |
| `GET /flights` | crew | Upcoming flights, soonest first |
| `GET /flights/:id` | crew | The `flight`, `is_released`, and its `blockers` and `warnings` |
| `POST /flights/:id/releases` | dispatcher | Drafts the next version. `based_on` is the latest version, or 0 for the first |
| `GET /flights/:id/releases` | crew | Every version, newest first |
| `GET /flights/:id/releases/:version` | crew | One version and its signatures. Its `status` is `awaiting_signatures`, `released` or `superseded` |
| `POST /flights/:id/releases/:version/signatures` | dispatcher, captain | Signs that version, if it's still the latest |
| `GET /unreleased-flights` | supervisor | Flights that aren't released, and are upcoming or less than 24 hours late, soonest first, each as `GET /flights/:id` shows it. `with_warnings=true` also lists the released flights that have a warning |
| `GET /healthz` | anyone | Whether the server is up |

- **Lists** have up to 100 `items`. Pass `limit` for fewer, and a page's `next` as `after` for the following page. The two lists of flights take `from` and `until`, for those that leave after the first and by the second. By default `from` is now for `/flights`, and 24 hours ago for `/unreleased-flights`.
- **A blocker's** `reason` is `no_release`, `departure_passed`, `weather_missing` or `weather_expired` with an `airport`, or `unsigned` with a `seat`.
- **A warning** has the `reason` `weather_expired` and an `airport`. Until its departure time, a released flight has one for each of its airports whose latest report has expired, in the order origin, destination, alternate. Fresh weather clears it. Any other flight's `warnings` is empty.
- **A refusal** has an `error`, and these have a `code`. 400: `fuel_mismatch`, `bad_alternate`, `not_a_captain`, `in_the_past`. 403: `wrong_role`. 409: `superseded`, `unchanged`, `already_signed`, `departure_passed`, and `weather_missing` or `weather_expired` with the airport in `field`.
- **To retry a write safely,** send it with an `idempotency-key` header. A repeat gets the first reply, or 409 if that had a token. Replacing a token ignores the key.
- **Values.** Times are RFC 3339. An airport is 3 or 4 capital letters or digits. Fuel is in whole kilograms, up to 1,000,000, with up to 50 components whose names are in lower case. A route has up to 500 waypoints in capitals, and a report up to 10,000 bytes.

## What's proved, and what isn't

**Proved,** for every input:
- The fuel in any release that the program builds adds up exactly to its total, and the rule for fuel accepts any that does.
- The rule for signing gives a signature just when the weather for the origin, the destination and the alternate is there and unexpired, the version asked for is the one that it was given as the latest, the seat is unsigned, the departure time hasn't come, and a captain is the release's own.
- A signature is only saved if that rule gave it in the same transaction. The rule was given the caller, the version in the request, the release that was loaded as the latest once the request's flight was locked, the weather that was loaded once that release's airports were locked, and a time that was read after those locks. Nobody is told that they've signed unless that signature was sent to be saved.
- A report's time is read after its airport is locked.
- A version is only saved with no signatures, and as the next after the one that was loaded as its locked flight's latest. Every draft that's accepted makes one. That a new captain or departure time does too isn't proved, but the database checks it.
- A draft is saved with the route, alternate and fuel that were sent, and only on top of the version that it names. A new captain or departure time leaves those three as they were.
- The view of a version has the terms and signatures that were loaded for it. Given the latest version's number, it says `released` just when it's that version and both seats have signed, and shows any other's signatures as void.
- Given a flight's latest release and weather, its blockers are just those that apply, and there are none only when both seats have signed.
- Given the same, it has a warning for an airport just when both seats have signed, the departure time hasn't come, and the airport is on the release and its weather has expired. So before that time, expired weather on a release is always a blocker or a warning, and never both.
- Every write checks a token again first, in the same transaction.

**The proofs stop at SQL.** They show which functions are called, in what order and with what, but not what a statement does. So it's only tested that the locks hold, that loading finds the right rows, that saving writes them, that the second check of a token refuses a replaced one, and that the supervisor's list picks the right flights, including late ones and those with warnings. They also take it as given that sign-in found the right person and seat.

**Checked by the database** at every commit:
- Fuel adds up.
- A flight's latest version has its captain and departure time.
- A new signature is on the latest version, by the right person, and states a time at which the latest weather hadn't expired. The database doesn't check that this time is true.
- No version, fuel component, signature or report is changed or deleted, and no component is added to a version on record.
- No account's name or role changes, and no flight's number.

**Only tested:**
- Who may call each route and see each flight, and that replacing a token ends the last one, even for a write that has begun.
- That no reply to a captain depends on what another captain's release says, or on whether it's signed. Ids are given out in order, so a captain can tell roughly how many other flights and versions there are.
- Signing at the instant that the release is changed or the weather is withdrawn, and that later signers can't get ahead of a withdrawal.
- That each reply's blockers and warnings are worked out from that flight's own release and weather, and that each airport is warned of once, in order.
- That weather changes no version or signature on record.
- That a blank name, flight number or report is refused.
- That the routes agree on the time when a server's clock is wrong. The compiler keeps them from reading that clock.
- Retries after crashes and lost replies, and the migrations on existing rows.
- Agreement with a plain model of three flights, on each answer, every version on record and the supervisor's list, with and without warnings.

test/two_servers.py races two real servers, and sends the largest inputs.
