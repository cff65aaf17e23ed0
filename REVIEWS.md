# Reviews

## 2027-01-07, a second look, at 0828637

No code has changed since the review below, so its two bugs and its questions still stand. This one looked elsewhere.

### Bugs, worst first

**1. A retry of a refused request is run afresh, and can release a flight whose captain took their signature back.**
- Input: a dispatcher has signed. The captain taps twice, which sends a signing with `idempotency-key: k1` and another with `k2`. The first gets 201. The second gets 409 `already_signed`, but say that its reply is lost. The captain takes the signature back, and gets 201. The device then retries `k2`.
- Right answer: 409 `already_signed` again, with the flight still unreleased. README.md says that "a repeat gets the first reply", and only excepts replies with a token. The last thing that the captain chose to do was to withdraw.
- What it did: 201 with a new signature, and `is_released` became true. It all took under a second, so this isn't the day-old retry of the review below.
- A withdrawal does the same, though the ticket says that its retry "gets its first reply". One that had got 409 `not_signed` was retried after the captain signed, and took that signature back. And a signing that had got 409 `weather_expired` was retried after a thunderstorm was reported, and released the flight.

**2. Nobody can take a signature back while the database's tables are published for logical replication.**
- Input: on Postgres 15, run `create publication audit for table …` with the desk's tables, as one does to feed a warehouse or to move to a newer Postgres. No subscriber is needed. Both sign a flight, and then each tries to withdraw.
- Right answer: 201, and the flight is unreleased. README.md only asks for Postgres 14 or later, and every other kind of write worked on that database.
- What it did: 500 `it failed` for both, and the log had Postgres's error 55000. The flight stayed released, and its departure was then accepted. Withdrawals work on the same tables without the publication.

### For the owner to decide
- **Should a query option that a route doesn't know be refused?** An unknown field in a body gets 400, but one in the query is ignored. `with_warning=true`, without its `s`, got 200 and left out a flight that had a warning. A departure sent with `?departed_at=…` got 201 with the present time and a later weather report, and that's final.
- **Should a retry of a token's replacement end the token that was just given out?** README.md says that it ignores the key. A repeat with the same key made the captain's new token get 401. An admin who replaces their own token and loses the reply is locked out, since the retry gets 401.
- **Should the supervisor be told when a flight moves while they're paging?** With four unreleased flights and `limit=2`, the last was moved to the front after page one was read. Neither page had it, though it was unreleased throughout and was now the first to leave.

### What was tried, and held
- Changes that change nothing: the same time with nanoseconds, an offset or a leap second, an empty `PATCH`, and the same fuel in another order. None voided a signature.
- A retry of each kind of accepted write after its flight had changed captain and departed, 40 copies of one keyed request at once, and empty, long and non-ASCII keys.
- Bursts of up to 200 writes, by one person and by 120, with no 5xx. Replacing a token took under 0.1 s while 150 callers wrote with it.
- A late signer behind up to four waiting reports, 150 times. None got ahead of the report that withdrew the weather.
- Postgres crashing three times while eight captains signed and withdrew, with retries. The record had just the 1,233 withdrawals that were answered.
- An upgrade from the first release's build by two servers at once, with its signatures and stored retries. That build then refused to start.
- A dump and restore, README.md's example and its way to bring back `ADMIN_TOKEN`, and admin tokens with spaces, commas and accents.
- Each write on a flight, weather reports, and the reads, with 300,000 flights and a million reports loaded by SQL. With every airport recently reported, the slowest took 0.2 s.

## 2027-01-07, at b7e4010

### Bugs, worst first

**1. A retry that comes after a day is done again, and can release a flight whose captain took their signature back.**
- Input: a flight is due in a few days, its weather lasts, and a dispatcher has signed. The captain signs with `idempotency-key: k`, and then takes the signature back. 25 hours later, the same signing request is sent again with the same key, as by a device that lost the reply and has been offline.
- Right answer: the first reply, with the flight still unreleased. NOTES.md says that such a retry "gets its first reply, and doesn't sign again", and README.md that "a repeat gets the first reply". Neither gives a time limit, and nor does the ticket.
- What it did: 201 with a new `signed_at`, and `is_released` became true. At 23 hours it gave the right answer. Seen in a test that waited on the simulated clock, and on a real server whose stored keys were aged by 25 hours.
- On that server, other writes did the same. A retried withdrawal took back the captain's later signature, which the ticket's case 6 says it mustn't. A retried report, good for two days, brought back weather that had since been withdrawn.

**2. With years of weather on record, the supervisor's list is slow, or times out, when it meets airports with no recent report.**
- Input: a million reports, which is four years of hourly ones for 30 airports, and 300,000 flights. They were loaded by SQL, and then Postgres 15 was told to `vacuum analyze`. 150 of the oldest flights are released and still `scheduled`, as README.md says that flown ones are after an upgrade. Their destination and alternate have had no report since. The supervisor asks for `/unreleased-flights?with_warnings=true&from=2000-01-01T00:00:00Z`.
- Right answer: a page of 100, promptly. It took 0.03 s once those two airports were each given a new report that had already expired.
- What it did: 504 after 30 s. With just one such airport, it took 21 s.
- The plain list is slowed too, by about 0.2 s for each airport that has never had a report. With ten upcoming flights that named 20 of those, it took 4 s, and 0.08 s once they had reports.

### For the owner to decide
README.md or NOTES.md names each of these, and each happened when it was tried. Those that you've already settled, such as an admin signing as anyone, are left out.
- **Should a withdrawal be able to keep a real departure off the record?** A flight left, and its captain took their signature back before anyone had logged that. The departure then got `not_released`, and signing got `departure_passed`. Once the flight was moved and signed again, the true time got `bad_departure_time`. So it can only stay `scheduled`, be canceled, or be given a false time. Moving a flight that has flown does the same.
- **Should a departure that's logged by mistake stop a signer from taking their signature back?** A captain recorded as departed a flight that was due in 30 days. It then stays released for good: the dispatcher's withdrawal and a cancellation both got 409 `departed`. This bears on the open question in NOTES.md.
- **Should a signature outlive its signer's token?** A flight stayed released after its captain's token was replaced, as it would be after a theft or a dismissal. Nobody else can take that signature back, so a dispatcher has to change the release or cancel the flight.

### What was tried, and held
- Every route as a stranger, another captain and each role.
- Odd input: nanoseconds, leap seconds, offsets and the years 0 and 9999; an airport and a waypoint named `NULL`; NUL and invisible characters; repeated, unknown and null fields; fuel that's fractional or overflows; chunked bodies; and bad limits and cursors.
- 24 callers on two servers for two minutes, drafting, moving captains, signing, withdrawing, departing, canceling and entering weather on five flights at a time. In the second minute, one server was killed every four seconds, and requests were retried with their keys. The record matched the 8,100 accepted writes, with no signature on expired weather or on a version that had been replaced.
- One key used by two people, on two routes and across a change of token, and a write after the database's connections were cut.
- 101 versions with the largest route and fuel, and paging through 5,600 flights.

### What's called proved
No claim was missing for a rule that README.md lists, but the list could be read as covering whole replies. In a scratch copy, `stet prove` still passed with all of these slips: `is_released` is always true, the list of versions shows old ones as the latest, a version is loaded with its origin as its alternate, and a late flight refuses every withdrawal. README.md now says that those jobs are only tested.
