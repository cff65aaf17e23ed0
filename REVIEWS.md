# Reviews

## 2027-01-07, at b7e4010

### Bugs, worst first

**1. A retry that comes after a day is done again, and can release a flight whose captain took their signature back.**
- Input: a flight is due in a few days, its weather lasts, and a dispatcher has signed. The captain signs with `idempotency-key: k`, and then takes the signature back. 25 hours later, the same signing request is sent again with the same key, as by a device that lost the reply and has been offline.
- Right answer: the first reply, with the flight still unreleased. NOTES.md says that such a retry "gets its first reply, and doesn't sign again", and README.md that "a repeat gets the first reply". Neither gives a time limit, and nor does the ticket.
- What it did: 201 with a new `signed_at`, and `is_released` became true. At 23 hours it gave the right answer. Seen in a test that waited on the simulated clock, and on a real server whose stored keys were aged by 25 hours.
- On that server, other writes did the same. A retried withdrawal took back the captain's later signature, which the ticket's case 6 says it mustn't. A retried report, good for two days, brought back weather that had since been withdrawn.

**2. With years of weather on record, the supervisor's list is slow, or times out, when it meets airports with no recent report.**
- Input: a million reports, which is four years of hourly ones for 30 airports, and 300,000 flights. They were loaded by SQL, and then Postgres 15 was told to `vacuum analyze`. 150 of the oldest flights are released and still `scheduled`, as README.md says that flown ones are after an upgrade. Their destination and alternate have had no report since. The supervisor asks for `/unreleased-flights?with_warnings=true&from=2000-01-01T00:00:00Z`.
- Right answer: a page of 100, promptly. It took 0.03 s once those two airports were each given a new report that had already expired.
- What it did: 504 after 30 s. With just one such airport, it took 21 s.
- The plain list is slowed too, by about 0.2 s for each airport that has never had a report. With ten upcoming flights that named 20 of those, it took 4 s, and 0.08 s once they had reports.

### For the owner to decide
README.md or NOTES.md names each of these, and each happened when it was tried. Those that you've already settled, such as an admin signing as anyone, are left out.
- **Should a withdrawal be able to keep a real departure off the record?** A flight left, and its captain took their signature back before anyone had logged that. The departure then got `not_released`, and signing got `departure_passed`. Once the flight was moved and signed again, the true time got `bad_departure_time`. So it can only stay `scheduled`, be canceled, or be given a false time. Moving a flight that has flown does the same.
- **Should a departure that's logged by mistake stop a signer from taking their signature back?** A captain recorded as departed a flight that was due in 30 days. It then stays released for good: the dispatcher's withdrawal and a cancellation both got 409 `departed`. This bears on the open question in NOTES.md.
- **Should a signature outlive its signer's token?** A flight stayed released after its captain's token was replaced, as it would be after a theft or a dismissal. Nobody else can take that signature back, so a dispatcher has to change the release or cancel the flight.

### What was tried, and held
- Every route as a stranger, another captain and each role.
- Odd input: nanoseconds, leap seconds, offsets and the years 0 and 9999; an airport and a waypoint named `NULL`; NUL and invisible characters; repeated, unknown and null fields; fuel that's fractional or overflows; chunked bodies; and bad limits and cursors.
- 24 callers on two servers for two minutes, drafting, moving captains, signing, withdrawing, departing, canceling and entering weather on five flights at a time. In the second minute, one server was killed every four seconds, and requests were retried with their keys. The record matched the 8,100 accepted writes, with no signature on expired weather or on a version that had been replaced.
- One key used by two people, on two routes and across a change of token, and a write after the database's connections were cut.
- 101 versions with the largest route and fuel, and paging through 5,600 flights.

### What's called proved
No claim was missing for a rule that README.md lists, but the list could be read as covering whole replies. In a scratch copy, `stet prove` still passed with all of these slips: `is_released` is always true, the list of versions shows old ones as the latest, a version is loaded with its origin as its alternate, and a late flight refuses every withdrawal. README.md now says that those jobs are only tested.
