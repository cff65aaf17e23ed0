# Notes

## Rules that must always hold
The list atop src/main.stet has the same numbers, and says what enforces each rule.

1. The fuel components on a release add up exactly to its stated total.
2. Nobody signs while the weather for any airport on the release is missing or expired, even if an expired report is being entered at that instant. A report only waits for those who were already signing or recording a departure. The record never shows a signature that's later than the report which should have stopped it.
3. A signature never counts for a route or an alternate that its signer didn't sign. A change makes a new version and voids both signatures, even if someone is signing at that instant. The old version, and who signed it, stays on record unchanged, and not even 0 kg is added to its fuel.
4. A flight is released only when a dispatcher and its own captain have both signed. A captain signs for no other flight.
5. Only the person who gave a signature can take it back. It then never counts toward a release, and the record still shows who gave it and when.
6. A supervisor who gives no window is shown every scheduled flight that's unreleased, and upcoming or less than 24 hours late, with all that's blocking it. The list never has a departed or canceled flight.
7. Weather never changes a version, a signature or whether a flight is released. Instead, a released flight that's still scheduled, however late, has a warning for each of its airports whose weather has expired, and for no other. That's so on its own page and on the supervisor's list.
8. A flight departs only on its latest version, which both had signed by the time it left, even if someone changes it or takes a signature back at that instant.
9. Once a flight has departed or been canceled, nothing on its record changes or is added, including the weather that it left on. So it's never both, even if the two are recorded at the same instant.
10. A token that has been replaced no longer signs anyone in, and nothing more is saved with it, even by a request that had already begun. That includes `ADMIN_TOKEN`.
11. Once a keyed write has been accepted, or refused for what was on record or for the time, its retry never changes the record, however late it comes. Replacing a token is the one exception.
12. A refused request changes no account, flight, version, signature or report.

## Other rules
These are the ones that neither SPEC.md nor README.md gives.

**Weather and time**
- The report that was entered last for an airport is its weather, even if an earlier one would have lasted longer. So entering one that has already expired leaves the airport with expired weather.
- A report has expired from the very instant of its expiry time. It has to be unexpired at the moment of signing, and needn't last until departure.
- A route's waypoints need no weather, and get no warning.
- Every time that the desk records, or judges a flight or a report by, is from the database's clock.

**Flights and releases**
- A flight can only be scheduled for the future. Once its time has passed, it can't be drafted, signed or given another captain until it's moved to a future time.
- A flight's number needn't be unique, and never changes.
- Any dispatcher may draft, sign, cancel or record the departure of any flight, whoever drafted or signed it. The dispatcher and the captain may sign in either order.
- A captain who is taken off a flight can no longer see it, though a retry of their keyed write still gets its first reply.
- The alternate can't be the destination, but it may be the origin.
- No fuel component is compulsory, and any may be 0 kg.
- A version's `withdrawals` are in the order of `withdrawn_at`, whichever was signed first.

**Departures**
- A departure with no body, or with a null `departed_at`, is for now.
- If a flight that has flown is moved, or has a signature taken back, before its departure is recorded, the time at which it really left can no longer be recorded.
- If a clock was wrong, an airport may have no report from at or before `departed_at`. The departure is still recorded, and its `weather` leaves that airport out.

**Accounts**
- An account's name needn't be unique, and its name and role never change. It can't be closed, except by replacing its token and giving nobody the new one.
- An account's signatures and idempotency keys are its own, and outlast its token.
- One account's writes take turns, and replacing its token waits for those that came first. A read that had already signed in may still be answered.

**Refusals**
- 401, 403 and `key_reused` come first. An unknown query option or a malformed body is refused next, before anything on record is looked at. But a repeat gets its first reply, even if it has an option that an older build ignored.
- `with_warnings` is `true` or `false`, and any other value gets 400, including `1`, `TRUE` and an empty one. An empty `state` gets 400 too.
- `fuel_mismatch` and `bad_alternate` use up their key, like the refusals that depend on the record.
- 404 for a version that doesn't exist, `fuel_mismatch`, `bad_alternate` and `not_a_captain` all come ahead of `departed` and `canceled`. Any other write to such a flight gets one of those two, even a `PATCH` that would change nothing.
- Someone with no signature to take back gets `not_signed`, even on an old version.
