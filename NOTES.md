# Notes

## Rules that must always hold
1. The fuel components on a release add up exactly to its stated total.
2. Nobody signs while the weather for any airport on the release is missing or expired, even if it's being withdrawn at that instant. A report only waits for those who were already signing or recording a departure. The record never shows a signature that's later than the report which should have stopped it.
3. A signature never counts for a route or an alternate that its signer didn't sign. A change makes a new version and voids both signatures, even if someone is signing at that instant.
4. An old version, and who signed it, stays on record unchanged. Nothing is added to its fuel either, not even 0 kg.
5. A flight is released only when a dispatcher and its own captain have both signed. A captain signs for no other flight.
6. A supervisor who gives no window is shown every scheduled flight that's unreleased, and upcoming or less than 24 hours late, with all that's blocking it. The list never has a departed or canceled flight.
7. A token that has been replaced no longer signs anyone in, and nothing more is saved with it, even by a request that had already begun. That includes `ADMIN_TOKEN`.
8. On its own page and on the supervisor's list, a released flight that's still scheduled, however late, is never shown without a warning for each of its airports whose weather has expired, and never with a warning for any other.
9. Weather that's entered, withdrawn or left to expire never changes a version, a signature or whether a flight is released.
10. A flight departs only on its latest version, which both had signed by the time it left. It's never both departed and canceled. That's so even if someone changes it, cancels it or takes a signature back at that instant.
11. Once a flight has departed or been canceled, nothing on its record changes or is added, including the weather that it left on.
12. Only the person who gave a signature can take it back.
13. A signature that was taken back never counts toward a release, and the record still shows who gave it and when.
14. Once a keyed write has been accepted, or refused for what was on record or for the time, its retry never changes the record, however late it comes. Replacing a token is the one exception.
15. A refused request changes no account, flight, version, signature or report.

## Other rules
- The report that was entered last for an airport is its weather, even if an earlier one would have lasted longer. So entering one that has already expired withdraws the weather.
- A report has expired from the very instant of its expiry time.
- Weather has to be unexpired at the moment of signing, and needn't last until departure.
- The airports on a release are its origin, destination and alternate. Waypoints need no weather, and get no warning.
- Airports aren't checked against a list.
- Every time that the desk records, or judges a flight or a report by, is from the database's clock.
- A flight can only be scheduled for the future. Its number needn't be unique, and it can't be renamed.
- A flight that has flown is `scheduled` until someone records its departure. If it's moved before that, or a signature is taken back, the time at which it really left can no longer be recorded.
- On a departed or canceled flight, a request that's wrong in itself is still refused for that: 404 for a version that doesn't exist, and 400 for a malformed body, `fuel_mismatch`, `bad_alternate` or `not_a_captain`. Reusing an idempotency key for another request still gets 409 `key_reused`. A `PATCH` that would change nothing gets 409 `departed` or `canceled`.
- Any dispatcher may record a departure or cancel, including one who didn't sign.
- A departure with no body, or with a null `departed_at`, is for now.
- If a clock was wrong, an airport may have no report from at or before `departed_at`. The departure is still recorded, and its `weather` leaves that airport out.
- Once its scheduled time has passed, a flight can't be drafted, signed or given another captain until it's moved to a future time.
- An account's name and role never change, and its name needn't be unique. An account can't be closed, except by replacing its token and giving nobody the new one.
- A blank name, flight number, report or reason that's already on record keeps working.
- An admin is trusted with everyone's token.
- A captain who is taken off a flight can no longer see it.
- Any dispatcher may plan or sign any flight, including one that another drafted. The two may sign in either order.
- A version's `withdrawals` are in the order of `withdrawn_at`, whichever was signed first.
- A signature can't be taken back from an old version, or from a flight that has departed or been canceled, even if that was recorded by mistake.
- A signature still counts after its signer's token is replaced.
- Someone with no signature to take back gets `not_signed` on an old version too. On a departed or canceled flight they get `departed` or `canceled`, as any write does.
- An idempotency key belongs to its sender's account, and outlasts their token. Keys from before they stopped expiring are kept for good too.
- `fuel_mismatch` and `bad_alternate` use up their key, like the refusals that depend on the record.
- The alternate can't be the destination, but it may be the origin.
- A fuel component may have any name and may be 0 kg. None is compulsory, but the total can't be 0.
- `with_warnings` is `true` or `false`. Any other value gets 400, including `1`, `TRUE` and an empty one. An empty `state` gets 400 too.
- An unknown query option is refused as a malformed body is: after 401, 403 and `key_reused`, and before anything on record is looked at. A repeat of a write whose option an earlier release ignored still gets its first reply.
- A read that had signed in before its token was replaced may still be answered.
- One account's writes take turns, and replacing its token waits for those that came first.
