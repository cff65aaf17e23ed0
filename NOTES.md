# Notes

## Open questions for the owner
None.

## Rules that must always hold
1. The fuel components on a release add up exactly to its stated total.
2. Nobody signs while the weather for any airport on the release is missing or expired, even if it's being withdrawn at that instant. A report only waits for those who were already signing. The record never shows a signature that's later than the report which should have stopped it.
3. A signature never counts for a route or an alternate that its signer didn't sign. A change makes a new version and voids both signatures, even if someone is signing at that instant.
4. An old version, and who signed it, stays on record unchanged. Nothing is added to its fuel either, not even 0 kg.
5. A flight is released only when a dispatcher and its own captain have both signed. A captain signs for no other flight.
6. A supervisor who gives no window is shown every unreleased flight that's upcoming or less than 24 hours late, with all that's blocking it.
7. A token that has been replaced no longer signs anyone in, and nothing more is saved with it, even by a request that had already begun. That includes `ADMIN_TOKEN`.
8. On its own page and on the supervisor's list, a released flight that has yet to reach its departure time is never shown without a warning for each of its airports whose weather has expired, and never with a warning for any other.
9. Weather that's entered, withdrawn or left to expire never changes a version, a signature or whether a flight is released.

## Other rules
- The report that was entered last for an airport is its weather, even if an earlier one would have lasted longer. So entering one that has already expired withdraws the weather.
- A report has expired from the very instant of its expiry time.
- Weather has to be unexpired at the moment of signing, and needn't last until departure.
- The airports on a release are its origin, destination and alternate. Waypoints need no weather, and get no warning.
- Airports aren't checked against a list.
- Every time that the desk records, or judges a flight or a report by, is from the database's clock.
- A flight can only be scheduled for the future. Its number needn't be unique, and it can't be renamed.
- A flight can't be marked as gone or canceled, so the desk goes by its scheduled time. Moving one that has already flown shows the signatures that it flew on as void.
- Once its departure time has passed, a flight can't be drafted, signed or given another captain until it's moved to a future time.
- An account's name and role never change, and its name needn't be unique. An account can't be closed, except by replacing its token and giving nobody the new one.
- A new account's name, a flight's number and a report can't be all white space, which includes Unicode's spaces and zero-width spaces. An account that already has such a name keeps working.
- An admin is trusted with everyone's token.
- A captain who is taken off a flight can no longer see it.
- Any dispatcher may plan or sign any flight, including one that another drafted. The two may sign in either order, and a signature can't be withdrawn.
- The alternate can't be the destination, but it may be the origin.
- A fuel component may have any name and may be 0 kg. None is compulsory, but the total can't be 0.
- `with_warnings` is `true` or `false`. Any other value gets 400, including `1`, `TRUE` and an empty one.
- A read that had signed in before its token was replaced may still be answered.
- One account's writes take turns, and replacing its token waits for those that came first.
