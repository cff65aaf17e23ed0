# Notes

## Open questions for the owner
- **Does weather that expires after both have signed undo the release?** SPEC.md only says that nobody can sign then, so today the release stands, and stays off the supervisor's list. That's so even if a dispatcher withdraws the weather. The other choice is to list such a flight as blocked.
- **Must the weather last until the flight leaves or lands?** Today it only has to be unexpired at the moment of signing.
- **Which airports are "on the release"?** Today they are the origin, the destination and the alternate. The waypoints in between need no weather, even one that's an airport whose weather has expired.
- **What is "upcoming"?** The desk isn't told when a flight really leaves, so it goes by the scheduled time. An unsigned flight whose time has passed is only listed if the supervisor asks for an earlier start, though it may still be at the gate. The other choice is to keep it listed until it's moved or canceled.
- **Should a flight be marked as gone, or canceled?** Today it can't be. So a canceled flight stays released, and moving one that has already flown shows the signatures that it flew on as void.
- **May an admin be trusted with everyone's signature?** An admin is shown each token that they issue, so can sign as the dispatcher and as the captain, and the record names those two. The other choice is for people to set their own tokens, or sign in elsewhere.
- **Should airports be checked against a list?** Today any 3 or 4 capitals or digits will do, so SFO is accepted as the alternate for KSFO, and has weather of its own.

## Rules that must always hold
1. The fuel components on a release add up exactly to its stated total.
2. Nobody signs while the weather for any airport on the release is missing or expired, even if it's being withdrawn at that instant. A report only waits for those who were already signing. The record never shows a signature that's later than the report which should have stopped it.
3. A signature never counts for a route or an alternate that its signer didn't sign. A change makes a new version and voids both signatures, even if someone is signing at that instant.
4. An old version, and who signed it, stays on record unchanged. Nothing is added to its fuel either, not even 0 kg.
5. A flight is released only when a dispatcher and its own captain have both signed. A captain signs for no other flight.
6. The supervisor is shown every upcoming flight that isn't released, with all that's blocking it.
7. A token that has been replaced no longer signs anyone in, and nothing more is saved with it, even by a request that had already begun. That includes `ADMIN_TOKEN`.

## Other rules
- The report that was entered last for an airport is its weather, even if an earlier one would have lasted longer. So entering one that has already expired withdraws the weather.
- A report has expired from the very instant of its expiry time.
- Every time that the desk records, or judges a flight or a report by, is from the database's clock.
- A flight can only be scheduled for the future. Its number needn't be unique, and it can't be canceled or renamed.
- Once its departure time has passed, a flight can't be drafted, signed or given another captain until it's moved to a future time.
- An account's name and role never change, and its name needn't be unique or visible. An account can't be closed, except by replacing its token and giving nobody the new one.
- A captain who is taken off a flight can no longer see it.
- Any dispatcher may plan or sign any flight, including one that another drafted. The two may sign in either order, and a signature can't be withdrawn.
- The alternate can't be the destination, but it may be the origin.
- A fuel component may have any name and may be 0 kg. None is compulsory, but the total can't be 0.
- A read that had signed in before its token was replaced may still be answered.
- One account's writes take turns, and replacing its token waits for those that came first.
