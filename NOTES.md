# Notes

## What must always hold
1. No request line holds more than it asks for, or is awarded a size that it doesn't allow at that time.
   It holds all that it has been awarded, in any size, less what it has lost, and it's short if that's
   less than it asks for.
2. We never promise more packs than we have on hand.
3. Between otherwise equal requests, the agency that was shorted more before never gets less. From a
   top-up on, that compares the packs held in all, between agencies with no loss or release that month,
   and no change of request since the allocation.
4. An allocation or a top-up leaves no pack available that a short line would take, and hands out no size
   as a substitute while a line that asked for it is left short. A released agency's lines don't count.
5. A top-up takes nothing from anyone, and each pack that it adds lowers its line's unmet need by one.
   Without substitutes, losses, write-offs, releases or changed requests, an allocation and its top-ups
   award just what one allocation of all those packs would have.
6. The packs on hand are the stock entries less the pickups that aren't void, and each allocated pack is
   exactly one of waiting, collected, returned or lost.
7. Each need counts once, in the reports too, even if it's carried over and requested again. A lost pack
   is such a need, and stays on the line where it fell.
8. After the allocation, a withdrawn need comes back only if a director says so outright, or reopens
   the month.
9. After the allocation only a director can change a request, and after closing nobody can. A change
   moves no packs, and leaves every other agency's request, awards and unmet need as they were.
10. An agency never sees or changes another agency's requests.
11. A token that has been revoked or replaced changes nothing more, even by a request that had begun.
12. A call that changes something does all that its body says, or is refused and changes nothing.

## Other rules
### Accounts and agencies
- ADMIN_TOKEN is the first account's only token. The API refuses to issue or revoke one for it.
- Issuing a token ignores its `Idempotency-Key`, since a token is never stored and a retry has to be
  given a new one. So a late retry also ends a token that was issued since, or gives one to an account
  whose token was revoked since.
- A director may issue another director's token, and it outlasts the issuer's own. So after dismissing
  a director, check the accounts and replace their tokens.
- Agency names are unique. Two names, of agencies or of neighborhoods, are the same only if they differ
  just in case or outer spaces.
- Reports use each agency's neighborhood as it is now, even for a past month.
- An agency may infer a little about the others, from its share and the gaps in its pickups' ids.

### Months
- A month moves on when the director says so, and never by the calendar.
- A month can be opened up to 12 months ahead, but not behind one that has been allocated, so a mistyped
  month that's allocated and closed locks out every month before it. Months may be skipped. One can't be
  allocated until every earlier one has closed.
- Any request line keeps a month from being deleted, even one for no packs.
- Reopening a month keeps its changed requests, leaves its lost packs written off, and works out its
  needs afresh.

### Requests and needs
- Only the director stops an agency from asking for more than it needs, by replacing its request.
- One pack of a neighboring size stands in for one of the size that was asked for, however many diapers
  each holds.
- A need doesn't lapse by itself, or when the agency asks for no packs or for another size. One that isn't
  requested again gets no packs, but adds weight and is on the shopping list until it's filled or withdrawn.
- A need that's withdrawn still adds weight in that month. While the month is open, it comes back if a
  request leaves out the line or the flag that withdrew it.
- An agency that doesn't collect its packs isn't shorted, even if they're of a neighboring size.
- Lowering a request lowers its need, even after a loss.
- A top-up swaps nothing for a better size, and gives nothing for need carried over beyond the request.

### Pickups, losses and releases
- Each line of a visit is listed as its own pickup, and is voided by itself, until the month closes.
  One that isn't that agency's in that month gets 404, whatever the month's status.
- A pickup that's retried under its `Idempotency-Key` stays void, so send the correction under a new key.
- Reserved packs can only be written off as an agency's loss, while they're waiting for it.
- A loss moves no other packs, and can't be voided. A mistyped one is corrected by a stock entry and a
  top-up, which serves each line in its turn, so those packs may go to another agency.
- A release changes no award or unmet need, and one with `lines` doesn't change whether the agency is
  released. The packs that it returns wait for a top-up or the next allocation.
- Any agency can be released, even one that asked for nothing. It stays so for that month, even if its
  request is changed, unless the month is reopened. If one of its pickups is then voided, those packs
  wait again, and can be collected, lost or returned by another release.

### Limits
- Changes are saved one at a time, so they wait while a month is being allocated.
- There can be 2,000 agencies. A request's line can have 100,000 packs, and a stock entry 1,000,000.
