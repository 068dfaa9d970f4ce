# Notes

## What must always hold
1. No request line holds more than it asks for, or is awarded a size that it doesn't allow at that time.
   It holds all that it has been awarded, in any size, less what it has lost, and it's short if that's
   less than it asks for.
2. We never promise more packs than we have on hand.
3. Between otherwise equal requests, the agency that was shorted more before never gets less. From a
   top-up on, that compares the packs held in all, between agencies with no loss or release that month,
   and no change of request since the allocation.
4. A carried-over need that's requested again counts only once.
5. An allocation or a top-up leaves no pack available that a short line would take, unless its agency
   is released.
6. Each allocated pack is exactly one of waiting, collected, returned or lost.
7. An agency never sees or changes another agency's requests.
8. No size is handed out as a substitute while a line that asked for that size is left short, unless
   its agency is released.
9. The packs on hand are the stock entries less the pickups that aren't void.
10. The unmet-need report and the shopping list count each need once.
11. A token that has been revoked or replaced changes nothing more, even by a request that had begun.
12. A lost pack counts once as its agency's unmet need, even when it's requested again. It stays on the
    line where it fell.
13. A top-up takes nothing from anyone, and each pack that it adds lowers its line's unmet need by one.
14. Without substitutes, losses, write-offs, releases or changed requests, an allocation and its top-ups
    award just what one allocation of all those packs would have.
15. Changing a request moves no packs, and leaves every other agency's request, awards and unmet need
    as they were.
16. After the allocation only a director can change a request, and after closing nobody can.
17. No call that changes something ignores part of its body. It does what the body says, or is refused
    and changes nothing.
18. After the allocation, a withdrawn need comes back only if a director says so outright, or reopens
    the month.

## Other rules
### The owner's decisions
- Agencies ask in packs. One pack of a neighboring size stands in for one of the size that was asked
  for, however many diapers each holds.
- "Shorted more before" is per agency: its unmet packs of all sizes, added up.
- A request weighs its packs, plus one for each pack of the agency's shortfall, up to double.
- A need doesn't lapse by itself. One that isn't requested again gets no packs, but adds weight and is
  on the shopping list until it's filled or withdrawn, even if the agency now asks for another size.
- Only the director stops an agency from asking for more than it needs, by replacing its request.
- An agency that doesn't collect its packs isn't shorted, even if they're of a neighboring size.
- A size up comes before a size down, even where the other way would fill more requests.
- Closing is final, so no pickup or loss can be entered afterward, and a mistyped month that's allocated
  and closed locks out every month before it.
- A month that has had a pickup, even a void one, can't be reopened.
- A need that's withdrawn still adds weight in that month.
- The shopping list only sets a size's own available packs against its need.
- Two names are the same only if they differ just in case or outer spaces.
- A director may issue another director's token, and it outlasts the issuer's own. So after dismissing
  a director, check the accounts and replace their tokens.
- A loss can't be voided. A mistyped one is corrected by a stock entry and a top-up.
- A top-up swaps nothing for a better size, and gives nothing for need carried over beyond the request.
- A release changes no award or unmet need, and lasts for that month only. Voiding a released agency's
  pickup still makes those packs wait, and releasing it again returns them.
- A release with `lines` doesn't change whether the agency is released. Returned packs still count as
  held, and a line that's short still takes part in top-ups, so it may be awarded the same packs again.
- A size that a released agency lacks can go to another agency as a substitute.
- A mistaken release can only be taken back by reopening the month, before any pickup.
- A request that's changed after the allocation waits for a top-up, where it's weighed by the shortfall
  that its agency brought into the month. A released agency stays released, and reopening keeps the change.
- A request can't be changed to less than it holds, counting collected and returned packs.
- A line's `substitute` can be changed whatever it holds. Its packs stay, and still count toward it.
- Lowering a request lowers its need, even after a loss. A line that has lost packs can be lowered to 0,
  but not left out, since the loss stays on it.
- An agency may infer a little about the others, from its share and the gaps in its pickups' ids.

### The rest
- A month moves on when the director says so, and never by the calendar.
- A month can be opened up to 12 months ahead, but not behind one that has been allocated. Months may
  be skipped. One can't be allocated until every earlier one has closed.
- Any request line keeps a month from being deleted, even one for no packs.
- A director's request honors its `Idempotency-Key` as a pickup does, in an open month too. An agency's
  own key is ignored, and never stored.
- In an open month, a withdrawn need comes back if a request leaves out the line or the flag that
  withdrew it.
- A change that has several faults gets `has_withdrawal` first, then `already_held`, then `has_losses`.
- Packs that are donated or returned after an allocation wait for a top-up or the next allocation.
- A neighboring size that's awarded meets the need of the size that was asked for.
- Asking for no packs doesn't withdraw a need.
- A request, a pickup, a loss, a top-up or a release is saved whole or not at all.
- Each line of a visit is listed as its own pickup, and is voided by itself, until the month closes.
  One that isn't that agency's in that month gets 404, whatever the month's status.
- A pickup that's retried under its `Idempotency-Key` stays void, so send the correction under a new key.
- Reserved packs can only be written off as an agency's loss, while they're waiting for it.
- A loss moves no other packs. Only a top-up makes it up, in its turn, so the packs that are entered to
  correct a mistyped one may go to another agency.
- A loss, a top-up or a release doesn't stop a month from being reopened. Lost packs stay written off,
  top-ups and releases are undone, and needs are worked out afresh.
- Any agency can be released, even one that asked for nothing. It may still collect, or lose, packs
  that a void has made wait.
- Agency names are unique.
- Changes are saved one at a time, so they wait while a month is being allocated.
- Reports use each agency's neighborhood as it is now, even for a past month.
- There can be 2,000 agencies. A request's line can have 100,000 packs, and a stock entry 1,000,000.
- Issuing a token ignores its `Idempotency-Key`, since a token is never stored and a retry has to be
  given a new one. So a late retry also ends a token that was issued since, or gives one to an account
  whose token was revoked since.
- ADMIN_TOKEN is the first account's only token. The API refuses to issue or revoke one for it.
