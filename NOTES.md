# Notes

## Open questions
SPEC.md leaves these open. Each has the answer that the program gives today.

- **Do agencies ask in packs or in diapers?** In packs. One pack of a neighboring size stands in for
  one pack of the size that was asked for, however many diapers each holds.
- **Is "shorted more before" per size, or per agency?** Per agency: its unmet packs of all sizes,
  added up. A child who went without size 4 last month may need size 5 now.
- **How much extra weight does a shortfall give?** A request weighs the packs that it asks for, plus
  one for each pack of the agency's shortfall, up to double. The ceiling keeps a long history from
  crowding out a new agency.
- **What if a carried-over need isn't requested again?** It gets no packs, since nobody asked. It
  stays in the unmet need until it's filled or the agency withdraws it. Until then it adds weight every
  month, and is on the shopping list. So if a child outgrows size 4 and the agency asks for size 5
  instead, both count. A need could lapse when it isn't requested again.
- **What stops an agency from asking for more than it needs?** Only the director, who can read and
  replace any request before allocating. A larger request gets a larger share, and a larger shortfall.
  One request for 100,000 packs of a size that's out doubles the agency's weight for good.
- **Is an agency that doesn't collect its packs "shorted"?** No. The bank had the packs, so they earn
  no extra weight and don't go on the shopping list. That holds for a neighboring size too.
- **What if packs are lost after they've been allocated?** They can't be written off while they're
  reserved. Before any pickup, the director can reopen the month and allocate it again. After one,
  the write-off waits for the month's close, and the lost packs count as uncollected. So the agency
  isn't remembered as short, and they aren't on the shopping list. The director could instead be
  allowed to turn a reservation back into unmet need.
- **Should substitutes be arranged to fill the most requests?** They aren't: a size up always comes
  first. With only sizes 3 and 5 in stock, an agency that asks for 4 and takes `either` gets the 5s.
  One that asks for 6 and takes `smaller` may then get nothing, while the 3s stay on the shelf.
- **Can a mistake be taken back?** A mistyped pickup can't. Nor can a month be removed. An early one,
  such as 2026-01 for 2027-01, holds up the rest until it's allocated and closed. A late one that's
  allocated and closed locks out every month before it. The director could be allowed to undo these.
- **When are two names the same?** When they differ only in case or outer spaces. A doubled space, a
  curly apostrophe or an invisible character makes another agency or neighborhood, until the
  director corrects it. Neighborhoods could come from a fixed list.
- **May one director sign in as another?** Yes, by issuing a token for their account, and it outlasts
  the issuer's own. So after dismissing a director, check the accounts and replace their tokens. Only
  the admin could be allowed to issue a director's.
- **May an agency infer anything about the others?** A little. Its share of a scarce size hints at
  what the rest asked for, and the gaps in its pickups' ids hint at how often they collect.

## What must always hold
1. No agency gets more than it asked for, or a size that it didn't allow.
2. We never promise more packs than we have on hand.
3. Between otherwise equal requests, the agency that was shorted more before never gets less.
4. A carried-over need that's requested again counts only once.
5. An allocation leaves no pack on the shelf that an agency which went short would have taken.
6. Each allocated pack is handed over once, or goes back to the pool.
7. An agency never sees or changes another agency's requests.
8. No substitute takes a size while an agency that asked for that size goes short of it.
9. The packs on hand are the stock entries less the pickups.
10. The unmet-need report and the shopping list count each need once.
11. A token that has been revoked or replaced changes nothing more, even by a request that had begun.

## Other rules
- A month moves on when the director says so, and never by the calendar.
- A month can be opened up to 12 months ahead, but not behind one that has been allocated. Months may
  be skipped. One can't be allocated until every earlier one has closed, and closing is final.
- A request can only be changed while its month is open. An `Idempotency-Key` on it is ignored.
- Packs that are donated or returned after an allocation wait for the next one.
- A neighboring size that's awarded meets the need of the size that was asked for.
- Asking for no packs doesn't withdraw a need. One that's withdrawn still adds weight in that month.
- A pickup is saved whole or not at all, and can't be undone.
- Agency names are unique.
- Changes are saved one at a time, so they wait while a month is being allocated.
- Reports use each agency's neighborhood as it is now, even for a past month.
- The shopping list only sets a size's own available packs against its need.
- There can be 2,000 agencies. A request's line can have 100,000 packs, and a stock entry 1,000,000.
- ADMIN_TOKEN is the first account's only token. The API refuses to issue or revoke one for it.
