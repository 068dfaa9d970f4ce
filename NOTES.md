# Notes

## Open questions
SPEC.md leaves these open. Each has the answer that the program gives today.

- **Do agencies ask in packs or in diapers?** In packs. One pack of a neighboring size stands in for
  one pack of the size that was asked for, however many diapers each holds.
- **Is "shorted more before" per size, or per agency?** Per agency: its unmet packs of all sizes,
  added up. A child who went without size 4 last month may need size 5 now.
- **How much extra weight does a shortfall give?** A request weighs the packs that it asks for, plus
  one for each pack of the agency's shortfall, up to double. The ceiling keeps a long history from
  crowding out a new agency.
- **What if a carried-over need isn't requested again?** It gets no packs, since nobody asked. It
  stays in the unmet need until it's filled or the agency withdraws it.
- **Is an agency that doesn't collect its packs "shorted"?** No. The bank had the packs, so they earn
  no extra weight and don't go on the shopping list. That holds for a neighboring size too.
- **What if packs are lost after they've been allocated?** They can't be written off while they're
  reserved. Before any pickup, the director can reopen the month and allocate it again. After one,
  the write-off waits for the month's close, and the lost packs count as uncollected.

## What must always hold
1. No agency gets more than it asked for, or a size that it didn't allow.
2. We never promise more packs than we have on hand.
3. Between otherwise equal requests, the agency that was shorted more before never gets less.
4. A carried-over need that's requested again counts only once.
5. An allocation leaves no pack on the shelf that an agency which went short would have taken.
6. Each allocated pack is handed over once, or goes back to the pool.
7. An agency never sees or changes another agency's requests.
