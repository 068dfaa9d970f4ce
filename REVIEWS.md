# Reviews

## 2027-01-08, at 53280e2
**No bug found.**

### What was tried
All of it was on the built server, with Postgres 15.

- **The rules together.** 34,000 random calls over 520 months, split between two copies of the server:
  requests before and after the allocation, substitutes, withdrawals, pickups, voids, losses, releases,
  top-ups, reopenings and skipped months. After each, the stock, awards, needs and reports matched a
  new model that hands out one pack at a time.
- **Races, repeats and restarts.** 16 callers at once on two copies, one of which was killed every
  4 seconds, with each cut call retried under its key. None got 500, and the stock and needs added up.
- **Strangers.** No token, another agency's token and the wrong role, altered paths and page cursors,
  and a key that's reused by another account or on another route.
- **Odd input.** NUL, invisible and accented names, the year 0000, the 12-month limit, repeated JSON
  fields, and packs up to 2^63. Bad writes made straight to Postgres were refused too.
- **The largest size.** Six months in a row of 2,000 agencies that ask for about 100,000 of each size,
  and such months after a small one. Allocating or topping up took under 5 s, and a change of request
  about 0.1 s. With 60 changes queued behind an allocation, all were saved within about 10 s, though
  reads waited about 8 s too.

### For the owner to decide
Each follows from NOTES.md and was seen in the program, but could hurt an agency. The worst is first.

1. **Should a director be able to take back part of an award, once anyone has collected?** With 22 on
   hand, A asks for 100 when it meant 10, and B asks for 10. A gets 20 and B gets 2, and B collects 1.
   Correcting A to 10 gets 409 `already_held`. Releasing A lets a top-up fill B, but A can then
   collect nothing that month, though 12 are available. A's request still can't go below 20, and
   unless it's lowered to that, A carries over a need of 80.
2. **Should an agency be able to stop further substitutes?** A asks for 10 of size 5 with `larger`,
   collects the 2 of size 6 that it's awarded, and finds them too big. Turning `larger` off gets 409
   `already_held`. When 8 more of size 6 arrive, a top-up reserves them for A. A leaves them, and the
   month closes with no unmet need for A, and no size 5 on the shopping list.
3. **Should a withdrawn need come back without warning?** A withdraws a carried-over need of 10 of
   size 7, and after the allocation the shopping list is empty. A director then sets A's request to
   just 3 of size 5. That gets 200, and the list now says to buy the 10 of size 7 as well.
4. **Should listing a lost line for 0 erase its need?** A asks for 10, is awarded 6, and loses them.
   Leaving the line out gets 409, which says to "list it, even for 0 packs". After that, A has no
   unmet need, though rule 12 says that a lost pack counts as one. This is NOTES.md's second question.
5. **Should a director's change of request honor its `Idempotency-Key`?** A's request is set to 20
   under a key, and then corrected to 8. A late retry of the first call puts it back to 20.

### What's called proved
One rule said more than its claims: that a changed request never holds a size that it doesn't allow.
`plan_revision` tests that with `is_as_requested`, and its claims judge the answer with the same
function. In a scratch copy where that let any line hold a size up, all 111 claims were still proved,
and it took a test to catch it. README.md now says that the rule is checked on every call.
