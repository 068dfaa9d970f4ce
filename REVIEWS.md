# Reviews

## 2027-01-08, at 53280e2
**No bug found.**

### What was tried
All of it was on the built server, with Postgres 15.

- **The rules together.** 34,000 random calls over 520 months, split between two copies of the server:
  requests before and after the allocation, substitutes, withdrawals, pickups, voids, losses, releases,
  top-ups, reopenings and skipped months. After each, the stock, awards, needs and reports matched a
  new model that hands out one pack at a time.
- **Races, repeats and restarts.** 16 callers at once on two copies, one of which was killed every
  4 seconds, with each cut call retried under its key. None got 500, and the stock and needs added up.
- **Strangers.** No token, another agency's token and the wrong role, altered paths and page cursors,
  and a key that's reused by another account or on another route.
- **Odd input.** NUL, invisible and accented names, the year 0000, the 12-month limit, repeated JSON
  fields, and packs up to 2^63. Bad writes made straight to Postgres were refused too.
- **The largest size.** Six months in a row of 2,000 agencies that ask for about 100,000 of each size,
  and such months after a small one. Allocating or topping up took under 5 s, and a change of request
  about 0.1 s. With 60 changes queued behind an allocation, all were saved within about 10 s, though
  reads waited about 8 s too.

### For the owner to decide
Each follows from NOTES.md and was seen in the program, but could hurt an agency. The worst is first.

1. **Should a director be able to take back part of an award, once anyone has collected?** With 22 on
   hand, A asks for 100 when it meant 10, and B asks for 10. A gets 20 and B gets 2, and B collects 1.
   Correcting A to 10 gets 409 `already_held`. Releasing A lets a top-up fill B, but A can then
   collect nothing that month, though 12 are available. A's request still can't go below 20, and
   unless it's lowered to that, A carries over a need of 80.
2. **Should an agency be able to stop further substitutes?** A asks for 10 of size 5 with `larger`,
   collects the 2 of size 6 that it's awarded, and finds them too big. Turning `larger` off gets 409
   `already_held`. When 8 more of size 6 arrive, a top-up reserves them for A. A leaves them, and the
   month closes with no unmet need for A, and no size 5 on the shopping list.
3. **Should a withdrawn need come back without warning?** A withdraws a carried-over need of 10 of
   size 7, and after the allocation the shopping list is empty. A director then sets A's request to
   just 3 of size 5. That gets 200, and the list now says to buy the 10 of size 7 as well.
4. **Should listing a lost line for 0 erase its need?** A asks for 10, is awarded 6, and loses them.
   Leaving the line out gets 409, which says to "list it, even for 0 packs". After that, A has no
   unmet need, though rule 12 says that a lost pack counts as one. This is NOTES.md's second question.
5. **Should a director's change of request honor its `Idempotency-Key`?** A's request is set to 20
   under a key, and then corrected to 8. A late retry of the first call puts it back to 20.

### What's called proved
One rule said more than its claims: that a changed request never holds a size that it doesn't allow.
`plan_revision` tests that with `is_as_requested`, and its claims judge the answer with the same
function. In a scratch copy where that let any line hold a size up, all 111 claims were still proved,
and it took a test to catch it. README.md now says that the rule is checked on every call.

## 2027-01-08, at c7899fd
**No bug found.** This is the same code as above, so it looks where that review didn't.

### What was tried
All of it was on the built server, with Postgres 15. The model was a new one, which hands out one pack
at a time.

- **Upgrades.** 32 databases were filled by four older builds (f5f7e22, 1dce0b6, 9008fde and 11af5c2),
  and upgraded in the middle of a month, some a build at a time, and some back to 11af5c2 and up again.
  One more had 2,000 agencies and about 1,000 losses, and took 1 s. The stock, awards and needs matched
  the model, then and after further calls. The three builds from before top-ups refused to start again.
- **Years of history.** 60 months of 2,000 agencies and 120 months of 150, with most requests and
  pickups entered by SQL. Allocating never took over 6.3 s. A pickup of all eight sizes slowed from
  0.03 s to about 0.3 s over the 60 months.
- **Many ties, and paging.** Three months each of 40, 300 and 2,000 agencies, with many equal requests,
  matched the model page by page. The largest top-up's reply (707 KB) came back whole under its key.
- **A failing database.** 2,580 connections to Postgres were cut over 29 months, some at the commit.
  Each failed call got 503 and was retried under its key, and nothing was lost or counted twice.
- **Slow and stuck callers.** Half-sent requests, 64 callers of one agency at once, and a hang-up or a
  frozen copy during the largest allocation. Another change waited 3.5 s at most, and the allocation
  was saved whole or not at all.
- **A backup.** The 120 months were restored to another Postgres, gave the same answers, still refused
  a bad write, and went on to another month.
- **Mistyped input.** Misspelled fields, cut JSON, malformed months and bad page limits got 400.

### For the owner to decide
These add to the five above. Each was seen in the program, and could hurt an agency. The worst is first.

6. **Should a release refuse a body?** A is awarded 10 each of sizes 5 and 6, and collects 1. To give
   back 2 of size 6, a director sends `/release` the `lines` that a pickup or a loss would take. That
   gets 200, ignores the lines, and returns all 19. A top-up then passes A over, reopening gets 409,
   and A has no unmet need. Allocating and topping up ignore a body too, though the routes that take
   one refuse an unknown field.
7. **Should a director be able to put a month right after closing it?** 100 are entered for a donation
   of 10, and A and B are each awarded the 10 that they ask for. A collects 10, and B finds the shelf
   empty. If the month closes before B's loss is entered, that gets 409. B carries over no need or
   weight, and the shopping list is empty. Likewise, a pickup that's entered after closing gets 409,
   and unless its packs are written off, the next month promises them to another agency.
8. **Should a void pickup stop a reopening?** A month is allocated, and one pickup is entered by mistake
   and voided. No pack has left, but reopening gets 409 `has_pickups`. So any volunteer's slip takes
   away the only way to undo the mistakes in questions 1, 2 and 6.
9. **Should a withdrawn need still add weight?** A carries over 100 of size 7, and B 4 of size 5. A
   withdraws its need, and each asks for 10 of size 5, with 17 on hand. A gets 10, and B gets 7.
10. **Should the shopping list allow for substitutes?** A lacks 10 of size 5 and allows `larger`, and B
    carries over 10 of size 6 that it hasn't asked for again. After 10 of size 6 arrive, the list says
    to buy 10 of size 5. A top-up gives them to A, and it then says to buy 10 of size 6 instead. A drive
    that followed the first list would buy a size that nobody lacks.
11. **Should restoring a backup end every stored token?** A director's token that was revoked after the
    backup works again once that's restored. README.md doesn't say to replace the tokens then.
