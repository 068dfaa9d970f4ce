# Diaper Requests and Shortfalls

This is a diaper bank's HTTP service, and it keeps its data in Postgres. Shelters and pantries, which
it calls agencies, request packs of diapers by size each month. The service divides what's on hand
among them, and favors those that went short before. Volunteers record pickups, and the need that's
left becomes the next donation drive's shopping list.

SPEC.md is the owner's brief, and NOTES.md has the rules that neither it nor this page gives.

## Starting the server
The server needs Postgres 14 or later, and makes its own tables. Run `stet build`, which writes it to
tmp/main. Then paste this page's examples into bash, in order. They expect an empty database.

    export ADMIN_TOKEN=$(openssl rand -hex 16)    # This signs in the first director.
    kit/bin/with-database tmp/main > server.log 2>&1 &
    url=127.0.0.1:${PORT:-8080}
    curl -s --retry 60 --retry-delay 1 --retry-connrefused $url/healthz    # This waits until it's up.
    api() { curl -s --fail-with-body -w '\n' -H "Authorization: Bearer $ADMIN_TOKEN" -X "$1" "$url$2" "${@:3}"; }

That starts a development database too. To use your own, set DATABASE_URL and run tmp/main alone. The
server listens on 127.0.0.1:8080, unless you set HOST and PORT.

To upgrade, stop every older copy first. A build from before top-ups won't start again. If a total was
edited by hand, repair it before upgrading, since a migration that adds a rule checks the stored rows.

**Restoring a backup revives the tokens that were revoked since it was made.** So after a restore,
replace or revoke every account's token.

## Running a month
1. **Open the month.** Each agency sends its request, which has one line for each size that it wants.
   Volunteers enter donations as they arrive.
2. **Allocate it.** That divides the stock, and each agency's packs then wait for it to collect them.
3. **Record pickups and losses.** A loss is of packs that were damaged or went missing while they waited.
4. **Top it up** whenever more packs arrive or are given back. That shares them among the lines that
   are short.
5. **Top up before you read the shopping list.** The list only sets each size's available packs against
   the need for that size. It doesn't allow for substitutes, so it could otherwise tell you to buy a
   size that a top-up would have covered.
6. **Enter every loss and pickup, and then close the month.** Closing returns uncollected packs to the
   pool, and it's final, so neither can be entered afterward. A loss that was missed never counts as the
   agency's need, and the packs of a missed pickup would be promised to someone else.

Here is one month, with one agency:

    api POST /agencies --json '{"name": "Haven House", "neighborhood": "Corktown"}'
    api POST /stock/entries --json '{"size": "5", "packs": 12}'
    api POST /stock/entries --json '{"size": "6", "packs": 3}'
    api POST /months --json '{"month": "2027-01"}'
    api PUT /months/2027-01/agencies/1/request --json '{"lines": [{"size": "5", "packs": 20, "substitute": "larger"}]}'
    api POST /months/2027-01/allocate
    api GET /months/2027-01/agencies/1/allocation    # It gets 12 of size 5 and 3 of size 6, and lacks 5.
    api POST /months/2027-01/agencies/1/pickups --json '{"lines": [{"size": "5", "packs": 12}]}'
    api POST /months/2027-01/agencies/1/losses --json '{"lines": [{"size": "6", "packs": 1}]}'
    api POST /stock/entries --json '{"size": "6", "packs": 2}'
    api POST /months/2027-01/top-up                  # This adds those 2 packs.
    api GET /shopping-list                           # It says to buy 4 of size 5.
    api POST /months/2027-01/close

### Changing a request after the allocation
A director can change a request while its month is allocated. That moves no packs. The agency's awards
and unmet need follow at once, and the next top-up serves the new lines. A line's `substitute` can change
whatever it holds. Its packs still count toward it, and top-ups add only the sizes that it now allows.

A change gets 409 with the first of these codes that applies:
- `has_withdrawal` means that a line had withdrawn a need that the agency did carry over, and the change
  doesn't say what becomes of it. List that size with `withdraws_carried`. True keeps the need withdrawn,
  and false brings it back.
- `already_held` means that a line would hold more than it asks for, or that a line that holds packs is
  left out. Collected and returned packs still count as held.
- `has_losses` means that a line that has lost all of its packs is left out. List it for 0 packs.

To correct a mistyped request, lower it to what it holds, give back the rest, and top up. Lower it first,
or the top-up may award it the same packs again. In this next month, 100 is typed for 10:

    api POST /agencies --json '{"name": "Manna Pantry", "neighborhood": "Osborn"}'
    api POST /stock/entries --json '{"size": "4", "packs": 22}'
    api POST /months --json '{"month": "2027-02"}'
    api PUT /months/2027-02/agencies/1/request --json '{"lines": [{"size": "4", "packs": 100}]}'
    api PUT /months/2027-02/agencies/2/request --json '{"lines": [{"size": "4", "packs": 10}]}'
    api POST /months/2027-02/allocate                # Haven House gets 20, and Manna Pantry gets 2.
    api PUT /months/2027-02/agencies/1/request --json '{"lines": [{"size": "4", "packs": 20}]}'
    api POST /months/2027-02/agencies/1/release --json '{"lines": [{"size": "4", "packs": 10}]}'
    api POST /months/2027-02/top-up                  # This adds the 8 that Manna Pantry lacks.

When you've finished with the examples, `kill $!` stops the server.

## How packs are divided
Each size goes first to the agencies that asked for it. What's left is offered as a size up, and then
as a size down, to those that allow it and are still short. That order holds even where the other
would fill more requests.

A size that runs short is shared in proportion to weight. A line weighs the packs that it asks for,
plus the agency's unmet packs of all sizes from before, up to double. Everyone gets a first pack before
anyone gets a second. A tie goes to the agency that was shorted more, and then to the older partner.

A line holds all that it has been awarded, in any size, less what it has lost. So an award's `exact`,
`larger` and `smaller` may together pass its request, by at most its `lost`. A top-up goes on with the
same rules and weights from what each line holds, and passes over agencies that have been released.

An agency's unmet need in a size is the larger of what it carried over and what it asked for, less what
that line holds. If one reservation serves several lines, a loss falls first on packs that are held as a
size down, then as a size up, and last as their own size. It then stays where it fell.

## The API
Send JSON, with a bearer token. Sizes are `"newborn"` and `"1"` to `"7"`. A director may use every
route, and anyone may `GET /healthz`, which doesn't check the database.

A paged list has `items`, and if there are more, a `next` to pass as `?after=`. A page has up to 200
items. For fewer, pass a `?limit=` from 1 to 200.

Send an `Idempotency-Key` header with a pickup, a loss, a release or a stock entry, so that a retry by
the same account within a day can't count twice. Send one with a director's request, so that such a retry
can't undo a correction, and with a top-up, so that it still says whom to call. An agency's own key is
ignored.

A call that changes something gets 400 for a field that it doesn't know. One that takes no fields
accepts only no body or `{}`.

| Route | Who else | What it does |
|-|-|-|
| `GET /me`, `GET /months` | everyone signed in | Shows the caller, or each month's status |
| `POST /agencies`, `PUT /agencies/:id` | | Saves `name` and `neighborhood` |
| `GET /agencies` | volunteers | Lists them |
| `POST`, `GET /accounts` | | Takes `name`, a `role` of `director`, `volunteer` or `agency`, and for the last an `agency_id` |
| `POST`, `DELETE /accounts/:id/token` | | Issues the account's one token, or revokes it |
| `GET /stock` | volunteers | Shows the packs on hand, reserved and available |
| `POST`, `GET /stock/entries` | volunteers | Takes `size`, `packs` (negative for a write-off) and an optional `note` |
| `POST /months` | | Opens `month` for requests |
| `DELETE /months/:month` | | Removes an open month that has no request lines |
| `PUT /months/:month/agencies/:id/request` | that agency | Replaces its `lines` (below). Once the month is allocated only a director may, and once it's closed nobody may |
| `POST /months/:month/allocate` | | Divides the stock, and reserves it |
| `POST /months/:month/top-up` | | Shares what's available among the lines that are short. `added` lists each `agency_id`, `size` and `packs` |
| `POST /months/:month/reopen` | | Undoes the allocation, its top-ups and its releases, until the first pickup, even a void one |
| `POST /months/:month/agencies/:id/pickups` | volunteers | Takes `lines`, each with `size` and `packs` |
| `POST /months/:month/agencies/:id/pickups/:pickup/void` | volunteers | Puts its packs back on hand and waiting. It stays listed, with `voided` and `voided_by` |
| `POST /months/:month/agencies/:id/losses` | | Writes off waiting packs, which become unmet need. Takes `lines` as a pickup does, and an optional `note` |
| `POST /months/:month/agencies/:id/release` | | With `lines`, as a pickup takes, returns just those waiting packs to the pool. Without, returns them all and has top-ups pass it over, and its allocation shows `released` |
| `POST /months/:month/close` | | Returns uncollected packs to the pool |
| `GET /months/:month/agencies/:id/request`, `/allocation`, `/pickups` | that agency, volunteers | Shows one agency's month |
| `GET /months/:month/requests`, `/awards`, `/reservations` | volunteers | Lists every agency's. The last is the pick list |
| `GET /months/:month/unmet-need` | | Totals it by size and by neighborhood |
| `GET /shopping-list` | | Shows the latest unmet need, less the packs that are available |

A request's line has `size` and `packs`. It may have a `substitute` of `larger`, `smaller`, `either`
or `neither` (the default). `"withdraws_carried": true` drops the need carried over in that size.

## What's proved, and what's tested
A rule that's **proved** holds of the calculation for every input. The proofs don't cover loading those
inputs, saving or sending the results, or a call that panics. A rule that **Postgres checks** holds of
what's saved, since a write that breaks it is refused. Anything else is **only tested**.

- **No line holds more than it asks for, or is given a size that it doesn't then allow.** This is proved
  of allocations and top-ups. A change of request checks the number on every call, and so does Postgres.
- **No more packs are promised than are on hand.** This is proved of allocations and top-ups, and so is
  that each agency has just its awards reserved. Postgres checks both.
- **Between otherwise equal lines, the agency that was shorted more never gets less.** This is proved of
  an allocation, both in all and in the size that was asked for. Of a top-up it's proved in all, if that
  line held no fewer before, so after a loss or a changed request it may stay behind. Postgres checks
  the shortfall that each award is weighed by.
- **A scarce size is shared in proportion to weight, which a shortfall raises by up to double.** This is
  proved of dividing one size. That the division is given each line's shortfall and packs, just how much
  weight a shortfall adds, and who wins a tie are only tested.
- **A line only stays short if every size that it would take has run out.** This is proved of allocations
  and top-ups. Working out what a line holds, and passing over released agencies, are only tested.
- **A size goes first to those who asked for it, and a size up is offered before a size down.** This is
  proved of allocations and top-ups. Which of two substitutes gets a spare size is only tested.
- **A top-up only adds packs, and each lowers its line's need by one.** This is proved. It's only tested
  that a late donation is shared as if it had come before the allocation, which holds in a month with no
  substitutes, losses, write-offs, releases or changed requests.
- **A carried-over need that's requested again counts once.** One that's withdrawn is dropped, and any
  other stays as it was. This is proved of an allocation and of a changed request, given one line for each
  agency and size. Postgres ensures that, and checks the needs that those two and a top-up save.
- **A lost pack counts once as unmet need.** This is proved, along with which line it falls on. Postgres
  checks that the agency's need grows by just those packs, and that each is on an award of its size.
- **Changing a request moves no packs.** It's proved that each line keeps its packs, and is weighed by the
  shortfall that its agency brought into the month. That the stock, the reservations and other agencies
  are left alone is only tested.
- **A change is refused for just the three reasons above, so a withdrawn need never comes back unasked.**
  This is proved. Finding the lines that have lost packs, and which code a refusal gets, are only tested.
- **Every pack is accounted for.** Postgres checks that the packs on hand are the stock entries less the
  pickups that aren't void, and that those pickups are what was collected. It also checks that each
  reserved pack is exactly one of waiting, collected, returned or lost, and only waits in an allocated
  month. That a valid pickup, void or loss is accepted, and all that a release does, are only tested.
- **A closed month's requests are final.** Postgres checks this. When a month may move on, be reopened or
  be deleted is only tested.
- **The reports count each need once,** under its own size and neighborhood, and the shopping list is each
  size's need less its available packs. This is proved. Their order and spelling are only tested.
- **Each caller sees and does only what their role allows,** and an ended token changes nothing more. This
  is only tested, by trying every route in every role.
- **A change is saved whole or not at all, once for its key, and never ignores part of its body.** This is
  only tested, with simultaneous callers, crashes, late retries and spoiled bodies.

The tests also compare months of drawn calls with a plain ledger, search for a request that gets 500, and
upgrade older databases. The scripts in test/ run the largest month and this page's examples on the built
server. To check all of that, run `stet prove --thorough`, and then `stet test --thorough --scripts`.
slow/largest_month.py checks every award of two such months. It's run by hand, as its first lines say.
