# Diaper Requests and Shortfalls

This is a diaper bank's HTTP service, and it keeps its data in Postgres. Shelters and pantries, which
it calls agencies, request packs of diapers by size each month. The service divides what's on hand
among them, and favors those that went short before. Volunteers record pickups, and the need that's
left becomes the next donation drive's shopping list.

SPEC.md is the owner's brief, and NOTES.md has the rules that neither it nor this page gives.

## Starting the server
The server needs Postgres 14 or later, and makes its own tables. Run `stet build`, which writes it to
tmp/main. Then paste this page's examples into bash, in order. They expect an empty database.

    export ADMIN_TOKEN=$(openssl rand -hex 16)    # This signs in the first director.
    kit/bin/with-database tmp/main > server.log 2>&1 &
    url=127.0.0.1:${PORT:-8080}
    curl -s --retry 60 --retry-delay 1 --retry-connrefused $url/healthz    # This waits until it's up.
    api() { curl -s --fail-with-body -w '\n' -H "Authorization: Bearer $ADMIN_TOKEN" -X "$1" "$url$2" "${@:3}"; }

That starts a development database too. To use your own, set DATABASE_URL and run tmp/main alone. The
server listens on 127.0.0.1:8080, unless you set HOST and PORT.

To upgrade, stop every older copy first. A build from before top-ups won't start again. If a total was
edited by hand, repair it before upgrading, since a migration that adds a rule checks the stored rows.

**Restoring a backup revives the tokens that were revoked since it was made.** So after a restore,
replace or revoke every account's token.

## Running a month
1. **Open the month.** Each agency sends its request, which has one line for each size that it wants.
   Volunteers enter donations as they arrive.
2. **Allocate it.** That divides the stock, and each agency's packs then wait for it to collect them.
3. **Record pickups and losses.** A loss is of packs that were damaged or went missing while they waited.
4. **Top it up** whenever more packs arrive or are given back. That shares them among the lines that
   are short.
5. **Top up before you read the shopping list.** The list only sets each size's available packs against
   the need for that size. It doesn't allow for substitutes, so it could otherwise tell you to buy a
   size that a top-up would have covered.
6. **Enter every loss and pickup, and then close the month.** Closing returns uncollected packs to the
   pool, and it's final, so neither can be entered afterward. A loss that was missed never counts as the
   agency's need, and the packs of a missed pickup would be promised to someone else.

Here is one month, with one agency:

    api POST /agencies --json '{"name": "Haven House", "neighborhood": "Corktown"}'
    api POST /stock/entries --json '{"size": "5", "packs": 12}'
    api POST /stock/entries --json '{"size": "6", "packs": 3}'
    api POST /months --json '{"month": "2027-01"}'
    api PUT /months/2027-01/agencies/1/request --json '{"lines": [{"size": "5", "packs": 20, "substitute": "larger"}]}'
    api POST /months/2027-01/allocate
    api GET /months/2027-01/agencies/1/allocation    # It gets 12 of size 5 and 3 of size 6, and lacks 5.
    api POST /months/2027-01/agencies/1/pickups --json '{"lines": [{"size": "5", "packs": 12}]}'
    api POST /months/2027-01/agencies/1/losses --json '{"lines": [{"size": "6", "packs": 1}]}'
    api POST /stock/entries --json '{"size": "6", "packs": 2}'
    api POST /months/2027-01/top-up                  # This adds those 2 packs.
    api GET /shopping-list                           # It says to buy 4 of size 5.
    api POST /months/2027-01/close

### Changing a request after the allocation
A director can change a request while its month is allocated. That moves no packs. The agency's awards
and unmet need follow at once, and the next top-up serves the new lines. A line's `substitute` can change
whatever it holds. Its packs still count toward it, and top-ups add only the sizes that it now allows.

A change gets 409 with the first of these codes that applies:
- `has_withdrawal` means that a line had withdrawn a need that the agency did carry over, and the change
  doesn't say what becomes of it. List that size with `withdraws_carried`. True keeps the need withdrawn,
  and false brings it back.
- `already_held` means that a line would hold more than it asks for, or that a line that holds packs is
  left out. Collected and returned packs still count as held.
- `has_losses` means that a line that has lost all of its packs is left out. List it for 0 packs.

To correct a mistyped request, lower it to what it holds, give back the rest, and top up. Lower it first,
or the top-up may award it the same packs again. In this next month, 100 is typed for 10:

    api POST /agencies --json '{"name": "Manna Pantry", "neighborhood": "Osborn"}'
    api POST /stock/entries --json '{"size": "4", "packs": 22}'
    api POST /months --json '{"month": "2027-02"}'
    api PUT /months/2027-02/agencies/1/request --json '{"lines": [{"size": "4", "packs": 100}]}'
    api PUT /months/2027-02/agencies/2/request --json '{"lines": [{"size": "4", "packs": 10}]}'
    api POST /months/2027-02/allocate                # Haven House gets 20, and Manna Pantry gets 2.
    api PUT /months/2027-02/agencies/1/request --json '{"lines": [{"size": "4", "packs": 20}]}'
    api POST /months/2027-02/agencies/1/release --json '{"lines": [{"size": "4", "packs": 10}]}'
    api POST /months/2027-02/top-up                  # This adds the 8 that Manna Pantry lacks.

When you've finished with the examples, `kill $!` stops the server.

## How packs are divided
Each size goes first to the agencies that asked for it. What's left is offered as a size up, and then
as a size down, to those that allow it and are still short. That order holds even where the other
would fill more requests.

A size that runs short is shared in proportion to weight. A line weighs the packs that it asks for,
plus the agency's unmet packs of all sizes from before, up to double. Everyone gets a first pack before
anyone gets a second. A tie goes to the agency that was shorted more, and then to the older partner.

A line holds all that it has been awarded, in any size, less what it has lost. So an award's `exact`,
`larger` and `smaller` may together pass its request, by at most its `lost`. A top-up goes on with the
same rules and weights from what each line holds, and passes over agencies that have been released.

An agency's unmet need in a size is the larger of what it carried over and what it asked for, less what
that line holds. If one reservation serves several lines, a loss falls first on packs that are held as a
size down, then as a size up, and last as their own size. It then stays where it fell.

## The API
Send JSON, with a bearer token. Sizes are `"newborn"` and `"1"` to `"7"`. A director may use every
route, and anyone may `GET /healthz`, which doesn't check the database.

A paged list has `items`, and if there are more, a `next` to pass as `?after=`. A page has up to 200
items. For fewer, pass a `?limit=` from 1 to 200.

Send an `Idempotency-Key` header with a pickup, a loss, a release or a stock entry, so that a retry by
the same account within a day can't count twice. Send one with a director's request, so that such a retry
can't undo a correction, and with a top-up, so that it still says whom to call. An agency's own key is
ignored.

A call that changes something gets 400 for a field that it doesn't know. One that takes no fields
accepts only no body or `{}`.

| Route | Who else | What it does |
|-|-|-|
| `GET /me`, `GET /months` | everyone signed in | Shows the caller, or each month's status |
| `POST /agencies`, `PUT /agencies/:id` | | Saves `name` and `neighborhood` |
| `GET /agencies` | volunteers | Lists them |
| `POST`, `GET /accounts` | | Takes `name`, a `role` of `director`, `volunteer` or `agency`, and for the last an `agency_id` |
| `POST`, `DELETE /accounts/:id/token` | | Issues the account's one token, or revokes it |
| `GET /stock` | volunteers | Shows the packs on hand, reserved and available |
| `POST`, `GET /stock/entries` | volunteers | Takes `size`, `packs` (negative for a write-off) and an optional `note` |
| `POST /months` | | Opens `month` for requests |
| `DELETE /months/:month` | | Removes an open month that has no request lines |
| `PUT /months/:month/agencies/:id/request` | that agency | Replaces its `lines` (below). Once the month is allocated only a director may, and once it's closed nobody may |
| `POST /months/:month/allocate` | | Divides the stock, and reserves it |
| `POST /months/:month/top-up` | | Shares what's available among the lines that are short. `added` lists each `agency_id`, `size` and `packs` |
| `POST /months/:month/reopen` | | Undoes the allocation, its top-ups and its releases, until the first pickup, even a void one |
| `POST /months/:month/agencies/:id/pickups` | volunteers | Takes `lines`, each with `size` and `packs` |
| `POST /months/:month/agencies/:id/pickups/:pickup/void` | volunteers | Puts its packs back on hand and waiting. It stays listed, with `voided` and `voided_by` |
| `POST /months/:month/agencies/:id/losses` | | Writes off waiting packs, which become unmet need. Takes `lines` as a pickup does, and an optional `note` |
| `POST /months/:month/agencies/:id/release` | | With `lines`, as a pickup takes, returns just those waiting packs to the pool. Without, returns them all and has top-ups pass it over, and its allocation shows `released` |
| `POST /months/:month/close` | | Returns uncollected packs to the pool |
| `GET /months/:month/agencies/:id/request`, `/allocation`, `/pickups` | that agency, volunteers | Shows one agency's month |
| `GET /months/:month/requests`, `/awards`, `/reservations` | volunteers | Lists every agency's. The last is the pick list |
| `GET /months/:month/unmet-need` | | Totals it by size and by neighborhood |
| `GET /shopping-list` | | Shows the latest unmet need, less the packs that are available |

A request's line has `size` and `packs`. It may have a `substitute` of `larger`, `smaller`, `either`
or `neither` (the default). `"withdraws_carried": true` drops the need carried over in that size.

## What's proved, and what's tested
**Proved** of `plan_month`, which works out a month from any requests, carried-over needs and stock:
- No request gets more than it asked for, or a size that it didn't allow.
- An agency's reservations are just what it was awarded, and in all no more than it asked for.
- No size is allocated beyond the packs that are available.
- Of two requests for the same size, packs and substitutes, the one whose agency carried over more
  unmet need never gets fewer packs, either in all or of that size.
- Every request is considered, and one goes short only if each size that it would take has run out.
- Nobody gets a size as a substitute while an agency that asked for that size lacks any of it.
- Nobody gets a size down while a size up that they would take is left.
- A carried-over need that's requested again counts once, one that's withdrawn is dropped, and any
  other stays as it was. This assumes one request for each agency and size, which Postgres ensures.

**Proved** of `plan_top_up`, which works out a top-up from what any lines hold, the needs and the stock:
- It only adds. No line ends up with more than it asks for, or gains a size that it doesn't now allow,
  even if it already holds some.
- It adds no more of a size than is available, and reserves for each agency just what it adds.
- Every line that it's given is considered, and stays short only if each size that it would take has
  run out.
- Nobody gains a size as a substitute while a line that asked for that size stays short.
- Nobody gains a size down while a size up that they would take is left.
- Of two lines for the same size, packs and substitutes, the one whose agency was shorted more ends up
  with no fewer packs in all, if it held no fewer before. So after a loss or a changed request, it may
  stay behind.
- Each pack lowers its agency's need by one, in the size that was asked for, and no other need changes.

Working out what a line holds, and leaving out released agencies, are only tested. So is the rule that
a late donation is shared as if it had come before the allocation. That holds in a month with no
substitutes, losses, write-offs, releases or changed requests.

**Proved** of `plan_revision`, which works out a change of request from an agency's new lines, its old
ones and what they hold, and the need that it carried over, given at most one line for each size:
- No pack leaves or joins a line.
- Each new line gets an award, weighed by the shortfall that the agency brought into the month.
- A carried-over need that's requested again counts once, one that's withdrawn is dropped, and in a
  size with no line the need is just what was carried over.
- Where a need was withdrawn, the agency lacks no more than it now asks for, unless the new line says
  outright that the need is back.

On every call, it checks that no line would hold more than it now asks for. It's proved to refuse a
change exactly when one would, a line that holds packs is left out, or a withdrawn need isn't listed
with its flag. Which code a refusal gets is only tested. So are the `has_losses` refusal, and that a
change leaves the stock, the reservations and other agencies alone.

**Proved** of `divide`, which shares out one size: no pack goes to one request while another that's
still short has fewer for its weight, and a shortfall adds weight, up to double. That `divide` is given
each agency's shortfall and what each line holds, and just how much weight that adds, are only tested.

**Proved** of `added_needs`, which turns a loss into unmet need, for any packs held and any loss
within them:
- The needs that it adds come to just the packs that were lost.
- A loss falls first on packs that are held as a size down, then as a size up, and last as their own size.
- No line loses more than it holds of that size.

**Proved** of the reports, for any unmet needs and stock:
- The total, the sizes and the neighborhoods each count every need once, with the others of its own
  size and neighborhood. A neighborhood's name, and the order of the lists, are only tested.
- The shopping list has one item for each size that's short: its unmet need, less its available packs.

The proofs stop at the database. They don't cover loading those functions' inputs, or saving and
sending their results, and they say nothing of a call that panics.

**Checked by Postgres at every commit,** whichever route or program wrote:
- An award, less its lost packs, is within its request. In each size an agency's reservation equals
  its awards, and so do its lost packs.
- Reserved packs are on hand, and the packs on hand equal the stock entries less the pickups that
  aren't void.
- A reservation's collected packs equal its pickups that aren't void, and each of its packs is exactly
  one of waiting, collected, returned or lost.
- Nothing is waiting in a month that's open or closed.
- A closed month's requests don't change.

**Checked by Postgres as a month is allocated or topped up, or a request is then changed,** against the
needs that the month before it saved: each award is weighed by its agency's unmet need, and each need
is carried over once, less what its line holds.

**Checked by Postgres as a loss is saved:** the agency's unmet need, over all sizes, has grown by just
the packs that it has lost that month.

The migrations that add the rules for every commit check the stored rows too. So if a total was
edited by hand, repair it before upgrading.

**Only tested:** the rest of loading and saving, ties, which of two substitutes gets a spare size,
that a valid pickup, void or loss is accepted, that a loss makes its stock entries, all that a release
does, where an upgrade puts the losses that were already recorded, when a month may move on or be
reopened or deleted, that changes take turns, and who may see or do what. The tests include:
- several months of drawn requests, changes to them, pickups, voids, losses, releases and top-ups,
  compared with a plain ledger (src/ledger.tests)
- drawn donations given in parts, compared with one allocation of them all
- simultaneous callers, a crash during a pickup, a release, a top-up or a change of request, and a
  search for a request that gets 500
- every route in every role, and a check that while a month is open, no reply to an agency depends
  on another's request
- unknown fields and broken bodies, sent to every route that changes something, and late retries of
  each but the one that issues a token
- a token that ends during a request, for each kind of caller
- a bad write for each of Postgres's rules above
- two months of the largest size, through the built server, one while others go on working, and a
  top-up and changed requests in one that Postgres hasn't analyzed yet
