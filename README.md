# Diaper Requests and Shortfalls

A diaper bank's HTTP service, on Postgres. Agencies request packs by size each month. The service
divides what's on hand among them, volunteers record pickups, and the need that's left becomes the
next donation drive's shopping list. NOTES.md has the decisions that SPEC.md left open.

## Running it
`stet build` writes the server to tmp/main. It needs Postgres 14 or later, and makes its own tables.

    export ADMIN_TOKEN=$(openssl rand -hex 16)    # signs in the first director
    kit/bin/with-database tmp/main &

That starts a development database too. To use your own, set DATABASE_URL and run tmp/main alone.
It listens on 127.0.0.1:8080, unless you set HOST and PORT. Here's one month:

    api() { m=$1 p=$2; shift 2; curl -s -w '\n' -X $m 127.0.0.1:8080$p -H "Authorization: Bearer $ADMIN_TOKEN" "$@"; }
    api POST /agencies --json '{"name": "Haven House", "neighborhood": "Corktown"}'
    api POST /stock/entries --json '{"size": "5", "packs": 12}'
    api POST /stock/entries --json '{"size": "6", "packs": 3}'
    api POST /months --json '{"month": "2027-01"}'
    api PUT /months/2027-01/agencies/1/request --json '{"lines": [{"size": "5", "packs": 20, "substitute": "larger"}]}'
    api POST /months/2027-01/allocate
    api GET /months/2027-01/agencies/1/allocation    # 12 exact, 3 larger, and 5 unmet
    api POST /months/2027-01/agencies/1/pickups --json '{"lines": [{"size": "5", "packs": 10}]}'
    api POST /months/2027-01/close
    api GET /shopping-list                           # 5 unmet, 2 back on the shelf, so buy 3

## How packs are divided
Each size goes first to the agencies that asked for it. What's left is offered as a size up, and then
as a size down, to those that allow it and are still short.

A size that runs short is shared in proportion to weight. A request weighs the packs that it asks
for, plus the agency's unmet packs from before, up to double. Everyone gets a first pack before
anyone gets a second. A tie goes to the agency that was shorted more, and then to the older partner.

An agency's unmet need in a size is then the larger of what it carried over and what it asked for,
less what it was awarded.

## The API
Send JSON, with a bearer token. Sizes are `"newborn"` and `"1"` to `"7"`. A paged list has `items`,
and a `next` to pass as `?after=`. Send an `Idempotency-Key` header with a pickup or a stock entry,
so that a retry can't count twice. A director may use every route, and anyone may `GET /healthz`.

| Route | Who else | What it does |
|-|-|-|
| `GET /me`, `GET /months` | everyone signed in | Shows the caller, or each month's status |
| `POST /agencies`, `PUT /agencies/:id` | | Saves `name` and `neighborhood` |
| `GET /agencies` | volunteers | Lists them |
| `POST`, `GET /accounts` | | Takes `name`, a `role` of `director`, `volunteer` or `agency`, and for the last an `agency_id` |
| `POST`, `DELETE /accounts/:id/token` | | Issues the account's one token, or revokes it |
| `GET /stock` | volunteers | Shows the packs on hand, reserved and available |
| `POST`, `GET /stock/entries` | volunteers | Takes `size`, `packs` (negative for a write-off) and an optional `note` |
| `POST /months` | | Opens `month` for requests |
| `PUT /months/:month/agencies/:id/request` | that agency | Replaces its `lines` (below) |
| `POST /months/:month/allocate` | | Divides the stock, and reserves it |
| `POST /months/:month/reopen` | | Undoes that, until the first pickup |
| `POST /months/:month/agencies/:id/pickups` | volunteers | Takes `lines`, each with `size` and `packs` |
| `POST /months/:month/close` | | Returns uncollected packs to the pool |
| `GET /months/:month/agencies/:id/request`, `/allocation`, `/pickups` | that agency, volunteers | Shows one agency's month |
| `GET /months/:month/requests`, `/awards`, `/reservations` | volunteers | Lists every agency's. The last is the pick list |
| `GET /months/:month/unmet-need` | | Totals it by size and by neighborhood |
| `GET /shopping-list` | | Shows the latest unmet need, less the packs that are available |

A request's line has `size` and `packs`. It may have a `substitute` of `larger`, `smaller`, `either`
or `neither` (the default). `"withdraws_carried": true` drops the need carried over in that size.

## What's proved, and what's tested
**Proved,** of the functions that work out an allocation, for any requests and stock:
- No request gets more than it asked for, or a size that it didn't allow.
- No size is allocated beyond the packs that are available.
- Of two requests for the same size, packs and substitutes, the one whose agency was shorted more
  never gets fewer packs in all.
- Every request is considered, and one goes short only if each size that it would take has run out.
- A carried-over need that's requested again counts once, and one that isn't stays as it was. This
  takes one request for each agency and size, which the table's key ensures.

**Checked by Postgres on every write:** an award is within its request, reserved packs are on hand,
and no more packs are collected and returned than were reserved.

**Only tested:** loading those functions' inputs and saving their results, adding up an agency's
shortfall, the proportions and the order of substitutes, withdrawing a need, pickups, closing and
reopening, the reports, and who may do what. The tests include simultaneous callers, a crash during
a pickup, and two months of the largest size through the built server.
