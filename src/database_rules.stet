// The rules that Postgres keeps today, whichever route or program writes. Each one below is a
// migration that database.stet lists, so never edit it. To change one, add another under a new
// name, drop the old one in a new step, and move that to dropped_rules.stet.
//
// The tables' own constraints are in force too. Besides their keys, and counts that can't be
// negative, those are:
// - agency_fits_role: an account has an agency just if its role is agency.
// - admin_has_no_stored_token: the first account's only token is ADMIN_TOKEN.
// - one_month_allocated: only one month at a time has the status allocated.
// - award_has_request: an award's `requested` is what its line asks for, as of each commit.
// - award_within_request: an award, less its lost packs, is no more than that.
// - lost_within_award: an award has lost no more of a size than it was given.
// - packs_leave_once: each reserved pack is exactly one of waiting, collected, returned or lost.
import server/db_rules

// ## Packs on hand

// The packs on hand are the stock entries, less the pickups that aren't void.
pub const on_hand_adds_up = db_rules.always(
  "on_hand_adds_up",
  "stock",
  """
    on_hand = (select coalesce(sum(packs), 0) from stock_entry where size = stock.size)
      - (select coalesce(sum(packs), 0) from pickup where size = stock.size and voided_by is null)
    """,
)

// No more packs are waiting for agencies than are on hand.
pub const waiting_packs_are_on_hand = db_rules.always(
  "waiting_packs_are_on_hand",
  "stock",
  """
    on_hand >= (
      select coalesce(sum(waiting), 0) from reservation where size = stock.size and waiting > 0)
    """,
)

// ## Reservations

// In each size, an agency's reservation is just what it was awarded. Sizes are numbered here from 0
// for newborn. This is a rule about the month, since one about each row would double the time that
// the largest allocation takes.
pub const reservations_match_awards = db_rules.always(
  "reservations_match_awards",
  "cycle",
  """
    not exists (
      select 1 from (
        select agency_id, size, 0 as steps_up, -allocated as packs
        from reservation where month = cycle.month
        union all
        select agency_id, size, unnest(array[0, 1, -1]), unnest(array[exact, larger, smaller])
        from award where month = cycle.month) part
      where part.packs <> 0
      group by part.agency_id, right(replace(part.size, 'newborn', '0'), 1)::int + part.steps_up
      having sum(part.packs) <> 0)
    """,
)

// In each size, the packs that a reservation has lost are just those that the agency's awards have.
pub const lost_packs_match_awards = db_rules.always(
  "lost_packs_match_awards",
  "cycle",
  """
    not exists (
      select 1 from (
        select agency_id, size, 0 as steps_up, -lost as packs
        from reservation where month = cycle.month and lost > 0
        union all
        select agency_id, size, unnest(array[0, 1, -1]),
          unnest(array[lost_exact, lost_larger, lost_smaller])
        from award where month = cycle.month and lost_exact + lost_larger + lost_smaller > 0) part
      where part.packs <> 0
      group by part.agency_id, right(replace(part.size, 'newborn', '0'), 1)::int + part.steps_up
      having sum(part.packs) <> 0)
    """,
)

// A reservation's collected packs are its pickups that aren't void.
pub const collected_adds_up = db_rules.always(
  "collected_adds_up",
  "reservation",
  """
    collected = (
      select coalesce(sum(packs), 0) from pickup
      where month = reservation.month and agency_id = reservation.agency_id
        and size = reservation.size and voided_by is null)
    """,
)

// Nothing is waiting in a month that's open or closed.
pub const packs_wait_only_in_allocated_month = db_rules.always(
  "packs_wait_only_in_allocated_month",
  "cycle",
  """
    status = 'allocated'
      or not exists (select 1 from reservation where month = cycle.month and waiting > 0)
    """,
)

// ## Unmet need
//
// The proofs start from the needs that a plan is given, and end with those that it returns. These
// check that the right ones were loaded and saved. The first two run only if the month's row is
// updated, by its allocation or by `months.check_needs`.

// Each award is weighed by all that its agency lacked in the month before.
pub const shortfall_is_unmet_need = db_rules.on_update(
  "shortfall_is_unmet_need",
  "cycle",
  """
    new.status <> 'allocated' or not exists (
      select 1 from (
        select agency_id, past_shortfall, 0 as carried from award where month = new.month
        union all
        select agency_id, null, packs from unmet_need
        where month = (select max(month) from cycle where month < new.month)) part
      group by part.agency_id
      having sum(part.carried) <> any(array_agg(part.past_shortfall)))
    """,
)

// A carried-over need counts once. In each size, what a line holds and what's unmet add up to the
// larger of the request and the carried need, or to the request if that need is withdrawn.
pub const held_and_unmet_add_up = db_rules.on_update(
  "held_and_unmet_add_up",
  "cycle",
  """
    new.status <> 'allocated' or not exists (
      select 1 from (
        select agency_id, size, withdraws_carried, packs as asked, 0 as carried, 0 as counted
        from request_line where month = new.month
        union all
        select agency_id, size, false, 0, packs, 0 from unmet_need
        where month = (select max(month) from cycle where month < new.month)
        union all
        select agency_id, size, false, 0, 0,
          exact + larger + smaller - lost_exact - lost_larger - lost_smaller
        from award where month = new.month
        union all
        select agency_id, size, false, 0, 0, packs from unmet_need where month = new.month) part
      group by part.agency_id, part.size
      having sum(part.counted) <> greatest(
        sum(part.asked),
        case when bool_or(part.withdraws_carried) then 0 else sum(part.carried) end))
    """,
)

// A lost pack counts once as unmet need. As a loss is saved, the agency's awards and unmet need
// have to pass what it needed, over all sizes, by just the packs that it has lost that month.
pub const lost_pack_counts_once = db_rules.on_update(
  "lost_pack_counts_once",
  "reservation",
  """
    new.lost = old.lost
      or (select sum(lost) from reservation where month = new.month and agency_id = new.agency_id)
      = (select sum(per_size.extra) from (
        select sum(part.counted) - greatest(
          sum(part.asked),
          case when bool_or(part.withdraws_carried) then 0 else sum(part.carried) end) as extra
        from (
          select size, withdraws_carried, packs as asked, 0 as carried, 0 as counted
          from request_line where month = new.month and agency_id = new.agency_id
          union all
          select size, false, 0, packs, 0 from unmet_need
          where month = (select max(month) from cycle where month < new.month)
            and agency_id = new.agency_id
          union all
          select size, false, 0, 0, exact + larger + smaller from award
          where month = new.month and agency_id = new.agency_id
          union all
          select size, false, 0, 0, packs from unmet_need
          where month = new.month and agency_id = new.agency_id) part
        group by part.size) per_size)
    """,
)

// ## A closed month's requests are final

pub const closed_month_gains_no_line = db_rules.on_insert(
  "closed_month_gains_no_line",
  "request_line",
  "not exists (select 1 from cycle where month = new.month and status = 'closed')",
)

pub const closed_month_changes_no_line = db_rules.on_update(
  "closed_month_changes_no_line",
  "request_line",
  "not exists (select 1 from cycle where month in (old.month, new.month) and status = 'closed')",
)

pub const closed_month_loses_no_line = db_rules.on_delete(
  "closed_month_loses_no_line",
  "request_line",
  "not exists (select 1 from cycle where month = old.month and status = 'closed')",
)
