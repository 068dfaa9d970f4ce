// Rules that are no longer in force. They were migrations, so database.stet still has to list each,
// unchanged, before the step that drops it. What replaced them is in database_rules.stet.
import server/db_rules

// Replaced by `on_hand_adds_up`, which leaves out void pickups.
pub const stock_adds_up = db_rules.always(
  "stock_adds_up",
  "stock",
  """
    on_hand = (select coalesce(sum(packs), 0) from stock_entry where size = stock.size)
      - (select coalesce(sum(packs), 0) from pickup where size = stock.size)
    """,
)

// Replaced by `collected_adds_up`, which leaves out void pickups.
pub const collected_matches_pickups = db_rules.always(
  "collected_matches_pickups",
  "reservation",
  """
    collected = (
      select coalesce(sum(packs), 0) from pickup
      where month = reservation.month and agency_id = reservation.agency_id
        and size = reservation.size)
    """,
)

// Dropped along with the column that it read, and added again as `waiting_packs_are_on_hand`.
pub const reserved_packs_are_on_hand = db_rules.always(
  "reserved_packs_are_on_hand",
  "stock",
  """
    on_hand >= (
      select coalesce(sum(waiting), 0) from reservation where size = stock.size and waiting > 0)
    """,
)

// Dropped along with the column that it read, and added again as
// `packs_wait_only_in_allocated_month`.
pub const packs_only_wait_while_allocated = db_rules.always(
  "packs_only_wait_while_allocated",
  "cycle",
  """
    status = 'allocated'
      or not exists (select 1 from reservation where month = cycle.month and waiting > 0)
    """,
)

// Replaced by `held_and_unmet_add_up`, which leaves out lost packs.
pub const need_counts_once = db_rules.on_update(
  "need_counts_once",
  "cycle",
  """
    new.status <> 'allocated' or not exists (
      select 1 from (
        select agency_id, size, withdraws_carried, packs as asked, 0 as carried, 0 as counted
        from request_line where month = new.month
        union all
        select agency_id, size, false, 0, packs, 0 from unmet_need
        where month = (select max(month) from cycle where month < new.month)
        union all
        select agency_id, size, false, 0, 0, exact + larger + smaller from award
        where month = new.month
        union all
        select agency_id, size, false, 0, 0, packs from unmet_need where month = new.month) part
      group by part.agency_id, part.size
      having sum(part.counted) <> greatest(
        sum(part.asked),
        case when bool_or(part.withdraws_carried) then 0 else sum(part.carried) end))
    """,
)
