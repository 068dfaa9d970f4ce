// The tables, and the rules that the database keeps for them.
import server/db
import server/db_rules
import server/idempotency_sql

pub type Migrations {}

// At startup the server runs any of these that it hasn't run before. To change a table, add a step
// at the end, and never edit one that has run.
pub Migrations is db.Schema {
  steps = [
    db.app_id("056444a1496191bc"),
    idempotency_sql.create_table,
    db.step(
      "create_account",
      """
        create table account (
          id bigserial primary key,
          name text not null,
          role text not null,
          token_hash bytea unique);
        insert into account (name, role) values ('admin', 'director')
        """,
    ),
    db.step(
      "create_agency",
      """
        create table agency (
          id bigserial primary key,
          name text not null,
          name_key text not null unique,
          neighborhood text not null,
          neighborhood_key text not null)
        """,
    ),
    db.step(
      "add_account_agency",
      """
        alter table account
          add agency_id bigint references agency,
          add constraint agency_fits_role check ((role = 'agency') = (agency_id is not null))
        """,
    ),
    db.step(
      "create_stock",
      """
        create table stock (
          size text primary key,
          on_hand bigint not null default 0 check (on_hand >= 0));
        insert into stock (size) values
          ('newborn'), ('size_1'), ('size_2'), ('size_3'),
          ('size_4'), ('size_5'), ('size_6'), ('size_7');
        create table stock_entry (
          id bigserial primary key,
          size text not null references stock,
          packs bigint not null,
          note text not null,
          recorded_by bigint not null references account,
          recorded_at timestamptz not null default now())
        """,
    ),
    // A month is written as 2027-03, so months sort by date.
    db.step(
      "create_cycle",
      """
        create table cycle (
          month text primary key,
          status text not null check (status in ('open', 'allocated', 'closed')));
        create unique index one_month_allocated on cycle (status) where status = 'allocated'
        """,
    ),
    db.step(
      "create_request_line",
      """
        create table request_line (
          month text not null references cycle,
          agency_id bigint not null references agency,
          size text not null references stock,
          packs bigint not null check (packs >= 0),
          substitute text not null,
          primary key (month, agency_id, size))
        """,
    ),
    // The foreign key ties `requested` to the request, which then can't shrink below its award.
    db.step(
      "create_award",
      """
        alter table request_line add unique (month, agency_id, size, packs);
        create table award (
          month text not null,
          agency_id bigint not null,
          size text not null,
          requested bigint not null,
          exact bigint not null check (exact >= 0),
          larger bigint not null check (larger >= 0),
          smaller bigint not null check (smaller >= 0),
          primary key (month, agency_id, size),
          constraint award_has_request foreign key (month, agency_id, size, requested)
            references request_line (month, agency_id, size, packs),
          constraint award_within_request check (exact + larger + smaller <= requested))
        """,
    ),
    db.step(
      "create_reservation",
      """
        create table reservation (
          month text not null references cycle,
          agency_id bigint not null references agency,
          size text not null references stock,
          allocated bigint not null check (allocated > 0),
          collected bigint not null default 0 check (collected >= 0),
          returned bigint not null default 0 check (returned >= 0),
          waiting bigint not null generated always as (allocated - collected - returned) stored,
          primary key (month, agency_id, size),
          constraint packs_leave_once check (collected + returned <= allocated));
        create index reservation_waiting on reservation (size) where waiting > 0
        """,
    ),
    db_rules.always(
      "reserved_packs_are_on_hand",
      "stock",
      """
        on_hand >= (
          select coalesce(sum(waiting), 0) from reservation where size = stock.size and waiting > 0)
        """,
    ),
    db.step(
      "create_pickup",
      """
        create table pickup (
          id bigserial primary key,
          month text not null,
          agency_id bigint not null,
          size text not null,
          packs bigint not null check (packs > 0),
          recorded_by bigint not null references account,
          recorded_at timestamptz not null default now(),
          foreign key (month, agency_id, size) references reservation);
        create index pickup_by_agency on pickup (month, agency_id, id)
        """,
    ),
    db.step(
      "create_unmet_need",
      """
        alter table award add past_shortfall bigint not null default 0;
        create table unmet_need (
          month text not null references cycle,
          agency_id bigint not null references agency,
          size text not null references stock,
          packs bigint not null check (packs > 0),
          primary key (month, agency_id, size))
        """,
    ),
    db.step(
      "add_withdraws_carried",
      "alter table request_line add withdraws_carried boolean not null default false",
    ),
    // An agency collects against its reservations, so in each size they have to be what it was
    // awarded. Sizes are numbered here from 0 for newborn. This is a rule about the month, since
    // one about each row would double the time that the largest allocation takes.
    db_rules.always(
      "reservations_match_awards",
      "cycle",
      """
        not exists (
          select 1 from (
            select agency_id, size, 0 as steps_up, -allocated as packs
            from reservation where month = cycle.month
            union all
            select agency_id, size, unnest(array[0, 1, -1]), unnest(array[exact, larger, smaller])
            from award where month = cycle.month) part
          where part.packs <> 0
          group by part.agency_id, right(replace(part.size, 'newborn', '0'), 1)::int + part.steps_up
          having sum(part.packs) <> 0)
        """,
    ),
    // These account for every pack that has come in. The indexes are for the sums in the first
    // rule.
    db.step(
      "index_stock_entry_by_size",
      "create index concurrently if not exists stock_entry_by_size on stock_entry (size, packs)",
    ),
    db.step(
      "index_pickup_by_size",
      "create index concurrently if not exists pickup_by_size on pickup (size, packs)",
    ),
    db_rules.always(
      "stock_adds_up",
      "stock",
      """
        on_hand = (select coalesce(sum(packs), 0) from stock_entry where size = stock.size)
          - (select coalesce(sum(packs), 0) from pickup where size = stock.size)
        """,
    ),
    db_rules.always(
      "collected_matches_pickups",
      "reservation",
      """
        collected = (
          select coalesce(sum(packs), 0) from pickup
          where month = reservation.month and agency_id = reservation.agency_id
            and size = reservation.size)
        """,
    ),
    db_rules.always(
      "packs_only_wait_while_allocated",
      "cycle",
      """
        status = 'allocated'
          or not exists (select 1 from reservation where month = cycle.month and waiting > 0)
        """,
    ),
    // The proofs start from the needs that `plan_month` is given, and end with those it returns. As
    // a month is allocated, these two check that the right ones were loaded and saved.
    db_rules.on_update(
      "shortfall_is_unmet_need",
      "cycle",
      """
        new.status <> 'allocated' or not exists (
          select 1 from (
            select agency_id, past_shortfall, 0 as carried from award where month = new.month
            union all
            select agency_id, null, packs from unmet_need
            where month = (select max(month) from cycle where month < new.month)) part
          group by part.agency_id
          having sum(part.carried) <> any(array_agg(part.past_shortfall)))
        """,
    ),
    db_rules.on_update(
      "need_counts_once",
      "cycle",
      """
        new.status <> 'allocated' or not exists (
          select 1 from (
            select agency_id, size, withdraws_carried, packs as asked, 0 as carried, 0 as counted
            from request_line where month = new.month
            union all
            select agency_id, size, false, 0, packs, 0 from unmet_need
            where month = (select max(month) from cycle where month < new.month)
            union all
            select agency_id, size, false, 0, 0, exact + larger + smaller from award
            where month = new.month
            union all
            select agency_id, size, false, 0, 0, packs from unmet_need where month = new.month) part
          group by part.agency_id, part.size
          having sum(part.counted) <> greatest(
            sum(part.asked),
            case when bool_or(part.withdraws_carried) then 0 else sum(part.carried) end))
        """,
    ),
    // A stored token would outlast a change of ADMIN_TOKEN.
    db.step(
      "forbid_stored_admin_token",
      """
        update account set token_hash = null where id = 1;
        alter table account
          add constraint admin_has_no_stored_token check (id <> 1 or token_hash is null)
        """,
    ),
    // An older build would list a void pickup as if it counted.
    db.step("add_voided_by", "alter table pickup add voided_by bigint references account")
      .block_rollback(),
    // Until this, Postgres guesses that nearly every pickup is void, and sums them by the wrong
    // index.
    db.step("analyze_voided_by", "analyze pickup"),
    db.step(
      "index_counted_pickup_by_size",
      """
        create index concurrently if not exists counted_pickup_by_size on pickup (size, packs)
        where voided_by is null
        """,
    ),
    db_rules.always(
      "on_hand_adds_up",
      "stock",
      """
        on_hand = (select coalesce(sum(packs), 0) from stock_entry where size = stock.size)
          - (select coalesce(sum(packs), 0) from pickup where size = stock.size and voided_by is null)
        """,
    ),
    db_rules.always(
      "collected_adds_up",
      "reservation",
      """
        collected = (
          select coalesce(sum(packs), 0) from pickup
          where month = reservation.month and agency_id = reservation.agency_id
            and size = reservation.size and voided_by is null)
        """,
    ),
    db_rules.drop("stock_adds_up"),
    db_rules.drop("collected_matches_pickups"),
    db.step("drop_pickup_by_size", "drop index concurrently if exists pickup_by_size"),
    // A generated column can only be changed by replacing it, along with the rules that read it.
    db_rules.drop("reserved_packs_are_on_hand"),
    db_rules.drop("packs_only_wait_while_allocated"),
    db.step(
      "add_lost",
      """
        alter table reservation
          drop waiting,
          drop constraint packs_leave_once,
          add lost bigint not null default 0 check (lost >= 0);
        alter table reservation
          add waiting bigint not null
            generated always as (allocated - collected - returned - lost) stored,
          add constraint packs_leave_once check (collected + returned + lost <= allocated);
        create index reservation_waiting on reservation (size) where waiting > 0
        """,
    ),
    db_rules.always(
      "waiting_packs_are_on_hand",
      "stock",
      """
        on_hand >= (
          select coalesce(sum(waiting), 0) from reservation where size = stock.size and waiting > 0)
        """,
    ),
    db_rules.always(
      "packs_wait_only_in_allocated_month",
      "cycle",
      """
        status = 'allocated'
          or not exists (select 1 from reservation where month = cycle.month and waiting > 0)
        """,
    ),
    // `need_counts_once` has an agency's awards and unmet need add up to just what it needed. After
    // a loss, they have to be over that by just its lost packs.
    db_rules.on_update(
      "lost_pack_counts_once",
      "reservation",
      """
        new.lost = old.lost
          or (select sum(lost) from reservation where month = new.month and agency_id = new.agency_id)
          = (select sum(per_size.extra) from (
            select sum(part.counted) - greatest(
              sum(part.asked),
              case when bool_or(part.withdraws_carried) then 0 else sum(part.carried) end) as extra
            from (
              select size, withdraws_carried, packs as asked, 0 as carried, 0 as counted
              from request_line where month = new.month and agency_id = new.agency_id
              union all
              select size, false, 0, packs, 0 from unmet_need
              where month = (select max(month) from cycle where month < new.month)
                and agency_id = new.agency_id
              union all
              select size, false, 0, 0, exact + larger + smaller from award
              where month = new.month and agency_id = new.agency_id
              union all
              select size, false, 0, 0, packs from unmet_need
              where month = new.month and agency_id = new.agency_id) part
            group by part.size) per_size)
        """,
    ),
    // An award counts the lost packs of each of its three sizes, which can then be made up. An
    // older build would record a loss without them.
    db.step(
      "add_lost_to_award",
      """
        alter table award
          add lost_exact bigint not null default 0,
          add lost_larger bigint not null default 0,
          add lost_smaller bigint not null default 0,
          add constraint lost_within_award check (
            lost_exact between 0 and exact and lost_larger between 0 and larger
              and lost_smaller between 0 and smaller),
          drop constraint award_within_request,
          add constraint award_within_request check (
            exact + larger + smaller - lost_exact - lost_larger - lost_smaller <= requested)
        """,
    ).block_rollback(),
    // Until now no award has changed, so a reservation's losses fell as one loss of them all would.
    db.step(
      "place_recorded_losses",
      """
        with numbered as (
          select *, right(replace(size, 'newborn', '0'), 1)::int as number from award
          where (month, agency_id) in (select month, agency_id from reservation where lost > 0)),
        part as (
          select month, agency_id, size, steps_up, turn, packs, number + steps_up as handed_over
          from numbered, lateral (values (-1, 1, smaller), (1, 2, larger), (0, 3, exact))
            fit (steps_up, turn, packs)),
        fallen as (
          select month, agency_id, size, steps_up, least(packs, greatest(0,
            coalesce((
              select lost from reservation
              where month = part.month and agency_id = part.agency_id
                and right(replace(size, 'newborn', '0'), 1)::int = part.handed_over), 0)
              - (sum(packs) over (partition by month, agency_id, handed_over order by turn) - packs)
          )) as lost
          from part)
        update award
        set lost_exact = line.exact, lost_larger = line.larger, lost_smaller = line.smaller
        from (
          select month, agency_id, size,
            sum(lost) filter (where steps_up = 0) as exact,
            sum(lost) filter (where steps_up = 1) as larger,
            sum(lost) filter (where steps_up = -1) as smaller
          from fallen group by month, agency_id, size) line
        where (award.month, award.agency_id, award.size) = (line.month, line.agency_id, line.size)
        """,
    ),
    // As `reservations_match_awards` does for the packs that were awarded.
    db_rules.always(
      "lost_packs_match_awards",
      "cycle",
      """
        not exists (
          select 1 from (
            select agency_id, size, 0 as steps_up, -lost as packs
            from reservation where month = cycle.month and lost > 0
            union all
            select agency_id, size, unnest(array[0, 1, -1]),
              unnest(array[lost_exact, lost_larger, lost_smaller])
            from award where month = cycle.month and lost_exact + lost_larger + lost_smaller > 0) part
          where part.packs <> 0
          group by part.agency_id, right(replace(part.size, 'newborn', '0'), 1)::int + part.steps_up
          having sum(part.packs) <> 0)
        """,
    ),
    db.step(
      "create_released_agency",
      """
        create table released_agency (
          month text not null references cycle,
          agency_id bigint not null references agency,
          primary key (month, agency_id))
        """,
    ),
    // `need_counts_once`, leaving out lost packs, so that it can check a top-up too.
    db_rules.on_update(
      "held_and_unmet_add_up",
      "cycle",
      """
        new.status <> 'allocated' or not exists (
          select 1 from (
            select agency_id, size, withdraws_carried, packs as asked, 0 as carried, 0 as counted
            from request_line where month = new.month
            union all
            select agency_id, size, false, 0, packs, 0 from unmet_need
            where month = (select max(month) from cycle where month < new.month)
            union all
            select agency_id, size, false, 0, 0,
              exact + larger + smaller - lost_exact - lost_larger - lost_smaller
            from award where month = new.month
            union all
            select agency_id, size, false, 0, 0, packs from unmet_need where month = new.month) part
          group by part.agency_id, part.size
          having sum(part.counted) <> greatest(
            sum(part.asked),
            case when bool_or(part.withdraws_carried) then 0 else sum(part.carried) end))
        """,
    ),
    db_rules.drop("need_counts_once"),
    // So that one transaction can change a request and its awards.
    db.step(
      "defer_award_has_request",
      "alter table award alter constraint award_has_request deferrable initially deferred",
    ),
    // A closed month's requests are final.
    db_rules.on_insert(
      "closed_month_gains_no_line",
      "request_line",
      "not exists (select 1 from cycle where month = new.month and status = 'closed')",
    ),
    db_rules.on_update(
      "closed_month_changes_no_line",
      "request_line",
      "not exists (select 1 from cycle where month in (old.month, new.month) and status = 'closed')",
    ),
    db_rules.on_delete(
      "closed_month_loses_no_line",
      "request_line",
      "not exists (select 1 from cycle where month = old.month and status = 'closed')",
    ),
  ]
}
