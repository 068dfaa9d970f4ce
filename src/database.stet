// The migrations that make the tables, in the order that they run. To see which rules are in force
// once they all have, read database_rules.stet.
import server/db
import server/db_rules
import server/idempotency_sql
import ./database_rules
import ./dropped_rules

pub type Migrations {}

// At startup the server runs any of these that it hasn't run before. To change a table, add a step
// at the end, and never edit one that has run.
pub Migrations is db.Schema {
  steps = [
    db.app_id("056444a1496191bc"),
    idempotency_sql.create_table,
    db.step(
      "create_account",
      """
        create table account (
          id bigserial primary key,
          name text not null,
          role text not null,
          token_hash bytea unique);
        insert into account (name, role) values ('admin', 'director')
        """,
    ),
    db.step(
      "create_agency",
      """
        create table agency (
          id bigserial primary key,
          name text not null,
          name_key text not null unique,
          neighborhood text not null,
          neighborhood_key text not null)
        """,
    ),
    db.step(
      "add_account_agency",
      """
        alter table account
          add agency_id bigint references agency,
          add constraint agency_fits_role check ((role = 'agency') = (agency_id is not null))
        """,
    ),
    db.step(
      "create_stock",
      """
        create table stock (
          size text primary key,
          on_hand bigint not null default 0 check (on_hand >= 0));
        insert into stock (size) values
          ('newborn'), ('size_1'), ('size_2'), ('size_3'),
          ('size_4'), ('size_5'), ('size_6'), ('size_7');
        create table stock_entry (
          id bigserial primary key,
          size text not null references stock,
          packs bigint not null,
          note text not null,
          recorded_by bigint not null references account,
          recorded_at timestamptz not null default now())
        """,
    ),
    // A month is written as 2027-03, so months sort by date.
    db.step(
      "create_cycle",
      """
        create table cycle (
          month text primary key,
          status text not null check (status in ('open', 'allocated', 'closed')));
        create unique index one_month_allocated on cycle (status) where status = 'allocated'
        """,
    ),
    db.step(
      "create_request_line",
      """
        create table request_line (
          month text not null references cycle,
          agency_id bigint not null references agency,
          size text not null references stock,
          packs bigint not null check (packs >= 0),
          substitute text not null,
          primary key (month, agency_id, size))
        """,
    ),
    // The foreign key ties `requested` to the request, which then can't shrink below its award.
    db.step(
      "create_award",
      """
        alter table request_line add unique (month, agency_id, size, packs);
        create table award (
          month text not null,
          agency_id bigint not null,
          size text not null,
          requested bigint not null,
          exact bigint not null check (exact >= 0),
          larger bigint not null check (larger >= 0),
          smaller bigint not null check (smaller >= 0),
          primary key (month, agency_id, size),
          constraint award_has_request foreign key (month, agency_id, size, requested)
            references request_line (month, agency_id, size, packs),
          constraint award_within_request check (exact + larger + smaller <= requested))
        """,
    ),
    db.step(
      "create_reservation",
      """
        create table reservation (
          month text not null references cycle,
          agency_id bigint not null references agency,
          size text not null references stock,
          allocated bigint not null check (allocated > 0),
          collected bigint not null default 0 check (collected >= 0),
          returned bigint not null default 0 check (returned >= 0),
          waiting bigint not null generated always as (allocated - collected - returned) stored,
          primary key (month, agency_id, size),
          constraint packs_leave_once check (collected + returned <= allocated));
        create index reservation_waiting on reservation (size) where waiting > 0
        """,
    ),
    dropped_rules.reserved_packs_are_on_hand,
    db.step(
      "create_pickup",
      """
        create table pickup (
          id bigserial primary key,
          month text not null,
          agency_id bigint not null,
          size text not null,
          packs bigint not null check (packs > 0),
          recorded_by bigint not null references account,
          recorded_at timestamptz not null default now(),
          foreign key (month, agency_id, size) references reservation);
        create index pickup_by_agency on pickup (month, agency_id, id)
        """,
    ),
    db.step(
      "create_unmet_need",
      """
        alter table award add past_shortfall bigint not null default 0;
        create table unmet_need (
          month text not null references cycle,
          agency_id bigint not null references agency,
          size text not null references stock,
          packs bigint not null check (packs > 0),
          primary key (month, agency_id, size))
        """,
    ),
    db.step(
      "add_withdraws_carried",
      "alter table request_line add withdraws_carried boolean not null default false",
    ),
    database_rules.reservations_match_awards,
    // These indexes are for the rules that add up a size's stock entries and pickups.
    db.step(
      "index_stock_entry_by_size",
      "create index concurrently if not exists stock_entry_by_size on stock_entry (size, packs)",
    ),
    db.step(
      "index_pickup_by_size",
      "create index concurrently if not exists pickup_by_size on pickup (size, packs)",
    ),
    dropped_rules.stock_adds_up,
    dropped_rules.collected_matches_pickups,
    dropped_rules.packs_only_wait_while_allocated,
    database_rules.shortfall_is_unmet_need,
    dropped_rules.need_counts_once,
    // A stored token would outlast a change of ADMIN_TOKEN.
    db.step(
      "forbid_stored_admin_token",
      """
        update account set token_hash = null where id = 1;
        alter table account
          add constraint admin_has_no_stored_token check (id <> 1 or token_hash is null)
        """,
    ),
    // An older build would list a void pickup as if it counted.
    db.step("add_voided_by", "alter table pickup add voided_by bigint references account")
      .block_rollback(),
    // Until this, Postgres guesses that nearly every pickup is void, and sums them by the wrong
    // index.
    db.step("analyze_voided_by", "analyze pickup"),
    db.step(
      "index_counted_pickup_by_size",
      """
        create index concurrently if not exists counted_pickup_by_size on pickup (size, packs)
        where voided_by is null
        """,
    ),
    database_rules.on_hand_adds_up,
    database_rules.collected_adds_up,
    db_rules.drop("stock_adds_up"),
    db_rules.drop("collected_matches_pickups"),
    db.step("drop_pickup_by_size", "drop index concurrently if exists pickup_by_size"),
    // A generated column can only be changed by replacing it, along with the rules that read it.
    db_rules.drop("reserved_packs_are_on_hand"),
    db_rules.drop("packs_only_wait_while_allocated"),
    db.step(
      "add_lost",
      """
        alter table reservation
          drop waiting,
          drop constraint packs_leave_once,
          add lost bigint not null default 0 check (lost >= 0);
        alter table reservation
          add waiting bigint not null
            generated always as (allocated - collected - returned - lost) stored,
          add constraint packs_leave_once check (collected + returned + lost <= allocated);
        create index reservation_waiting on reservation (size) where waiting > 0
        """,
    ),
    database_rules.waiting_packs_are_on_hand,
    database_rules.packs_wait_only_in_allocated_month,
    database_rules.lost_pack_counts_once,
    // An award counts the lost packs of each of its three sizes, which can then be made up. An
    // older build would record a loss without them.
    db.step(
      "add_lost_to_award",
      """
        alter table award
          add lost_exact bigint not null default 0,
          add lost_larger bigint not null default 0,
          add lost_smaller bigint not null default 0,
          add constraint lost_within_award check (
            lost_exact between 0 and exact and lost_larger between 0 and larger
              and lost_smaller between 0 and smaller),
          drop constraint award_within_request,
          add constraint award_within_request check (
            exact + larger + smaller - lost_exact - lost_larger - lost_smaller <= requested)
        """,
    ).block_rollback(),
    // Until now no award has changed, so a reservation's losses fell as one loss of them all would.
    db.step(
      "place_recorded_losses",
      """
        with numbered as (
          select *, right(replace(size, 'newborn', '0'), 1)::int as number from award
          where (month, agency_id) in (select month, agency_id from reservation where lost > 0)),
        part as (
          select month, agency_id, size, steps_up, turn, packs, number + steps_up as handed_over
          from numbered, lateral (values (-1, 1, smaller), (1, 2, larger), (0, 3, exact))
            fit (steps_up, turn, packs)),
        fallen as (
          select month, agency_id, size, steps_up, least(packs, greatest(0,
            coalesce((
              select lost from reservation
              where month = part.month and agency_id = part.agency_id
                and right(replace(size, 'newborn', '0'), 1)::int = part.handed_over), 0)
              - (sum(packs) over (partition by month, agency_id, handed_over order by turn) - packs)
          )) as lost
          from part)
        update award
        set lost_exact = line.exact, lost_larger = line.larger, lost_smaller = line.smaller
        from (
          select month, agency_id, size,
            sum(lost) filter (where steps_up = 0) as exact,
            sum(lost) filter (where steps_up = 1) as larger,
            sum(lost) filter (where steps_up = -1) as smaller
          from fallen group by month, agency_id, size) line
        where (award.month, award.agency_id, award.size) = (line.month, line.agency_id, line.size)
        """,
    ),
    database_rules.lost_packs_match_awards,
    db.step(
      "create_released_agency",
      """
        create table released_agency (
          month text not null references cycle,
          agency_id bigint not null references agency,
          primary key (month, agency_id))
        """,
    ),
    database_rules.held_and_unmet_add_up,
    db_rules.drop("need_counts_once"),
    // So that one transaction can change a request and its awards.
    db.step(
      "defer_award_has_request",
      "alter table award alter constraint award_has_request deferrable initially deferred",
    ),
    database_rules.closed_month_gains_no_line,
    database_rules.closed_month_changes_no_line,
    database_rules.closed_month_loses_no_line,
  ]
}
