// Each test starts the server on a database that an older build left.
import keys
import sql
import server/db { Schema }
import server/scenarios
import ./database
import ./helpers {
  Partner, director, is_refused, january, line, server_keys, void, with_server, with_token,
}

with scenarios
with Keys, keys.KeyChecks = server_keys()

// The migrations that come before the first whose SQL has these words.
fn steps_before(words: Str) -> List<db.Step> {
  steps = database.Migrations.steps
  first_new = steps.find_where(step => step.statement().opening().contains(words))
    else panic("no migration has those words")
  copy steps[..first_new]
}

test "an upgrade ends a token that was stored for the admin, and no other" {
  tokens: Sql = """
    update account set token_hash = sha256('spare');
    insert into account (name, role, token_hash) values ('deputy', 'director', sha256('own'))
    """
  with_server(steps_before("admin_has_no_stored_token"), inserts: [tokens], () => {
    expect with_token("deputy", "spare").get("/me").status() == 401
    expect with_token("deputy", "own").get("/me").text_at("name") == "deputy"
    expect director().get("/me").text_at("name") == "admin"
    expect is_refused(
      "update account set token_hash = sha256('spare') where id = 1",
      "admin_has_no_stored_token",
    )
  })
}

// It's one block, since the rules only hold once all of it is in.
const month_from_before_losses: Sql = """
  do $$ begin
  insert into agency (name, name_key, neighborhood, neighborhood_key) values ('a', 'a', 'b', 'b');
  insert into stock_entry (size, packs, note, recorded_by) values ('size_5', 10, '', 1);
  update stock set on_hand = 7 where size = 'size_5';
  insert into cycle values ('2027-01', 'allocated');
  insert into request_line values ('2027-01', 1, 'size_5', 12, 'neither');
  insert into award values ('2027-01', 1, 'size_5', 12, 10, 0, 0);
  insert into unmet_need values ('2027-01', 1, 'size_5', 2);
  insert into reservation values ('2027-01', 1, 'size_5', 10, 3);
  insert into pickup (month, agency_id, size, packs, recorded_by)
  values ('2027-01', 1, 'size_5', 3, 1);
  end $$
  """

test "a month that's under way at the upgrade can be put right" {
  with_server(steps_before("add voided_by"), inserts: [month_from_before_losses], () => {
    haven = Partner { id: 1, client: director() }
    expect haven.allocation(january).json_at("reservations.0")
      == `{"agency_id":1,"size":"5","allocated":10,"collected":3,"returned":0,"lost":0,"waiting":7}`
    expect void(director(), haven, january, 1).int_at("reservations.0.waiting") == 10
    expect haven.lose(january, [line("5", 10)]).int_at("reservations.0.waiting") == 0
    expect haven.unmet(january) == `[{"size":"5","packs":12}]`
  })
}

// In a closed month and in one that's under way, two agencies hold the same awards, which draw on
// the three smallest sizes. The first has lost some of each.
const months_from_before_top_ups: Sql = """
  do $$ declare m text; begin
  insert into agency (name, name_key, neighborhood, neighborhood_key)
  values ('a', 'a', 'c', 'c'), ('b', 'b', 'c', 'c');
  insert into cycle values ('2026-12', 'closed'), ('2027-01', 'allocated');
  foreach m in array array['2026-12', '2027-01'] loop
    for id in 1..2 loop
      insert into request_line values
        (m, id, 'newborn', 6, 'larger'), (m, id, 'size_1', 8, 'either'), (m, id, 'size_2', 4, 'smaller');
      insert into award values
        (m, id, 'newborn', 6, 2, 4, 0), (m, id, 'size_1', 8, 5, 2, 1), (m, id, 'size_2', 4, 1, 0, 3);
    end loop;
  end loop;
  insert into reservation (month, agency_id, size, allocated, returned, lost) values
    ('2026-12', 1, 'newborn', 3, 3, 0), ('2026-12', 1, 'size_1', 12, 4, 8), ('2026-12', 1, 'size_2', 3, 3, 0),
    ('2026-12', 2, 'newborn', 3, 3, 0), ('2026-12', 2, 'size_1', 12, 12, 0), ('2026-12', 2, 'size_2', 3, 3, 0),
    ('2027-01', 1, 'newborn', 3, 0, 2), ('2027-01', 1, 'size_1', 12, 0, 5), ('2027-01', 1, 'size_2', 3, 0, 1),
    ('2027-01', 2, 'newborn', 3, 0, 0), ('2027-01', 2, 'size_1', 12, 0, 0), ('2027-01', 2, 'size_2', 3, 0, 0);
  insert into unmet_need values
    ('2026-12', 1, 'newborn', 4), ('2026-12', 1, 'size_1', 1), ('2026-12', 1, 'size_2', 3),
    ('2027-01', 1, 'newborn', 3), ('2027-01', 1, 'size_1', 2), ('2027-01', 1, 'size_2', 3);
  update award set past_shortfall = 8 where month = '2027-01' and agency_id = 1;
  insert into stock_entry (size, packs, note, recorded_by)
  select size, sum(waiting), '', 1 from reservation group by size;
  update stock set on_hand = (select coalesce(sum(packs), 0) from stock_entry where size = stock.size);
  end $$
  """

test "an upgrade leaves each recorded loss on the line where it fell" {
  with_server(steps_before("add lost_exact"), inserts: [months_from_before_top_ups], () => {
    (haven, manna) = (Partner { id: 1, client: director() }, Partner { id: 2, client: director() })
    expect haven.awards("2026-12", "lost") == [4, 1, 3]
    expect haven.awards(january, "lost") == [3, 2, 3] and manna.awards(january, "lost") == [0, 0, 0]

    expect haven.lose(january, [line("newborn", 1), line("1", 3), line("2", 2)]).status() == 201
    expect haven.awards(january, "lost") == [6, 4, 4]
    expect haven.unmet(january)
      == `[{"size":"newborn","packs":6},{"size":"1","packs":4},{"size":"2","packs":4}]`
  })
}
