// What the tests of the server share. Each runs the real server beside an empty database, on a
// simulated network and clock. The clock starts on 2027-03-01, and a size is spelled as in the API.
import json { Json }
import keys { FakeKeys }
import sql
import tasks
import server/db { Schema }
import server/scenarios { Reply, TestClient, as_user }
import server/test_db
import ./access { Role }
import ./database
import ./main

// ## The server

const admin_token: Str = "the admin's token for tests"

// The test database accepts any client, so its password is empty.
pub fn server_keys() -> FakeKeys {
  FakeKeys.with_keys([("DATABASE_URL", "".bytes), ("ADMIN_TOKEN", admin_token.bytes)])
}

// Starts the server on a database that has run the migrations in `steps`, and then these `inserts`.
pub fn with_server(steps: [db.Step] = database.Migrations.steps, inserts: [Sql] = [], scene: fn()) {
  test_db.run(main.main, steps, inserts: inserts, scene)
}

// ## Callers

pub fn with_token(name: Str, token: Str) -> TestClient {
  as_user(name).with_header("authorization", "Bearer {token}")
}

pub fn director() -> TestClient { with_token("director", admin_token) }

pub fn add_account(name: Str, role: Role, agency_id: Int? = none) -> TestClient {
  body = json.object().put("name", name).put("role", role).put("agency_id", agency_id).finish()
  id = director().post("/accounts", body).int_at("id")
  with_token(name, director().post("/accounts/{id}/token", "").text_at("token"))
}

pub fn with_key(client: TestClient, key: Str) -> TestClient {
  client.with_header("idempotency-key", key)
}

// What a director sees at each path, to compare before and after a call.
pub fn seen_at(paths: [Text]) -> List<Text> { paths.map(path => director().get(path).body) }

// Has `meanwhile` happen once the call has been signed in, and before all of its body has arrived.
pub fn call_slowly(
  client: TestClient,
  method: Str,
  path: Str,
  body: Str,
  meanwhile: concurrent fn(),
) -> Reply {
  (reply, _) = tasks.all(
    () => client.with_slow_body(500ms).call(method, path, body),
    () => {
      scenarios.wait(100ms)
      meanwhile()
    },
  )
  reply
}

// ## Agencies

pub fn agency_json(name: Str, neighborhood: Str) -> Text {
  json.object().put("name", name).put("neighborhood", neighborhood).finish()
}

// An agency, and someone who is signed in for it.
pub data Partner { id: Int, client: TestClient }

pub fn add_partner(name: Str, neighborhood: Str = "Osborn") -> Partner {
  id = director().post("/agencies", agency_json(name, neighborhood)).int_at("id")
  Partner { id, client: add_account(name, :agency, id) }
}

pub fn Partner.path(self, month: Str, leaf: Str) -> Text { "/months/{month}/agencies/{@id}/{leaf}" }

// ## Lines and stock

// A line of a request, a pickup, a loss or a release, or a stock entry. What's none is left out.
pub data SentLine is Json { size: Text, packs: Int, substitute: Text?, withdraws_carried: Bool? }

pub fn line(size: Str, packs: Int, substitute: Text? = none, withdraws: Bool? = none) -> SentLine {
  SentLine { size, packs, substitute, withdraws_carried: withdraws }
}

pub fn lines_json(lines: [SentLine], note: Text? = none) -> Text {
  body = json.object().put("lines", lines)
  if note is some(text) { body.put("note", text).finish() } else { body.finish() }
}

pub fn entry_json(size: Str, packs: Int) -> Text { json.encode(line(size, packs)) }

pub fn enter_stock(size: Str, packs: Int) -> Reply {
  director().post("/stock/entries", entry_json(size, packs))
}

pub fn donate(size: Str, packs: Int) { expect enter_stock(size, packs).status() == 201 }

// Newborn comes first, so every other size's position is its number.
pub fn in_stock(size: Str, field: Str) -> Int {
  director().get("/stock").int_at("sizes.{size}.{field}")
}

// ## Requests

pub fn Partner.send_request(self, month: Str, lines: [SentLine]) -> Reply {
  @client.put(@path(month, "request"), lines_json(lines))
}

pub fn Partner.ask(self, month: Str, lines: [SentLine]) {
  expect @send_request(month, lines).status() == 200
}

pub fn Partner.send_change(self, month: Str, lines: [SentLine]) -> Reply {
  director().put(@path(month, "request"), lines_json(lines))
}

pub fn Partner.change(self, month: Str, lines: [SentLine]) {
  expect @send_change(month, lines).status() == 200
}

// All that a refused change has to leave as it was.
pub fn requests_and_needs(month: Str) -> List<Text> {
  seen_at(["requests", "awards", "unmet-need"].map(leaf => "/months/{month}/{leaf}"))
}

// ## Months

pub const january: Str = "2027-01"
pub const february: Str = "2027-02"
pub const march: Str = "2027-03"
pub const april: Str = "2027-04"

pub fn month_json(month: Str) -> Text { json.object().put("month", month).finish() }

pub fn open_month(month: Str) {
  expect director().post("/months", month_json(month)).status() == 201
}

pub fn delete_month(month: Str) -> Reply { director().delete("/months/{month}") }

pub fn act_on(month: Str, action: Str) -> Reply { director().post("/months/{month}/{action}", "") }

pub fn allocate(month: Str) {
  expect act_on(month, "allocate").text_at("status") == "allocated"
}

pub fn close(month: Str) { expect act_on(month, "close").text_at("status") == "closed" }

// Returns each (agency's id, size, packs) that was added.
pub fn top_up(month: Str) -> List<(Int, Text, Int)> {
  reply = act_on(month, "top-up")
  expect reply.status() == 200
  List.filled_by(
    reply.int_at("added.size"),
    at => (
      reply.int_at("added.{at}.agency_id"),
      reply.text_at("added.{at}.size"),
      reply.int_at("added.{at}.packs"),
    ),
  )
}

// Opens a month, takes each partner's request, and allocates it.
pub fn run_month(month: Str, requests: [(Partner, List<SentLine>)]) {
  open_month(month)
  for (partner, lines) in requests { partner.ask(month, lines) }
  allocate(month)
}

// ## What an agency has

// A field of the list's item for this size, or 0 if it has none.
pub fn for_size(reply: Reply, list: Str, size: Str, field: Str) -> Int {
  for at in 0..reply.int_at("{list}.size") {
    if reply.text_at("{list}.{at}.size") == size { return reply.int_at("{list}.{at}.{field}") }
  }

  0
}

pub fn Partner.allocation(self, month: Str) -> Reply { @client.get(@path(month, "allocation")) }

// A field of each of the agency's awards, from the smallest size that it asked for.
pub fn Partner.awards(self, month: Str, field: Str) -> List<Int> {
  got = @allocation(month)
  List.filled_by(got.int_at("awards.size"), at => got.int_at("awards.{at}.{field}"))
}

pub fn Partner.unmet(self, month: Str) -> Text { @allocation(month).json_at("unmet") }

pub fn Partner.lacks(self, month: Str, size: Str) -> Int {
  for_size(@allocation(month), "unmet", size, "packs")
}

pub fn Partner.is_released(self, month: Str) -> Bool {
  @allocation(month).json_at("released") == "true"
}

pub fn Partner.pickups(self, month: Str) -> Reply { @client.get(@path(month, "pickups")) }

pub fn Partner.last_pickup(self, month: Str) -> Int {
  listed = @pickups(month)
  listed.int_at("items.{listed.int_at("items.size") - 1}.id")
}

// ## Packs that are waiting

pub fn pick_up(volunteer: TestClient, partner: Partner, month: Str, lines: [SentLine]) -> Reply {
  volunteer.post(partner.path(month, "pickups"), lines_json(lines))
}

pub fn void(volunteer: TestClient, partner: Partner, month: Str, pickup_id: Int) -> Reply {
  volunteer.post(partner.path(month, "pickups/{pickup_id}/void"), "")
}

pub fn Partner.lose(self, month: Str, lines: [SentLine]) -> Reply {
  director().post(@path(month, "losses"), lines_json(lines))
}

pub fn Partner.give_back(self, month: Str, lines: [SentLine]) -> Reply {
  director().post(@path(month, "release"), lines_json(lines))
}

pub fn Partner.release(self, month: Str) -> Reply { director().post(@path(month, "release"), "") }

// ## Months to start from

pub fn with_december_open(scene: fn()) {
  with_server(() => {
    open_month("2027-12")
    scene()
  })
}

// Allocates January, with this many packs of size 5 on hand. There are three agencies, and the
// first `asking` of them each ask for 10.
pub fn usual_month(on_hand: Int = 12, asking: Int = 2) -> (Partner, Partner, Partner) {
  partners = ["Haven", "Manna", "Oasis"].map(name => add_partner(name))
  donate("5", on_hand)
  run_month(january, partners[..asking].map(partner => (partner, [line("5", 10)])))
  (partners[0], partners[1], partners[2])
}

// Allocates March, with 4 packs of size 4 and 10 of size 5 reserved for one agency. That's all of
// size 5, and leaves 16 of size 4.
pub fn partner_with_packs_waiting() -> Partner {
  haven = add_partner("Haven")
  donate("4", 20)
  donate("5", 10)
  run_month(march, [(haven, [line("4", 4), line("5", 10)])])
  haven
}

// ## Postgres

pub fn is_refused(statement: sql.Statement, rule: Str) -> Bool {
  with db.Pool = db.new_pool(), db.Db = test_db.of_scene() {
    _ = db.execute(statement) catch e {
      if e.cause is :constraint(name) | :foreign_key(name) { return name == rule }
      return "{e}" == "it broke the rule {rule}"
    }
  }

  false
}
