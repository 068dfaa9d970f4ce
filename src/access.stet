// Who is calling, and which rows they may reach. A statement takes each table from one of these
// functions, so a handler can't forget whose rows they are.
import error
import json { Json }
import keys
import sql { Row }
import server/auth
import server/db { Tx }
import server/http { SignedIn, Staff }
import server/row_ids
import server/tables
import server/verbs

// ## Callers

// In order of rank, since the library knows a role by its number.
pub type Role = agency | volunteer | director
pub Role is Json
pub Role is Row

// What a request signed in with. The admin's token isn't stored, so it has no hash.
pub type Credential { account_id: Int, token_hash: List<u8>? }

pub fn is_director(by: SignedIn<Credential>) -> Bool { by.role == Int(Role.director) }

data Affiliation is Row { id: Int, role: Role, agency_id: Int? }

// Every caller's `admit` begins with this, since a token may have ended after `sign_in` saw it.
fn let_in(edit tx: Tx, by: SignedIn<Credential>) -> Affiliation {
  wait_for_turn(edit tx)
  tx.one<Affiliation>("""
    select * from {Accounts.readable(by.owner())}
    where token_hash is not distinct from {by.id.token_hash}
    """)
    else fail error.new(401, code: "token_ended")
}

// Changes run one at a time, across all copies of the server. So what a handler has checked is
// still true when it commits, and no stream of small changes can keep an allocation from finishing.
// A route that only reads has a snapshot, and doesn't wait.
fn wait_for_turn(edit tx: Tx) {
  _ = tx.one<Text>("""
    select pg_advisory_xact_lock(hashtext(current_schema() || ' changes'))::text
    where current_setting('transaction_read_only') = 'off'
    """)
}

// Anyone who has an account.
pub check Member { by: SignedIn<Credential> }

pub Member is verbs.Caller<Credential> {
  checks = ["member"]

  fn admit(take by: SignedIn<Credential>, _given: (), edit tx: Tx) -> Member {
    _ = let_in(edit tx, by)
    Member { by }
  }
}

pub check Director { by: Staff<Credential> }

pub Director is verbs.Caller<Credential> {
  checks = ["director"]

  fn admit(take by: Staff<Credential>, _given: (), edit tx: Tx) -> Director {
    _ = let_in(edit tx, http.caller_of_staff(by))
    Director { by }
  }
}

// A volunteer or a director.
pub check Warehouse { pub account_id: Int }

pub Warehouse is verbs.Caller<Credential> {
  checks = ["warehouse"]
  role = Int(Role.volunteer)

  fn admit(take by: SignedIn<Credential>, _given: (), edit tx: Tx) -> Warehouse {
    Warehouse { account_id: let_in(edit tx, by).id }
  }
}

pub fn Warehouse.of_director(director: Director) -> Warehouse {
  Warehouse { account_id: director.by.id.account_id }
}

// Someone who may see the agency in the path: one of its own people, a volunteer or a director.
// Anyone else gets 404, as if it didn't exist.
pub check AtAgency { pub agency_id: Int, account_id: Int, role: Role }

pub data AgencyPath { agency_id: Int }

pub AtAgency is verbs.Caller<Credential> {
  checks = ["own agency or warehouse"]

  fn admit(take by: SignedIn<Credential>, given: AgencyPath, edit tx: Tx) -> AtAgency {
    account = let_in(edit tx, by)
    if account.role is :agency and account.agency_id != given.agency_id { fail error.not_found() }

    agency_id =
      error.found(tx.one<Int>("select id from {Agencies.rows()} where id = {given.agency_id}"))
    AtAgency { agency_id, account_id: account.id, role: account.role }
  }
}

fn AtAgency.require_warehouse(self) {
  if @role is not :volunteer | :director { fail error.forbidden() }
}

pub fn AtAgency.as_warehouse(self) -> Warehouse {
  @require_warehouse()
  Warehouse { account_id: @account_id }
}

pub fn AtAgency.is_director(self) -> Bool { @role is :director }

pub fn AtAgency.require_director(self) {
  if not @is_director() { fail error.forbidden() }
}

// A director may enter a request for an agency that phones it in.
pub fn AtAgency.require_agency_or_director(self) {
  if @role is not :agency | :director { fail error.forbidden() }
}

// The first migration adds this account, which is a director's.
pub const admin_id = 1

data TokenOwner is Row { id: Int, role: Role }

// The admin's token is a setting. Every other is stored, as its hash.
pub fn sign_in(request: http.SignInRequest, admin_token: keys.Key) -> auth.SignIn<Credential> {
  proof = auth.verify_key("ADMIN_TOKEN", request.bearer(), admin_token) catch e {
    return auth.key_unavailable(e)
  }

  if proof is not none {
    admin = Credential { account_id: admin_id, token_hash: none }
    return auth.by_proof_lookup_with_id(proof, _ => :found(admin, Int(Role.director)), id_text)
  }

  auth.by_hash_with_id(request.bearer(), hash => {
    owner = Accounts.whole().find_by_token<TokenOwner>("token_hash", hash) else return :unknown
    :found(Credential { account_id: owner.id, token_hash: copy hash[..] }, Int(owner.role))
  }, id_text)
}

fn id_text(credential: Credential) -> Text { "{credential.account_id}" }

// ## Tables
//
// A function's name says what it grants: `all` of a table's rows or just those of the `agency` in
// the path, either `to_read` or `to_write`, which includes reading. Its parameter says who may call
// it, along with any `require_` on its first line.

pub type Writable<T> = sql.Writable<T, sql.Everyone>

pub type Accounts {}

Accounts is tables.OfMember {
  name = "account"
  member_column = "id"
}

pub Accounts is row_ids.Table {
  Key = Int
  fn column() -> row_ids.Column { Accounts.whole().ids_in("id") }
}

pub fn own_account_to_read(caller: Member) -> sql.Rows<Accounts> {
  Accounts.readable(caller.by.owner())
}

pub fn all_accounts_to_read(director: Director) -> sql.Rows<Accounts> {
  all_accounts_to_write(director).read_only()
}

pub fn all_accounts_to_write(director: Director) -> Writable<Accounts> {
  Accounts.whole().for_staff(director.by)
}

pub type Agencies {}
Agencies is tables.Shared { name = "agency" }

pub Agencies is row_ids.Table {
  Key = Int
  fn column() -> row_ids.Column { Agencies.whole().ids_in("id") }
}

pub fn all_agencies_to_read(_: Warehouse) -> sql.Rows<Agencies> { Agencies.rows().read_only() }

pub fn all_agencies_to_write(_: Director) -> Writable<Agencies> { Agencies.rows() }

pub type Stock {}
Stock is tables.Shared { name = "stock" }

pub fn all_stock_to_read(_: Warehouse) -> sql.Rows<Stock> { Stock.rows().read_only() }

pub fn all_stock_to_write(_: Warehouse) -> Writable<Stock> { Stock.rows() }

pub type StockEntries {}
StockEntries is tables.Shared { name = "stock_entry" }

pub StockEntries is row_ids.Table {
  Key = Int
  fn column() -> row_ids.Column { StockEntries.whole().ids_in("id") }
}

pub fn all_stock_entries_to_read(_: Warehouse) -> sql.Rows<StockEntries> {
  StockEntries.rows().read_only()
}

pub fn all_stock_entries_to_write(_: Warehouse) -> Writable<StockEntries> { StockEntries.rows() }

pub type Months {}
Months is tables.Shared { name = "cycle" }

pub fn all_months_to_read() -> sql.Rows<Months> { Months.rows().read_only() }

pub fn all_months_to_write(_: Director) -> Writable<Months> { Months.rows() }

// For a director whose call is about one agency, and so has no `Director`.
pub fn all_months_to_write_at_agency(caller: AtAgency) -> Writable<Months> {
  caller.require_director()
  Months.rows()
}

pub type RequestLines {}
RequestLines is tables.Shared { name = "request_line" }

pub fn all_request_lines_to_read(_: Warehouse) -> sql.Rows<RequestLines> {
  RequestLines.rows().read_only()
}

pub fn agency_request_lines_to_read(caller: AtAgency) -> sql.Rows<RequestLines> {
  RequestLines.rows().where("agency_id = {caller.agency_id}").read_only()
}

pub fn agency_request_lines_to_write(caller: AtAgency) -> Writable<RequestLines> {
  caller.require_agency_or_director()
  RequestLines.rows().restrict_to("agency_id = {caller.agency_id}")
}

pub type Awards {}
Awards is tables.Shared { name = "award" }

pub fn all_awards_to_read(_: Warehouse) -> sql.Rows<Awards> { Awards.rows().read_only() }

pub fn all_awards_to_write(_: Director) -> Writable<Awards> { Awards.rows() }

pub fn agency_awards_to_read(caller: AtAgency) -> sql.Rows<Awards> {
  Awards.rows().where("agency_id = {caller.agency_id}").read_only()
}

pub fn agency_awards_to_write(caller: AtAgency) -> Writable<Awards> {
  caller.require_director()
  Awards.rows().restrict_to("agency_id = {caller.agency_id}")
}

pub type Reservations {}
Reservations is tables.Shared { name = "reservation" }

pub fn all_reservations_to_read(_: Warehouse) -> sql.Rows<Reservations> {
  Reservations.rows().read_only()
}

pub fn all_reservations_to_write(_: Director) -> Writable<Reservations> { Reservations.rows() }

pub fn agency_reservations_to_read(caller: AtAgency) -> sql.Rows<Reservations> {
  Reservations.rows().where("agency_id = {caller.agency_id}").read_only()
}

pub fn agency_reservations_to_write(caller: AtAgency) -> Writable<Reservations> {
  caller.require_warehouse()
  Reservations.rows().restrict_to("agency_id = {caller.agency_id}")
}

pub type Pickups {}
Pickups is tables.Shared { name = "pickup" }

pub fn all_pickups_to_read(_: Warehouse) -> sql.Rows<Pickups> { Pickups.rows().read_only() }

pub fn all_pickups_to_write(_: Warehouse) -> Writable<Pickups> { Pickups.rows() }

pub fn agency_pickups_to_read(caller: AtAgency) -> sql.Rows<Pickups> {
  Pickups.rows().where("agency_id = {caller.agency_id}").read_only()
}

pub type UnmetNeeds {}
UnmetNeeds is tables.Shared { name = "unmet_need" }

pub fn all_unmet_needs_to_read(_: Director) -> sql.Rows<UnmetNeeds> {
  UnmetNeeds.rows().read_only()
}

pub fn all_unmet_needs_to_write(_: Director) -> Writable<UnmetNeeds> { UnmetNeeds.rows() }

pub fn agency_unmet_needs_to_read(caller: AtAgency) -> sql.Rows<UnmetNeeds> {
  UnmetNeeds.rows().where("agency_id = {caller.agency_id}").read_only()
}

pub fn agency_unmet_needs_to_write(caller: AtAgency) -> Writable<UnmetNeeds> {
  caller.require_director()
  UnmetNeeds.rows().restrict_to("agency_id = {caller.agency_id}")
}

pub type Releases {}
Releases is tables.Shared { name = "released_agency" }

pub fn all_releases_to_read(_: Director) -> sql.Rows<Releases> { Releases.rows().read_only() }

pub fn all_releases_to_write(_: Director) -> Writable<Releases> { Releases.rows() }

pub fn agency_releases_to_read(caller: AtAgency) -> sql.Rows<Releases> {
  Releases.rows().where("agency_id = {caller.agency_id}").read_only()
}

pub fn agency_releases_to_write(caller: AtAgency) -> Writable<Releases> {
  caller.require_director()
  Releases.rows().restrict_to("agency_id = {caller.agency_id}")
}
