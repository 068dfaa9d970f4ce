// The people who can sign in. A director adds them, and hands out their tokens.
import error
import json { Json }
import sql { Row }
import server/auth
import server/db { Page, Tx }
import server/http { Created, SignedIn }
import server/row
import server/row_ids { Id }
import server/verbs { Verbs }
import ./access { Accounts, Director, Member, Role, Warehouse }
import ./inputs { Name, NoFields, Paging }

pub fn add_routes(edit router: http.Router<access.Credential>) {
  router.read("GET /me", show_own_account)
  router.read("GET /accounts", list_accounts)
  router.change("POST /accounts", add_account)
  router.change("DELETE /accounts/:id/token", revoke_token)

  // A token is never stored, so a retry can't be sent the same one. It gets a new one.
  router.change("POST /accounts/:id/token", replace_token, key: :ignored)
}

data NewAccount is Json { name: Name, role: Role, agency_id: Int? = none }
data Account is Json, Row { id: Id<Accounts>, name: Text, role: Role, agency_id: Int? }

fn show_own_account(caller: Member) -> Account {
  row.required(db.one<Account>("select * from {access.own_account_to_read(caller)}"))
}

fn list_accounts(director: Director, paging: Paging) -> Page<Account> {
  db.page<Account>(access.all_accounts_to_read(director), "id", paging.page())
}

fn add_account(director: Director, edit tx: Tx, new: NewAccount) -> Created<Account> {
  if (new.role is :agency) != (new.agency_id is not none) {
    fail error.bad_request("Give an agency_id for the role agency, and for no other.")
  }

  if new.agency_id is some(id) {
    agencies = access.all_agencies_to_read(Warehouse.of_director(director))
    _ = error.found(tx.one<Int>("select id from {agencies} where id = {id}"))
  }

  Created(row.required(tx.execute_one<Account>("""
    insert into {access.all_accounts_to_write(director)} (name, role, agency_id)
    values ({new.name}, {new.role}, {new.agency_id}) returning *
    """)))
}

// The account's last token stops working.
fn replace_token(director: Director, edit tx: Tx, id: Int, _: NoFields) -> http.Response {
  require_not_admin(id)
  token = auth.new_token()
  tx.must_change(
    "update {access.all_accounts_to_write(director)} set token_hash = {token.hash} where id = {id}"
  )
  http.json_with_token(201, "token", token)
}

fn revoke_token(director: Director, edit tx: Tx, id: Int, _: NoFields) {
  require_not_admin(id)
  tx.must_change(
    "update {access.all_accounts_to_write(director)} set token_hash = null where id = {id}"
  )
}

fn require_not_admin(id: Int) {
  if id == access.admin_id {
    fail error.conflict("To change the admin's token, change ADMIN_TOKEN.", code: "admin_token")
  }
}
