// The shelters and pantries that the bank supplies.
import error
import json { Json }
import sql { Row }
import unicode
import server/db { Page, Tx }
import server/http { Created }
import server/row
import server/row_ids { Id }
import server/verbs { Verbs }
import ./access { Agencies, Director, Warehouse }
import ./inputs { Name, Paging }

pub fn add_routes(edit router: http.Router<access.Credential>) {
  router.read("GET /agencies", list_agencies)
  router.change("POST /agencies", add_agency)
  router.change("PUT /agencies/:id", change_agency)
}

// A month is allocated in one transaction, and this keeps that to a few seconds.
const max_agencies = 2_000

data Details is Json { name: Name, neighborhood: Name }
data Agency is Json, Row { id: Id<Agencies>, name: Text, neighborhood: Text }

fn list_agencies(caller: Warehouse, paging: Paging) -> Page<Agency> {
  db.page<Agency>(access.all_agencies_to_read(caller), "id", paging.page())
}

fn add_agency(director: Director, edit tx: Tx, details: Details) -> Created<Agency> {
  agencies = access.all_agencies_to_write(director)
  if row.required(tx.one<Int>("select count(*) from {agencies}")) >= max_agencies {
    fail error.conflict("There's no room for another agency.", code: "too_many_agencies")
  }

  Created(
    tx.execute_one<Agency>("""
      insert into {agencies} (name, name_key, neighborhood, neighborhood_key)
      values (
        {details.name}, {unicode.name_key(details.name)},
        {details.neighborhood}, {unicode.name_key(details.neighborhood)})
      on conflict (name_key) do nothing returning *
      """)
      else fail name_taken()
  )
}

fn change_agency(director: Director, edit tx: Tx, id: Int, details: Details) -> Agency {
  (agencies, name_key) = (access.all_agencies_to_write(director), unicode.name_key(details.name))
  namesake = tx.one<Int>("select id from {agencies} where name_key = {name_key} and id <> {id}")
  if namesake is not none { fail name_taken() }

  error.found(tx.execute_one<Agency>("""
    update {agencies}
    set name = {details.name}, name_key = {name_key}, neighborhood = {details.neighborhood},
      neighborhood_key = {unicode.name_key(details.neighborhood)}
    where id = {id} returning *
    """))
}

// An agency that was entered twice would get two shares.
fn name_taken() -> error.Error {
  error.conflict("Another agency has that name.", code: "name_taken")
}
