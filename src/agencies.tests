import keys
import server/scenarios
import ./helpers { add_partner, agency_json, director, server_keys, with_server }

with scenarios
with Keys, keys.KeyChecks = server_keys()

test "an agency can be added once, however its name is typed, and then changed" {
  with_server(() => {
    id = director().post("/agencies", agency_json("Haven", "Corktown")).int_at("id")
    expect director().post("/agencies", agency_json(" HAVEN", "Delray")).text_at("code")
      == "name_taken"
    expect director().post("/agencies", agency_json("Manna", " ")).status() == 400
    expect director().post("/agencies", agency_json("Manna", "Delray")).status() == 201

    expect director().put("/agencies/{id}", agency_json("manna", "Osborn")).text_at("code")
      == "name_taken"
    expect director().put("/agencies/{id}", agency_json("Haven", "Osborn")).status() == 200
    expect director().put("/agencies/999", agency_json("Nobody", "Osborn")).status() == 404

    listed = director().get("/agencies")
    expect listed.int_at("items.size") == 2 and listed.text_at("items.0.neighborhood") == "Osborn"
  })
}

test "an agency's account belongs to a real agency, and no other account does" {
  with_server(() => {
    haven = add_partner("Haven")
    expect haven.client.get("/me").int_at("agency_id") == haven.id
    expect haven.client.get("/agencies").status() == 403

    for (body, status) in [
      (`{"name":"al","role":"agency"}`, 400),
      (`{"name":"al","role":"volunteer","agency_id":1}`, 400),
      (`{"name":"al","role":"agency","agency_id":99}`, 404),
    ] {
      expect director().post("/accounts", body).status() == status
    }
  })
}

test "there's a limit on agencies" {
  all_but_one: Sql = """
    insert into agency (name, name_key, neighborhood, neighborhood_key)
    select n, n, n, n from generate_series(1, 1999) n
    """
  with_server(inserts: [all_but_one], () => {
    expect director().post("/agencies", agency_json("Haven", "Delray")).status() == 201
    expect director().post("/agencies", agency_json("Manna", "Delray")).text_at("code")
      == "too_many_agencies"
  })
}
