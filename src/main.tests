// These tests run the real server beside an empty database, on a simulated network and clock. The
// clock starts on 2027-03-01.
import json
import keys { FakeKeys }
import server/db { Schema }
import server/scenarios { TestClient, anonymous, as_user }
import server/test_db

with scenarios

const admin_token: Str = "the admin's token for tests"

// The test database accepts any client, so its password is empty.
with Keys, KeyChecks =
  FakeKeys.with_keys([("DATABASE_URL", "".bytes), ("ADMIN_TOKEN", admin_token.bytes)])

fn with_server(scene: fn()) { test_db.run(main, database.Migrations.steps, scene) }

// ## Accounts

fn with_token(name: Str, token: Str) -> TestClient {
  as_user(name).with_header("authorization", "Bearer {token}")
}

fn director() -> TestClient { with_token("director", admin_token) }

test "the admin's token signs in a director, and no other token does" {
  with_server(() => {
    expect director().get("/me").text_at("role") == "director"
    expect anonymous().get("/me").status() == 401
    expect with_token("stranger", "a guess").get("/me").status() == 401
  })
}

// ## Agencies

fn agency_json(name: Str, neighborhood: Str) -> Text {
  json.object().put("name", name).put("neighborhood", neighborhood).finish()
}

test "an agency can be added once, however its name is typed, and then changed" {
  with_server(() => {
    id = director().post("/agencies", agency_json("Haven", "Corktown")).int_at("id")
    expect director().post("/agencies", agency_json(" HAVEN", "Delray")).text_at("code")
      == "name_taken"
    expect director().post("/agencies", agency_json("Manna", " ")).status() == 400
    expect director().post("/agencies", agency_json("Manna", "Delray")).status() == 201

    expect director().put("/agencies/{id}", agency_json("manna", "Osborn")).text_at("code")
      == "name_taken"
    expect director().put("/agencies/{id}", agency_json("Haven", "Osborn")).status() == 200
    expect director().put("/agencies/999", agency_json("Nobody", "Osborn")).status() == 404

    listed = director().get("/agencies")
    expect listed.int_at("items.size") == 2 and listed.text_at("items.0.neighborhood") == "Osborn"
  })
}
