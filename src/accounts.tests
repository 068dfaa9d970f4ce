import keys
import server/scenarios { anonymous }
import ./helpers { call_slowly, director, server_keys, with_key, with_server, with_token }

with scenarios
with Keys, keys.KeyChecks = server_keys()

test "the admin's token signs in a director, and no other token does" {
  with_server(() => {
    expect director().get("/me").text_at("role") == "director"
    expect anonymous().get("/me").status() == 401
    expect with_token("stranger", "a guess").get("/me").status() == 401
  })
}

test "only a director hands out tokens, and one that's replaced or revoked stops working" {
  with_server(() => {
    (vi, wes) = (helpers.add_account("vi", :volunteer), helpers.add_account("wes", :volunteer))
    expect director().get("/accounts").int_at("items.size") == 3
    expect vi.get("/agencies").status() == 200
    expect vi.post("/accounts/2/token", "").status() == 403

    expect director().post("/accounts/2/token", "").status() == 201
    expect director().delete("/accounts/3/token").status() == 204
    expect vi.get("/me").status() == 401 and wes.get("/me").status() == 401
  })
}

test "a token that's issued again under the same key is a new one, and ends the first" {
  with_server(() => {
    id = helpers.add_account("vi", :volunteer).get("/me").int_at("id")
    keyed = with_key(director(), "k1")
    first = keyed.post("/accounts/{id}/token", "").text_at("token")
    second = keyed.post("/accounts/{id}/token", "").text_at("token")
    expect with_token("vi", first).get("/me").status() == 401
    expect with_token("vi", second).get("/me").status() == 200
  })
}

test "the health check needs no token" {
  with_server(() => { expect anonymous().get("/healthz").status() == 200 })
}

test "a director can't undo their dismissal with a request that they had already begun" {
  with_server(() => {
    reply = call_slowly(
      helpers.add_account("deputy", :director),
      "POST",
      "/accounts/2/token",
      `{}`,
      () => {
        expect director().delete("/accounts/2/token").status() == 204
      },
    )

    expect reply.status() == 401
  })
}

test "the admin's token can't be issued or revoked, since it's a setting" {
  with_server(() => {
    for caller in [director(), helpers.add_account("deputy", :director)] {
      expect caller.post("/accounts/1/token", "").status() == 409
      expect caller.delete("/accounts/1/token").text_at("code") == "admin_token"
    }
  })
}
