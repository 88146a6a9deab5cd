import keys
import server/scenarios { anonymous }
import ./scenes { admin, hire, with_server }

with scenarios, keys.Keys, keys.KeyChecks = scenes.server_keys()

test "only an admin hands out tokens, and a new token ends the last one" {
  with_server(() => {
    ann = hire("ann", :analyst)
    expect ann.get("/columns").status() == 200 and anonymous().get("/columns").status() == 401
    expect ann.post("/accounts/2/token", "").status() == 403
    expect admin().post("/accounts/2/token", "").status() == 201
    expect ann.get("/columns").status() == 401
  })
}

test "an admin ends the token of someone who has left" {
  with_server(() => {
    ann = hire("ann", :analyst)
    expect ann.get("/me").body == `{"id":2,"name":"ann","role":"analyst"}`
    expect ann.delete("/accounts/2/token").status() == 403
    expect admin().delete("/accounts/2/token").status() == 204
    expect ann.get("/me").status() == 401
    expect admin().get("/accounts").text_at("items.1.name") == "ann"
  })
}

test "nobody is told that ADMIN_TOKEN was ended or replaced" {
  with_server(() => {
    root = hire("root", :admin)
    for reply in [root.delete("/accounts/1/token"), root.post("/accounts/1/token", "")] {
      expect reply.status() == 409 and reply.text_at("code") == "token_is_a_setting"
    }

    expect admin().get("/me").status() == 200
  })
}
