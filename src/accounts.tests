import keys
import server/scenarios { anonymous }
import ./scenes { admin, hire, with_server }

with scenarios, Keys, keys.KeyChecks = scenes.server_keys()

test "only an admin hands out tokens, and a new token ends the last one" {
  with_server(() => {
    ann = hire("ann", :analyst)
    expect ann.get("/columns").status() == 200 and anonymous().get("/columns").status() == 401
    expect ann.post("/accounts/2/token", "").status() == 403
    expect admin().post("/accounts/2/token", "").status() == 201
    expect ann.get("/columns").status() == 401
  })
}
