import keys
import server/scenarios { TestClient, anonymous }
import ./scenes { admin, hire, with_server }

with scenarios, keys.Keys, keys.KeyChecks = scenes.server_keys()

test "only an admin hands out tokens, and a new token ends the last one" {
  with_server(() => {
    ann = hire("ann", :analyst)
    expect ann.get("/columns").status() == 200 and anonymous().get("/columns").status() == 401
    expect ann.post("/accounts/2/token", "").status() == 403
    expect admin().post("/accounts/2/token", "").status() == 201
    expect ann.get("/columns").status() == 401
  })
}

test "an admin ends the token of someone who has left" {
  with_server(() => {
    ann = hire("ann", :analyst)
    expect ann.get("/me").body == `{"id":2,"name":"ann","role":"analyst"}`
    expect ann.delete("/accounts/2/token").status() == 403
    expect admin().delete("/accounts/2/token").status() == 204
    expect ann.get("/me").status() == 401
    expect admin().get("/accounts").text_at("items.1.name") == "ann"
  })
}

test "nobody is told that ADMIN_TOKEN was ended or replaced" {
  with_server(() => {
    root = hire("root", :admin)
    for reply in [root.delete("/accounts/1/token"), root.post("/accounts/1/token", "")] {
      expect reply.status() == 409 and reply.text_at("code") == "token_is_a_setting"
    }

    expect admin().get("/me").status() == 200
  })
}

test "an account's token stops working exactly when the admin is told so, and nobody else's does" {
  (id, should_replace) = (each(1..=5), each(false, true))
  with_server(() => {
    var clients: List<TestClient> = [admin()]
    for role in Role.all { clients.push(hire(role.name, role)) }

    path = "/accounts/{id}/token"
    reply = if should_replace { admin().post(path, "") } else { admin().delete(path) }
    for at, client in clients {
      is_ended = at + 1 == id and reply.status() < 300
      expect client.get("/me").status() == if is_ended { 401 } else { 200 }
    }
  })
}

const issued_tokens: Sql = """
  update account set token_hash = sha256('spare');
  insert into account (name, role, token_hash) values ('root', 'admin', sha256('root'))
  """

test "a token that was once issued to the first admin ends, and other admins keep theirs" {
  scenes.with_old_rows([issued_tokens], () => {
    expect scenes.with_token("spare", "spare").get("/me").status() == 401
    expect scenes.with_token("root", "root").get("/me").status() == 200
  })
}
