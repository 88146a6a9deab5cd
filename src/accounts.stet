// Admins add accounts, and hand out their tokens.
import error
import json { Json }
import sql { Row }
import server/auth
import server/db { Page, Tx }
import server/http { Created, Staff }
import server/owned
import server/row
import server/verbs { Verbs }
import ./access { Member, Person, Role }
import ./names { Name }

pub fn add_routes(edit router: http.Router<Text>) {
  router.change("POST /accounts", add_account)

  // A token is never stored, so a retry can't be sent the same one. It gets a new one.
  router.change("POST /accounts/:id/token", replace_token, key: :ignored)
  router.change("DELETE /accounts/:id/token", revoke_token)
  router.read("GET /accounts", list_accounts)
  router.read("GET /me", show_caller)
}

data NewAccount is Json { name: Name, role: Role }
data Added is Json, Row { id: Int }

fn add_account(admin: Staff<Text>, edit tx: Tx, new: NewAccount) -> Created<Added> {
  Created(row.required(tx.execute_one<Added>("""
    insert into {access.accounts_for_admin(admin)} (name, role) values ({new.name}, {new.role})
    returning *
    """)))
}

fn check_token_is_stored(id: Int) {
  if id == access.admin_id {
    fail error.conflict(
      "that account's token is ADMIN_TOKEN, so change that and restart the server",
      code: "token_is_a_setting",
    )
  }
}

// The account's last token stops working. `must_change` fails with 404 if no row matches.
fn replace_token(admin: Staff<Text>, edit tx: Tx, id: Int) -> http.Response {
  check_token_is_stored(id)
  token = auth.new_token()
  tx.must_change(
    "update {access.accounts_for_admin(admin)} set token_hash = {token.hash} where id = {id}"
  )
  http.json_with_token(201, "token", token)
}

// The account stays, since it's named in what it did.
fn revoke_token(admin: Staff<Text>, edit tx: Tx, id: Int) {
  check_token_is_stored(id)
  tx.must_change("update {access.accounts_for_admin(admin)} set token_hash = null where id = {id}")
}

fn list_accounts(_: Member, paging: owned.Wanted<100>) -> Page<Person> {
  db.page<Person>(access.people(), "id", paging.page())
}

fn show_caller(caller: Member) -> Person {
  row.required(db.find<Person>(access.people(), caller.id))
}
