// Who is calling, and which rows they may reach. Everyone who is signed in may read the whole
// register. A statement that writes takes its table from a function here, which says who may.

import error
import json { Json }
import keys
import sql { Everyone, Row, Rows, Writable }
import server/auth
import server/http { SignedIn, Staff }
import server/row_ids
import server/tables
import server/verbs { NoDatabase }

// ## Callers

// No role includes another. The library's staff are those with the highest number, so admin is
// last.
pub type Role = analyst | engineer | steward | admin
pub Role is Json
pub Role is Row

// The first migration adds this account, which is an admin.
pub const admin_id = 1

data TokenOwner is Row { id: Int, role: Role }

// The admin's token is a setting. Every other is stored, as its hash.
pub fn sign_in(request: http.SignInRequest, admin_token: keys.Key) -> auth.SignIn<Text> {
  proof = auth.verify_key("ADMIN_TOKEN", request.bearer(), admin_token) catch e {
    return auth.key_unavailable(e)
  }

  if proof is not none {
    return auth.by_proof_lookup(proof, _ => :found("{admin_id}", Int(Role.admin)))
  }

  auth.by_hash(request.bearer(), hash => {
    owner = Accounts.whole().find_by_token<TokenOwner>("token_hash", hash) else return :unknown
    :found("{owner.id}", Int(owner.role))
  })
}

fn account_id(caller: SignedIn<Text>) -> Int {
  caller.id.to_int() else panic("sign_in only gives numbers as ids")
}

// Someone in any role.
pub check Member { pub readonly id: Int, role: Role }

pub Member is verbs.Caller<Text> {
  checks = []
  fn admit(take by: SignedIn<Text>, _given: (), edit _tx: NoDatabase) -> Member {
    Member { id: account_id(by), role: Role.all[by.role] }
  }
}

// Engineers keep the whole register, and may do that for others.
pub fn Member.has_quotas(self) -> Bool { @role != :engineer }

pub check Engineer { pub readonly id: Int }

pub Engineer is verbs.Caller<Text> {
  checks = ["engineer"]
  fn admit(take by: SignedIn<Text>, _given: (), edit _tx: NoDatabase) -> Engineer {
    if by.role != Int(Role.engineer) { fail error.forbidden("only an engineer may do that") }
    Engineer { id: account_id(by) }
  }
}

pub fn Engineer.as_member(self) -> Member { Member { id: @id, role: :engineer } }

pub check Steward { pub readonly id: Int }

pub Steward is verbs.Caller<Text> {
  checks = ["steward"]
  fn admit(take by: SignedIn<Text>, _given: (), edit _tx: NoDatabase) -> Steward {
    if by.role != Int(Role.steward) { fail error.forbidden("only a steward may do that") }
    Steward { id: account_id(by) }
  }
}

// ## Accounts

pub type Accounts {}
Accounts is tables.Shared { name = "account" }

pub data Person is Json, Row { id: Int, name: Text, role: Role }

// The accounts, without their tokens' hashes.
pub fn people() -> Rows<Person> { "select id, name, role from {Accounts.rows()}" }

pub fn accounts_for_admin(_: Staff<Text>) -> Writable<Accounts, Everyone> { Accounts.rows() }

// ## Columns

pub type Columns {}
Columns is tables.Shared { name = "warehouse_column" }

// This allows an `Id<Columns>`, which a change needs in order to reply with a row's text.
pub Columns is row_ids.Table {
  Key = Int
  fn column() -> row_ids.Column { Columns.whole().ids_in("id") }
}

pub fn columns() -> Rows<Columns> { Columns.rows().read_only() }

pub fn columns_for_engineer(_: Engineer) -> Writable<Columns, Everyone> { Columns.rows() }

pub fn columns_for_steward(_: Steward) -> Writable<Columns, Everyone> { Columns.rows() }

// For the labels that a column keeps when an engineer removes a link into it.
pub fn columns_to_keep_labels(caller: Member) -> Writable<Columns, Everyone> {
  if caller.role != :engineer { fail error.forbidden("only an engineer may do that") }
  Columns.rows()
}

// ## Reports

pub type Reports {}

Reports is tables.Shared {
  name = "report"
  fixed = ["registered_by"]
}

pub Reports is row_ids.Table {
  Key = Int
  fn column() -> row_ids.Column { Reports.whole().ids_in("id") }
}

pub fn reports() -> Rows<Reports> { Reports.rows().read_only() }

// Fails with 403 unless the caller is that owner.
pub fn reports_for_owner(caller: Member, owner_id: Int) -> Writable<Reports, Everyone> {
  if caller.id != owner_id { fail error.forbidden("only the report's owner may do that") }
  Reports.rows().restrict_to("owner_id = {owner_id}")
}

// An admin may hand a report over too, since its owner may have left.
pub fn hand_over(caller: Member, report_id: Int, from: Int, to: Int) -> sql.Statement {
  if caller.id != from and caller.role != :admin {
    fail error.forbidden("only the report's owner or an admin may do that")
  }

  "update {Reports.rows()} set owner_id = {to} where id = {report_id} and owner_id = {from}"
}

// ## Links

// What a link joins never changes, so that an approval can't come to cover something else.
pub type Links {}

Links is tables.Shared {
  name = "link"
  fixed = ["from_column", "to_column", "to_report", "kind", "note", "registered_by"]
}

pub Links is row_ids.Table {
  Key = Int
  fn column() -> row_ids.Column { Links.whole().ids_in("id") }
}

fn current_links() -> Writable<Links, Everyone> { Links.rows().where("removed_at is null") }

pub fn links() -> Rows<Links> { current_links().read_only() }

pub fn removed_links() -> Rows<Links> { Links.rows().where("removed_at is not null").read_only() }

// `report_owner` is none for a link between two columns. An engineer may add any link, and an owner
// one into their own report.
pub fn links_to_add(caller: Member, report_owner: Int?) -> Writable<Links, Everyone> {
  if caller.role != :engineer and report_owner != some(caller.id) {
    fail error.forbidden("only an engineer, or the report's owner, may add a link")
  }

  Links.rows()
}

// Only its owner may say that a report has stopped using a column.
pub fn links_to_remove(caller: Member, report_owner: Int?) -> Writable<Links, Everyone> {
  if report_owner is some(owner_id) {
    if caller.id != owner_id { fail error.forbidden("only the report's owner may do that") }
  } else if caller.role != :engineer {
    fail error.forbidden("only an engineer may do that")
  }

  current_links()
}

pub fn links_for_steward(_: Steward) -> Writable<Links, Everyone> { current_links() }

// ## Removals

pub type Removals {}

Removals is tables.Shared {
  name = "removal"
  fixed = ["column_id"]
}

pub Removals is row_ids.Table {
  Key = Int
  fn column() -> row_ids.Column { Removals.whole().ids_in("id") }
}

pub fn removals() -> Rows<Removals> { Removals.rows().read_only() }

pub fn removals_for_engineer(_: Engineer) -> Writable<Removals, Everyone> { Removals.rows() }

pub type SignOffs {}

SignOffs is tables.Shared {
  name = "sign_off"
  fixed = ["removal_id", "report_id"]
}

pub fn sign_offs() -> Rows<SignOffs> { SignOffs.rows().read_only() }

pub fn own_sign_offs(caller: Member) -> Writable<SignOffs, Everyone> {
  SignOffs.rows().where("owner_id = {caller.id}")
}

// Anyone's change can call for a sign-off, but can't give one.
pub fn ask_for_sign_offs(removal_ids: [Int], report_ids: [Int]) -> sql.Statement {
  """
    insert into {SignOffs.rows()} (removal_id, report_id, owner_id)
    select asking.id, report.id, report.owner_id
    from unnest({removal_ids}::bigint[]) asking (id), {reports()}
    where report.id = any({report_ids})
    on conflict do nothing
    """
}

// A sign-off doesn't bind a report's next owner. A closed removal keeps those that it had.
pub fn ask_new_owner(report_id: Int, owner_id: Int) -> sql.Statement {
  """
    update {SignOffs.rows()} set owner_id = {owner_id}, signed_at = null
    where report_id = {report_id}
      and removal_id in (select removal.id from {removals()} where removal.status = 'open')
    """
}
