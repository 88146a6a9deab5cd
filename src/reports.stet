// Reports, each of which has one owner.
import error
import json { Json }
import sql { Row }
import server/db { Page, Tx }
import server/http { Created }
import server/owned
import server/row
import server/row_ids { Id }
import server/verbs { Verbs }
import ./access { Member, Person, Reports }
import ./dependencies
import ./names { Name }

const max_reports_per_account = 10_000

pub fn add_routes(edit router: http.Router<Text>) {
  router.change("POST /reports", add_report)
  router.read("GET /reports", list_reports)
  router.query("GET /reports/:id", show_report)
  router.change("PUT /reports/:id/status", set_status)
  router.change("PUT /reports/:id/owner", set_owner)
}

pub type Status = live | archived
pub Status is Json
pub Status is Row

pub data Report is Json, Row { id: Id<Reports>, name: Text, owner_id: Int, status: Status }

// Fails with 404 if there's no such report.
pub fn find(edit tx: Tx, id: Int) -> Report { error.found(tx.find<Report>(access.reports(), id)) }

// This goes by who registered a report, so that nobody can use up another's quota by handovers.
fn check_room_for_report(edit tx: Tx, caller: Member) {
  if not caller.has_quotas() { return }

  count = tx.one<Int>("select count(*) from {access.reports()} where registered_by = {caller.id}")
  if row.required(count) >= max_reports_per_account {
    fail error.conflict(
      "you may not register over {max_reports_per_account} reports",
      code: "quota",
    )
  }
}

data NewReport is Json { name: Name }

fn add_report(caller: Member, edit tx: Tx, new: NewReport) -> Created<Report> {
  check_room_for_report(edit tx, caller)
  Created(row.required(tx.execute_one<Report>("""
    insert into {access.reports_for_owner(caller, caller.id)} (name, owner_id, status, registered_by)
    values ({new.name}, {caller.id}, 'live', {caller.id}) returning *
    """)))
}

data Filter is http.Query { owner_id: Int? = none, status: Status? = none }

fn list_reports(_: Member, filter: Filter, paging: owned.Wanted<100>) -> Page<Report> {
  var rows = access.reports()
  if filter.owner_id is some(owner_id) { rows = rows.where("owner_id = {owner_id}") }
  if filter.status is some(status) { rows = rows.where("status = {status}") }
  db.page<Report>(rows, "id", paging.page())
}

fn show_report(_: Member, edit tx: Tx, id: Int) -> Report { find(edit tx, id) }

data NewStatus is Json { status: Status }

fn set_status(caller: Member, edit tx: Tx, id: Int, new: NewStatus) -> Report {
  // No report is brought back without a look at what it depends on.
  claim if succeeds and new.status == :live {
    dependencies.after_going_live(_, id) returned _
      or any find(_, found_id) returned before { found_id == id and before.status == :live }
  }

  report = find(edit tx, id)
  own_reports = access.reports_for_owner(caller, report.owner_id)
  tx.must_change("update {own_reports} set status = {new.status} where id = {id}")
  if report.status == :archived and new.status == :live {
    dependencies.after_going_live(edit tx, id)
  }

  Report { ..report, status: new.status }
}

data NewOwner is Json { owner_id: Int }

fn set_owner(caller: Member, edit tx: Tx, id: Int, new: NewOwner) -> Report {
  // No report changes hands without its new owner's being asked to sign.
  claim if succeeds {
    access.ask_new_owner(id, new.owner_id) returned _ or any find(_, found_id) returned before {
      found_id == id and before.owner_id == new.owner_id
    }
  }

  report = find(edit tx, id)
  handover = access.hand_over(caller, id, report.owner_id, new.owner_id)
  if new.owner_id == report.owner_id { return report }

  owner = tx.find<Person>(access.people(), new.owner_id)
  _ = error.check_field("owner_id", owner, "isn't an account")
  tx.must_change(handover)
  tx.execute(access.ask_new_owner(id, new.owner_id))
  Report { ..report, owner_id: new.owner_id }
}
