// Proposals to remove a column, and the sign-offs that they gather.
import error
import format
import json { Json }
import sql { Row, Rows }
import server/db { Page, Tx }
import server/http { Created }
import server/owned
import server/row_ids { Id }
import server/verbs { Verbs }
import ./access { Engineer, Member, Removals }
import ./columns { Column }
import ./earlier_proposals
import ./impact
import ./lineage { Link, leads }
import ./names { Note }
import ./retirement { Refusal, SignOff }
import ./walks

pub fn add_routes(edit router: http.Router<Text>) {
  router.change("POST /removals", add_removal)
  router.read("GET /removals", list_removals)
  router.query("GET /removals/:id", show_removal)
  router.query("GET /removals/:id/reports", list_reports)
  router.change("PUT /removals/:id/sign-off", sign_off)
  router.change("DELETE /removals/:id/sign-off", take_back)
  router.change("POST /removals/:id/withdraw", withdraw)
  router.change("POST /removals/:id/complete", complete)
}

type Status = open | withdrawn | completed
Status is Json
Status is Row

data Removal is Json, Row {
  id: Id<Removals>,
  column_id: Int,
  reason: Text,
  status: Status,
  proposed_by: Int,
  proposed_at: Moment,
  closed_by: Int?,
  closed_at: Moment?,
}

fn find(edit tx: Tx, id: Int) -> Removal { error.found(tx.find<Removal>(access.removals(), id)) }

fn find_open(edit tx: Tx, id: Int) -> Removal {
  removal = find(edit tx, id)
  if removal.status != :open {
    fail error.conflict("that removal is already {removal.status}", code: "removal_closed")
  }

  removal
}

// ## Proposing

data Proposal is Json { column_id: Int, reason: Note = "" }

fn add_removal(engineer: Engineer, edit tx: Tx, new: Proposal) -> Created<Removal> {
  // Every report that depends on the column, at any depth, is among those to be signed for.
  claim if succeeds {
    any walks.downstream(_, starts) returned loaded {
      starts == [new.column_id] and any access.ask_for_sign_offs(_, asked) returned _ {
        every report_id: Int {
          every path: List<Link> {
            if leads(loaded, new.column_id, :influence, path, :report(report_id)) {
              asked.has(report_id)
            }
          }
        }
      }
    }
  }

  // So is every report that was found on an earlier proposal.
  claim if succeeds {
    any earlier_proposals.reports_to_list(_, column_id) returned listed {
      column_id == new.column_id and any access.ask_for_sign_offs(_, asked) returned _ {
        every report_id in listed { asked.has(report_id) }
      }
    }
  }

  columns.check_not_retired(edit tx, "column_id", new.column_id)
  added = tx.execute_one<Removal>("""
    insert into {access.removals_for_engineer(engineer)} (column_id, reason, status, proposed_by)
    values ({new.column_id}, {new.reason}, 'open', {engineer.id})
    on conflict do nothing returning *
    """)
    else fail error.conflict("that column's removal is already proposed", code: "already_proposed")

  affected = impact.dependents(walks.downstream(edit tx, [new.column_id]), new.column_id)
  earlier = earlier_proposals.reports_to_list(edit tx, new.column_id)
  tx.execute(access.ask_for_sign_offs([added.id.value], affected + earlier))
  Created(added)
}

// Closes the open removal of each of these columns. None has more than one.
fn close(engineer: Engineer, edit tx: Tx, column_ids: [Int], status: Status) {
  tx.execute("""
    update {access.removals_for_engineer(engineer)}
    set status = {status}, closed_by = {engineer.id}, closed_at = now()
    where status = 'open' and column_id = any({column_ids})
    """)
}

fn withdraw(engineer: Engineer, edit tx: Tx, id: Int) -> Removal {
  column_id = find_open(edit tx, id).column_id
  close(engineer, edit tx, [column_id], :withdrawn)
  find(edit tx, id)
}

// ## Signing off

// One call covers all of the caller's reports that the removal lists so far.
fn set_signed(caller: Member, edit tx: Tx, id: Int, is_signed: Bool) {
  _ = find_open(edit tx, id)
  changed = tx.execute_and_count("""
    update {access.own_sign_offs(caller)}
    set signed_at = case when {is_signed} then coalesce(signed_at, now()) end
    where removal_id = {id}
    """)
  if changed == 0 {
    fail error.forbidden("only an affected report's owner signs off")
  }
}

fn sign_off(caller: Member, edit tx: Tx, id: Int) { set_signed(caller, edit tx, id, true) }

fn take_back(caller: Member, edit tx: Tx, id: Int) { set_signed(caller, edit tx, id, false) }

// ## Retiring the column

// Every column is retired here. Each has an open removal, which this completes.
fn retire(engineer: Engineer, edit tx: Tx, column_ids: [Int]) {
  close(engineer, edit tx, column_ids, :completed)
  tx.execute("""
    update {access.columns_for_engineer(engineer)} set retired_at = now() where id = any({column_ids})
    """)
}

fn explain(refusal: Refusal) -> error.Error {
  match refusal {
    :report_depends(id) =>
      error.conflict("report {id} is live, and depends on the column", code: "column_in_use")
    :owner_has_not_signed(id) =>
      error.conflict("account {id} hasn't signed off", code: "sign_off_missing")
  }
}

fn complete(engineer: Engineer, edit tx: Tx, id: Int) -> Removal {
  // It only succeeds if nothing stood in the way, among all the links and sign-offs that it loaded.
  claim if succeeds {
    any find_open(_, found_id) returned removal {
      found_id == id and any walks.downstream(_, starts) returned loaded {
        starts == [removal.column_id]
          and any Tx.all<SignOff>(_, _) returned sign_offs {
            retirement.refusal(loaded, removal.column_id, sign_offs) returned none
          }
      }
    }
  }

  column_id = find_open(edit tx, id).column_id
  links = walks.downstream(edit tx, [column_id])
  sign_offs = tx.all<SignOff>("""
    select owner_id, signed_at is not null as is_signed from {access.sign_offs()}
    where removal_id = {id} order by report_id
    """)
  if retirement.refusal(links, column_id, sign_offs) is some(refusal) { fail explain(refusal) }

  retire(engineer, edit tx, [column_id])
  find(edit tx, id)
}

// ## Retiring the columns that a definition doesn't list

const unlisted_reason: Str = "not in the table's definition"

// Those of the columns that are held for a sign-off, which either their open removal lacks or their
// next would.
fn held_among(edit tx: Tx, column_ids: [Int]) -> Set<Int> {
  Set.of(tx.all<Int>("""
    select column_id from {access.removals()}
    where status = 'open' and column_id = any({column_ids}) and exists (
      select 1 from {access.sign_offs()} where removal_id = removal.id and signed_at is null)
    union
    select column_id from {earlier_proposals.holding_back(column_ids)}
    """))
}

// Opens a removal for each of these columns that has none open.
fn propose_unlisted(engineer: Engineer, edit tx: Tx, column_ids: [Int]) {
  tx.execute("""
    insert into {access.removals_for_engineer(engineer)} (column_id, reason, status, proposed_by)
    select id, {unlisted_reason}::text, 'open', {engineer.id}
    from unnest({column_ids}::bigint[]) given (id) order by id
    on conflict do nothing
    """)
}

// Retires each of a table's unlisted columns that's unused, and returns their ids. One that's held
// for a sign-off stays, and so do those on which it depends.
pub fn retire_unused(engineer: Engineer, edit tx: Tx, unlisted: [Int]) -> List<Int> {
  // It retires just those that are unused, by the links that it loaded and the columns that it
  // found to be held.
  claim before retire(_, _, going) {
    any walks.downstream(_, starts) returned loaded {
      starts == unlisted and any retirement.unused(searched, candidates, _, held) returned found {
        searched == loaded
          and candidates == unlisted
          and going == found
          and any held_among(_, checked) returned found_held {
            checked == unlisted and identical(held, found_held)
          }
      }
    }
  }

  // No held column is left with a path from one that's retired.
  claim before retire(_, _, going) {
    any walks.downstream(_, starts) returned loaded {
      starts == unlisted and any held_among(_, _) returned held {
        every id in going {
          every held_id in held {
            every path: List<Link> { not leads(loaded, id, :influence, path, :column(held_id)) }
          }
        }
      }
    }
  }

  claim if succeeds {
    propose_unlisted(_, _, result) returned _ and retire(_, _, result) returned _
  }

  claim propose_unlisted.calls.size <= 1 and retire.calls.size <= 1

  links = walks.downstream(edit tx, unlisted)
  retired = columns.retired_among(edit tx, Set.of(links.flat_map(link => link.column_ids())).keys())
  held = held_among(edit tx, unlisted)
  unused = retirement.unused(links, unlisted, retired, held)
  propose_unlisted(engineer, edit tx, unused)
  retire(engineer, edit tx, unused)
  unused
}

// ## Looking

// `awaiting` is an account's id, and picks the open removals that it has yet to sign.
data Filter is http.Query { column_id: Int? = none, status: Status? = none, awaiting: Int? = none }

fn list_removals(_: Member, filter: Filter, paging: owned.Wanted<100>) -> Page<Removal> {
  var rows = access.removals()
  if filter.column_id is some(id) { rows = rows.where("column_id = {id}") }
  if filter.status is some(status) { rows = rows.where("status = {status}") }
  if filter.awaiting is some(owner_id) {
    unsigned = access.sign_offs().where("owner_id = {owner_id} and signed_at is null")
    rows = rows.where("status = 'open' and id in (select removal_id from {unsigned})")
  }

  db.page<Removal>(rows, "id", paging.page())
}

data Owner is Json, Row { id: Int, name: Text, reports: Int, has_signed: Bool }
data RemovalView is Json { removal: format.Flat<Removal>, column: Column, owners: List<Owner> }

fn show_removal(_: Member, edit tx: Tx, id: Int) -> RemovalView {
  removal = find(edit tx, id)
  owners = tx.all<Owner>("""
    select person.id, person.name, count(*) as reports, count(signed_at) = count(*) as has_signed
    from {access.sign_offs()} join {access.people()} person on person.id = sign_off.owner_id
    where removal_id = {id} group by person.id, person.name order by person.id
    """)
  RemovalView {
    column: columns.find(edit tx, removal.column_id),
    removal: format.Flat(removal),
    owners,
  }
}

data AffectedReport is Json, Row { report_id: Int, name: Text, owner_id: Int, signed_at: Moment? }

fn list_reports(
  _: Member,
  edit tx: Tx,
  id: Int,
  paging: owned.Wanted<100>,
) -> Page<AffectedReport> {
  _ = find(edit tx, id)
  rows: Rows<AffectedReport> = """
    select report_id, report.name, sign_off.owner_id, signed_at
    from {access.sign_offs()} join {access.reports()} on report.id = report_id
    where removal_id = {id}
    """
  tx.page<AffectedReport>(rows, "report_id", paging.page())
}
