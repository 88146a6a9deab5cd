// A live report comes to depend on more columns in three ways: a link is added, a table is defined,
// or the report is brought back. Each ends in `check_columns`, in the same transaction.
import error
import sql { Row }
import server/db { Tx }
import ./access
import ./earlier_proposals
import ./impact
import ./lineage { Link, Node, leads }
import ./reports
import ./rewiring { Rewiring }
import ./walks

// Whether the report has been checked against the columns behind `node`, and passed.
spec fn was_checked(report_id: Int, node: Node) -> Bool {
  any now_depend_on(_, report_ids, from) returned _ { report_ids.has(report_id) and from == node }
}

pub fn after_new_link(edit tx: Tx, from_column: Int, to: Node) {
  // Every live report that the new link leads to, at any depth, is checked.
  claim if succeeds and to is :column(id) {
    any walks.downstream(_, starts) returned loaded {
      starts == [id] and every report_id: Int {
        every path: List<Link> {
          if leads(loaded, id, :influence, path, :report(report_id)) {
            was_checked(report_id, :column(from_column))
          }
        }
      }
    }
  }

  claim if succeeds and to is :report(id) {
    was_checked(id, :column(from_column)) or any reports.find(_, found_id) returned report {
      found_id == id and report.status == :archived
    }
  }

  dependents: List<Int> = match to {
    :column(id) => impact.dependents(walks.downstream(edit tx, [id]), id)
    :report(id) => if reports.find(edit tx, id).status == :live { [id] } else { [] }
  }

  if not dependents.is_empty() { now_depend_on(edit tx, dependents, :column(from_column)) }
}

pub fn after_going_live(edit tx: Tx, report_id: Int) {
  claim if succeeds { was_checked(report_id, :report(report_id)) }

  now_depend_on(edit tx, [report_id], :report(report_id))
  removal_ids = earlier_proposals.removals_to_join(edit tx, report_id)
  if not removal_ids.is_empty() {
    tx.execute(access.ask_for_sign_offs(removal_ids, [report_id]))
  }
}

// `report_ids` are the live reports that depend on a changed column, and the rewiring has every
// link that leads to them.
pub fn after_rewiring(edit tx: Tx, rewiring: Rewiring, report_ids: [Int]) {
  // Every column that they now depend on, at any depth, is checked.
  claim if succeeds and not report_ids.is_empty() {
    any check_columns(_, checked) returned _ {
      every report_id in report_ids {
        every column_id: Int {
          every path: List<Link> {
            if leads(rewiring.after, column_id, :influence, path, :report(report_id)) {
              checked.has(column_id)
            }
          }
        }
      }
    }
  }

  if report_ids.is_empty() { return }

  removals = check_columns(edit tx, rewiring.columns_behind(report_ids))

  // Unlike with one new link, each report depends on only some of those columns. It has been asked
  // for any that it already did, so this finds just the ones that it gains.
  sources: List<List<Int>> = removals.map(removal => [removal.column_id])
  gains = rewiring.gains(:influence, sources, sources, report_ids)
  for mark, removal in removals {
    asked = gains.filter_map((id, marks) => if marks.has(mark) { id } else { none })
    if asked.is_empty() { continue }

    // `execute` would only queue this. Postgres would then hear nothing for the whole of the loop,
    // and it ends a transaction that's idle for 3 s.
    _ = tx.execute_and_count(access.ask_for_sign_offs([removal.id], asked))
  }
}

// These live reports now depend on every column that `node` does.
fn now_depend_on(edit tx: Tx, report_ids: [Int], node: Node) {
  removals = check_columns(edit tx, walks.visited_columns(node, walks.upstream(edit tx, node)))
  if not removals.is_empty() {
    tx.execute(access.ask_for_sign_offs(removals.map(removal => removal.id), report_ids))
  }
}

data OpenRemoval is Row { id: Int, column_id: Int }

// Live reports now depend on these columns. Fails with 409 if one is retired, and otherwise returns
// their open removals, for which the reports' owners have to be asked.
fn check_columns(edit tx: Tx, column_ids: [Int]) -> List<OpenRemoval> {
  retired = tx.one<Int>("""
    select id from {access.columns()} where retired_at is not null and id = any({column_ids})
    order by id limit 1
    """)
  if retired is some(id) {
    fail error.conflict(
      "a live report would depend on column {id}, which is retired",
      code: "column_retired",
    )
  }

  tx.all<OpenRemoval>("""
    select id, column_id from {access.removals()}
    where status = 'open' and column_id = any({column_ids}) order by id
    """)
}
