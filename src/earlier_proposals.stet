// Withdrawing a proposal and making it again mustn't spare anyone from signing. So once a proposal
// for a column has listed a report, every later one lists it too, as soon as it's live, whether or
// not it still depends on the column.
//
// That comes up at the three moments below. Each has its own statement, since each starts from
// other rows, and has to reach the rest by an index.
import sql { Rows }
import server/db { Tx }
import ./access

// When a proposal is made: the live reports that it has to list. These are lookups and not joins,
// for the reason in walks.stet.
pub fn reports_to_list(edit tx: Tx, column_id: Int) -> List<Int> {
  proposals = access.removals().where("column_id = {column_id}")
  tx.all<Int>("""
    select distinct listed.report_id from {proposals}, lateral (
      select report_id from {access.sign_offs()} where removal_id = removal.id offset 0
    ) listed
    where (select report.status from {access.reports()} where report.id = listed.report_id) = 'live'
    """)
}

// When a report is brought back: the open removals that have to list it, and may have been proposed
// while it was archived.
pub fn removals_to_join(edit tx: Tx, report_id: Int) -> List<Int> {
  listings = access.sign_offs().where("report_id = {report_id}")
  earlier = access.removals().where("id in (select removal_id from {listings})")
  tx.all<Int>("""
    select id from {access.removals()}
    where status = 'open' and column_id in (select column_id from {earlier})
    """)
}

// When a definition would retire columns: the proposals that hold back one of these. It has none
// open, and its next would have to list a report.
pub fn holding_back(column_ids: [Int]) -> Rows<access.Removals> {
  open = access.removals().where("status = 'open'")
  live = access.reports().where("status = 'live'")
  access.removals().where("""
    column_id = any({column_ids}) and column_id not in (select column_id from {open}) and exists (
      select 1 from {access.sign_offs()} join {live} on report.id = report_id
      where removal_id = removal.id)
    """)
}
