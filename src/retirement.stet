// Decides whether a column may be retired.
import sql { Row }
import ./impact
import ./lineage { Link, Node, leads }
import ./trace { AnyPath, Search }

pub data SignOff is Row { owner_id: Int, is_signed: Bool }

// Each case names one of the reports or owners that stand in the way.
pub type Refusal = report_depends(Int) | owner_has_not_signed(Int)

// `links` are those into columns and live reports.
pub fn refusal(links: [Link], column_id: Int, sign_offs: [SignOff]) -> Refusal? {
  // No report is left with a path to a retired column, whoever has signed.
  claim every report_id: Int {
    every path: List<Link> {
      if leads(links, column_id, :influence, path, :report(report_id)) {
        result is some(:report_depends(_))
      }
    }
  }

  // No owner is passed over.
  claim if result is none {
    every sign_off in sign_offs { sign_off.is_signed }
  }

  // It's only refused for a reason that's true.
  claim if result is some(:report_depends(report_id)) {
    any path: AnyPath {
      leads(links, column_id, :influence, path.links, :report(report_id))
    }
  }

  claim if result is some(:owner_has_not_signed(owner_id)) {
    sign_offs.has(SignOff { owner_id, is_signed: false })
  }

  if impact.dependents(links, column_id).first() is some(report_id) {
    return :report_depends(report_id)
  }

  unsigned = try sign_offs.first_where(sign_off => not sign_off.is_signed)
  :owner_has_not_signed(unsigned.owner_id)
}

// Those of a table's unlisted columns on which nothing depends, apart from each other and retired
// columns. `links` are those into columns and live reports.
pub fn unused(links: [Link], unlisted: [Int], retired: [Int]) -> List<Int> {
  var users = Set.of(links.map(link => link.to))
  for id in unlisted + retired { _ = users.swap_remove(:column(id)) }

  // One search back from all of the users takes the place of one from each column.
  used = Search { links, starts: users.keys(), direction: :upstream, cargo: :influence }.run()
  unlisted.filter(id => not used.reaches(:column(id)))
}
