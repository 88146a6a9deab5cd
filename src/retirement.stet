// Decides whether a column may be retired.
import sql { Row }
import ./impact
import ./lineage { Link, Node, leads }
import ./trace { AnyPath, Search }

pub data SignOff is Row { owner_id: Int, is_signed: Bool }

// Each case names one of the reports or owners that stand in the way.
pub type Refusal = report_depends(Int) | owner_has_not_signed(Int)

// `links` are those into columns and live reports.
pub fn refusal(links: [Link], column_id: Int, sign_offs: [SignOff]) -> Refusal? {
  // No report is left with a path to a retired column, whoever has signed.
  claim every report_id: Int {
    every path: List<Link> {
      if leads(links, column_id, :influence, path, :report(report_id)) {
        result is some(:report_depends(_))
      }
    }
  }

  // No owner is passed over.
  claim if result is none {
    every sign_off in sign_offs { sign_off.is_signed }
  }

  // It's only refused for a reason that's true.
  claim if result is some(:report_depends(report_id)) {
    any path: AnyPath {
      leads(links, column_id, :influence, path.links, :report(report_id))
    }
  }

  claim if result is some(:owner_has_not_signed(owner_id)) {
    sign_offs.has(SignOff { owner_id, is_signed: false })
  }

  if impact.dependents(links, column_id).first() is some(report_id) {
    return :report_depends(report_id)
  }

  unsigned = try sign_offs.first_where(sign_off => not sign_off.is_signed)
  :owner_has_not_signed(unsigned.owner_id)
}

// Whether a column is in use if this node depends on it.
spec fn is_user(node: Node, unlisted: [Int], retired: [Int], held: Set<Int>) -> Bool {
  match node {
    :report(_) => true
    :column(id) => held.has(id) or (not unlisted.has(id) and not retired.has(id))
  }
}

// Those of a table's unlisted columns on which nothing depends, apart from each other and retired
// columns. Those in `held` have to stay, so they count as in use. `links` are those into columns
// and live reports.
pub fn unused(links: [Link], unlisted: [Int], retired: [Int], held: Set<Int>) -> List<Int> {
  claim every id in result { unlisted.has(id) and not held.has(id) }

  // No report is left with a path from a column that's dropped.
  claim every id in result {
    every report_id: Int {
      every path: List<Link> { not leads(links, id, :influence, path, :report(report_id)) }
    }
  }

  // Nor is any column that stays, unless it's one of the unlisted and isn't held.
  claim every id in result {
    every other: Int {
      every path: List<Link> {
        if leads(links, id, :influence, path, :column(other)) {
          not held.has(other) and (unlisted.has(other) or retired.has(other))
        }
      }
    }
  }

  // One is only left out for a reason that's true.
  claim every id in unlisted {
    result.has(id) or held.has(id) or any node: Node {
      is_user(node, unlisted, retired, held)
        and any path: AnyPath { leads(links, id, :influence, path.links, node) }
    }
  }

  spare = Set.of(unlisted + retired).difference(held)
  users =
    Set.of(links.map(link => link.to).filter(node => not (node is :column(id) and spare.has(id))))

  // One search back from all of the users takes the place of one from each column.
  search = Search { links, starts: users.keys(), direction: :upstream, cargo: :influence }
  used = search.run()
  prove every node: Node {
    search.starts.has(node)
      == (is_user(node, unlisted, retired, held) and links.any(link => link.to == node))
  }

  // A path from a column to a user, read backward, is one that the search takes.
  prove every id in unlisted {
    every node: Node {
      every path: List<Link> {
        if not held.has(id)
            and is_user(node, unlisted, retired, held)
            and leads(links, id, :influence, path, node) {
          used.reaches(:column(id))
        }
      }
    }
  } by {
    prove search.is_path(path.reversed(), :column(id))
  }

  // And each path that the search takes, read backward, leads to a user.
  prove every id in unlisted {
    every path: AnyPath {
      if not held.has(id) and search.is_path(path.links, :column(id)) {
        any node: Node {
          is_user(node, unlisted, retired, held)
            and any onward: AnyPath { leads(links, id, :influence, onward.links, node) }
        }
      }
    }
  } by {
    spec onward = AnyPath { links: path.links.reversed() }
    prove leads(links, id, :influence, onward.links, path.links[0].to)
  }

  unlisted.filter(id => not held.has(id) and not used.reaches(:column(id)))
}
