// What follows once a definition has replaced links: columns keep labels, new dependencies are
// checked, and the reports that it affects are found.
import bitset { BitSet }
import server/db { Tx }
import ./access { Member }
import ./dependencies
import ./kept_labels { NumberedLabels }
import ./lineage { Link, Node, leads }
import ./links { Replaced }
import ./paging
import ./rewiring { Rewiring }
import ./trace { Search, Trace }
import ./walks

// `kept` has labels by column, and `newly_exposed` by report. Both leave out those that have none.
pub data Consequences {
  labels: NumberedLabels,
  kept: Map<Int, BitSet>,
  newly_exposed: Map<Int, BitSet>,
  affected_count: Size,
  first_affected: List<Reached>,
}

// Fails with 409 if a column has no room for the labels that it has to keep, or else if a live
// report would depend on a retired column.
pub fn follow(caller: Member, edit tx: Tx, replaced: Replaced) -> Consequences {
  // It looks at the labels that the removed links' targets have to keep.
  claim if succeeds {
    any kept_labels.save_for_rewiring(_, _, judged, _) returned _ {
      judged.removed == replaced.removed
    }
  }

  // Every live report that depends on a changed column is checked.
  claim if succeeds {
    any walks.downstream(_, starts) returned loaded {
      starts == replaced.changed and any dependencies.after_rewiring(_, _, checked) returned _ {
        every column_id in starts {
          every report_id: Int {
            every path: List<Link> {
              if leads(loaded, column_id, :influence, path, :report(report_id)) {
                checked.has(report_id)
              }
            }
          }
        }
      }
    }
  }

  ahead = walks.downstream(edit tx, replaced.changed)
  search = from_columns(ahead, replaced.changed)
  onward = search.run()
  report_ids = onward.reports()

  rewiring = load_rewiring(edit tx, replaced, report_ids)
  labels = NumberedLabels.load(edit tx, rewiring)
  kept = kept_labels.save_for_rewiring(caller, edit tx, rewiring, labels)
  dependencies.after_rewiring(edit tx, rewiring, report_ids)

  newly_exposed = labels.newly_exposed(rewiring, kept, report_ids)
  first_affected = first_reached(onward, Set.of(newly_exposed.keys()))
  Consequences { labels, kept, newly_exposed, affected_count: report_ids.size, first_affected }
}

// Starting from the removed links too finds all that led to those reports before.
fn load_rewiring(edit tx: Tx, replaced: Replaced, report_ids: [Int]) -> Rewiring {
  loose_ends = replaced.removed.flat_map(link => link.column_ids())
  behind = walks.upstream_of_all(edit tx, loose_ends, report_ids)
  Rewiring(behind, replaced.added_ids, replaced.removed)
}

// A search along every link, from all of these columns at once.
fn from_columns(links: [Link], column_ids: [Int]) -> Search {
  claim every path: List<Link> {
    every id: Int {
      result.is_path(path, :report(id))
        == column_ids.any(column_id => leads(links, column_id, :influence, path, :report(id)))
    }
  }

  starts = column_ids.map(id => Node.column(id))
  Search { links, starts, direction: :downstream, cargo: :influence }
}

pub data Reached { report_id: Int, path: List<Link> }

spec fn comes_before(urgent: Set<Int>, id: Int, other: Int) -> Bool {
  if urgent.has(id) == urgent.has(other) { id < other } else { urgent.has(id) }
}

// The first page of the reports that the trace reached, with the `urgent` ones before the rest.
fn first_reached(trace: Trace, urgent: Set<Int>) -> List<Reached> {
  // Each is listed once, in order, and none is left out for one that comes after it.
  claim every j in 0..result.size {
    every i in 0..j {
      comes_before(urgent, result[i].report_id, result[j].report_id)
    }
  }

  claim every id: Int {
    if trace.reaches(:report(id)) and not result.any(item => item.report_id == id) {
      every item in result { comes_before(urgent, item.report_id, id) }
    }
  }

  // Its path is real, and none from any start is shorter.
  claim every item in result {
    trace.search.is_path(item.path, :report(item.report_id)) and every other: List<Link> {
      if trace.search.is_path(other, :report(item.report_id)) { item.path.size <= other.size }
    }
  }

  all = trace.reports()
  ids = all.filter(id => urgent.has(id)) + all.filter(id => not urgent.has(id))
  count = paging.first_page_size(ids.map(id => trace.path_size(:report(id))))
  ids[..count].map(report_id => Reached { report_id, path: trace.path_to(:report(report_id)) })
}
