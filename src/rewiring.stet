// Many links that are removed and added in one step, and what gets to reports because of that. Only
// the links before and the links after count.
import bitset { BitSet }
import ./lineage { Cargo, Link, Node, leads }
import ./spread { Spread, is_due }
import ./trace { Search }

pub type Rewiring {
  pub readonly before: List<Link>,
  pub readonly after: List<Link>,
  pub readonly removed: List<Link>,
}
  claim every link in @before { @after.has(link) or @removed.has(link) }
  claim every link in @removed { link.to is :column(_) }

pub spec fn has(marks: Map<Int, BitSet>, id: Int, mark: Int) -> Bool {
  marks.get(id) is some(set) and set.has(mark)
}

pub fn Rewiring.new(
  take after: List<Link>,
  added_ids: Set<Int>,
  take removed: List<Link>,
) -> Rewiring {
  require removed.all(link => link.to is :column(_))
  claim result.after == old after and result.removed == old removed
  claim every link: Link {
    result.before.has(link)
      == (result.removed.has(link) or result.after.has(link) and not added_ids.has(link.id))
  }

  Rewiring { before: after.filter(link => not added_ids.has(link.id)) + removed, after, removed }
}

// For each report that has any, the marks that get to it now and didn't before. Mark n started from
// the columns in `old_sources[n]`, and now starts from those in `new_sources[n]`.
pub fn Rewiring.gains(
  self,
  cargo: Cargo,
  old_sources: [List<Int>],
  new_sources: [List<Int>],
  report_ids: [Int],
) -> Map<Int, BitSet> {
  claim every id: Int {
    every mark: Int {
      has(result, id, mark)
        == (report_ids.has(id)
          and is_due(@after, cargo, new_sources, mark, :report(id))
          and not is_due(@before, cargo, old_sources, mark, :report(id)))
    }
  }

  claim every _, marks in result { not marks.is_empty() }

  var gains = Map<Int, BitSet>()
  if report_ids.is_empty() { return gains }

  (before, after) = (Spread(@before, cargo, old_sources), Spread(@after, cargo, new_sources))
  for at, id in report_ids {
    invariant every other: Int {
      every mark: Int {
        has(gains, other, mark)
          == (report_ids[..at].has(other)
            and after.has(:report(other), mark)
            and not before.has(:report(other), mark))
      }
    }

    gained = after.gained(before, :report(id))
    if not gained.is_empty() { gains[id] = gained }
  }

  gains
}

// The ids of the columns that any of these reports depends on, by the resulting links.
pub fn Rewiring.columns_behind(self, report_ids: [Int]) -> List<Int> {
  claim every report_id in report_ids {
    every column_id: Int {
      every path: List<Link> {
        if leads(@after, column_id, :influence, path, :report(report_id)) { result.has(column_id) }
      }
    }
  }

  starts = report_ids.map(id => Node.report(id))
  search = Search { links: @after, starts, direction: :upstream, cargo: :influence }
  trace = search.run()
  prove every report_id in report_ids {
    every column_id: Int {
      every path: List<Link> {
        if leads(@after, column_id, :influence, path, :report(report_id)) {
          trace.reaches(:column(column_id))
        }
      }
    }
  } by {
    prove search.is_path(path.reversed(), :column(column_id))
  }

  trace.columns()
}
