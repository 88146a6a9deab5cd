// What becomes of labels and dependencies when many links are removed and added in one step. Only
// the links before and the links after count.
import bitset { BitSet }
import ./lineage { Cargo, Link, Node, leads }
import ./spread { Spread, gets_to, goes_on, is_due, starts_at }
import ./trace { AnyPath }

pub type Rewiring {
  pub readonly before: List<Link>,
  pub readonly after: List<Link>,
  pub readonly removed: List<Link>,
}
  claim every link in @before { @after.has(link) or @removed.has(link) }
  claim every link in @removed { link.to is :column(_) }

pub spec fn has(marks: Map<Int, BitSet>, id: Int, mark: Int) -> Bool {
  marks.get(id) is some(set) and set.has(mark)
}

pub fn Rewiring.new(
  take after: List<Link>,
  added_ids: Set<Int>,
  take removed: List<Link>,
) -> Rewiring {
  require removed.all(link => link.to is :column(_))
  claim result.after == old after and result.removed == old removed
  claim every link: Link {
    result.before.has(link)
      == (result.removed.has(link) or result.after.has(link) and not added_ids.has(link.id))
  }

  Rewiring { before: after.filter(link => not added_ids.has(link.id)) + removed, after, removed }
}

// Whether a removed link brought the column a label that the resulting links don't, before any
// labels are kept. Label n is on the columns in `sources[n]`.
spec fn Rewiring.must_keep(self, sources: [List<Int>], id: Int, label: Int) -> Bool {
  not is_due(@after, :labels, sources, label, :column(id)) and any link in @removed {
    link.to == :column(id)
      and link.carries(:labels)
      and is_due(@before, :labels, sources, label, :column(link.from_column))
  }
}

// The labels to keep, for each column that has any.
pub fn Rewiring.labels_to_keep(self, sources: [List<Int>]) -> Map<Int, BitSet> {
  claim every id: Int {
    every label: Int { has(result, id, label) == @must_keep(sources, id, label) }
  }

  claim every _, labels in result { not labels.is_empty() }

  var kept = Map<Int, BitSet>()
  if @removed.is_empty() { return kept }

  (before, after) = (Spread(@before, :labels, sources), Spread(@after, :labels, sources))
  for at, link in @removed {
    invariant every id: Int {
      every label: Int {
        has(kept, id, label)
          == (not after.has(:column(id), label) and any gone in @removed[..at] {
            gone.to == :column(id)
              and gone.carries(:labels)
              and before.has(:column(gone.from_column), label)
          })
      }
    }

    if link.to is :column(id) and link.carries(:labels) {
      var lost = before.at(:column(link.from_column))
      lost.remove_all(after.at(link.to))
      if not lost.is_empty() { kept.get_or_insert(id, BitSet.new()).add_all(lost) }
    }
  }

  kept
}

// For each report that has any, the marks that get to it now and didn't before. Mark n started from
// the columns in `old_sources[n]`, and now starts from those in `new_sources[n]`.
pub fn Rewiring.gains(
  self,
  cargo: Cargo,
  old_sources: [List<Int>],
  new_sources: [List<Int>],
  report_ids: [Int],
) -> Map<Int, BitSet> {
  claim every id: Int {
    every mark: Int {
      has(result, id, mark)
        == (report_ids.has(id)
          and is_due(@after, cargo, new_sources, mark, :report(id))
          and not is_due(@before, cargo, old_sources, mark, :report(id)))
    }
  }

  claim every _, marks in result { not marks.is_empty() }

  var gains = Map<Int, BitSet>()
  if report_ids.is_empty() { return gains }

  (before, after) = (Spread(@before, cargo, old_sources), Spread(@after, cargo, new_sources))
  for at, id in report_ids {
    invariant every other: Int {
      every mark: Int {
        has(gains, other, mark)
          == (report_ids[..at].has(other)
            and after.has(:report(other), mark)
            and not before.has(:report(other), mark))
      }
    }

    gained = after.gained(before, :report(id))
    if not gained.is_empty() { gains[id] = gained }
  }

  gains
}

// The columns that have each label of their own, once those labels are kept.
pub fn with_kept(sources: [List<Int>], kept: Map<Int, BitSet>) -> List<List<Int>> {
  claim result.size == sources.size
  claim every label in 0..sources.size {
    every id: Int {
      result[label].has(id) == (sources[label].has(id) or has(kept, id, label))
    }
  }

  keepers = kept.keys()
  List.filled_by(sources.size, label => sources[label] + keepers.filter(id => kept[id].has(label)))
}

// If the columns keep those labels, no column or report loses one.
pub proof fn no_label_is_lost(rewiring: Rewiring, sources: [List<Int>], label: Int, node: Node) {
  require is_due(rewiring.before, :labels, sources, label, node)
  claim if rewiring.labels_to_keep(sources) returns kept and with_kept(sources, kept) returns now {
    gets_to(rewiring.after, :labels, now[label], node)
  }

  prove every holders: List<Int> {
    if rewiring.are_holders(sources, holders, label) {
      gets_to(rewiring.after, :labels, holders, node)
    }
  } by {
    follows_all(rewiring, sources, holders, label, node)
  }
}

// Whether these columns are the label's sources and those that have to keep it.
spec fn Rewiring.are_holders(self, sources: [List<Int>], holders: [Int], label: Int) -> Bool {
  0 <= label < sources.size
    and (every id in sources[label] { holders.has(id) })
    and (every id: Int {
      if @must_keep(sources, id, label) { holders.has(id) }
    })
}

proof fn follows_all(
  rewiring: Rewiring,
  sources: [List<Int>],
  holders: [Int],
  label: Int,
  node: Node,
) {
  require rewiring.are_holders(sources, holders, label)
  claim if gets_to(rewiring.before, :labels, sources[label], node) {
    gets_to(rewiring.after, :labels, holders, node)
  }

  prove every id in sources[label] {
    every path: AnyPath {
      if leads(rewiring.before, id, :labels, path.links, node) {
        gets_to(rewiring.after, :labels, holders, node)
      }
    }
  } by {
    follows(rewiring, sources, holders, label, id, path.links, node)
  }
}

// A path's last link either stays, or its target gets the label another way or keeps it.
proof fn follows(
  rewiring: Rewiring,
  sources: [List<Int>],
  holders: [Int],
  label: Int,
  source_id: Int,
  path: [Link],
  node: Node,
) {
  require rewiring.are_holders(sources, holders, label), sources[label].has(source_id)
  require leads(rewiring.before, source_id, :labels, path, node)
  claim gets_to(rewiring.after, :labels, holders, node)

  starts_at(rewiring.after, :labels, holders, node)
  last = path.last() else return
  rest = AnyPath { links: path[..path.size - 1] }
  prove leads(rewiring.before, source_id, :labels, rest.links, :column(last.from_column))
  if rewiring.after.has(last) {
    follows(
      rewiring,
      sources,
      holders,
      label,
      source_id,
      path[..path.size - 1],
      :column(last.from_column),
    )
    goes_on(rewiring.after, :labels, holders, last)
  }
}
