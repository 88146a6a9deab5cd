// What becomes of labels and dependencies when many links are removed and added in one step. Only
// the links before and the links after count.
import bitset { BitSet }
import ./lineage { Cargo, Link }
import ./spread { Spread }

pub type Rewiring {
  pub readonly before: List<Link>,
  pub readonly after: List<Link>,
  pub readonly removed: List<Link>,
}

pub fn Rewiring.new(
  take after: List<Link>,
  added_ids: Set<Int>,
  take removed: List<Link>,
) -> Rewiring {
  Rewiring { before: after.filter(link => not added_ids.has(link.id)) + removed, after, removed }
}

// Label n is on the columns in `sources[n]`. Returns the labels that each column has to keep: those
// that a removed link brought it, and that don't get to it afterward unless some column keeps them.
pub fn Rewiring.labels_to_keep(self, sources: [List<Int>]) -> Map<Int, BitSet> {
  var kept = Map<Int, BitSet>()
  if @removed.is_empty() { return kept }

  (before, after) = (Spread(@before, :labels, sources), Spread(@after, :labels, sources))
  for link in @removed {
    if link.to is :column(id) and link.carries(:labels) {
      var lost = before.at(:column(link.from_column))
      lost.remove_all(after.at(link.to))
      if not lost.is_empty() { kept.get_or_insert(id, BitSet.new()).add_all(lost) }
    }
  }

  kept
}

// For each report that has any, the marks that get to it now and didn't before. Mark n started from
// the columns in `old_sources[n]`, and now starts from those in `new_sources[n]`.
pub fn Rewiring.gains(
  self,
  cargo: Cargo,
  old_sources: [List<Int>],
  new_sources: [List<Int>],
  report_ids: [Int],
) -> Map<Int, BitSet> {
  var gains = Map<Int, BitSet>()
  if report_ids.is_empty() { return gains }

  (before, after) = (Spread(@before, cargo, old_sources), Spread(@after, cargo, new_sources))
  for id in report_ids {
    gained = after.gained(before, :report(id))
    if not gained.is_empty() { gains[id] = gained }
  }

  gains
}
