import random
import ./graphs { link, listed }
import ./lineage { Kind }

// Column 1 has label 0, and column 2 has label 1.
const on_columns: List<List<Int>> = [[1], [2]]

fn kept_by(rewiring: Rewiring) -> List<(Int, List<Size>)> {
  listed(by_rewiring(rewiring, on_columns))
}

test "a column keeps nothing that a new link brings it" {
  removed = [
    link(1, :copied, :column(3), id: 1),
    link(3, :copied, :column(4), id: 2),
    link(2, :copied, :column(4), id: 3),
  ]
  after = [link(1, :copied, :column(4), id: 4), link(4, :copied, :column(3), id: 5)]
  expect kept_by(Rewiring(after, Set.of([4, 5]), removed)) == [(4, [1])]
}

test "a column keeps a label even if another that keeps it would pass it on" {
  removed = [link(1, :copied, :column(3), id: 1), link(1, :copied, :column(4), id: 2)]
  expect kept_by(Rewiring([link(3, :copied, :column(4), id: 3)], Set(), removed))
    == [(3, [0]), (4, [0])]
}

test "a column keeps no label that the removed link didn't bring" {
  removed = [
    link(1, :copied, :column(3), id: 1),
    link(1, :filters, :column(4), id: 2),
    link(5, :copied, :column(4), id: 3),
  ]
  after = [link(3, :copied, :column(4), id: 4), link(2, :copied, :column(5), id: 5)]
  expect kept_by(Rewiring(after, Set.of([5]), removed)) == [(3, [0])]
}

test "both searches keep the same labels, whichever link is removed" (seed: u32) {
  var rng = random.new(seed)
  links = List.filled_by(1 + rng.below(12), id => {
    (from, to) = (rng.below(6), Node.column(rng.below(6)))
    link(from, Kind.all[rng.below(5)], to, id, is_approved: rng.below(2) == 0)
  })

  for removed in links {
    rewiring = Rewiring(links.filter(other => other != removed), Set(), [removed])
    expect by_one_link(links, removed, on_columns)
      == kept_by(rewiring).flat_map(kept => kept.1).map(n => Int(n))
  }
}
