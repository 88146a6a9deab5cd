import ./graphs { link }

// Column 1 has label 0, and column 2 has label 1.
const sources: List<List<Int>> = [[1], [2]]

fn listed(marks: Map<Int, BitSet>) -> List<(Int, List<Size>)> {
  marks.map((id, numbers) => (id, numbers.list()))
}

fn kept_by(rewiring: Rewiring) -> List<(Int, List<Size>)> {
  listed(rewiring.labels_to_keep(sources))
}

test "a column keeps nothing that a new link brings it" {
  removed = [
    link(1, :copied, :column(3), id: 1),
    link(3, :copied, :column(4), id: 2),
    link(2, :copied, :column(4), id: 3),
  ]
  after = [link(1, :copied, :column(4), id: 4), link(4, :copied, :column(3), id: 5)]
  expect kept_by(Rewiring(after, Set.of([4, 5]), removed)) == [(4, [1])]
}

test "a column keeps a label even if another that keeps it would pass it on" {
  removed = [link(1, :copied, :column(3), id: 1), link(1, :copied, :column(4), id: 2)]
  expect kept_by(Rewiring([link(3, :copied, :column(4), id: 3)], Set(), removed))
    == [(3, [0]), (4, [0])]
}

test "a column keeps no label that the removed link didn't bring" {
  removed = [
    link(1, :copied, :column(3), id: 1),
    link(1, :filters, :column(4), id: 2),
    link(5, :copied, :column(4), id: 3),
  ]
  after = [link(3, :copied, :column(4), id: 4), link(2, :copied, :column(5), id: 5)]
  expect kept_by(Rewiring(after, Set.of([5]), removed)) == [(3, [0])]
}

test "a report gains only what didn't get to it before" {
  after = [
    link(3, :copied, :report(1), id: 1),
    link(1, :copied, :column(3), id: 2),
    link(2, :joins, :column(3), id: 3),
  ]
  rewiring = Rewiring(after, Set.of([2, 3]), [link(1, :filters, :column(3), id: 4)])
  expect listed(rewiring.gains(:labels, sources, sources, [1, 2])) == [(1, [0])]
  expect listed(rewiring.gains(:influence, sources, sources, [1, 2])) == [(1, [1])]
}
