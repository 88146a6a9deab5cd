import ./lineage { Kind, Node }

fn link(id: Int, from_column: Int, to: Node, kind: Kind = :copied) -> Link {
  Link { id, from_column, to, kind, is_approved: false }
}

// Column 1 has label 0, and column 2 has label 1.
const sources: List<List<Int>> = [[1], [2]]

fn listed(marks: Map<Int, BitSet>) -> List<(Int, List<Size>)> {
  marks.map((id, numbers) => (id, numbers.list()))
}

fn kept_by(rewiring: Rewiring) -> List<(Int, List<Size>)> {
  listed(rewiring.labels_to_keep(sources))
}

test "a column keeps nothing that a new link brings it" {
  removed = [link(1, 1, :column(3)), link(2, 3, :column(4)), link(3, 2, :column(4))]
  after = [link(4, 1, :column(4)), link(5, 4, :column(3))]
  expect kept_by(Rewiring(after, Set.of([4, 5]), removed)) == [(4, [1])]
}

test "a column keeps a label even if another that keeps it would pass it on" {
  removed = [link(1, 1, :column(3)), link(2, 1, :column(4))]
  expect kept_by(Rewiring([link(3, 3, :column(4))], Set(), removed)) == [(3, [0]), (4, [0])]
}

test "a column keeps no label that the removed link didn't bring" {
  removed = [link(1, 1, :column(3)), link(2, 1, :column(4), :filters), link(3, 5, :column(4))]
  after = [link(4, 3, :column(4)), link(5, 2, :column(5))]
  expect kept_by(Rewiring(after, Set.of([5]), removed)) == [(3, [0])]
}

test "a report gains only what didn't get to it before" {
  after = [link(1, 3, :report(1)), link(2, 1, :column(3)), link(3, 2, :column(3), :joins)]
  rewiring = Rewiring(after, Set.of([2, 3]), [link(4, 1, :column(3), :filters)])
  expect listed(rewiring.gains(:labels, sources, sources, [1, 2])) == [(1, [0])]
  expect listed(rewiring.gains(:influence, sources, sources, [1, 2])) == [(1, [1])]
}
