import ./graphs { link, listed }

// Column 1 has label 0, and column 2 has label 1.
const sources: List<List<Int>> = [[1], [2]]

test "a report gains only what didn't get to it before" {
  after = [
    link(3, :copied, :report(1), id: 1),
    link(1, :copied, :column(3), id: 2),
    link(2, :joins, :column(3), id: 3),
  ]
  rewiring = Rewiring(after, Set.of([2, 3]), [link(1, :filters, :column(3), id: 4)])
  expect listed(rewiring.gains(:labels, sources, sources, [1, 2])) == [(1, [0])]
  expect listed(rewiring.gains(:influence, sources, sources, [1, 2])) == [(1, [1])]
}
