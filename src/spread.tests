import random
import ./graphs { link }
import ./lineage { Kind }

test "each mark gets to just the nodes that a search for it finds" (seed: u32, cargo: Cargo) {
  var rng = random.new(seed)
  nodes = List.filled_by(12, id => if id < 9 { Node.column(id) } else { Node.report(id) })
  links = List.filled_by(rng.below(30), id => {
    (from, to) = (rng.below(9), nodes[rng.below(12)])
    link(from, Kind.all[rng.below(5)], to, id, is_approved: rng.below(2) == 0)
  })

  sources: List<List<Int>> =
    List.filled_by(rng.below(70), _ => List.filled_by(rng.below(3), _ => Int(rng.below(9))))
  spread = Spread(links, cargo, sources)
  for mark, ids in sources {
    starts = ids.map(id => Node.column(id))
    trace = Search { links, starts, direction: :downstream, cargo }.run()
    for node in nodes { expect spread.at(node).has(mark) == trace.reaches(node) }
  }
}

test "a node gains the marks that didn't get to it before" {
  sources: List<List<Int>> = [[1], [2], [3]]
  before = Spread([link(1, :copied, :column(4)), link(2, :copied, :column(4))], :labels, sources)
  after = Spread([link(2, :copied, :column(4)), link(3, :copied, :column(4))], :labels, sources)
  expect after.gained(before, :column(4)).list() == [2]
  expect after.gained(before, :column(5)).is_empty()
}

test "a node comes after all that lead to it, whatever the order of the starts" {
  links = [
    link(1, :copied, :column(4)),
    link(1, :copied, :column(2)),
    link(2, :copied, :column(3)),
    link(3, :copied, :column(4)),
  ]
  starts = each([1, 2, 3], [3, 2, 1], [2, 1, 3]).map(id => Node.column(id))
  search = Search { links, starts, direction: :downstream, cargo: :labels }
  expect upstream_first(search.links_by_entry(), search.starts)
    == [1, 2, 3, 4].map(id => Node.column(id))
}
