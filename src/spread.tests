import random
import ./lineage { Kind }

fn copied(from_column: Int, to: Int) -> Link {
  Link { id: from_column, from_column, to: :column(to), kind: :copied, is_approved: false }
}

test "each mark gets to just the nodes that a search for it finds" (seed: u32, cargo: Cargo) {
  var rng = random.new(seed)
  nodes = List.filled_by(12, id => if id < 9 { Node.column(id) } else { Node.report(id) })
  links = List.filled_by(rng.below(30), id => Link {
    id,
    from_column: rng.below(9),
    to: nodes[rng.below(12)],
    kind: Kind.all[rng.below(5)],
    is_approved: rng.below(2) == 0,
  })

  sources: List<List<Int>> =
    List.filled_by(rng.below(70), _ => List.filled_by(rng.below(3), _ => Int(rng.below(9))))
  spread = Spread(links, cargo, sources)
  for mark, ids in sources {
    starts = ids.map(id => Node.column(id))
    trace = Search { links, starts, direction: :downstream, cargo }.run()
    for node in nodes { expect spread.at(node).has(mark) == trace.reaches(node) }
  }
}

test "a node gains the marks that didn't get to it before" {
  sources: List<List<Int>> = [[1], [2], [3]]
  before = Spread([copied(1, 4), copied(2, 4)], :labels, sources)
  after = Spread([copied(2, 4), copied(3, 4)], :labels, sources)
  expect after.gained(before, :column(4)).list() == [2]
  expect after.gained(before, :column(5)).is_empty()
}

test "a node comes after all that lead to it, whatever the order of the starts" {
  links = [copied(1, 4), copied(1, 2), copied(2, 3), copied(3, 4)]
  starts = each([1, 2, 3], [3, 2, 1], [2, 1, 3]).map(id => Node.column(id))
  search = Search { links, starts, direction: :downstream, cargo: :labels }
  expect upstream_first(search.links_by_entry(), search.starts)
    == [1, 2, 3, 4].map(id => Node.column(id))
}
