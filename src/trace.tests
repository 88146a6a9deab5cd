import ./lineage { Kind }

fn link(from: Int, kind: Kind, to: Int) -> Link {
  Link { id: from * 10 + to, from_column: from, to: :column(to), kind, is_approved: false }
}

test "a search goes round a cycle once, and finds the shortest path" {
  links = [link(1, :copied, 2), link(2, :copied, 3), link(3, :copied, 1), link(3, :copied, 4)]
  with_shortcut = links[..] + [link(2, :filters, 4), link(4, :copied, 4)]
  starts = [Node.column(1)]
  search = Search { links: with_shortcut, starts, direction: :downstream, cargo: :influence }
  expect search.run().path_to(:column(4)).map(step => step.id) == [12, 24]
  expect search.run().path_to(:column(1)).is_empty()

  values = Search { ..search, cargo: :values }.run()
  expect values.path_to(:column(4)).map(step => step.id) == [12, 23, 34]
}

test "a search goes only in its own direction" {
  (links, starts) = ([link(1, :copied, 2), link(2, :copied, 3)], [Node.column(2)])
  upstream = Search { links, starts, direction: :upstream, cargo: :values }.run()
  expect upstream.reaches(:column(1)) and not upstream.reaches(:column(3))
}
