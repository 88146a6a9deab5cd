import ./graphs { link }

test "a search goes round a cycle once, and finds the shortest path" {
  links = [
    link(1, :copied, :column(2)),
    link(2, :copied, :column(3)),
    link(3, :copied, :column(1)),
    link(3, :copied, :column(4)),
  ]
  shortcut = link(2, :filters, :column(4))
  with_shortcut = links[..] + [shortcut, link(4, :copied, :column(4))]
  starts = [Node.column(1)]
  search = Search { links: with_shortcut, starts, direction: :downstream, cargo: :influence }
  expect search.run().path_to(:column(4)) == [links[0], shortcut]
  expect search.run().path_to(:column(1)).is_empty()

  values = Search { ..search, cargo: :values }.run()
  expect values.path_to(:column(4)) == [links[0], links[1], links[3]]
}

test "a search goes only in its own direction" {
  (links, starts) = ([link(1, :copied, :column(2)), link(2, :copied, :column(3))], [Node.column(2)])
  upstream = Search { links, starts, direction: :upstream, cargo: :values }.run()
  expect upstream.reaches(:column(1)) and not upstream.reaches(:column(3))
}
