fn copies(from: Int, to: Node) -> Link {
  Link { id: 0, from_column: from, to, kind: :copied, is_approved: false }
}

test "an exposure is from the nearest source that isn't behind an approved mask" {
  links = [
    copies(1, :column(4)),
    copies(4, :column(5)),
    copies(2, :column(5)),
    copies(5, :report(1)),
    Link { ..copies(3, :report(1)), kind: :masked, is_approved: true },
  ]

  found = exposed_reports(links, Set.of([1, 2, 3]), Wanted {})
  expect found.items.map(item => (item.source_id, item.path.size)) == [(2, 2)]
}

test "a page ends early once its paths have 10,000 links, and no path is cut short" {
  var links = List.filled_by(4_998, at => copies(at + 4, :column(at + 5)))
  for id in 1..=3 {
    links.extend([copies(id, :column(4)), copies(5_002, :report(id))])
  }

  labeled = Set.of([1, 2, 3])
  exposed = exposed_reports(links, labeled, Wanted {})
  expect exposed.items.map(item => item.path.size) == [5_000, 5_000] and exposed.next == 2

  found = sources(links, labeled, :report(1), Wanted {})
  expect found.items.map(item => item.path.size) == [5_000, 5_000] and found.next == 2
}
