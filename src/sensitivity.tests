import ./graphs { link }

test "an exposure is from the nearest source that isn't behind an approved mask" {
  links = [
    link(1, :copied, :column(4)),
    link(4, :copied, :column(5)),
    link(2, :copied, :column(5)),
    link(5, :copied, :report(1)),
    link(3, :masked, :report(1), is_approved: true),
  ]

  found = exposed_reports(links, Set.of([1, 2, 3]), Wanted {})
  expect found.items.map(item => (item.source_id, item.path.size)) == [(2, 2)]
}

test "a page ends early once its paths have 10,000 links, and no path is cut short" {
  var links = List.filled_by(4_998, at => link(at + 4, :copied, :column(at + 5)))
  for id in 1..=3 {
    links.extend([link(id, :copied, :column(4)), link(5_002, :copied, :report(id))])
  }

  labeled = Set.of([1, 2, 3])
  exposed = exposed_reports(links, labeled, Wanted {})
  expect exposed.items.map(item => item.path.size) == [5_000, 5_000] and exposed.next == 2

  found = sources(links, labeled, :report(1), Wanted {})
  expect found.items.map(item => item.path.size) == [5_000, 5_000] and found.next == 2
}
