import ./graphs { link }
import ./lineage { Kind }

fn only_finding(links: [Link]) -> Finding {
  [finding] = assess(links, 1, Wanted {}).findings else panic("there should be one report")
  finding
}

test "one filter or join anywhere on the path makes the change silent" {
  (first, second) = (each(Kind.all), each(Kind.all))
  finding = only_finding([link(1, first, :column(2)), link(2, second, :report(1))])
  is_silent = first is :filters | :joins or second is :filters | :joins
  expect finding.effect == if is_silent { Effect.changes_silently } else { :breaks }
  expect finding.is_unmasked == not is_silent and finding.path.size == 2
}

test "a report with several paths is listed once, with the worst and not the shortest" {
  filter = link(1, :filters, :report(1))
  masked = [link(1, :masked, :column(2), is_approved: true), link(2, :copied, :report(1))]
  copied = [
    link(1, :copied, :column(3)),
    link(3, :copied, :column(4)),
    link(4, :copied, :report(1)),
  ]

  broken = only_finding([filter][..] + masked)
  expect broken.effect == :breaks and not broken.is_unmasked and broken.path == masked

  exposed = only_finding([filter][..] + masked + copied)
  expect exposed.effect == :breaks and exposed.is_unmasked and exposed.path == copied
}

test "a column that no report uses has no impact" {
  impact = assess([link(1, :copied, :column(2)), link(3, :copied, :report(1))], 1, Wanted {})
  expect impact.findings.is_empty() and impact.affected_count == 0 and impact.next is none
}

test "a page ends early once its paths have 10,000 links, and no path is cut short" {
  var links = List.filled_by(4_999, at => link(at + 1, :copied, :column(at + 2)))
  for report in 1..=3 { links.push(link(5_000, :copied, :report(report))) }

  impact = assess(links, 1, Wanted {})
  expect impact.findings.map(finding => finding.path.size) == [5_000, 5_000] and impact.next == 2
}
