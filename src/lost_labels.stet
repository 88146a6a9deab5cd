// Decides which labels a column has to keep when links into it are removed. kept_labels.stet saves
// them.
//
// There's one rule, `must_keep`, and two searches that are each proved to follow it. Speed needs
// both. `by_one_link` searches back from one column, which takes the same time however many labels
// there are. A definition may cut links into 1,000 columns, which is too many searches, so
// `by_rewiring` spreads all of the labels forward at once. But with cycles and thousands of labels,
// that can take more CPU time than a request has, and removing one link mustn't fail that way.
//
// Labels go by number, and label n is on the columns in `sources[n]`.
import bitset { BitSet }
import ./lineage { Link, Node, leads }
import ./rewiring { Rewiring, has }
import ./spread { Spread, gets_to, goes_on, is_due, starts_at }
import ./trace { AnyPath, Search, Trace, reaches_end_of }

// ## The rule

// A column has to keep a label that a removed link brought it, and that the resulting links don't.
// That's judged before any labels are kept.
spec fn must_keep(
  before: [Link],
  after: [Link],
  removed: [Link],
  sources: [List<Int>],
  id: Int,
  label: Int,
) -> Bool {
  not is_due(after, :labels, sources, label, :column(id)) and any link in removed {
    link.to == :column(id)
      and link.carries(:labels)
      and is_due(before, :labels, sources, label, :column(link.from_column))
  }
}

// ## Removing one link

spec fn without(links: [Link], removed: Link) -> [Link] { links.filter(link => link != removed) }

// The labels that the link's target has to keep.
pub fn by_one_link(links: [Link], removed: Link, sources: [List<Int>]) -> List<Int> {
  // They're just the labels that get to the link's target, and have no other way there.
  claim every label: Int {
    result.has(label)
      == (is_due(links, :labels, sources, label, removed.to)
        and not is_due(without(links, removed), :labels, sources, label, removed.to))
  }

  // That's what the rule comes to, for one link.
  claim if links.has(removed) and removed.to is :column(id) {
    every label: Int {
      result.has(label) == must_keep(links, without(links, removed), [removed], sources, id, label)
    }
  } by {
    is_kept_if_lost(links, removed, sources)
  }

  rest = links.filter(link => link != removed)
  (before, after) = (back_from(links, removed.to).run(), back_from(rest, removed.to).run())
  List.filled_by(sources.size, label => label).filter(label => {
    reaches_any(before, links, sources[label], removed.to)
      and not reaches_any(after, rest, sources[label], removed.to)
  })
}

fn back_from(links: [Link], target: Node) -> Search {
  Search { links, starts: [target], direction: :upstream, cargo: :labels }
}

fn reaches_any(upstream: Trace, links: [Link], source_ids: [Int], target: Node) -> Bool {
  proved require identical(upstream.search, back_from(links, target))
  claim result == gets_to(links, :labels, source_ids, target)

  prove every id in source_ids {
    upstream.reaches(:column(id))
      == any path: AnyPath { leads(links, id, :labels, path.links, target) }
  } by {
    finds_source(upstream, links, id, target)
  }

  source_ids.any(id => upstream.reaches(:column(id)))
}

// A path down from the source is the same as a path up from the target.
proof fn finds_source(upstream: Trace, links: [Link], source_id: Int, target: Node) {
  require identical(upstream.search, back_from(links, target))
  claim upstream.reaches(:column(source_id))
    == any path: AnyPath { leads(links, source_id, :labels, path.links, target) }

  if upstream.reaches(:column(source_id)) {
    found = AnyPath { links: upstream.path_back(:column(source_id)).reversed() }
    prove leads(links, source_id, :labels, found.links, target)
  }

  prove every path: AnyPath {
    if leads(links, source_id, :labels, path.links, target) { upstream.reaches(:column(source_id)) }
  } by {
    reaches_end_of(upstream, path.links.reversed(), :column(source_id))
  }
}

// ## Removing and adding many at once

// The labels to keep, for each column that has any.
pub fn by_rewiring(rewiring: Rewiring, sources: [List<Int>]) -> Map<Int, BitSet> {
  claim every id: Int {
    every label: Int {
      has(result, id, label)
        == must_keep(rewiring.before, rewiring.after, rewiring.removed, sources, id, label)
    }
  }

  claim every _, labels in result { not labels.is_empty() }

  var kept = Map<Int, BitSet>()
  if rewiring.removed.is_empty() { return kept }

  before = Spread(rewiring.before, :labels, sources)
  after = Spread(rewiring.after, :labels, sources)
  for at, link in rewiring.removed {
    invariant every id: Int {
      every label: Int {
        has(kept, id, label)
          == (not after.has(:column(id), label) and any gone in rewiring.removed[..at] {
            gone.to == :column(id)
              and gone.carries(:labels)
              and before.has(:column(gone.from_column), label)
          })
      }
    }

    if link.to is :column(id) and link.carries(:labels) {
      var lost = before.at(:column(link.from_column))
      lost.remove_all(after.at(link.to))
      if not lost.is_empty() { kept.get_or_insert(id, BitSet.new()).add_all(lost) }
    }
  }

  kept
}

// The columns that have each label of their own, once those labels are kept.
pub fn with_kept(sources: [List<Int>], kept: Map<Int, BitSet>) -> List<List<Int>> {
  claim result.size == sources.size
  claim every label in 0..sources.size {
    every id: Int {
      result[label].has(id) == (sources[label].has(id) or has(kept, id, label))
    }
  }

  keepers = kept.keys()
  List.filled_by(sources.size, label => sources[label] + keepers.filter(id => kept[id].has(label)))
}

// ## What keeping them achieves

// After a rewiring, no column or report has lost a label.
pub proof fn no_label_is_lost(rewiring: Rewiring, sources: [List<Int>], label: Int, node: Node) {
  require is_due(rewiring.before, :labels, sources, label, node)
  claim if by_rewiring(rewiring, sources) returns kept and with_kept(sources, kept) returns now {
    gets_to(rewiring.after, :labels, now[label], node)
  }

  prove every holders: List<Int> {
    if are_holders(rewiring.before, rewiring.after, rewiring.removed, sources, label, holders) {
      gets_to(rewiring.after, :labels, holders, node)
    }
  } by {
    rule_is_enough(rewiring.before, rewiring.after, rewiring.removed, sources, label, holders, node)
  }
}

// After one link is removed, no column or report has lost a label or gained one.
pub proof fn no_labels_change(
  links: [Link],
  removed: Link,
  target_id: Int,
  sources: [List<Int>],
  label: Int,
  node: Node,
) {
  require removed.to == :column(target_id), 0 <= label < sources.size

  spec (rest, source_ids) = (without(links, removed), sources[label])
  spec with_target = source_ids + [target_id]
  claim if by_one_link(links, removed, sources) returns lost {
    gets_to(links, :labels, source_ids, node)
      == gets_to(rest, :labels, if lost.has(label) { with_target } else { source_ids }, node)
  }

  // Whether or not the target keeps the label, one step shows no loss and the other no gain.
  spec gone = links.filter(link => link == removed)
  if gets_to(links, :labels, source_ids, removed.to)
      and not gets_to(rest, :labels, source_ids, removed.to) {
    rule_is_enough(links, rest, gone, sources, label, with_target, node)
    goes_no_further(links, rest, source_ids, with_target, node)
  } else {
    rule_is_enough(links, rest, gone, sources, label, source_ids, node)
    goes_no_further(links, rest, source_ids, source_ids, node)  // The target keeps nothing.
  }
}

// With one link removed, the rule picks just the labels that its target would lose.
proof fn is_kept_if_lost(links: [Link], removed: Link, sources: [List<Int>]) {
  spec rest = without(links, removed)
  claim if links.has(removed) and removed.to is :column(id) {
    every label: Int {
      must_keep(links, rest, [removed], sources, id, label)
        == (is_due(links, :labels, sources, label, removed.to)
          and not is_due(rest, :labels, sources, label, removed.to))
    }
  }

  if links.has(removed) and removed.to is :column(id) {
    prove every label in 0..sources.size {
      if must_keep(links, rest, [removed], sources, id, label) {
        gets_to(links, :labels, sources[label], removed.to)
      }
    } by {
      goes_on(links, :labels, sources[label], removed)
    }

    prove every label in 0..sources.size {
      if not must_keep(links, rest, [removed], sources, id, label)
          and gets_to(links, :labels, sources[label], removed.to) {
        gets_to(rest, :labels, sources[label], removed.to)
      }
    } by {
      rule_is_enough(links, rest, [removed], sources, label, sources[label], removed.to)
    }
  }
}

// Whether these columns include the label's sources, and those that have to keep it.
spec fn are_holders(
  before: [Link],
  after: [Link],
  removed: [Link],
  sources: [List<Int>],
  label: Int,
  holders: [Int],
) -> Bool {
  0 <= label < sources.size
    and (every id in sources[label] { holders.has(id) })
    and (every id: Int {
      if must_keep(before, after, removed, sources, id, label) { holders.has(id) }
    })
}

// From its holders, a label gets everywhere that it did before. Each link on its way either stays,
// or has a target that gets the label another way or keeps it.
proof fn rule_is_enough(
  before: [Link],
  after: [Link],
  removed: [Link],
  sources: [List<Int>],
  label: Int,
  holders: [Int],
  node: Node,
) {
  require every link in before { after.has(link) or removed.has(link) }
  require every link in removed { link.to is :column(_) }
  require are_holders(before, after, removed, sources, label, holders)
  claim if gets_to(before, :labels, sources[label], node) { gets_to(after, :labels, holders, node) }

  prove every link in before {
    if link.carries(:labels)
        and gets_to(before, :labels, sources[label], :column(link.from_column))
        and gets_to(after, :labels, holders, :column(link.from_column)) {
      gets_to(after, :labels, holders, link.to)
    }
  } by {
    starts_at(after, :labels, holders, link.to)
    if after.has(link) { goes_on(after, :labels, holders, link) }
  }

  follows_all(before, sources[label], after, holders, node)
}

// With no new links, a label that's kept where it had got to only goes where it already went.
proof fn goes_no_further(
  before: [Link],
  after: [Link],
  source_ids: [Int],
  holders: [Int],
  node: Node,
) {
  require every link in after { before.has(link) }
  require every id in holders {
    source_ids.has(id) or gets_to(before, :labels, source_ids, :column(id))
  }

  claim if gets_to(after, :labels, holders, node) { gets_to(before, :labels, source_ids, node) }

  prove every link in after {
    if link.carries(:labels) and gets_to(before, :labels, source_ids, :column(link.from_column)) {
      gets_to(before, :labels, source_ids, link.to)
    }
  } by {
    goes_on(before, :labels, source_ids, link)
  }

  follows_all(after, holders, before, source_ids, node)
}

// Whether a label from `other_ids` along `others` gets to each of `ids`, and keeps up with one that
// goes on from those along `links`, a link at a time.
spec fn keeps_up(links: [Link], ids: [Int], others: [Link], other_ids: [Int]) -> Bool {
  (every id in ids { gets_to(others, :labels, other_ids, :column(id)) })
    and (every link in links {
      if link.carries(:labels)
          and gets_to(links, :labels, ids, :column(link.from_column))
          and gets_to(others, :labels, other_ids, :column(link.from_column)) {
        gets_to(others, :labels, other_ids, link.to)
      }
    })
}

// A label that keeps up with another gets everywhere that it does.
proof fn follows_all(links: [Link], ids: [Int], others: [Link], other_ids: [Int], node: Node) {
  require keeps_up(links, ids, others, other_ids)
  claim if gets_to(links, :labels, ids, node) { gets_to(others, :labels, other_ids, node) }

  prove every id in ids {
    every path: AnyPath {
      if leads(links, id, :labels, path.links, node) { gets_to(others, :labels, other_ids, node) }
    }
  } by {
    follows(links, ids, others, other_ids, id, path.links, node)
  }
}

proof fn follows(
  links: [Link],
  ids: [Int],
  others: [Link],
  other_ids: [Int],
  id: Int,
  path: [Link],
  node: Node,
) {
  require keeps_up(links, ids, others, other_ids), ids.has(id)
  require leads(links, id, :labels, path, node)
  claim gets_to(others, :labels, other_ids, node)

  last = path.last() else return
  follows(links, ids, others, other_ids, id, path[..path.size - 1], :column(last.from_column))
}
