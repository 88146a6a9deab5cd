// Values that were copied stay where they are. So when a link between two columns is removed, each
// label that its target would lose becomes one of the target's own. This loads and saves the
// labels, and lost_labels.stet decides which they are.
import bitset { BitSet }
import sql { Row }
import server/db { Tx }
import ./access { Member }
import ./columns
import ./lost_labels
import ./rewiring { Rewiring }
import ./walks

// Some columns' own labels, in order. Label n is `names[n]`, and is on the columns in `sources[n]`.
pub data NumberedLabels { names: List<Text>, sources: List<List<Int>> }

data LabelRow is Row { label: Text, column_ids: List<Int> }

fn labels_on(edit tx: Tx, column_ids: [Int]) -> NumberedLabels {
  var found = tx.all<LabelRow>("""
    select label, array_agg(id) as column_ids from {columns.labeled(none)}, unnest(labels) label
    where id = any({column_ids}) group by label
    """)
  found.sort_by(row => row.label[..])
  NumberedLabels { names: found.map(row => row.label), sources: found.map(row => row.column_ids) }
}

// The labels that matter to a rewiring.
pub fn NumberedLabels.load(edit tx: Tx, rewiring: Rewiring) -> NumberedLabels {
  var column_ids = Set.of(rewiring.after.map(link => link.from_column))
  column_ids.extend(rewiring.removed.flat_map(link => link.column_ids()))
  labels_on(edit tx, column_ids.keys())
}

pub fn NumberedLabels.names_of(self, numbers: BitSet) -> List<Text> {
  claim every n in 0..@names.size {
    if numbers.has(n) { result.has(@names[n]) }
  }

  numbers.list().map(n => @names[n])
}

// The labels that reach each of these reports and didn't before, if there are any.
pub fn NumberedLabels.newly_exposed(
  self,
  rewiring: Rewiring,
  kept: Map<Int, BitSet>,
  report_ids: [Int],
) -> Map<Int, BitSet> {
  // A new link may pass on a label that was kept.
  rewiring.gains(:labels, @sources, lost_labels.with_kept(@sources, kept), report_ids)
}

// Call this while the link is still there. Fails with 409 if the labels don't fit.
pub fn save_for_link(caller: Member, edit tx: Tx, link_id: Int, target_id: Int) {
  // The target is given all that it would lose, by the links and labels that were loaded.
  claim if succeeds {
    any walks.upstream(_, node) returned loaded {
      node == :column(target_id) and any labels_on(_, _) returned labels {
        any lost_labels.by_one_link(searched, gone, sources) returned found {
          searched == loaded
            and gone.id == link_id
            and sources == labels.sources
            and (found.is_empty()
              or columns.keep_labels(_, _, target_id, found.map(n => labels.names[n])) returned _)
        }
      }
    }
  }

  links = walks.upstream(edit tx, :column(target_id))
  removed = links.first_where(link => link.id == link_id) else panic("a link leads to its target")
  labels = labels_on(edit tx, walks.visited_columns(removed.to, links))
  lost = lost_labels.by_one_link(links, removed, labels.sources)
  if not lost.is_empty() {
    columns.keep_labels(caller, edit tx, target_id, lost.map(n => labels.names[n]))
  }
}

// Has each removed link's target keep its labels, and returns them by column. Fails with 409 if
// they don't fit.
pub fn save_for_rewiring(
  caller: Member,
  edit tx: Tx,
  rewiring: Rewiring,
  labels: NumberedLabels,
) -> Map<Int, BitSet> {
  // Each column is given all that it has to keep.
  claim if succeeds {
    any lost_labels.by_rewiring(judged, sources) returned found {
      judged == rewiring and sources == labels.sources and identical(found, result)
    }
  }

  claim if succeeds {
    every id, numbers in result {
      any columns.keep_labels(_, _, column_id, names) returned _ {
        column_id == id and every n in 0..labels.names.size {
          if numbers.has(n) { names.has(labels.names[n]) }
        }
      }
    }
  }

  kept = lost_labels.by_rewiring(rewiring, labels.sources)
  for id, numbers in kept {
    columns.keep_labels(caller, edit tx, id, labels.names_of(numbers))
  }

  kept
}
