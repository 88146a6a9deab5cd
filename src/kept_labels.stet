// Values that were copied stay where they are. So when a link between two columns is removed, each
// label that its target would lose becomes one of the target's own.
import bitset { BitSet }
import sql { Row }
import server/db { Tx }
import ./access { Member }
import ./columns
import ./rewiring { Rewiring, with_kept }
import ./sensitivity
import ./walks

// Call this while the link is still there. Fails with 409 if the labels don't fit.
pub fn before_removal(caller: Member, edit tx: Tx, link_id: Int, target_id: Int) {
  // The target is given all that it would lose, by the links that were loaded.
  claim if succeeds {
    any walks.upstream(_, node) returned loaded {
      node == :column(target_id) and any sensitivity.lost_labels(searched, gone, _) returned found {
        searched == loaded
          and gone.id == link_id
          and (found.is_empty() or columns.keep_labels(_, _, target_id, found) returned _)
      }
    }
  }

  links = walks.upstream(edit tx, :column(target_id))
  removed = links.first_where(link => link.id == link_id) else panic("a link leads to its target")
  labels = labels_on(edit tx, walks.columns_behind(removed.to, links))
  lost = sensitivity.lost_labels(links, removed, labels)
  if not lost.is_empty() { columns.keep_labels(caller, edit tx, target_id, lost) }
}

// The labels that matter to a rewiring, in order. The columns in `sources[n]` have `names[n]`.
pub data Labels { names: List<Text>, sources: List<List<Int>> }

pub fn Labels.load(edit tx: Tx, rewiring: Rewiring) -> Labels {
  var column_ids = Set.of(rewiring.after.map(link => link.from_column))
  column_ids.extend(rewiring.removed.flat_map(link => link.column_ids()))
  found = labels_on(edit tx, column_ids.keys())
  names = found.keys().sorted()
  Labels { sources: names.map(name => found[name]), names }
}

pub fn Labels.names_of(self, numbers: BitSet) -> List<Text> { numbers.list().map(n => @names[n]) }

// The labels that reach each of these reports and didn't before, if there are any.
pub fn Labels.newly_exposed(
  self,
  rewiring: Rewiring,
  kept: Map<Int, BitSet>,
  report_ids: [Int],
) -> Map<Int, BitSet> {
  // A new link may pass on a label that was kept.
  rewiring.gains(:labels, @sources, with_kept(@sources, kept), report_ids)
}

// Has each removed link's target keep its labels, and returns them by column. Fails with 409 if
// they don't fit.
pub fn after_rewiring(
  caller: Member,
  edit tx: Tx,
  rewiring: Rewiring,
  labels: Labels,
) -> Map<Int, BitSet> {
  // Each column is given all that it has to keep.
  claim if succeeds {
    any Rewiring.labels_to_keep(judged, sources) returned found {
      judged == rewiring and sources == labels.sources and identical(found, result)
    }
  }

  claim if succeeds {
    every id, numbers in result {
      any columns.keep_labels(_, _, column_id, names) returned _ {
        column_id == id and every n in 0..labels.names.size {
          if numbers.has(n) { names.has(labels.names[n]) }
        }
      }
    }
  }

  kept = rewiring.labels_to_keep(labels.sources)
  for id, numbers in kept {
    columns.keep_labels(caller, edit tx, id, labels.names_of(numbers))
  }

  kept
}

data LabelRow is Row { label: Text, column_ids: List<Int> }

// Each label that any of these columns has of its own, and which of them have it.
fn labels_on(edit tx: Tx, column_ids: [Int]) -> Map<Text, List<Int>> {
  found = tx.all<LabelRow>("""
    select label, array_agg(id) as column_ids from {columns.labeled(none)}, unnest(labels) label
    where id = any({column_ids}) group by label
    """)
  Map.of(found, row => (row.label, row.column_ids))
}
