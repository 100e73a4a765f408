// Finds schemas that have a value in common, without building what they share.

import ./lengths
import ./schemas { RecordSchema, Schema, accepted_literals, requires, schema_at }
import ./wholes

// Two positions in a list.
pub data Pair { earlier: Size, later: Size }

// Returns the first schema that overlaps an earlier one, with the first of those.
pub fn overlapping_pair(schemas: [Schema]) -> Pair? {
  for later, schema in schemas {
    if schemas[..later].find_where(other => overlaps(other, schema)) is some(earlier) {
      return Pair { earlier, later }
    }
  }

  none
}

// Returns true if some value satisfies both. They needn't have been simplified.
fn overlaps(a: Schema, b: Schema) -> Bool {
  match (a, b) {
    (:anything, :anything) => true
    (:one_of(literals), other) | (other, :one_of(literals)) =>
      not accepted_literals(other, literals).is_empty()
    (:any_of(branches), other) | (other, :any_of(branches)) =>
      branches.any(branch => overlaps(branch, other))
    (:anything, only) | (only, :anything) => overlaps(only, only)
    (:whole(x), :whole(y)) => wholes.overlap(x, y) is not :listed([])
    (:text(x), :text(y)) => lengths.overlap(x, y) is not none
    (:list(x), :list(y)) => lengths.overlap(x.lengths, y.lengths) is some(range)
      and (range.min == 0 or overlaps(x.items, y.items))
    (:record(x), :record(y)) => records_overlap(x, y)
    (:nothing | :whole(_) | :text(_) | :list(_) | :record(_), _) => false
  }
}

// A field that neither record requires can be left out.
fn records_overlap(a: RecordSchema, b: RecordSchema) -> Bool {
  a.fields.all((name, field) => field is not :required(_) or fields_overlap(a, b, name))
    and b.fields.all((name, field) => {
      field is not :required(_) or requires(a, name) or fields_overlap(a, b, name)
    })
}

fn fields_overlap(a: RecordSchema, b: RecordSchema, name: Text) -> Bool {
  overlaps(schema_at(a, name), schema_at(b, name))
}
