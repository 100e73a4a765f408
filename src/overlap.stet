// Finds schemas that have a value in common, without building what they share.

import ./allowed { accepted_literals }
import ./lengths
import ./schemas { RecordSchema, Schema, allows, record_allows, requires, schema_at }
import ./simplify { simplify }
import ./tags { TagIndex, tag_name, tag_of, tags_clash, tags_of }
import ./values { Value }
import ./wholes

// Two positions in a list.
pub data Pair { earlier: Size, later: Size }

// Returns the first schema that overlaps an earlier one, with the first of those. Schemas whose
// tags differ aren't compared, so a tagged union doesn't take time by the square of its size.
pub fn overlapping_pair(schemas: [Schema]) -> Pair? {
  claim if result is none {
    every later in 0..schemas.size {
      every earlier in 0..later { are_apart(schemas[earlier], schemas[later]) }
    }
  }

  name = tag_name(schemas)
  var seen = TagIndex()
  for later, schema in schemas {
    invariant seen.count == later
    invariant every at in 0..later {
      every value: Value {
        if allows(schemas[at], value) { seen.lists(at, tag_of(value, name)) }
      }
    }

    invariant every done in 0..later {
      every earlier in 0..done { are_apart(schemas[earlier], schemas[done]) }
    }

    tags = tags_of(schema, name)
    for earlier in seen.rivals(tags) {
      other = schemas.get(earlier) else panic("only the schemas' positions have been seen")
      if overlaps(other, schema) { return Pair { earlier, later } }
    }

    seen.add(tags)
  }

  none
}

pub spec fn are_apart(a: Schema, b: Schema) -> Bool {
  every value: Value { not (allows(a, value) and allows(b, value)) }
}

// Returns true if some value satisfies both. They needn't have been simplified.
pub fn overlaps(a: Schema, b: Schema) -> Bool {
  claim result or are_apart(a, b)

  match (a, b) {
    (:anything, only) | (only, :anything) => has_value(only)
    (:one_of(literals), other) | (other, :one_of(literals)) =>
      not accepted_literals(other, literals).is_empty()
    // allow(may-not-terminate): each call goes one level into a schema, and no higher in the other.
    (:all_of(all), other) | (other, :all_of(all)) => overlaps(all.merged, other)
    (:any_of(branches), other) | (other, :any_of(branches)) =>
      branches.any(branch => overlaps(branch, other))
    (:whole(x), :whole(y)) => wholes.overlap(x, y) is not :listed([])
    (:text(x), :text(y)) => lengths.overlap(x, y) is not none
    (:list(x), :list(y)) => lengths.overlap(x.lengths, y.lengths) is some(range)
      and (range.min == 0 or overlaps(x.items, y.items))
    (:record(x), :record(y)) => not tags_clash(x, y) and records_overlap(x, y)
    (:nothing | :whole(_) | :text(_) | :list(_) | :record(_), _) => false
  }
}

// A field that neither record requires can be left out.
fn records_overlap(a: RecordSchema, b: RecordSchema) -> Bool {
  claim result or every members: Map<Text, Value> {
    not (record_allows(a, members) and record_allows(b, members))
  }

  a.fields.all((name, field) => field is not :required(_) or fields_overlap(a, b, name))
    and b.fields.all((name, field) => {
      field is not :required(_) or requires(a, name) or fields_overlap(a, b, name)
    })
}

fn fields_overlap(a: RecordSchema, b: RecordSchema, name: Text) -> Bool {
  claim result or are_apart(schema_at(a, name), schema_at(b, name))

  overlaps(schema_at(a, name), schema_at(b, name))
}

// Simplifying would tell too, but it compares each pair of alternatives.
pub fn has_value(schema: Schema) -> Bool {
  claim result or every value: Value { not allows(schema, value) }

  match schema {
    :anything => true
    :one_of(literals) => not literals.is_empty()
    :nothing | :whole(_) | :text(_) => simplify(schema) is not :nothing
    :list(list) =>
      list.lengths.has(list.lengths.min) and (list.lengths.min == 0 or has_value(list.items))
    :record(record) =>
      not record.fields.any((_, field) => { field is :required(inner) and not has_value(inner) })
    :any_of(branches) => branches.any(branch => has_value(branch))
    :all_of(all) => has_value(all.merged)
  }
}
