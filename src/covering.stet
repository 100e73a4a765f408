// Recognizes when one schema accepts all that another does.

import ./allowed { accepted_literals, listed_values }
import ./lengths
import ./schemas { RecordSchema, Schema, allows, allows_at, record_allows, requires, schema_at }
import ./values { Value }
import ./wholes

// Returns true only if `wide` accepts every value that `narrow` does. It may miss a schema that's
// only covered by several of wide's alternatives or allowed values together.
pub fn covers(wide: Schema, narrow: Schema) -> Bool {
  claim if result {
    every value: Value {
      if allows(narrow, value) { allows(wide, value) }
    }
  }

  match (wide, narrow) {
    (:anything, _) | (_, :nothing) => true
    // allow(may-not-terminate): each call goes one level into a schema, and no higher in the other.
    (:all_of(all), _) => covers(all.merged, narrow)
    (_, :all_of(all)) => covers(wide, all.merged)
    (_, :any_of(branches)) => match listed_values(narrow) {
      some(literals) => accepted_literals(wide, literals).size == literals.size
      none => branches.all(branch => covers(wide, branch))
    }
    (_, :one_of(literals)) => accepted_literals(wide, literals).size == literals.size
    (:any_of(branches), _) => branches.any(branch => covers(branch, narrow))
    (:whole(x), :whole(y)) => wholes.covers(x, y)
    (:text(x), :text(y)) => lengths.covers(x, y)
    (:list(x), :list(y)) => lengths.covers(x.lengths, y.lengths) and covers(x.items, y.items)
    (:record(x), :record(y)) => record_covers(x, y)
    (:nothing | :one_of(_) | :whole(_) | :text(_) | :list(_) | :record(_), _) => false
  }
}

fn record_covers(wide: RecordSchema, narrow: RecordSchema) -> Bool {
  claim if result {
    every members: Map<Text, Value> {
      if record_allows(narrow, members) { record_allows(wide, members) }
    }
  }

  if not wide.fields.all((name, _) => field_covers(wide, narrow, name)) { return false }
  if not narrow.fields.all((name, _) => wide.fields.has(name) or field_covers(wide, narrow, name)) {
    return false
  }

  if not covers(wide.others, narrow.others) { return false }

  prove every name, _ in wide.fields {
    every member: Value? {
      if allows_at(narrow, name, member) { allows_at(wide, name, member) }
    }
  }

  prove every name, _ in narrow.fields {
    every member: Value? {
      if allows_at(narrow, name, member) { allows_at(wide, name, member) }
    }
  }

  prove every members: Map<Text, Value> {
    if record_allows(narrow, members) { record_allows(wide, members) }
  } by {
    schemas.field_by_field(narrow, members)
  }

  true
}

pub fn field_covers(wide: RecordSchema, narrow: RecordSchema, name: Text) -> Bool {
  claim if result {
    every member: Value? {
      if allows_at(narrow, name, member) { allows_at(wide, name, member) }
    }
  }

  (requires(narrow, name) or not requires(wide, name))
    and covers(schema_at(wide, name), schema_at(narrow, name))
}
