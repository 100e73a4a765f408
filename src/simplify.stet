// Tightens one schema, and prunes what's impossible in it.

import ./alternatives { union }
import ./lengths { Lengths }
import ./schemas {
  Field, ListSchema, RecordSchema, Schema, allows, field_allows, is_field_pruned, is_pruned,
  list_allows, record_allows,
}
import ./values { Literal, Value }
import ./wholes { Overlap, Wholes }

// Returns a schema that accepts the same values, and is `:nothing` if there are none.
pub fn simplify(schema: Schema) -> Schema {
  claim every value: Value { allows(result, value) == allows(schema, value) }
  claim is_pruned(result)

  match schema {
    :anything | :nothing => schema
    :one_of(literals) => pruned_literals(Set.of(literals).keys())
    :whole(range) => pruned_wholes(wholes.overlap(range, Wholes {}))
    :text(range) => if range.has(range.min) { schema } else { :nothing }
    :list(list) => pruned_list(simplify(list.items), list.lengths)
    :record(record) => simplify_record(record)
    :any_of(branches) => union(branches.map(branch => simplify(branch)))
    :all_of(all) => simplify(all.merged)
  }
}

fn simplify_record(record: RecordSchema) -> Schema {
  claim every value: Value {
    allows(result, value) == (value is :record(members) and record_allows(record, members))
  }

  claim is_pruned(result)

  var fields = Map<Text, Field>()
  for name, field in record.fields {
    invariant every done, simple in fields {
      is_field_pruned(simple)
        and record.fields.get(done) is some(given)
        and every member: Value? { field_allows(simple, member) == field_allows(given, member) }
    }

    invariant every given, _ in record.fields { _rest.has(given) or fields.has(given) }

    fields[name] = simplify_field(field) else return :nothing
  }

  :record(RecordSchema { fields, others: simplify(record.others) })
}

fn simplify_field(field: Field) -> Field? {
  claim every member: Value? {
    (result is some(simple) and field_allows(simple, member)) == field_allows(field, member)
  }

  claim if result is some(simple) { is_field_pruned(simple) }

  match field {
    :required(schema) => pruned_field(simplify(schema), is_required: true)
    :optional(schema) => pruned_field(simplify(schema), is_required: false)
    :forbidden => :forbidden
  }
}

// Each function below builds a pruned schema from parts that are already pruned.

pub fn pruned_literals(take literals: List<Literal>) -> Schema {
  if literals.is_empty() { :nothing } else { :one_of(literals) }
}

pub fn pruned_wholes(overlap: Overlap) -> Schema {
  claim every value: Value {
    allows(result, value) == (value is :whole(number) and overlap.includes(number))
  }

  match overlap {
    :listed(numbers) => pruned_literals(numbers.map(number => Literal.whole(number)))
    :spaced(range) => :whole(range)
  }
}

// A list whose items are impossible can still be empty.
pub fn pruned_list(take items: Schema, range: Lengths) -> Schema {
  claim every value: Value {
    allows(result, value)
      == (value is :list(values)
        and list_allows(ListSchema { items: old items, lengths: range }, values))
  }

  claim if is_pruned(old items) { is_pruned(result) }

  if items is :nothing or range.max == 0 {
    if range.min > 0 { return :nothing }
    return :list(ListSchema { items: :nothing, lengths: Lengths { max: 0 } })
  }

  if range.has(range.min) { :list(ListSchema { items, lengths: range }) } else { :nothing }
}

// Returns none if the field makes its whole record impossible.
pub fn pruned_field(take schema: Schema, is_required: Bool) -> Field? {
  match (schema is :nothing, is_required) {
    (true, true) => none
    (true, false) => :forbidden
    (false, true) => :required(schema)
    (false, false) => :optional(schema)
  }
}
