// Keeps a document's rules for one value beside what they come to, wherever that alone would hide a
// rule that a clash has to quote. Only explaining looks at the rules.

import ./combine
import ./covering { covers }
import ./overlap { has_value, overlaps }
import ./refusals { Refusal }
import ./room { Room }
import ./schemas { Field, RecordSchema, Schema, all_allow, allows, field_allows, record_allows }
import ./simplify { pruned_field, pruned_list }
import ./tags { listed_values }
import ./values { Value }

// Rules that all apply. Those about a record's fields that are outside every alternative are
// gathered in `record`, so that a clash can follow its required fields.
pub type AllOf {
  pub readonly record: RecordSchema?,
  pub readonly parts: List<Schema>,
  pub readonly merged: Schema,
}
  claim every value: Value {
    allows(@merged, value) == rules_allow(@record, @parts, value)
  }

AllOf is Equal

pub spec fn rules_allow(record: RecordSchema?, parts: [Schema], value: Value) -> Bool {
  (if record is some(fields) { value is :record(members) and record_allows(fields, members) })
    and all_allow(parts, value)
}

// Returns a schema that accepts what all of these do, and merges just as `combine.all_of`'s does.
pub fn keeping_rules(inputs: [Schema], edit room: Room) -> Schema fails Refusal {
  claim if succeeds {
    every value: Value { allows(result, value) == all_allow(inputs, value) }
  }

  if are_alike(inputs) { return combine.all_of(inputs, :kept, edit room) }

  before = room
  merged = combine.all_of(inputs.map(input => merged_form(input)), :merged, edit room)
  if not has_impossible_part(merged) { return merged }

  var rules = flattened(inputs)
  if has_value(merged) { rules = settled(rules, merged) }

  kept = gathered(rules, merged, edit room)
  room.keep_only(kept, before)
  kept
}

// True if they can be combined field by field or item by item, or there's nothing to combine.
fn are_alike(inputs: [Schema]) -> Bool {
  inputs.count(input => input is not :anything) <= 1
    or inputs.all(input => input is :anything | :record(_))
    or inputs.all(input => input is :anything | :list(_))
}

// The rules have to come to `merged`.
fn gathered(rules: [Schema], merged: Schema, edit room: Room) -> Schema fails Refusal {
  var parts = List<Schema>()
  record = combine.all_of(rules.filter(rule => rule is :record(_)), :kept, edit room)
  list = combine.all_of(rules.filter(rule => rule is :list(_)), :kept, edit room)
  if list is not :anything { parts.push(list) }
  for rule in rules {
    if rule is not :record(_) | :list(_) { parts.push(rule) }
  }

  :all_of(Frozen.of(AllOf {
    record: if record is :record(fields) { fields } else { none },
    parts,
    merged,
  }))
}

// Returns the rules one by one. Values that have titles count as one list, and not as a choice.
fn flattened(inputs: [Schema]) -> List<Schema> {
  claim every value: Value { all_allow(result, value) == all_allow(inputs, value) }

  var rules = List<Schema>()
  for input in inputs {
    match input {
      :anything => {}
      :all_of(all) => {
        if all.record is some(record) { rules.push(:record(record)) }
        rules.append(flattened(all.parts))
      }
      else =>
        rules.push(if listed_values(input) is some(literals) { :one_of(literals) } else { input })
    }
  }

  rules
}

// Settles each choice as far as the other rules do. A union may have many alternatives that the
// document itself rules out, and a clash would have to go through them all.
fn settled(rules: [Schema], merged: Schema) -> List<Schema> {
  outside = rules.filter(rule => rule is not :any_of(_))
  left = rules.map(rule => narrowed(rule, outside, merged))
  if left.count(rule => rule is :any_of(_)) == rules.size - outside.size { return flattened(left) }

  // allow(may-not-terminate): a choice has given way to one of its alternatives.
  settled(flattened(left), merged)
}

fn narrowed(rule: Schema, outside: [Schema], merged: Schema) -> Schema {
  :any_of(branches) = rule else return rule
  left = branches.filter(branch => outside.all(other => overlaps(other, branch)))
  left.first_where(branch => left.size == 1 or covers(branch, merged)) else :any_of(left)
}

// Returns what the schema's rules come to, at every depth.
fn merged_form(schema: Schema) -> Schema {
  claim every value: Value { allows(result, value) == allows(schema, value) }

  match schema {
    :anything | :nothing | :one_of(_) | :whole(_) | :text(_) => schema
    :list(list) => pruned_list(merged_form(list.items), list.lengths)
    :record(record) => merged_record(record)
    :any_of(branches) => :any_of(branches.map(branch => merged_form(branch)))
    :all_of(all) => all.merged
  }
}

fn merged_record(record: RecordSchema) -> Schema {
  claim every value: Value {
    allows(result, value) == (value is :record(members) and record_allows(record, members))
  }

  var fields = Map<Text, Field>()
  for name, field in record.fields {
    invariant every done, merged in fields {
      record.fields.get(done) is some(given)
        and every member: Value? { field_allows(merged, member) == field_allows(given, member) }
    }

    invariant every given, _ in record.fields { _rest.has(given) or fields.has(given) }

    schema: Schema = if field is :required(inner) | :optional(inner) {
      merged_form(inner)
    } else {
      :nothing
    }

    fields[name] = pruned_field(schema, is_required: field is :required(_)) else return :nothing
  }

  :record(RecordSchema { fields, others: merged_form(record.others) })
}

// True if the schema allows no value at some place, which may be all that's left of a conflict.
fn has_impossible_part(schema: Schema) -> Bool {
  match schema {
    :anything | :one_of(_) | :whole(_) | :text(_) => false
    :nothing => true
    :list(list) => has_impossible_part(list.items)
    :record(record) => has_impossible_part(record.others) or record.fields.any((_, field) => {
      field is :forbidden
        or (field is :required(inner) | :optional(inner) and has_impossible_part(inner))
    })
    :any_of(branches) => branches.any(branch => has_impossible_part(branch))
    :all_of(all) => has_impossible_part(all.merged)
  }
}
