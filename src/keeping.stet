// Keeps a document's rules for one value, wherever what they come to would hide a rule that a clash
// has to quote. This is part of all_of.stet because only that module can build an `AllOf`.

part of all_of

import ./allowed { listed_values }
import ./combine { combined, two_at_a_time }
import ./covering { covers }
import ./lengths
import ./meet { has_alternatives }
import ./overlap { has_value, overlaps }
import ./records { common_record }
import ./refusals { Refusal }
import ./room { Room }
import ./schemas { Field, ListSchema, record_in }
import ./views { clash_outside_choices, without_kept_rules }

// Returns a schema that accepts what all of these do, and merges just as `combined`'s does.
pub fn keeping_rules(inputs: [Schema], edit room: Room) -> Schema fails Refusal {
  claim if succeeds {
    every value: Value { allows(result, value) == all_allow(inputs, value) }
  }

  // allow(may-not-terminate): it goes one level into records or lists before it calls this again.
  if are_alike(inputs) { return two_at_a_time(inputs, edit room, both_kept) }
  if adds_nothing_to_a_conflict(inputs) { return copy inputs[0] }

  before = room
  merged = combined(inputs.map(input => without_kept_rules(input)), edit room)
  rules = match what_to_keep(inputs, merged) {
    :no_rules => return merged
    :every_rule => settled(flattened(inputs), merged)
    :rules_beside_choices => with_shortest_choices(settled(flattened(inputs), merged), merged)
  }

  (record, parts) = gathered(rules, edit room)
  kept: Schema = :all_of(Frozen.of(AllOf { record, parts, merged }))
  room.keep_only(kept, before)
  kept
}

// Which of the rules for one value a clash may have to quote.
type Keep =
  | every_rule            // They may conflict, and what they come to wouldn't say how.
  | rules_beside_choices  // Merging copies them into each alternative. The choices may be merged.
  | no_rules              // With no conflict and no choice, what they come to is as good to quote.

fn what_to_keep(inputs: [Schema], merged: Schema) -> Keep {
  if may_hide_a_conflict(merged, inputs) { return :every_rule }
  if has_alternatives(merged) { :rules_beside_choices } else { :no_rules }
}

// True if `merged` allows no value at some place, since that may be all that's left of a conflict.
// But where no rule limits the values of other fields, a closed record was written that way.
fn may_hide_a_conflict(merged: Schema, inputs: [Schema]) -> Bool {
  limits_others = inputs.any(input => any_inside(input, each => {
    record_in(each) is some(record) and record.others is not :anything | :nothing
  }))

  merged is :nothing or any_inside(merged, each => match each {
    :list(list) => list.items is :nothing
    :record(record) => (limits_others and record.others is :nothing)
      or record.fields.any((_, field) => field is :forbidden)
    :any_of(branches) => branches.has(:nothing)
    else => false
  })
}

// True if the first input already keeps rules that conflict, and one more follows. That's only
// worth keeping if it's about fields, since each of those can have a clash of its own.
fn adds_nothing_to_a_conflict(inputs: [Schema]) -> Bool {
  inputs is [:all_of(_), later] and record_in(later) is none and clash_outside_choices(inputs[..1])
}

// True if they can be combined field by field or item by item, or there's nothing to combine.
// What's kept is then decided further in, for each field or item.
fn are_alike(inputs: [Schema]) -> Bool {
  inputs.count(input => input is not :anything) <= 1
    or inputs.all(input => input is :anything | :record(_))
    or inputs.all(input => input is :anything | :list(_))
}

// Two records are combined field by field, and two lists by their items. Nothing impossible is
// pruned, so that a clash can still quote it.
fn both_kept(a: Schema, b: Schema, edit room: Room) -> Schema fails Refusal {
  claim if succeeds {
    every value: Value {
      allows(result, value) == (allows(a, value) and allows(b, value))
    }
  }

  common: Schema = match (a, b) {
    (:anything, only) | (only, :anything) => {
      room.spend_on(only)
      return copy only
    }
    (:list(x), :list(y)) => :list(ListSchema {
      items: both_kept(x.items, y.items, edit room),
      lengths: lengths.tighter(x.lengths, y.lengths),
    })
    (:record(x), :record(y)) => {
      record = common_record(x, y, (p, q) => both_kept(p, q, edit room), kept_field)
      :record(record else panic("no field is given up on"))
    }
    else => return keeping_rules([copy a, copy b], edit room)
  }

  room.spend_on_top(common)
  common
}

// An impossible required field is kept, so that merging can name it.
pub fn kept_field(take schema: Schema, is_required: Bool) -> Field {
  if is_required { return :required(schema) }
  if schema is :nothing { :forbidden } else { :optional(schema) }
}

// Returns the rules one by one. Values that have titles count as one list, and not as a choice.
fn flattened(inputs: [Schema]) -> List<Schema> {
  claim every value: Value { all_allow(result, value) == all_allow(inputs, value) }

  var rules = List<Schema>()
  for input in inputs { add_rules(edit rules, input) }
  rules
}

fn add_rules(edit rules: List<Schema>, schema: Schema) {
  claim every value: Value {
    all_allow(rules, value) == (all_allow(old rules, value) and allows(schema, value))
  }

  match schema {
    :anything => {}
    :all_of(all) => {
      if all.record is some(record) { rules.push(:record(record)) }
      for index in 0..part_count(all) { add_rules(edit rules, part_at(all, index)) }
    }
    else =>
      rules.push(if listed_values(schema) is some(literals) { :one_of(literals) } else { schema })
  }
}

// Settles each choice as far as the other rules do. A union may have many alternatives that the
// document itself rules out, and a clash would have to go through them all.
fn settled(rules: [Schema], merged: Schema) -> List<Schema> {
  claim if come_to(rules, merged) { come_to(result, merged) }

  outside = rules.filter(rule => rule is not :any_of(_))
  left = rules.map(rule => narrowed(rule, outside, merged))
  if left.count(rule => rule is :any_of(_)) == rules.size - outside.size { return flattened(left) }

  // allow(may-not-terminate): a choice has given way to one of its alternatives.
  settled(flattened(left), merged)
}

spec fn come_to(rules: [Schema], merged: Schema) -> Bool {
  every value: Value { all_allow(rules, value) == allows(merged, value) }
}

// Returns a rule that accepts no more than this one, but still all that `merged` does.
fn narrowed(rule: Schema, outside: [Schema], merged: Schema) -> Schema {
  claim every value: Value {
    if allows(result, value) { allows(rule, value) }
  }

  claim every value: Value {
    if allows(merged, value) and allows(rule, value) and all_allow(outside, value) {
      allows(result, value)
    }
  }

  :any_of(branches) = rule else return rule

  // Each alternative may be part of a conflict. But if only one is the record that's needed, its
  // required fields can have clashes of their own.
  if not has_value(merged) {
    records = branches.filter(branch => record_count(branch) > 0)
    return if records is [only] and outside.any(other => other is :record(_)) { only } else { rule }
  }

  left = branches.filter(branch => outside.all(other => overlaps(other, branch)))
  if left is [only] { return only }

  // The sample saves going through all of `merged` for each alternative.
  sample = sample_of(merged)
  left.first_where(branch => covers(branch, sample) and covers(branch, merged)) else :any_of(left)
}

// Returns the schema's first alternative or allowed value.
fn sample_of(schema: Schema) -> Schema {
  match schema {
    :any_of([first, ..]) => sample_of(first)
    :one_of([first, ..]) => :one_of([first])
    else => schema
  }
}

// Leaves the choices as they're written, unless it takes fewer words to quote `merged` for them.
fn with_shortest_choices(take rules: List<Schema>, merged: Schema) -> List<Schema> {
  claim if come_to(old rules, merged) { come_to(result, merged) }

  if not is_shorter(merged, rules) { return rules }

  has_variants = record_count(merged) > 1
  rules.retain(rule => rule is not :any_of(_) or may_be_settled_later(rule, has_variants))
  rules.push(merged)
  rules
}

// True unless the choices only multiply records, each of which then has a copy of the other rules.
// Where choices rule out each other's alternatives, it takes fewer words to quote what's left.
fn is_shorter(merged: Schema, rules: [Schema]) -> Bool {
  var product = 1
  for rule in rules {
    if rule is :any_of(_) { product = product.saturating_mul(record_count(rule)) }
  }

  rules.any(rule => rule is :any_of(_)) and record_count(merged) < max(product, 2)
}

// A schema further out may settle a choice such as a record or null. So that stays beside `merged`,
// if the record's fields would otherwise be mixed into alternatives.
fn may_be_settled_later(choice: Schema, has_variants: Bool) -> Bool {
  record_count(choice) == 1 and (has_variants or keeps_a_record(choice))
}

fn keeps_a_record(schema: Schema) -> Bool {
  any_inside(schema, each => each is :all_of(all) and all.record is not none)
}

// Returns how many of the schema's alternatives accept records.
fn record_count(schema: Schema) -> Int {
  match schema {
    :anything | :record(_) => 1
    :nothing | :one_of(_) | :whole(_) | :text(_) | :list(_) => 0
    :any_of(branches) => {
      var count = 0
      for branch in branches { count = count.saturating_add(record_count(branch)) }
      count
    }
    :all_of(all) => record_count(all.merged)
  }
}

// Combines the rules that are records, and those that are lists.
fn gathered(rules: [Schema], edit room: Room) -> (RecordSchema?, List<Schema>) fails Refusal {
  claim if succeeds {
    every value: Value {
      rules_allow(result.0, result.1, value) == all_allow(rules, value)
    }
  }

  records = two_at_a_time(rules.filter(rule => rule is :record(_)), edit room, both_kept)
  lists = two_at_a_time(rules.filter(rule => rule is :list(_)), edit room, both_kept)
  var parts = rules.filter(rule => rule is not :record(_) | :list(_))
  if lists is not :anything { parts.insert(0, lists) }
  if records is :record(record) { return (record, parts) }
  if records is not :anything { panic("records whose rules are kept combine into a record") }
  (none, parts)
}
