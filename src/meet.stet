// The intersection itself. The meet of two schemas accepts what both of them accept.

import ./allowed { accepted_literals }
import ./alternatives { union }
import ./lengths
import ./records { common_record }
import ./schemas { RecordSchema, Schema, all_allow, allows, has_example, is_pruned, record_allows }
import ./search { finds_common_value }
import ./simplify { pruned_field, pruned_list, pruned_literals, pruned_wholes, simplify }
import ./tags { tags_clash }
import ./values { Value }
import ./views { clash_outside_choices }
import ./wholes

pub fn intersection(inputs: [Schema]) -> Schema {
  claim every value: Value {
    allows(result, value) == every input in inputs { allows(input, value) }
  }

  claim is_pruned(result)

  if clash_outside_choices(inputs) { return :nothing }

  var merged: Schema = :anything
  for input in inputs { merged = meet(merged, simplify(input)) }
  merged
}

// Returns true if the intersection is `:nothing`. This is quicker for a long list of alternatives,
// since it tries them one at a time, where simplifying would compare each pair.
pub fn are_contradictory(inputs: [Schema]) -> Bool {
  claim if result {
    every value: Value { not all_allow(inputs, value) }
  }

  claim if not result {
    any common: Schema { is_common_to(common, inputs) }
  }

  if clash_outside_choices(inputs) { return true }

  at = inputs.find_max_by(input => branch_count(input)) else {
    prove is_common_to(:anything, inputs)
    return false
  }

  :any_of(branches) = merged_top(inputs[at]) else return intersection(inputs) is :nothing

  // The input that's set aside below may be all that stops the alternatives of the rest from
  // multiplying. That's only harmless while few of them have any.
  if inputs.count(input => has_alternatives(input)) > 3 {
    ordered = alternatives_last(inputs)
    if finds_common_value(ordered) is some(is_found) { return not is_found }
    return intersection(ordered) is :nothing
  }

  rest = intersection(inputs[..at] + inputs[at + 1..])
  branches.all(branch => meet(rest, simplify(branch)) is :nothing)
}

fn branch_count(schema: Schema) -> Size {
  if merged_top(schema) is :any_of(branches) { branches.size } else { 0 }
}

fn merged_top(schema: Schema) -> read Schema {
  if schema is :all_of(all) { all.merged } else { schema }
}

// An input with no alternatives can only narrow those of the others, so it's best merged first. The
// others keep their order, so that they multiply no more than they did in the first merge.
fn alternatives_last(inputs: [Schema]) -> List<Schema> {
  claim every value: Value { all_allow(result, value) == all_allow(inputs, value) }

  inputs.sorted_by(input => has_alternatives(input))
}

// True if the schema offers a choice at any depth.
pub fn has_alternatives(schema: Schema) -> Bool {
  match schema {
    :any_of(_) => true
    :all_of(all) => has_alternatives(all.merged)
    :list(list) => has_alternatives(list.items)
    :record(record) => has_alternatives(record.others) or record.fields.any((_, field) => {
      field is :required(inner) | :optional(inner) and has_alternatives(inner)
    })
    :anything | :nothing | :one_of(_) | :whole(_) | :text(_) => false
  }
}

// True if `common` has some values, and each of the inputs accepts them all.
pub spec fn is_common_to(common: Schema, inputs: [Schema]) -> Bool {
  has_example(common) and every value: Value {
    if allows(common, value) { all_allow(inputs, value) }
  }
}

pub fn meet(a: Schema, b: Schema) -> Schema {
  claim every value: Value {
    allows(result, value) == (allows(a, value) and allows(b, value))
  }

  claim if is_pruned(a) and is_pruned(b) { is_pruned(result) }

  match (a, b) {
    (:anything, _) => copy b
    (_, :anything) => copy a
    // allow(may-not-terminate): each call goes one level into a or b, and no higher in the other.
    (:all_of(all), _) => meet(all.merged, b)
    (_, :all_of(all)) => meet(a, all.merged)
    (:any_of(branches), _) => union(branches.map(branch => meet(branch, b)))
    (_, :any_of(branches)) => union(branches.map(branch => meet(a, branch)))
    (:one_of(literals), _) => pruned_literals(accepted_literals(b, literals))
    (_, :one_of(literals)) => pruned_literals(accepted_literals(a, literals))
    (:whole(x), :whole(y)) => pruned_wholes(wholes.overlap(x, y))
    (:text(x), :text(y)) => :text(lengths.overlap(x, y) else return :nothing)
    (:list(x), :list(y)) => {
      range = lengths.overlap(x.lengths, y.lengths) else return :nothing
      pruned_list(meet(x.items, y.items), range)
    }
    (:record(x), :record(y)) => if tags_clash(x, y) { :nothing } else { meet_records(x, y) }
    (:nothing | :whole(_) | :text(_) | :list(_) | :record(_), _) => :nothing
  }
}

fn meet_records(a: RecordSchema, b: RecordSchema) -> Schema {
  claim every value: Value {
    allows(result, value)
      == (value is :record(members) and record_allows(a, members) and record_allows(b, members))
  }

  claim if is_pruned(:record(a)) and is_pruned(:record(b)) { is_pruned(result) }

  :record(common_record(a, b, meet, pruned_field) else return :nothing)
}
