// What a list of constraints asks of a value. Only claims use this, and it doesn't rest on the code
// that turns constraints back into schemas.

part proofs/meaning

import ./constraints { Constraint, Rule }
import ./schemas { Schema, allows, has_example }
import ./steps { divides }
import ./values { Value }

pub spec fn cannot_be_met(constraints: [Constraint], depth: Int) -> Bool {
  require depth >= 0

  every value: Value { not meets_all(constraints, depth, value) }
}

pub spec fn can_be_met(constraints: [Constraint], depth: Int) -> Bool {
  require depth >= 0

  any witness: Schema { is_way_to_meet(witness, constraints, depth) }
}

// True if the schema has some values, and each of them meets all the constraints.
pub spec fn is_way_to_meet(witness: Schema, constraints: [Constraint], depth: Int) -> Bool {
  require depth >= 0

  has_example(witness) and every value: Value {
    if allows(witness, value) { meets_all(constraints, depth, value) }
  }
}

// True if leaving out any one constraint, from `start` on, lets the others be met.
pub spec fn are_needed(constraints: [Constraint], depth: Int, start: Int) -> Bool {
  require depth >= 0, start >= 0

  every at in start..constraints.size { can_be_met(constraints.without(at), depth) }
}

// True if the value meets all of the constraints. With a `depth`, that many levels of each path are
// skipped, and the value is the one that they lead to.
pub spec fn meets_all(constraints: [Constraint], depth: Int, value: Value) -> Bool {
  require depth >= 0

  every constraint in constraints { meets(constraints, constraint, depth, value) }
}

// `all` only matters at a choice, where the value has to meet all that's said of one alternative.
pub spec fn meets(all: [Constraint], constraint: Constraint, depth: Int, value: Value) -> Bool {
  require depth >= 0
  decreases max(longest_path(all), constraint.path.size) - depth

  level = constraint.path.get(depth) else return obeys(constraint.rule, value)
  match level {
    :field(name) => value is :record(members)
      and if members.get(name) is some(member) {
        meets(all, constraint, depth + 1, member)
      } else {
        not requires_field(constraint, depth)
      }
    :other_fields(named) => value is :record(members) and every name, member in members {
      named.has(name) or meets(all, constraint, depth + 1, member)
    }
    :items => value is :list(items)
      and every item in items { meets(all, constraint, depth + 1, item) }
    :part(_) => meets(all, constraint, depth + 1, value)
    :alternative(choice) => any index in 0..choice.count {
      every other in all {
        if go_together(constraint, other, depth) and is_in_alternative(other, depth, index) {
          meets(all, other, depth + 1, value)
        }
      }
    }
  }
}

// What a rule asks of a value that's present.
pub spec fn obeys(rule: Rule, value: Value) -> Bool {
  match rule {
    :required => true
    :forbidden => false
    :kind(:whole) => value is :whole(_)
    :kind(:text) => value is :text(_)
    :kind(:list) => value is :list(_)
    :kind(:record) => value is :record(_)
    :one_of(literals) => value.literal() is some(literal) and literals.has(literal)
    :at_least(min) => value is :whole(number) and number >= min
    :at_most(max) => value is :whole(number) and number <= max
    :step(spacing) => value is :whole(number) and divides(spacing.step, number - spacing.offset)
    :min_characters(min) => value is :text(text) and text.char_count() >= min
    :max_characters(max) => value is :text(text) and text.char_count() <= max
    :min_items(min) => value is :list(items) and items.size >= min
    :max_items(max) => value is :list(items) and items.size <= max
  }
}

// True if the constraint is that the field at this level of its path has to be present.
pub spec fn requires_field(constraint: Constraint, depth: Int) -> Bool {
  constraint.rule is :required and constraint.path.size == depth + 1
}

// True if the two are from one source, and their paths agree for the first `depth` levels.
pub spec fn go_together(a: Constraint, b: Constraint, depth: Int) -> Bool {
  a.source_index == b.source_index
    and depth <= min(a.path.size, b.path.size)
    and every at in 0..depth { a.path[at] == b.path[at] }
}

pub spec fn is_in_alternative(constraint: Constraint, depth: Int, index: Int) -> Bool {
  constraint.path.get(depth) is some(:alternative(choice)) and choice.index == index
}

spec fn longest_path(constraints: [Constraint]) -> Int {
  claim every each in constraints { each.path.size <= result }

  last = constraints.last() else return 0
  max(longest_path(constraints[..constraints.size - 1]), last.path.size)
}
