// Works out what one document's rules for one value come to. It follows meet.stet, but can run out
// of room, and doesn't compare each pair in a long list of alternatives.

import ./allowed { accepted_literals, listed_values }
import ./alternatives { union }
import ./lengths
import ./meet { has_alternatives, meet }
import ./records { common_record }
import ./refusals { Refusal }
import ./room { Room }
import ./schemas { Schema, all_allow, allows }
import ./simplify { pruned_field, pruned_list, pruned_literals }
import ./tags { tags_clash }
import ./values { Value }

// Dropping covered alternatives keeps a repeated choice from multiplying, but compares each pair.
const most_alternatives_to_compare = 1000

// Returns a schema that accepts what all of these do.
pub fn combined(inputs: [Schema], edit room: Room) -> Schema fails Refusal {
  claim if succeeds {
    every value: Value { allows(result, value) == all_allow(inputs, value) }
  }

  two_at_a_time(inputs, edit room, both)
}

// Combines all the inputs by a function that combines two, and only pays for the result.
pub fn two_at_a_time(
  inputs: [Schema],
  edit room: Room,
  combine_two: fn(Schema, Schema, edit Room) -> Schema fails Refusal,
) -> Schema fails Refusal {
  claim if succeeds {
    every value: Value { allows(result, value) == all_allow(inputs, value) }
  }

  before = room

  // In order, a record's first fields would be copied again for each later input. But choices stay
  // in order, since an earlier input may settle them.
  if inputs.size > 2 and not inputs.any(input => has_alternatives(input)) {
    middle = inputs.size / 2

    // allow(deep-input): the inputs halve with each call.
    first = two_at_a_time(inputs[..middle], edit room, combine_two)
    second = two_at_a_time(inputs[middle..], edit room, combine_two)
    common = combine_two(first, second, edit room)
    room.keep_only(common, before)
    return common
  }

  var merged: Schema = :anything
  for input in inputs {
    merged = combine_two(merged, input, edit room)
    room.keep_only(merged, before)
  }

  merged
}

// What only one side asks for is left as it is.
fn both(a: Schema, b: Schema, edit room: Room) -> Schema fails Refusal {
  claim if succeeds {
    every value: Value {
      allows(result, value) == (allows(a, value) and allows(b, value))
    }
  }

  common = match (a, b) {
    (:anything, only) | (only, :anything) => {
      room.spend_on(only)
      return copy only
    }
    (:one_of(literals), other) | (other, :one_of(literals)) =>
      pruned_literals(accepted_literals(other, literals))
    // Values that have titles are one list, and needn't be tried pair by pair.
    (:any_of(_), :any_of(_)) if listed_values(a) is some(literals) =>
      pruned_literals(accepted_literals(b, literals))
    (:any_of(_), _) | (_, :any_of(_)) => {
      var found = List<Schema>()

      // allow(may-not-terminate): it goes one level into a or b before it calls this again.
      add_pairs(edit found, a, b, edit room)
      if found.size <= most_alternatives_to_compare { union(found) } else { :any_of(found) }
    }
    (:list(x), :list(y)) => {
      range = lengths.overlap(x.lengths, y.lengths) else return :nothing
      pruned_list(both(x.items, y.items, edit room), range)
    }
    (:record(x), :record(y)) => {
      if tags_clash(x, y) { return :nothing }
      record = common_record(x, y, (p, q) => both(p, q, edit room), pruned_field)
      :record(record else return :nothing)
    }
    else => meet(a, b)
  }

  room.spend_on_top(common)
  common
}

// Adds what each alternative of `a` has in common with each of `b`.
fn add_pairs(edit found: List<Schema>, a: Schema, b: Schema, edit room: Room) fails Refusal {
  claim if succeeds {
    every value: Value {
      any_allows(found, value)
        == (any_allows(old found, value) or (allows(a, value) and allows(b, value)))
    }
  }

  match (a, b) {
    (:any_of(branches), _) => for branch in branches { add_pairs(edit found, branch, b, edit room) }
    (_, :any_of(branches)) => for branch in branches { add_pairs(edit found, a, branch, edit room) }
    else => {
      before = room
      common = both(a, b, edit room)
      if common is :nothing { return room.keep_only(common, before) }
      room.spend_on_alternative()
      found.push(common)
    }
  }
}

spec fn any_allows(branches: [Schema], value: Value) -> Bool {
  any branch in branches { allows(branch, value) }
}
