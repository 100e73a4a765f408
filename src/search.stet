// Looks for something that several schemas have in common, by trying one alternative of each at a
// time. Where merging would multiply the alternatives, the first few tries often settle it.

import ./meet { is_common_to, meet }
import ./schemas { Schema, all_allow, allows, has_example, is_pruned }
import ./simplify { simplify }
import ./values { Value }

// What one alternative from each of the first `done` inputs have in common.
data Attempt { common: Schema, done: Size }

// Returns whether some value satisfies all the inputs, or none if it gives up.
pub fn finds_common_value(inputs: [Schema]) -> Bool? {
  claim if result == false {
    every value: Value { not all_allow(inputs, value) }
  }

  claim if result == true {
    any common: Schema { is_common_to(common, inputs) }
  }

  choices = inputs.map(input => simple_branches(input))
  var pending: List<Attempt> = [Attempt { common: :anything, done: 0 }]
  var tries_left = tries_for(choices)
  while tries_left >= 0 {
    decreases tries_left
    invariant every attempt in pending {
      attempt.done <= inputs.size and is_common_to(attempt.common, inputs[..attempt.done])
    }

    invariant every value: Value {
      if all_allow(inputs, value) {
        any attempt in pending { allows(attempt.common, value) }
      }
    }

    attempt = pending.pop() else return false
    branches = choices.get(attempt.done) else return true
    narrowed = narrowed_by(attempt.common, branches)
    pending.append(narrowed.map(common => Attempt { common, done: attempt.done + 1 }))
    tries_left -= max(branches.size, 1)
  }

  none
}

// Merging drops an alternative that another covers and a search doesn't, so a search can be far
// slower. It gets about as long as merging takes at its best, which is to compare each pair of an
// input's branches, and a little more for backing up.
fn tries_for(choices: [List<Schema>]) -> Int {
  var tries = 0
  for branches in choices {
    tries = tries.saturating_add(Int(branches.size).saturating_mul(branches.size + 8))
  }

  tries
}

// Returns what `common` shares with each branch that it can meet, with the first branch's last.
fn narrowed_by(common: Schema, branches: [Schema]) -> List<Schema> {
  claim every value: Value {
    (any each in result { allows(each, value) })
      == (allows(common, value) and any branch in branches { allows(branch, value) })
  }

  claim if is_pruned(common) and every branch in branches { is_pruned(branch) } {
    every each in result { has_example(each) }
  }

  var found = branches.map(branch => meet(common, branch))
  found.retain(each => each is not :nothing)
  found.reverse()
  found
}

// Simplifying each branch by itself saves comparing each pair of them.
fn simple_branches(schema: Schema) -> List<Schema> {
  claim every branch in result { is_pruned(branch) }
  claim every value: Value {
    allows(schema, value) == any branch in result { allows(branch, value) }
  }

  :any_of(branches) = schema else return [simplify(schema)]
  branches.map(branch => simplify(branch))
}
