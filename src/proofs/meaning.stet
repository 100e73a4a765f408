// Leaving constraints out only lets more values through.

part of meaning

// A constraint is no harder to meet if the others in its part of its source are among `more`.
pub proof fn meets_among_fewer(
  more: [Constraint],
  fewer: [Constraint],
  constraint: Constraint,
  depth: Int,
  value: Value,
) {
  require depth >= 0, meets(more, constraint, depth, value)
  require every other in fewer {
    if go_together(constraint, other, depth) and other.path.size > depth { more.has(other) }
  }

  claim meets(fewer, constraint, depth, value)
  decreases max(longest_path(fewer), constraint.path.size) - depth

  if constraint.path.get(depth) is some(level) {
    prove every inner: Value {
      if meets(more, constraint, depth + 1, inner) { meets(fewer, constraint, depth + 1, inner) }
    } by {
      meets_among_fewer(more, fewer, constraint, depth + 1, inner)
    }

    prove every other in fewer {
      if go_together(constraint, other, depth) and meets(more, other, depth + 1, value) {
        meets(fewer, other, depth + 1, value)
      }
    } by {
      meets_among_fewer(more, fewer, other, depth + 1, value)
    }
  }
}

pub proof fn fewer_ask_less(more: [Constraint], fewer: [Constraint], depth: Int) {
  require depth >= 0, every each in fewer { more.has(each) }
  claim every value: Value {
    if meets_all(more, depth, value) { meets_all(fewer, depth, value) }
  } by {
    prove every each in fewer { meets(fewer, each, depth, value) } by {
      meets_among_fewer(more, fewer, each, depth, value)
    }
  }
}

pub proof fn parts_ask_less(first: [Constraint], second: [Constraint], depth: Int) {
  require depth >= 0
  claim every value: Value {
    if meets_all(first + second, depth, value) {
      meets_all(first, depth, value) and meets_all(second, depth, value)
    }
  }

  fewer_ask_less(first + second, first, depth)
  fewer_ask_less(first + second, second, depth)
}

// True if the value meets those of the constraints that are in this alternative.
pub spec fn meets_alternative(all: [Constraint], depth: Int, index: Int, value: Value) -> Bool {
  require depth >= 0

  every each in all {
    if is_in_alternative(each, depth, index) { meets(all, each, depth + 1, value) }
  }
}

pub proof fn alternatives_ask_less(more: [Constraint], fewer: [Constraint], depth: Int) {
  require depth >= 0, every each in fewer { more.has(each) }
  claim every index: Int {
    every value: Value {
      if meets_alternative(more, depth, index, value) {
        meets_alternative(fewer, depth, index, value)
      }
    }
  } by {
    prove every each in fewer {
      if meets(more, each, depth + 1, value) { meets(fewer, each, depth + 1, value) }
    } by {
      meets_among_fewer(more, fewer, each, depth + 1, value)
    }
  }
}

proof fn fewer_can_be_met(more: [Constraint], fewer: [Constraint], depth: Int) {
  require depth >= 0, can_be_met(more, depth), every each in fewer { more.has(each) }
  claim can_be_met(fewer, depth)

  fewer_ask_less(more, fewer, depth)
}

// A constraint that was needed still is once some others are gone.
pub proof fn still_needed(all: [Constraint], start: Int, end: Int, depth: Int) {
  require depth >= 0, 0 <= start <= end <= all.size, are_needed(all, depth, end)
  claim are_needed(all[..start] + all[end..], depth, start)

  rest = all[..start] + all[end..]
  prove every at in start..rest.size { can_be_met(rest.without(at), depth) } by {
    fewer_can_be_met(all.without(at + end - start), rest.without(at), depth)
  }
}
