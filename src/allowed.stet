// Lists of allowed values, which can be long.

import ./schemas { Schema, allows }
import ./values { Literal, Value }

// Returns the schema's values if it lists them. A document that gives each value a title makes it
// an alternative of its own, and this is the one place that recognizes those.
pub fn listed_values(schema: Schema) -> List<Literal>? {
  claim if result is some(literals) {
    every value: Value { allows(schema, value) == allows(:one_of(literals), value) }
  }

  match schema {
    :one_of(literals) => literals
    :any_of(branches) => {
      var literals = List<Literal>()
      for branch in branches {
        :one_of([literal]) = branch else return none
        literals.push(literal)
      }

      literals
    }
    else => none
  }
}

// Returns the literals that the schema accepts, in their order.
pub fn accepted_literals(schema: Schema, literals: [Literal]) -> List<Literal> {
  claim result == literals.filter(literal => allows(schema, literal.value()))

  // Between two long lists, `accepts` would search all of one for each item of the other.
  if literals.size > 1 and schema is :one_of(others) {
    allowed = Set.of(others)
    return literals.filter(literal => allowed.has(literal))
  }

  // One of the alternatives may be such a list.
  if literals.size > 1 and schema is :any_of(branches) {
    var allowed = Set<Literal>()
    for at, branch in branches {
      invariant every literal in literals {
        allowed.has(literal) == any done in branches[..at] { allows(done, literal.value()) }
      }

      if branch is :one_of(others) {
        allowed.extend(others)
      } else {
        allowed.extend(accepted_literals(branch, literals))
      }
    }

    prove every literal in literals { allowed.has(literal) == allows(schema, literal.value()) }
    return literals.filter(literal => allowed.has(literal))
  }

  literals.filter(literal => schema.accepts(literal.value()))
}
