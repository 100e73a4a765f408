// Joins alternatives into one schema.

import ./covering { covers }
import ./schemas { Schema, allows, is_pruned }
import ./tags { may_cover, telling_order }
import ./values { Literal, Value }

// Returns a schema that accepts what any of the branches does. It has no impossible or nested
// alternatives, and none that another covers. The allowed values that are left come last, together.
pub fn union(branches: [Schema]) -> Schema {
  claim every value: Value {
    allows(result, value) == any branch in branches { allows(branch, value) }
  }

  claim if every branch in branches { is_pruned(branch) } { is_pruned(result) }

  var gathered = Gathered {}
  for at, branch in branches {
    invariant every value: Value {
      gathered.allows(value) == any done in branches[..at] { allows(done, value) }
    }

    invariant if every done in branches[..at] { is_pruned(done) } { gathered.is_pruned() }

    gathered.add(branch)
  }

  gathered.finish()
}

type Gathered { shapes: List<Shape> = [], literals: Set<Literal> = Set() }

// Each pair of these is compared, so `order` has a record's fields with the most telling first.
data Shape { schema: Schema, order: List<Text> }

fn Shape.covers(self, narrow: Schema) -> Bool {
  may_cover(@schema, narrow, @order) and covers(@schema, narrow)
}

spec fn Gathered.allows(self, value: Value) -> Bool {
  (any shape in @shapes { allows(shape.schema, value) })
    or (value.literal() is some(literal) and @literals.has(literal))
}

spec fn Gathered.is_pruned(self) -> Bool {
  every shape in @shapes { is_pruned(shape.schema) and shape.schema is not :nothing }
}

fn Gathered.add(edit self, branch: Schema) {
  claim every value: Value {
    @allows(value) == ((old self).allows(value) or allows(branch, value))
  }

  claim if (old self).is_pruned() and is_pruned(branch) { @is_pruned() }

  match branch {
    :nothing => {}
    :one_of(literals) => @literals.extend(literals)
    :any_of(nested) => for inner in nested { @add(inner) }
    :all_of(all) => @add(all.merged)
    :anything | :whole(_) | :text(_) | :list(_) | :record(_) => @add_shape(branch)
  }
}

fn Gathered.add_shape(edit self, shape: Schema) {
  claim every value: Value {
    @allows(value) == ((old self).allows(value) or allows(shape, value))
  }

  claim if (old self).is_pruned() and is_pruned(shape) and shape is not :nothing { @is_pruned() }

  if @shapes.any(earlier => earlier.covers(shape)) { return }
  order = telling_order(shape, neighbor: @shapes.last()?.schema)
  added = Shape { schema: shape, order }
  @shapes.retain(earlier => not added.covers(earlier.schema))
  @shapes.push(added)
}

fn Gathered.finish(take self) -> Schema {
  claim every value: Value { allows(result, value) == (old self).allows(value) }
  claim if (old self).is_pruned() { is_pruned(result) }

  var branches = List<Schema>()
  for at, shape in take @shapes {
    invariant branches.size == at
      and every done, branch in branches { identical(branch, (old @shapes)[done].schema) }

    branches.push(take shape.schema)
  }

  literals =
    @literals.keys().filter(literal => not branches.any(shape => shape.accepts(literal.value())))
  if not literals.is_empty() { branches.push(:one_of(literals)) }
  match branches {
    [] => :nothing
    [only] => only
    else => :any_of(branches)
  }
}
