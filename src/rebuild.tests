import intersect { Alternative, record }
import random
import ../tests/support/random_schemas { some_schemas, some_value }
import ./constraints { Origin, constraints_of }

test "a schema's constraints together say what it does" {
  var rng = random.new(each(0..1000))
  for schema in some_schemas(edit rng) {
    rebuilt =
      intersection(schemas_of(constraints_of(schema, Origin { source: "team", source_index: 0 })))
    for _ in 0..30 {
      value = some_value(edit rng)
      expect rebuilt.accepts(value) == schema.accepts(value)
    }
  }
}

test "a rule for other fields asks for a record, even once it lets any field through" {
  path = [
    intersect.PathPart.other_fields(Frozen.of([])),
    :alternative(Alternative { index: 0, count: 2 }),
  ]
  constraint = Constraint { source: "team", source_index: 0, path, rule: :kind(:text) }
  expect schemas_of([constraint]) == [record([])]
}
