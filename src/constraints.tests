import intersect { list, record, whole }
import random
import ../tests/generate { some_schemas, some_value }

test "each constraint has the path to where it was written" {
  schema = record([("a", :required(list(whole(max: 3))))], others: :nothing)
  expect constraints_of(schema, Origin { source: "team", source_index: 0 })
      .map(each => (each.path, each.rule))
    == [
      ([], :kind(:record)),
      ([:field("a")], :required),
      ([:field("a")], :kind(:list)),
      ([:field("a"), :items], :kind(:whole)),
      ([:field("a"), :items], :at_most(3)),
      ([:other_fields(["a"])], :forbidden),
    ]
}

test "a schema's constraints together say what it does" {
  var rng = random.new(each(0..1000))
  for schema in some_schemas(edit rng) {
    rebuilt =
      intersection(schemas_of(constraints_of(schema, Origin { source: "team", source_index: 0 })))
    for _ in 0..30 {
      value = some_value(edit rng)
      expect rebuilt.accepts(value) == schema.accepts(value)
    }
  }
}
