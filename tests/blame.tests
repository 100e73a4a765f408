// Checks the explanations of random contradictions against a plain reading of their constraints.

import intersect { Schema, intersection }
import random
import ./support/clash_model { check_clashes }
import ./support/merging { clashes_of }
import ./support/random_schemas { schemas_for, some_far_schemas, some_schemas }

test "a clash is real, has no constraint to spare, and quotes its sources truly" {
  check_clashes(schemas_for(each(0..6000)))
}

test "each impossible required field gets one clash, under its whole path" {
  inputs = schemas_for(each(0..6000))
  expected = if intersection(inputs) is :nothing { impossible_places(inputs) } else { [] }
  expect clashes_of(inputs).map(clash => clash.path) == expected
}

test "a clash begins with the first source that requires each field on its path" {
  inputs = schemas_for(each(0..6000))
  for clash in clashes_of(inputs) {
    var here = copy inputs
    for depth, name in clash.path {
      need = clash.constraints[depth]
      expect need.rule == :required and need.path.size == depth + 1
      expect need.path[depth] == :field(name)
      expect here.find_where(schema => required_names(schema).has(name)) == need.source_index
      here = here.map(schema => schema_of_field(schema, name))
    }
  }
}

test "the random schemas often clash, and often don't" {
  var rng = random.new(0)
  counts = List.filled_by(1000, _ => clashes_of(some_schemas(edit rng)).size)
  expect counts.count(count => count == 0) > 200
  expect counts.count(count => count == 1) > 200
  expect counts.count(count => count > 1) > 50
}

test "the far schemas often clash deep down, in alternatives, and over large numbers" {
  var rng = random.new(0)
  clashes = List.filled_by(1000, _ => some_far_schemas(edit rng)).flat_map(each => clashes_of(each))
  blamed = clashes.flat_map(clash => clash.constraints)
  expect clashes.count(clash => clash.path.size >= 4) > 50
  expect blamed.count(each => each.path.count(level => level is :alternative(_)) >= 2) > 50
  expect blamed.count(each => each.rule is :step(spacing) and spacing.step > 1 << 32) > 5
  expect blamed.count(each => each.rule is :at_least(min) and min > 1 << 62) > 0
  expect blamed.count(each => each.rule is :min_items(min) and min > 1 << 32) > 5
}

// Returns the paths of the deepest required fields that are impossible, or else the empty path. The
// schemas have to contradict each other.
fn impossible_places(schemas: [Schema]) -> List<List<Text>> {
  var places = List<List<Text>>()
  for name in Set.of(schemas.flat_map(schema => required_names(schema))) {
    inner = schemas.map(schema => schema_of_field(schema, name))
    if intersection(inner) is not :nothing { continue }
    for place in impossible_places(inner) { places.push([name] + place) }
  }

  if places.is_empty() { [[]] } else { places }
}

fn required_names(schema: Schema) -> List<Text> {
  :record(fields) = schema else return []
  fields.fields.keys().filter(name => fields.fields[name] is :required(_))
}

fn schema_of_field(schema: Schema, name: Text) -> Schema {
  :record(fields) = schema else return :anything
  match fields.fields.get(name) {
    some(:required(inner) | :optional(inner)) => inner
    some(:forbidden) => :nothing
    none => fields.others
  }
}
