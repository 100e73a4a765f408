// `==` ignores the order of a record's fields, so these tests read the names out.

import intersect {
  Field, Schema, intersection, list, null, one_of_wholes, read_schema, record, text, whole,
}
import ./support/random_schemas { schemas_for }

fn optional(names: [Str]) -> Schema { record(names.map(name => (name, Field.optional(:anything)))) }

fn names_in(schema: Schema) -> List<Text> {
  if schema is :record(inner) { inner.fields.keys() } else { [] }
}

test "fields follow the order of the sources, and each source's own order" {
  merged = intersection([optional(["z", "b"]), optional(["y", "b", "a"]), optional(["c", "z"])])
  expect names_in(merged) == ["z", "b", "y", "a", "c"]
}

test "so do the fields of a record that's inside a field, a list or an alternative" {
  inputs = [optional(["z", "b"]), optional(["a", "z"])].map(inner => record([
    ("x", :required(list(:any_of([inner, null()])))),
  ]))
  expect intersection(inputs) is :record(outer)
    and outer.fields["x"] is :required(:list(items))
    and items.items is :any_of([inner, _])
    and names_in(inner) == ["z", "b", "a"]
}

test "random records merge into one that names all their fields, in their order" {
  inputs = schemas_for(each(0..4000))
  merged = intersection(inputs)
  if inputs.all(input => input is :record(_)) and merged is not :nothing {
    expect names_in(merged) == Set.of(inputs.flat_map(input => names_in(input))).keys()
  }
}

test "alternatives follow the first source's order, and then the next one's" {
  a: Schema = :any_of([whole(20, 39), text(), whole(0, 19)])
  b: Schema = :any_of([whole(10, 29), whole(0, 4), whole(35, 39), text(1)])
  expect intersection([a, b])
    == :any_of([whole(20, 29), whole(35, 39), text(1), whole(10, 19), whole(0, 4)])
}

test "allowed values from several alternatives keep their order, and come last" {
  schema: Schema = :any_of([one_of_wholes([9, 2]), text(), one_of_wholes([5, 9])])
  expect intersection([schema]) == :any_of([text(), one_of_wholes([9, 2, 5])])
}

test "a source with several alternatives can reorder another's allowed values" {
  inputs = [read_schema(`{"enum":["auto",1,2,4]}`), read_schema(`{"type":["integer","string"]}`)]
  expect intersection(inputs) == :one_of([:whole(1), :whole(2), :whole(4), :text("auto")])
}

test "alternatives that only touch stay apart" {
  schema: Schema = :any_of([whole(1, 5), whole(6, 9)])
  expect intersection([schema]) == schema
}
