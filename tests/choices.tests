// Many sources that each offer a choice would multiply, if nothing else settled those choices.
// These tests run out of time if explaining a contradiction multiplies them when merging doesn't.

import intersect { Field, Schema, null, one_of_texts, record, text, whole }
import ./clashes { clashes_of }

const rule_count = 30

fn needs(name: Str, schema: Schema) -> Schema { record([(name, :required(schema))]) }

// Each rule asks for its `a` field or its `b` field.
fn rules() -> List<Schema> {
  List.filled_by(rule_count, at => Schema.any_of([needs("a{at}", text()), needs("b{at}", text())]))
}

fn needs_each_a(schema: Schema) -> Schema {
  names = List.filled_by(rule_count, at => "a{at}")
  record(names.map(name => (name[..], Field.required(schema))))
}

fn blamed_sources(schemas: [Schema]) -> List<Size> {
  [clash] = clashes_of(schemas) else panic("expected one clash")
  Set.of(clash.constraints.map(each => each.source_index)).keys()
}

test "choices that the first source settles don't hold up an explanation" {
  platform: Schema = :any_of(["x", "y", "z"].map(word => needs_each_a(one_of_texts([word]))))
  expect blamed_sources([platform] + rules() + [needs("a0", whole())]) == [0, rule_count + 1]
}

test "nor do choices that come after the clash" {
  expect blamed_sources([Schema.any_of([null(), text(), whole()]), record([])] + rules()) == [0, 1]
}
