// Many sources that each offer a choice would multiply, if nothing else settled those choices.
// These tests run out of time if explaining a contradiction multiplies them when merging doesn't.

import intersect { Field, Schema, intersection, null, one_of_texts, record, text, whole }
import random
import ./support/merging { clashes_of }
import ./support/random_schemas { schemas_for }

const rule_count = 30

fn needs(name: Str, schema: Schema) -> Schema { record([(name, :required(schema))]) }

// Each rule asks for its `a` field or its `b` field. The seed says which comes first.
fn rules(a: Schema = text(), b: Schema = text(), seed: Int = 0) -> List<Schema> {
  var rng = random.new(seed)
  List.filled_by(rule_count, at => {
    var branches: List<Schema> = [needs("a{at}", a), needs("b{at}", b)]
    rng.shuffle(edit branches)
    Schema.any_of(branches)
  })
}

fn needs_each_a(schema: Schema) -> Schema {
  names = List.filled_by(rule_count, at => "a{at}")
  record(names.map(name => (name[..], Field.required(schema))))
}

fn blamed_sources(schemas: [Schema]) -> List<Size> {
  [clash] = clashes_of(schemas) else panic("expected one clash")
  Set.of(clash.constraints.map(each => each.source_index)).keys()
}

test "choices that the first source settles don't hold up an explanation" {
  platform: Schema = :any_of(["x", "y", "z"].map(word => needs_each_a(one_of_texts([word]))))
  expect blamed_sources([platform] + rules() + [needs("a0", whole())]) == [0, rule_count + 1]
}

test "nor do choices that come after the clash" {
  expect blamed_sources([Schema.any_of([null(), text(), whole()]), record([])] + rules()) == [0, 1]
}

test "choices that come after a random contradiction don't change its explanation" {
  seed = each(0..300)
  inputs = schemas_for(seed)
  if intersection(inputs) is :nothing {
    expect clashes_of(inputs + rules(seed: seed)) == clashes_of(inputs)
  }
}

test "settled choices aren't blamed, in any order, and wherever they're settled" {
  seed = each(0..4)
  settled = List.filled_by(each(1..4), at => needs_each_a(text(at, at)))
  later = rules(seed: seed) + [needs("a0", whole())]
  inside = later.map(schema => needs("inner", schema))
  inputs = each(
    [Schema.any_of(settled)] + later,
    [needs("inner", :any_of(settled))] + inside,
    [Schema.any_of(settled.map(schema => needs("inner", schema)))] + inside,
  )

  expect blamed_sources(inputs) == [0, rule_count + 1]
}

// Here the explanation itself unsettles the choices, as it tries doing without each `a` field.
test "choices that all play a part are all blamed" {
  set_time_limit(120s)
  some_b_is_not_text: Schema = :any_of(List.filled_by(rule_count, at => needs("b{at}", null())))
  inputs = [needs_each_a(whole())] + rules(seed: each(0..2)) + [some_b_is_not_text]
  expect blamed_sources(inputs) == List.filled_by(inputs.size, at => at)
}
