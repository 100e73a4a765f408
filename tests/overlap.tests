// Checks the search for an overlap against merging each pair, which is proved to be exact.

import intersect { Field, Schema, intersection, list, null, one_of_wholes, record, text, whole }
import random { Rng }
import ../src/overlap { Pair, overlapping_pair }
import ./support/random_schemas { schemas_for }

fn pair_by_merging(schemas: [Schema]) -> Pair? {
  for later, schema in schemas {
    for earlier, other in schemas[..later] {
      if intersection([other, schema]) is not :nothing { return Pair { earlier, later } }
    }
  }

  none
}

test "the pair that's found is the first that can be merged" {
  schemas = schemas_for(each(0..6000))
  expect overlapping_pair(schemas) == pair_by_merging(schemas)
}

// Tags are numbers that are seldom shared, and now and then a schema has none.
fn some_tagged(edit rng: Rng) -> Schema {
  tags = one_of_wholes(List.filled_by(rng.below(3), _ => rng.below(12)))
  other: Field = :required(one_of_wholes([rng.below(3)]))
  match rng.below(12) {
    0 | 1 => tags
    2 => whole(step: 5)
    3 => :any_of(List.filled_by(rng.below(3), _ => some_tagged(edit rng)))
    4 => record([("kind", :optional(tags)), ("other", other)])
    else => record([("other", other), ("kind", :required(tags))])
  }
}

test "going by tags misses no pair" {
  var rng = random.new(each(0..3000))
  schemas = List.filled_by(rng.below(16), _ => some_tagged(edit rng))
  expect overlapping_pair(schemas) == pair_by_merging(schemas)
}

test "lists and records overlap if they can leave out what they disagree on" {
  expect overlapping_pair([list(null()), list(text())]) is not none
  expect overlapping_pair([list(null()), list(text(), min_length: 1)]) is none

  optional = record([("a", :optional(null()))])
  expect overlapping_pair([optional, record([("a", :optional(text()))])]) is not none
  expect overlapping_pair([optional, record([("a", :required(text()))])]) is none
}

test "an impossible schema overlaps nothing, even before it's simplified" {
  impossible = each(whole(1, 6, step: 7), text(2, 1), list(:nothing, 1), Schema.any_of([]))
  expect overlapping_pair([:anything, impossible, record([("a", :required(impossible))])]) is none
}

test "a field that both require is only compared once, or each level would double the time" {
  var schema = null()
  for _ in 0..100 { schema = record([("a", :required(schema))]) }
  expect overlapping_pair([schema, :anything]) is not none
}

test "nor does each level of impossible alternatives double the time" {
  var schema: Schema = :nothing
  for _ in 0..100 {
    schema = :any_of([record([("a", :required(schema))]), record([("b", :required(:nothing))])])
  }

  expect overlapping_pair([schema, :anything, schema]) is none
}
