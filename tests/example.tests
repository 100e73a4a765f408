import intersect { example, intersection, list, record, text, whole }
import random
import ./support/random_schemas { some_schemas, some_value }

expect example(whole(min: 1, max: 4, step: 5)) is none
expect example(whole(max: -1, step: 5)) == :whole(-5)
expect example(list(text(2), min_length: 2)) == :list([:text("aa"), :text("aa")])

expect example(record([("a", :required(whole(min: 3))), ("b", :optional(text()))]))
  == :record(Map.of_pairs([("a", :whole(3))]))

test "random schemas merge into one that agrees with them, and has an example" {
  var rng = random.new(each(0..2000))
  inputs = some_schemas(edit rng)
  merged = intersection(inputs)
  expect merged is :nothing
    or (example(merged) is some(value) and inputs.all(input => input.accepts(value)))
  for _ in 0..30 {
    value = some_value(edit rng)
    expect merged.accepts(value) == inputs.all(input => input.accepts(value))
  }
}

test "a merged schema is as simple as simplifying can make it" {
  var rng = random.new(each(0..2000))
  merged = intersection(some_schemas(edit rng))
  expect intersect.simplify(merged) == merged
}
