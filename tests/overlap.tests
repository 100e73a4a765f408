// Checks the search for an overlap against merging each pair, which is proved to be exact.

import intersect { Schema, intersection, list, null, record, text, whole }
import ../src/overlap { Pair, overlapping_pair }
import ./generate { schemas_for }

fn pair_by_merging(schemas: [Schema]) -> Pair? {
  for later, schema in schemas {
    for earlier, other in schemas[..later] {
      if intersection([other, schema]) is not :nothing { return Pair { earlier, later } }
    }
  }

  none
}

test "the pair that's found is the first that can be merged" {
  schemas = schemas_for(each(0..6000))
  expect overlapping_pair(schemas) == pair_by_merging(schemas)
}

test "lists and records overlap if they can leave out what they disagree on" {
  expect overlapping_pair([list(null()), list(text())]) is not none
  expect overlapping_pair([list(null()), list(text(), min_length: 1)]) is none

  optional = record([("a", :optional(null()))])
  expect overlapping_pair([optional, record([("a", :optional(text()))])]) is not none
  expect overlapping_pair([optional, record([("a", :required(text()))])]) is none
}

test "an impossible schema overlaps nothing, even before it's simplified" {
  impossible = each(whole(1, 6, step: 7), text(2, 1), list(:nothing, 1), Schema.any_of([]))
  expect overlapping_pair([:anything, impossible, record([("a", :required(impossible))])]) is none
}

test "a field that both require is only compared once, or each level would double the time" {
  var schema = null()
  for _ in 0..100 { schema = record([("a", :required(schema))]) }
  expect overlapping_pair([schema, :anything]) is not none
}
