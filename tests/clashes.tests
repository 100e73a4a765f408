import intersect {
  Alternative, PathPart, Rule, Schema, Source, Spacing, list, merge, null, one_of_texts, record,
  text, whole,
}
import ./support/merging { clashes_of, contradiction_of, named }

fn blamed(schemas: [Schema]) -> List<(Text, List<PathPart>, Rule)> {
  [clash] = clashes_of(schemas) else panic("expected one clash")
  clash.constraints.map(each => (each.source, each.path, each.rule))
}

expect merge([]) == :anything

expect merge([Source { name: "a", schema: whole(1) }, Source { name: "b", schema: whole(max: 9) }])
  == whole(1, 9)

test "only the bounds that clash are blamed" {
  expect blamed([whole(0, 100), whole(min: 50), whole(step: 2), whole(10, 40)])
    == [("1", [], :at_least(50)), ("3", [], :at_most(40))]
}

test "a clash can need every source, and shows bounds as they were written" {
  expect blamed([whole(min: 1, step: 4), whole(step: 6), whole(max: 11)]) == [
    ("0", [], :at_least(1)),
    ("0", [], :step(Spacing { step: 4, offset: 0 })),
    ("1", [], :step(Spacing { step: 6, offset: 0 })),
    ("2", [], :at_most(11)),
  ]
}

test "where there's a choice, the earlier source is blamed" {
  expect blamed([whole(min: 5), whole(min: 9), whole(max: 1), whole(max: 0)])
    == [("0", [], :at_least(5)), ("2", [], :at_most(1))]

  needs_x = record([("x", :required(:anything))])
  expect blamed([record([]), needs_x, needs_x, record([("x", :forbidden)])])
    == [("1", [:field("x")], :required), ("3", [:field("x")], :forbidden)]
}

test "a source can clash with itself" {
  expect blamed([text(), text(3, 2)])
    == [("1", [], :min_characters(3)), ("1", [], :max_characters(2))]
  expect blamed([text(), :any_of([])]) == [("1", [], :forbidden)]
}

test "different kinds are blamed, and not their bounds" {
  expect blamed([whole(1, 5), text(1)]) == [("0", [], :kind(:whole)), ("1", [], :kind(:text))]
}

test "items only clash because a list can't be empty" {
  expect blamed([list(text()), list(whole()), list(:anything, min_length: 2)])
    == [("0", [:items], :kind(:text)), ("1", [:items], :kind(:whole)), ("2", [], :min_items(2))]
}

test "a closed record is blamed for a field that it doesn't name" {
  closed = record([("a", :optional(text()))], others: :nothing)
  expect blamed([closed, record([("b", :required(whole()))])])
    == [("1", [:field("b")], :required), ("0", [:other_fields(Frozen.of(["a"]))], :forbidden)]
}

test "each alternative gets its own reason" {
  expect blamed([:any_of([null(), whole(1, 5)]), whole(min: 8)]) == [
    ("0", [:alternative(Alternative { index: 0, count: 2 })], :one_of([:null])),
    ("0", [:alternative(Alternative { index: 1, count: 2 })], :at_most(5)),
    ("1", [], :at_least(8)),
  ]
}

test "each impossible required field is reported, and no optional one" {
  numbers =
    record([("x", :required(whole())), ("y", :required(whole())), ("z", :optional(whole()))])
  a = record([("inner", :required(numbers)), ("tier", :required(one_of_texts(["gold"])))])
  b = record([("inner", :optional(record([], others: text()))), ("tier", :forbidden)])
  expect clashes_of([a, b]).map(clash => clash.path) == [["inner", "x"], ["inner", "y"], ["tier"]]
}

test "the fields inside a list or an alternative share one clash" {
  low = record([("x", :required(whole(max: 1))), ("y", :required(whole(max: 1)))])
  high = record([], others: whole(min: 2))
  inputs: List<Schema> =
    each([list(low, min_length: 1), list(high)], [:any_of([low, null()]), high])
  expect clashes_of(inputs).map(clash => clash.path) == [[]]
}

test "sources with one name are still told apart" {
  sources = named([("team", :any_of([whole(), null()])), ("team", :any_of([text(), list(text())]))])
  expect contradiction_of(sources).clashes[0].constraints.map(each => each.source_index)
    == [0, 0, 1, 1]
}
