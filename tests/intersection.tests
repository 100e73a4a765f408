import intersect {
  Schema, boolean, intersection, list, null, one_of_texts, one_of_wholes, record, text, whole,
}

expect intersection([]) == :anything
expect intersection([:anything, text()]) == text()
expect intersection([text(), :nothing]) == :nothing
expect intersection([text(), whole()]) == :nothing

test "bounds and steps from three schemas are combined" {
  expect intersection([whole(min: 1, step: 4), whole(max: 200, step: 6), whole(min: 30, step: 5)])
    == whole(min: 60, max: 180, step: 60)
}

test "allowed values are kept if every schema accepts them, in the first one's order" {
  expect intersection([one_of_texts(["c", "bb", "a"]), one_of_texts(["a", "bb", "c"]), text(0, 1)])
    == one_of_texts(["c", "a"])
  expect intersection([whole(step: 2), :one_of([:whole(1), :text("2"), :whole(4)])])
    == one_of_wholes([4])
}

test "lists whose items clash can still be empty" {
  expect intersection([list(text()), list(whole())]) == list(:nothing, max_length: 0)
  expect intersection([list(text()), list(whole(), min_length: 1)]) == :nothing
}

test "a field is required if any schema requires it" {
  a = record([("x", :optional(whole(min: 1))), ("y", :optional(text()))])
  b = record([("x", :required(whole(max: 5))), ("z", :required(null()))])
  expect intersection([a, b])
    == record([("x", :required(whole(1, 5))), ("y", :optional(text())), ("z", :required(null()))])
}

test "a field that clashes is forbidden if it's optional, and fatal if it's required" {
  number = record([("x", :optional(whole()))])
  expect intersection([number, record([("x", :optional(text()))])]) == record([("x", :forbidden)])
  expect intersection([number, record([("x", :required(text()))])]) == :nothing
}

test "one record's rule for other fields applies to the fields that another names" {
  closed = record([("x", :optional(:anything))], others: :nothing)
  expect intersection([closed, record([("y", :optional(text()))])])
    == record([("x", :optional(:anything)), ("y", :forbidden)], others: :nothing)
  expect intersection([closed, record([("y", :required(text()))])]) == :nothing
  expect intersection([record([], others: text(0, 9)), record([("y", :required(text(1)))])])
    == record([("y", :required(text(1, 9)))], others: text(0, 9))
}

test "each alternative meets each other one, and the impossible pairs are dropped" {
  a: Schema = :any_of([whole(0, 10), whole(20, 30), boolean()])
  b: Schema = :any_of([whole(5, 25), text()])
  expect intersection([a, b]) == :any_of([whole(5, 10), whole(20, 25)])
  expect intersection([a, b, whole(max: 15)]) == whole(5, 10)
}

test "repeating overlapping alternatives doesn't multiply them" {
  schema: Schema = :any_of([whole(step: 2), whole(step: 3), whole(step: 5)])
  expect intersection(List.filled(40, schema)) == schema
}
