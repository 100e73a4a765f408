import intersect { Schema, list, null, one_of_texts, one_of_wholes, record, simplify, text, whole }

fn impossible() -> Schema { whole(min: 2, max: 1) }

test "bounds are tightened, and a range of one number becomes that number" {
  expect simplify(whole(min: 1, max: 20, step: 3, offset: -1)) == whole(2, 20, step: 3, offset: 2)
  expect simplify(whole(min: 1, max: 9, step: 5)) == one_of_wholes([5])
}

test "a schema that accepts no value becomes :nothing" {
  schema: Schema = each(impossible(), text(3, 2), list(text(), 3, 2), :one_of([]), :any_of([]))
  expect simplify(schema) == :nothing
}

test "an allowed value is listed once" {
  expect simplify(one_of_texts(["b", "a", "b"])) == one_of_texts(["b", "a"])
}

test "a list of impossible items has to be empty" {
  expect simplify(list(impossible())) == list(:nothing, max_length: 0)
  expect simplify(list(impossible(), min_length: 1)) == :nothing
}

test "an impossible optional field becomes forbidden" {
  expect simplify(record([("a", :optional(impossible()))])) == record([("a", :forbidden)])
}

test "an impossible required field makes its record impossible, however deep it is" {
  inner = record([("b", :required(impossible()))])
  expect simplify(record([("a", :required(inner))])) == :nothing
  expect simplify(record([("a", :optional(inner))])) == record([("a", :forbidden)])
}

test "alternatives are flattened, the impossible ones dropped, and allowed values gathered" {
  nested: Schema = :any_of([one_of_wholes([1]), impossible(), text()])
  expect simplify(:any_of([null(), nested])) == :any_of([text(), :one_of([:null, :whole(1)])])
  expect simplify(:any_of([impossible(), text()])) == text()
}

test "an alternative that another covers is dropped, whichever comes first" {
  (wide, narrow): (Schema, Schema) = each(
    (:anything, null()),
    (whole(step: 2, offset: 1), whole(min: 3, step: 4, offset: 3)),
    (whole(min: 0), one_of_wholes([0, 7])),
    (text(1, 5), text(2, 5)),
    (list(one_of_texts(["a", "b"])), list(one_of_texts(["b"]), max_length: 3)),
    (list(:any_of([text(), whole()])), list(whole(min: 1))),
    (record([("a", :optional(text()))]), record([("a", :required(text())), ("b", :forbidden)])),
    (record([], others: text()), record([("a", :required(text()))], others: :nothing)),
  )

  expect simplify(:any_of([wide, narrow])) == wide
  expect simplify(:any_of([narrow, wide])) == wide
  expect simplify(:any_of([narrow, narrow])) == narrow
}

test "alternatives that only overlap are both kept" {
  schema: Schema = :any_of(
    each(
      [whole(step: 2), whole(step: 3)],
      [text(1, 5), text(2)],
      [record([("a", :required(text()))]), record([("a", :optional(text(1)))])],
    )
  )

  expect simplify(schema) == schema
}
