import intersect { Value, boolean, list, null, one_of_texts, record, text, whole }
import sim
import tasks

fn object(members: [(Text, Value)]) -> Value { :record(Map.of_pairs(members)) }

test "bounds are inclusive, and steps count from the offset" {
  odd = whole(min: -3, max: 5, step: 2, offset: 1)
  number = each(-6..=8)
  expect odd.accepts(:whole(number)) == [-3, -1, 1, 3, 5].has(number)
}

test "a step is exact at the ends of the range of numbers" {
  schema = whole(step: 3, offset: Int.max_value())
  expect schema.accepts(:whole(Int.min_value()))
  expect not schema.accepts(:whole(Int.min_value() + 1))
}

test "a value of another kind is rejected" {
  expect not whole().accepts(:text("1"))
  expect not text().accepts(:null)
  expect not boolean().accepts(:whole(0))
  expect not record([]).accepts(:list([]))
  expect null().accepts(:null) and boolean().accepts(:boolean(each(false, true)))
}

test "an allowed value accepts only itself" {
  (allowed, given) = (each(false, true), each(false, true))
  schema: intersect.Schema = :one_of([:boolean(allowed)])
  expect schema.accepts(:boolean(given)) == (allowed == given)
}

test "a text's length is in code points" {
  expect text(min_length: 2, max_length: 2).accepts(:text("né"))
  expect not text(min_length: 2).accepts(:text("é"))
}

test "a list's length and each of its items are checked" {
  schema = list(one_of_texts(["a", "b"]), min_length: 1, max_length: 2)
  expect schema.accepts(:list([:text("b"), :text("a")]))
  expect not schema.accepts(:list([]))
  expect not schema.accepts(:list([:text("a"), :text("c")]))
  expect not schema.accepts(:list([:text("a"), :text("a"), :text("a")]))
}

test "a record's fields are required, optional or forbidden, and the rest follow one rule" {
  schema = record(
    [("id", :required(whole())), ("note", :optional(text())), ("root", :forbidden)],
    others: boolean(),
  )

  expect schema.accepts(object([("id", :whole(1))]))
  expect schema.accepts(object([("x", :boolean(true)), ("note", :text("")), ("id", :whole(1))]))
  expect not schema.accepts(object([]))
  expect not schema.accepts(object([("id", :whole(1)), ("note", :null)]))
  expect not schema.accepts(object([("id", :whole(1)), ("root", :boolean(true))]))
  expect not schema.accepts(object([("id", :whole(1)), ("x", :whole(2))]))
}

test "a record can't name one field twice" {
  sim.allow_panics(1)
  second = each("a", "c")
  is_refused = {
    _ = tasks.isolated(() => record([("a", :forbidden), ("b", :forbidden), (second, :forbidden)]))
    false
  } catch tasks.StopReport(_) {
    true
  }

  expect is_refused == (second == "a")
}

test "one alternative is enough, and so are two" {
  schema: intersect.Schema = :any_of([whole(max: 2), whole(min: 2, max: 3)])
  number = each(0..6)
  expect schema.accepts(:whole(number)) == (number <= 3)
}
