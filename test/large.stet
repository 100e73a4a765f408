// Merges and explains large schemas of each shape, and prints how long each took.

import intersect { Field, Schema, Source, list, merge, null, one_of_wholes, record, text, whole }
import tasks
import ../tests/support/timing { timed }

// Each case needs a small part of these, so that only work of a higher order goes over them.
const limits = tasks.Limits { cpu: :total(20s), memory: 1 << 30 }

// Checks the number of clashes and the number of constraints in them, which are 0 if it merges.
fn check(title: Str, schemas: [Schema], expected: (Int, Int)) {
  sources = schemas.map(schema => Source { name: "source", schema })
  found = timed(title, limits, () => blame_counts(sources))
  if found != expected { panic("{title}: expected {expected}, and found {found}") }
}

fn blame_counts(sources: [Source]) -> (Int, Int) {
  _ = merge(sources) catch contradiction {
    // Printing is timed too, since it compares each pair of a clash's constraints.
    if "{contradiction}".is_empty() { panic("a contradiction has no words") }
    return (contradiction.clashes.size, contradiction.clashes.sum(clash => clash.constraints.size))
  }

  (0, 0)
}

fn wide(size: Size, schema: Schema, others: Schema = :anything) -> Schema {
  names = List.filled_by(size, at => "field{at}")
  record(names.map(name => (name[..], Field.required(schema))), others)
}

fn optional(prefix: Str, size: Size, schema: Schema, others: Schema = :anything) -> Schema {
  names = List.filled_by(size, at => "{prefix}{at}")
  record(names.map(name => (name[..], Field.optional(schema))), others)
}

fn deep(depth: Size, take leaf: Schema) -> Schema {
  var schema = leaf
  for _ in 0..depth { schema = record([("inner", :required(schema))]) }
  schema
}

fn numbers(size: Size, first: Int) -> Schema {
  one_of_wholes(List.filled_by(size, at => first + at))
}

fn tagged(size: Size, first: Int) -> Schema {
  :any_of(List.filled_by(size, at => record([
    ("tag", :required(one_of_wholes([first + at]))),
    ("size", :optional(whole(min: at))),
  ])))
}

// Where two schemas can meet. Below a list or an alternative, all their fields share one clash.
table Place   | extra_constraints: Int | shares_a_clash: Bool {
  top         | 0                      | false
  field       | 1                      | false
  items       | 1                      | true
  alternative | 1                      | true
}

fn Place.put(self, ours: Schema, theirs: Schema) -> List<Schema> {
  match self {
    :top => [ours, theirs]
    :field => [deep(1, ours), deep(1, theirs)]
    :items => [list(ours, min_length: 1), list(theirs)]
    :alternative => [:any_of([ours, null()]), theirs]
  }
}

// A rule for other fields costs no more for the number of fields that its record names.
fn check_other_fields(place: Place) {
  cases: List<(Text, Schema, Size, Int)> = [
    ("are forbidden", Schema.nothing, 20_000, 2),
    ("must be text", text(), 20_000, 3),
    ("must be wide records", optional("inner", 20_000, whole()), 1, 3),
  ]
  for (title, others, size, blamed) in cases {
    clash_count = if place.shares_a_clash { 1 } else { size }
    check(
      "{size} of the other fields {title}, at: {place.name}",
      place.put(optional("other", 20_000, whole(), others), wide(size, whole())),
      (clash_count, clash_count * (blamed + place.extra_constraints)),
    )
  }
}

// Two long lists are never searched value by value, whether or not they're among alternatives, and
// whether they're merged or compared.
fn check_allowed_values() {
  for ours in alone_and_beside_text(numbers(200_000, 0)) {
    for theirs in alone_and_beside_text(numbers(200_000, 1)) {
      check("200,000 allowed values of two sources", [ours, theirs], (0, 0))
      check("the same in two records", [:any_of([deep(1, ours), deep(1, theirs)])], (0, 0))
      check("the same in two lists", [:any_of([list(ours), list(theirs)])], (0, 0))
    }
  }
}

fn alone_and_beside_text(schema: Schema) -> List<Schema> { [schema, :any_of([schema, text()])] }

fn main() {
  check("20,000 fields", [wide(20_000, whole(min: 1)), wide(20_000, whole(max: 9))], (0, 0))
  check(
    "20,000 fields that clash",
    [wide(20_000, whole(min: 9)), wide(20_000, whole(max: 1))],
    (20_000, 60_000),
  )
  check(
    "one clash among 20,000 fields in an alternative",
    [:any_of([wide(20_000, whole()), whole()]), record([("field777", :forbidden)])],
    (1, 3),
  )
  check("200,000 allowed values", [numbers(200_000, 0), numbers(200_000, 100_000)], (0, 0))
  check(
    "200,000 allowed values that clash",
    [numbers(200_000, 0), numbers(200_000, 200_000)],
    (1, 2),
  )
  check_allowed_values()
  check("300 alternatives that clash with one", [tagged(300, 0), tagged(1, 300)], (1, 601))
  check(
    "one clash, beside 20,000 fields under a rule for others",
    [
      wide(20_000, whole()),
      optional("other", 20_000, whole(), others: whole()),
      record([("field777", :forbidden)]),
    ],
    (1, 2),
  )
  for place in Place.all { check_other_fields(place) }
  check("500 alternatives", [tagged(500, 0), tagged(500, 250)], (0, 0))
  check("100 alternatives that clash", [tagged(100, 0), tagged(100, 100)], (1, 300))
  check(
    "a clash 1,500 levels down",
    [deep(1500, whole(min: 9)), deep(1500, whole(max: 1))],
    (1, 1502),
  )
  check("5,000 sources that clash", List.filled_by(5000, at => whole(at, at + 4000)), (1, 2))
}
