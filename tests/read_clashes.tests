// Schemas that were read merge and clash like any others.

import intersect { Source, merge, read_schema }

// The sources are named by their positions.
fn clash_of(documents: [Str]) -> Text {
  sources = List.filled_by(documents.size, at => Source {
    name: "{at}",
    schema: read_schema(documents[at]),
  })

  _ = merge(sources) catch contradiction { return "{contradiction}" }
  panic("expected a contradiction")
}

test "a document that accepts nothing is read, and merging explains it" {
  expect clash_of([`{"type":"integer","exclusiveMinimum":0,"maximum":6,"multipleOf":7}`]) == """
    the value is impossible:
      0: the value must be at least 1
      0: the value must be at most 6
      0: the value must be a multiple of 7
    """
  expect clash_of([`{"type":"object","required":["a"],"additionalProperties":false}`]) == """
    a is impossible:
      0: a is required
      0: a is forbidden
    """
}

test "a bound is quoted as it's written, unless another rule is about the same value" {
  size = `{"type":"integer","minimum":2000,"multipleOf":3}`
  fields = `"type":"object","properties":{"n":` + size + "}"
  ours = each(
    "\{{fields}}",
    `{"allOf":[{` + fields + "}]}",
    `{"anyOf":[{` + fields + "}]}",
    `{"allOf":[{"required":["other"]}],` + fields + "}",
    `{"type":"object","additionalProperties":` + size + `,"required":["n"]}`,
  )
  theirs = `{"type":"object","required":["n"],"properties":{"n":{"type":"integer","maximum":5}}}`
  expect clash_of([ours, theirs]).contains("0: n must be at least 2000\n")
}

test "rules that a document combines are quoted as what they come to" {
  ours = `{"type":"integer","allOf":[{"minimum":2000},{"multipleOf":3}]}`
  expect clash_of([ours, `{"type":"integer","maximum":5}`]) == """
    the value is impossible:
      0: the value must be at least 2001
      1: the value must be at most 5
    """
}
