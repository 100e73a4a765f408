// A required field that stands beside a union clashes as it would without the union.

import intersect { merge, read_schema }
import random
import ./support/clash_model { check_clashes }
import ./support/documents { written }
import ./support/json_text { copies, many }
import ./support/merging { clashes_of, explanation_of, read_named }
import ./support/random_documents { some_record, with_unions }

const kinds = `{"type":"object","required":["memory","cpu","kind"],"properties":{`
  + `"memory":{"type":"integer","minimum":128},"cpu":{"type":"integer","minimum":2}},`
  + `"oneOf":[{"properties":{"kind":{"const":"a"}}},{"properties":{"kind":{"const":"b"}}}]}`

const limits = `{"type":"object","properties":{"memory":{"type":"integer","maximum":64},`
  + `"cpu":{"type":"integer","maximum":1}}}`

const memory_clash = """
  memory is impossible:
    platform: memory is required
    platform: memory must be at least 128
    policy: memory must be at most 64
  """

test "each impossible field beside a union gets its own clash" {
  cpu_clash = """
    cpu is impossible:
      platform: cpu is required
      platform: cpu must be at least 2
      policy: cpu must be at most 1
    """
  platform = kinds.replace("oneOf", each("oneOf", "anyOf"))
  expect explanation_of(read_named([("platform", platform), ("policy", limits)]))
    == "{memory_clash}\n{cpu_clash}"
}

test "so does one that's further in, and comes by a reference" {
  platform = `{"type":"object","required":["job"],"properties":{"job":{"type":"object","allOf":[`
    + `{"$ref":"#/$defs/base"},{"anyOf":[{"required":["image"]},{"required":["script"]}]}]}},`
    + `"$defs":{"base":{"type":"object","properties":{"memory":{"type":"integer","minimum":128}}}}}`
  policy = `{"type":"object","properties":{"job":{"type":"object","required":["memory"],`
    + `"properties":{"memory":{"type":"integer","maximum":64}}}}}`
  expect explanation_of(read_named([("platform", platform), ("policy", policy)])) == """
    job.memory is impossible:
      platform: job is required
      policy: job.memory is required
      platform: job.memory must be at least 128
      policy: job.memory must be at most 64
    """
}

test "unions that multiply don't hold up a clash that they play no part in" {
  set_time_limit(10s)
  switch = `{"oneOf":[{"properties":{"s#":{"const":true}},"required":["o#"]},`
    + `{"properties":{"s#":{"const":false}}}]}`
  platform = `{"type":"object","required":["memory",`
    + many(10, `"s#"`)
    + `],"properties":{"memory":{"type":"integer","minimum":128}},"allOf":[`
    + many(10, switch)
    + "]}"
  expect explanation_of(read_named([("platform", platform), ("policy", limits)])) == memory_clash
}

test "nor does a long union beside many fields" {
  set_time_limit(10s)
  platform = `{"type":"object","required":["kind","memory"],"properties":{`
    + `"memory":{"type":"integer","minimum":128},`
    + many(50, `"f#":{"type":["string","null"]}`)
    + `},"oneOf":[`
    + many(300, `{"properties":{"kind":{"const":"k#"}}}`)
    + "]}"
  expect explanation_of(read_named([("platform", platform), ("policy", limits)])) == memory_clash
}

test "a union and the fields beside it merge into one schema" {
  policy = `{"type":"object","properties":{"memory":{"type":"integer","maximum":256},`
    + `"kind":{"enum":["b","c"]}}}`
  expect written(merge(read_named([("platform", kinds), ("policy", policy)])))
    == `{"type":"object","properties":{"memory":{"type":"integer","minimum":128,"maximum":256},`
      + `"cpu":{"type":"integer","minimum":2},"kind":{"const":"b"}},`
      + `"required":["memory","cpu","kind"]}`
}

test "adding unions to documents hides no field's clash, and puts no alternative in it" {
  var rng = random.new(each(0..1500))
  documents = List.filled_by(1 + rng.below(3), _ => some_record(edit rng))
  schemas = documents.map(document => read_schema(with_unions(edit rng, document)))
  check_clashes(schemas)

  found = clashes_of(schemas)
  for expected in clashes_of(documents.map(document => read_schema(document))) {
    // A record that also has to be something else may first be reported at one of its fields, if
    // a union that's left with one alternative makes that field impossible.
    wants_two_kinds = expected.constraints.any(each => each.rule is :kind(:record))
    expect found.any(clash => {
      path = if wants_two_kinds {
        clash.path.first_items(expected.path.size)
      } else {
        clash.path[..]
      }

      path == expected.path and not "{clash}".contains("alternative")
    })
  }
}

test "a field's clash isn't hidden by one further in that turns on a union" {
  platform = `{"type":"object","required":["job"],"properties":{"job":{"type":"object",`
    + `"required":["n"],"properties":{"n":{"type":"integer","const":5,`
    + `"anyOf":[{"maximum":1},{"minimum":9}]}}}}}`
  policy = `{"type":"object","properties":{"job":{"type":"string"}}}`
  expect clashes_of([read_schema(platform), read_schema(policy)]).map(clash => clash.path)
    == [["job", "n"], ["job"]]
}

test "a union that's left with one alternative counts as that alternative's rules" {
  platform = `{"type":"object","required":["job"],"properties":{"job":{"type":"object",`
    + `"anyOf":[{"required":["n"],"properties":{"n":false}},{"type":"null"}]}}}`
  policy = `{"type":"object","properties":{"job":{"type":"string"}}}`
  expect explanation_of(read_named([("platform", platform), ("policy", policy)])) == """
    job.n is impossible:
      platform: job is required
      platform: job.n is required
      platform: job.n is forbidden
    """
}

test "a field's own union isn't blamed if the rules outside it are enough" {
  field = `{"type":"object","required":["memory"],"properties":{"memory":#}}`
  choice = `"anyOf":[{"type":"integer","minimum":256},{"const":"auto"}]`
  schemas = [
    each("\{{choice}}", `{"type":["integer","string"],` + choice + "}"),
    `{"type":"integer","minimum":128}`,
    `{"type":"integer","maximum":64}`,
  ].map(schema => read_schema(field.replace("#", schema)))
  expect clashes_of(schemas).map(clash => clash.constraints.map(each => each.rule))
    == [[:required, :at_least(128), :at_most(64)]]
}

test "nor is one in a base that may be null, where the document says that it's a record" {
  choice = `{"anyOf":[{"required":["image"]},{"required":["script"]}]}`
  platform = `{"type":"object","allOf":[{"type":["object","null"],"required":["memory"],`
    + `"properties":{"memory":{"type":"integer","minimum":128}},"allOf":[`
    + copies(each(1, 2), choice)
    + "]}]}"
  expect explanation_of(read_named([("platform", platform), ("policy", limits)])) == memory_clash
}

test "nor one that's further inside such a base" {
  platform = `{"type":"object","allOf":[{"type":["object","null"],"properties":{"job":`
    + kinds
    + `},"allOf":[{"required":["job"]}]}]}`
  policy = `{"type":"object","properties":{"job":` + limits + "}}"
  expect clashes_of([read_schema(platform), read_schema(policy)]).map(clash => clash.path)
    == [["job", "memory"], ["job", "cpu"]]
}
