// Schemas that were read clash like any others, and a document's rules for one value may also
// conflict with each other.

import intersect { intersection, read_schema }
import random
import ./support/clash_model { check_clashes }
import ./support/documents { platform_and_policy, written }
import ./support/json_text { many }
import ./support/merging { clashes_of, explanation_of, named, read_named, read_numbered }
import ./support/random_documents { some_document, some_record }

test "a clash quotes a definition's bound, and the number inside an exclusive one" {
  team = read_schema(
    `{"type":"object","properties":{"memory":{"$ref":"#/$defs/size"}},"$defs":{`
      + `"size":{"type":"integer","minimum":2000,"multipleOf":3},"unused":{"pattern":"x"}}}`
  )
  expect explanation_of(platform_and_policy() + named([("team", team)])) == """
    memory is impossible:
      platform: memory is required
      platform: memory must be a multiple of 64
      policy: memory must be at most 2047
      team: memory must be at least 2000
    """
}

test "a document that accepts nothing is read, and merging explains it" {
  number = `{"type":"integer","exclusiveMinimum":0,"maximum":6,"multipleOf":7}`
  expect explanation_of(read_numbered([number])) == """
    the value is impossible:
      0: the value must be at least 1
      0: the value must be at most 6
      0: the value must be a multiple of 7
    """
  closed = `{"type":"object","required":["a"],"additionalProperties":false}`
  expect explanation_of(read_numbered([closed])) == """
    a is impossible:
      0: a is required
      0: a is forbidden
    """
}

test "a bound is quoted as it's written, unless another rule is about the same value" {
  size = `{"type":"integer","minimum":2000,"multipleOf":3}`
  fields = `"type":"object","properties":{"n":` + size + "}"
  ours = each(
    "\{{fields}}",
    `{"allOf":[{` + fields + "}]}",
    `{"anyOf":[{` + fields + "}]}",
    `{"$ref":"#/$defs/a","title":"Ours","$defs":{"a":{` + fields + "}}}",
    `{"allOf":[{"required":["other"]}],` + fields + "}",
    `{"type":"object","additionalProperties":` + size + `,"required":["n"]}`,
  )
  theirs = `{"type":"object","required":["n"],"properties":{"n":{"type":"integer","maximum":5}}}`
  expect explanation_of(read_numbered([ours, theirs])).contains("0: n must be at least 2000\n")
}

test "rules that a document combines are quoted as what they come to" {
  ours = `{"type":"integer","allOf":[{"minimum":2000},{"multipleOf":3}]}`
  expect explanation_of(read_numbered([ours, `{"type":"integer","maximum":5}`])) == """
    the value is impossible:
      0: the value must be at least 2001
      1: the value must be at most 5
    """
}

test "each source says for itself that a place must be a record" {
  platform = `{"anyOf":[{"type":"object","required":["n"],`
    + `"properties":{"n":{"type":"integer","minimum":10}}},{"type":"null"}]}`
  team = `{"anyOf":[{"type":"object","properties":{"n":{"type":"integer","maximum":5}}},`
    + `{"type":"string"}]}`
  expect explanation_of(read_named([("platform", platform), ("team", team)])) == """
    the value is impossible:
      platform: the value must be a record, and n is required, in alternative 1 of 2 for the value
      platform: n must be at least 10, in alternative 1 of 2 for the value
      platform: the value must be null, in alternative 2 of 2 for the value
      team: the value must be a record, and n must be at most 5, in alternative 1 of 2 for the value
      team: the value must be text, in alternative 2 of 2 for the value
    """
}

test "a document that contradicts its base is explained like two sources" {
  document = `{"type":"object","properties":{"port":{"const":80}},"$ref":"#/$defs/base","$defs":{`
    + `"base":{"type":"object","required":["port"],`
    + `"properties":{"port":{"type":"integer","minimum":1024}}}}}`
  expect explanation_of(read_numbered([document])) == """
    port is impossible:
      0: port is required
      0: port must be 80
      0: port must be at least 1024
    """
}

test "so is one whose base may also be null" {
  document = `{"type":"object","properties":{"port":{"const":80}},"allOf":[{`
    + `"type":["object","null"],"required":["port"],"properties":{"port":{"const":443}}}]}`
  expect explanation_of(read_numbered([document])).starts_with("port is impossible:")
}

test "an optional field whose rules conflict is forbidden, and they're quoted if it's required" {
  document = `{"type":"object","properties":{`
    + `"n":{"type":"integer","allOf":[{"maximum":3},{"minimum":5}]}}}`
  expect written(intersection([read_schema(document)]))
    == `{"type":"object","properties":{"n":false}}`
  expect explanation_of(read_numbered([document, `{"type":"object","required":["n"]}`])) == """
    n is impossible:
      1: n is required
      0: n must be at most 3
      0: n must be at least 5
    """
}

test "documents clash at the same fields, whether they're sources or the parts of one" {
  var rng = random.new(each(0..1000))
  documents = List.filled_by(2 + rng.below(3), _ => some_record(edit rng))
  as_sources = documents.map(document => read_schema(document))
  as_parts = [read_schema("\{\"allOf\":[{documents[1..].join(",")}]}"), as_sources[0]]
  expect clashes_of(as_parts).map(clash => clash.path).sorted()
    == clashes_of(as_sources).map(clash => clash.path).sorted()
  check_clashes(as_parts)
}

// Between them, these ask for each field and item of a random document.
const demands: List<Text> = [
  "true",
  `{"type":"object","required":["a"]}`,
  `{"type":"object","required":["b","c","unnamed"]}`,
  `{"type":"array","minItems":1}`,
]

test "a clash says that nothing is allowed only where a document does" {
  var rng = random.new(each(0..2000))
  document = some_document(edit rng).replace("false", "true").replace(`Items":0`, `Items":1`)
  schema = read_schema(document)
  for demand in demands {
    for clash in clashes_of([schema, read_schema(demand)]) {
      expect not clash.constraints.any(each => each.rule is :forbidden | :max_items(0))
    }
  }
}

test "allowed values and types that conflict are quoted" {
  expect explanation_of(read_numbered([`{"type":"integer","const":"a"}`])) == """
    the value is impossible:
      0: the value must be "a"
      0: the value must be a whole number
    """
  titled = `{"const":3,"oneOf":[{"const":1,"title":"One"},{"const":2,"title":"Two"}]}`
  expect explanation_of(read_numbered([titled])) == """
    the value is impossible:
      0: the value must be 3
      0: the value must be one of 1, 2
    """
}

test "so are the rules for a list's length and its items" {
  lengths = `{"type":"array","minItems":2,"allOf":[{"maxItems":1}]}`
  expect explanation_of(read_numbered([lengths])) == """
    the value is impossible:
      0: the value must have at least 2 items
      0: the value must have at most 1 item
    """
  document = `{"type":"array","items":{"type":"null"},"allOf":[{"items":{"type":"string"}}]}`
  expect explanation_of(read_numbered([document, `{"type":"array","minItems":1}`])) == """
    the value is impossible:
      0: [] must be null
      0: [] must be text
      1: the value must have at least 1 item
    """
}

test "one rule says that it needs a record, if another in its document wants something else" {
  document = `{"type":"object","required":["a"],"anyOf":[{"type":"null"},`
    + `{"properties":{"a":false}},{"properties":{"b":false},"required":["b"]}]}`
  expect explanation_of(read_numbered([document])) == """
    the value is impossible:
      0: the value must be a record, and a is required
      0: the value must be null, in alternative 1 of 3 for the value
      0: a is forbidden, in alternative 2 of 3 for the value
      0: b is required, in alternative 3 of 3 for the value
      0: b is forbidden, in alternative 3 of 3 for the value
    """
}

test "two choices for one value are told apart" {
  document = `{"type":"integer","anyOf":[{"maximum":1},{"minimum":9}],`
    + `"oneOf":[{"const":3},{"minimum":4,"maximum":5}]}`
  expect explanation_of(read_numbered([document])) == """
    the value is impossible:
      0: the value must be at most 1, in alternative 1 of 2 of choice 1 for the value
      0: the value must be at least 9, in alternative 2 of 2 of choice 1 for the value
      0: the value must be 3, in alternative 1 of 2 of choice 2 for the value
      0: the value must be at least 4, in alternative 2 of 2 of choice 2 for the value
      0: the value must be at most 5, in alternative 2 of 2 of choice 2 for the value
    """
}

test "a conflict with the one variant that a document picks names no alternative" {
  variant = `{"properties":{"kind":{"const":#},"port":{"type":"integer","minimum":1024}}}`
  document = `{"type":"object","required":["kind"],`
    + `"properties":{"kind":{"const":7},"port":{"const":80}},"oneOf":[`
    + many(100, variant)
    + "]}"
  expect explanation_of(read_numbered([document, `{"type":"object","required":["port"]}`])) == """
    port is impossible:
      1: port is required
      0: port must be 80
      0: port must be at least 1024
    """
}

test "a document is still read if there's no room to keep its rules" {
  document = `{"type":"object","$defs":{"a":{"enum":[`
    + many(1000, "#")
    + `]}},"properties":{`
    + many(200, `"f#":{"const":-1,"$ref":"@"}`).replace("@", "#/$defs/a")
    + "}}"
  cramped = read_schema(document, max_extra_bytes: 0)
  expect cramped is :record(fields) and fields.fields["f0"] is :forbidden
  expect intersection([cramped]) == intersection([read_schema(document)])
}
