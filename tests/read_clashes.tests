// Schemas that were read merge and clash like any others.

import intersect { Source, read_schema }
import ./support/merging { explanation_of, named, read_named, read_numbered }

pub fn platform_and_policy() -> List<Source> {
  platform = `{"type":"object","required":["memory"],"properties":{`
    + `"memory":{"type":"integer","minimum":128,"multipleOf":64},`
    + `"debug_port":{"type":"integer","minimum":1024}},"additionalProperties":false}`
  policy = `{"title":"Limits","type":"object","properties":{`
    + `"memory":{"type":"integer","exclusiveMaximum":2048},`
    + `"debug_port":{"type":"integer","maximum":1023}}}`
  read_named([("platform", platform), ("policy", policy)])
}

test "a clash quotes a definition's bound, and the number inside an exclusive one" {
  team = read_schema(
    `{"type":"object","properties":{"memory":{"$ref":"#/$defs/size"}},"$defs":{`
      + `"size":{"type":"integer","minimum":2000,"multipleOf":3},"unused":{"pattern":"x"}}}`
  )
  expect explanation_of(platform_and_policy() + named([("team", team)])) == """
    memory is impossible:
      platform: memory is required
      platform: memory must be a multiple of 64
      policy: memory must be at most 2047
      team: memory must be at least 2000
    """
}

test "a document that accepts nothing is read, and merging explains it" {
  number = `{"type":"integer","exclusiveMinimum":0,"maximum":6,"multipleOf":7}`
  expect explanation_of(read_numbered([number])) == """
    the value is impossible:
      0: the value must be at least 1
      0: the value must be at most 6
      0: the value must be a multiple of 7
    """
  closed = `{"type":"object","required":["a"],"additionalProperties":false}`
  expect explanation_of(read_numbered([closed])) == """
    a is impossible:
      0: a is required
      0: a is forbidden
    """
}

test "a bound is quoted as it's written, unless another rule is about the same value" {
  size = `{"type":"integer","minimum":2000,"multipleOf":3}`
  fields = `"type":"object","properties":{"n":` + size + "}"
  ours = each(
    "\{{fields}}",
    `{"allOf":[{` + fields + "}]}",
    `{"anyOf":[{` + fields + "}]}",
    `{"$ref":"#/$defs/a","title":"Ours","$defs":{"a":{` + fields + "}}}",
    `{"allOf":[{"required":["other"]}],` + fields + "}",
    `{"type":"object","additionalProperties":` + size + `,"required":["n"]}`,
  )
  theirs = `{"type":"object","required":["n"],"properties":{"n":{"type":"integer","maximum":5}}}`
  expect explanation_of(read_numbered([ours, theirs])).contains("0: n must be at least 2000\n")
}

test "rules that a document combines are quoted as what they come to" {
  ours = `{"type":"integer","allOf":[{"minimum":2000},{"multipleOf":3}]}`
  expect explanation_of(read_numbered([ours, `{"type":"integer","maximum":5}`])) == """
    the value is impossible:
      0: the value must be at least 2001
      1: the value must be at most 5
    """
}

test "each source says for itself that a place must be a record" {
  platform = `{"anyOf":[{"type":"object","required":["n"],`
    + `"properties":{"n":{"type":"integer","minimum":10}}},{"type":"null"}]}`
  team = `{"anyOf":[{"type":"object","properties":{"n":{"type":"integer","maximum":5}}},`
    + `{"type":"string"}]}`
  expect explanation_of(read_named([("platform", platform), ("team", team)])) == """
    the value is impossible:
      platform: the value must be a record, and n is required, in alternative 1 of 2 for the value
      platform: n must be at least 10, in alternative 1 of 2 for the value
      platform: the value must be null, in alternative 2 of 2 for the value
      team: the value must be a record, and n must be at most 5, in alternative 1 of 2 for the value
      team: the value must be text, in alternative 2 of 2 for the value
    """
}
