// What a clash says that `*` stands for.

import intersect { Contradiction, Schema, Source, merge, one_of_texts, read_schema, record, whole }

fn contradiction_of(named: [(Str, Schema)]) -> Contradiction {
  sources = named.map(((name, schema)) => Source { name, schema })
  _ = merge(sources) catch contradiction { return contradiction }
  panic("expected a contradiction")
}

fn between(team: Str, policy: Str) -> Contradiction {
  contradiction_of([("team", read_schema(team)), ("policy", read_schema(policy))])
}

test "a closed variant's * takes in a field that's named beside the union" {
  team = `{"type":"object","required":["kind"],"properties":{"name":{"type":"string"}},"oneOf":[`
    + `{"properties":{"kind":{"const":"a"}},"additionalProperties":false},`
    + `{"properties":{"kind":{"const":"b"}},"additionalProperties":false}]}`
  contradiction = between(team, policy: `{"type":"object","required":["name"]}`)
  expect "{contradiction}" == """
    the value is impossible:
      team: * is forbidden, in alternative 1 of 2 for the value (* is any field that isn't named beside this rule)
      team: * is forbidden, in alternative 2 of 2 for the value (* is any field that isn't named beside this rule)
      policy: name is required
    """
}

test "a closed record's * takes in a field that only its variant names" {
  team = `{"type":"object","required":["kind"],"properties":{"kind":true},`
    + `"additionalProperties":false,"oneOf":[`
    + `{"properties":{"kind":{"const":"disk"},"size":{"type":"integer"}}},`
    + `{"properties":{"kind":{"const":"memory"}}}]}`
  contradiction = between(team, policy: `{"type":"object","required":["size"]}`)
  expect "{contradiction}" == """
    size is impossible:
      policy: size is required
      team: * is forbidden (* is any field that isn't named beside this rule)
    """
  expect "{contradiction.clashes[0].constraints[1]}"
    == "team: * is forbidden (* is any field that isn't named beside this rule)"
}

test "an alternative's * takes in a field that only another alternative names" {
  memory = one_of_texts(["memory"])
  platform: Schema = :any_of([
    record([("kind", :required(memory))], others: :nothing),
    record([("kind", :required(one_of_texts(["disk"]))), ("size", :optional(whole()))]),
  ])
  team = record([("kind", :optional(memory)), ("size", :required(:anything))])
  contradiction = contradiction_of([("platform", platform), ("team", team)])
  expect "{contradiction}" == """
    the value is impossible:
      platform: * is forbidden, in alternative 1 of 2 for the value (* is any field that isn't named beside this rule)
      platform: kind is required, in alternative 2 of 2 for the value
      platform: kind must be "disk", in alternative 2 of 2 for the value
      team: kind must be "memory"
      team: size is required
    """
}

test "a * inside a field has the same note" {
  team = `{"type":"object","required":["labels"],"properties":{"labels":{"type":"object",`
    + `"additionalProperties":{"type":"string","maxLength":3}}}}`
  policy = `{"type":"object","properties":{"labels":{"type":"object","required":["owner"],`
    + `"properties":{"owner":{"type":"string","minLength":5}}}}}`
  expect "{between(team, policy)}" == """
    labels.owner is impossible:
      team: labels is required
      policy: labels.owner is required
      team: labels.* must have at most 3 characters (* is any field that isn't named beside this rule)
      policy: labels.owner must have at least 5 characters
    """
}

test "a field that a closed base forbids is called by its name, with no note" {
  team = `{"type":"object","required":["extra"],"properties":{"extra":{"type":"integer"}},`
    + `"$ref":"#/$defs/base","$defs":{"base":{"type":"object","additionalProperties":false}}}`
  contradiction = contradiction_of([("team", read_schema(team))])
  expect "{contradiction}" == """
    extra is impossible:
      team: extra is required
      team: extra is forbidden
    """
}
