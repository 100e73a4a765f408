// What a clash says that `*` stands for.

import intersect { Schema, Value, one_of_texts, read_schema, record, whole }
import random { Rng }
import ./reading { read_clash }
import ./support/clash_model { meaning }
import ./support/merging { clashes_of, contradiction_of, explanation_of, named, read_named }

test "a closed variant's * takes in a field that's named beside the union" {
  team = `{"type":"object","required":["kind"],"properties":{"name":{"type":"string"}},"oneOf":[`
    + `{"properties":{"kind":{"const":"a"}},"additionalProperties":false},`
    + `{"properties":{"kind":{"const":"b"}},"additionalProperties":false}]}`
  policy = `{"type":"object","required":["name"]}`
  contradiction = contradiction_of(read_named([("team", team), ("policy", policy)]))
  expect "{contradiction}" == """
    the value is impossible:
      team: * is forbidden, in alternative 1 of 2 for the value (* is any field that isn't named beside this rule)
      team: * is forbidden, in alternative 2 of 2 for the value (* is any field that isn't named beside this rule)
      policy: name is required
    """
}

test "a closed record's * takes in a field that only its variant names" {
  team = `{"type":"object","required":["kind"],"properties":{"kind":true},`
    + `"additionalProperties":false,"oneOf":[`
    + `{"properties":{"kind":{"const":"disk"},"size":{"type":"integer"}}},`
    + `{"properties":{"kind":{"const":"memory"}}}]}`
  policy = `{"type":"object","required":["size"]}`
  contradiction = contradiction_of(read_named([("team", team), ("policy", policy)]))
  expect "{contradiction}" == """
    size is impossible:
      policy: size is required
      team: * is forbidden (* is any field that isn't named beside this rule)
    """
  expect "{contradiction.clashes[0].constraints[1]}"
    == "team: * is forbidden (* is any field that isn't named beside this rule)"
}

test "an alternative's * takes in a field that only another alternative names" {
  memory = one_of_texts(["memory"])
  platform: Schema = :any_of([
    record([("kind", :required(memory))], others: :nothing),
    record([("kind", :required(one_of_texts(["disk"]))), ("size", :optional(whole()))]),
  ])
  team = record([("kind", :optional(memory)), ("size", :required(:anything))])
  contradiction = contradiction_of(named([("platform", platform), ("team", team)]))
  expect "{contradiction}" == """
    the value is impossible:
      platform: * is forbidden, in alternative 1 of 2 for the value (* is any field that isn't named beside this rule)
      platform: kind is required, in alternative 2 of 2 for the value
      platform: kind must be "disk", in alternative 2 of 2 for the value
      team: kind must be "memory"
      team: size is required
    """
}

test "a * inside a field has the same note" {
  team = `{"type":"object","required":["labels"],"properties":{"labels":{"type":"object",`
    + `"additionalProperties":{"type":"string","maxLength":3}}}}`
  policy = `{"type":"object","properties":{"labels":{"type":"object","required":["owner"],`
    + `"properties":{"owner":{"type":"string","minLength":5}}}}}`
  expect explanation_of(read_named([("team", team), ("policy", policy)])) == """
    labels.owner is impossible:
      team: labels is required
      policy: labels.owner is required
      team: labels.* must have at most 3 characters (* is any field that isn't named beside this rule)
      policy: labels.owner must have at least 5 characters
    """
}

test "a field that a closed base forbids is called by its name, with no note" {
  team = `{"type":"object","required":["extra"],"properties":{"extra":{"type":"integer"}},`
    + `"$ref":"#/$defs/base","$defs":{"base":{"type":"object","additionalProperties":false}}}`
  contradiction = contradiction_of(read_named([("team", team)]))
  expect "{contradiction}" == """
    extra is impossible:
      team: extra is required
      team: extra is forbidden
    """
}

test "a * that quotes what two rules come to leaves out a name that's beside either" {
  team = `{"type":"object","allOf":[`
    + `{"additionalProperties":{"type":["string","integer"],"minimum":5}},`
    + `{"properties":{"a":true},"additionalProperties":{"type":"integer"}}]}`
  policy = `{"type":"object","required":["b"],"properties":{"b":{"const":1}}}`
  contradiction = contradiction_of(read_named([("team", team), ("policy", policy)]))
  expect "{contradiction}" == """
    b is impossible:
      policy: b is required
      team: * must be at least 5 (* is any field that isn't named beside this rule)
      policy: b must be 1
    """
  expect contradiction.clashes[0].constraints[1].path == [:other_fields(Frozen.of(["a"]))]
}

// Reading gathers a document's fields, so this finds what's beside a rule from the text instead.
test "a clash is true for someone who looks up each * in the document" {
  var rng = random.new(each(0..2000)), beside = Map<Text, List<Text>>()
  document = some_closed_records(edit rng, edit beside, depth: 2)
  team = read_schema(document)
  for name in names {
    policy = record([(name, :required(whole()))])
    for clash in clashes_of([team, policy]) {
      told = read_clash(clash).flat_map(line => {
        line.statements(
          left_out: if line.constraint.rule is :one_of([:text(mark)]) { [beside[mark]] } else { [] }
        )
      })

      expect meaning(told, :loosely) == :nothing

      told_of_team = meaning(told.filter(each => each.source_index == 0))
      expect whole_records().all(value => told_of_team.accepts(value) or not team.accepts(value))
    }
  }
}

const names: List<Text> = ["a", "b", "c"]

// Returns a record with bases and variants. In place of `false`, each one that's closed has its own
// text as a mark, so that a line shows which rule it quotes. `beside` gets the names by each mark.
fn some_closed_records(edit rng: Rng, edit beside: Map<Text, List<Text>>, depth: Int) -> Text {
  own = names.filter(_ => rng.below(2) == 0)
  properties = own.map(name => "\"{name}\":true").join(",")
  var keywords = "\"type\":\"object\",\"properties\":\{{properties}}"
  if rng.below(2) == 0 {
    mark = "mark{beside.size}"
    beside[mark] = own
    keywords.add(",\"additionalProperties\":\{\"const\":\"{mark}\"}")
  }

  for keyword in ["anyOf", "allOf"] {
    if depth == 0 or rng.below(2) == 0 { continue }
    parts =
      List.filled_by(1 + rng.below(3), _ => some_closed_records(edit rng, edit beside, depth - 1))
    keywords.add(",\"{keyword}\":[{parts.join(",")}]")
  }

  "\{{keywords}}"
}

// Returns a record of whole numbers for each set of the names.
fn whole_records() -> List<Value> {
  var sets: List<List<Text>> = [[]]
  for name in names { sets += sets.map(set => set + [name]) }
  sets.map(set => Value.record(Map.of(set, name => (name, Value.whole(0)))))
}
