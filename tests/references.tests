import intersect { null, read_schema, text, whole }
import ./support/documents { accepts, refusal_of, refused_at }
import ./support/json_text { copies, reference_to, with_definitions }

test "a reference is a URI's fragment, and names an entry of either section" {
  sections = `"$defs":{"a":{"type":"null"},"a/b~ é%":{"type":"string"},"":false},`
    + `"definitions":{"a":{"type":"integer"}}`
  (reference, expected) = each(
    ("#/$defs/a", null()),
    ("#/definitions/a", whole()),
    ("#/%24defs/%61", null()),
    ("#/$defs/a~1b~0%20%C3%A9%25", text()),
    ("#/$defs/", intersect.Schema.nothing),
  )
  expect read_schema(`{"$ref":"` + reference + `",` + sections + "}") == expected
}

test "a reference to anywhere else is refused" {
  reference = each(
    `"#"`,
    `"#a"`,
    `"#/$defs"`,
    `"#/$defs/b"`,
    `"#/definitions/a"`,
    `"#/$defs/a/items"`,
    `"#/$defs/c/d"`,
    `"#/$defs/c%2Fd"`,
    `"#/$defs/~"`,
    `"#/$defs/%"`,
    `"/$defs/a"`,
    `"other.json#/$defs/a"`,
    `"#/x-defs/a"`,
    `"#/$defs/\ud800"`,
    "1",
  )
  sections = `"$defs":{"a":{"type":"array","items":true},"c/d":true,"~":true,"\ufffd":true},`
    + `"x-defs":{"a":true}`
  expect refused_at(`{"$ref":` + reference + "," + sections + "}") == ["/$ref"]
}

test "only the top's definitions can be used, and they have to be in an object" {
  expect read_schema(`{"allOf":[{"$defs":{"a":{"pattern":"x"}}}],"$defs":{"b":5}}`) == :anything
  expect refused_at(`{"allOf":[{"$ref":"#/$defs/a","$defs":{"a":true}}]}`) == ["/allOf/0/$ref"]
  expect refused_at(`{"$ref":"#/$defs/0","$defs":[true]}`) == ["/$ref", "/$defs"]
  expect refused_at(`{"$ref":"#/$defs/a","$defs":{"a":{"$id":"a"}}}`) == ["/$defs/a/$id"]
}

test "the keywords beside a reference apply too, and it takes their type" {
  document = `{"type":"object","$defs":{"small":{"maximum":5,"maxLength":1}},"properties":{`
    + `"n":{"type":"integer","minimum":2,"$ref":"#/$defs/small"},`
    + `"s":{"type":"string","$ref":"#/$defs/small"}}}`
  expect accepts(document, `{"n":5,"s":"a"}`)
  expect not accepts(document, each(`{"n":6}`, `{"n":1}`, `{"s":"ab"}`, `{"s":1}`))
}

test "a definition needs a type at every reference, and its problems are given once, in place" {
  typed = `{"type":"integer","$ref":"#/$defs/a"}`
  untyped = `{"$ref":"#/$defs/a"}`
  branches = each([typed, untyped, untyped], [untyped, typed, typed]).join(",")
  document = `{"$defs":{"b":{"b":1},"a":{"minimum":1,"$ref":"#/$defs/b","a":1}},"c":1,`
    + `"anyOf":[`
    + branches
    + "]}"
  expect "{refusal_of(document)}" == """
    /$defs/b/b: isn't a keyword that can be read
    /$defs/a/minimum: needs a `type` beside it, or in a schema that includes it
    /$defs/a/a: isn't a keyword that can be read
    /c: isn't a keyword that can be read
    """
}

test "a loop is refused at the reference that closes it, beside any other problems" {
  expect refused_at(
    `{"$ref":"#/$defs/a","$defs":{"a":{"type":"array","items":{"$ref":"#/$defs/a"}}}}`
  ) == ["/$defs/a/items/$ref"]

  loop_of_two = `"$defs":{"a":{"$ref":"#/$defs/b"},"b":{"$ref":"#/$defs/a"}}`
  expect refused_at(`{"$ref":"#/$defs/a",` + loop_of_two + `,"c":1}`) == ["/$defs/b/$ref", "/c"]
  expect read_schema("\{{loop_of_two}}") == :anything
}

// Each of these refers to the next, and the last is `true`.
fn chain(count: Size) -> List<Text> {
  List.filled_by(count, at => if at == count - 1 { "true" } else { reference_to(at + 1) })
}

test "each reference counts as a level" {
  expect read_schema(with_definitions(`"$ref":"#/$defs/0"`, chain(199))) == :anything
  expect refused_at(with_definitions(`"$ref":"#/$defs/0"`, chain(each(200, 5000))))
    == ["/$defs/199"]
}

test "a definition's levels count again wherever it's used, and no other's do" {
  // The last of these is 2 levels below the second, and reaches 200 if the chain has 197.
  uses = [reference_to(100), reference_to(0), `{"allOf":[` + reference_to(0) + "]}"].join(",")
  expect read_schema(with_definitions("\"allOf\":[{uses}]", chain(197))) == :anything
  expect refused_at(with_definitions("\"allOf\":[{uses}]", chain(198))) == ["/allOf/2/allOf/0/$ref"]

  shallow = [reference_to(0), reference_to(198), `{"allOf":[` + reference_to(198) + "]}"].join(",")
  expect read_schema(with_definitions("\"allOf\":[{shallow}]", chain(198) + ["true"])) == :anything
}

test "definitions that double at each step are refused for their size, without being expanded" {
  definitions = List.filled_by(39, at => {
    next = reference_to(at + 1)
    `{"type":"object","properties":{"a":` + next + `,"b":` + next + "}}"
  })

  expect "{refusal_of(with_definitions(`"$ref":"#/$defs/0"`, definitions + ["true"]))}"
    == "the whole text: holds over 1,000,000 schemas, with its references followed"
}

test "1,000,000 schemas are read, and one more is refused" {
  // With the top, 999 references to 1,000 schemas make 1 + 999 * 1,001.
  thousand = `{"allOf":[` + copies(999, "true") + "]}"
  parts = copies(999, reference_to(0))
  expect read_schema(with_definitions("\"allOf\":[{parts}]", [thousand])) == :anything
  expect refused_at(with_definitions("\"allOf\":[{parts},true]", [thousand])) == [""]
}
