// The standard rejects a value that matches two alternatives of a `oneOf`, so reading them like
// those of `anyOf` would let that value in.

import ./support/documents { accepts, refusal_of, refused_at }
import ./support/json_text { reference_to, with_definitions }

const overlapping = `{"oneOf":[{"type":"null"},true]}`

test "alternatives that overlap are refused, and the first two are named" {
  document = `{"type":"integer","oneOf":[{"const":1},{"multipleOf":2},{"const":5},`
    + `{"multipleOf":3},{"const":1}]}`
  expect "{refusal_of(document)}"
    == "/oneOf: needs alternatives that exclude one another, "
      + "but one value can match both oneOf/1 and oneOf/3"
}

test "one shared value is enough" {
  alternatives = each(
    `true,true`,
    `{"const":"a","title":"A"},{"const":"a","title":"B"}`,
    `{"type":"integer","maximum":9},{"type":"integer","minimum":9}`,
    `{"type":"array","items":{"type":"null"}},{"type":"array","items":{"type":"string"}}`,
    `{"type":"object","required":["a"]},{"type":"object","required":["b"]}`,
  )
  expect refused_at(`{"oneOf":[` + alternatives + "]}") == ["/oneOf"]
}

test "a tag doesn't tell alternatives apart if it may be absent, whatever the discriminator says" {
  document = `{"type":"object","discriminator":{"propertyName":"kind"},"oneOf":[`
    + `{"properties":{"kind":{"const":"a"}}},{"properties":{"kind":{"const":"b"}}}]}`
  expect refused_at(document) == ["/oneOf"]
}

test "every alternative lets by the types that its keywords aren't about" {
  expect refused_at(`{"type":["integer","null"],"oneOf":[{"maximum":0},{"minimum":1}]}`)
    == ["/oneOf"]
}

test "an overlap is found in any schema" {
  (keyword, pointer) = each(
    (`"items":#`, "/items"),
    (`"properties":{"a":#}`, "/properties/a"),
    (`"additionalProperties":#`, "/additionalProperties"),
    (`"allOf":[true,#]`, "/allOf/1"),
    (`"anyOf":[false,#]`, "/anyOf/1"),
    (`"oneOf":[false,#]`, "/oneOf/1"),
    (`"$ref":"a","$defs":{"a":#}`, "/$defs/a"),
  )
  keywords = keyword.replace("#", overlapping).replace(`:"a"`, `:"#/$defs/a"`)
  expect refused_at(`{"type":["null","array","object"],` + keywords + "}") == ["{pointer}/oneOf"]
}

test "an overlap is given once, in order among the other problems" {
  uses = `"type":"object","not":1,"properties":{"a":#,"b":#}`.replace("#", reference_to(0))
  expect refused_at(with_definitions(uses, [overlapping, overlapping]))
    == ["/not", "/$defs/0/oneOf"]
  expect refused_at(`{"oneOf":[true,{"not":1},true]}`) == ["/oneOf", "/oneOf/1/not"]
}

test "an alternative that can't be read isn't blamed for an overlap too" {
  (alternative, pointer) = each(
    (`{"type":"string","pattern":"^x"}`, "/pattern"),
    (`{"const":0.5}`, "/const"),
    (`{"$ref":"#"}`, "/$ref"),
    (`{"allOf":[{"not":true}]}`, "/allOf/0/not"),
    (`{"not":true,"allOf":[true]}`, "/not"),
  )
  expect refused_at(`{"oneOf":[true,` + alternative + "]}") == ["/oneOf/1{pointer}"]
}

test "any fault in an alternative's own keywords keeps it out of an overlap" {
  keyword = each(
    `"minimum":0.5`,
    `"multipleOf":0`,
    `"maxItems":-1`,
    `"enum":[null,[]]`,
    `"enum":[null,"\ud800"]`,
    `"const":"\ud800"`,
    `"required":[1]`,
    `"required":["a","a"]`,
    `"required":["\ud800"]`,
    `"properties":[]`,
    `"properties":{"\ud800":true}`,
    `"allOf":[]`,
    `"allOf":{}`,
    `"$id":"a"`,
    `"$defs":1`,
  )
  expect not refused_at(`{"type":["null","string"],"oneOf":[true,{` + keyword + "}]}").has("/oneOf")
}

test "a fault in a schema further in doesn't" {
  keyword = each(`"items":1`, `"items":{"not":1}`, `"anyOf":[true,{"not":1}]`, `"anyOf":[1,true]`)
  expect refused_at(`{"type":"null","oneOf":[true,{` + keyword + "}]}") is ["/oneOf", _]
}

// These overlap on a record that has no `kind`.
const by_kind = `"oneOf":[{"properties":{"kind":{"const":"disk"}},"required":["size"]},`
  + `{"properties":{"kind":{"const":"memory"}}}]`

test "the tag may be required beside the oneOf, or by any schema that includes it" {
  keywords = each(
    `"required":["kind"],#`,
    `#,"allOf":[{"required":["kind"]}]`,
    `#,"anyOf":[{"required":["kind","size"]},{"required":["kind"]}]`,
    `"required":["kind"],"anyOf":[{"oneOf":[{#}]}]`,
    `"required":["kind"],"$ref":"@","$defs":{"a":{#}}`,
    `"allOf":[{"required":["kind"]},{#}]`,
    `"allOf":[{#},{"$ref":"@"}],"$defs":{"a":{"required":["kind"]}}`,
  )
  document = `{"type":"object",` + keywords.replace("#", by_kind).replace("@", "#/$defs/a") + "}"
  expect accepts(document, each(`{"kind":"disk","size":1}`, `{"kind":"memory"}`))
  expect not accepts(document, each(`{"kind":"disk"}`, `{"size":1}`))
}

test "a rule doesn't keep alternatives apart unless it always applies to their value" {
  (keywords, pointer) = each(
    (`#,"anyOf":[{"required":["kind"]},{"required":["size"]}]`, "/oneOf"),
    (`"anyOf":[{"required":["kind"]},{#}]`, "/anyOf/1/oneOf"),
    (`"required":["kind"],"properties":{"a":{"type":"object",#}}`, "/properties/a/oneOf"),
  )
  expect refused_at(`{"type":"object",` + keywords.replace("#", by_kind) + "}") == [pointer]
}

test "a definition has to be free of overlaps at every reference" {
  tagged = `{"required":["kind"],"$ref":"#/$defs/0"}`
  uses = each([tagged, reference_to(0)], [reference_to(0), tagged]).join(",")
  expect refused_at(with_definitions(`"type":"object","anyOf":[` + uses + "]", ["\{{by_kind}}"]))
    == ["/$defs/0/oneOf"]
}

test "a definition that overlaps in different pairs at two references is one problem" {
  document = `{"type":"object","properties":{`
    + `"low":{"type":"integer","maximum":5,"$ref":"#/$defs/n"},`
    + `"high":{"type":"integer","minimum":6,"$ref":"#/$defs/n"}},`
    + `"$defs":{"n":{"oneOf":[{"maximum":3},{"minimum":3,"maximum":8},{"minimum":8}]}}}`
  expect "{refusal_of(document)}"
    == "/$defs/n/oneOf: needs alternatives that exclude one another, "
      + "but one value can match both oneOf/0 and oneOf/1"
}

test "bounds, steps and allowed values can rule an overlap out" {
  choice = `{"type":"integer","oneOf":[{"multipleOf":2},{"multipleOf":3}],`
  document = choice + each(`"minimum":1,"maximum":5}`, `"enum":[2,3,5]}`)
  expect accepts(document, each("2", "3")) and not accepts(document, each("5", "6"))
  expect refused_at(choice + `"minimum":1,"maximum":6}`) == ["/oneOf"]
}

test "a rule that can't be read may be what keeps alternatives apart" {
  expect refused_at(`{"type":"object","required":"kind",` + by_kind + "}") == ["/required"]
}

test "two that overlap on the same value don't excuse each other" {
  expect refused_at(`{"allOf":[#,#]}`.replace("#", overlapping))
    == ["/allOf/0/oneOf", "/allOf/1/oneOf"]
}
