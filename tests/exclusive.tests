// The standard rejects a value that matches two alternatives of a `oneOf`, so reading them like
// those of `anyOf` would let that value in.

import ./references { reference_to, with_definitions }
import ./refusals { refusal_of, refused_at }

const overlapping = `{"oneOf":[{"type":"null"},true]}`

test "alternatives that overlap are refused, and the first two are named" {
  document = `{"type":"integer","oneOf":[{"const":1},{"multipleOf":2},{"const":5},`
    + `{"multipleOf":3},{"const":1}]}`
  expect "{refusal_of(document)}"
    == "/oneOf: needs alternatives that exclude one another, "
      + "but one value can match both oneOf/1 and oneOf/3"
}

test "one shared value is enough" {
  alternatives = each(
    `true,true`,
    `{"const":"a","title":"A"},{"const":"a","title":"B"}`,
    `{"type":"integer","maximum":9},{"type":"integer","minimum":9}`,
    `{"type":"array","items":{"type":"null"}},{"type":"array","items":{"type":"string"}}`,
    `{"type":"object","required":["a"]},{"type":"object","required":["b"]}`,
  )
  expect refused_at(`{"oneOf":[` + alternatives + "]}") == ["/oneOf"]
}

test "a tag doesn't tell alternatives apart if it may be absent, whatever the discriminator says" {
  document = `{"type":"object","discriminator":{"propertyName":"kind"},"oneOf":[`
    + `{"properties":{"kind":{"const":"a"}}},{"properties":{"kind":{"const":"b"}}}]}`
  expect refused_at(document) == ["/oneOf"]
}

test "every alternative lets by the types that its keywords aren't about" {
  expect refused_at(`{"type":["integer","null"],"oneOf":[{"maximum":0},{"minimum":1}]}`)
    == ["/oneOf"]
}

test "an overlap is found in any schema" {
  (keyword, pointer) = each(
    (`"items":#`, "/items"),
    (`"properties":{"a":#}`, "/properties/a"),
    (`"additionalProperties":#`, "/additionalProperties"),
    (`"allOf":[true,#]`, "/allOf/1"),
    (`"anyOf":[false,#]`, "/anyOf/1"),
    (`"oneOf":[false,#]`, "/oneOf/1"),
    (`"$ref":"a","$defs":{"a":#}`, "/$defs/a"),
  )
  keywords = keyword.replace("#", overlapping).replace(`:"a"`, `:"#/$defs/a"`)
  expect refused_at(`{"type":["null","array","object"],` + keywords + "}") == ["{pointer}/oneOf"]
}

test "an overlap is given once, in order among the other problems" {
  uses = `"type":"object","not":1,"properties":{"a":#,"b":#}`.replace("#", reference_to(0))
  expect refused_at(with_definitions(uses, [overlapping, overlapping]))
    == ["/not", "/$defs/0/oneOf"]
  expect refused_at(`{"oneOf":[true,{"not":1},true]}`) == ["/oneOf", "/oneOf/1/not"]
}

test "an alternative that can't be read isn't blamed for an overlap too" {
  (alternative, pointer) = each(
    (`{"type":"string","pattern":"^x"}`, "/pattern"),
    (`{"const":0.5}`, "/const"),
    (`{"$ref":"#"}`, "/$ref"),
    (`{"allOf":[{"not":true}]}`, "/allOf/0/not"),
    (`{"not":true,"allOf":[true]}`, "/not"),
  )
  expect refused_at(`{"oneOf":[true,` + alternative + "]}") == ["/oneOf/1{pointer}"]
}
