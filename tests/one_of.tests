// A `oneOf` whose alternatives exclude one another is read like an `anyOf`.

import intersect { Alternative, merge, read_schema }
import ./support/documents { accepts, refused_at, written }
import ./support/json_text { copies, many, reference_to, with_definitions }
import ./support/merging { clashes_of, explanation_of, read_named }

const probes = `{"type":"object","required":["probe"],"properties":{"probe":{`
  + `"oneOf":[{"$ref":"#/$defs/http"},{"$ref":"#/$defs/exec"}],`
  + `"discriminator":{"propertyName":"kind"}}},"$defs":{`
  + `"http":{"type":"object","required":["kind","port"],"properties":{`
  + `"kind":{"const":"http"},"port":{"type":"integer","maximum":65535}}},`
  + `"exec":{"type":"object","required":["kind"],"properties":{"kind":{"const":"exec"}}}}}`

test "a tagged union is read" {
  expect accepts(probes, each(`{"probe":{"kind":"http","port":80}}`, `{"probe":{"kind":"exec"}}`))
  expect not accepts(probes, each(`{"probe":{"kind":"http"}}`, `{"probe":{"kind":"tcp"}}`))
}

test "merging prunes a tagged union" {
  team = `{"type":"object","properties":{"probe":{"type":"object","properties":{`
    + `"kind":{"enum":["http","tcp"]},"port":{"type":"integer","minimum":1024}}}}}`
  expect written(merge(read_named([("platform", probes), ("team", team)])))
    == `{"type":"object","properties":{"probe":{"type":"object","properties":{`
      + `"kind":{"const":"http"},"port":{"type":"integer","minimum":1024,"maximum":65535}},`
      + `"required":["kind","port"]}},"required":["probe"]}`
}

test "values with titles merge into one list" {
  plans = `{"type":"string","oneOf":[{"const":"free","title":"Free"},{"const":"pro","title":"Pro"},`
    + `{"const":"gold","title":"Gold"}]}`
  team = `{"type":"string","minLength":4}`
  expect written(merge(read_named([("platform", plans), ("team", team)])))
    == `{"enum":["free","gold"]}`
}

test "a clash quotes each alternative" {
  platform = `{"oneOf":[{"type":"integer","minimum":1},{"const":"auto"}]}`
  team = `{"type":"integer","maximum":0}`
  expect explanation_of(read_named([("platform", platform), ("team", team)])) == """
    the value is impossible:
      platform: the value must be at least 1, in alternative 1 of 2 for the value
      platform: the value must be "auto", in alternative 2 of 2 for the value
      team: the value must be at most 0
    """
}

test "values with titles take a line each, and are part 0 of their field" {
  platform = `{"type":"object","required":["zone"],"properties":{"zone":{"oneOf":[`
    + `{"const":"eu","title":"Europe"},{"const":"us","title":"America"}]}}}`
  team = `{"type":"object","properties":{"zone":{"const":"asia"}}}`
  expect explanation_of(read_named([("platform", platform), ("team", team)])) == """
    zone is impossible:
      platform: zone is required
      platform: zone must be "eu", in alternative 1 of 2 for zone
      platform: zone must be "us", in alternative 2 of 2 for zone
      team: zone must be "asia"
    """
  expect clashes_of([read_schema(platform), read_schema(team)])[0].constraints[1].path
    == [:field("zone"), :part(0), :alternative(Alternative { index: 0, count: 2 })]
}

test "alternatives are written with anyOf" {
  expect written(read_schema(`{"oneOf":[{"type":"null"},{"type":"string"}],"discriminator":1}`))
    == `{"anyOf":[{"type":"null"},{"type":"string"}]}`
}

test "an anyOf beside it applies too" {
  document = `{"type":"integer","oneOf":[{"maximum":9},{"minimum":100}],`
    + `"anyOf":[{"multipleOf":2},{"multipleOf":5}]}`
  expect accepts(document, each("4", "5", "105"))
  expect not accepts(document, each("3", "10", "101"))
}

test "a malformed oneOf is refused, and so is what can't be read inside one" {
  document = `{"type":"object","properties":{"a":{"oneOf":[]},`
    + `"b":{"oneOf":[{"type":"null"},{"type":"string","pattern":"^x"}]},`
    + `"c":{"oneOf":{"type":"null"}},"d":{"oneOf":[{"type":"null"},7]}}}`
  expect refused_at(document) == [
    "/properties/a/oneOf",
    "/properties/b/oneOf/1/pattern",
    "/properties/c/oneOf",
    "/properties/d/oneOf/1",
  ]
}

test "a type counts for the alternatives from outside, but not the other way" {
  choice = `"oneOf":[{"maximum":0},{"minimum":5}]`
  document = with_definitions(`"type":"integer","$ref":"#/$defs/0"`, ["\{{choice}}"])
  expect accepts(document, each("0", "5")) and not accepts(document, each("1", "null"))
  expect refused_at("\{{choice}}") == ["/oneOf/0/maximum", "/oneOf/1/minimum"]
  expect refused_at(`{"oneOf":[{"type":"integer"}],"minimum":1}`) == ["/minimum"]
}

fn nested(levels: Size) -> Text {
  `{"oneOf":[false,`.repeat(levels - 1) + "true" + "]}".repeat(levels - 1)
}

test "alternatives count toward the limit on depth" {
  expect accepts(nested(200), "null")
  expect refused_at(nested(201)) == ["/oneOf/1".repeat(199) + "/oneOf/0"]
}

test "alternatives count toward the limit on size" {
  // With the top, 999 references to 1,000 schemas make 1 + 999 * 1,001.
  thousand = `{"allOf":[` + copies(999, "false") + "]}"
  parts = copies(999, reference_to(0))
  expect not accepts(with_definitions("\"oneOf\":[{parts}]", [thousand]), "null")
  expect refused_at(with_definitions("\"oneOf\":[{parts},true]", [thousand])) == [""]
}

test "a union of 1,000 is read, merged and written within ten seconds" {
  set_time_limit(10s)
  alternative = `{"type":"object","required":["kind"],"properties":{"kind":{"const":#}}}`
  alternatives = List.filled_by(1000, at => alternative.replace("#", "{at + 1}"))
  team = `{"type":"object","properties":{"kind":{"type":"integer","minimum":1000}}}`
  platform = `{"oneOf":[` + alternatives.join(",") + "]}"
  expect written(merge(read_named([("platform", platform), ("team", team)])))
    == `{"type":"object","properties":{"kind":{"const":1000}},"required":["kind"]}`
}

// Below, the variants share a field with many allowed values. test/large_unions.stet times more
// shapes of those.
const picks_a_kind = `{"type":"object","properties":{"kind":{"const":"k1"}}}`

fn picked(zones: Size) -> Text {
  `{"type":"object","properties":{"zone":{"enum":[`
    + many(zones, `"z#"`)
    + `]},"kind":{"const":"k1"}},"required":["kind"]}`
}

test "a field with titled values beside a union doesn't hold up reading or merging" {
  set_time_limit(10s)
  document = `{"type":"object","required":["kind"],"properties":{"zone":{"oneOf":[`
    + many(600, `{"const":"z#","title":"Z#"}`)
    + `]}},"oneOf":[`
    + many(each(300, 1001), `{"properties":{"kind":{"const":"k#"}}}`)
    + "]}"
  platform = document.replace("oneOf", each("oneOf", "anyOf"))
  expect written(merge(read_named([("platform", platform), ("team", picks_a_kind)]))) == picked(600)
}

test "nor does a field that each variant has ahead of its tag" {
  set_time_limit(10s)
  variant = `{"type":"object","required":["kind"],`
    + `"properties":{"zone":{"$ref":"@"},"kind":{"const":"k#"}}}`
  document = `{"$defs":{"z":{"enum":[`
    + many(2000, `"z#"`)
    + `]}},"oneOf":[`
    + many(1000, variant).replace("@", "#/$defs/z")
    + "]}"
  expect written(merge(read_named([("platform", document), ("team", picks_a_kind)])))
    == picked(2000)
}
