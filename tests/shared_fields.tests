// Tagged unions whose variants share a field with many allowed values. test/large_unions.stet times
// more shapes of them.

import intersect { merge }
import ./support/documents { written }
import ./support/json_text { many }
import ./support/merging { read_named }

const picks_a_kind = `{"type":"object","properties":{"kind":{"const":"k1"}}}`

fn picked(zones: Size) -> Text {
  `{"type":"object","properties":{"zone":{"enum":[`
    + many(zones, `"z#"`)
    + `]},"kind":{"const":"k1"}},"required":["kind"]}`
}

test "a field with titled values beside a union doesn't hold up reading or merging" {
  set_time_limit(10s)
  document = `{"type":"object","required":["kind"],"properties":{"zone":{"oneOf":[`
    + many(600, `{"const":"z#","title":"Z#"}`)
    + `]}},"oneOf":[`
    + many(each(300, 1001), `{"properties":{"kind":{"const":"k#"}}}`)
    + "]}"
  platform = document.replace("oneOf", each("oneOf", "anyOf"))
  expect written(merge(read_named([("platform", platform), ("team", picks_a_kind)]))) == picked(600)
}

test "nor does a field that each variant has ahead of its tag" {
  set_time_limit(10s)
  variant = `{"type":"object","required":["kind"],`
    + `"properties":{"zone":{"$ref":"@"},"kind":{"const":"k#"}}}`
  document = `{"$defs":{"z":{"enum":[`
    + many(2000, `"z#"`)
    + `]}},"oneOf":[`
    + many(1000, variant).replace("@", "#/$defs/z")
    + "]}"
  expect written(merge(read_named([("platform", document), ("team", picks_a_kind)])))
    == picked(2000)
}
