// Tagged unions whose variants share a field with many allowed values. test/large_unions.stet times
// more shapes of them.

import ./one_of { merged }

// Each # in `item` becomes the item's position.
pub fn many(count: Size, item: Str) -> Text {
  List.filled_by(count, at => item.replace("#", "{at}")).join(",")
}

const picks_a_kind = `{"type":"object","properties":{"kind":{"const":"k1"}}}`

fn picked(zones: Size) -> Text {
  `{"type":"object","properties":{"zone":{"enum":[`
    + many(zones, `"z#"`)
    + `]},"kind":{"const":"k1"}},"required":["kind"]}`
}

test "a field with titled values beside a union doesn't hold up reading or merging" {
  set_time_limit(10s)
  document = `{"type":"object","required":["kind"],"properties":{"zone":{"oneOf":[`
    + many(600, `{"const":"z#","title":"Z#"}`)
    + `]}},"oneOf":[`
    + many(each(300, 1001), `{"properties":{"kind":{"const":"k#"}}}`)
    + "]}"
  expect merged(document.replace("oneOf", each("oneOf", "anyOf")), picks_a_kind) == picked(600)
}

test "nor does a field that each variant has ahead of its tag" {
  set_time_limit(10s)
  variant = `{"type":"object","required":["kind"],`
    + `"properties":{"zone":{"$ref":"@"},"kind":{"const":"k#"}}}`
  document = `{"$defs":{"z":{"enum":[`
    + many(2000, `"z#"`)
    + `]}},"oneOf":[`
    + many(1000, variant).replace("@", "#/$defs/z")
    + "]}"
  expect merged(document, picks_a_kind) == picked(2000)
}
