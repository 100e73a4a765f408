// Short texts that stand for a great deal. test/large_json.stet tries the default amount of room.

import intersect { read_schema, read_value, write_schema }
import ./support/json_text { copies, many, reference_to, with_definitions }

const out_of_room = "the whole text: needs more memory than `max_extra_bytes` allows"

fn outcome(document: Str, max_extra_bytes: Size = 1 << 20) -> Text {
  _ = read_schema(document, max_extra_bytes) catch refusal { return "{refusal}" }
  "read"
}

const choice = `{"anyOf":[{"required":["a#"]},{"required":["b#"]}]}`

fn all_of(parts: Str) -> Text { `{"type":"object","allOf":[` + parts + "]}" }

test "choices that multiply are read while they fit, and then refused" {
  expect read_schema(all_of(many(11, choice))) is :all_of(all)
    and all.merged is :any_of(found)
    and found.size == 2048
  expect outcome(all_of(many(40, choice))) == out_of_room
}

test "choices that are repeated, or settled by an earlier rule, don't multiply" {
  expect read_schema(all_of(copies(100, choice.replace("#", "0")))) is :all_of(all)
    and all.merged is :any_of([_, _])

  settled = `{"required":[` + many(100, `"a#"`) + "]}"
  expect read_schema(all_of("{settled},{many(100, choice)}")) is :record(_)
}

test "rules that are copied at each level are refused" {
  (open, close) = each(
    (`{"type":"object","required":["a"],"additionalProperties":`, "}"),
    (`{"type":"object","allOf":[{"properties":{"a":true}}],"additionalProperties":`, "}"),
    (`{"type":"array","anyOf":[{"minItems":2},{"maxItems":1}],"items":`, "}"),
  )
  expect outcome(open.repeat(3) + `{"type":"null"}` + close.repeat(3)) == "read"
  expect outcome(open.repeat(60) + `{"type":"null"}` + close.repeat(60)) == out_of_room
}

test "a large definition that's used many times is refused" {
  long = "x".repeat(10_000)
  definition = each(
    `{"enum":[` + many(1000, "#") + "]}",
    `{"const":"` + long + `"}`,
    `{"type":"object","required":["` + long + `"]}`,
  )
  document = with_definitions("\"anyOf\":[{copies(1000, reference_to(0))}]", [definition])
  expect outcome(document) == out_of_room
  expect outcome(document, max_extra_bytes: 1 << 26) == "read"
}

test "many problems under one long name are refused as one" {
  long = "x".repeat(10_000)
  unknown = many(1000, `"#":0`)
  expect outcome(`{"type":"object","properties":{"` + long + "\":\{{unknown}}}}") == out_of_room

  fractions = "\{\"{long}\":[{copies(1000, "0.5")}]}"
  expect read_value(fractions, max_extra_bytes: 1 << 20) fails intersect.Refusal { problems: [_] }
}

test "what a text spells out needs no extra room, so a written document always has enough" {
  items = each(
    `{"enum":[` + copies(1000, "0") + "]}",
    `{"type":"object","required":[` + many(1000, `"#"`) + "]}",
    `{"anyOf":[` + copies(1000, `{}`) + "]}",
    `{"anyOf":[` + copies(1000, `{"type":"object"}`) + "]}",
  )
  expect outcome(items, max_extra_bytes: 0) == "read"
  expect outcome(write_schema(read_schema(items)), max_extra_bytes: 0) == "read"
}

test "the room for parts that were combined or impossible is used again" {
  tags = `{"anyOf":[` + many(200, `{"required":["t"],"properties":{"t":{"const":#}}}`) + "]}"
  expect outcome(all_of(copies(5, tags)), max_extra_bytes: 0) == "read"
}

test "looking for overlaps can run out of room, and gives back what it used" {
  long = "x".repeat(10_000)
  tagged = `{"type":"object","required":["t","` + long + `"],"oneOf":[#]}`
  tags = many(1000, `{"properties":{"t":{"const":#}}}`)
  expect outcome(tagged.replace("#", tags)) == out_of_room

  fields = many(1000, `"#":{"oneOf":[{"type":"object"},{"const":0}]}`)
  expect outcome(`{"type":"object","properties":{` + fields + "}}", max_extra_bytes: 0) == "read"
}
