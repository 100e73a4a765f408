// Short texts that stand for a great deal. test/large_json.stet tries the default amount of room.

import intersect { read_schema, read_value, write_schema }
import ./references { reference_to, with_definitions }

const out_of_room = "the whole text: needs more memory than `max_extra_bytes` allows"

fn outcome(document: Str, max_extra_bytes: Size = 1 << 20) -> Text {
  _ = read_schema(document, max_extra_bytes) catch refusal { return "{refusal}" }
  "read"
}

fn joined(count: Size, item: fn(Int) -> Text) -> Text { List.filled_by(count, item).join(",") }

fn choice(index: Int) -> Text {
  `{"anyOf":[{"required":["a#"]},{"required":["b#"]}]}`.replace("#", "{index}")
}

fn all_of(parts: Str) -> Text { `{"type":"object","allOf":[` + parts + "]}" }

test "choices that multiply are read while they fit, and then refused" {
  expect read_schema(all_of(joined(11, at => choice(at)))) is :all_of(all)
    and all.merged is :any_of(found)
    and found.size == 2048
  expect outcome(all_of(joined(40, at => choice(at)))) == out_of_room
}

test "choices that are repeated, or settled by an earlier rule, don't multiply" {
  expect read_schema(all_of(joined(100, _ => choice(0)))) is :all_of(all)
    and all.merged is :any_of([_, _])

  settled = `{"required":[` + joined(100, at => "\"a{at}\"") + "]}"
  expect read_schema(all_of("{settled},{joined(100, at => choice(at))}")) is :record(_)
}

test "rules that are copied at each level are refused" {
  (open, close) = each(
    (`{"type":"object","required":["a"],"additionalProperties":`, "}"),
    (`{"type":"object","allOf":[{"properties":{"a":true}}],"additionalProperties":`, "}"),
    (`{"type":"array","anyOf":[{"minItems":2},{"maxItems":1}],"items":`, "}"),
  )
  expect outcome(open.repeat(3) + `{"type":"null"}` + close.repeat(3)) == "read"
  expect outcome(open.repeat(60) + `{"type":"null"}` + close.repeat(60)) == out_of_room
}

test "a large definition that's used many times is refused" {
  long = "x".repeat(10_000)
  definition = each(
    `{"enum":[` + joined(1000, at => "{at}") + "]}",
    `{"const":"` + long + `"}`,
    `{"type":"object","required":["` + long + `"]}`,
  )
  document = with_definitions("\"anyOf\":[{joined(1000, _ => reference_to(0))}]", [definition])
  expect outcome(document) == out_of_room
  expect outcome(document, max_extra_bytes: 1 << 26) == "read"
}

test "many problems under one long name are refused as one" {
  long = "x".repeat(10_000)
  unknown = joined(1000, at => "\"{at}\":0")
  expect outcome(`{"type":"object","properties":{"` + long + "\":\{{unknown}}}}") == out_of_room

  fractions = "\{\"{long}\":[{joined(1000, _ => "0.5")}]}"
  expect read_value(fractions, max_extra_bytes: 1 << 20) fails intersect.Refusal { problems: [_] }
}

test "what a text spells out needs no extra room, so a written document always has enough" {
  items = each(
    `{"enum":[` + joined(1000, _ => "0") + "]}",
    `{"type":"object","required":[` + joined(1000, at => "\"{at}\"") + "]}",
    `{"anyOf":[` + joined(1000, _ => `{}`) + "]}",
    `{"anyOf":[` + joined(1000, _ => `{"type":"object"}`) + "]}",
  )
  expect outcome(items, max_extra_bytes: 0) == "read"
  expect outcome(write_schema(read_schema(items)), max_extra_bytes: 0) == "read"
}

test "the room for parts that were combined or impossible is used again" {
  tags = `{"anyOf":[`
    + joined(200, at => `{"required":["t"],"properties":{"t":{"const":` + "{at}}}}")
    + "]}"
  expect outcome(all_of(joined(5, _ => tags)), max_extra_bytes: 0) == "read"
}

test "looking for overlaps can run out of room, and gives back what it used" {
  long = "x".repeat(10_000)
  tagged = `{"type":"object","required":["t","` + long + `"],"oneOf":[#]}`
  tags = joined(1000, at => `{"properties":{"t":{"const":` + "{at}}}}")
  expect outcome(tagged.replace("#", tags)) == out_of_room

  fields = joined(1000, at => "\"{at}\":" + `{"oneOf":[{"type":"object"},{"const":0}]}`)
  expect outcome(`{"type":"object","properties":{` + fields + "}}", max_extra_bytes: 0) == "read"
}
