// Reads and writes the largest texts of each shape, and prints how long each took.

import intersect { read_schema, read_value, write_schema }
import tasks
import ../tests/support/json_text { copies, many }
import ../tests/support/timing { timed }

// The memory is twice the default `max_extra_bytes`, since that's only an estimate.
const limits = tasks.Limits { cpu: :total(30s), memory: 1 << 31 }

const out_of_room = "needs more memory than `max_extra_bytes` allows"

// `outcome` returns some words that have to end with `expected`.
fn check(title: Str, expected: Str, outcome: fn() -> Text) {
  found = timed(title, limits, outcome)
  if not found.ends_with(expected) {
    Log.line("expected {expected}, and found {found.last_bytes(200)}")
    panic("a text had the wrong outcome")
  }
}

fn check_document(title: Str, document: Str, expected: Str = "read") {
  check(title, expected, () => {
    _ = read_schema(document) catch refusal { return last_problem(refusal) }
    "read"
  })
}

fn check_value(title: Str, value: Str, expected: Str = "read") {
  check(title, expected, () => {
    _ = read_value(value) catch refusal { return last_problem(refusal) }
    "read"
  })
}

fn last_problem(refusal: intersect.Refusal) -> Text {
  "{refusal.problems.last() else panic("a refusal has a problem")}"
}

fn record_of(properties: Str) -> Text { `{"type":"object","properties":{` + properties + "}}" }
fn all_of(parts: Str) -> Text { `{"type":"object","allOf":[` + parts + "]}" }

// Each definition is a record of two references to the next.
fn doubling(count: Size) -> Text {
  definitions = List.filled_by(count - 1, at => {
    next = `{"$ref":"#/$defs/` + "{at + 1}\"}"
    "\"{at}\":" + record_of("\"a\":{next},\"b\":{next}")
  })

  `{"$ref":"#/$defs/0","$defs":{` + "{definitions.join(",")},\"{count - 1}\":true}}"
}

fn check_largest_documents() {
  widest = record_of(many(999_999, `"f#":{"type":"integer","minimum":#}`))
  check("1,000,000 schemas, read, written and read back", "true", () => {
    {
      schema = read_schema(widest)
      "{read_schema(write_schema(schema)) == schema}"
    } catch failure {
      "{failure}"
    }
  })

  check_document("524,286 schemas from 18 definitions", doubling(18))
  check_document("1,000,000 allowed values", `{"enum":[` + many(1_000_000, `"#"`) + "]}")
  check_document("100,000 parts of allOf", all_of(many(100_000, `{"required":["f#"]}`)))
  check_document(
    "100,000 alternatives beside a type",
    `{"type":"object","anyOf":[` + many(100_000, `{"required":["f#"]}`) + "]}",
  )
  check_document(
    "200,000 problems",
    "\{{many(200_000, `"k#":0`)}}",
    "/k199999: isn't a keyword that can be read",
  )
  check_document(
    "a repeated name 10,000 levels down",
    `{"default":` + "[".repeat(9998) + `{"a":1,"a":1}` + "]".repeat(9998) + "}",
    "/0/0/a: is given twice in one object",
  )
}

fn check_short_documents() {
  start = Clock.monotonic()
  check_document("2^40 schemas", doubling(40), "with its references followed")
  if Clock.monotonic() - start > 10s { panic("2^40 schemas took too long to refuse") }

  choice = `{"anyOf":[{"required":["a#"]},{"required":["b#"]}]}`
  check_document("40 choices that multiply", all_of(many(40, choice)), out_of_room)
  check_document(
    "a required name at each of 200 levels",
    `{"type":"object","required":["a"],"additionalProperties":`.repeat(199)
      + "true"
      + "}".repeat(199),
    out_of_room,
  )
  check_document(
    "100,000 references to 100,000 allowed values",
    `{"$defs":{"a":{"enum":[`
      + many(100_000, `"#"`)
      + `]}},"anyOf":[`
      + copies(100_000, `{"$ref":"#/$defs/a"}`)
      + "]}",
    out_of_room,
  )
}

fn one_of(keywords: Str, alternatives: Str) -> Text { "\{{keywords},\"oneOf\":[{alternatives}]}" }

fn check_unions() {
  titled = many(999_998, `{"const":"#","title":"#"}`)
  check_document("1,000,000 schemas in a oneOf", one_of(`"type":"string"`, titled + ",false"))
  check_document(
    "the same, with an overlap at the end",
    one_of(`"type":"string"`, titled + `,{"const":"7"}`),
    "both oneOf/7 and oneOf/999998",
  )

  tagged = `{"required":["api","kind"],"properties":{"api":{"const":1},"kind":{"const":#}}}`
  check_document("100,000 tagged records", one_of(`"type":"object"`, many(100_000, tagged)))
  check_document(
    "100,000 records whose tag is required beside them",
    one_of(
      `"type":"object","required":["kind"]`,
      many(100_000, `{"properties":{"kind":{"const":#}}}`),
    ),
  )
  check_document(
    "5,000 alternatives with no tag",
    one_of(`"type":"integer"`, many(5000, `{"minimum":#,"maximum":#}`)),
  )
  check_document(
    "100,000 fields that each have an overlap",
    record_of(many(100_000, `"f#":{"oneOf":[true,true]}`)),
    "both oneOf/0 and oneOf/1",
  )
  check_document(
    "a oneOf at each of 200 levels",
    `{"type":"object","required":["a"],"oneOf":[false,`.repeat(199) + "true" + "]}".repeat(199),
  )
}

fn check_values() {
  check_value("5,000,000 numbers", "[{many(5_000_000, "#")}]")
  check_value("1,000,000 fields", "\{{many(1_000_000, `"f#":[#]`)}}")
  check_value(
    "10,000,000 levels",
    "[".repeat(10_000_000) + "]".repeat(10_000_000),
    "the limit is 200 levels",
  )
  check_value(
    "1,000 fractions under a name of 1 MB",
    "\{\"{"x".repeat(1 << 20)}\":[{many(1000, "0.5")}]}",
    "/999: must be a whole number that fits in 64 bits",
  )
  check_value(
    "a repeated name after 5,000,000 numbers",
    "[{many(5_000_000, "#")}," + `{"a":1,"a":1}]`,
    "/5000000/a: is given twice in one object",
  )
  check_value(
    "100,000 fractions under a name of 1 MB",
    "\{\"{"x".repeat(1 << 20)}\":[{many(100_000, "0.5")}]}",
    out_of_room,
  )
}

fn main() {
  check_largest_documents()
  check_short_documents()
  check_unions()
  check_values()
}
