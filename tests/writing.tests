import intersect {
  Alternative, Schema, Spacing, Unwritable, boolean, list, merge, null, one_of_texts, one_of_wholes,
  read_schema, read_value, record, text, whole, write_schema,
}
import ./support/documents { platform_and_policy, written }

test "a merge of documents is written as one indented document" {
  merged = merge(platform_and_policy())
  expect write_schema(merged).lines() == [
    `{`,
    `  "type": "object",`,
    `  "properties": {`,
    `    "memory": {`,
    `      "type": "integer",`,
    `      "minimum": 128,`,
    `      "maximum": 1984,`,
    `      "multipleOf": 64`,
    `    },`,
    `    "debug_port": false`,
    `  },`,
    `  "required": [`,
    `    "memory"`,
    `  ],`,
    `  "additionalProperties": false`,
    `}`,
  ]

  schema = each(merged, read_schema(write_schema(merged)))
  expect schema.accepts(read_value(`{"memory":1.92e3}`))
  expect not schema.accepts(read_value(`{"memory":2048}`))
}

test "no keyword is written at its default" {
  expect written(:anything) == "true"
  expect written(whole(offset: 7)) == `{"type":"integer"}`
  expect written(text()) == `{"type":"string"}`
  expect written(list(:anything)) == `{"type":"array"}`
  expect written(record([])) == `{"type":"object"}`
}

test "an older draft is read as 2020-12, and the keywords that were ignored aren't written" {
  document = `{"$schema":"http://json-schema.org/draft-07/schema#","$ref":"#/definitions/n",`
    + `"type":"integer","maximum":3,"format":"int32","default":1,`
    + `"definitions":{"n":{"type":"integer","minimum":1}}}`
  expect written(read_schema(document)) == `{"type":"integer","minimum":1,"maximum":3}`
}

test "a bound of 0 or 1 isn't mistaken for a default" {
  expect written(whole(0, 1)) == `{"type":"integer","minimum":0,"maximum":1}`
  expect written(text(1, 0)) == `{"type":"string","minLength":1,"maxLength":0}`
  expect written(list(:nothing, 1, 0)) == `{"type":"array","items":false,"minItems":1,"maxItems":0}`
}

expect written(each(Schema.nothing, Schema.any_of([]), Schema.one_of([]))) == "false"

test "allowed values are written once each" {
  expect written(:any_of([null(), boolean()])) == `{"anyOf":[{"type":"null"},{"type":"boolean"}]}`
  expect written(one_of_texts(["\"\n", "\"\n"])) == `{"const":"\"\n"}`
  expect written(one_of_wholes([Int.min_value(), 1, 1])) == `{"enum":[-9223372036854775808,1]}`
}

test "fields keep their order" {
  schema = record(
    [
      ("z", :required(:anything)),
      ("a/\"", :forbidden),
      ("m", :optional(:anything)),
      ("b", :required(null())),
    ],
    others: text(),
  )
  expect written(schema)
    == `{"type":"object","properties":{"z":true,"a/\"":false,"m":true,"b":{"type":"null"}},`
      + `"required":["z","b"],"additionalProperties":{"type":"string"}}`
}

expect written(whole(step: 5, offset: each(10, 0, -5))) == `{"type":"integer","multipleOf":5}`

fn failure_of(schema: Schema) -> Unwritable {
  _ = write_schema(schema) catch unwritable { return unwritable }
  panic("expected writing to fail")
}

test "a step that no keyword can say fails, and names its place" {
  odd = whole(step: 2, offset: -1)
  expect "{failure_of(record([("port", :optional(odd))]))}"
    == "JSON Schema can't say that port must be 1 more than a multiple of 2"

  deep = failure_of(list(:any_of([null(), record([("a", :forbidden)], others: odd)])))
  expect deep == Unwritable {
    path: [
      :items,
      :alternative(Alternative { index: 1, count: 2 }),
      :other_fields(Frozen.of(["a"])),
    ],
    spacing: Spacing { step: 2, offset: -1 },
  }

  expect "{deep}"
    == "JSON Schema can't say that [].* must be 1 more than a multiple of 2, in alternative 2 of 2 for []"
}
