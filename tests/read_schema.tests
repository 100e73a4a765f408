import intersect { boolean, list, null, read_schema, record, text, whole }
import ./support/documents { accepts }

expect read_schema("true") == :anything
expect read_schema("false") == :nothing
expect read_schema(`{}`) == :anything
expect read_schema(`{"type":["null","boolean"]}`) == :any_of([null(), boolean()])

test "bounds and steps stay as they're written" {
  expect read_schema(`{"type":"integer","minimum":5.0,"maximum":1e3,"multipleOf":7}`)
    == whole(5, 1000, step: 7)
  expect read_schema(`{"type":"integer","minimum":9,"maximum":1}`) == whole(9, 1)
  expect read_schema(`{"type":"string","minLength":1,"maxLength":2.0}`) == text(1, 2)
  expect read_schema(`{"type":"array","items":{"type":"null"},"minItems":3,"maxItems":4}`)
    == list(null(), 3, 4)
}

test "an exclusive bound is the next number inside it, and the tighter bound wins" {
  expect read_schema(`{"type":"integer","exclusiveMinimum":-1,"exclusiveMaximum":9}`) == whole(0, 8)
  expect read_schema(`{"type":"integer","minimum":3,"exclusiveMinimum":3}`) == whole(4)
  expect read_schema(`{"type":"integer","minimum":5,"exclusiveMinimum":3}`) == whole(5)
  expect read_schema(`{"type":"integer","maximum":3,"exclusiveMaximum":3}`) == whole(max: 2)
  expect read_schema(`{"type":"integer","maximum":1,"exclusiveMaximum":3}`) == whole(max: 1)
}

test "bounds at the ends of 64 bits are read" {
  expect read_schema(`{"type":"integer","exclusiveMinimum":9223372036854775807}`) == :nothing
  expect read_schema(`{"type":"integer","exclusiveMaximum":-9223372036854775808}`) == :nothing
  expect read_schema(`{"type":"string","maxLength":9223372036854775807}`) == text()
  expect read_schema(`{"type":"array","minItems":9223372036854775807}`) == :nothing
  expect accepts(`{"type":["string","null"],"minLength":9223372036854775807}`, "null")
}

test "a keyword only applies to its own type" {
  document = `{"type":["integer","null"],"minimum":9007199254740993,"maxLength":0}`
  expect accepts(document, "null") and accepts(document, "9007199254740993")
  expect not accepts(document, "9007199254740992") and not accepts(document, `""`)
}

test "a record has its properties in order, and then its other required names" {
  document = `{"required":["c","a"],"type":"object","additionalProperties":{"type":"string"},`
    + `"properties":{"z":false,"a":true,"b":{"type":"null"}}}`
  expected = record(
    [
      ("z", :forbidden),
      ("a", :required(:anything)),
      ("b", :optional(null())),
      ("c", :required(text())),
    ],
    others: text(),
  )

  expect read_schema(document) == expected
  expect "{read_schema(document)}" == "{expected}"
}

test "allowed values have to meet the keywords beside them" {
  expect read_schema(`{"enum":[null,true,1.0,"1"]}`)
    == :one_of([:null, :boolean(true), :whole(1), :text("1")])
  expect read_schema(`{"const":null}`) == null()
  expect read_schema(`{"enum":[1,2],"const":2e0}`) == :one_of([:whole(2)])
  expect read_schema(`{"enum":[1,7,"a"],"type":"integer","minimum":2}`) == :one_of([:whole(7)])
  expect not accepts(`{"enum":[]}`, "null")
}

test "an alternative takes its type from the schema that includes it" {
  document = `{"type":"object","required":["owner"],`
    + `"additionalProperties":{"type":"string","maxLength":2},`
    + `"anyOf":[{"required":["a"]},{"required":["b"]}]}`
  expect accepts(document, `{"owner":"é😀","b":""}`)
  expect not accepts(document, `{"owner":1,"a":""}`) and not accepts(document, `{"owner":"x"}`)
}

test "a type reaches through several levels, and a keyword lets the other types by" {
  document = `{"allOf":[{"anyOf":[{"minimum":3}]}],"type":["integer","string"]}`
  expect accepts(document, "3") and accepts(document, `""`)
  expect not accepts(document, "2") and not accepts(document, "null")
}

test "additional properties are those that the same schema doesn't name" {
  document = `{"type":"object","allOf":[{"properties":{"a":true},"additionalProperties":false},`
    + `{"properties":{"b":true}}]}`
  expect accepts(document, `{"a":1}`) and not accepts(document, `{"b":1}`)
}

test "annotations are ignored, whatever they hold" {
  keyword = each(
    "$schema",
    "$comment",
    "title",
    "description",
    "default",
    "examples",
    "deprecated",
    "readOnly",
    "writeOnly",
    "format",
    "discriminator",
    "x-",
    "x-team",
    "$id",
  )
  held = each(`0.5`, `"\ud800"`, `{"pattern":[1e99]}`, "[".repeat(1000) + "]".repeat(1000))
  expect read_schema(`{"type":"null","` + keyword + `":` + held + "}") == null()
}

test "a choice for a field or an item stands alone, with no record and no parts" {
  document = `{"type":"array","items":{"type":["null","string"]}}`
  expect read_schema(document) is :list(outer)
    and outer.items is :all_of(all)
    and all.stands_alone()
    and all.record is none
    and all.parts.is_empty()
    and all.merged == :any_of([null(), text()])
}
