import intersect { read_schema }
import ./support/documents { refusal_of, refused_at }

test "every problem is given, in the document's order" {
  document = `{"type":"object","properties":{"a/b":{"type":"string","pattern":"^x"},`
    + `"cpu":{"type":"number"},"n":{"maximum":5},"pattern":{"type":"integer","multipleOf":0}}}`
  expect "{refusal_of(document)}" == """
    /properties/a~1b/pattern: isn't a keyword that can be read
    /properties/cpu/type: can't be "number", since only whole numbers can be read
    /properties/n/maximum: needs a `type` beside it, or in a schema that includes it
    /properties/pattern/multipleOf: must be at least 1
    """
}

test "bad JSON and a repeated name are refused, even in what's ignored" {
  expect refused_at(`{"type":"null",}`) == [""]
  expect refused_at(`{"type":"null","type":"null"}`) == ["/type"]
  expect refused_at(`{"default":[{"a":1,"a":2}]}`) == ["/default/0/a"]
}

const unread_keywords: List<Text> = [
  "not", "if", "then", "else", "pattern", "patternProperties", "propertyNames", "prefixItems",
  "contains", "minContains", "maxContains", "uniqueItems", "minProperties", "maxProperties",
  "dependentRequired", "dependentSchemas", "unevaluatedItems", "unevaluatedProperties",
  "contentEncoding", "contentMediaType", "contentSchema", "$anchor", "$dynamicAnchor",
  "$dynamicRef", "$vocabulary", "xml",
]

test "a keyword that can't be read is refused, and never ignored" {
  name = each(unread_keywords)
  expect "{refusal_of(`{"type":"object","` + name + `":true}`)}"
    == "/{name}: isn't a keyword that can be read"
}

test "a malformed keyword is refused" {
  (keyword, pointer) = each(
    (`"minimum":"9007199254740993000"`, "/minimum"),
    (`"maximum":0.5`, "/maximum"),
    (`"exclusiveMinimum":true`, "/exclusiveMinimum"),
    (`"exclusiveMaximum":9223372036854775808`, "/exclusiveMaximum"),
    (`"multipleOf":-2`, "/multipleOf"),
    (`"minLength":-1`, "/minLength"),
    (`"maxLength":null`, "/maxLength"),
    (`"minItems":1.5`, "/minItems"),
    (`"maxItems":-1`, "/maxItems"),
    (`"items":[true]`, "/items"),
    (`"items":{"$id":"inner"}`, "/items/$id"),
    (`"properties":[]`, "/properties"),
    (`"properties":{"a":null}`, "/properties/a"),
    (`"properties":{"\ud800":true}`, "/properties/\u{fffd}"),
    (`"required":true`, "/required"),
    (`"required":["a",1]`, "/required/1"),
    (`"required":["a","b","a"]`, "/required/2"),
    (`"required":["\ud800"]`, "/required/0"),
    (`"additionalProperties":0`, "/additionalProperties"),
    (`"enum":"a"`, "/enum"),
    (`"enum":[1,[]]`, "/enum/1"),
    (`"enum":[0.5]`, "/enum/0"),
    (`"const":{}`, "/const"),
    (`"const":1e19`, "/const"),
    (`"const":"\ud800"`, "/const"),
    (`"anyOf":[]`, "/anyOf"),
    (`"anyOf":[true,1]`, "/anyOf/1"),
    (`"oneOf":[]`, "/oneOf"),
    (`"oneOf":true`, "/oneOf"),
    (`"oneOf":[true,1]`, "/oneOf/1"),
    (`"allOf":[]`, "/allOf"),
    (`"allOf":{}`, "/allOf"),
    (`"not":{"pattern":"x"}`, "/not"),
    (`"X-team":1`, "/X-team"),
  )
  expect refused_at(`{"type":"null",` + keyword + "}") == [pointer]
}

test "a malformed type is one problem, and the keywords beside it aren't blamed" {
  (types, pointer) = each(
    (`"number"`, "/type"),
    (`"int"`, "/type"),
    ("null", "/type"),
    ("[]", "/type"),
    (`["null","number"]`, "/type/1"),
    (`["null","null"]`, "/type/1"),
    (`[["null"]]`, "/type/0"),
  )
  expect refused_at(`{"minimum":1,"type":` + types + "}") == [pointer]
}

expect refused_at(each("null", "1", `"true"`, "[]")) == [""]

test "a keyword about one type needs a type, even at its default" {
  (keyword, held) = each(
    ("minimum", "0"),
    ("maximum", "0"),
    ("exclusiveMinimum", "0"),
    ("exclusiveMaximum", "0"),
    ("multipleOf", "1"),
    ("minLength", "0"),
    ("maxLength", "0"),
    ("items", "true"),
    ("minItems", "0"),
    ("maxItems", "0"),
    ("properties", `{}`),
    ("required", "[]"),
    ("additionalProperties", "true"),
  )
  untyped = `{"` + keyword + `":` + held + "}"
  expect refused_at(untyped) == ["/{keyword}"]
  expect refused_at(`{"type":"array","items":` + untyped + "}") == ["/items/{keyword}"]
}

test "a type only counts for the schemas that its own includes" {
  expect refused_at(`{"allOf":[{"type":"integer"},{"minimum":1}]}`) == ["/allOf/1/minimum"]
  expect refused_at(`{"anyOf":[{"type":"integer"}],"minimum":1}`) == ["/minimum"]
  expect refused_at(`{"const":5,"minimum":1}`) == ["/minimum"]
}

test "a keyword comes before the problems inside it, and its own faults share a line" {
  expect refused_at(`{"items":{"minimum":0.5}}`) == ["/items", "/items/minimum"]
  expect "{refusal_of(`{"minimum":0.5}`)}"
    == "/minimum: must be a whole number that fits in 64 bits; "
      + "needs a `type` beside it, or in a schema that includes it"
}

fn nested(levels: Size) -> Text {
  `{"type":"object","properties":{"a":`.repeat(levels - 1) + "true" + "}}".repeat(levels - 1)
}

test "200 levels of schemas are read, and more are refused" {
  _ = read_schema(nested(200))
  expect refused_at(nested(each(201, 4000))) == ["/properties/a".repeat(200)]
  expect refused_at(nested(6000)) == [""]
}
