// Random JSON Schema documents. `some_document` uses every keyword but `oneOf`, and `some_record`
// is about nested records, whose fields are often required and often clash.

import json
import random { Rng }

const names: List<Text> = ["a", "b", "c"]

// The definitions are named 0 and 1, and each may refer to those before it.
pub fn some_document(edit rng: Rng) -> Text {
  definitions = List.filled_by(2, at => "\"{at}\":{some_subschema(edit rng, 1, false, at)}")
  keywords = some_keywords(edit rng, 2, false, 2) + ["\"$defs\":\{{definitions.join(",")}}"]
  "\{{keywords.join(",")}}"
}

pub fn some_subschema(edit rng: Rng, depth: Int, is_typed: Bool, definitions: Int) -> Text {
  if depth < 0 or rng.below(8) == 0 { return "{rng.below(4) > 0}" }
  "\{{some_keywords(edit rng, depth, is_typed, definitions).join(",")}}"
}

fn some_keywords(edit rng: Rng, depth: Int, was_typed: Bool, definitions: Int) -> List<Text> {
  var found = List<Text>()
  if rng.below(4) < if was_typed { 1 } else { 3 } {
    types = some_of(edit rng, ["null", "boolean", "integer", "string", "array", "object"])
    found.push(if types.size < 2 { `"type":"object"` } else { "\"type\":{json.encode(types)}" })
  }

  is_typed = was_typed or not found.is_empty()
  if is_typed {
    found.append(some_typed_keywords(edit rng, depth, definitions))
  }

  if rng.below(12) == 0 {
    found.push("\"const\":{some_literals(edit rng).first() else "0"}")
  }

  if rng.below(8) == 0 { found.push("\"enum\":[{some_literals(edit rng).join(",")}]") }
  if definitions > 0 and rng.below(5) == 0 {
    found.push("\"$ref\":\"#/$defs/{rng.below(definitions)}\"")
  }

  for keyword in ["anyOf", "allOf"] {
    if rng.below(3) > 0 { continue }
    parts = List.filled_by(1 + rng.below(3), _ => {
      some_subschema(edit rng, depth - 1, is_typed, definitions)
    })

    found.push("\"{keyword}\":[{parts.join(",")}]")
  }

  rng.shuffle(edit found)
  found
}

pub fn some_typed_keywords(edit rng: Rng, depth: Int, definitions: Int) -> List<Text> {
  var found = List<Text>()
  for keyword in some_of(edit rng, ["minimum", "exclusiveMinimum", "maximum", "exclusiveMaximum"]) {
    found.push("\"{keyword}\":{rng.below(9) - if keyword.ends_with("inimum") { 6 } else { 0 }}")
  }

  for keyword in some_of(edit rng, ["minLength", "maxLength", "minItems", "maxItems"]) {
    found.push("\"{keyword}\":{rng.below(3)}")
  }

  for keyword in some_of(edit rng, ["items", "additionalProperties"]) {
    found.push("\"{keyword}\":{some_subschema(edit rng, depth - 1, false, definitions)}")
  }

  properties = some_of(edit rng, ["a", "b", "c"]).map(name => {
    "\"{name}\":{some_subschema(edit rng, depth - 1, false, definitions)}"
  })

  if rng.below(3) > 0 { found.push("\"properties\":\{{properties.join(",")}}") }
  if rng.below(3) == 0 { found.push("\"multipleOf\":{1 + rng.below(4)}") }
  if rng.below(2) == 0 {
    found.push("\"required\":{json.encode(some_of(edit rng, ["a", "b", "c"]))}")
  }

  found
}

fn some_literals(edit rng: Rng) -> List<Text> {
  some_of(edit rng, ["-2", "0", "1", "4", `""`, `"é"`, `"éé"`, "null", "true", "false"])
}

fn some_of(edit rng: Rng, choices: [Str]) -> List<Text> {
  choices.filter_map(choice => if rng.below(3) == 0 { copy choice } else { none })
}

// Nothing in it is `false`, and it offers no choice.
pub fn some_record(edit rng: Rng, depth: Int = 2) -> Text {
  var properties = List<Text>()
  for name in names {
    if rng.below(2) == 0 {
      properties.push("\"{name}\":{some_field(edit rng, name, depth)}")
    }
  }

  required = json.encode(names.filter(_ => rng.below(3) == 0))
  var keywords =
    "\"type\":\"object\",\"required\":{required}," + "\"properties\":\{{properties.join(",")}}"
  if rng.below(8) == 0 {
    keywords.add(",\"additionalProperties\":{some_number(edit rng)}")
  }

  if depth > 0 and rng.below(3) == 0 {
    keywords.add(",\"allOf\":[{some_record(edit rng, depth - 1)}]")
  }

  "\{{keywords}}"
}

// A field's name says what kind of value it has.
fn some_field(edit rng: Rng, name: Str, depth: Int) -> Text {
  if name == "a" and depth > 0 { return some_record(edit rng, depth - 1) }
  if name != "b" or rng.below(2) == 0 { return some_number(edit rng) }
  "\{\"type\":\"array\",\"minItems\":{rng.below(2)},\"items\":{some_number(edit rng)}}"
}

fn some_number(edit rng: Rng) -> Text {
  keyword = rng.choice(["minimum", "maximum", "const"]) else panic("not empty")
  "\{\"type\":\"integer\",\"{keyword}\":{rng.below(4)}}"
}

// Returns the document with a union beside the rules of some of its records, lists and numbers. The
// unions may clash with anything.
pub fn with_unions(edit rng: Rng, document: Str) -> Text {
  pieces = document.split_text(`"type":`).list()
  var text = copy pieces[0]
  for piece in pieces[1..] {
    if rng.below(3) == 0 { text.add(some_union(edit rng, piece)) }
    text.add(`"type":` + piece)
  }

  text
}

// `rest` begins with the type that the union stands beside.
fn some_union(edit rng: Rng, rest: Str) -> Text {
  alternatives = List.filled_by(2 + rng.below(2), _ => {
    if rest.starts_with(`"object"`) { return some_record(edit rng, 0) }
    if rest.starts_with(`"integer"`) { return some_number(edit rng) }
    "\{\"maxItems\":{rng.below(3)}}"
  })

  "\"anyOf\":[{alternatives.join(",")}],"
}
