// Random documents about nested records, whose fields are often required and often clash.

import json
import random { Rng }

const names: List<Text> = ["a", "b", "c"]

// Nothing in it is `false`, and it offers no choice.
pub fn some_record(edit rng: Rng, depth: Int = 2) -> Text {
  var properties = List<Text>()
  for name in names {
    if rng.below(2) == 0 {
      properties.push("\"{name}\":{some_field(edit rng, name, depth)}")
    }
  }

  required = json.encode(names.filter(_ => rng.below(3) == 0))
  var keywords =
    "\"type\":\"object\",\"required\":{required}," + "\"properties\":\{{properties.join(",")}}"
  if rng.below(8) == 0 {
    keywords.add(",\"additionalProperties\":{some_number(edit rng)}")
  }

  if depth > 0 and rng.below(3) == 0 {
    keywords.add(",\"allOf\":[{some_record(edit rng, depth - 1)}]")
  }

  "\{{keywords}}"
}

// A field's name says what kind of value it has.
fn some_field(edit rng: Rng, name: Str, depth: Int) -> Text {
  if name == "a" and depth > 0 { return some_record(edit rng, depth - 1) }
  if name != "b" or rng.below(2) == 0 { return some_number(edit rng) }
  "\{\"type\":\"array\",\"minItems\":{rng.below(2)},\"items\":{some_number(edit rng)}}"
}

fn some_number(edit rng: Rng) -> Text {
  keyword = rng.choice(["minimum", "maximum", "const"]) else panic("not empty")
  "\{\"type\":\"integer\",\"{keyword}\":{rng.below(4)}}"
}

// Returns the document with a union beside the rules of some of its records, lists and numbers. The
// unions may clash with anything.
pub fn with_unions(edit rng: Rng, document: Str) -> Text {
  pieces = document.split_text(`"type":`).list()
  var text = copy pieces[0]
  for piece in pieces[1..] {
    if rng.below(3) == 0 { text.add(some_union(edit rng, piece)) }
    text.add(`"type":` + piece)
  }

  text
}

// `rest` begins with the type that the union stands beside.
fn some_union(edit rng: Rng, rest: Str) -> Text {
  alternatives = List.filled_by(2 + rng.below(2), _ => {
    if rest.starts_with(`"object"`) { return some_record(edit rng, 0) }
    if rest.starts_with(`"integer"`) { return some_number(edit rng) }
    "\{\"maxItems\":{rng.below(3)}}"
  })

  "\"anyOf\":[{alternatives.join(",")}],"
}
