// Checks reading and writing against a plain validator, which follows JSON Schema 2020-12 one
// keyword at a time and shares no code with the package.

import intersect { Schema, Value, example, intersection, read_schema, write_schema }
import json { Node }
import random { Rng }
import ./support/clash_model { check_clashes, is_written }
import ./support/documents { refusal_of }
import ./support/random_documents { some_document, some_subschema, some_typed_keywords }
import ./support/random_schemas { schemas_for, some_value }

fn is_valid(top: Node, schema: Node, value: Value) -> Bool {
  if schema.as_bool() is some(flag) { return flag }
  schema.entries().list().all(keyword => holds(top, schema, keyword.name, keyword.value, value))
}

fn holds(top: Node, schema: Node, keyword: Str, given: Node, value: Value) -> Bool {
  match (keyword, value) {
    ("type", _) => given.as_text() == type_of(value)
      or (given.as_list() is some(names) and names.any(name => name.as_text() == type_of(value)))
    ("enum", _) => given.items().any(item => is_same(item, value))
    ("const", _) => is_same(given, value)
    ("anyOf", _) => given.items().any(branch => is_valid(top, branch, value))
    ("oneOf", _) => given.items().list().count(branch => is_valid(top, branch, value)) == 1
    ("allOf", _) => given.items().all(part => is_valid(top, part, value))
    ("$ref", _) => is_valid(top, top.at("$defs").at(given.text().trim_prefix("#/$defs/")), value)
    ("minimum", :whole(number)) => number >= given.int()
    ("maximum", :whole(number)) => number <= given.int()
    ("exclusiveMinimum", :whole(number)) => number > given.int()
    ("exclusiveMaximum", :whole(number)) => number < given.int()
    ("multipleOf", :whole(number)) => number % given.int() == 0
    ("minLength", :text(text)) => text.char_count() >= given.int()
    ("maxLength", :text(text)) => text.char_count() <= given.int()
    ("items", :list(items)) => items.all(item => is_valid(top, given, item))
    ("minItems", :list(items)) => items.size >= given.int()
    ("maxItems", :list(items)) => items.size <= given.int()
    ("properties", :record(members)) => members.all((name, member) => {
      given.get(name) is not some(_) or is_valid(top, given.at(name), member)
    })
    ("required", :record(members)) => given.items().all(name => members.has(name.text()))
    ("additionalProperties", :record(members)) => members.all((name, member) => {
      schema.at("properties").get(name) is not none or is_valid(top, given, member)
    })
    else => true
  }
}

fn type_of(value: Value) -> Str {
  match value {
    :null => "null"
    :boolean(_) => "boolean"
    :whole(_) => "integer"
    :text(_) => "string"
    :list(_) => "array"
    :record(_) => "object"
  }
}

fn is_same(given: Node, value: Value) -> Bool {
  match value {
    :null => given.value() is :null
    :boolean(flag) => given.as_bool() == flag
    :whole(number) => given.as_int() == number
    :text(text) => given.as_text() == text[..]
    :list(_) | :record(_) => false
  }
}

// Returns how many of the values the document accepts.
fn check_agrees(document: Str, schema: Schema, values: [Value]) -> Size {
  parsed = json.parse(document)
  values.count(value => {
    expected = is_valid(parsed.root(), parsed.root(), value)
    expect schema.accepts(value) == expected
    expected
  })
}

fn some_values(edit rng: Rng) -> List<Value> { List.filled_by(40, _ => some_value(edit rng)) }

test "a document that's read accepts just what the standard says" {
  var rng = random.new(each(0..3000))
  document = some_document(edit rng)
  schema = read_schema(document)
  _ = check_agrees(document, schema, some_values(edit rng) + [example(schema) else :null])
}

test "the random documents often accept some values and not others" {
  var rng = random.new(0)
  counts = List.filled_by(300, _ => {
    document = some_document(edit rng)
    check_agrees(document, read_schema(document), some_values(edit rng))
  })

  expect counts.count(count => 0 < count < 40) > 100
}

test "documents merge into one that accepts what they all do, or else clash truly" {
  var rng = random.new(each(0..1000))
  documents = List.filled_by(1 + rng.below(3), _ => some_document(edit rng))
  check_merge(documents, edit rng)
}

fn check_merge(documents: [Text], edit rng: Rng) {
  schemas = documents.map(document => read_schema(document))
  check_clashes(schemas)

  merged = intersection(schemas)
  values = some_values(edit rng) + [example(merged) else :null]
  for at, document in documents {
    _ = check_agrees(document, schemas[at], values)
    _ = check_agrees(write_schema(schemas[at]), schemas[at], values)
  }

  _ = check_agrees(write_schema(merged), merged, values)
  _ = check_agrees(write_schema(merged), read_schema(write_schema(merged)), values)
}

test "a schema built in code is written truly and reads back, unless a step has an offset" {
  seed = each(0..2000)
  var rng = random.new(seed)
  for schema in schemas_for(seed) {
    document = write_schema(schema) catch unwritable {
      expect unwritable.spacing.offset % unwritable.spacing.step != 0
      expect is_written(schema, unwritable.path, :step(unwritable.spacing))
      continue
    }

    values = some_values(edit rng)
    _ = check_agrees(document, schema, values)
    _ = check_agrees(document, read_schema(document), values)

    // Random values seldom reach the far schemas' numbers and depths.
    expect intersect.simplify(read_schema(document)) == intersect.simplify(schema)
  }
}

// Renames one keyword to `oneOf`, at any depth, until that gives a document that's read.
fn some_readable_one_of(edit rng: Rng) -> Text {
  loop {
    keyword = if rng.below(2) == 0 { "anyOf" } else { "allOf" }
    document = some_document(edit rng).replace(keyword, "oneOf")
    _ = read_schema(document) catch refusal {
      expect refusal.problems.all(problem => problem.pointer.ends_with("/oneOf"))
      continue
    }

    if document.contains("oneOf") { return document }
  }
}

test "documents with oneOf accept just what the standard says, and merge, clash and are written" {
  var rng = random.new(each(0..1000))
  documents = List.filled_by(1 + rng.below(3), _ => some_readable_one_of(edit rng))
  check_merge(documents, edit rng)
}

// Puts a `oneOf` of these parts at the # in `frame`, and returns whether that's read.
fn check_one_of(frame: Str, parts: [Text]) -> Bool {
  document = frame.replace("#", "\"oneOf\":[{parts.join(",")}]")
  as_any_of = document.replace("oneOf", "anyOf")
  for later, part in parts {
    for earlier, other in parts[..later] {
      both = frame.replace("#", "\"allOf\":[{other},{part}]")
      shared = example(read_schema(both)) else continue
      expect check_agrees(as_any_of, :anything, [shared]) == 1
      expect check_agrees(document, :nothing, [shared]) == 0
      expect "{refusal_of(document)}".ends_with("both oneOf/{earlier} and oneOf/{later}")
      return false
    }
  }

  expect read_schema(document) == read_schema(as_any_of)
  true
}

fn check_some_one_of(edit rng: Rng) -> Bool {
  types = json.encode(rng.choice(["integer", "string", "array", "object"]) else panic("not empty"))
  sibling = some_subschema(edit rng, 1, true, 0)
  beside = some_typed_keywords(edit rng, 1, 0) + ["#"]
  frame = "\{\"type\":{types},\"allOf\":[\{{beside.join(",")}},{sibling}]}"
  check_one_of(frame, List.filled_by(2 + rng.below(3), _ => some_subschema(edit rng, 1, true, 0)))
}

test "a oneOf is refused if some value would tell it from anyOf, and else gives the same schema" {
  var rng = random.new(each(0..3000))
  _ = check_some_one_of(edit rng)
}

test "the random oneOfs are often read, and often refused" {
  var rng = random.new(0)
  outcomes = List.filled_by(500, _ => check_some_one_of(edit rng))
  expect 50 < outcomes.count(is_read => is_read) < 450
}
