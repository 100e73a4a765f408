// Writes a schema as a JSON Schema document.

import json { Encoder }
import ./constraints { Alternative, PathPart, Spacing }
import ./documents {
  Counts, Keywords, NumberKeywords, Subschema, keywords_validate, member_validates,
  members_validate, validates,
}
import ./schemas { RecordSchema, Schema, allows, allows_at, record_allows, requires, schema_at }
import ./steps { divides }
import ./values { Literal, Value }
import ./wholes { Wholes }
import ./wording

// A step whose numbers aren't the multiples of anything, and its place in the schema.
pub data Unwritable { path: List<PathPart>, spacing: Spacing }

Unwritable is Shown {
  fn text(self) -> Text { wording.describe_unwritable(self) }
}

// True if each of the schema's steps gives the multiples of that step.
pub spec fn is_writable(schema: Schema) -> Bool {
  match schema {
    :anything | :nothing | :one_of(_) | :text(_) => true
    :whole(range) => divides(range.step, range.offset)
    :list(list) => is_writable(list.items)
    :record(record) => is_writable(record.others) and every _, field in record.fields {
      if field is :required(inner) | :optional(inner) { is_writable(inner) }
    }
    :any_of(branches) => every branch in branches { is_writable(branch) }
    :all_of(all) => is_writable(all.merged)
  }
}

pub fn write_schema(schema: Schema) -> Text fails Unwritable {
  claim succeeds == is_writable(schema)

  var out = Encoder.new()
  write_subschema(edit out, subschema_of(schema))
  json.pretty(out.finish())
}

fn subschema_of(schema: Schema) -> Subschema fails Unwritable {
  claim succeeds == is_writable(schema)
  claim if succeeds {
    every value: Value {
      validates(result, value, :exactly_one) == allows(schema, value)
    }
  }

  keywords = match schema {
    :anything => return :boolean(true)
    :nothing | :one_of([]) | :any_of([]) => return :boolean(false)
    :one_of(literals) => keywords_of_literals(literals)
    :whole(range) => Keywords { types: [:integer], numbers: number_keywords_of(range) }
    :text(range) => Keywords {
      types: [:string],
      characters: Counts { min: range.min, max: range.max },
    }
    :list(list) => Keywords {
      types: [:array],
      items: subschema_inside(list.items, () => :items),
      item_counts: Counts { min: list.lengths.min, max: list.lengths.max },
    }
    :record(record) => keywords_of_record(record)
    :any_of(branches) => Keywords { any_of: subschemas_of(branches) }
    :all_of(all) => return subschema_of(all.merged)
  }

  :object(Frozen.of(keywords))
}

// `level` leads to this schema from the one around it.
fn subschema_inside(schema: Schema, level: fn() -> PathPart) -> Subschema fails Unwritable {
  claim succeeds == is_writable(schema)
  claim if succeeds {
    every value: Value {
      validates(result, value, :exactly_one) == allows(schema, value)
    }
  }

  subschema_of(schema) catch inner {
    fail Unwritable { path: [level()] + inner.path, spacing: inner.spacing }
  }
}

fn subschemas_of(branches: [Schema]) -> List<Subschema> fails Unwritable {
  claim succeeds == every branch in branches { is_writable(branch) }
  claim if succeeds {
    result.size == branches.size and every at, branch in branches {
      every value: Value {
        validates(result[at], value, :exactly_one) == allows(branch, value)
      }
    }
  }

  var found = List<Subschema>()
  for index, branch in branches {
    found.push(subschema_inside(branch, () => :alternative(Alternative {
      index,
      count: branches.size,
    })))
  }

  found
}

fn keywords_of_literals(literals: [Literal]) -> Keywords {
  distinct = Set.of(literals).keys()
  match distinct {
    [:null] => Keywords { types: [:null] }
    [:boolean(false), :boolean(true)] => Keywords { types: [:boolean] }
    [only] => Keywords { constant: only }
    else => Keywords { enum: distinct }
  }
}

fn number_keywords_of(range: Wholes) -> NumberKeywords fails Unwritable {
  if range.offset % range.step != 0 {
    fail Unwritable { path: [], spacing: Spacing { step: range.step, offset: range.offset } }
  }

  NumberKeywords { minimum: range.min, maximum: range.max, multiple_of: range.step }
}

fn keywords_of_record(record: RecordSchema) -> Keywords fails Unwritable {
  claim succeeds == is_writable(:record(record))
  claim if succeeds {
    every value: Value {
      keywords_validate(result, value, :exactly_one)
        == (value is :record(members) and record_allows(record, members))
    }
  }

  var properties = Map<Text, Subschema>(), required = Set<Text>()
  for name, field in record.fields {
    invariant every given: Text {
      properties.has(given) == (record.fields.has(given) and not _rest.has(given))
    }

    invariant every given: Text {
      required.has(given) == (properties.has(given) and requires(record, given))
    }

    invariant every done, property in properties {
      every value: Value {
        validates(property, value, :exactly_one) == allows(schema_at(record, done), value)
      }
    }

    properties[name] = match field {
      :required(schema) | :optional(schema) => subschema_inside(schema, () => :field(name))
      :forbidden => :boolean(false)
    }

    if field is :required(_) { _ = required.add(name) }
  }

  others = subschema_inside(record.others, () => :other_fields(Frozen.of(record.fields.keys())))
  keywords = Keywords { types: [:object], properties, required, additional_properties: others }
  prove every name: Text {
    every member: Value? {
      member_validates(keywords, name, member, :exactly_one) == allows_at(record, name, member)
    }
  }

  prove every members: Map<Text, Value> {
    members_validate(keywords, members, :exactly_one) == record_allows(record, members)
  } by {
    schemas.field_by_field(record, members)
    documents.member_by_member(keywords, members, :exactly_one)
  }

  keywords
}

// Writes the keywords that `subschema_of` uses, apart from those at their defaults.
fn write_subschema(edit out: Encoder, subschema: Subschema) {
  keywords = match subschema {
    :boolean(flag) => return out.add_bool(flag)
    :object(keywords) => keywords
  }

  out.open_object()
  if keywords.types is some([only]) {
    out.add_name("type")
    out.add_text(only.name)
  }

  if keywords.constant is some(literal) {
    out.add_name("const")
    write_literal(edit out, literal)
  }

  if keywords.enum is some(literals) {
    out.add_name("enum")
    out.open_list()
    for literal in literals { write_literal(edit out, literal) }
    out.close_list()
  }

  write_number(edit out, "minimum", keywords.numbers.minimum)
  write_number(edit out, "maximum", keywords.numbers.maximum)
  write_number(edit out, "multipleOf", keywords.numbers.multiple_of, default: 1)
  write_number(edit out, "minLength", keywords.characters.min, default: 0)
  write_number(edit out, "maxLength", keywords.characters.max)
  write_inner(edit out, "items", keywords.items)
  write_number(edit out, "minItems", keywords.item_counts.min, default: 0)
  write_number(edit out, "maxItems", keywords.item_counts.max)
  write_fields(edit out, keywords)
  write_inner(edit out, "additionalProperties", keywords.additional_properties)
  if keywords.any_of is some(branches) {
    out.add_name("anyOf")
    out.open_list()
    for branch in branches { write_subschema(edit out, branch) }
    out.close_list()
  }

  out.close_object()
}

fn write_fields(edit out: Encoder, keywords: Keywords) {
  if not keywords.properties.is_empty() {
    out.add_name("properties")
    out.open_object()
    for name, property in keywords.properties {
      out.add_name(name)
      write_subschema(edit out, property)
    }

    out.close_object()
  }

  if not keywords.required.is_empty() {
    out.add_name("required")
    out.open_list()
    for name in keywords.required { out.add_text(name) }
    out.close_list()
  }
}

fn write_inner(edit out: Encoder, keyword: Str, subschema: Subschema) {
  if subschema is :boolean(true) { return }
  out.add_name(keyword)
  write_subschema(edit out, subschema)
}

fn write_number(edit out: Encoder, keyword: Str, given: Int?, default: Int? = none) {
  if given is some(number) and given != default {
    out.add_name(keyword)
    out.add_int(number)
  }
}

fn write_literal(edit out: Encoder, literal: Literal) {
  match literal {
    :null => out.add_null()
    :boolean(flag) => out.add_bool(flag)
    :whole(number) => out.add_int(number)
    :text(text) => out.add_text(text)
  }
}
