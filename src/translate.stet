// Turns a document into a schema that accepts the same values. It only tightens where several rules
// are about one value, so that elsewhere a clash can quote the document's own numbers.
//
// It takes `oneOf` as `anyOf`. exclusive.stet finds where that would be wrong.

import ./all_of { keeping_rules, kept_field, marked }
import ./combine { combined }
import ./documents {
  Counts, Keywords, NumberKeywords, Subschema, Type, keywords_validate, member_validates,
  members_validate, type_of, typed_keywords_validate, validates,
}
import ./lengths { Lengths }
import ./refusals { Refusal }
import ./room { Room }
import ./schemas {
  Field, ListSchema, RecordSchema, Schema, all_allow, allows, allows_at, field_allows,
  record_allows,
}
import ./values { Value }
import ./wholes { Wholes }

// Whether rules are kept where a clash may have to quote them, or only what they come to.
pub type Detail = kept | merged

// Fails only if it runs out of room.
pub fn schema_of(subschema: Subschema, detail: Detail, edit room: Room) -> Schema fails Refusal {
  claim if succeeds {
    every value: Value {
      allows(result, value) == validates(subschema, value, :at_least_one)
    }
  }

  schema_among(subschema, Type.all, detail, edit room)
}

// The schema for a field or an item.
fn inner_schema_of(subschema: Subschema, detail: Detail, edit room: Room) -> Schema fails Refusal {
  claim if succeeds {
    every value: Value {
      allows(result, value) == validates(subschema, value, :at_least_one)
    }
  }

  schema = schema_of(subschema, detail, edit room)
  if detail is :kept { marked(schema) } else { schema }
}

// The result is only right for values of these types, which are all that the includer lets by.
fn schema_among(subschema: Subschema, types: [Type], detail: Detail, edit room: Room) -> Schema
    fails Refusal {
  claim if succeeds {
    every value: Value {
      if types.has(type_of(value)) {
        allows(result, value) == validates(subschema, value, :at_least_one)
      }
    }
  }

  keywords = match subschema {
    :boolean(flag) => return if flag { :anything } else { :nothing }
    :object(keywords) => keywords
  }

  before = room
  var rules = rules_of(keywords, types, detail, edit room)
  if rules.size == 1 { return rules.remove(0) }

  merged = match detail {
    :kept => keeping_rules(rules, edit room)
    :merged => combined(rules, edit room)
  }

  room.keep_only(merged, before)
  merged
}

// Returns schemas that all apply. Those that can settle a choice come ahead of the choices.
pub fn rules_of(
  keywords: Keywords,
  outer_types: [Type],
  detail: Detail,
  edit room: Room,
) -> List<Schema> fails Refusal {
  claim if succeeds {
    every value: Value {
      if outer_types.has(type_of(value)) {
        all_allow(result, value) == keywords_validate(keywords, value, :at_least_one)
      }
    }
  }

  types = keywords.types else outer_types
  var rules = List<Schema>()
  if keywords.constant is some(literal) { rules.push(paid_for(:one_of([literal]), edit room)) }
  if keywords.enum is some(literals) { rules.push(paid_for(:one_of(literals), edit room)) }
  if keywords.types is not none or has_typed_keywords(keywords) {
    rules.push(typed_schema(keywords, types, detail, edit room))
  }

  rules.append(schemas_among(keywords.all_of, types, detail, edit room))
  if keywords.any_of is some(parts) {
    rules.push(choice_of(schemas_among(parts, types, detail, edit room), edit room))
  }

  if keywords.one_of is some(choice) {
    rules.push(choice_of(schemas_among(choice.alternatives, types, detail, edit room), edit room))
  }

  rules
}

pub fn schemas_among(
  parts: [Subschema],
  types: [Type],
  detail: Detail,
  edit room: Room,
) -> List<Schema> fails Refusal {
  claim if succeeds {
    result.size == parts.size and every at, part in parts {
      every value: Value {
        if types.has(type_of(value)) {
          allows(result[at], value) == validates(part, value, :at_least_one)
        }
      }
    }
  }

  parts.map(part => schema_among(part, types, detail, edit room))
}

// Returns a choice among the types, each with the keywords that are about it.
fn typed_schema(keywords: Keywords, types: [Type], detail: Detail, edit room: Room) -> Schema
    fails Refusal {
  claim if succeeds {
    every value: Value {
      allows(result, value)
        == (types.has(type_of(value)) and typed_keywords_validate(keywords, value, :at_least_one))
    }
  }

  branches =
    types.map(each => paid_for(schema_of_type(keywords, each, detail, edit room), edit room))
  choice_of(branches, edit room)
}

// The schemas inside this one have been paid for already.
fn paid_for(take schema: Schema, edit room: Room) -> Schema fails Refusal {
  room.spend_on_top(schema)
  schema
}

fn has_typed_keywords(keywords: Keywords) -> Bool {
  keywords.numbers != NumberKeywords {}
    or keywords.characters != Counts {}
    or keywords.items is not :boolean(true)
    or keywords.item_counts != Counts {}
    or not keywords.properties.is_empty()
    or not keywords.required.is_empty()
    or keywords.additional_properties is not :boolean(true)
}

fn choice_of(take branches: List<Schema>, edit room: Room) -> Schema fails Refusal {
  claim if succeeds {
    every value: Value {
      allows(result, value) == any branch in old branches { allows(branch, value) }
    }
  }

  if branches.size == 1 { branches.remove(0) } else { paid_for(:any_of(branches), edit room) }
}

fn schema_of_type(keywords: Keywords, kind: Type, detail: Detail, edit room: Room) -> Schema
    fails Refusal {
  claim if succeeds {
    every value: Value {
      allows(result, value)
        == (type_of(value) == kind and typed_keywords_validate(keywords, value, :at_least_one))
    }
  }

  match kind {
    :null => :one_of([:null])
    :boolean => :one_of([:boolean(false), :boolean(true)])
    :integer => :whole(wholes_of(keywords.numbers) else return :nothing)
    :string => :text(lengths_of(keywords.characters) else return :nothing)
    :array => {
      lengths = lengths_of(keywords.item_counts) else return :nothing
      :list(ListSchema { items: inner_schema_of(keywords.items, detail, edit room), lengths })
    }
    :object => :record(record_of(keywords, detail, edit room))
  }
}

// Returns none if an exclusive bound has no 64-bit number inside it.
fn wholes_of(keywords: NumberKeywords) -> Wholes? {
  var range = Wholes { min: keywords.minimum, max: keywords.maximum, step: keywords.multiple_of }
  if keywords.exclusive_minimum is some(bound) {
    inside = try bound.checked_add(1)
    range.min = max(inside, keywords.minimum else inside)
  }

  if keywords.exclusive_maximum is some(bound) {
    inside = try bound.checked_sub(1)
    range.max = min(inside, keywords.maximum else inside)
  }

  range
}

// No text or list is longer than the largest Size. So a minimum beyond that leaves none, and a
// maximum beyond it rules none out.
fn lengths_of(counts: Counts) -> Lengths? {
  max = if counts.max is some(count) { Size.of(count) } else { none }
  Lengths { min: try Size.of(counts.min), max }
}

fn record_of(keywords: Keywords, detail: Detail, edit room: Room) -> RecordSchema fails Refusal {
  claim if succeeds {
    every members: Map<Text, Value> {
      record_allows(result, members) == members_validate(keywords, members, :at_least_one)
    }
  }

  others = inner_schema_of(keywords.additional_properties, detail, edit room)
  var fields = Map<Text, Field>()
  for name, property in keywords.properties {
    invariant every done, field in fields {
      keywords.properties.has(done) and is_field_for(keywords, done, field)
    }

    invariant every given, _ in keywords.properties { _rest.has(given) or fields.has(given) }

    fields[name] = kept_field(
      inner_schema_of(property, detail, edit room),
      is_required: keywords.required.has(name),
    )
  }

  // Requiring a name doesn't stop it from being an additional property.
  for name in keywords.required {
    invariant every done, field in fields { is_field_for(keywords, done, field) }
    invariant every given, _ in keywords.properties { fields.has(given) }
    invariant every given in keywords.required { _rest.has(given) or fields.has(given) }

    if keywords.properties.has(name) { continue }
    room.spend_on(others)
    fields[name] = :required(others)
  }

  record = RecordSchema { fields, others }
  prove every name: Text {
    every member: Value? {
      allows_at(record, name, member) == member_validates(keywords, name, member, :at_least_one)
    }
  }

  prove every members: Map<Text, Value> {
    record_allows(record, members) == members_validate(keywords, members, :at_least_one)
  } by {
    schemas.field_by_field(record, members)
    documents.member_by_member(keywords, members, :at_least_one)
  }

  record
}

// True if the field asks just what the keywords do of a member with this name.
spec fn is_field_for(keywords: Keywords, name: Text, field: Field) -> Bool {
  every member: Value? {
    field_allows(field, member) == member_validates(keywords, name, member, :at_least_one)
  }
}
