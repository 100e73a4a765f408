// Turns a document into a schema that accepts the same values. It only tightens where several rules
// are about one value, so that elsewhere a clash can quote the document's own numbers.

import ./combine
import ./documents { Counts, Keywords, NumberKeywords, Subschema, Type }
import ./lengths { Lengths }
import ./refusals { Refusal }
import ./room { Room }
import ./schemas { Field, ListSchema, RecordSchema, Schema }
import ./wholes { Wholes }

// Fails only if it runs out of room.
pub fn schema_of(subschema: Subschema, edit room: Room) -> Schema fails Refusal {
  schema_among(subschema, Type.all, edit room)
}

// The result is only right for values of these types, which are all that the includer lets by.
fn schema_among(subschema: Subschema, types: [Type], edit room: Room) -> Schema fails Refusal {
  keywords = match subschema {
    :boolean(flag) => return if flag { :anything } else { :nothing }
    :object(keywords) => keywords
  }

  before = room
  var rules = rules_of(keywords, keywords.types else types, edit room)
  if rules.size == 1 { return rules.remove(0) }

  merged = combine.all_of(rules, edit room)
  room.keep_only(merged, before)
  merged
}

// Returns schemas that all apply. Those that can settle a choice come ahead of `anyOf`.
fn rules_of(keywords: Keywords, types: [Type], edit room: Room) -> List<Schema> fails Refusal {
  var rules = List<Schema>()
  if keywords.constant is some(literal) { rules.push(paid_for(:one_of([literal]), edit room)) }
  if keywords.enum is some(literals) { rules.push(paid_for(:one_of(literals), edit room)) }
  if keywords.types is not none or has_typed_keywords(keywords) {
    branches = types.map(each => paid_for(schema_of_type(keywords, each, edit room), edit room))
    rules.push(choice_of(branches, edit room))
  }

  for part in keywords.all_of { rules.push(schema_among(part, types, edit room)) }
  if keywords.any_of is some(parts) {
    branches = parts.map(part => schema_among(part, types, edit room))
    rules.push(choice_of(branches, edit room))
  }

  rules
}

// The schemas inside this one have been paid for already.
fn paid_for(take schema: Schema, edit room: Room) -> Schema fails Refusal {
  room.spend_on_top(schema)
  schema
}

fn has_typed_keywords(keywords: Keywords) -> Bool {
  keywords.numbers != NumberKeywords {}
    or keywords.characters != Counts {}
    or keywords.items is not :boolean(true)
    or keywords.item_counts != Counts {}
    or not keywords.properties.is_empty()
    or not keywords.required.is_empty()
    or keywords.additional_properties is not :boolean(true)
}

fn choice_of(take branches: List<Schema>, edit room: Room) -> Schema fails Refusal {
  if branches.size == 1 { branches.remove(0) } else { paid_for(:any_of(branches), edit room) }
}

fn schema_of_type(keywords: Keywords, kind: Type, edit room: Room) -> Schema fails Refusal {
  match kind {
    :null => :one_of([:null])
    :boolean => :one_of([:boolean(false), :boolean(true)])
    :integer => :whole(wholes_of(keywords.numbers) else return :nothing)
    :string => :text(lengths_of(keywords.characters) else return :nothing)
    :array => {
      lengths = lengths_of(keywords.item_counts) else return :nothing
      :list(ListSchema { items: schema_of(keywords.items, edit room), lengths })
    }
    :object => :record(record_of(keywords, edit room))
  }
}

// Returns none if an exclusive bound has no 64-bit number inside it.
fn wholes_of(keywords: NumberKeywords) -> Wholes? {
  var range = Wholes { min: keywords.minimum, max: keywords.maximum, step: keywords.multiple_of }
  if keywords.exclusive_minimum is some(bound) {
    inside = try bound.checked_add(1)
    range.min = max(inside, keywords.minimum else inside)
  }

  if keywords.exclusive_maximum is some(bound) {
    inside = try bound.checked_sub(1)
    range.max = min(inside, keywords.maximum else inside)
  }

  range
}

// No text or list is longer than the largest Size. So a minimum beyond that leaves none, and a
// maximum beyond it rules none out.
fn lengths_of(counts: Counts) -> Lengths? {
  max = if counts.max is some(count) { Size.of(count) } else { none }
  Lengths { min: try Size.of(counts.min), max }
}

fn record_of(keywords: Keywords, edit room: Room) -> RecordSchema fails Refusal {
  others = schema_of(keywords.additional_properties, edit room)
  var fields = Map<Text, Field>()
  for name, property in keywords.properties {
    fields[name] =
      field_of(schema_of(property, edit room), is_required: keywords.required.has(name))
  }

  // Requiring a name doesn't stop it from being an additional property.
  for name in keywords.required {
    if keywords.properties.has(name) { continue }
    room.spend_on(others)
    fields[name] = :required(others)
  }

  RecordSchema { fields, others }
}

// An impossible required field is kept, so that merging can name it.
fn field_of(take schema: Schema, is_required: Bool) -> Field {
  if is_required { return :required(schema) }
  if schema is :nothing { :forbidden } else { :optional(schema) }
}
