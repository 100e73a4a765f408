// Turns a document into a schema that accepts the same values. It only tightens where several rules
// are about one value, so that elsewhere a clash can quote the document's own numbers.

import ./documents { Counts, Keywords, NumberKeywords, Subschema, Type }
import ./lengths { Lengths }
import ./meet { meet }
import ./schemas { Field, ListSchema, RecordSchema, Schema }
import ./wholes { Wholes }

pub fn schema_of(subschema: Subschema) -> Schema { schema_among(subschema, Type.all) }

// The result is only right for values of these types, which are all that the includer lets by.
fn schema_among(subschema: Subschema, types: [Type]) -> Schema {
  match subschema {
    :boolean(true) => :anything
    :boolean(false) => :nothing
    :object(keywords) => {
      var merged: Schema = :anything
      for rule in rules_of(keywords, keywords.types else types) { merged = meet(merged, rule) }
      merged
    }
  }
}

// Returns schemas that all apply. Those that can settle a choice come ahead of `anyOf`.
fn rules_of(keywords: Keywords, types: [Type]) -> List<Schema> {
  var rules = List<Schema>()
  if keywords.constant is some(literal) { rules.push(:one_of([literal])) }
  if keywords.enum is some(literals) { rules.push(:one_of(literals)) }
  if keywords.types is not none or has_typed_keywords(keywords) {
    rules.push(choice_of(types.map(each => schema_of_type(keywords, each))))
  }

  for part in keywords.all_of { rules.push(schema_among(part, types)) }
  if keywords.any_of is some(branches) {
    rules.push(choice_of(branches.map(branch => schema_among(branch, types))))
  }

  rules
}

fn has_typed_keywords(keywords: Keywords) -> Bool {
  keywords.numbers != NumberKeywords {}
    or keywords.characters != Counts {}
    or keywords.items is not :boolean(true)
    or keywords.item_counts != Counts {}
    or not keywords.properties.is_empty()
    or not keywords.required.is_empty()
    or keywords.additional_properties is not :boolean(true)
}

fn choice_of(take branches: List<Schema>) -> Schema {
  if branches.size == 1 { branches.remove(0) } else { :any_of(branches) }
}

fn schema_of_type(keywords: Keywords, kind: Type) -> Schema {
  match kind {
    :null => :one_of([:null])
    :boolean => :one_of([:boolean(false), :boolean(true)])
    :integer => :whole(wholes_of(keywords.numbers) else return :nothing)
    :string => :text(lengths_of(keywords.characters) else return :nothing)
    :array => {
      lengths = lengths_of(keywords.item_counts) else return :nothing
      :list(ListSchema { items: schema_of(keywords.items), lengths })
    }
    :object => :record(record_of(keywords))
  }
}

// Returns none if an exclusive bound has no 64-bit number inside it.
fn wholes_of(keywords: NumberKeywords) -> Wholes? {
  var range = Wholes { min: keywords.minimum, max: keywords.maximum, step: keywords.multiple_of }
  if keywords.exclusive_minimum is some(bound) {
    inside = try bound.checked_add(1)
    range.min = max(inside, keywords.minimum else inside)
  }

  if keywords.exclusive_maximum is some(bound) {
    inside = try bound.checked_sub(1)
    range.max = min(inside, keywords.maximum else inside)
  }

  range
}

// No text or list is longer than the largest Size. So a minimum beyond that leaves none, and a
// maximum beyond it rules none out.
fn lengths_of(counts: Counts) -> Lengths? {
  max = if counts.max is some(count) { Size.of(count) } else { none }
  Lengths { min: try Size.of(counts.min), max }
}

fn record_of(keywords: Keywords) -> RecordSchema {
  others = schema_of(keywords.additional_properties)
  var fields = Map<Text, Field>()
  for name, property in keywords.properties {
    fields[name] = field_of(schema_of(property), is_required: keywords.required.has(name))
  }

  // Requiring a name doesn't stop it from being an additional property.
  for name in keywords.required {
    if not keywords.properties.has(name) { fields[name] = :required(others) }
  }

  RecordSchema { fields, others }
}

// An impossible required field is kept, so that merging can name it.
fn field_of(take schema: Schema, is_required: Bool) -> Field {
  if is_required { return :required(schema) }
  if schema is :nothing { :forbidden } else { :optional(schema) }
}
