// Turns a document into a schema that accepts the same values. It tightens nothing, so that a clash
// can quote the document's own numbers.

import ./documents { Counts, Keywords, NumberKeywords, Subschema, Type }
import ./lengths { Lengths }
import ./schemas { Field, ListSchema, RecordSchema, Schema }
import ./wholes { Wholes }

pub fn schema_of(subschema: Subschema) -> Schema {
  match subschema {
    :boolean(true) => :anything
    :boolean(false) => :nothing
    :object(keywords) => typed_schema(keywords)
  }
}

// Returns what `type` and the keywords about each type ask for.
fn typed_schema(keywords: Keywords) -> Schema {
  types = keywords.types else return :anything
  var branches = types.map(each => schema_of_type(keywords, each))
  if branches.size == 1 { branches.remove(0) } else { :any_of(branches) }
}

fn schema_of_type(keywords: Keywords, kind: Type) -> Schema {
  match kind {
    :null => :one_of([:null])
    :boolean => :one_of([:boolean(false), :boolean(true)])
    :integer => :whole(wholes_of(keywords.numbers) else return :nothing)
    :string => :text(lengths_of(keywords.characters) else return :nothing)
    :array => {
      lengths = lengths_of(keywords.item_counts) else return :nothing
      :list(ListSchema { items: schema_of(keywords.items), lengths })
    }
    :object => :record(record_of(keywords))
  }
}

// Returns none if an exclusive bound has no 64-bit number inside it.
fn wholes_of(keywords: NumberKeywords) -> Wholes? {
  var range = Wholes { min: keywords.minimum, max: keywords.maximum, step: keywords.multiple_of }
  if keywords.exclusive_minimum is some(bound) {
    inside = try bound.checked_add(1)
    range.min = max(inside, keywords.minimum else inside)
  }

  if keywords.exclusive_maximum is some(bound) {
    inside = try bound.checked_sub(1)
    range.max = min(inside, keywords.maximum else inside)
  }

  range
}

// No text or list is longer than the largest Size. So a minimum beyond that leaves none, and a
// maximum beyond it rules none out.
fn lengths_of(counts: Counts) -> Lengths? {
  max = if counts.max is some(count) { Size.of(count) } else { none }
  Lengths { min: try Size.of(counts.min), max }
}

fn record_of(keywords: Keywords) -> RecordSchema {
  others = schema_of(keywords.additional_properties)
  var fields = Map<Text, Field>()
  for name, property in keywords.properties {
    fields[name] = field_of(schema_of(property), is_required: keywords.required.has(name))
  }

  // Requiring a name doesn't stop it from being an additional property.
  for name in keywords.required {
    if not keywords.properties.has(name) { fields[name] = :required(others) }
  }

  RecordSchema { fields, others }
}

// An impossible required field is kept, so that merging can name it.
fn field_of(take schema: Schema, is_required: Bool) -> Field {
  if is_required { return :required(schema) }
  if schema is :nothing { :forbidden } else { :optional(schema) }
}
