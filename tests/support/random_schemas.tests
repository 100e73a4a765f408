// Random schemas and values. They're built from few names and small numbers, so that they often
// overlap and often clash. `some_far_schemas` then moves them to large numbers and deep places.

import intersect { Field, Literal, Schema, Value, list, null, record, text, whole }
import random { Rng }

const names: List<Text> = ["a", "b", "c"]

// Returns from one to four schemas. Half of the time they're all records.
pub fn some_schemas(edit rng: Rng) -> List<Schema> {
  are_records = rng.below(2) == 0
  List.filled_by(1 + rng.below(4), _ => {
    if are_records { some_record(edit rng, 2) } else { some_schema(edit rng, 2) }
  })
}

fn some_schema(edit rng: Rng, depth: Int) -> Schema {
  match rng.below(if depth > 0 { 24 } else { 12 }) {
    0 | 1 => :anything
    2 => :nothing
    3..=5 => :one_of(List.filled_by(rng.below(6), _ => some_literal(edit rng)))
    6..=9 => whole(maybe(edit rng, -6), maybe(edit rng, 0), 1 + rng.below(4), rng.below(3) - 1)
    10 | 11 => text(rng.below(3), some_length(edit rng))
    12..=14 => list(some_schema(edit rng, depth - 1), rng.below(2), some_length(edit rng))
    15..=18 => some_record(edit rng, depth)
    else => :any_of(List.filled_by(rng.below(5), _ => some_schema(edit rng, depth - 1)))
  }
}

fn some_record(edit rng: Rng, depth: Int) -> Schema {
  var fields = List<(Str, Field)>()
  for name in names {
    match rng.below(12) {
      0..=2 => fields.push((name, :required(some_schema(edit rng, depth - 1))))
      3..=5 => fields.push((name, :optional(some_schema(edit rng, depth - 1))))
      6 => fields.push((name, :forbidden))
      else => {}
    }
  }

  record(fields, if rng.below(3) == 0 { some_schema(edit rng, depth - 1) } else { :anything })
}

fn maybe(edit rng: Rng, least: Int) -> Int? {
  if rng.below(3) == 0 { none } else { least + rng.below(9) }
}

fn some_length(edit rng: Rng) -> Size? {
  if rng.below(2) == 0 { none } else { rng.below(4) }
}

fn some_literal(edit rng: Rng) -> Literal {
  match rng.below(8) {
    0 => :null
    1 => :boolean(rng.below(2) == 0)
    2 | 3 => :text("é".repeat(rng.below(4)))
    else => :whole(rng.below(15) - 6)
  }
}

pub fn some_value(edit rng: Rng, depth: Int = 2) -> Value {
  match if depth > 0 { rng.below(5) } else { 0 } {
    0 | 1 => some_literal(edit rng).value()
    2 => :list(List.filled_by(rng.below(3), _ => some_value(edit rng, depth - 1)))
    else => {
      var members = Map<Text, Value>()
      for name in names + ["unnamed"] {
        if rng.below(3) == 0 { members[name] = some_value(edit rng, depth - 1) }
      }

      :record(members)
    }
  }
}

// Returns schemas that clash as often as small ones do, but whose numbers are anywhere in 64 bits,
// and which are up to seven levels further down.
pub fn some_far_schemas(edit rng: Rng) -> List<Schema> {
  scale = some_scale(edit rng)
  var schemas = some_schemas(edit rng).map(schema => scaled(schema, scale))
  for _ in 0..rng.below(8) {
    level = rng.below(10)
    name = names[rng.below(names.size)]
    schemas = schemas.map(schema => match level {
      0 => list(schema, min_length: rng.below(3))
      1 | 2 => in_alternatives(edit rng, schema)
      else => in_field(edit rng, name, schema)
    })
  }

  schemas
}

fn in_alternatives(edit rng: Rng, schema: Schema) -> Schema {
  match rng.below(6) {
    0 => :any_of([null(), schema])
    1 => :any_of([schema, list(:nothing), text()])
    2 => :any_of([schema])
    else => schema
  }
}

fn in_field(edit rng: Rng, name: Str, schema: Schema) -> Schema {
  match rng.below(8) {
    0 => record([("unrelated", :optional(text()))], others: schema)
    1 => record([(name, :optional(schema))])
    else => record([(name, :required(schema))])
  }
}

// A small number `n` becomes `zero + n * unit`, and a length grows by `padding`.
data Scale { zero: Int, unit: Int, padding: Size }

fn some_scale(edit rng: Rng) -> Scale {
  unit = 1 + rng.below(1 << rng.below(59))
  zero = match rng.below(4) {
    0 => Int.min_value() + 8 * unit
    1 => Int.max_value() - 8 * unit
    else => rng.between(-(1 << 61), 1 << 61)
  }

  Scale { zero, unit, padding: rng.below(1 << rng.below(56)) }
}

fn Scale.number(self, number: Int) -> Int { @zero + number * @unit }

fn Scale.length(self, length: Size) -> Size {
  if length == 0 { 0 } else { @padding + length }
}

fn scaled(schema: Schema, scale: Scale) -> Schema {
  match schema {
    :anything | :nothing => schema
    :one_of(literals) => :one_of(literals.map(literal => {
      if literal is :whole(number) { :whole(scale.number(number)) } else { literal }
    }))
    :whole(range) => whole(
      range.min.map(min => scale.number(min)),
      range.max.map(max => scale.number(max)),
      step: range.step * scale.unit,
      offset: scale.number(range.offset),
    )
    :text(range) => text(scale.length(range.min), range.max.map(max => scale.length(max)))
    :list(inner) => list(
      scaled(inner.items, scale),
      scale.length(inner.lengths.min),
      inner.lengths.max.map(max => scale.length(max)),
    )
    :record(inner) => record(
      inner.fields.map((name, field) => (name[..], scaled_field(field, scale))),
      scaled(inner.others, scale),
    )
    :any_of(branches) => :any_of(branches.map(branch => scaled(branch, scale)))
    :all_of(_) => panic("only reading makes one")
  }
}

fn scaled_field(field: Field, scale: Scale) -> Field {
  match field {
    :required(schema) => :required(scaled(schema, scale))
    :optional(schema) => :optional(scaled(schema, scale))
    :forbidden => :forbidden
  }
}

// Returns small schemas for an even seed, and far ones for an odd seed.
pub fn schemas_for(seed: Int) -> List<Schema> {
  var rng = random.new(seed / 2)
  if seed % 2 == 0 { some_schemas(edit rng) } else { some_far_schemas(edit rng) }
}
