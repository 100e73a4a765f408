// Random schemas and values. They're built from few names and small numbers, so that they often
// overlap and often clash.

import intersect { Field, Literal, Schema, Value, list, record, text, whole }
import random { Rng }

const names: List<Text> = ["a", "b", "c"]

// Returns from one to four schemas. Half of the time they're all records.
pub fn some_schemas(edit rng: Rng) -> List<Schema> {
  are_records = rng.below(2) == 0
  List.filled_by(1 + rng.below(4), _ => {
    if are_records { some_record(edit rng, 2) } else { some_schema(edit rng, 2) }
  })
}

fn some_schema(edit rng: Rng, depth: Int) -> Schema {
  match rng.below(if depth > 0 { 24 } else { 12 }) {
    0 | 1 => :anything
    2 => :nothing
    3..=5 => :one_of(List.filled_by(rng.below(6), _ => some_literal(edit rng)))
    6..=9 => whole(maybe(edit rng, -6), maybe(edit rng, 0), 1 + rng.below(4), rng.below(3) - 1)
    10 | 11 => text(rng.below(3), some_length(edit rng))
    12..=14 => list(some_schema(edit rng, depth - 1), rng.below(2), some_length(edit rng))
    15..=18 => some_record(edit rng, depth)
    else => :any_of(List.filled_by(rng.below(5), _ => some_schema(edit rng, depth - 1)))
  }
}

fn some_record(edit rng: Rng, depth: Int) -> Schema {
  var fields = List<(Str, Field)>()
  for name in names {
    match rng.below(12) {
      0..=2 => fields.push((name, :required(some_schema(edit rng, depth - 1))))
      3..=5 => fields.push((name, :optional(some_schema(edit rng, depth - 1))))
      6 => fields.push((name, :forbidden))
      else => {}
    }
  }

  record(fields, if rng.below(3) == 0 { some_schema(edit rng, depth - 1) } else { :anything })
}

fn maybe(edit rng: Rng, least: Int) -> Int? {
  if rng.below(3) == 0 { none } else { least + rng.below(9) }
}

fn some_length(edit rng: Rng) -> Size? {
  if rng.below(2) == 0 { none } else { rng.below(4) }
}

fn some_literal(edit rng: Rng) -> Literal {
  match rng.below(8) {
    0 => :null
    1 => :boolean(rng.below(2) == 0)
    2 | 3 => :text("é".repeat(rng.below(4)))
    else => :whole(rng.below(15) - 6)
  }
}

pub fn some_value(edit rng: Rng, depth: Int = 2) -> Value {
  match if depth > 0 { rng.below(5) } else { 0 } {
    0 | 1 => some_literal(edit rng).value()
    2 => :list(List.filled_by(rng.below(3), _ => some_value(edit rng, depth - 1)))
    else => {
      var members = Map<Text, Value>()
      for name in names + ["unnamed"] {
        if rng.below(3) == 0 { members[name] = some_value(edit rng, depth - 1) }
      }

      :record(members)
    }
  }
}
