// Keeps a short text from using up the memory. References, required names and choices each make
// copies, and so does every problem's pointer. The sizes here are estimates.

import ./refusals { Place, Refusal }
import ./schemas { RecordSchema, Schema }

pub const default_extra_bytes = 1 << 30

const literal_bytes = 32
const schema_bytes = 64
const field_bytes = 128
const record_bytes = 256

// Enough for all that a text spells out, so that only copies can run out of room.
const bytes_per_source_byte = 64

pub type Room { left: Int }

pub fn Room.new(source: [u8], extra_bytes: Size) -> Room {
  Room { left: source.size * bytes_per_source_byte + extra_bytes }
}

pub fn Room.spend(edit self, bytes: Int) fails Refusal {
  require bytes >= 0

  if bytes > @left {
    fail Place.top().refusal("needs more memory than `max_extra_bytes` allows")
  }

  @left -= bytes
}

// Spends what the schema takes, without the schemas inside it.
pub fn Room.spend_on_top(edit self, schema: Schema) fails Refusal {
  match schema {
    :anything | :nothing | :whole(_) | :text(_) => {}
    :one_of(literals) => for literal in literals {
      @spend(literal_bytes + if literal is :text(text) { text.size } else { 0 })
    }
    :list(_) => @spend(schema_bytes)
    :record(record) => @spend_on_names(record)
    :any_of(branches) => @spend(schema_bytes * branches.size)
    :all_of(all) => @spend(record_bytes + schema_bytes * all.parts.size)
  }
}

fn Room.spend_on_names(edit self, record: RecordSchema) fails Refusal {
  @spend(record_bytes)
  for name, _ in record.fields { @spend(field_bytes + name.size) }
}

pub fn Room.spend_on_alternative(edit self) fails Refusal { @spend(schema_bytes) }

pub fn Room.spend_on(edit self, schema: Schema) fails Refusal {
  @spend_on_top(schema)
  match schema {
    :anything | :nothing | :one_of(_) | :whole(_) | :text(_) => {}
    :list(list) => @spend_on(list.items)
    :record(record) => @spend_on_fields(record)
    :any_of(branches) => for branch in branches { @spend_on(branch) }
    :all_of(all) => {
      @spend_on(all.merged)
      for part in all.parts { @spend_on(part) }
      if all.record is some(record) {
        @spend_on_names(record)
        @spend_on_fields(record)
      }
    }
  }
}

fn Room.spend_on_fields(edit self, record: RecordSchema) fails Refusal {
  @spend_on(record.others)
  for _, field in record.fields {
    if field is :required(inner) | :optional(inner) { @spend_on(inner) }
  }
}

// Gives back what was spent since `before`, for when only `kept` is left of it.
pub fn Room.keep_only(edit self, kept: Schema, before: Room) fails Refusal {
  @left = before.left
  @spend_on(kept)
}
