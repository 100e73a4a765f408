// Finds a value that a schema accepts. That there always is one shows that pruning never misses a
// contradiction.

import ./schemas { RecordSchema, Schema, allows, has_example, is_pruned, record_allows, requires }
import ./values { Value }

// Returns a value with as few characters, items and fields as the schema's first alternative
// allows.
pub fn example_of(schema: Schema) -> Value {
  claim if has_example(schema) { allows(schema, result) }

  match schema {
    :anything => :null
    :nothing | :one_of([]) | :any_of([]) => panic("an impossible schema has no example")
    :one_of([first, ..]) => first.value()
    :whole(range) => :whole(range.min else range.max else range.offset)
    :text(range) => :text(text_of_length(range.min))
    :list(list) if list.lengths.min == 0 => :list([])
    :list(list) => :list(List.filled(list.lengths.min, example_of(list.items)))
    :record(record) => :record(required_members(record))
    :any_of([first, ..]) => example_of(first)
    :all_of(all) => example_of(all.merged)
  }
}

fn text_of_length(length: Size) -> Text {
  claim result.char_count() == length

  var text = ""
  for count in 0..length {
    invariant text.char_count() == count

    text.push('a')
  }

  text
}

fn required_members(record: RecordSchema) -> Map<Text, Value> {
  spec is_ready = is_pruned(:record(record))

  claim if is_ready { record_allows(record, result) }

  var members = Map<Text, Value>()
  for name, field in record.fields {
    invariant every done, member in members {
      record.fields.get(done) is some(:required(schema)) and if is_ready { allows(schema, member) }
    }

    invariant every other: Text {
      if requires(record, other) { _rest.has(other) or members.has(other) }
    }

    if field is :required(schema) { members[name] = example_of(schema) }
  }

  members
}
