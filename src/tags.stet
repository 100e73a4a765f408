// A tag is a required field that lists its values, so that it can tell two records apart.

import ./allowed { accepted_literals, listed_values }
import ./schemas { RecordSchema, Schema, record_allows, requires, schema_at }
import ./values { Value }

// Returns true only if no record satisfies both. It tries the shortest lists of values first, so
// two variants of a union are told apart without going through a long one that they share.
pub fn tags_clash(a: RecordSchema, b: RecordSchema) -> Bool {
  claim if result {
    every members: Map<Text, Value> {
      not (record_allows(a, members) and record_allows(b, members))
    }
  }

  var names = List<(Size, Str)>()
  for name, field in a.fields {
    :required(schema) | :optional(schema) = field else continue
    count = value_count(schema) else continue
    if field is :required(_) or requires(b, name) { names.push((count, name)) }
  }

  names.sort()
  names.any(((_, name)) => tag_clashes(a, b, name))
}

// Returns how many values the schema has, if it may be a list of them.
fn value_count(schema: Schema) -> Size? {
  match schema {
    :one_of(literals) => literals.size
    :any_of(branches) => branches.size
    else => none
  }
}

fn tag_clashes(a: RecordSchema, b: RecordSchema, name: Str) -> Bool {
  claim if result {
    every members: Map<Text, Value> {
      not (record_allows(a, members) and record_allows(b, members))
    }
  }

  (requires(a, name) or requires(b, name))
    and listed_values(schema_at(a, name)) is some(literals)
    and accepted_literals(schema_at(b, name), literals).is_empty()
}
