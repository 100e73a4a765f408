// Reads and writes documents, and returns just what a test compares.

import intersect { Refusal, Schema, read_schema, read_value, write_schema }
import json

pub fn accepts(document: Str, value: Str) -> Bool {
  read_schema(document).accepts(read_value(value))
}

pub fn refusal_of(document: Str) -> Refusal {
  _ = read_schema(document) catch refusal { return refusal }
  panic("expected a refusal")
}

pub fn refused_at(document: Str) -> List<Text> {
  refusal_of(document).problems.map(problem => problem.pointer)
}

// Leaves out the spacing.
pub fn written(schema: Schema) -> Text { json.parse(write_schema(schema)).root().json() }
