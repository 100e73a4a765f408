// Reads and writes documents, and returns just what a test compares. It also has a sample pair.

import intersect { Refusal, Schema, Source, read_schema, read_value, write_schema }
import json
import ./merging { read_named }

pub fn accepts(document: Str, value: Str) -> Bool {
  read_schema(document).accepts(read_value(value))
}

pub fn refusal_of(document: Str) -> Refusal {
  _ = read_schema(document) catch refusal { return refusal }
  panic("expected a refusal")
}

pub fn refused_at(document: Str) -> List<Text> {
  refusal_of(document).problems.map(problem => problem.pointer)
}

// Leaves out the spacing.
pub fn written(schema: Schema) -> Text { json.parse(write_schema(schema)).root().json() }

// Two documents that merge, and forbid `debug_port` between them.
pub fn platform_and_policy() -> List<Source> {
  platform = `{"type":"object","required":["memory"],"properties":{`
    + `"memory":{"type":"integer","minimum":128,"multipleOf":64},`
    + `"debug_port":{"type":"integer","minimum":1024}},"additionalProperties":false}`
  policy = `{"title":"Limits","type":"object","properties":{`
    + `"memory":{"type":"integer","exclusiveMaximum":2048},`
    + `"debug_port":{"type":"integer","maximum":1023}}}`
  read_named([("platform", platform), ("policy", policy)])
}
