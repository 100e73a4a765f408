// Combines two records, field by field.

import ./schemas {
  Field, RecordSchema, Schema, allows_at, field_allows, record_allows, requires, schema_at,
}
import ./values { Value }

// Returns a record that accepts what both of these do. `both` combines two schemas for one member.
// `field_of` makes a field of that and whether it's required, or returns none to give up on a
// record that's impossible.
pub fn common_record<E>(
  a: RecordSchema,
  b: RecordSchema,
  both: fn(Schema, Schema) -> Schema fails E,
  field_of: fn(take Schema, Bool) -> Field?,
) -> RecordSchema? fails E {
  claim if succeeds {
    every members: Map<Text, Value> {
      (result is some(common) and record_allows(common, members))
        == (record_allows(a, members) and record_allows(b, members))
    }
  }

  names = a.fields.keys() + b.fields.keys().filter(name => not a.fields.has(name))
  var fields = Map<Text, Field>()
  for at, name in names {
    invariant every other: Text { fields.has(other) == names[..at].has(other) }
    invariant every done, field in fields {
      every member: Value? {
        field_allows(field, member) == (allows_at(a, done, member) and allows_at(b, done, member))
      }
    }

    // allow(may-not-terminate): `both` is given schemas that are one level inside the records.
    schema = both(schema_at(a, name), schema_at(b, name))
    fields[name] = try field_of(schema, requires(a, name) or requires(b, name))
  }

  common = RecordSchema { fields, others: both(a.others, b.others) }
  prove every name: Text {
    every member: Value? {
      allows_at(common, name, member) == (allows_at(a, name, member) and allows_at(b, name, member))
    }
  }

  prove every members: Map<Text, Value> {
    record_allows(common, members) == (record_allows(a, members) and record_allows(b, members))
  } by {
    schemas.field_by_field(a, members)
    schemas.field_by_field(b, members)
    schemas.field_by_field(common, members)
  }

  common
}
