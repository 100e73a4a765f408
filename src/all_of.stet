// A document's rules for one value, kept beside what they come to so that a clash can quote them.
// keeping.stet decides which to keep.

part keeping

import ./schemas { RecordSchema, Schema, all_allow, allows, any_inside, record_allows }
import ./values { Value }

// Rules that all apply, and what they come to. Those about a record's fields that are outside every
// alternative are gathered in `record`, so that a clash can follow its required fields.
pub type AllOf {
  pub readonly record: RecordSchema?,
  pub readonly parts: List<Schema>,
  pub readonly merged: Schema,
}
  claim (@record is none and @parts.is_empty()) or every value: Value {
    allows(@merged, value) == rules_allow(@record, @parts, value)
  }

AllOf is Equal

// True if there's neither a record nor a part. `merged` is then a choice, and is quoted as part 0.
pub fn AllOf.stands_alone(self) -> Bool { @record is none and @parts.is_empty() }

// What a path's `:part(index)` leads to. A choice that stands alone is its own only part.
pub spec fn quoted_parts(all: AllOf) -> [Schema] {
  if all.stands_alone() { [all.merged] } else { all.parts }
}

// The rest of the package goes through the parts by this and `part_at`, so it needn't know whether
// a choice stands alone. Putting that choice in `parts` would copy it, and change what callers see.
pub fn part_count(all: AllOf) -> Size {
  claim result == quoted_parts(all).size

  if all.stands_alone() { 1 } else { all.parts.size }
}

pub fn part_at(all: AllOf, index: Size) -> read Schema {
  require index < part_count(all)
  claim identical(result, quoted_parts(all)[index])

  if all.stands_alone() { all.merged } else { all.parts[index] }
}

// Marks a choice as a document's. A clash does without those if it can, which it doesn't for one
// that's built in code.
pub fn marked(take schema: Schema) -> Schema {
  claim every value: Value { allows(result, value) == allows(old schema, value) }

  if schema is not :any_of(_) { return schema }
  :all_of(Frozen.of(AllOf { record: none, parts: [], merged: schema }))
}

pub spec fn rules_allow(record: RecordSchema?, parts: [Schema], value: Value) -> Bool {
  (if record is some(fields) { value is :record(members) and record_allows(fields, members) })
    and all_allow(parts, value)
}

// True if the schema keeps any rules, at any depth. Marking a choice keeps none.
pub fn keeps_rules(schema: Schema) -> Bool {
  any_inside(schema, each => each is :all_of(all) and not all.stands_alone())
}
