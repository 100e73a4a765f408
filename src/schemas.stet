// Schemas, and which values each one accepts.

import ./all_of { AllOf, part_at, part_count }
import ./lengths { Lengths }
import ./values { Literal, Value }
import ./wholes { Wholes }
import ./wording

pub type Schema =
  | anything
  | nothing
  | one_of(List<Literal>)
  | whole(Wholes)
  | text(Lengths)  // A text's length is its number of Unicode code points.
  | list(ListSchema)
  | record(RecordSchema)
  | any_of(List<Schema>)
  | all_of(Frozen<AllOf>)  // Only reading a document makes one, and merging leaves none.

Schema is Shown {
  fn text(self) -> Text { wording.describe_schema(self) }
}

pub data ListSchema { items: Schema, lengths: Lengths }

// `others` applies to each of a value's fields that `fields` doesn't name.
pub data RecordSchema { fields: Map<Text, Field>, others: Schema }

pub type Field = required(Schema) | optional(Schema) | forbidden

// What a schema means. The package's claims are all stated in terms of this.
pub spec fn allows(schema: Schema, value: Value) -> Bool {
  match schema {
    :anything => true
    :nothing => false
    :one_of(literals) => value.literal() is some(literal) and literals.has(literal)
    :whole(wholes) => value is :whole(number) and wholes.includes(number)
    :text(lengths) => value is :text(text) and lengths.includes(text.char_count())
    :list(list) => value is :list(items) and list_allows(list, items)
    :record(record) => value is :record(members) and record_allows(record, members)
    :any_of(branches) => any branch in branches { allows(branch, value) }
    :all_of(all) => allows(all.merged, value)
  }
}

pub spec fn list_allows(list: ListSchema, items: [Value]) -> Bool {
  list.lengths.includes(items.size) and every item in items { allows(list.items, item) }
}

pub spec fn record_allows(record: RecordSchema, members: Map<Text, Value>) -> Bool {
  (every name, field in record.fields { field_allows(field, members.get(name)) })
    and every name, member in members { record.fields.has(name) or allows(record.others, member) }
}

// `member` is none if the field is absent.
pub spec fn field_allows(field: Field, member: Value?) -> Bool {
  match field {
    :required(schema) => member is some(value) and allows(schema, value)
    :optional(schema) => if member is some(value) { allows(schema, value) }
    :forbidden => member is none
  }
}

// True if nothing impossible is left in the schema, unless the whole of it is plainly `:nothing`.
pub spec fn is_pruned(schema: Schema) -> Bool {
  match schema {
    :anything | :nothing => true
    :one_of(literals) => literals.size > 0
    :whole(wholes) => wholes.is_tight()
    :text(lengths) => lengths.includes(lengths.min)
    :list(list) => is_pruned(list.items)
      and list.lengths.includes(list.lengths.min)
      and (list.items is :nothing) == (list.lengths.max == 0)
    :record(record) => is_pruned(record.others)
      and every _, field in record.fields { is_field_pruned(field) }
    :any_of(branches) => branches.size >= 2
      and every branch in branches { is_pruned(branch) and branch is not :nothing }
    :all_of(_) => false
  }
}

pub spec fn is_field_pruned(field: Field) -> Bool {
  match field {
    :required(schema) | :optional(schema) => is_pruned(schema) and schema is not :nothing
    :forbidden => true
  }
}

// True if it's plain to see that some value satisfies the schema, so that `example_of` gives one.
// Claims say this in place of `any value`, since that value may be too long to fit in memory.
pub spec fn has_example(schema: Schema) -> Bool { is_pruned(schema) and schema is not :nothing }

pub spec fn all_allow(inputs: [Schema], value: Value) -> Bool {
  every input in inputs { allows(input, value) }
}

// Returns true if the value satisfies the schema.
pub fn Schema.accepts(self, value: Value) -> Bool {
  claim result == allows(self, value)

  match self {
    :anything => true
    :nothing => false
    :one_of(literals) => value.literal() is some(literal) and literals.has(literal)
    :whole(wholes) => value is :whole(number) and wholes.has(number)
    :text(lengths) => value is :text(text) and lengths.has(text.char_count())
    :list(list) => value is :list(items) and list.accepts(items)
    :record(record) => value is :record(members) and record.accepts(members)
    :any_of(branches) => branches.any(branch => branch.accepts(value))
    :all_of(all) => all.merged.accepts(value)
  }
}

fn ListSchema.accepts(self, items: [Value]) -> Bool {
  claim result == list_allows(self, items)

  @lengths.has(items.size) and items.all(item => @items.accepts(item))
}

fn RecordSchema.accepts(self, members: Map<Text, Value>) -> Bool {
  claim result == record_allows(self, members)

  @fields.all((name, field) => field.accepts(members.get(name)))
    and members.all((name, member) => @fields.has(name) or @others.accepts(member))
}

fn Field.accepts(self, member: read Value?) -> Bool {
  claim result == field_allows(self, member)

  value = member else return self is not :required(_)
  match self {
    :required(schema) | :optional(schema) => schema.accepts(value)
    :forbidden => false
  }
}

const no_value: Schema = :nothing

// Returns the schema that a field has to satisfy if it's present, whether or not the record names
// it.
pub fn schema_at(record: RecordSchema, name: Str) -> read Schema {
  match record.fields.get(name) {
    some(:required(schema) | :optional(schema)) => schema
    some(:forbidden) => no_value
    none => record.others
  }
}

// Returns the schema's rules for a record's fields, apart from any that are in alternatives.
pub fn record_in(schema: Schema) -> read RecordSchema? {
  match schema {
    :record(record) => record
    :all_of(all) => if all.record is some(record) { record } else { none }
    else => none
  }
}

pub fn requires(record: RecordSchema, name: Str) -> Bool {
  record.fields.get(name) is some(:required(_))
}

// True if the test holds of the schema, or of any rule inside it.
pub fn any_inside(schema: Schema, test: fn(Schema) -> Bool) -> Bool {
  test(schema) or match schema {
    :anything | :nothing | :one_of(_) | :whole(_) | :text(_) => false
    :list(list) => any_inside(list.items, test)
    :record(record) => any_in_record(record, test)
    :any_of(branches) => branches.any(branch => any_inside(branch, test))
    :all_of(all) => {
      for index in 0..part_count(all) {
        if any_inside(part_at(all, index), test) { return true }
      }

      all.record is some(record) and any_in_record(record, test)
    }
  }
}

fn any_in_record(record: RecordSchema, test: fn(Schema) -> Bool) -> Bool {
  any_inside(record.others, test) or record.fields.any((_, field) => {
    field is :required(inner) | :optional(inner) and any_inside(inner, test)
  })
}

// What a record asks of one field, whether or not it names it.
pub spec fn allows_at(record: RecordSchema, name: Text, member: Value?) -> Bool {
  if record.fields.get(name) is some(field) {
    field_allows(field, member)
  } else if member is some(value) {
    allows(record.others, value)
  } else {
    true
  }
}

pub proof fn field_by_field(record: RecordSchema, members: Map<Text, Value>) {
  claim record_allows(record, members)
    == every name: Text { allows_at(record, name, members.get(name)) }
}
