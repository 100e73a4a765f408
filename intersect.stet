// Combines several schemas into one that accepts just what they all accept, or explains why no
// value could satisfy them all. Start with `merge`. The functions at the end of this file build
// schemas.

pub module

must only panic explicitly

import ./src/all_of
import ./src/clashes
import ./src/constraints
import ./src/examples
import ./src/lengths
import ./src/meet
import ./src/read_schema as schema_reader
import ./src/read_value as value_reader
import ./src/refusals
import ./src/room { default_extra_bytes }
import ./src/schemas { allows, is_pruned }
import ./src/simplify as simplifier
import ./src/steps
import ./src/values
import ./src/wholes
import ./src/write_schema as schema_writer

pub type Value = values.Value
pub type Literal = values.Literal
pub type Schema = schemas.Schema
pub type Field = schemas.Field
pub type ListSchema = schemas.ListSchema
pub type RecordSchema = schemas.RecordSchema
pub type AllOf = all_of.AllOf
pub type Lengths = lengths.Lengths
pub type Wholes = wholes.Wholes
pub type Step = steps.Step

pub type Source = clashes.Source
pub type Contradiction = clashes.Contradiction
pub type Clash = clashes.Clash
pub type Constraint = constraints.Constraint
pub type PathPart = constraints.PathPart
pub type Alternative = constraints.Alternative
pub type Rule = constraints.Rule
pub type Kind = constraints.Kind
pub type Spacing = constraints.Spacing

pub type Refusal = refusals.Refusal
pub type Problem = refusals.Problem
pub type Unwritable = schema_writer.Unwritable

// Returns a simplified schema that accepts just what all the sources accept. If no value satisfies
// them all, it fails with the constraints that clash.
pub fn merge(sources: [Source]) -> Schema fails Contradiction {
  claim if succeeds {
    every value: Value { allows(result, value) == all_allow(sources, value) }
  }

  claim if succeeds { is_pruned(result) and result is not :nothing }
  claim if fails {
    every value: Value { not all_allow(sources, value) }
  }

  claim if fails Contradiction { clashes: found } {
    found.size > 0 and every clash in found { clash.is_true_of(sources) and clash.spares_nothing() }
  }

  merged = intersection(sources.map(source => source.schema))
  if merged is :nothing { fail clashes.explain(sources) }
  merged
}

spec fn all_allow(sources: [Source], value: Value) -> Bool {
  every source in sources { allows(source.schema, value) }
}

// Like `merge`, but returns `:nothing` for a contradiction, and spends no time on explaining it.
pub fn intersection(inputs: [Schema]) -> Schema {
  claim every value: Value {
    allows(result, value) == every input in inputs { allows(input, value) }
  }

  claim is_pruned(result)

  meet.intersection(inputs)
}

// Returns a schema that accepts the same values, with its bounds tightened and its impossible parts
// pruned. It's `:nothing` if no value is accepted.
pub fn simplify(schema: Schema) -> Schema {
  claim every value: Value { allows(result, value) == allows(schema, value) }

  claim is_pruned(result)

  simplifier.simplify(schema)
}

// Returns a value that the schema accepts, or none if there isn't one. A text or a list in it is as
// long as its minimum length, so a huge minimum takes a huge amount of memory.
pub fn example(schema: Schema) -> Value? {
  claim if result is some(value) { allows(schema, value) }
  claim if result is none {
    every value: Value { not allows(schema, value) }
  }

  simple = simplify(schema)
  if simple is :nothing { none } else { examples.example_of(simple) }
}

// Reads a JSON Schema document, by draft 2020-12. README.md lists the keywords that it takes. If it
// can't keep each of the document's rules, it fails with every problem.
//
// A short document can stand for a huge schema. It's refused if the copies that it calls for would
// take more than about `max_extra_bytes`, which is 1 GiB unless you give it.
pub fn read_schema(json: [u8], max_extra_bytes: Size = default_extra_bytes) -> Schema
    fails Refusal {
  schema_reader.read_schema(json, max_extra_bytes)
}

// Writes an indented JSON Schema document that accepts the same values. It fails if a step's offset
// isn't a multiple of that step, since no keyword says so.
pub fn write_schema(schema: Schema) -> Text fails Unwritable {
  claim succeeds == schema_writer.is_writable(schema)

  schema_writer.write_schema(schema)
}

// Reads a value from JSON. Its numbers have to be whole and fit in 64 bits, and it can have up to
// 200 levels of lists and records. `max_extra_bytes` limits the memory for a refusal's pointers.
pub fn read_value(json: [u8], max_extra_bytes: Size = default_extra_bytes) -> Value fails Refusal {
  value_reader.read_value(json, max_extra_bytes)
}

pub fn null() -> Schema {
  claim every value: Value { allows(result, value) == (value is :null) }

  :one_of([:null])
}

pub fn boolean() -> Schema {
  claim every value: Value { allows(result, value) == (value is :boolean(_)) }

  :one_of([:boolean(false), :boolean(true)])
}

// Accepts the whole numbers from `min` to `max` that are a whole number of steps from `offset`.
// So `whole(step: 5)` accepts the multiples of 5, and `whole(step: 2, offset: 1)` the odd numbers.
pub fn whole(min: Int? = none, max: Int? = none, step: Step = 1, offset: Int = 0) -> Schema {
  claim every value: Value {
    allows(result, value)
      == (value is :whole(number)
        and (min else number) <= number <= (max else number)
        and (number - offset) % step == 0)
  }

  :whole(Wholes { min, max, step, offset })
}

// Accepts a text whose length, in Unicode code points, is within these bounds.
pub fn text(min_length: Size = 0, max_length: Size? = none) -> Schema {
  claim every value: Value {
    allows(result, value)
      == (value is :text(content) and is_between(content.char_count(), min_length, max_length))
  }

  :text(Lengths { min: min_length, max: max_length })
}

// Accepts just these texts.
pub fn one_of_texts(texts: [Str]) -> Schema {
  claim every value: Value {
    allows(result, value) == (value is :text(content) and any each in texts { each == content })
  }

  :one_of(texts.map(each => Literal.text(each)))
}

// Accepts just these numbers.
pub fn one_of_wholes(numbers: [Int]) -> Schema {
  claim every value: Value {
    allows(result, value) == (value is :whole(number) and numbers.has(number))
  }

  :one_of(numbers.map(each => Literal.whole(each)))
}

// Accepts a list whose length is within these bounds, if `items` accepts each of its items.
pub fn list(take items: Schema, min_length: Size = 0, max_length: Size? = none) -> Schema {
  claim every value: Value {
    allows(result, value)
      == (value is :list(given)
        and is_between(given.size, min_length, max_length)
        and every item in given { allows(old items, item) })
  }

  :list(ListSchema { items, lengths: Lengths { min: min_length, max: max_length } })
}

spec fn is_between(length: Int, min_length: Int, max_length: Size?) -> Bool {
  min_length <= length <= (max_length else length)
}

// Accepts a record whose fields follow these rules. Its other fields have to satisfy `others`, so
// pass `:nothing` to allow no others. No name may be given twice.
pub fn record(fields: [(Str, Field)], take others: Schema = :anything) -> Schema {
  // If a name were given twice, one of its rules would be lost.
  require Set.of(fields.map(((name, _)) => name)).size == fields.size
  claim result is :record(built)
    and identical(built.others, old others)
    and built.fields.size == fields.size
    and every at, entry in built.fields.entry_list() {
      entry.key == fields[at].0 and identical(entry.value, fields[at].1)
    }

  var by_name = Map<Text, Field>()
  for at, (name, field) in fields {
    invariant by_name.size == at
    invariant every done, entry in by_name.entry_list() {
      entry.key == fields[done].0 and identical(entry.value, fields[done].1)
    }

    by_name[name] = field
  }

  :record(RecordSchema { fields: by_name, others })
}
