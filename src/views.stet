// Two ways to look at a schema that keeps a document's rules: by what they come to, or by just
// those that are outside every choice. Each merge tries the second, as a shortcut to a
// contradiction.

import ./all_of { keeps_rules }
import ./meet { intersection }
import ./schemas { Field, RecordSchema, Schema, all_allow, allows, field_allows }
import ./simplify { pruned_field, pruned_list }
import ./values { Value }

// Returns true only if no value satisfies all the inputs. It looks at the rules outside their
// choices, which can save multiplying those.
pub fn clash_outside_choices(inputs: [Schema]) -> Bool {
  claim if result {
    every value: Value { not all_allow(inputs, value) }
  }

  // allow(may-not-terminate): the views have no `:all_of`, so their intersection stops here.
  inputs.any(input => keeps_rules(input))
    and intersection(inputs.map(input => viewed(input, :outside_choices))) is :nothing
}

// Returns what the schema's rules come to, with none of them kept.
pub fn without_kept_rules(schema: Schema) -> Schema {
  claim every value: Value { allows(result, value) == allows(schema, value) }

  viewed(schema, :merged)
}

// What a schema's rules come to, or what those outside every alternative do.
type View = merged | outside_choices

// The result has no `:all_of` at any depth.
fn viewed(schema: Schema, view: View) -> Schema {
  claim every value: Value {
    if allows(schema, value) {
      allows(result, value)
    } else if view is :merged {
      not allows(result, value)
    }
  }

  match (schema, view) {
    (:anything | :nothing | :one_of(_) | :whole(_) | :text(_), _) => schema
    (:list(list), _) => pruned_list(viewed(list.items, view), list.lengths)
    (:record(record), _) => viewed_record(record, view)
    (:any_of(branches), :merged) => :any_of(branches.map(branch => viewed(branch, view)))
    (:any_of(_), :outside_choices) => :anything
    (:all_of(all), :merged) => viewed(all.merged, view)
    (:all_of(all), :outside_choices) => {
      var rules = all.parts.map(part => viewed(part, view))
      if all.record is some(record) { rules.push(viewed_record(record, view)) }
      intersection(rules)
    }
  }
}

fn viewed_record(record: RecordSchema, view: View) -> Schema {
  claim every value: Value {
    if allows(:record(record), value) {
      allows(result, value)
    } else if view is :merged {
      not allows(result, value)
    }
  }

  var fields = Map<Text, Field>()
  for name, field in record.fields {
    invariant every done, seen in fields {
      record.fields.get(done) is some(given) and every member: Value? {
        if field_allows(given, member) {
          field_allows(seen, member)
        } else if view is :merged {
          not field_allows(seen, member)
        }
      }
    }

    invariant every given, _ in record.fields { _rest.has(given) or fields.has(given) }

    schema: Schema = if field is :required(inner) | :optional(inner) {
      viewed(inner, view)
    } else {
      :nothing
    }

    fields[name] = pruned_field(schema, is_required: field is :required(_)) else return :nothing
  }

  :record(RecordSchema { fields, others: viewed(record.others, view) })
}
