// Takes schemas apart into single constraints.

import ./all_of { AllOf, part_at, part_count, quoted_parts, rules_allow }
import ./meaning {
  alternatives_ask_less, meets_all, meets_alternative, obeys, parts_ask_less, requires_field,
}
import ./proofs/layout { is_laid_out, joined_parts }
import ./quoting { is_written_in, schema_along, schema_inside, states }
import ./schemas {
  Field, ListSchema, RecordSchema, Schema, allows, field_allows, record_allows, record_in,
}
import ./steps { Step }
import ./values { Literal, Value }
import ./wording

// One thing that one source asks for. `source_index` tells apart sources that have the same name.
pub data Constraint { source: Text, source_index: Size, path: List<PathPart>, rule: Rule }

Constraint is Shown {
  fn text(self) -> Text { wording.describe_constraint(self) }
}

// One level of the way from the top of a source's schema to a constraint.
pub type PathPart =
  | field(Text)
  | other_fields(Names)  // Each field apart from these.
  | items
  | alternative(Alternative)
  | part(Size)  // One of the `parts` of an `:all_of`. It's about the same value.

// The fields that a record names. Many paths can go through one wide record, so they share these.
pub type Names = Frozen<List<Text>>

// `index` counts from 0.
pub data Alternative { index: Size, count: Size } where index < count

// A rule about a number, a text or a list also says that the value is one, and so does a path that
// goes into a list or a record.
pub type Rule =
  | required
  | forbidden
  | kind(Kind)
  | one_of(List<Literal>)
  | at_least(Int)
  | at_most(Int)
  | step(Spacing)
  | min_characters(Size)
  | max_characters(Size)
  | min_items(Size)
  | max_items(Size)

pub type Kind = whole | text | list | record
pub data Spacing { step: Step, offset: Int }

// A place in a source's schema.
pub data Origin { source: Text, source_index: Size, path: List<PathPart> = [] }

pub fn Origin.inside(self, take level: PathPart) -> Origin {
  claim result.source == @source and result.source_index == @source_index
  claim result.path == @path + [old level]
  claim every top: Schema {
    if schema_along(top, @path) is some(outer) {
      identical(schema_along(top, result.path), schema_inside(outer, old level))
    }
  }

  Origin { ..self, path: @path + [level] }
}

pub fn Origin.constraint(self, take rule: Rule) -> Constraint {
  Constraint { source: @source, source_index: @source_index, path: @path, rule }
}

// True if the constraints quote any source that has `schema` at this place.
pub spec fn Origin.is_quoted_by(self, schema: Schema, constraints: [Constraint]) -> Bool {
  every each in constraints {
    each.source == @source and each.source_index == @source_index and every top: Schema {
      if identical(schema_along(top, @path), some(schema)) { is_written_in(top, each) }
    }
  }
}

// The same, for any schema that has this record's rules.
spec fn Origin.is_record_quoted_by(self, record: RecordSchema, constraints: [Constraint]) -> Bool {
  every schema: Schema {
    if record_in(schema) is some(given) and identical(given, record) {
      @is_quoted_by(schema, constraints)
    }
  }
}

// True if the constraints are all at this place, or further in.
pub spec fn Origin.encloses(self, constraints: [Constraint]) -> Bool {
  every each in constraints {
    each.source_index == @source_index
      and each.path.size >= @path.size
      and every at in 0..@path.size { each.path[at] == @path[at] }
  }
}

// Returns constraints that together say what the schema does, from the outside in. Those that share
// the start of their paths are next to each other.
pub fn constraints_of(schema: Schema, origin: Origin) -> List<Constraint> {
  spec depth = origin.path.size

  claim origin.is_quoted_by(schema, result)
  claim origin.encloses(result) and is_laid_out(result)
  claim every each in result { not requires_field(each, depth - 1) }
  claim every value: Value {
    if meets_all(result, depth, value) { allows(schema, value) }
  }

  var own = own_rules(schema).map(rule => origin.constraint(rule))
  inner = match schema {
    :list(list) => constraints_of_items(list.items, origin)
    :record(record) => constraints_of_record(record, origin)
    :any_of(branches) => constraints_of_branches(branches, origin)
    :all_of(all) => constraints_of_rules(all, origin)
    :anything | :nothing | :one_of(_) | :whole(_) | :text(_) => return own
  }

  proof parts_ask_less(own, inner, depth)
  own.append(inner)
  own
}

fn constraints_of_items(items: Schema, origin: Origin) -> List<Constraint> {
  claim every list: ListSchema {
    if identical(list.items, items) { origin.is_quoted_by(:list(list), result) }
  }

  claim is_laid_out(result)
  claim origin.encloses(result) and every each in result { each.path.size > origin.path.size }
  claim every given: List<Value> {
    if meets_all(result, origin.path.size, :list(given)) {
      every item in given { allows(items, item) }
    }
  }

  constraints_of(items, origin.inside(:items))
}

fn constraints_of_record(record: RecordSchema, origin: Origin) -> List<Constraint> {
  spec depth = origin.path.size

  claim origin.is_record_quoted_by(record, result)
  claim is_laid_out(result)
  claim origin.encloses(result)
    and every each in result { each.path.get(depth) is some(:field(_) | :other_fields(_)) }
  claim every members: Map<Text, Value> {
    if meets_all(result, depth, :record(members)) { record_allows(record, members) }
  }

  var found = List<Constraint>()
  for name, field in record.fields {
    invariant origin.is_record_quoted_by(record, found)
    invariant origin.encloses(found) and is_laid_out(found)
    invariant every each in found {
      each.path.get(depth) is some(:field(done)) and record.fields.has(done) and not _rest.has(done)
    }

    invariant every members: Map<Text, Value> {
      if meets_all(found, depth, :record(members)) {
        every done, given in record.fields {
          _rest.has(done) or field_allows(given, members.get(done))
        }
      }
    }

    more = constraints_of_field(name, field, origin)
    proof parts_ask_less(found, more, depth)
    proof joined_parts(found, more, depth)
    found.append(more)
  }

  others =
    constraints_of(record.others, origin.inside(:other_fields(Frozen.of(record.fields.keys()))))
  prove every members: Map<Text, Value> {
    if meets_all(others, depth, :record(members)) {
      every name, member in members {
        record.fields.has(name) or meets_all(others, depth + 1, member)
      }
    }
  }

  proof parts_ask_less(found, others, depth)
  proof joined_parts(found, others, depth)
  found.append(others)
  found
}

// `around` is the place of the field's record.
fn constraints_of_field(name: Text, field: Field, around: Origin) -> List<Constraint> {
  spec depth = around.path.size

  claim every record: RecordSchema {
    if identical(record.fields.get(name), some(field)) {
      around.is_record_quoted_by(record, result)
    }
  }

  claim is_laid_out(result)
  claim around.encloses(result)
    and every each in result { each.path.get(depth) == PathPart.field(name) }
  claim every members: Map<Text, Value> {
    if meets_all(result, depth, :record(members)) { field_allows(field, members.get(name)) }
  }

  origin = around.inside(:field(name))
  match field {
    :required(schema) => {
      inner = constraints_of(schema, origin)
      var need: List<Constraint> = [origin.constraint(:required)]
      proof parts_ask_less(need, inner, depth)
      need.append(inner)
      need
    }
    :optional(schema) => constraints_of(schema, origin)
    :forbidden => [origin.constraint(:forbidden)]
  }
}

fn constraints_of_branches(branches: List<Schema>, origin: Origin) -> List<Constraint> {
  spec depth = origin.path.size

  claim origin.is_quoted_by(:any_of(branches), result)
  claim is_laid_out(result)
  claim origin.encloses(result) and every each in result { each.path.size > depth }
  claim every value: Value {
    if branches.size > 0 and meets_all(result, depth, value) {
      any branch in branches { allows(branch, value) }
    }
  }

  var found = List<Constraint>()
  for index, branch in branches {
    invariant origin.encloses(found) and is_laid_out(found)
    invariant every each in found {
      each.path.get(depth) is some(:alternative(choice))
        and choice.index < index
        and choice.count == branches.size
    }

    invariant every done in 0..index {
      every value: Value {
        if meets_alternative(found, depth, done, value) { allows(branches[done], value) }
      }
    }

    alternative = Alternative { index, count: branches.size }
    more = constraints_of(branch, origin.inside(:alternative(alternative)))
    proof joined_parts(found, more, depth)
    proof alternatives_ask_less(found + more, found, depth)
    proof alternatives_ask_less(found + more, more, depth)

    found.append(more)
  }

  found
}

fn constraints_of_rules(all: Frozen<AllOf>, origin: Origin) -> List<Constraint> {
  spec depth = origin.path.size

  claim origin.is_quoted_by(:all_of(all), result)
  claim is_laid_out(result)
  claim origin.encloses(result) and every each in result { each.path.size > depth }
  claim every value: Value {
    if (all.record is none or value is :record(_)) and meets_all(result, depth, value) {
      allows(all.merged, value)
    }
  }

  var found = List<Constraint>()
  if all.record is some(record) { found = constraints_of_record(record, origin) }
  for index in 0..part_count(all) {
    invariant origin.encloses(found) and is_laid_out(found)
    invariant every each in found {
      each.path.get(depth) is some(level) and if level is :part(done) { done < index }
    }

    invariant every value: Value {
      if (all.record is none or value is :record(_)) and meets_all(found, depth, value) {
        rules_allow(all.record, quoted_parts(all)[..index], value)
      }
    }

    more = constraints_of(part_at(all, index), origin.inside(:part(index)))
    proof parts_ask_less(found, more, depth)
    found.append(more)
  }

  found
}

// Returns the schema's rules, without those of the schemas inside it.
pub fn own_rules(schema: Schema) -> List<Rule> {
  claim every rule in result { states(schema, rule) }
  claim every value: Value {
    if every rule in result { obeys(rule, value) } {
      match schema {
        :list(list) => value is :list(items) and list.lengths.includes(items.size)
        :record(_) => value is :record(_)
        :any_of(branches) => branches.size > 0
        :all_of(all) => all.record is none or value is :record(_)
        else => allows(schema, value)
      }
    }
  }

  var rules = List<Rule>()
  match schema {
    :anything => {}
    :nothing => rules.push(:forbidden)
    :one_of(literals) => rules.push(:one_of(literals))
    :whole(range) => {
      rules.push(:kind(:whole))
      if range.min is some(min) { rules.push(:at_least(min)) }
      if range.max is some(max) { rules.push(:at_most(max)) }
      if range.step > 1 {
        rules.push(:step(Spacing { step: range.step, offset: range.offset }))
      }
    }
    :text(range) => {
      rules.push(:kind(:text))
      if range.min > 0 { rules.push(:min_characters(range.min)) }
      if range.max is some(max) { rules.push(:max_characters(max)) }
    }
    :list(list) => {
      rules.push(:kind(:list))
      if list.lengths.min > 0 { rules.push(:min_items(list.lengths.min)) }
      if list.lengths.max is some(max) { rules.push(:max_items(max)) }
    }
    :record(_) => rules.push(:kind(:record))
    :any_of(branches) => if branches.is_empty() { rules.push(:forbidden) }
    :all_of(all) => if all.record is not none { rules.push(:kind(:record)) }
  }

  rules
}
