// Takes schemas apart into single constraints, and puts some of those back together.

import ./lengths { Lengths }
import ./meet { intersection }
import ./quoting { is_written_in, schema_along, schema_inside, states }
import ./schemas { Field, ListSchema, RecordSchema, Schema }
import ./steps { Step }
import ./values { Literal }
import ./wholes { Wholes }
import ./wording

// One thing that one source asks for. `source_index` tells apart sources that have the same name.
pub data Constraint { source: Text, source_index: Size, path: List<PathPart>, rule: Rule }

Constraint is Shown {
  fn text(self) -> Text { wording.describe_constraint(self) }
}

// One level of the way from the top of a source's schema to a constraint.
pub type PathPart =
  | field(Text)
  | other_fields(List<Text>)  // Each field apart from these.
  | items
  | alternative(Alternative)

// `index` counts from 0.
pub data Alternative { index: Size, count: Size } where index < count

// A rule about a number, a text or a list also says that the value is one, and so does a path that
// goes into a list or a record.
pub type Rule =
  | required
  | forbidden
  | kind(Kind)
  | one_of(List<Literal>)
  | at_least(Int)
  | at_most(Int)
  | step(Spacing)
  | min_characters(Size)
  | max_characters(Size)
  | min_items(Size)
  | max_items(Size)

pub type Kind = whole | text | list | record
pub data Spacing { step: Step, offset: Int }

// A place in a source's schema.
pub data Origin { source: Text, source_index: Size, path: List<PathPart> = [] }

pub fn Origin.inside(self, take level: PathPart) -> Origin {
  claim result.source == @source and result.source_index == @source_index
  claim result.path == @path + [old level]
  claim every top: Schema {
    if schema_along(top, @path) is some(outer) {
      identical(schema_along(top, result.path), schema_inside(outer, old level))
    }
  }

  Origin { ..self, path: @path + [level] }
}

pub fn Origin.constraint(self, take rule: Rule) -> Constraint {
  Constraint { source: @source, source_index: @source_index, path: @path, rule }
}

// True if the constraints quote any source that has `schema` at this place.
pub spec fn Origin.is_quoted_by(self, schema: Schema, constraints: [Constraint]) -> Bool {
  every each in constraints {
    each.source == @source and each.source_index == @source_index and every top: Schema {
      if identical(schema_along(top, @path), some(schema)) { is_written_in(top, each) }
    }
  }
}

// Returns constraints that together say what the schema does, from the outside in. Those that share
// the start of their paths are next to each other.
pub fn constraints_of(schema: Schema, origin: Origin) -> List<Constraint> {
  claim origin.is_quoted_by(schema, result)

  own = own_rules(schema).map(rule => origin.constraint(rule))
  inner = match schema {
    :list(list) => constraints_of(list.items, origin.inside(:items))
    :record(record) => constraints_of_record(record, origin)
    :any_of(branches) => constraints_of_branches(branches, origin)
    :anything | :nothing | :one_of(_) | :whole(_) | :text(_) => return own
  }

  own + inner
}

fn constraints_of_record(record: RecordSchema, origin: Origin) -> List<Constraint> {
  claim origin.is_quoted_by(:record(record), result)

  var found = List<Constraint>()
  for name, field in record.fields {
    invariant origin.is_quoted_by(:record(record), found)

    found += constraints_of_field(name, field, origin)
  }

  found + constraints_of(record.others, origin.inside(:other_fields(record.fields.keys())))
}

// `around` is the place of the field's record.
fn constraints_of_field(name: Text, field: Field, around: Origin) -> List<Constraint> {
  claim every record: RecordSchema {
    if identical(record.fields.get(name), some(field)) {
      around.is_quoted_by(:record(record), result)
    }
  }

  origin = around.inside(:field(name))
  match field {
    :required(schema) => [origin.constraint(:required)] + constraints_of(schema, origin)
    :optional(schema) => constraints_of(schema, origin)
    :forbidden => [origin.constraint(:forbidden)]
  }
}

fn constraints_of_branches(branches: List<Schema>, origin: Origin) -> List<Constraint> {
  claim origin.is_quoted_by(:any_of(branches), result)

  var found = List<Constraint>()
  for index, branch in branches {
    invariant origin.is_quoted_by(:any_of(branches), found)

    alternative = Alternative { index, count: branches.size }
    found += constraints_of(branch, origin.inside(:alternative(alternative)))
  }

  found
}

// Returns the schema's rules, without those of the schemas inside it.
pub fn own_rules(schema: Schema) -> List<Rule> {
  claim every rule in result { states(schema, rule) }

  var rules = List<Rule>()
  match schema {
    :anything => {}
    :nothing => rules.push(:forbidden)
    :one_of(literals) => rules.push(:one_of(literals))
    :whole(range) => {
      rules.push(:kind(:whole))
      if range.min is some(min) { rules.push(:at_least(min)) }
      if range.max is some(max) { rules.push(:at_most(max)) }
      if range.step > 1 {
        rules.push(:step(Spacing { step: range.step, offset: range.offset }))
      }
    }
    :text(range) => {
      rules.push(:kind(:text))
      if range.min > 0 { rules.push(:min_characters(range.min)) }
      if range.max is some(max) { rules.push(:max_characters(max)) }
    }
    :list(list) => {
      rules.push(:kind(:list))
      if list.lengths.min > 0 { rules.push(:min_items(list.lengths.min)) }
      if list.lengths.max is some(max) { rules.push(:max_items(max)) }
    }
    :record(_) => rules.push(:kind(:record))
    :any_of(branches) => if branches.is_empty() { rules.push(:forbidden) }
  }

  rules
}

// Returns a schema for each source, which accepts the values that meet its share of the
// constraints. A source's have to be together, in the order that `constraints_of` gave them. If
// they're all inside one field, `depth` levels down, pass that to get the schemas of just that
// field.
pub fn schemas_of(constraints: [Constraint], depth: Size = 0) -> List<Schema> {
  constraints.chunks_by(each => each.source_index).map(group => rebuild(group, depth))
}

// The constraints are from one source, and their paths agree up to `depth`.
fn rebuild(constraints: [Constraint], depth: Size) -> Schema {
  var parts = List<Schema>(), branches = List<Schema>()
  var record = RecordSchema { fields: Map(), others: :anything }
  for group in constraints.chunks_by(each => each.path.get(depth)) {
    level = group[0].path.get(depth) else {
      parts += group.map(each => schema_of_rule(each.rule))
      continue
    }

    // allow(may-not-terminate): `depth` grows, and never passes the size of a path.
    inner = rebuild(group, depth + 1)
    match level {
      :field(name) => {
        is_required = group.any(each => each.rule is :required and each.path.size == depth + 1)
        record.fields[name] = if is_required { :required(inner) } else { :optional(inner) }
      }
      :other_fields(named) => {
        for name in named { _ = record.fields.get_or_insert(name, :optional(:anything)) }
        record.others = inner
      }
      :items => parts.push(:list(ListSchema { items: inner, lengths: Lengths {} }))
      :alternative(alternative) => {
        branches.grow_to(alternative.count, :anything)
        branches[alternative.index] = inner
      }
    }
  }

  // An alternative with no constraints left accepts anything, so the others don't matter.
  if not branches.is_empty() and not branches.has(:anything) { parts.push(:any_of(branches)) }
  if not record.fields.is_empty() or record.others is not :anything { parts.push(:record(record)) }

  // The caller simplifies the whole schema, which is too slow to repeat at each level.
  if parts.size == 1 { parts.remove(0) } else { intersection(parts) }
}

fn schema_of_rule(rule: Rule) -> Schema {
  match rule {
    :required => :anything  // That's for the record around the value to enforce.
    :forbidden => :nothing
    :kind(:whole) => :whole(Wholes {})
    :kind(:text) => :text(Lengths {})
    :kind(:list) => any_list(Lengths {})
    :kind(:record) => :record(RecordSchema { fields: Map(), others: :anything })
    :one_of(literals) => :one_of(literals)
    :at_least(min) => :whole(Wholes { min })
    :at_most(max) => :whole(Wholes { max })
    :step(spacing) => :whole(Wholes { step: spacing.step, offset: spacing.offset })
    :min_characters(min) => :text(Lengths { min })
    :max_characters(max) => :text(Lengths { max })
    :min_items(min) => any_list(Lengths { min })
    :max_items(max) => any_list(Lengths { max })
  }
}

fn any_list(range: Lengths) -> Schema { :list(ListSchema { items: :anything, lengths: range }) }
