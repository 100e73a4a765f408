// Checks the explanations of random contradictions against a plain reading of their constraints.

import intersect {
  Alternative, Constraint, Field, PathPart, Rule, Schema, boolean, intersection, list, null, record,
  text, whole,
}
import random
import ./generate { schemas_for, some_far_schemas, some_schemas }
import ./support/merging { clashes_of }

test "a clash is real, has no constraint to spare, and quotes its sources truly" {
  check_clashes(schemas_for(each(0..6000)))
}

pub fn check_clashes(inputs: [Schema]) {
  for clash in clashes_of(inputs) {
    expect meaning(clash.constraints) == :nothing
    for at, constraint in clash.constraints {
      expect meaning(clash.constraints[..at] + clash.constraints[at + 1..]) != :nothing
      expect constraint.source == "{constraint.source_index}"
      expect is_written(inputs[constraint.source_index], constraint.path, constraint.rule)
    }
  }
}

test "each impossible required field gets one clash, under its whole path" {
  inputs = schemas_for(each(0..6000))
  expected = if intersection(inputs) is :nothing { impossible_places(inputs) } else { [] }
  expect clashes_of(inputs).map(clash => clash.path) == expected
}

test "a clash begins with the first source that requires each field on its path" {
  inputs = schemas_for(each(0..6000))
  for clash in clashes_of(inputs) {
    var here = copy inputs
    for depth, name in clash.path {
      need = clash.constraints[depth]
      expect need.rule == :required and need.path.size == depth + 1
      expect need.path[depth] == :field(name)
      expect here.find_where(schema => required_names(schema).has(name)) == need.source_index
      here = here.map(schema => schema_of_field(schema, name))
    }
  }
}

test "the random schemas often clash, and often don't" {
  var rng = random.new(0)
  counts = List.filled_by(1000, _ => clashes_of(some_schemas(edit rng)).size)
  expect counts.count(count => count == 0) > 200
  expect counts.count(count => count == 1) > 200
  expect counts.count(count => count > 1) > 50
}

test "the far schemas often clash deep down, in alternatives, and over large numbers" {
  var rng = random.new(0)
  clashes = List.filled_by(1000, _ => some_far_schemas(edit rng)).flat_map(each => clashes_of(each))
  blamed = clashes.flat_map(clash => clash.constraints)
  expect clashes.count(clash => clash.path.size >= 4) > 50
  expect blamed.count(each => each.path.count(level => level is :alternative(_)) >= 2) > 50
  expect blamed.count(each => each.rule is :step(spacing) and spacing.step > 1 << 32) > 5
  expect blamed.count(each => each.rule is :at_least(min) and min > 1 << 62) > 0
  expect blamed.count(each => each.rule is :min_items(min) and min > 1 << 32) > 5
}

// Returns the paths of the deepest required fields that are impossible, or else the empty path. The
// schemas have to contradict each other.
fn impossible_places(schemas: [Schema]) -> List<List<Text>> {
  var places = List<List<Text>>()
  for name in Set.of(schemas.flat_map(schema => required_names(schema))) {
    inner = schemas.map(schema => schema_of_field(schema, name))
    if intersection(inner) is not :nothing { continue }
    for place in impossible_places(inner) { places.push([name] + place) }
  }

  if places.is_empty() { [[]] } else { places }
}

fn required_names(schema: Schema) -> List<Text> {
  :record(fields) = schema else return []
  fields.fields.keys().filter(name => fields.fields[name] is :required(_))
}

fn schema_of_field(schema: Schema, name: Text) -> Schema {
  :record(fields) = schema else return :anything
  match fields.fields.get(name) {
    some(:required(inner) | :optional(inner)) => inner
    some(:forbidden) => :nothing
    none => fields.others
  }
}

// Someone who reads `:loosely` thinks that a rule on a field or on items lets any other kind of
// value pass, unless it requires the field.
pub type Reading = strictly | loosely

// The values that meet all the constraints, whose paths agree up to `depth`.
pub fn meaning(constraints: [Constraint], reading: Reading = :strictly, depth: Size = 0) -> Schema {
  rules = constraints.filter(each => each.path.size == depth).map(each => each.rule)
  levels = Set.of(constraints.filter_map(each => (each.source_index, try each.path.get(depth))))
  inside = levels.map(((source_index, level)) => {
    own = constraints.filter(each => each.source_index == source_index)
    meaning_of_level(own, reading, depth, level)
  })

  intersection(rules.map(rule => meaning_of_rule(rule)) + inside)
}

// The constraints are from one source.
fn meaning_of_level(own: [Constraint], reading: Reading, depth: Size, level: PathPart) -> Schema {
  inner = meaning_inside(own, reading, depth, level)
  (strict, other_kind): (Schema, Schema) = match level {
    :field(name) if own.any(each => each.rule is :required and each.path[depth..] == [level]) =>
      return record([(name, :required(inner))])
    :field(name) => (record([(name, :optional(inner))]), list(:anything))
    :other_fields(named) =>
      (record(named.map(name => (name[..], Field.optional(:anything))), inner), list(:anything))
    :items => (list(inner), record([]))
    :part(_) => return inner
    :alternative(alternative) => return :any_of(List.filled_by(alternative.count, index => {
      if index == alternative.index { return inner }
      meaning_inside(own, reading, depth, :alternative(Alternative { ..alternative, index }))
    }))
  }

  match reading {
    :strictly => strict
    :loosely => :any_of([strict, other_kind, null(), boolean(), whole(), text()])
  }
}

fn meaning_inside(own: [Constraint], reading: Reading, depth: Size, level: PathPart) -> Schema {
  meaning(own.filter(each => each.path.get(depth) == level), reading, depth + 1)
}

table meaning_of_rule(rule: Rule) -> Schema {
  :required            => :anything
  :forbidden           => :nothing
  :kind(:whole)        => whole()
  :kind(:text)         => text()
  :kind(:list)         => list(:anything)
  :kind(:record)       => record([])
  :one_of(literals)    => :one_of(literals)
  :at_least(min)       => whole(min: min)
  :at_most(max)        => whole(max: max)
  :step(spacing)       => whole(step: spacing.step, offset: spacing.offset)
  :min_characters(min) => text(min_length: min)
  :max_characters(max) => text(max_length: max)
  :min_items(min)      => list(:anything, min_length: min)
  :max_items(max)      => list(:anything, max_length: max)
}

// Follows the path into the schema, and looks for the rule there.
pub fn is_written(schema: Schema, path: [PathPart], rule: Rule) -> Bool {
  level = path.first() else return has_rule(schema, rule)
  match (schema, level) {
    (:all_of(all), :part(0)) if all.parts.is_empty() => is_written(all.merged, path[1..], rule)
    (:all_of(all), :part(index)) => is_written(all.parts[index], path[1..], rule)
    (:all_of(all), _) => all.record is some(fields) and is_written(:record(fields), path, rule)
    (:record(fields), :field(name)) => match fields.fields.get(name) {
      some(:required(_)) if path.size == 1 and rule is :required => true
      some(:required(inner) | :optional(inner)) => is_written(inner, path[1..], rule)
      some(:forbidden) => path.size == 1 and rule is :forbidden
      none => false
    }
    (:record(fields), :other_fields(named)) =>
      fields.fields.keys() == named.value and is_written(fields.others, path[1..], rule)
    (:list(items), :items) => is_written(items.items, path[1..], rule)
    (:any_of(branches), :alternative(alternative)) => alternative.count == branches.size
      and is_written(branches[alternative.index], path[1..], rule)
    else => false
  }
}

fn has_rule(schema: Schema, rule: Rule) -> Bool {
  match (schema, rule) {
    (:nothing, :forbidden) => true
    (:all_of(all), :kind(:record)) => all.record is not none
    (:any_of(branches), :forbidden) => branches.is_empty()
    (:whole(_), :kind(:whole)) | (:text(_), :kind(:text)) => true
    (:list(_), :kind(:list)) | (:record(_), :kind(:record)) => true
    (:one_of(written), :one_of(quoted)) => written == quoted
    (:whole(range), :at_least(min)) => range.min == min
    (:whole(range), :at_most(max)) => range.max == max
    (:whole(range), :step(spacing)) => range.step == spacing.step and range.offset == spacing.offset
    (:text(range), :min_characters(min)) => range.min == min
    (:text(range), :max_characters(max)) => range.max == max
    (:list(items), :min_items(min)) => items.lengths.min == min
    (:list(items), :max_items(max)) => items.lengths.max == max
    else => false
  }
}
