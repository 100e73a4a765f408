// Checks the explanations of random contradictions against a plain reading of their constraints.

import ./clashes { clashes_of }
import ./generate { some_schemas }
import intersect {
  Constraint, Field, PathPart, Rule, Schema, intersection, list, record, text, whole,
}
import random

test "a clash is real, has no constraint to spare, and quotes its sources truly" {
  var rng = random.new(each(0..3000))
  inputs = some_schemas(edit rng)
  for clash in clashes_of(inputs) {
    expect meaning(clash.constraints) == :nothing
    for at, constraint in clash.constraints {
      expect meaning(clash.constraints[..at] + clash.constraints[at + 1..]) != :nothing
      expect constraint.source == "{constraint.source_index}"
      expect is_written(inputs[constraint.source_index], constraint.path, constraint.rule)
    }
  }
}

test "the random schemas often clash, and often don't" {
  var rng = random.new(0)
  counts = List.filled_by(1000, _ => clashes_of(some_schemas(edit rng)).size)
  expect counts.count(count => count == 0) > 200
  expect counts.count(count => count == 1) > 200
  expect counts.count(count => count > 1) > 50
}

// The values that meet all the constraints, whose paths agree up to `depth`.
fn meaning(constraints: [Constraint], depth: Size = 0) -> Schema {
  intersection(constraints.map(constraint => {
    level = constraint.path.get(depth) else return meaning_of_rule(constraint.rule)
    own = constraints.filter(each => each.source_index == constraint.source_index)
    inner = meaning_inside(own, depth, level)
    match level {
      :field(name) if constraint.rule is :required and constraint.path.size == depth + 1 =>
        record([(name, :required(inner))])
      :field(name) => record([(name, :optional(inner))])
      :other_fields(named) =>
        record(named.map(name => (name[..], Field.optional(:anything))), others: inner)
      :items => list(inner)
      :alternative(alternative) => :any_of(List.filled_by(alternative.count, index => {
        meaning_inside(own, depth, :alternative(intersect.Alternative { ..alternative, index }))
      }))
    }
  }))
}

fn meaning_inside(constraints: [Constraint], depth: Size, level: PathPart) -> Schema {
  meaning(constraints.filter(each => each.path.get(depth) == level), depth + 1)
}

table meaning_of_rule(rule: Rule) -> Schema {
  :required            => :anything
  :forbidden           => :nothing
  :kind(:whole)        => whole()
  :kind(:text)         => text()
  :kind(:list)         => list(:anything)
  :kind(:record)       => record([])
  :one_of(literals)    => :one_of(literals)
  :at_least(min)       => whole(min: min)
  :at_most(max)        => whole(max: max)
  :step(spacing)       => whole(step: spacing.step, offset: spacing.offset)
  :min_characters(min) => text(min_length: min)
  :max_characters(max) => text(max_length: max)
  :min_items(min)      => list(:anything, min_length: min)
  :max_items(max)      => list(:anything, max_length: max)
}

// Follows the path into the schema, and looks for the rule there.
fn is_written(schema: Schema, path: [PathPart], rule: Rule) -> Bool {
  level = path.first() else return has_rule(schema, rule)
  match (schema, level) {
    (:record(fields), :field(name)) => match fields.fields.get(name) {
      some(:required(_)) if path.size == 1 and rule is :required => true
      some(:required(inner) | :optional(inner)) => is_written(inner, path[1..], rule)
      some(:forbidden) => path.size == 1 and rule is :forbidden
      none => false
    }
    (:record(fields), :other_fields(named)) =>
      fields.fields.keys() == named and is_written(fields.others, path[1..], rule)
    (:list(items), :items) => is_written(items.items, path[1..], rule)
    (:any_of(branches), :alternative(alternative)) => alternative.count == branches.size
      and is_written(branches[alternative.index], path[1..], rule)
    else => false
  }
}

fn has_rule(schema: Schema, rule: Rule) -> Bool {
  match (schema, rule) {
    (:nothing, :forbidden) => true
    (:any_of(branches), :forbidden) => branches.is_empty()
    (:whole(_), :kind(:whole)) | (:text(_), :kind(:text)) => true
    (:list(_), :kind(:list)) | (:record(_), :kind(:record)) => true
    (:one_of(written), :one_of(quoted)) => written == quoted
    (:whole(range), :at_least(min)) => range.min == min
    (:whole(range), :at_most(max)) => range.max == max
    (:whole(range), :step(spacing)) => range.step == spacing.step and range.offset == spacing.offset
    (:text(range), :min_characters(min)) => range.min == min
    (:text(range), :max_characters(max)) => range.max == max
    (:list(items), :min_items(min)) => items.lengths.min == min
    (:list(items), :max_items(max)) => items.lengths.max == max
    else => false
  }
}
