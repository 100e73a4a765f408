// A plain reading of a clash's constraints. It stays apart from src/rebuild.stet and
// src/quoting.stet, however alike they look, so that one slip can't change both.

import intersect {
  Alternative, Constraint, Field, PathPart, Rule, Schema, boolean, intersection, list, null, record,
  text, whole,
}
import ./merging { clashes_of }

// Checks that each clash is real, has no constraint to spare, and quotes its sources truly.
pub fn check_clashes(inputs: [Schema]) {
  for clash in clashes_of(inputs) {
    expect meaning(clash.constraints) == :nothing
    for at, constraint in clash.constraints {
      expect meaning(clash.constraints[..at] + clash.constraints[at + 1..]) != :nothing
      expect constraint.source == "{constraint.source_index}"
      expect is_written(inputs[constraint.source_index], constraint.path, constraint.rule)
    }
  }
}

// Someone who reads `:loosely` thinks that a rule on a field or on items lets any other kind of
// value pass, unless it requires the field.
pub type Reading = strictly | loosely

// The values that meet all the constraints, whose paths agree up to `depth`.
pub fn meaning(constraints: [Constraint], reading: Reading = :strictly, depth: Size = 0) -> Schema {
  rules = constraints.filter(each => each.path.size == depth).map(each => each.rule)
  levels = Set.of(constraints.filter_map(each => (each.source_index, try each.path.get(depth))))
  inside = levels.map(((source_index, level)) => {
    own = constraints.filter(each => each.source_index == source_index)
    meaning_of_level(own, reading, depth, level)
  })

  intersection(rules.map(rule => meaning_of_rule(rule)) + inside)
}

// The constraints are from one source.
fn meaning_of_level(own: [Constraint], reading: Reading, depth: Size, level: PathPart) -> Schema {
  inner = meaning_inside(own, reading, depth, level)
  (strict, other_kind): (Schema, Schema) = match level {
    :field(name) if own.any(each => each.rule is :required and each.path[depth..] == [level]) =>
      return record([(name, :required(inner))])
    :field(name) => (record([(name, :optional(inner))]), list(:anything))
    :other_fields(named) =>
      (record(named.map(name => (name[..], Field.optional(:anything))), inner), list(:anything))
    :items => (list(inner), record([]))
    :part(_) => return inner
    :alternative(alternative) => return :any_of(List.filled_by(alternative.count, index => {
      if index == alternative.index { return inner }
      meaning_inside(own, reading, depth, :alternative(Alternative { ..alternative, index }))
    }))
  }

  match reading {
    :strictly => strict
    :loosely => :any_of([strict, other_kind, null(), boolean(), whole(), text()])
  }
}

fn meaning_inside(own: [Constraint], reading: Reading, depth: Size, level: PathPart) -> Schema {
  meaning(own.filter(each => each.path.get(depth) == level), reading, depth + 1)
}

table meaning_of_rule(rule: Rule) -> Schema {
  :required            => :anything
  :forbidden           => :nothing
  :kind(:whole)        => whole()
  :kind(:text)         => text()
  :kind(:list)         => list(:anything)
  :kind(:record)       => record([])
  :one_of(literals)    => :one_of(literals)
  :at_least(min)       => whole(min: min)
  :at_most(max)        => whole(max: max)
  :step(spacing)       => whole(step: spacing.step, offset: spacing.offset)
  :min_characters(min) => text(min_length: min)
  :max_characters(max) => text(max_length: max)
  :min_items(min)      => list(:anything, min_length: min)
  :max_items(max)      => list(:anything, max_length: max)
}

// Follows the path into the schema, and looks for the rule there.
pub fn is_written(schema: Schema, path: [PathPart], rule: Rule) -> Bool {
  level = path.first() else return has_rule(schema, rule)
  match (schema, level) {
    (:all_of(all), :part(0)) if all.parts.is_empty() => is_written(all.merged, path[1..], rule)
    (:all_of(all), :part(index)) => is_written(all.parts[index], path[1..], rule)
    (:all_of(all), _) => all.record is some(fields) and is_written(:record(fields), path, rule)
    (:record(fields), :field(name)) => match fields.fields.get(name) {
      some(:required(_)) if path.size == 1 and rule is :required => true
      some(:required(inner) | :optional(inner)) => is_written(inner, path[1..], rule)
      some(:forbidden) => path.size == 1 and rule is :forbidden
      none => false
    }
    (:record(fields), :other_fields(named)) =>
      fields.fields.keys() == named.value and is_written(fields.others, path[1..], rule)
    (:list(items), :items) => is_written(items.items, path[1..], rule)
    (:any_of(branches), :alternative(alternative)) => alternative.count == branches.size
      and is_written(branches[alternative.index], path[1..], rule)
    else => false
  }
}

fn has_rule(schema: Schema, rule: Rule) -> Bool {
  match (schema, rule) {
    (:nothing, :forbidden) => true
    (:all_of(all), :kind(:record)) => all.record is not none
    (:any_of(branches), :forbidden) => branches.is_empty()
    (:whole(_), :kind(:whole)) | (:text(_), :kind(:text)) => true
    (:list(_), :kind(:list)) | (:record(_), :kind(:record)) => true
    (:one_of(written), :one_of(quoted)) => written == quoted
    (:whole(range), :at_least(min)) => range.min == min
    (:whole(range), :at_most(max)) => range.max == max
    (:whole(range), :step(spacing)) => range.step == spacing.step and range.offset == spacing.offset
    (:text(range), :min_characters(min)) => range.min == min
    (:text(range), :max_characters(max)) => range.max == max
    (:list(items), :min_items(min)) => items.lengths.min == min
    (:list(items), :max_items(max)) => items.lengths.max == max
    else => false
  }
}
