// What it means for a constraint to quote its source truly. Only claims use this.

import ./all_of { quoted_parts }
import ./clashes { Source }
import ./constraints { Constraint, PathPart, Rule }
import ./schemas { Schema, record_in }

pub spec fn are_quoted_from(sources: [Source], constraints: [Constraint]) -> Bool {
  every constraint in constraints { is_quoted_from(sources, constraint) }
}

// True if the constraint is in the source that it blames, at the place that it names.
spec fn is_quoted_from(sources: [Source], constraint: Constraint) -> Bool {
  sources.get(constraint.source_index) is some(source)
    and source.name == constraint.source
    and is_written_in(source.schema, constraint)
}

pub spec fn is_written_in(top: Schema, constraint: Constraint) -> Bool {
  path = constraint.path
  if constraint.rule is :required {
    path.last() is some(:field(name))
      and schema_along(top, path[..path.size - 1]) is some(around)
      and record_in(around) is some(record)
      and record.fields.get(name) is some(:required(_))
  } else {
    schema_along(top, path) is some(schema) and states(schema, constraint.rule)
  }
}

// Returns what's written at the end of the path, or none if there's no such place.
pub spec fn schema_along(top: Schema, path: [PathPart]) -> Schema? {
  level = path.last() else return top
  schema_inside(try schema_along(top, path[..path.size - 1]), level)
}

pub spec fn schema_inside(schema: Schema, level: PathPart) -> Schema? {
  match (schema, level) {
    (_, :field(name)) => match try (try record_in(schema)).fields.get(name) {
      :required(inner) | :optional(inner) => inner
      :forbidden => Schema.nothing
    }
    (_, :other_fields(named))
      if record_in(schema) is some(record) and named == record.fields.keys() => record.others
    (:list(list), :items) => list.items
    (:any_of(branches), :alternative(alternative)) if alternative.count == branches.size =>
      branches[alternative.index]
    (:all_of(all), :part(index)) => quoted_parts(all).get(index)
    else => none
  }
}

// True if the schema itself has the rule, with the numbers just as they were written.
pub spec fn states(schema: Schema, rule: Rule) -> Bool {
  match (schema, rule) {
    (:nothing, :forbidden) => true
    (:any_of(branches), :forbidden) => branches.is_empty()
    (:whole(_), :kind(:whole)) | (:text(_), :kind(:text)) => true
    (:list(_), :kind(:list)) => true
    (_, :kind(:record)) => record_in(schema) is not none
    (:one_of(written), :one_of(quoted)) => written == quoted
    (:whole(range), :at_least(min)) => range.min == min
    (:whole(range), :at_most(max)) => range.max == max
    (:whole(range), :step(spacing)) => range.step == spacing.step and range.offset == spacing.offset
    (:text(range), :min_characters(min)) => range.min == min
    (:text(range), :max_characters(max)) => range.max == max
    (:list(list), :min_items(min)) => list.lengths.min == min
    (:list(list), :max_items(max)) => list.lengths.max == max
    else => false
  }
}
