// Puts schemas, contradictions and refusals into words for people. Programs should read the data
// instead.

import error
import json
import ./clashes { Clash }
import ./constraints { Constraint, PathPart, Rule, Spacing, own_rules }
import ./implied { disputed_levels, implied_kind }
import ./refusals { Problem }
import ./schemas { Field, RecordSchema, Schema }
import ./values { Literal }
import ./write_schema { Unwritable }

pub fn describe_schema(schema: Schema) -> Text {
  match schema {
    :anything => "anything"
    :nothing => "nothing"
    :one_of(literals) => describe_literals(literals)
    :whole(_) | :text(_) => kind_and_limits(schema)
    :list(list) if list.lengths.min == 0 and list.lengths.max == 0 => "an empty list"
    :list(list) => "{kind_and_limits(schema)}, each item {describe_schema(list.items)}"
    :record(record) => describe_record(record)
    :any_of([]) => "nothing"
    :any_of(branches) => block("any of", branches.map(branch => describe_schema(branch)))
    :all_of(all) => describe_schema(all.merged)
  }
}

fn kind_and_limits(schema: Schema) -> Text {
  phrases = own_rules(schema).map(rule => describe_rule(rule))
  kind = phrases.first() else panic("the rules of a number, a text or a list begin with its kind")
  if phrases.size == 1 { kind } else { "{kind} ({phrases[1..].join(", ")})" }
}

fn describe_record(record: RecordSchema) -> Text {
  var lines = record.fields.map((name, field) => "{describe_name(name)}: {describe_field(field)}")
  match record.others {
    :anything => {}
    :nothing => lines.push("other fields: forbidden")
    else => lines.push("other fields: {describe_schema(record.others)}")
  }

  if lines.is_empty() { "a record" } else { block("a record", lines) }
}

fn describe_field(field: Field) -> Text {
  match field {
    :required(schema) => "required, {describe_schema(schema)}"
    :optional(schema) => "optional, {describe_schema(schema)}"
    :forbidden => "forbidden"
  }
}

pub fn describe_clash(clash: Clash) -> Text {
  var lines = List<Text>(), stated = Set<(Size, List<PathPart>)>()
  choices = Choices.of(clash.constraints)
  for constraint in clash.constraints {
    // Each source says just once that a place has to be a record or a list.
    var kinds = ""
    for at in disputed_levels(constraint, clash.constraints, depth: clash.path.size) {
      level = constraint.path.get(at) else panic("a disputed level is in the path")
      kind = implied_kind(level) else panic("a disputed level goes into a record or a list")
      around = copy constraint.path.first_items(at)
      if stated.add((constraint.source_index, around)) {
        kinds.add("{describe_path(around)} must be {describe_rule(:kind(kind))}, and ")
      }
    }

    lines.push(describe_in_clash(constraint, choices, preface: kinds))
  }

  place = describe_path(clash.path.map(name => PathPart.field(name)))
  "{place} is impossible:\n{indented(lines)}"
}

// A document can offer several choices for one value. This has the paths to those that a clash
// quotes, by their source and the words for their place.
type Choices { paths: Map<(Size, Text), List<List<PathPart>>> = Map() }

fn Choices.of(constraints: [Constraint]) -> Choices {
  var choices = Choices {}
  for constraint in constraints {
    for at, level in constraint.path {
      path = constraint.path[..at]
      if level is :alternative(_) and path.any(each => each is :part(_)) {
        choices.paths.get_or_insert(place_of(constraint, path), []).push_unique(copy path)
      }
    }
  }

  choices
}

fn place_of(constraint: Constraint, path: [PathPart]) -> (Size, Text) {
  (constraint.source_index, describe_path(path) + describe_alternatives(path, _ => ""))
}

// Numbers the choice at this level of the constraint's path, if it could be taken for another.
fn Choices.label(self, constraint: Constraint, at: Size) -> Text {
  if @paths.is_empty() { return "" }
  path = constraint.path.first_items(at)
  rivals = @paths.get(place_of(constraint, path)) else return ""
  index = rivals.find_where(rival => rival == path) else return ""
  if rivals.size > 1 { " of choice {index + 1}" } else { "" }
}

pub fn describe_constraint(constraint: Constraint) -> Text {
  describe_in_clash(constraint, Choices {}, preface: "")
}

fn describe_in_clash(constraint: Constraint, choices: Choices, preface: Str) -> Text {
  verb = match constraint.rule {
    :required | :forbidden => "is"
    :min_characters(_) | :max_characters(_) | :min_items(_) | :max_items(_) => "must have"
    :kind(_) | :one_of(_) | :at_least(_) | :at_most(_) | :step(_) => "must be"
  }

  source = describe_label(constraint.source)
  subject = describe_path(constraint.path)
  var text = "{source}: {preface}{subject} {verb} {describe_rule(constraint.rule)}"
  text.add(describe_alternatives(constraint.path, at => choices.label(constraint, at)))
  if constraint.path.any(level => level is :other_fields(_)) {
    text.add(" (* is any field that isn't named beside this rule)")
  }

  text
}

// Says which alternatives a path goes through, as the end of a sentence.
fn describe_alternatives(path: [PathPart], label: fn(Size) -> Text) -> Text {
  var text = ""
  for at, level in path {
    if level is :alternative(alternative) {
      place = describe_path(path[..at])
      position = "{alternative.index + 1} of {alternative.count}{label(at)}"
      text.add(", in alternative {position} for {place}")
    }
  }

  text
}

pub fn describe_unwritable(unwritable: Unwritable) -> Text {
  rule = "{describe_path(unwritable.path)} must be {describe_spacing(unwritable.spacing)}"
  "JSON Schema can't say that {rule}{describe_alternatives(unwritable.path, _ => "")}"
}

pub fn describe_problem(problem: Problem) -> Text {
  place = if problem.pointer.is_empty() {
    "the whole text"
  } else {
    describe_label(problem.pointer)
  }

  "{place}: {problem.reason}"
}

fn describe_rule(rule: Rule) -> Text {
  match rule {
    :required => "required"
    :forbidden => "forbidden"
    :kind(:whole) => "a whole number"
    :kind(:text) => "text"
    :kind(:list) => "a list"
    :kind(:record) => "a record"
    :one_of(literals) => describe_literals(literals)
    :at_least(min) => "at least {min}"
    :at_most(max) => "at most {max}"
    :step(spacing) => describe_spacing(spacing)
    :min_characters(min) => "at least {min.with_noun("character", "characters")}"
    :max_characters(max) => "at most {max.with_noun("character", "characters")}"
    :min_items(min) => "at least {min.with_noun("item", "items")}"
    :max_items(max) => "at most {max.with_noun("item", "items")}"
  }
}

fn describe_spacing(spacing: Spacing) -> Text {
  remainder = spacing.offset.floor_mod(spacing.step)
  multiple = "a multiple of {spacing.step}"
  if remainder == 0 { multiple } else { "{remainder} more than {multiple}" }
}

fn describe_literals(literals: [Literal]) -> Text {
  match literals {
    [] => "one of no values"
    [only] => describe_literal(only)
    else => "one of {literals.map(literal => describe_literal(literal)).join(", ")}"
  }
}

fn describe_literal(literal: Literal) -> Text {
  match literal {
    :null => "null"
    :boolean(flag) => "{flag}"
    :whole(number) => "{number}"
    :text(text) => quote(text)
  }
}

// Writes a path as in `volumes[].labels.*`, without its alternatives.
fn describe_path(path: [PathPart]) -> Text {
  var text = ""
  for level in path {
    dot = if text.is_empty() { "" } else { "." }
    match level {
      :field(name) => text.add("{dot}{describe_name(name)}")
      :other_fields(_) => text.add("{dot}*")
      :items => text.add("[]")
      :alternative(_) | :part(_) => {}
    }
  }

  if text.is_empty() { "the value" } else { text }
}

// Quotes a name that could be mistaken for a path or for other words.
fn describe_name(name: Str) -> Text {
  is_plain = name.bytes.all(byte => byte.is_letter() or byte.is_digit() or byte is '_' | '-')
  if is_plain and not name.is_empty() { name } else { quote(name) }
}

// Quotes the source or pointer that begins a line if it's empty, needs an escape or could be taken
// to end sooner than it does.
fn describe_label(name: Str) -> Text {
  quoted = quote(name)
  is_plain = quoted == "\"{name}\"" and not name.contains(": ")
  if is_plain and not name.is_empty() { name } else { quoted }
}

// JSON's escapes leave some characters that a terminal acts on, such as marks of direction.
fn quote(text: Str) -> Text {
  error.printable(json.quote(text), max_bytes: Int.max_value())
}

fn block(title: Str, lines: [Text]) -> Text { "{title} \{\n{indented(lines)}\n}" }

fn indented(lines: [Text]) -> Text { "  " + lines.join("\n").replace("\n", "\n  ") }
