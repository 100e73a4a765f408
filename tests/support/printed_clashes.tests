// Reads a printed clash back, as a user would have to.

import intersect { Alternative, Clash, Constraint, Literal, PathPart, Rule, Spacing }

// Returns the printed lines, and checks that they give back the clash's place and constraints.
pub fn read_clash(clash: Clash) -> List<Line> {
  printed = "{clash}"
  expect printed.lines()[0].strip_suffix(" is impossible:") is some(place)
    and read_place(place) == clash.path.map(name => PathPart.field(name))

  lines = printed.lines()[1..].map(line => read_line(line))
  expect lines.map(line => without_parts(line.constraint))
    == clash.constraints.map(each => without_parts(as_read(each)))
  lines
}

// The words number the choices that they quote, and not a document's parts.
fn without_parts(constraint: Constraint) -> Constraint {
  Constraint { ..constraint, path: constraint.path.filter(level => level is not :part(_)) }
}

// The words don't list the names that `*` leaves out, and give a step's smallest offset.
fn as_read(constraint: Constraint) -> Constraint {
  path = constraint.path.map(level => if level is :other_fields(_) {
    :other_fields(Frozen.of([]))
  } else {
    level
  })

  rule: Rule = if constraint.rule is :step(spacing) {
    :step(Spacing { ..spacing, offset: spacing.offset.floor_mod(spacing.step) })
  } else {
    constraint.rule
  }

  Constraint { ..constraint, path, rule }
}

// `preface` is what the line first says about the places around its constraint.
pub data Line { preface: List<(List<PathPart>, Rule)>, constraint: Constraint }

// Returns all that the line says. `left_out` has the names that each `*` doesn't stand for.
pub fn Line.statements(self, take left_out: List<List<Text>>) -> List<Constraint> {
  var path = copy @constraint.path
  for edit level in path {
    if level is :other_fields(_) { level = :other_fields(Frozen.of(left_out.remove(0))) }
  }

  var said: List<Constraint> = [Constraint { ..@constraint, path }]
  levels = List.filled_by(path.size, at => at).filter(at => goes_inside(path[at]))
  for (place, rule) in @preface {
    // The words are about the place as it is in the constraint's own alternatives.
    end = levels[place.size]
    expect @constraint.path[..end].filter(level => goes_inside(level)) == place
    expect rule == :kind(if path[end] is :items { :list } else { :record })
    said.push(Constraint { ..@constraint, path: copy path[..end], rule })
  }

  said
}

fn goes_inside(level: PathPart) -> Bool { level is not :alternative(_) | :part(_) }

fn read_line(line: Str) -> Line {
  (source, rest) = halves(line.trim_prefix("  "), ": ")
  star_note = " (* is any field that isn't named beside this rule)"
  statement = rest.trim_suffix(star_note)
  expect statement.contains("*") == rest.ends_with(star_note)

  clauses = statement.split_text(", in alternative ").list()
  sentences = clauses[0].split_text(", and ").map(sentence => read_subject(sentence))
  (place, words) = sentences[sentences.size - 1]
  subject = read_place(place)
  var path = copy subject
  for clause in clauses[1..] {
    (numbers, where_words) = halves(clause, " for ")
    around = read_place(where_words)
    expect subject.first_items(around.size) == around

    inside = path.split_off(path.size - (subject.size - around.size))
    path += read_alternative(numbers) + inside
  }

  Line {
    preface: sentences[..sentences.size - 1].map(each => (read_place(each.0), read_rule(each.1))),
    constraint: Constraint { source, source_index: number(source), path, rule: read_rule(words) },
  }
}

// Reads "1 of 2", or "1 of 2 of choice 3". A choice that has a number becomes a part of its own.
fn read_alternative(words: Str) -> List<PathPart> {
  (numbers, choice) = words.cut_text(" of choice ")
  (position, count) = halves(numbers, " of ")
  level = PathPart.alternative(Alternative { index: number(position) - 1, count: number(count) })
  if choice is some(label) { [:part(number(label)), level] } else { [level] }
}

// Returns the place that a sentence begins with, and the words after it.
fn read_subject(sentence: Str) -> (Str, Str) {
  if sentence.strip_prefix("the value ") is some(rest) { return ("the value", rest) }
  halves(sentence, " ")
}

fn read_place(place: Str) -> List<PathPart> {
  var path = List<PathPart>()
  if place == "the value" { return path }
  for part in place.split('.') {
    (name, _) = part.cut('[')
    if name == "*" {
      path.push(:other_fields(Frozen.of([])))
    } else if name != "" {
      path.push(:field(name))
    }

    path.grow_by(part.count("[]"), :items)
  }

  path
}

fn read_rule(words: Str) -> Rule {
  if words.strip_prefix("must be one of ") is some(choices) {
    if choices == "no values" { return :one_of([]) }
    return :one_of(choices.split_text(", ").map(choice => read_literal(choice)))
  }

  match words.words().list() {
    ["is", "required"] => :required
    ["is", "forbidden"] => :forbidden
    ["must", "be", "a", "whole", "number"] => :kind(:whole)
    ["must", "be", "text"] => :kind(:text)
    ["must", "be", "a", "list"] => :kind(:list)
    ["must", "be", "a", "record"] => :kind(:record)
    ["must", "be", "at", "least", min] => :at_least(number(min))
    ["must", "be", "at", "most", max] => :at_most(number(max))
    ["must", "be", "a", "multiple", "of", step] => :step(Spacing { step: number(step), offset: 0 })
    ["must", "be", offset, "more", "than", "a", "multiple", "of", step] =>
      :step(Spacing { step: number(step), offset: number(offset) })
    ["must", "have", "at", "least", min, "character" | "characters"] => :min_characters(number(min))
    ["must", "have", "at", "most", max, "character" | "characters"] => :max_characters(number(max))
    ["must", "have", "at", "least", min, "item" | "items"] => :min_items(number(min))
    ["must", "have", "at", "most", max, "item" | "items"] => :max_items(number(max))
    ["must", "be", only] => :one_of([read_literal(only)])
    else => panic("unknown words: {words}")
  }
}

fn read_literal(word: Str) -> Literal {
  match word {
    "null" => :null
    "true" | "false" => :boolean(word == "true")
    else => if word.starts_with("\"") { :text(word.trim_chars("\"")) } else { :whole(number(word)) }
  }
}

fn number(word: Str) -> Int {
  word.replace(",", "").to_int() else panic("not a number: {word}")
}

fn halves(text: Str, separator: Str) -> (Str, Str) {
  (before, after) = text.cut_text(separator)
  (before, after else panic("expected \"{separator}\" in: {text}"))
}
