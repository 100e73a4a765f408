// Reads the printed explanations of random contradictions back, as a user would have to.

import intersect { Alternative, Constraint, Literal, PathPart, Rule, Spacing }
import ./blame { meaning }
import ./clashes { clashes_of }
import ./generate { schemas_for }

test "a clash's words give back its place and each of its constraints" {
  for clash in clashes_of(schemas_for(each(0..6000))) {
    printed = "{clash}"
    lines = printed.lines()
    expect lines[0].strip_suffix(" is impossible:") is some(place)
      and read_place(place) == clash.path.map(name => PathPart.field(name))
    expect lines[1..].map(line => read_line(line).constraint)
      == clash.constraints.map(each => as_read(each))
  }
}

test "the words clash even if a rule on a field isn't taken to ask for a record" {
  for clash in clashes_of(schemas_for(each(0..6000))) {
    printed = "{clash}"
    var told = copy clash.constraints
    for at, line in printed.lines()[1..] {
      constraint = clash.constraints[at]
      for (place, rule) in read_line(line).preface {
        // The words are about the place as it is in the constraint's own alternatives.
        levels = List
          .filled_by(constraint.path.size, level => level)
          .filter(level => constraint.path[level] is not :alternative(_))
        path = copy constraint.path[..levels[place.size]]
        expect as_read(Constraint { ..constraint, path }).path
            .filter(level => level is not :alternative(_))
          == place
        expect rule == :kind(if constraint.path[path.size] is :items { :list } else { :record })
        told.push(Constraint { ..constraint, path, rule })
      }
    }

    expect meaning(told, :loosely) == :nothing
  }
}

// The words don't list the names that `*` leaves out, and give a step's smallest offset.
fn as_read(constraint: Constraint) -> Constraint {
  path = constraint.path.map(level => if level is :other_fields(_) {
    :other_fields(Frozen.of([]))
  } else {
    level
  })

  rule: Rule = if constraint.rule is :step(spacing) {
    :step(Spacing { ..spacing, offset: spacing.offset.floor_mod(spacing.step) })
  } else {
    constraint.rule
  }

  Constraint { ..constraint, path, rule }
}

// `preface` is what the line first says about the places around its constraint.
data Line { preface: List<(List<PathPart>, Rule)>, constraint: Constraint }

fn read_line(line: Str) -> Line {
  (source, rest) = halves(line.trim_prefix("  "), ": ")
  star_note = " (* is any field that {source} doesn't name)"
  expect rest.contains("*") == rest.ends_with(star_note)

  clauses = rest.trim_suffix(star_note).split_text(", in alternative ").list()
  sentences = clauses[0].split_text(", and ").map(sentence => read_subject(sentence))
  (place, words) = sentences[sentences.size - 1]
  var path = read_place(place)
  for outer_count, clause in clauses[1..] {
    (numbers, where_words) = halves(clause, " for ")
    (position, count) = halves(numbers, " of ")
    around = read_place(where_words)
    expect read_place(place).first_items(around.size) == around

    alternative = Alternative { index: number(position) - 1, count: number(count) }
    path.insert(around.size + outer_count, :alternative(alternative))
  }

  Line {
    preface: sentences[..sentences.size - 1].map(each => (read_place(each.0), read_rule(each.1))),
    constraint: Constraint { source, source_index: number(source), path, rule: read_rule(words) },
  }
}

// Returns the place that a sentence begins with, and the words after it.
fn read_subject(sentence: Str) -> (Str, Str) {
  if sentence.strip_prefix("the value ") is some(rest) { return ("the value", rest) }
  halves(sentence, " ")
}

fn read_place(place: Str) -> List<PathPart> {
  var path = List<PathPart>()
  if place == "the value" { return path }
  for part in place.split('.') {
    (name, _) = part.cut('[')
    if name == "*" {
      path.push(:other_fields(Frozen.of([])))
    } else if name != "" {
      path.push(:field(name))
    }

    path.grow_by(part.count("[]"), :items)
  }

  path
}

fn read_rule(words: Str) -> Rule {
  if words.strip_prefix("must be one of ") is some(choices) {
    if choices == "no values" { return :one_of([]) }
    return :one_of(choices.split_text(", ").map(choice => read_literal(choice)))
  }

  match words.words().list() {
    ["is", "required"] => :required
    ["is", "forbidden"] => :forbidden
    ["must", "be", "a", "whole", "number"] => :kind(:whole)
    ["must", "be", "text"] => :kind(:text)
    ["must", "be", "a", "list"] => :kind(:list)
    ["must", "be", "a", "record"] => :kind(:record)
    ["must", "be", "at", "least", min] => :at_least(number(min))
    ["must", "be", "at", "most", max] => :at_most(number(max))
    ["must", "be", "a", "multiple", "of", step] => :step(Spacing { step: number(step), offset: 0 })
    ["must", "be", offset, "more", "than", "a", "multiple", "of", step] =>
      :step(Spacing { step: number(step), offset: number(offset) })
    ["must", "have", "at", "least", min, "character" | "characters"] => :min_characters(number(min))
    ["must", "have", "at", "most", max, "character" | "characters"] => :max_characters(number(max))
    ["must", "have", "at", "least", min, "item" | "items"] => :min_items(number(min))
    ["must", "have", "at", "most", max, "item" | "items"] => :max_items(number(max))
    ["must", "be", only] => :one_of([read_literal(only)])
    else => panic("unknown words: {words}")
  }
}

fn read_literal(word: Str) -> Literal {
  match word {
    "null" => :null
    "true" | "false" => :boolean(word == "true")
    else => if word.starts_with("\"") { :text(word.trim_chars("\"")) } else { :whole(number(word)) }
  }
}

fn number(word: Str) -> Int {
  word.replace(",", "").to_int() else panic("not a number: {word}")
}

fn halves(text: Str, separator: Str) -> (Str, Str) {
  (before, after) = text.cut_text(separator)
  (before, after else panic("expected \"{separator}\" in: {text}"))
}
