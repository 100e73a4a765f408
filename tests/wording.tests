// The printed words of schemas and clashes: first by examples, and then by reading random ones
// back.

import intersect {
  Constraint, Schema, Value, boolean, list, null, one_of_texts, read_schema, record, text, whole,
}
import random { Rng }
import ./support/clash_model { is_written, meaning }
import ./support/merging { clashes_of, contradiction_of, explanation_of, named, read_named }
import ./support/printed_clashes { read_clash }
import ./support/random_documents { some_document, some_record, with_unions }
import ./support/random_schemas { schemas_for }

test "a schema is written out with its nesting" {
  schema = record(
    [
      ("count", :required(whole(1, 9, step: 3, offset: -1))),
      ("tags", :optional(list(text(max_length: 1), min_length: 2))),
      ("a.b", :required(:any_of([null(), record([], others: boolean()), list(:nothing, 0, 0)]))),
      ("debug", :forbidden),
    ],
    others: :nothing,
  )

  expect "{schema}" == """
    a record \{
      count: required, a whole number (at least 1, at most 9, 2 more than a multiple of 3)
      tags: optional, a list (at least 2 items), each item text (at most 1 character)
      "a.b": required, any of \{
        null
        a record \{
          other fields: one of false, true
        }
        an empty list
      }
      debug: forbidden
      other fields: forbidden
    }
    """
}

test "a contradiction names each constraint's source and place" {
  ours = record([("tags", :required(list(text(3), min_length: 1)))], others: :nothing)
  theirs = record([("tags", :optional(list(one_of_texts(["a", "\n"])))), ("x", :required(whole()))])
  expect explanation_of(named([("ours", ours), ("theirs", theirs)])) == """
    tags is impossible:
      ours: tags is required
      ours: tags must have at least 1 item
      ours: tags[] must have at least 3 characters
      theirs: tags[] must be one of "a", "\\n"
    x is impossible:
      theirs: x is required
      ours: * is forbidden (* is any field that isn't named beside this rule)
    """
}

test "a constraint says which alternative it's in" {
  ours: Schema = :any_of([text(), whole(step: 4)])
  theirs = whole(step: 2, offset: 1)
  expect explanation_of(named([("ours", ours), ("theirs", theirs)])) == """
    the value is impossible:
      ours: the value must be text, in alternative 1 of 2 for the value
      ours: the value must be a multiple of 4, in alternative 2 of 2 for the value
      theirs: the value must be 1 more than a multiple of 2
    """
}

test "a heading has the whole path, and each alternative is named with its place" {
  sizes: Schema = :any_of([whole(max: 1), list(:any_of([null(), text(max_length: 2)]), 1)])
  ours = record([
    ("disk", :required(record([("a b", :required(record([("sizes", :required(sizes))])))]))),
  ])
  theirs = record([], others: record([], others: record([("sizes", :optional(list(text(3))))])))
  expect explanation_of(named([("ours", ours), ("theirs", theirs)])) == """
    disk."a b".sizes is impossible:
      ours: disk is required
      ours: disk."a b" is required
      ours: disk."a b".sizes is required
      ours: disk."a b".sizes must be a whole number, in alternative 1 of 2 for disk."a b".sizes
      ours: disk."a b".sizes must have at least 1 item, in alternative 2 of 2 for disk."a b".sizes
      ours: disk."a b".sizes[] must be null, in alternative 2 of 2 for disk."a b".sizes, in alternative 1 of 2 for disk."a b".sizes[]
      ours: disk."a b".sizes[] must have at most 2 characters, in alternative 2 of 2 for disk."a b".sizes, in alternative 2 of 2 for disk."a b".sizes[]
      theirs: *.*.sizes must be a list, and *.*.sizes[] must have at least 3 characters (* is any field that isn't named beside this rule)
    """
}

test "a rule on a field says that it needs a record, if that's part of the clash" {
  ours: Schema = :any_of([null(), record([("memory", :required(whole(min: 128)))])])
  theirs = record([("memory", :optional(whole(max: 5)))])
  expect explanation_of(named([("ours", ours), ("theirs", theirs)])) == """
    the value is impossible:
      ours: the value must be null, in alternative 1 of 2 for the value
      ours: memory is required, in alternative 2 of 2 for the value
      ours: memory must be at least 128, in alternative 2 of 2 for the value
      theirs: the value must be a record, and memory must be at most 5
    """
}

test "a rule on items says that it needs a list, once and at its own place" {
  either: Schema = :any_of([text(), list(:any_of([whole(max: 1), whole(min: 9)]), min_length: 1)])
  ours = record([("ports", :required(either)), ("tag", :optional(null()))])
  theirs = record([("ports", :optional(list(whole(2, 8))))])
  expect explanation_of(named([("ours", ours), ("theirs", theirs)])) == """
    ports is impossible:
      ours: ports is required
      ours: ports must be text, in alternative 1 of 2 for ports
      ours: ports must have at least 1 item, in alternative 2 of 2 for ports
      ours: ports[] must be at most 1, in alternative 2 of 2 for ports, in alternative 1 of 2 for ports[]
      ours: ports[] must be at least 9, in alternative 2 of 2 for ports, in alternative 2 of 2 for ports[]
      theirs: ports must be a list, and ports[] must be at least 2
      theirs: ports[] must be at most 8
    """
}

test "it doesn't say so because of a rule on another field" {
  ours: Schema = :any_of([
    record([("a", :required(record([("x", :required(null()))])))]),
    record([("b", :required(null()))]),
  ])
  theirs = record([("a", :optional(record([("x", :forbidden)]))), ("b", :optional(text()))])
  expect not explanation_of(named([("ours", ours), ("theirs", theirs)]))
    .contains("must be a record")
}

test "a closed variant's * takes in a field that's named beside the union" {
  team = `{"type":"object","required":["kind"],"properties":{"name":{"type":"string"}},"oneOf":[`
    + `{"properties":{"kind":{"const":"a"}},"additionalProperties":false},`
    + `{"properties":{"kind":{"const":"b"}},"additionalProperties":false}]}`
  policy = `{"type":"object","required":["name"]}`
  contradiction = contradiction_of(read_named([("team", team), ("policy", policy)]))
  expect "{contradiction}" == """
    the value is impossible:
      team: * is forbidden, in alternative 1 of 2 for the value (* is any field that isn't named beside this rule)
      team: * is forbidden, in alternative 2 of 2 for the value (* is any field that isn't named beside this rule)
      policy: name is required
    """
}

test "a closed record's * takes in a field that only its variant names" {
  team = `{"type":"object","required":["kind"],"properties":{"kind":true},`
    + `"additionalProperties":false,"oneOf":[`
    + `{"properties":{"kind":{"const":"disk"},"size":{"type":"integer"}}},`
    + `{"properties":{"kind":{"const":"memory"}}}]}`
  policy = `{"type":"object","required":["size"]}`
  contradiction = contradiction_of(read_named([("team", team), ("policy", policy)]))
  expect "{contradiction}" == """
    size is impossible:
      policy: size is required
      team: * is forbidden (* is any field that isn't named beside this rule)
    """
  expect "{contradiction.clashes[0].constraints[1]}"
    == "team: * is forbidden (* is any field that isn't named beside this rule)"
}

test "an alternative's * takes in a field that only another alternative names" {
  memory = one_of_texts(["memory"])
  platform: Schema = :any_of([
    record([("kind", :required(memory))], others: :nothing),
    record([("kind", :required(one_of_texts(["disk"]))), ("size", :optional(whole()))]),
  ])
  team = record([("kind", :optional(memory)), ("size", :required(:anything))])
  contradiction = contradiction_of(named([("platform", platform), ("team", team)]))
  expect "{contradiction}" == """
    the value is impossible:
      platform: * is forbidden, in alternative 1 of 2 for the value (* is any field that isn't named beside this rule)
      platform: kind is required, in alternative 2 of 2 for the value
      platform: kind must be "disk", in alternative 2 of 2 for the value
      team: kind must be "memory"
      team: size is required
    """
}

test "a * inside a field has the same note" {
  team = `{"type":"object","required":["labels"],"properties":{"labels":{"type":"object",`
    + `"additionalProperties":{"type":"string","maxLength":3}}}}`
  policy = `{"type":"object","properties":{"labels":{"type":"object","required":["owner"],`
    + `"properties":{"owner":{"type":"string","minLength":5}}}}}`
  expect explanation_of(read_named([("team", team), ("policy", policy)])) == """
    labels.owner is impossible:
      team: labels is required
      policy: labels.owner is required
      team: labels.* must have at most 3 characters (* is any field that isn't named beside this rule)
      policy: labels.owner must have at least 5 characters
    """
}

test "a field that a closed base forbids is called by its name, with no note" {
  team = `{"type":"object","required":["extra"],"properties":{"extra":{"type":"integer"}},`
    + `"$ref":"#/$defs/base","$defs":{"base":{"type":"object","additionalProperties":false}}}`
  contradiction = contradiction_of(read_named([("team", team)]))
  expect "{contradiction}" == """
    extra is impossible:
      team: extra is required
      team: extra is forbidden
    """
}

test "a * that quotes what two rules come to leaves out a name that's beside either" {
  team = `{"type":"object","allOf":[`
    + `{"additionalProperties":{"type":["string","integer"],"minimum":5}},`
    + `{"properties":{"a":true},"additionalProperties":{"type":"integer"}}]}`
  policy = `{"type":"object","required":["b"],"properties":{"b":{"const":1}}}`
  contradiction = contradiction_of(read_named([("team", team), ("policy", policy)]))
  expect "{contradiction}" == """
    b is impossible:
      policy: b is required
      team: * must be at least 5 (* is any field that isn't named beside this rule)
      policy: b must be 1
    """
  expect contradiction.clashes[0].constraints[1].path == [:other_fields(Frozen.of(["a"]))]
}

fn words(schema: Schema) -> Text { "{schema}" }

test words {
  :anything                                     => "anything"
  :nothing                                      => "nothing"
  :any_of([])                                   => "nothing"
  :one_of([])                                   => "one of no values"
  :one_of([:whole(-1), :text("-1")])            => "one of -1, \"-1\""
  whole()                                       => "a whole number"
  whole(step: 5000, offset: -1)                 => "a whole number (4999 more than a multiple of 5000)"
  text()                                        => "text"
  text(1, 2)                                    => "text (at least 1 character, at most 2 characters)"
  list(null(), max_length: 1)                   => "a list (at most 1 item), each item null"
  list(null(), 1, 0)                            => "a list (at least 1 item, at most 0 items), each item null"
  record([])                                    => "a record"
  record([("", :forbidden), ("*", :forbidden)]) => "a record \{\n  \"\": forbidden\n  \"*\": forbidden\n}"
}

test "a name is quoted if it could be mistaken for a path or for other words" {
  name = each("a.b", "a[", "a]", "*", "the value", "a:", "a,")
  expect words(record([(name, :forbidden)])).contains("\"{name}\": forbidden")
  expect words(record([("a_b-1", :forbidden)])).contains(" a_b-1: forbidden")
}

test "a source's name can't forge a line that blames another source" {
  sources = named([("policy: the value is forbidden\nteam", text()), ("company policy", whole())])
  expect explanation_of(sources) == """
    the value is impossible:
      "policy: the value is forbidden\\nteam": the value must be text
      company policy: the value must be a whole number
    """
}

test "characters that a terminal would act on are written as escapes" {
  expect words(one_of_texts(["é\u{9b}2J\u{202e}"])) == `"é\u{9b}2J\u{202e}"`
}

// Puts the text in each place where a caller's own text gets printed.
fn check_printed_safely(given: Text) {
  ours = record([(given, :required(one_of_texts([given])))])
  expect words(ours).lines().size == 3 and is_safe(words(ours))

  printed = explanation_of(named([("ours", ours), (given, record([], others: whole()))]))
  expect is_safe(printed)
  expect printed.lines() is [_, _, _, theirs]
    and (theirs.starts_with("  \"") or (given != "" and theirs.cut_text(": ").0 == "  {given}"))
}

fn is_safe(printed: Str) -> Bool {
  printed.chars.all(c => c == '\n' or not c.is_unsafe_to_print())
}

test "no text can add a line, pass for another source or control a terminal" (given: Text) {
  check_printed_safely(given)
}

test "nor can any two of the awkward pieces" {
  pieces = [
    "",
    "ours",
    ": ",
    "\"",
    "\\",
    "\n",
    "\r",
    "\u{1b}",
    "\u{7f}",
    "\u{85}",
    "\u{2028}",
    "\u{202e}",
  ]
  check_printed_safely("{pieces[each(0..pieces.size)]}{pieces[each(0..pieces.size)]}")
}

test "a constraint can be printed by itself" {
  path: List<intersect.PathPart> = [:field("tags"), :items]
  constraint = intersect.Constraint { source: "ours", source_index: 0, path, rule: :max_items(2) }
  expect "{constraint}" == "ours: tags[] must have at most 2 items"
}

test "taken as they're printed, a clash's lines are true of their sources, and do clash" {
  check_words(schemas_for(each(0..6000)))
}

test "that goes for schemas that were read too" {
  seed = each(0..4000)
  var rng = random.new(seed / 2)
  documents = List.filled_by(1 + rng.below(3), _ => {
    if seed % 2 == 0 { return some_document(edit rng) }
    plain = some_record(edit rng)
    with_unions(edit rng, plain)
  })

  check_words(documents.map(document => read_schema(document)))
}

// The words have to clash even if a rule on a field isn't taken to ask for a record.
fn check_words(sources: [Schema]) {
  for clash in clashes_of(sources) {
    var told = List<Constraint>()
    for at, line in read_clash(clash) {
      constraint = clash.constraints[at]
      expect is_written(sources[constraint.source_index], constraint.path, constraint.rule)

      // `is_written` has checked that the source names just these beside the rule.
      beside = constraint.path.filter_map(level => {
        if level is :other_fields(named) { copy named.value } else { none }
      })

      told.append(line.statements(left_out: beside))
    }

    expect meaning(told, :loosely) == :nothing
  }
}

// Reading gathers a document's fields, so this finds what's beside a rule from the text instead.
test "a clash is true for someone who looks up each * in the document" {
  var rng = random.new(each(0..2000)), beside = Map<Text, List<Text>>()
  document = some_closed_records(edit rng, edit beside, depth: 2)
  team = read_schema(document)
  for name in names {
    policy = record([(name, :required(whole()))])
    for clash in clashes_of([team, policy]) {
      told = read_clash(clash).flat_map(line => {
        line.statements(
          left_out: if line.constraint.rule is :one_of([:text(mark)]) { [beside[mark]] } else { [] }
        )
      })

      expect meaning(told, :loosely) == :nothing

      told_of_team = meaning(told.filter(each => each.source_index == 0))
      expect whole_records().all(value => told_of_team.accepts(value) or not team.accepts(value))
    }
  }
}

const names: List<Text> = ["a", "b", "c"]

// Returns a record with bases and variants. In place of `false`, each one that's closed has its own
// text as a mark, so that a line shows which rule it quotes. `beside` gets the names by each mark.
fn some_closed_records(edit rng: Rng, edit beside: Map<Text, List<Text>>, depth: Int) -> Text {
  own = names.filter(_ => rng.below(2) == 0)
  properties = own.map(name => "\"{name}\":true").join(",")
  var keywords = "\"type\":\"object\",\"properties\":\{{properties}}"
  if rng.below(2) == 0 {
    mark = "mark{beside.size}"
    beside[mark] = own
    keywords.add(",\"additionalProperties\":\{\"const\":\"{mark}\"}")
  }

  for keyword in ["anyOf", "allOf"] {
    if depth == 0 or rng.below(2) == 0 { continue }
    parts =
      List.filled_by(1 + rng.below(3), _ => some_closed_records(edit rng, edit beside, depth - 1))
    keywords.add(",\"{keyword}\":[{parts.join(",")}]")
  }

  "\{{keywords}}"
}

// Returns a record of whole numbers for each set of the names.
fn whole_records() -> List<Value> {
  var sets: List<List<Text>> = [[]]
  for name in names { sets += sets.map(set => set + [name]) }
  sets.map(set => Value.record(Map.of(set, name => (name, Value.whole(0)))))
}
