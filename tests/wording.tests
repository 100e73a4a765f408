import intersect { Schema, boolean, list, null, one_of_texts, record, text, whole }
import ./support/merging { explanation_of, named }

test "a schema is written out with its nesting" {
  schema = record(
    [
      ("count", :required(whole(1, 9, step: 3, offset: -1))),
      ("tags", :optional(list(text(max_length: 1), min_length: 2))),
      ("a.b", :required(:any_of([null(), record([], others: boolean()), list(:nothing, 0, 0)]))),
      ("debug", :forbidden),
    ],
    others: :nothing,
  )

  expect "{schema}" == """
    a record \{
      count: required, a whole number (at least 1, at most 9, 2 more than a multiple of 3)
      tags: optional, a list (at least 2 items), each item text (at most 1 character)
      "a.b": required, any of \{
        null
        a record \{
          other fields: one of false, true
        }
        an empty list
      }
      debug: forbidden
      other fields: forbidden
    }
    """
}

test "a contradiction names each constraint's source and place" {
  ours = record([("tags", :required(list(text(3), min_length: 1)))], others: :nothing)
  theirs = record([("tags", :optional(list(one_of_texts(["a", "\n"])))), ("x", :required(whole()))])
  expect explanation_of(named([("ours", ours), ("theirs", theirs)])) == """
    tags is impossible:
      ours: tags is required
      ours: tags must have at least 1 item
      ours: tags[] must have at least 3 characters
      theirs: tags[] must be one of "a", "\\n"
    x is impossible:
      theirs: x is required
      ours: * is forbidden (* is any field that isn't named beside this rule)
    """
}

test "a constraint says which alternative it's in" {
  ours: Schema = :any_of([text(), whole(step: 4)])
  theirs = whole(step: 2, offset: 1)
  expect explanation_of(named([("ours", ours), ("theirs", theirs)])) == """
    the value is impossible:
      ours: the value must be text, in alternative 1 of 2 for the value
      ours: the value must be a multiple of 4, in alternative 2 of 2 for the value
      theirs: the value must be 1 more than a multiple of 2
    """
}

test "a heading has the whole path, and each alternative is named with its place" {
  sizes: Schema = :any_of([whole(max: 1), list(:any_of([null(), text(max_length: 2)]), 1)])
  ours = record([
    ("disk", :required(record([("a b", :required(record([("sizes", :required(sizes))])))]))),
  ])
  theirs = record([], others: record([], others: record([("sizes", :optional(list(text(3))))])))
  expect explanation_of(named([("ours", ours), ("theirs", theirs)])) == """
    disk."a b".sizes is impossible:
      ours: disk is required
      ours: disk."a b" is required
      ours: disk."a b".sizes is required
      ours: disk."a b".sizes must be a whole number, in alternative 1 of 2 for disk."a b".sizes
      ours: disk."a b".sizes must have at least 1 item, in alternative 2 of 2 for disk."a b".sizes
      ours: disk."a b".sizes[] must be null, in alternative 2 of 2 for disk."a b".sizes, in alternative 1 of 2 for disk."a b".sizes[]
      ours: disk."a b".sizes[] must have at most 2 characters, in alternative 2 of 2 for disk."a b".sizes, in alternative 2 of 2 for disk."a b".sizes[]
      theirs: *.*.sizes must be a list, and *.*.sizes[] must have at least 3 characters (* is any field that isn't named beside this rule)
    """
}

test "a rule on a field says that it needs a record, if that's part of the clash" {
  ours: Schema = :any_of([null(), record([("memory", :required(whole(min: 128)))])])
  theirs = record([("memory", :optional(whole(max: 5)))])
  expect explanation_of(named([("ours", ours), ("theirs", theirs)])) == """
    the value is impossible:
      ours: the value must be null, in alternative 1 of 2 for the value
      ours: memory is required, in alternative 2 of 2 for the value
      ours: memory must be at least 128, in alternative 2 of 2 for the value
      theirs: the value must be a record, and memory must be at most 5
    """
}

test "a rule on items says that it needs a list, once and at its own place" {
  either: Schema = :any_of([text(), list(:any_of([whole(max: 1), whole(min: 9)]), min_length: 1)])
  ours = record([("ports", :required(either)), ("tag", :optional(null()))])
  theirs = record([("ports", :optional(list(whole(2, 8))))])
  expect explanation_of(named([("ours", ours), ("theirs", theirs)])) == """
    ports is impossible:
      ours: ports is required
      ours: ports must be text, in alternative 1 of 2 for ports
      ours: ports must have at least 1 item, in alternative 2 of 2 for ports
      ours: ports[] must be at most 1, in alternative 2 of 2 for ports, in alternative 1 of 2 for ports[]
      ours: ports[] must be at least 9, in alternative 2 of 2 for ports, in alternative 2 of 2 for ports[]
      theirs: ports must be a list, and ports[] must be at least 2
      theirs: ports[] must be at most 8
    """
}

test "it doesn't say so because of a rule on another field" {
  ours: Schema = :any_of([
    record([("a", :required(record([("x", :required(null()))])))]),
    record([("b", :required(null()))]),
  ])
  theirs = record([("a", :optional(record([("x", :forbidden)]))), ("b", :optional(text()))])
  expect not explanation_of(named([("ours", ours), ("theirs", theirs)]))
    .contains("must be a record")
}

fn words(schema: Schema) -> Text { "{schema}" }

test words {
  :anything                                     => "anything"
  :nothing                                      => "nothing"
  :any_of([])                                   => "nothing"
  :one_of([])                                   => "one of no values"
  :one_of([:whole(-1), :text("-1")])            => "one of -1, \"-1\""
  whole()                                       => "a whole number"
  whole(step: 5000, offset: -1)                 => "a whole number (4999 more than a multiple of 5000)"
  text()                                        => "text"
  text(1, 2)                                    => "text (at least 1 character, at most 2 characters)"
  list(null(), max_length: 1)                   => "a list (at most 1 item), each item null"
  list(null(), 1, 0)                            => "a list (at least 1 item, at most 0 items), each item null"
  record([])                                    => "a record"
  record([("", :forbidden), ("*", :forbidden)]) => "a record \{\n  \"\": forbidden\n  \"*\": forbidden\n}"
}

test "a name is quoted if it could be mistaken for a path or for other words" {
  name = each("a.b", "a[", "a]", "*", "the value", "a:", "a,")
  expect words(record([(name, :forbidden)])).contains("\"{name}\": forbidden")
  expect words(record([("a_b-1", :forbidden)])).contains(" a_b-1: forbidden")
}

test "a source's name can't forge a line that blames another source" {
  sources = named([("policy: the value is forbidden\nteam", text()), ("company policy", whole())])
  expect explanation_of(sources) == """
    the value is impossible:
      "policy: the value is forbidden\\nteam": the value must be text
      company policy: the value must be a whole number
    """
}

test "characters that a terminal would act on are written as escapes" {
  expect words(one_of_texts(["é\u{9b}2J\u{202e}"])) == `"é\u{9b}2J\u{202e}"`
}

// Puts the text in each place where a caller's own text gets printed.
fn check_printed_safely(given: Text) {
  ours = record([(given, :required(one_of_texts([given])))])
  expect words(ours).lines().size == 3 and is_safe(words(ours))

  printed = explanation_of(named([("ours", ours), (given, record([], others: whole()))]))
  expect is_safe(printed)
  expect printed.lines() is [_, _, _, theirs]
    and (theirs.starts_with("  \"") or (given != "" and theirs.cut_text(": ").0 == "  {given}"))
}

fn is_safe(printed: Str) -> Bool {
  printed.chars.all(c => c == '\n' or not c.is_unsafe_to_print())
}

test "no text can add a line, pass for another source or control a terminal" (given: Text) {
  check_printed_safely(given)
}

test "nor can any two of the awkward pieces" {
  pieces = [
    "",
    "ours",
    ": ",
    "\"",
    "\\",
    "\n",
    "\r",
    "\u{1b}",
    "\u{7f}",
    "\u{85}",
    "\u{2028}",
    "\u{202e}",
  ]
  check_printed_safely("{pieces[each(0..pieces.size)]}{pieces[each(0..pieces.size)]}")
}

test "a constraint can be printed by itself" {
  path: List<intersect.PathPart> = [:field("tags"), :items]
  constraint = intersect.Constraint { source: "ours", source_index: 0, path, rule: :max_items(2) }
  expect "{constraint}" == "ours: tags[] must have at most 2 items"
}
