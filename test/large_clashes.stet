// Explains clashes in documents that have large unions. A union may cost neither time nor lines if
// it plays no part, or if the document itself has all but settled it.

import intersect { Source, merge, read_schema }
import tasks
import ../tests/support/json_text { copies, many }
import ../tests/support/timing { timed }

// Each case needs a small part of this, so that only work of a higher order goes over it.
const limits = tasks.Limits { cpu: :total(20s) }

fn check(title: Str, documents: [Text], most_lines: Size) {
  lines = timed(title, limits, () => line_count(documents))
  if lines > most_lines {
    panic("{title}: expected at most {most_lines} lines, and found {lines}")
  }
}

fn line_count(documents: [Text]) -> Size {
  sources = documents.map(document => Source {
    name: "source",
    schema: read_schema(document) catch refusal { panic("{refusal}") },
  })

  _ = merge(sources) catch contradiction { return "{contradiction}".lines().size }
  panic("expected a contradiction")
}

const at_least = `"required":["memory"],"properties":{"memory":{"type":"integer","minimum":128}}`
const at_most = `"properties":{"memory":{"type":"integer","maximum":64}}`

fn object(keywords: Str) -> Text { `{"type":"object",` + keywords + "}" }
fn all_of(parts: Str) -> Text { "\"allOf\":[{parts}]" }

fn choices(count: Size, prefix: Str = "") -> Text {
  many(count, `{"anyOf":[{"required":["@a#"]},{"required":["@b#"]}]}`.replace("@", prefix))
}

// Each variant has its tag, and these other keywords.
fn variants(count: Size, keywords: Str = "") -> Text {
  variant = `{"required":["kind"],"properties":{"kind":{"const":#},"x#":true}` + keywords + "}"
  `{"oneOf":[` + many(count, variant) + "]}"
}

// Where the clash is in each of two documents, with the # for its record.
table Place   | ours: Str                                 | theirs: Str                  | lines: Size {
  top         | "#"                                       | "#"                          | 4
  field       | `{"type":"object","required":["a"],"properties":{"a":#}}` | `{"type":"object","properties":{"a":#}}` | 5
  items       | `{"type":"array","minItems":1,"items":#}` | `{"type":"array","items":#}` | 5
  alternative | `{"anyOf":[{"type":"null"},#]}`           | "#"                          | 5
}

fn Place.check(self, title: Str, ours: Str, theirs: Str = object(at_most), more_lines: Size = 0) {
  documents = [@ours.replace("#", ours), @theirs.replace("#", theirs)]
  check("{title}, at: {@name}", documents, @lines + more_lines)
}

fn check_unions_that_play_no_part() {
  either =
    `{"anyOf":[{` + at_least + `},{"required":["memory"],"properties":{"memory":{"const":99}}}]}`
  for place in Place.all {
    place.check("10 choices", object("{at_least},{all_of(choices(10))}"))
    place.check("1,000 variants", object("{at_least},{all_of(variants(1000))}"))
    place.check(
      "one choice that matters among 8",
      object(all_of("{choices(7)},{either}")),
      more_lines: 2,
    )
  }

  for place in [Place.top, Place.field, Place.items] {
    place.check(
      "15 choices in each document",
      object("{at_least},{all_of(choices(15))}"),
      object("{at_most},{all_of(choices(15, prefix: "other"))}"),
    )
  }

  nullable = `{"type":["object","null"],` + "{at_least},{all_of(choices(10))}}"
  check("10 choices in a record that may be null", [nullable, object(at_most)], 5)
}

fn check_settled_unions() {
  no_kind = object(`"properties":{"kind":{"type":"string"}}`)
  for keywords in ["", `,"additionalProperties":false`] {
    for (kinds, lines) in [("7", 4), ("7,8", 5)] {
      picks = `{"properties":{"kind":{"enum":[` + kinds + "]}}}"
      ours = object(all_of("{variants(1000, keywords)},{picks}"))
      check("1,000 variants, of which it picks {kinds}", [ours, no_kind], lines)
    }
  }

  settles = `{"required":[` + many(100, `"a#"`) + "]}"
  Place.items.check(
    "100 settled choices",
    object("{at_least},{all_of("{settles},{choices(100)}")}"),
  )

  // Each switch that's on needs the next one to be, so only 22 of their settings are left.
  links = List.filled_by(20, at => {
    link = `{"anyOf":[{"properties":{"s#":{"const":false}}},{"properties":{"s@":{"const":true}}}]}`
    link.replace("#", "{at}").replace("@", "{at + 1}")
  })

  switches = many(21, `"s#":{"type":"boolean"}`)
  Place.items.check(
    "20 linked choices in a closed record",
    object(
      `"additionalProperties":false,"required":[`
        + "{many(21, `"s#"`)}],\"properties\":\{{switches}},{all_of(links.join(","))}"
    ),
    object(`"properties":{"s0":{"const":true},"s20":{"const":false}}`),
    more_lines: 22,
  )

  repeated = copies(5, variants(200))
  check("five unions with the same tags", [object(all_of(repeated)), no_kind], 402)
}

fn main() {
  check_unions_that_play_no_part()
  check_settled_unions()
}
