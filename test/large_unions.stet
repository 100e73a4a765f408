// Reads and merges tagged unions whose variants share a field with many allowed values, in each way
// that a document can lay those out. None may be slow.

import intersect { Schema, Source, merge, one_of_texts, read_schema, record }
import tasks
import ../tests/support/json_text { many }
import ../tests/support/timing { timed }

// Each case needs a small part of this, so that only work of a higher order goes over it.
const limits = tasks.Limits { cpu: :total(10s) }

const variant_count = 600
const zone_count = 600

// Where the shared field is written, with @ for it, and the variants at the $.
table Place      | frame: Str         | variant: Str {
  ahead_of_union | `"properties":{@}` | `"properties":{$}`
  ahead_of_tag   | `"properties":{}`  | `"properties":{@,$}`
  after_tag      | `"properties":{}`  | `"properties":{$,@}`
  in_both        | `"properties":{@}` | `"properties":{@,$}`
}

// How a variant gives its tag.
table Tag | schema: Str {
  single  | `{"const":"k#"}`
  titled  | `{"oneOf":[{"const":"k#","title":"K"},{"const":"old#","title":"Old"}]}`
}

data Layout { place: Place, tag: Tag, has_titles: Bool, is_required: Bool }

fn Layout.document(self) -> Text {
  zones = if @has_titles {
    `{"oneOf":[` + many(zone_count, `{"const":"z#","title":"Z#"}`) + "]}"
  } else {
    `{"enum":[` + many(zone_count, `"z#"`) + "]}"
  }

  variants = many(variant_count, "\{{@place.variant.replace("$", `"kind":` + @tag.schema)}}")
  required = if @is_required { `["zone","kind"]` } else { `["kind"]` }
  union = `{"type":"object","required":` + "{required},{@place.frame},\"oneOf\":[{variants}],"
  union.replace("@", `"zone":{"$ref":"#/$defs/zone"}`) + `"$defs":{"zone":` + zones + "}}"
}

fn Layout.expected(self) -> Schema {
  zones: Schema = :one_of(List.filled_by(zone_count, at => intersect.Literal.text("z{at}")))
  record([
    ("zone", if @is_required { :required(zones) } else { :optional(zones) }),
    ("kind", :required(one_of_texts(["k1"]))),
  ])
}

// The documents are merged, and then a last source picks one kind.
fn check(title: Str, documents: [Text], is_right: fn(Schema) -> Bool) {
  merged = timed(title, limits, () => picked_from(documents))
  if not is_right(merged) { panic("{title}: the wrong schema") }
}

fn picked_from(documents: [Text]) -> Schema {
  {
    schemas = documents.map(document => read_schema(document))
    team = record([("kind", :optional(one_of_texts(["k1"])))])
    merge((schemas + [team]).map(schema => Source { name: "source", schema }))
  } catch failure {
    panic("{failure}")
  }
}

fn check_layouts() {
  for place in Place.all {
    for has_titles in [false, true] {
      for (tag, is_required) in [(Tag.single, false), (Tag.single, true), (Tag.titled, true)] {
        layout = Layout { place, tag, has_titles, is_required }
        check("{layout}", [layout.document()], merged => merged == layout.expected())
      }
    }
  }
}

fn check_other_unions() {
  frame = `{"type":"object","required":["zone","kind","version"],"properties":{"zone":{"enum":[`
    + many(2000, `"z#"`)
    + "]}},"
  kinds = `{"oneOf":[` + many(30, `{"properties":{"kind":{"const":"k#"}}}`) + "]}"
  versions = `{"oneOf":[` + many(30, `{"properties":{"version":{"const":#}}}`) + "]}"
  check("two tags", ["{frame}\"allOf\":[{kinds},{versions}]}"], merged => {
    merged is :any_of(left) and left.size == 30
  })

  variants = `"oneOf":[` + many(1000, `{"properties":{"kind":{"const":"k#"}}}`) + "]}"
  small_fields = many(500, `"f#":{"type":"boolean"}`)
  check(
    "a tag after 500 small fields",
    [`{"type":"object","required":["kind"],"properties":{` + small_fields + "}," + variants],
    merged => merged is :record(_),
  )

  // Each variant of one meets each variant of the other.
  tagged = `{"type":"object","required":["kind"],"properties":{"zone":{"enum":[`
    + many(2000, `"z#"`)
    + `]}},"oneOf":[`
    + many(400, `{"properties":{"kind":{"const":"k#"}}}`)
    + "]}"
  check(
    "two unions in a document",
    [`{"allOf":[` + "{tagged},{tagged}]}"],
    merged => merged is :record(_),
  )
  check("two unions in two documents", [tagged, tagged], merged => merged is :record(_))
}

fn main() {
  check_layouts()
  check_other_unions()
}
