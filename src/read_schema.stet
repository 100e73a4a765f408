// Reads a JSON Schema document, and finds all that's wrong with it.

import json
import ./documents { Keywords, OneOf, Subschema, validates }
import ./drafts { Draft }
import ./exclusive
import ./input { Findings, Part, parts_of }
import ./refusals { Place, Refusal }
import ./room { Room }
import ./schemas { Schema, allows }
import ./translate
import ./values { Value }

// These count a definition again for each reference to it.
const max_levels = 200
const max_schemas = 1_000_000

type Depth = Int where 0 <= it <= max_levels
type SchemaCount = Int where 0 <= it <= max_schemas

// The most that the JSON parser allows. What's ignored may be far deeper than any schema.
const max_json_levels = 10_000

const ignored_keywords: List<Text> = [
  "$schema", "$comment", "title", "description", "default", "examples", "deprecated", "readOnly",
  "writeOnly", "format", "discriminator",
]

pub fn read_schema(source: [u8], max_extra_bytes: Size) -> Schema fails Refusal {
  document = input.parse(source, max_depth: max_json_levels)
  var room = Room(source, max_extra_bytes)
  var reader = Reader {
    findings: Findings(source, room),
    definitions: definitions_in(document.root()),
  }

  top = reader.subschema(Part.top(document), Scope { depth: 0, is_typed: false })

  // Taking the reader apart here lets the parsed JSON be freed before the schema is built.
  Reader { findings, has_one_of, .. } = take reader
  schema_of(top, has_one_of, findings, edit room)
}

// A document with no `oneOf` isn't searched for overlaps, since `Matches` makes no difference to
// it.
fn schema_of(top: Subschema, has_one_of: Bool, take findings: Findings, edit room: Room) -> Schema
    fails Refusal {
  claim if succeeds {
    every value: Value {
      allows(result, value)
        == validates(top, value, if has_one_of { :exactly_one } else { :at_least_one })
    }
  }

  if has_one_of { exclusive.add_overlaps(top, edit findings, room) }
  findings.refuse_if_any()

  // Rules that are kept only serve to explain a clash, so they're never a reason to refuse.
  var trial = copy room
  translate.schema_of(top, :kept, edit trial) catch _ {
    translate.schema_of(top, :merged, edit room)
  }
}

// Returns the top's definitions by their pointers.
fn definitions_in(top: json.Node) -> Map<Text, Part> {
  var definitions = Map<Text, Part>()
  for section in parts_of(top, Place.top()) {
    Part { name, node, place } = take section
    if name is "$defs" | "definitions" and node.value() is :object(_) {
      for entry in parts_of(node, place) { definitions[entry.place.pointer()] = entry }
    }
  }

  definitions
}

// After a problem, it goes on with a stand-in for what was wrong, only so as to find the rest.
type Reader {
  findings: Findings,
  definitions: Map<Text, Part>,

  // Definitions by their pointers. One that's finished is also found by whether it was typed.
  unfinished: Set<Text> = Set(),
  finished: Map<(Text, Bool), Definition> = Map(),

  // How many schemas have been reached, and the depth of the deepest.
  schema_count: SchemaCount = 0,
  deepest: Depth = 0,

  has_one_of: Bool = false,
}

// A definition reached `deepest` when the schema that referred to it was at `outer_depth`.
data Definition {
  subschema: Subschema,
  schema_count: SchemaCount,
  outer_depth: Depth,
  deepest: Depth,
}

// The depth of the schema that a keyword is in, and whether a `type` is known for the value that
// the keyword is about.
data Scope { depth: Depth, is_typed: Bool }

fn Reader.subschema(edit self, part: Part, outer: Scope) -> Subschema fails Refusal {
  @reach(1, outer.depth + 1, part.place)
  match part.node.value() {
    :bool(flag) => :boolean(flag)
    // allow(may-not-terminate): each call is one level deeper, and `reach` limits those.
    :object(_) => :object(Frozen.of(@keywords(part, Scope { ..outer, depth: outer.depth + 1 })))
    else => {
      @findings.add(part.place, "must be a schema, which is an object, true or false")
      :boolean(false)
    }
  }
}

// Counts some more schemas, of which the deepest is at `depth`.
fn Reader.reach(edit self, count: SchemaCount, depth: Int, place: Place) fails Refusal {
  claim if succeeds { depth <= max_levels }

  if depth > max_levels { fail place.refusal("goes over {max_levels} schemas deep") }
  if count > max_schemas - @schema_count {
    fail Place.top()
      .refusal("holds over {max_schemas.with_commas()} schemas, with its references followed")
  }

  @schema_count += count
  @deepest = max(@deepest, depth)
}

fn Reader.keywords(edit self, part: Part, outer: Scope) -> Keywords fails Refusal {
  scope = Scope { ..outer, is_typed: outer.is_typed or part.node.get("type") is not none }
  var draft = Draft()
  for member in part.parts() {
    if not @read_typed_keyword(edit draft, member, Scope { ..scope, is_typed: false }) {
      @read_general_keyword(edit draft, member, scope)
    } else if not scope.is_typed {
      draft.report(
        edit @findings,
        member.place,
        "needs a `type` beside it, or in a schema that includes it",
      )
    }
  }

  draft.finish()
}

// Returns false if the member isn't a keyword about numbers, texts, lists or records.
fn Reader.read_typed_keyword(edit self, edit draft: Draft, member: Part, inner: Scope) -> Bool
    fails Refusal {
  match member.name {
    "minimum" => draft.keywords.numbers.minimum = draft.whole(edit @findings, member)
    "maximum" => draft.keywords.numbers.maximum = draft.whole(edit @findings, member)
    "exclusiveMinimum" =>
      draft.keywords.numbers.exclusive_minimum = draft.whole(edit @findings, member)
    "exclusiveMaximum" =>
      draft.keywords.numbers.exclusive_maximum = draft.whole(edit @findings, member)
    "multipleOf" => draft.keywords.numbers.multiple_of = draft.step(edit @findings, member) else 1
    "minLength" => draft.keywords.characters.min = draft.count(edit @findings, member) else 0
    "maxLength" => draft.keywords.characters.max = draft.count(edit @findings, member)
    "items" => draft.keywords.items = @subschema(member, inner)
    "minItems" => draft.keywords.item_counts.min = draft.count(edit @findings, member) else 0
    "maxItems" => draft.keywords.item_counts.max = draft.count(edit @findings, member)
    "properties" => for property in draft.members(edit @findings, member) {
      draft.check_text(edit @findings, property.name, property.place)
      draft.keywords.properties[property.name] = @subschema(property, inner)
    }
    "required" => draft.keywords.required = draft.names(edit @findings, member)
    "additionalProperties" => draft.keywords.additional_properties = @subschema(member, inner)
    else => return false
  }

  true
}

fn Reader.read_general_keyword(edit self, edit draft: Draft, member: Part, scope: Scope)
    fails Refusal {
  match member.name {
    "type" => draft.keywords.types = draft.types(edit @findings, member)
    "enum" => draft.keywords.enum =
      draft.items(edit @findings, member).filter_map(item => draft.literal(edit @findings, item))
    "const" => draft.keywords.constant = draft.literal(edit @findings, member)
    "anyOf" => draft.keywords.any_of = @subschemas(edit draft, member, scope)
    "oneOf" => {
      @has_one_of = true
      alternatives = @subschemas(edit draft, member, scope)
      draft.keywords.one_of = Frozen.of(OneOf { alternatives, place: member.place })
    }
    "allOf" => draft.keywords.all_of.append(@subschemas(edit draft, member, scope))
    "$ref" => if @reference(edit draft, member, scope) is some(target) {
      draft.keywords.all_of.push(target)
    }
    // An entry is only read if it's referred to.
    "$defs" | "definitions" => _ = draft.members(edit @findings, member)
    "$id" => if scope.depth > 1 {
      draft.report(edit @findings, member.place, "is only allowed at the top")
    }
    else => if not ignored_keywords.has(member.name) and not member.name.starts_with("x-") {
      draft.report(edit @findings, member.place, "isn't a keyword that can be read")
    }
  }
}

fn Reader.subschemas(edit self, edit draft: Draft, part: Part, scope: Scope) -> List<Subschema>
    fails Refusal {
  draft.some_items(edit @findings, part).map(item => @subschema(item, scope))
}

// Returns what a `$ref` leads to, or none after adding a problem.
fn Reader.reference(edit self, edit draft: Draft, part: Part, scope: Scope) -> Subschema?
    fails Refusal {
  pointer = @target_of(part) else {
    draft.report(
      edit @findings,
      part.place,
      "must lead to an entry in the top's `$defs` or `definitions`",
    )
    return none
  }

  draft.check_text(edit @findings, pointer, part.place)
  if @unfinished.has(pointer) {
    draft.report(edit @findings, part.place, "leads back into itself")
    return none
  }

  target = @definition(pointer, scope)
  @reach(target.schema_count, scope.depth + target.deepest - target.outer_depth, part.place)
  target.subschema
}

// Returns the pointer of the definition that a `$ref` names, if it names one.
fn Reader.target_of(self, part: Part) -> Text? {
  fragment = try (try part.node.as_text()).strip_prefix("#")
  pointer = try fragment.percent_decode()
  if @definitions.has(pointer) { pointer } else { none }
}

// Reads a definition unless that's been done, and leaves it to the caller to count its schemas.
fn Reader.definition(edit self, pointer: Text, scope: Scope) -> Definition fails Refusal {
  key = (pointer, scope.is_typed)
  if @finished.get(key) is some(known) { return known }

  entry = @definitions.get(pointer) else panic("the caller has found the definition")
  outer_count = replace(edit @schema_count, 0)
  outer_deepest = replace(edit @deepest, 0)
  _ = @unfinished.add(pointer)
  subschema = @subschema(entry, scope)
  _ = @unfinished.swap_remove(pointer)

  definition = Definition {
    subschema,
    schema_count: replace(edit @schema_count, outer_count),
    outer_depth: scope.depth,
    deepest: replace(edit @deepest, outer_deepest),
  }

  @finished[key] = definition
  definition
}
