// Reads a JSON Schema document, and finds all that's wrong with it.

import ./documents { Count, Keywords, Subschema, Type }
import ./input { Findings, Part }
import ./refusals { Refusal }
import ./schemas { Schema }
import ./steps { Step }
import ./translate

const max_levels = 200

// The most that the JSON parser allows. What's ignored may be far deeper than any schema.
const max_json_levels = 10_000

const ignored_keywords: List<Text> = [
  "$schema", "$comment", "title", "description", "default", "examples", "deprecated", "readOnly",
  "writeOnly", "format",
]

pub fn read_schema(source: [u8]) -> Schema fails Refusal {
  document = input.parse(source, max_depth: max_json_levels)
  var reader = Reader { findings: Findings(source) }
  top = reader.subschema(Part.top(document), depth: 1)
  (take reader.findings).refuse_if_any()
  translate.schema_of(top)
}

// After a problem, it goes on with a stand-in for what was wrong, only so as to find the rest.
type Reader { findings: Findings }

fn Reader.subschema(edit self, part: Part, depth: Int) -> Subschema fails Refusal {
  if depth > max_levels { fail part.place.refusal("is over {max_levels} schemas deep") }

  match part.node.value() {
    :bool(flag) => :boolean(flag)
    :object(_) => {
      is_typed = part.node.get("type") is not none
      var keywords = Keywords {}
      for member in part.parts() {
        if @read_typed_keyword(member, edit keywords, depth) {
          if not is_typed { @findings.add(member.place, "needs a `type` beside it") }
        } else {
          @read_general_keyword(member, edit keywords, depth)
        }
      }

      :object(Frozen.of(keywords))
    }
    else => {
      @findings.add(part.place, "must be a schema, which is an object, true or false")
      :boolean(true)
    }
  }
}

// Returns false if the member isn't a keyword about numbers, texts, lists or records.
fn Reader.read_typed_keyword(edit self, member: Part, edit keywords: Keywords, depth: Int) -> Bool
    fails Refusal {
  match member.name {
    "minimum" => keywords.numbers.minimum = @findings.whole(member)
    "maximum" => keywords.numbers.maximum = @findings.whole(member)
    "exclusiveMinimum" => keywords.numbers.exclusive_minimum = @findings.whole(member)
    "exclusiveMaximum" => keywords.numbers.exclusive_maximum = @findings.whole(member)
    "multipleOf" => keywords.numbers.multiple_of = @step(member) else 1
    "minLength" => keywords.characters.min = @count(member) else 0
    "maxLength" => keywords.characters.max = @count(member)
    "items" => keywords.items = @subschema(member, depth + 1)
    "minItems" => keywords.item_counts.min = @count(member) else 0
    "maxItems" => keywords.item_counts.max = @count(member)
    "properties" => for property in @members(member) {
      @findings.check_text(property.name, property.place)
      keywords.properties[property.name] = @subschema(property, depth + 1)
    }
    "required" => keywords.required = @names(member)
    "additionalProperties" => keywords.additional_properties = @subschema(member, depth + 1)
    else => return false
  }

  true
}

fn Reader.read_general_keyword(edit self, member: Part, edit keywords: Keywords, depth: Int) {
  match member.name {
    "type" => keywords.types = @types(member)
    "$id" => if depth > 1 { @findings.add(member.place, "is only allowed at the top") }
    else => if not ignored_keywords.has(member.name) and not member.name.starts_with("x-") {
      @findings.add(member.place, "isn't a keyword that can be read")
    }
  }
}

fn Reader.types(edit self, part: Part) -> List<Type> {
  names: List<Part> = if part.node.value() is :list(_) { @some_items(part) } else { [part] }
  var types = Set<Type>()
  for name in names {
    if name.node.as_text() is some(text) and Type.from_name(text) is some(named) {
      if not types.add(named) { @findings.add(name.place, "is listed twice") }
    } else if name.node.as_text() == "number" {
      @findings.add(name.place, `can't be "number", since only whole numbers can be read`)
    } else {
      @findings.add(name.place, "must be one of {Type.all.map(each => each.name).join(", ")}")
    }
  }

  types.keys()
}

fn Reader.names(edit self, part: Part) -> Set<Text> {
  var names = Set<Text>()
  for item in @items(part) {
    name = item.node.as_text() else {
      @findings.add(item.place, "must be a text")
      continue
    }

    @findings.check_text(name, item.place)
    if not names.add(name) { @findings.add(item.place, "is listed twice") }
  }

  names
}

fn Reader.step(edit self, part: Part) -> Step? {
  step = Step.of(try @findings.whole(part))
  if step is none { @findings.add(part.place, "must be at least 1") }
  step
}

fn Reader.count(edit self, part: Part) -> Count? {
  count = Count.of(try @findings.whole(part))
  if count is none { @findings.add(part.place, "can't be negative") }
  count
}

fn Reader.members(edit self, part: Part) -> List<Part> {
  from part

  if part.node.value() is :object(_) { return part.parts() }
  @findings.add(part.place, "must be an object")
  []
}

fn Reader.items(edit self, part: Part) -> List<Part> {
  from part

  if part.node.value() is :list(_) { return part.parts() }
  @findings.add(part.place, "must be a list")
  []
}

fn Reader.some_items(edit self, part: Part) -> List<Part> {
  from part

  if part.node.value() is :list(items) and items.count() == 0 {
    @findings.add(part.place, "can't be an empty list")
  }

  @items(part)
}
