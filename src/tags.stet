// Tells the variants of a union apart quickly. A tag is a required field that lists its values, and
// looking at it first saves going through the fields that the variants share.
//
// Nothing declares which field is the tag, so it's guessed, and a bad guess only costs time. There
// are three ways to guess, since each caller knows something different and can afford a different
// amount of work: `tags_clash`, `tag_name` and `telling_order`.

import ./allowed { accepted_literals, listed_values }
import ./covering { field_covers }
import ./schemas { RecordSchema, Schema, allows, record_allows, requires, schema_at }
import ./values { Literal, Value }

// Returns true only if no record satisfies both. It's called for each pair of variants and sees no
// others, so it ranks fields by what's quickest to tell: the fewest values come first.
pub fn tags_clash(a: RecordSchema, b: RecordSchema) -> Bool {
  claim if result {
    every members: Map<Text, Value> {
      not (record_allows(a, members) and record_allows(b, members))
    }
  }

  var names = List<(Size, Str)>()
  for name, field in a.fields {
    :required(schema) | :optional(schema) = field else continue
    count = value_count(schema) else continue
    if field is :required(_) or requires(b, name) { names.push((count, name)) }
  }

  names.sort()
  names.any(((_, name)) => tag_clashes(a, b, name))
}

// Returns how many values the schema has, if it may be a list of them.
fn value_count(schema: Schema) -> Size? {
  match schema {
    :one_of(literals) => literals.size
    :any_of(branches) => branches.size
    else => none
  }
}

fn tag_clashes(a: RecordSchema, b: RecordSchema, name: Str) -> Bool {
  claim if result {
    every members: Map<Text, Value> {
      not (record_allows(a, members) and record_allows(b, members))
    }
  }

  (requires(a, name) or requires(b, name))
    and listed_values(schema_at(a, name)) is some(literals)
    and accepted_literals(schema_at(b, name), literals).is_empty()
}

// Returns the field to build a `TagIndex` on. It has to choose one for a whole union, so it ranks
// fields by their values in every variant: the most list them, and the fewest share any one. By
// size alone, it could choose a version number that's the same in all.
pub fn tag_name(schemas: [Schema]) -> Text {
  var tallies = Map<Text, Tally>()
  for schema in schemas {
    for name in required_names(schema) {
      listed = tags_of(schema, name) else continue
      edit tally = tallies.get_or_insert(name, Tally {})
      tally.tagged += 1
      for tag in Set.of(listed) { tally.sharing.increment(tag) }
    }
  }

  tallies.entry_list().min_by(entry => entry.value.most_rivals(schemas.size))?.key else ""
}

// How many schemas list a field's values, and how many list each value.
type Tally { tagged: Int = 0, sharing: Map<Literal, Int> = Map() }

fn Tally.most_rivals(self, schema_count: Size) -> i128 {
  i128(schema_count) - @tagged + (@sharing.values().max() else 0)
}

// Any tag is among these. The first alternative that's a record has to require it too.
fn required_names(schema: Schema) -> List<Text> {
  match schema {
    :record(record) => record.fields.keys().filter(name => requires(record, name))
    :any_of(branches) => {
      for branch in branches {
        names = required_names(branch)
        if not names.is_empty() { return names }
      }

      []
    }
    :anything | :nothing | :one_of(_) | :whole(_) | :text(_) | :list(_) | :all_of(_) => []
  }
}

// A literal is its own tag, and a record's is its field with this name.
pub spec fn tag_of(value: Value, name: Text) -> Literal? {
  :record(members) = value else return value.literal()
  (try members.get(name)).literal()
}

// Returns each tag that the schema's values can have, or none if it doesn't list them.
pub fn tags_of(schema: Schema, name: Text) -> List<Literal>? {
  claim every value: Value {
    if allows(schema, value) { can_have(result, tag_of(value, name)) }
  }

  match schema {
    :nothing => List()
    :one_of(literals) => literals
    :record(record) => match record.fields.get(name) {
      some(:required(tag)) => listed_values(tag)
      else => none
    }
    :any_of(branches) => {
      var tags = List<Literal>()
      for branch in branches { tags.append(try tags_of(branch, name)) }
      tags
    }
    :anything | :whole(_) | :text(_) | :list(_) | :all_of(_) => none
  }
}

// The positions of the schemas so far, by their tags.
pub type TagIndex {
  pub readonly count: Size = 0,
  tagged: Map<Literal, List<Size>> = Map(),
  untagged: List<Size> = [],
}

pub fn TagIndex.new() -> TagIndex { TagIndex {} }

// True if the schema at this position may accept a value with this tag.
pub spec fn TagIndex.lists(self, at: Int, tag: Literal?) -> Bool {
  @untagged.has(at)
    or (tag is some(literal) and @tagged.get(literal) is some(found) and found.has(at))
}

spec fn can_have(tags: List<Literal>?, tag: Literal?) -> Bool {
  if tags is some(listed) { tag is some(literal) and listed.has(literal) }
}

pub fn TagIndex.add(edit self, tags: List<Literal>?) {
  claim @count == old @count + 1
  claim every tag: Literal? {
    if can_have(tags, tag) { @lists(old @count, tag) }
  }

  claim every at in 0..old @count {
    every tag: Literal? {
      if (old self).lists(at, tag) { @lists(at, tag) }
    }
  }

  match tags {
    some(listed) => for tag in listed { @tagged.get_or_insert(tag, []).push(@count) }
    none => @untagged.push(@count)
  }

  @count += 1
}

// Returns the positions of those that may overlap a schema with these tags, in order.
pub fn TagIndex.rivals(self, tags: List<Literal>?) -> List<Size> {
  claim every at in 0..@count {
    every tag: Literal? {
      if can_have(tags, tag) and @lists(at, tag) { result.has(at) }
    }
  }

  listed = tags else return List.filled_by(@count, at => at)
  var found = Set.of(@untagged)
  for done, tag in listed {
    invariant every at in @untagged { found.has(at) }
    invariant every earlier in listed[..done] {
      if @tagged.get(earlier) is some(positions) {
        every at in positions { found.has(at) }
      }
    }

    if @tagged.get(tag) is some(positions) { found.extend(positions) }
  }

  found.keys().sorted()
}

// Returns false if one of these fields shows that `wide` doesn't cover `narrow`.
pub fn may_cover(wide: Schema, narrow: Schema, names: [Text]) -> Bool {
  (:record(x), :record(y)) = (wide, narrow) else return true
  names.all(name => field_covers(x, y, name))
}

// Returns a record's fields in the order that `may_cover` should try them. Any field can show that
// one record doesn't cover another, even an optional one that lists no values, so it ranks them
// all. Variants arrive one at a time, so those that differ from the neighbor's come first, and then
// the smallest.
pub fn telling_order(schema: Schema, neighbor: read Schema?) -> List<Text> {
  :record(record) = schema else return []
  var ranked = record.fields.map((name, field) => {
    is_shared = neighbor is some(:record(other)) and other.fields.get(name) == field
    (is_shared, size_of(schema_at(record, name)), name)
  })

  ranked.sort()
  ranked.map(((_, _, name)) => name)
}

// Counts the schemas and allowed values in a schema.
fn size_of(schema: Schema) -> Int {
  var size = 1
  match schema {
    :anything | :nothing | :whole(_) | :text(_) => {}
    :one_of(literals) => size = literals.size
    :list(list) => size = size.saturating_add(size_of(list.items))
    :record(record) => {
      size = size.saturating_add(size_of(record.others))
      for _, field in record.fields {
        if field is :required(inner) | :optional(inner) {
          size = size.saturating_add(size_of(inner))
        }
      }
    }
    :any_of(branches) => for branch in branches { size = size.saturating_add(size_of(branch)) }
    :all_of(all) => size = size_of(all.merged)
  }

  size
}
