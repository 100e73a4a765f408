// Finds schemas that have a value in common, without building what they share.

import ./allowed { accepted_literals, listed_values }
import ./lengths
import ./schemas { RecordSchema, Schema, allows, record_allows, requires, schema_at }
import ./simplify { simplify }
import ./tags { tags_clash }
import ./values { Literal, Value }
import ./wholes

// Two positions in a list.
pub data Pair { earlier: Size, later: Size }

// Returns the first schema that overlaps an earlier one, with the first of those. Schemas whose
// tags differ aren't compared, so a tagged union doesn't take time by the square of its size.
pub fn overlapping_pair(schemas: [Schema]) -> Pair? {
  claim if result is none {
    every later in 0..schemas.size {
      every earlier in 0..later { are_apart(schemas[earlier], schemas[later]) }
    }
  }

  name = tag_name(schemas)
  var seen = Seen {}
  for later, schema in schemas {
    invariant seen.count == later
    invariant every at in 0..later {
      every value: Value {
        if allows(schemas[at], value) { seen.lists(at, tag_of(value, name)) }
      }
    }

    invariant every done in 0..later {
      every earlier in 0..done { are_apart(schemas[earlier], schemas[done]) }
    }

    tags = tags_of(schema, name)
    for earlier in seen.rivals(tags) {
      other = schemas.get(earlier) else panic("only the schemas' positions have been seen")
      if overlaps(other, schema) { return Pair { earlier, later } }
    }

    seen.add(tags)
  }

  none
}

pub spec fn are_apart(a: Schema, b: Schema) -> Bool {
  every value: Value { not (allows(a, value) and allows(b, value)) }
}

// The positions of the schemas so far, by their tags.
type Seen { count: Size = 0, tagged: Map<Literal, List<Size>> = Map(), untagged: List<Size> = [] }

// True if the schema at this position may accept a value with this tag.
spec fn Seen.lists(self, at: Int, tag: Literal?) -> Bool {
  @untagged.has(at)
    or (tag is some(literal) and @tagged.get(literal) is some(found) and found.has(at))
}

spec fn can_have(tags: List<Literal>?, tag: Literal?) -> Bool {
  if tags is some(listed) { tag is some(literal) and listed.has(literal) }
}

fn Seen.add(edit self, tags: List<Literal>?) {
  claim @count == old @count + 1
  claim every tag: Literal? {
    if can_have(tags, tag) { @lists(old @count, tag) }
  }

  claim every at in 0..old @count {
    every tag: Literal? {
      if (old self).lists(at, tag) { @lists(at, tag) }
    }
  }

  match tags {
    some(listed) => for tag in listed { @tagged.get_or_insert(tag, []).push(@count) }
    none => @untagged.push(@count)
  }

  @count += 1
}

// Returns the positions of those that may overlap a schema with these tags, in order.
fn Seen.rivals(self, tags: List<Literal>?) -> List<Size> {
  claim every at in 0..@count {
    every tag: Literal? {
      if can_have(tags, tag) and @lists(at, tag) { result.has(at) }
    }
  }

  listed = tags else return List.filled_by(@count, at => at)
  var found = Set.of(@untagged)
  for done, tag in listed {
    invariant every at in @untagged { found.has(at) }
    invariant every earlier in listed[..done] {
      if @tagged.get(earlier) is some(positions) {
        every at in positions { found.has(at) }
      }
    }

    if @tagged.get(tag) is some(positions) { found.extend(positions) }
  }

  found.keys().sorted()
}

// Returns the required field that best tells the schemas apart: the most schemas list its values,
// and the fewest share any one of them. Any other name would give the same pair, but more slowly.
fn tag_name(schemas: [Schema]) -> Text {
  var tallies = Map<Text, Tally>()
  for schema in schemas {
    for name in required_names(schema) {
      listed = tags_of(schema, name) else continue
      edit tally = tallies.get_or_insert(name, Tally {})
      tally.tagged += 1
      for tag in Set.of(listed) { tally.sharing.increment(tag) }
    }
  }

  tallies.entry_list().min_by(entry => entry.value.most_rivals(schemas.size))?.key else ""
}

// How many schemas list a field's values, and how many list each value.
type Tally { tagged: Int = 0, sharing: Map<Literal, Int> = Map() }

fn Tally.most_rivals(self, schema_count: Size) -> i128 {
  i128(schema_count) - @tagged + (@sharing.values().max() else 0)
}

// Any tag is among these. The first alternative that's a record has to require it too.
fn required_names(schema: Schema) -> List<Text> {
  match schema {
    :record(record) => record.fields.keys().filter(name => requires(record, name))
    :any_of(branches) => {
      for branch in branches {
        names = required_names(branch)
        if not names.is_empty() { return names }
      }

      []
    }
    :anything | :nothing | :one_of(_) | :whole(_) | :text(_) | :list(_) | :all_of(_) => []
  }
}

// A literal is its own tag, and a record's is its field with this name.
spec fn tag_of(value: Value, name: Text) -> Literal? {
  :record(members) = value else return value.literal()
  (try members.get(name)).literal()
}

// Returns each tag that the schema's values can have, or none if it doesn't list them.
fn tags_of(schema: Schema, name: Text) -> List<Literal>? {
  claim every value: Value {
    if allows(schema, value) { can_have(result, tag_of(value, name)) }
  }

  match schema {
    :nothing => List()
    :one_of(literals) => literals
    :record(record) => match record.fields.get(name) {
      some(:required(tag)) => listed_values(tag)
      else => none
    }
    :any_of(branches) => {
      var tags = List<Literal>()
      for branch in branches { tags.append(try tags_of(branch, name)) }
      tags
    }
    :anything | :whole(_) | :text(_) | :list(_) | :all_of(_) => none
  }
}

// Returns true if some value satisfies both. They needn't have been simplified.
pub fn overlaps(a: Schema, b: Schema) -> Bool {
  claim result or are_apart(a, b)

  match (a, b) {
    (:anything, only) | (only, :anything) => has_value(only)
    (:one_of(literals), other) | (other, :one_of(literals)) =>
      not accepted_literals(other, literals).is_empty()
    // allow(may-not-terminate): each call goes one level into a schema, and no higher in the other.
    (:all_of(all), other) | (other, :all_of(all)) => overlaps(all.merged, other)
    (:any_of(branches), other) | (other, :any_of(branches)) =>
      branches.any(branch => overlaps(branch, other))
    (:whole(x), :whole(y)) => wholes.overlap(x, y) is not :listed([])
    (:text(x), :text(y)) => lengths.overlap(x, y) is not none
    (:list(x), :list(y)) => lengths.overlap(x.lengths, y.lengths) is some(range)
      and (range.min == 0 or overlaps(x.items, y.items))
    (:record(x), :record(y)) => not tags_clash(x, y) and records_overlap(x, y)
    (:nothing | :whole(_) | :text(_) | :list(_) | :record(_), _) => false
  }
}

// A field that neither record requires can be left out.
fn records_overlap(a: RecordSchema, b: RecordSchema) -> Bool {
  claim result or every members: Map<Text, Value> {
    not (record_allows(a, members) and record_allows(b, members))
  }

  a.fields.all((name, field) => field is not :required(_) or fields_overlap(a, b, name))
    and b.fields.all((name, field) => {
      field is not :required(_) or requires(a, name) or fields_overlap(a, b, name)
    })
}

fn fields_overlap(a: RecordSchema, b: RecordSchema, name: Text) -> Bool {
  claim result or are_apart(schema_at(a, name), schema_at(b, name))

  overlaps(schema_at(a, name), schema_at(b, name))
}

// Simplifying would tell too, but it compares each pair of alternatives.
pub fn has_value(schema: Schema) -> Bool {
  claim result or every value: Value { not allows(schema, value) }

  match schema {
    :anything => true
    :one_of(literals) => not literals.is_empty()
    :nothing | :whole(_) | :text(_) => simplify(schema) is not :nothing
    :list(list) =>
      list.lengths.has(list.lengths.min) and (list.lengths.min == 0 or has_value(list.items))
    :record(record) =>
      not record.fields.any((_, field) => { field is :required(inner) and not has_value(inner) })
    :any_of(branches) => branches.any(branch => has_value(branch))
    :all_of(all) => has_value(all.merged)
  }
}
