// Explains a contradiction.
//
// Merging doesn't track where anything came from. Instead, once it has found a contradiction, this
// module drops constraints for as long as the rest still contradict each other.

part proofs/clashes

import ./constraints { Constraint, Names, Origin, PathPart, constraints_of }
import ./meaning {
  are_needed, can_be_met, cannot_be_met, fewer_ask_less, is_way_to_meet, meets, meets_all,
  meets_among_fewer, parts_ask_less, requires_field, still_needed,
}
import ./meet { are_contradictory }
import ./proofs/layout { is_laid_out, starts_alike }
import ./quoting { are_quoted_from, schema_along }
import ./rebuild { schemas_of }
import ./schemas { Field, RecordSchema, Schema, allows, record_in, schema_at }
import ./values { Value }
import ./wording

// A schema, and the name to blame its constraints on.
pub data Source { name: Text, schema: Schema }

// No value meets all of these constraints, but if any one is left out, some value meets the rest.
// `path` names the nested fields that lead to the impossible one, and is empty for the whole value.
pub data Clash { path: List<Text>, constraints: List<Constraint> }

// True if the constraints really clash, and each is where it's said to be.
pub spec fn Clash.is_true_of(self, sources: [Source]) -> Bool {
  cannot_be_met(@constraints, 0) and are_quoted_from(sources, @constraints) and @is_at_its_path()
}

// True if each constraint plays a part in the clash.
pub spec fn Clash.spares_nothing(self) -> Bool { are_needed(@constraints, 0, 0) }

// True if the clash begins by requiring each field on its path, and no value of the last of those
// fields meets the rest of its constraints.
spec fn Clash.is_at_its_path(self) -> Bool {
  depth = @path.size
  depth <= @constraints.size
    and require_each(@constraints[..depth], @path)
    and are_within(@constraints[depth..], @path)
    and cannot_be_met(@constraints[depth..], depth)
}

spec fn require_each(needs: [Constraint], names: [Text]) -> Bool {
  needs.size == names.size and every at, need in needs {
    requires_field(need, at)
      and is_field(need.path[at], names[at])
      and leads_to(need.path, names[..at])
  }
}

// True if the constraints are about the value that these nested fields lead to.
spec fn are_within(constraints: [Constraint], names: [Text]) -> Bool {
  every each in constraints {
    leads_to(each.path, names) and not requires_field(each, names.size - 1)
  }
}

spec fn leads_to(path: [PathPart], names: [Text]) -> Bool {
  names.size <= path.size and every at, name in names { selects(path[at], name) }
}

spec fn selects(level: PathPart, name: Text) -> Bool {
  is_field(level, name) or (level is :other_fields(named) and not named.has(name))
}

spec fn is_field(level: PathPart, name: Text) -> Bool { level is :field(given) and given == name }

Clash is Shown {
  fn text(self) -> Text { wording.describe_clash(self) }
}

pub data Contradiction { clashes: List<Clash> }

Contradiction is Shown {
  fn text(self) -> Text { @clashes.map(clash => "{clash}").join("\n") }
}

// The part of a source's schema that applies to one place in a value. If it's a record's schema,
// `named` has the names of its fields.
type Piece { origin: Origin, schema: Schema, named: Names }

fn Piece.new(take origin: Origin, take schema: Schema) -> Piece {
  names: List<Text> = if record_in(schema) is some(record) { record.fields.keys() } else { [] }
  Piece { origin, schema, named: Frozen.of(names) }
}

// The fields that lead to a place in a value, and for each one, a constraint that requires it.
data Trail { names: List<Text> = [], needs: List<Constraint> = [] }

// The claims here and in rebuild.stet are conditional. With a `proved require`, each program that
// calls `merge` would have to prove them all again.
pub fn explain(sources: [Source]) -> Contradiction {
  spec do_clash = every value: Value {
    any source in sources { not allows(source.schema, value) }
  }

  claim result.clashes.size > 0
  claim if do_clash { are_sound(result.clashes, sources) }

  var pieces = List<Piece>()
  for source_index, source in sources {
    pieces.push(Piece(Origin { source: source.name, source_index }, source.schema))
  }

  var trail = Trail {}
  Contradiction { clashes: clashes_at(edit trail, pieces, proof_only(sources)) }
}

// Returns a clash for each required field that's impossible, so that they can all be mended at
// once, or else one clash for this place itself. A field can get both, as below.
fn clashes_at(edit trail: Trail, pieces: [Piece], sources: ProofOnly<List<Source>>) -> List<Clash> {
  spec is_ready = are_at(pieces, (old trail).names, sources)
    and accept_nothing(pieces)
    and require_each((old trail).needs, (old trail).names)
    and are_quoted_from(sources, (old trail).needs)

  claim identical(trail, old trail)
  claim result.size > 0
  claim if is_ready { are_sound(result, sources) }

  var found = List<Clash>()
  for name, need in required_fields(pieces) {
    invariant identical(trail, old trail)

    if not are_contradictory(pieces.filter_map(piece => piece.field_schema(name))) { continue }

    inner = field_pieces(pieces, name, proof_only(trail.names), sources)
    trail.names.push(name)
    trail.needs.push(need)

    // allow(may-not-terminate): each call goes one level into the schema that requires the field.
    found.append(clashes_at(edit trail, inner, sources))
    _ = trail.names.pop()
    _ = trail.needs.pop()
  }

  // Clashes further in stand for a field's own, unless they all turn on a document's alternatives.
  if found.any(clash => trail.names.is_empty() or not turns_on_a_choice(clash)) { return found }

  var suspects = constraints_of_all(pieces, proof_only(trail.names), sources)
  is_outside_choices = drop_choices(edit suspects, depth: trail.names.size)
  if not is_outside_choices and not found.is_empty() { return found }

  drop_unneeded(edit suspects, 0, suspects.size, depth: trail.names.size)
  proof if is_ready { trail_clashes(trail.needs, suspects, trail.names, 0) }
  prove (trail.needs + suspects)[..trail.needs.size] == trail.needs
    and (trail.needs + suspects)[trail.needs.size..] == suspects
  found.push(Clash { path: trail.names, constraints: trail.needs + suspects })
  found
}

// `names` leads to the place that the pieces are about.
fn constraints_of_all(
  pieces: [Piece],
  names: ProofOnly<List<Text>>,
  sources: ProofOnly<List<Source>>,
) -> List<Constraint> {
  spec is_ready = are_at(pieces, names, sources)

  claim if is_ready { are_suspects(result, names, sources) }
  claim if is_ready and accept_nothing(pieces) { cannot_be_met(result, names.size) }

  var found = List<Constraint>()
  for at, piece in pieces {
    invariant every value: Value {
      if is_ready and meets_all(found, names.size, value) {
        every done in pieces[..at] { allows(done.schema, value) }
      }
    }

    invariant every each in found {
      any done in pieces[..at] { done.origin.source_index == each.source_index }
    }

    more = constraints_of(piece.schema, piece.origin)
    proof parts_ask_less(found, more, names.size)
    found.append(more)
  }

  found
}

// Returns what the pieces say about one field's value.
fn field_pieces(
  pieces: [Piece],
  name: Text,
  names: ProofOnly<List<Text>>,
  sources: ProofOnly<List<Source>>,
) -> List<Piece> {
  claim if are_at(pieces, names, sources) { are_at(result, names + [name], sources) }
  claim every value: Value {
    if every piece in result { allows(piece.schema, value) } {
      every piece in pieces {
        if record_in(piece.schema) is some(record) { allows(schema_at(record, name), value) }
      }
    }
  }

  pieces.filter_map(piece => piece.field(name))
}

// Returns each required field, with the first constraint that requires it.
fn required_fields(pieces: [Piece]) -> Map<Text, Constraint> {
  claim every name, need in result { is_need_of(pieces, name, need) }

  var needs = Map<Text, Constraint>()
  for piece in pieces {
    record = record_in(piece.schema) else continue
    for name, field in record.fields {
      if field is :required(_) and not needs.has(name) {
        needs[name] = piece.origin.inside(:field(name)).constraint(:required)
      }
    }
  }

  needs
}

// Returns none if the piece isn't a record's schema.
fn Piece.field_schema(self, name: Text) -> Schema? {
  record = try record_in(@schema)
  schema_at(record, name)
}

// Returns none if the piece says nothing about that field's value.
fn Piece.field(self, name: Text) -> Piece? {
  claim every sources: List<Source> {
    if @is_from(sources) and result is some(inner) { inner.is_from(sources) }
  }

  record = try record_in(@schema)
  schema = schema_at(record, name)
  if schema is :anything { return none }

  level: PathPart = if record.fields.has(name) { :field(name) } else { :other_fields(@named) }
  Piece(@origin.inside(level), schema)
}

// Removes the suspects that are in a document's alternatives, if the rest clash without them.
// Returns true if it did.
fn drop_choices(edit suspects: List<Constraint>, depth: Size) -> Bool {
  spec is_ready = is_laid_out(old suspects) and starts_alike(old suspects, depth)

  claim every each in suspects { (old suspects).has(each) }
  claim if is_ready { is_laid_out(suspects) }
  claim if is_ready and cannot_be_met(old suspects, depth) { cannot_be_met(suspects, depth) }

  outside = suspects.filter(each => not is_in_documents_choice(each))
  if outside.size == suspects.size or not are_contradictory(schemas_of(outside, depth)) {
    return false
  }

  suspects = outside
  true
}

// The constraints that require the fields on its path are in no choice, and may be many.
fn turns_on_a_choice(clash: Clash) -> Bool {
  inner_count = max(clash.constraints.size - clash.path.size, 0)
  clash.constraints.last_items(inner_count).any(each => is_in_documents_choice(each))
}

fn is_in_documents_choice(constraint: Constraint) -> Bool {
  at = constraint.path.find_where(level => level is :part(_)) else return false
  constraint.path[at..].any(level => level is :alternative(_))
}

// Removes the suspects from `start` to `end` that the contradiction doesn't need. It tries them all
// at once and then by halves, so a few culprits among many take few merges to find.
fn drop_unneeded(edit suspects: List<Constraint>, start: Size, end: Size, depth: Size) {
  spec is_ready = is_laid_out(old suspects)
    and starts_alike(old suspects, depth)
    and are_needed(old suspects, depth, end)

  require start <= end <= suspects.size
  claim suspects.size >= old suspects.size - (end - start)
  claim every each in suspects { (old suspects).has(each) }
  claim if is_ready { is_laid_out(suspects) and are_needed(suspects, depth, start) }
  claim if is_ready and cannot_be_met(old suspects, depth) { cannot_be_met(suspects, depth) }
  decreases end - start

  rest = suspects[..start] + suspects[end..]
  if are_contradictory(schemas_of(rest, depth)) {
    proof if is_ready { still_needed(suspects, start, end, depth) }
    suspects = rest
  } else if end - start > 1 {
    // The later half goes first, so a bound is dropped before the kind that comes ahead of it.
    // Otherwise "at least 5" could be blamed where all that matters is "a whole number".
    middle = start + (end - start) / 2

    // allow(deep-input): the range halves with each call.
    drop_unneeded(edit suspects, middle, end, depth)
    drop_unneeded(edit suspects, start, middle, depth)
  }
}
