// Explains a contradiction.
//
// Merging doesn't track where anything came from. Instead, once it has found a contradiction, this
// module drops constraints for as long as the rest still contradict each other.

import ./constraints { Constraint, Origin, PathPart, constraints_of }
import ./meet { are_contradictory }
import ./proofs/layout { cut_out, is_laid_out, joined_sources, starts_alike }
import ./quoting { are_quoted_from, schema_along }
import ./rebuild { schemas_of }
import ./schemas { Schema, schema_at }
import ./wording

// A schema, and the name to blame its constraints on.
pub data Source { name: Text, schema: Schema }

// No value meets all of these constraints, but if any one is left out, some value meets the rest.
// `path` names the nested fields that lead to the impossible one, and is empty for the whole value.
pub data Clash { path: List<Text>, constraints: List<Constraint> }

Clash is Shown {
  fn text(self) -> Text { wording.describe_clash(self) }
}

pub data Contradiction { clashes: List<Clash> }

Contradiction is Shown {
  fn text(self) -> Text { @clashes.map(clash => "{clash}").join("\n") }
}

// The part of a source's schema that applies to one place in a value.
data Piece { origin: Origin, schema: Schema }

spec fn Piece.is_from(self, sources: [Source]) -> Bool {
  sources.get(@origin.source_index) is some(source)
    and source.name == @origin.source
    and identical(schema_along(source.schema, @origin.path), some(@schema))
}

// The fields that lead to a place in a value, and for each one, a constraint that requires it.
data Trail { names: List<Text> = [], needs: List<Constraint> = [] }

// The sources have to contradict each other.
pub fn explain(sources: [Source]) -> Contradiction {
  claim result.clashes.size > 0
  claim every clash in result.clashes { are_quoted_from(sources, clash.constraints) }

  var pieces = List<Piece>()
  for source_index, source in sources {
    invariant every piece in pieces { piece.is_from(sources) }
    invariant are_at_depth(pieces, 0)
      and every piece in pieces { piece.origin.source_index < source_index }

    pieces.push(Piece {
      origin: Origin { source: source.name, source_index },
      schema: source.schema,
    })
  }

  var trail = Trail {}
  Contradiction { clashes: clashes_at(edit trail, pieces, proof_only(sources)) }
}

// Returns a clash for each required field that's impossible, so that they can all be mended at
// once, or else one clash for this place itself.
fn clashes_at(edit trail: Trail, pieces: [Piece], sources: ProofOnly<List<Source>>) -> List<Clash> {
  proved require every piece in pieces { piece.is_from(sources) }
  proved require are_at_depth(pieces, trail.names.size)
  proved require are_quoted_from(sources, trail.needs)
  claim identical(trail, old trail)
  claim result.size > 0
  claim every clash in result { are_quoted_from(sources, clash.constraints) }

  var found = List<Clash>()
  for name, need in required_fields(pieces) {
    invariant identical(trail, old trail)
    invariant every clash in found { are_quoted_from(sources, clash.constraints) }

    if not are_contradictory(pieces.filter_map(piece => piece.field_schema(name))) { continue }

    trail.names.push(name)
    trail.needs.push(need)

    // allow(may-not-terminate): each call goes one level into the schema that requires the field.
    found += clashes_at(edit trail, field_pieces(pieces, name), sources)
    _ = trail.names.pop()
    _ = trail.needs.pop()
  }

  if not found.is_empty() { return found }

  var suspects = constraints_of_all(pieces, proof_only(trail.names.size), sources)
  drop_unneeded(edit suspects, 0, suspects.size, depth: trail.names.size)
  [Clash { path: trail.names, constraints: trail.needs + suspects }]
}

fn constraints_of_all(
  pieces: [Piece],
  depth: ProofOnly<Int>,
  sources: ProofOnly<List<Source>>,
) -> List<Constraint> {
  proved require are_at_depth(pieces, depth) and every piece in pieces { piece.is_from(sources) }
  claim is_laid_out(result) and starts_alike(result, depth) and are_quoted_from(sources, result)

  var found = List<Constraint>()
  for at, piece in pieces {
    invariant is_laid_out(found) and starts_alike(found, depth) and are_quoted_from(sources, found)
    invariant every each in found {
      any done in pieces[..at] { done.origin.source_index == each.source_index }
    }

    more = constraints_of(piece.schema, piece.origin)
    proof joined_sources(found, more)
    found += more
  }

  found
}

// True if the pieces are this many levels down, each in a source of its own.
spec fn are_at_depth(pieces: [Piece], depth: Int) -> Bool {
  depth >= 0
    and pieces.all_distinct(piece => piece.origin.source_index)
    and every piece in pieces { piece.origin.path.size == depth }
}

// Returns what the pieces say about one field's value.
fn field_pieces(pieces: [Piece], name: Text) -> List<Piece> {
  claim every depth: Size {
    if are_at_depth(pieces, depth) { are_at_depth(result, depth + 1) }
  }

  claim every sources: List<Source> {
    if every piece in pieces { piece.is_from(sources) } {
      every piece in result { piece.is_from(sources) }
    }
  }

  pieces.filter_map(piece => piece.field(name))
}

// Returns each required field, with the first constraint that requires it.
fn required_fields(pieces: [Piece]) -> Map<Text, Constraint> {
  claim every name, need in result { is_need_of(pieces, name, need) }

  var needs = Map<Text, Constraint>()
  for piece in pieces {
    invariant every name, need in needs { is_need_of(pieces, name, need) }

    :record(record) = piece.schema else continue
    for name, field in record.fields {
      invariant every done, need in needs { is_need_of(pieces, done, need) }

      if field is :required(_) and not needs.has(name) {
        needs[name] = piece.origin.inside(:field(name)).constraint(:required)
      }
    }
  }

  needs
}

// True if one of the pieces requires the field, and `need` says so.
spec fn is_need_of(pieces: [Piece], name: Text, need: Constraint) -> Bool {
  need.rule is :required and any piece in pieces {
    piece.schema is :record(record)
      and record.fields.get(name) is some(:required(_))
      and need.source == piece.origin.source
      and need.source_index == piece.origin.source_index
      and need.path == piece.origin.path + [PathPart.field(name)]
  }
}

// Returns none if the piece isn't a record's schema.
fn Piece.field_schema(self, name: Text) -> Schema? {
  :record(record) = @schema else return none
  schema_at(record, name)
}

// Returns none if the piece says nothing about that field's value.
fn Piece.field(self, name: Text) -> Piece? {
  claim every sources: List<Source> {
    if @is_from(sources) and result is some(inner) { inner.is_from(sources) }
  }

  :record(record) = @schema else return none
  schema = schema_at(record, name)
  if schema is :anything { return none }

  level: PathPart = if record.fields.has(name) {
    :field(name)
  } else {
    :other_fields(record.fields.keys())
  }

  Piece { origin: @origin.inside(level), schema }
}

// Removes the suspects from `start` to `end` that the contradiction doesn't need. It tries them all
// at once and then by halves, so a few culprits among many take few merges to find.
fn drop_unneeded(edit suspects: List<Constraint>, start: Size, end: Size, depth: Size) {
  require start <= end <= suspects.size
  proved require is_laid_out(suspects) and starts_alike(suspects, depth)
  claim is_laid_out(suspects)
  claim suspects.size >= old suspects.size - (end - start)
  claim every each in suspects { (old suspects).has(each) }
  decreases end - start

  rest = suspects[..start] + suspects[end..]
  proof cut_out(suspects, start, end)
  if are_contradictory(schemas_of(rest, depth)) {
    suspects = rest
  } else if end - start > 1 {
    // The later half goes first, so a bound is dropped before the kind that comes ahead of it.
    // Otherwise "at least 5" could be blamed where all that matters is "a whole number".
    middle = start + (end - start) / 2

    // allow(deep-input): the range halves with each call.
    drop_unneeded(edit suspects, middle, end, depth)
    drop_unneeded(edit suspects, start, middle, depth)
  }
}
