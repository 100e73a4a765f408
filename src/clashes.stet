// Explains a contradiction.
//
// Merging doesn't track where anything came from. Instead, once it has found a contradiction, this
// module drops constraints for as long as the rest still contradict each other.

import ./constraints { Constraint, Origin, PathPart, constraints_of, schemas_of }
import ./meet { are_contradictory }
import ./schemas { Schema, schema_at }
import ./wording

// A schema, and the name to blame its constraints on.
pub data Source { name: Text, schema: Schema }

// No value meets all of these constraints, but if any one is left out, some value meets the rest.
// `path` names the nested fields that lead to the impossible one, and is empty for the whole value.
pub data Clash { path: List<Text>, constraints: List<Constraint> }

Clash is Shown {
  fn text(self) -> Text { wording.describe_clash(self) }
}

pub data Contradiction { clashes: List<Clash> }

Contradiction is Shown {
  fn text(self) -> Text { @clashes.map(clash => "{clash}").join("\n") }
}

// The part of a source's schema that applies to one place in a value.
data Piece { origin: Origin, schema: Schema }

// The fields that lead to a place in a value, and for each one, a constraint that requires it.
data Trail { names: List<Text> = [], needs: List<Constraint> = [] }

// The sources have to contradict each other.
pub fn explain(sources: [Source]) -> Contradiction {
  claim result.clashes.size > 0

  var pieces = List<Piece>()
  for source_index, source in sources {
    pieces.push(Piece {
      origin: Origin { source: source.name, source_index },
      schema: source.schema,
    })
  }

  var trail = Trail {}
  Contradiction { clashes: clashes_at(edit trail, pieces) }
}

// Returns a clash for each required field that's impossible, so that they can all be mended at
// once, or else one clash for this place itself.
fn clashes_at(edit trail: Trail, pieces: [Piece]) -> List<Clash> {
  claim result.size > 0

  var found = List<Clash>()
  for name, need in required_fields(pieces) {
    if not are_contradictory(pieces.filter_map(piece => piece.field_schema(name))) { continue }

    trail.names.push(name)
    trail.needs.push(need)

    // allow(may-not-terminate): each call goes one level into the schema that requires the field.
    found += clashes_at(edit trail, pieces.filter_map(piece => piece.field(name)))
    _ = trail.names.pop()
    _ = trail.needs.pop()
  }

  if not found.is_empty() { return found }

  var suspects = pieces.flat_map(piece => constraints_of(piece.schema, piece.origin))
  drop_unneeded(edit suspects, 0, suspects.size, depth: trail.names.size)
  [Clash { path: trail.names, constraints: trail.needs + suspects }]
}

// Returns each required field, with the first constraint that requires it.
fn required_fields(pieces: [Piece]) -> Map<Text, Constraint> {
  var needs = Map<Text, Constraint>()
  for piece in pieces {
    :record(record) = piece.schema else continue
    for name, field in record.fields {
      if field is :required(_) and not needs.has(name) {
        needs[name] = piece.origin.inside(:field(name)).constraint(:required)
      }
    }
  }

  needs
}

// Returns none if the piece isn't a record's schema.
fn Piece.field_schema(self, name: Text) -> Schema? {
  :record(record) = @schema else return none
  schema_at(record, name)
}

// Returns none if the piece says nothing about that field's value.
fn Piece.field(self, name: Text) -> Piece? {
  :record(record) = @schema else return none
  schema = schema_at(record, name)
  if schema is :anything { return none }

  level: PathPart = if record.fields.has(name) {
    :field(name)
  } else {
    :other_fields(record.fields.keys())
  }

  Piece { origin: @origin.inside(level), schema }
}

// Removes the suspects from `start` to `end` that the contradiction doesn't need. It tries them all
// at once and then by halves, so a few culprits among many take few merges to find.
fn drop_unneeded(edit suspects: List<Constraint>, start: Size, end: Size, depth: Size) {
  require start <= end <= suspects.size
  claim suspects.size >= old suspects.size - (end - start)
  decreases end - start

  rest = suspects[..start] + suspects[end..]
  if are_contradictory(schemas_of(rest, depth)) {
    suspects = rest
  } else if end - start > 1 {
    // The later half goes first, so a bound is dropped before the kind that comes ahead of it.
    // Otherwise "at least 5" could be blamed where all that matters is "a whole number".
    middle = start + (end - start) / 2

    // allow(deep-input): the range halves with each call.
    drop_unneeded(edit suspects, middle, end, depth)
    drop_unneeded(edit suspects, start, middle, depth)
  }
}
