// Checks that the alternatives of each `oneOf` exclude one another. Then a value that matches any
// of them matches exactly one, and so they can be read like those of `anyOf`.

import ./documents { Subschema, Type }
import ./input { Findings }
import ./overlap { Pair, overlapping_pair }
import ./refusals { Place, Refusal }
import ./room { Room }
import ./translate

// Two alternatives of the `oneOf` at `place`.
data Overlap { place: Place, pair: Pair }

// Adds a problem for each `oneOf` whose alternatives overlap.
pub fn add_overlaps(top: Subschema, edit findings: Findings, room: Room) fails Refusal {
  for overlap in overlaps_in(top, Type.all, room) {
    // A definition is checked again at each reference.
    if findings.has(overlap.place) { continue }
    findings.add(
      overlap.place,
      "needs alternatives that exclude one another, but one value can match both "
        + "oneOf/{overlap.pair.earlier} and oneOf/{overlap.pair.later}",
    )
  }
}

fn overlaps_in(subschema: Subschema, outer_types: [Type], room: Room) -> List<Overlap>
    fails Refusal {
  :object(keywords) = subschema else return []
  types = keywords.types else outer_types

  var found = overlaps_in(keywords.items, Type.all, room)
  found.append(overlaps_in(keywords.additional_properties, Type.all, room))
  for _, property in keywords.properties { found.append(overlaps_in(property, Type.all, room)) }
  for part in keywords.all_of { found.append(overlaps_in(part, types, room)) }
  if keywords.any_of is some(parts) {
    for part in parts { found.append(overlaps_in(part, types, room)) }
  }

  if keywords.one_of is some(choice) {
    for part in choice.alternatives { found.append(overlaps_in(part, types, room)) }
    if pair_among(choice.alternatives, types, room) is some(pair) {
      found.push(Overlap { place: choice.place, pair })
    }
  }

  found
}

// Nothing that it builds is kept, so it spends a copy of the room.
fn pair_among(alternatives: [Subschema], types: [Type], take room: Room) -> Pair? fails Refusal {
  overlapping_pair(translate.schemas_among(alternatives, types, edit room))
}
