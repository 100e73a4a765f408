// Checks that the alternatives of each `oneOf` exclude one another. Then a value that matches any
// of them matches exactly one, and so they can be read like those of `anyOf`.

import ./combine
import ./documents { Keywords, Subschema, Type }
import ./input { Findings }
import ./overlap { Pair, overlapping_pair }
import ./refusals { Place, Refusal }
import ./room { Room }
import ./schemas { Schema }
import ./translate

// Two alternatives of the `oneOf` at `place`.
data Overlap { place: Place, pair: Pair }

// A schema that includes another for the same value. Its other keywords may be all that keeps two
// alternatives apart, as when it requires their tag.
data Includer { keywords: Frozen<Keywords>, through: Inclusion }

type Inclusion = all_of(Size) | any_of | one_of

fn Includer.other_keywords(self) -> Keywords {
  var others: Keywords = @keywords
  match @through {
    :all_of(at) => _ = others.all_of.remove(at)
    :any_of => others.any_of = none
    :one_of => others.one_of = none
  }

  others
}

// Adds a problem for each `oneOf` whose alternatives overlap.
pub fn add_overlaps(top: Subschema, edit findings: Findings, room: Room) fails Refusal {
  for overlap in overlaps_in(top, Type.all, [], room) {
    // A definition is checked again at each reference.
    if findings.has(overlap.place) { continue }
    findings.add(
      overlap.place,
      "needs alternatives that exclude one another, but one value can match both "
        + "oneOf/{overlap.pair.earlier} and oneOf/{overlap.pair.later}",
    )
  }
}

fn overlaps_in(
  subschema: Subschema,
  outer_types: [Type],
  includers: [Includer],
  room: Room,
) -> List<Overlap> fails Refusal {
  :object(keywords) = subschema else return []
  types = keywords.types else outer_types

  var found = overlaps_in(keywords.items, Type.all, [], room)
  found.append(overlaps_in(keywords.additional_properties, Type.all, [], room))
  for _, property in keywords.properties { found.append(overlaps_in(property, Type.all, [], room)) }
  for at, part in keywords.all_of {
    around = [Includer { keywords, through: :all_of(at) }] + includers
    found.append(overlaps_in(part, types, around, room))
  }

  if keywords.any_of is some(parts) {
    around = [Includer { keywords, through: :any_of }] + includers
    for part in parts { found.append(overlaps_in(part, types, around, room)) }
  }

  if keywords.one_of is some(choice) {
    around = [Includer { keywords, through: :one_of }] + includers
    for part in choice.alternatives { found.append(overlaps_in(part, types, around, room)) }
    if pair_among(choice.alternatives, types, around, room) is some(pair) {
      found.push(Overlap { place: choice.place, pair })
    }
  }

  found
}

// Returns two alternatives that share a value which the includers' other keywords allow.
fn pair_among(parts: [Subschema], types: [Type], includers: [Includer], given: Room) -> Pair?
    fails Refusal {
  var room = given  // Nothing that's built here is kept.
  alternatives = translate.schemas_among(parts, types, edit room)

  // Most unions need no help from the rules around them.
  if overlapping_pair(alternatives) is none { return none }

  // Each alternative takes the first place in turn, where it can settle the others' choices.
  var rules: List<Schema> = [:anything]
  for includer in includers {
    rules.append(translate.rules_of(includer.other_keywords(), types, edit room))
  }

  var narrowed = List<Schema>()
  for alternative in take alternatives {
    rules[0] = alternative
    narrowed.push(combine.all_of(rules, edit room))
  }

  overlapping_pair(narrowed)
}
