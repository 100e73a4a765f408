// Checks that the alternatives of each `oneOf` exclude one another. Then a value that matches any
// of them matches exactly one, and so they can be read like those of `anyOf`.

import ./combine { combined }
import ./documents {
  Keywords, Subschema, Type, keywords_validate, type_of, typed_keywords_validate, validates,
}
import ./input { Findings }
import ./overlap { Pair, overlapping_pair }
import ./refusals { Place, Refusal }
import ./room { Room }
import ./schemas { Schema, all_allow, allows }
import ./translate
import ./values { Value }

// Two alternatives of the `oneOf` at `place`.
data Overlap { place: Place, pair: Pair }

// A schema that includes another for the same value. Its other keywords may be all that keeps two
// alternatives apart, as when it requires their tag.
data Includer { keywords: Frozen<Keywords>, through: Inclusion }
  where if through is :all_of(at) { at < keywords.all_of.size }

type Inclusion = all_of(Size) | any_of | one_of

fn Includer.other_keywords(self) -> Keywords {
  claim every value: Value {
    if keywords_validate(@keywords, value, :at_least_one) {
      keywords_validate(result, value, :at_least_one)
    }
  }

  var others: Keywords = @keywords
  match @through {
    :all_of(at) => _ = others.all_of.remove(at)
    :any_of => others.any_of = none
    :one_of => others.one_of = none
  }

  others
}

// Adds a problem for each `oneOf` whose alternatives overlap.
pub fn add_overlaps(top: Subschema, edit findings: Findings, room: Room) fails Refusal {
  claim if succeeds and findings.is_empty() {
    every value: Value {
      validates(top, value, :exactly_one) == validates(top, value, :at_least_one)
    }
  }

  prove every value: Value { documents.is_stricter(top, value) } by {
    documents.exactly_one_is_stricter(top, value)
  }

  for overlap in overlaps_in(top, Type.all, [], room) {
    // A definition is checked again at each reference.
    if findings.has(overlap.place) { continue }
    findings.add(
      overlap.place,
      "needs alternatives that exclude one another, but one value can match both "
        + "oneOf/{overlap.pair.earlier} and oneOf/{overlap.pair.later}",
    )
  }
}

spec fn is_admitted(value: Value, types: [Type], includers: [Includer]) -> Bool {
  types.has(type_of(value))
    and every includer in includers { keywords_validate(includer.keywords, value, :at_least_one) }
}

// True if taking `oneOf` as `anyOf` lets no more of the admitted values through this subschema.
spec fn is_exact(subschema: Subschema, types: [Type], includers: [Includer]) -> Bool {
  every value: Value {
    if is_admitted(value, types, includers) and validates(subschema, value, :at_least_one) {
      validates(subschema, value, :exactly_one)
    }
  }
}

fn overlaps_in(
  subschema: Subschema,
  outer_types: [Type],
  includers: [Includer],
  room: Room,
) -> List<Overlap> fails Refusal {
  claim if succeeds and result.is_empty() { is_exact(subschema, outer_types, includers) }

  :object(keywords) = subschema else return []
  types = keywords.types else outer_types

  // allow(may-not-terminate): each call goes one level into the document.
  var found = overlaps_inside(keywords, room)
  found.append(overlaps_in_all_of(keywords, types, includers, room))
  if keywords.any_of is some(parts) {
    around = [Includer { keywords, through: :any_of }] + includers
    found.append(overlaps_in_each(parts, types, around, room))
  }

  if keywords.one_of is some(choice) {
    prove every part in choice.alternatives {
      every value: Value { documents.is_stricter(part, value) }
    } by {
      documents.exactly_one_is_stricter(part, value)
    }

    around = [Includer { keywords, through: :one_of }] + includers
    found.append(overlaps_in_each(choice.alternatives, types, around, room))
    if pair_among(choice.alternatives, types, around, room) is some(pair) {
      found.push(Overlap { place: choice.place, pair })
    }
  }

  found
}

// Items and members are other values, so nothing includes their schemas.
fn overlaps_inside(keywords: Keywords, room: Room) -> List<Overlap> fails Refusal {
  claim if succeeds and result.is_empty() {
    every value: Value {
      if typed_keywords_validate(keywords, value, :at_least_one) {
        typed_keywords_validate(keywords, value, :exactly_one)
      }
    }
  }

  var found = overlaps_in(keywords.items, Type.all, [], room)
  found.append(overlaps_in(keywords.additional_properties, Type.all, [], room))
  found.append(overlaps_in_each(keywords.properties.values(), Type.all, [], room))
  found
}

fn overlaps_in_all_of(
  keywords: Frozen<Keywords>,
  types: [Type],
  includers: [Includer],
  room: Room,
) -> List<Overlap> fails Refusal {
  claim if succeeds and result.is_empty() {
    every part in keywords.all_of {
      every value: Value {
        if is_admitted(value, types, includers)
            and keywords_validate(keywords, value, :at_least_one) {
          validates(part, value, :exactly_one)
        }
      }
    }
  }

  var found = List<Overlap>()
  for at, part in keywords.all_of {
    around = [Includer { keywords, through: :all_of(at) }] + includers
    found.append(overlaps_in(part, types, around, room))
  }

  found
}

fn overlaps_in_each(
  parts: [Subschema],
  types: [Type],
  includers: [Includer],
  room: Room,
) -> List<Overlap> fails Refusal {
  claim if succeeds and result.is_empty() {
    every part in parts { is_exact(part, types, includers) }
  }

  var found = List<Overlap>()
  for part in parts { found.append(overlaps_in(part, types, includers, room)) }
  found
}

// Returns two alternatives that share a value which the includers' other keywords allow.
fn pair_among(parts: [Subschema], types: [Type], includers: [Includer], given: Room) -> Pair?
    fails Refusal {
  claim if succeeds and result is none {
    every value: Value {
      if is_admitted(value, types, includers) {
        every later in 0..parts.size {
          every earlier in 0..later {
            not (validates(parts[earlier], value, :at_least_one)
              and validates(parts[later], value, :at_least_one))
          }
        }
      }
    }
  }

  var room = given  // Nothing that's built here is kept.
  alternatives = translate.schemas_among(parts, types, :merged, edit room)

  // Most unions need no help from the rules around them.
  if overlapping_pair(alternatives) is none { return none }

  // Each alternative takes the first place in turn, where it can settle the others' choices.
  var rules: List<Schema> = [:anything]
  for includer in includers {
    invariant every value: Value {
      if is_admitted(value, types, includers) { all_allow(rules, value) }
    }

    rules.append(translate.rules_of(includer.other_keywords(), types, :merged, edit room))
  }

  var narrowed = List<Schema>()
  for at, alternative in alternatives {
    invariant narrowed.size == at and rules.size > 0
    invariant every done in 0..at {
      every value: Value {
        if is_admitted(value, types, includers) and validates(parts[done], value, :at_least_one) {
          allows(narrowed[done], value)
        }
      }
    }

    rules[0] = alternative
    narrowed.push(combined(rules, edit room))
  }

  overlapping_pair(narrowed)
}
