// A rule on a field also says that the value around it is a record, and a rule on items that it's a
// list. This finds where a clash may turn on that, so that its words can say so.

import ./constraints { Constraint, Kind, PathPart, Rule }

// Returns the levels of the constraint's path that go into a record or a list where one of the
// others wants something else. All their paths lead to the same place after `depth` levels.
pub fn disputed_levels(ours: Constraint, others: [Constraint], depth: Size) -> List<Size> {
  var levels = others.filter_map(theirs => disputed_level(ours, theirs, depth))
  levels.sort()
  levels.dedup()
  levels
}

// Returns what a value has to be for a path to go into it by this level.
pub fn implied_kind(level: PathPart) -> Kind? {
  match level {
    :field(_) | :other_fields(_) => :record
    :items => :list
    :alternative(_) | :part(_) => none
  }
}

// Follows both paths for as long as they may be about the same place.
fn disputed_level(ours: Constraint, theirs: Constraint, depth: Size) -> Size? {
  if are_apart(ours, theirs, depth) { return none }

  var their_at: Int = depth
  for at in depth..ours.path.size {
    kind = implied_kind(ours.path[at]) else continue
    while their_at < theirs.path.size and implied_kind(theirs.path[their_at]) is none {
      their_at += 1
    }

    their_level = theirs.path.get(their_at) else {
      return if wants_other_than(theirs.rule, kind) { at } else { none }
    }

    if implied_kind(their_level) != kind { return at }
    if not may_be_same_place(ours.path[at], their_level) { return none }
    their_at += 1
  }

  none
}

// True if the two are in different fields or alternatives of one source, and so needn't agree.
// Its different parts do have to.
fn are_apart(a: Constraint, b: Constraint, depth: Size) -> Bool {
  if a.source_index != b.source_index { return false }
  for at in depth..min(a.path.size, b.path.size) {
    if a.path[at] != b.path[at] {
      return a.path[at] is not :part(_) and b.path[at] is not :part(_)
    }
  }

  false
}

fn wants_other_than(rule: Rule, kind: Kind) -> Bool {
  match rule {
    :required | :forbidden => false
    :kind(wanted) => wanted != kind
    :one_of(literals) => not literals.is_empty()
    :min_items(_) | :max_items(_) => kind != :list
    :at_least(_) | :at_most(_) | :step(_) | :min_characters(_) | :max_characters(_) => true
  }
}

// The levels go into the same kind of value.
fn may_be_same_place(a: PathPart, b: PathPart) -> Bool {
  match (a, b) {
    (:field(x), :field(y)) => x == y
    (:field(name), :other_fields(named)) | (:other_fields(named), :field(name)) =>
      not named.has(name)
    else => true
  }
}
