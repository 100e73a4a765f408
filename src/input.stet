// What reading a value and reading a schema have in common: parsing the JSON, taking numbers and
// texts from it exactly, and gathering its problems.

import json { Node }
import ./refusals { Place, Problem, Refusal }
import ./room { Room }

// A JSON value and where it is. An item of a list is named by its index.
pub data Part { name: Text, node: Node, place: Place }

pub fn Part.top(document: json.Doc) -> Part {
  Part { name: "", node: document.root(), place: Place.top() }
}

// Returns the members of an object or the items of a list. Any other value has none.
pub fn Part.parts(self) -> Parts { parts_of(@node, @place) }

// The result can outlive the part that `node` is from.
pub fn parts_of(node: Node, place: Place) -> Parts {
  from node

  Parts {
    members: node.as_object() else json.no_members,
    items: node.as_list() else json.no_items,
    outer: place,
  }
}

// A part takes far more memory than a short item's text, so they're made one at a time.
pub type Parts { members: json.Members, items: json.Items, outer: Place, index: Size = 0 }

pub fn Parts.empty() -> Parts {
  Parts { members: json.no_members, items: json.no_items, outer: Place.top() }
}

pub Parts is Iterator {
  fn next(edit self) -> Part? {
    (name, node) = if @members.next() is some(member) {
      (copy member.name, member.value)
    } else {
      ("{@index}", try @items.next())
    }

    place = @outer.inside(name, @index)
    @index += 1
    Part { name, node, place }
  }
}

// Refuses text that isn't JSON, repeats a name or has over `max_depth` levels of lists and objects.
pub fn parse(source: [u8], max_depth: Int) -> json.Doc fails Refusal {
  // The parser doesn't say where a name is repeated, so that's looked for afterward.
  options = json.Options { max_depth, allow_duplicates: true }
  document = json.parse_with(source, options) catch error {
    fail Place.top().refusal("{error.reason}")
  }

  if document.root().has_duplicate_names() {
    fail repeated_name(Part.top(document)).refusal("is given twice in one object")
  }

  document
}

fn repeated_name(top: Part) -> Place {
  var pending: List<Part> = [top]
  while pending.pop() is some(outer) {
    Part { node, place, .. } = take outer
    var names = Set<Text>(), inner = List<Part>()
    for part in parts_of(node, place) {
      if node.value() is :object(_) and not names.add(part.name) { return part.place }
      if part.node.value() is :object(_) | :list(_) { inner.push(part) }
    }

    inner.reverse()
    pending.append(inner)
  }

  panic("the parser found a repeated name")
}

// The problems that have been found so far in one text, by their positions.
pub type Findings { faults: Map<List<Size>, Fault> = Map(), has_half_pair: Bool, room: Room }

type Fault { pointer: Text, reasons: List<Text> = [] }

pub fn Findings.new(source: [u8], room: Room) -> Findings {
  Findings { has_half_pair: json.has_lone_surrogate(source), room }
}

pub fn Findings.add(edit self, place: Place, reason: Str) fails Refusal {
  pointer = place.pointer()
  position = place.position()
  @room.spend(pointer.size + 8 * position.size)
  edit fault = @faults.get_or_insert(position, Fault { pointer })
  fault.reasons.push_unique(reason)
}

pub spec fn Findings.is_empty(self) -> Bool { @faults.is_empty() }

pub fn Findings.has(self, place: Place) -> Bool { @faults.has(place.position()) }

pub fn Findings.refuse_if_any(take self) fails Refusal {
  if @faults.is_empty() { return }

  // The pointers may fill most of the room, so they're moved and not copied.
  var problems = List<Problem>()
  for position in @faults.keys().sorted() {
    fault = @faults.swap_remove(position) else panic("each position has a fault")
    problems.push(Problem { reason: fault.reasons.join("; "), pointer: take fault.pointer })
  }

  fail Refusal { problems }
}

// Returns none after adding a problem. 5.0 and 1e3 are whole, and nothing is rounded.
pub fn Findings.whole(edit self, part: Part) -> Int? {
  // `decimal` would also take a long number in quotes.
  if part.node.value() is not :number(_) {
    @add(part.place, "must be a number")
    return none
  }

  part.node.decimal(Int.min_value(), Int.max_value(), places: 0) catch _ {
    @add(part.place, "must be a whole number that fits in 64 bits")
    return none
  }
}

// Returns false after adding a problem. The parser reads half of a surrogate pair as U+FFFD, which
// would make it a different text.
pub fn Findings.check_text(edit self, text: Str, place: Place) -> Bool {
  has_half = @has_half_pair and text.contains("\u{fffd}")
  if has_half { @add(place, "can't have half of a surrogate pair") }
  not has_half
}
