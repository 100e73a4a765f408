// Says why a JSON text wasn't read, and where.

import ./wording

// `pointer` is a JSON Pointer, which is empty for the whole text.
pub data Problem { pointer: Text, reason: Text }

Problem is Shown {
  fn text(self) -> Text { wording.describe_problem(self) }
}

// The problems are in the text's order, and no two have the same pointer.
pub data Refusal { problems: List<Problem> }

Refusal is Shown {
  fn text(self) -> Text { @problems.map(problem => "{problem}").join("\n") }
}

// Where a value is in a JSON text. The places inside one share it, so a long name is kept once.
pub type Place { last: Frozen<Level>? = none }

// `index` counts the members of an object too, so that places can be put in the text's order.
type Level { outer: Place, name: Text, index: Size }

pub fn Place.top() -> Place { Place {} }

pub fn Place.inside(self, name: Str, index: Size) -> Place {
  Place { last: Frozen.of(Level { outer: self, name, index }) }
}

pub fn Place.pointer(self) -> Text {
  @levels().map(level => "/" + level.name.replace("~", "~0").replace("/", "~1")).join("")
}

// A place that comes earlier in the text has a smaller position.
pub fn Place.position(self) -> List<Size> { @levels().map(level => level.index) }

fn Place.levels(self) -> List<Frozen<Level>> {
  var levels = List<Frozen<Level>>(), last = @last
  while last is some(level) {
    levels.push(level)
    last = level.outer.last
  }

  levels.reversed()
}

// Returns a refusal that has just one problem.
pub fn Place.refusal(self, reason: Str) -> Refusal {
  Refusal { problems: [Problem { pointer: @pointer(), reason }] }
}
