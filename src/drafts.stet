// Takes the values of one schema's keywords from the JSON, and remembers whether any had a problem.
// Each method adds the problems that it finds, and returns what it could read.

import ./documents { Count, Keywords, Type, keywords_validate }
import ./input { Findings, Part, Parts }
import ./read_value { literal_of }
import ./refusals { Place, Refusal }
import ./steps { Step }
import ./values { Literal, Value }

// A schema that's being read. Each one inside it has another draft, so their problems aren't its
// own.
pub type Draft { pub keywords: Keywords = Keywords {}, has_own_problem: Bool = false }

pub fn Draft.new() -> Draft { Draft {} }

pub fn Draft.report(edit self, edit findings: Findings, place: Place, reason: Str) fails Refusal {
  findings.add(place, reason)
  @has_own_problem = true
}

// A rule that couldn't be read may be what keeps two alternatives apart. So a schema with a problem
// of its own accepts nothing, and isn't blamed for an overlap too. Its other keywords stay, since
// the schemas inside it still have to be searched for theirs.
pub fn Draft.finish(take self) -> Keywords {
  claim if old @has_own_problem {
    every value: Value { not keywords_validate(result, value, :at_least_one) }
  }

  Draft { keywords, has_own_problem } = take self
  if has_own_problem { accepting_nothing(keywords) } else { keywords }
}

// No value is in an empty `enum`.
fn accepting_nothing(take keywords: Keywords) -> Keywords { Keywords { ..keywords, enum: List() } }

pub fn Draft.types(edit self, edit findings: Findings, part: Part) -> List<Type> {
  names: List<Part> = if part.node.value() is :list(_) {
    @some_items(edit findings, part).list()
  } else {
    [part]
  }

  var types = Set<Type>()
  for name in names {
    if name.node.as_text() is some(text) and Type.from_name(text) is some(named) {
      if not types.add(named) { @report(edit findings, name.place, "is listed twice") }
    } else if name.node.as_text() == "number" {
      @report(edit findings, name.place, `can't be "number", since only whole numbers can be read`)
    } else {
      known = Type.all.map(each => each.name).join(", ")
      @report(edit findings, name.place, "must be one of {known}")
    }
  }

  types.keys()
}

pub fn Draft.names(edit self, edit findings: Findings, part: Part) -> Set<Text> {
  var names = Set<Text>()
  for item in @items(edit findings, part) {
    name = item.node.as_text() else {
      @report(edit findings, item.place, "must be a text")
      continue
    }

    @check_text(edit findings, name, item.place)
    if not names.add(name) { @report(edit findings, item.place, "is listed twice") }
  }

  names
}

pub fn Draft.check_text(edit self, edit findings: Findings, text: Str, place: Place) {
  if not findings.check_text(text, place) { @has_own_problem = true }
}

// A text is checked here, since `literal_of` returns one even if it has a problem.
pub fn Draft.literal(edit self, edit findings: Findings, part: Part) -> Literal? {
  if part.node.as_text() is some(text) {
    @check_text(edit findings, text, part.place)
    return :text(text)
  }

  literal = literal_of(part, edit findings)
  if literal is none { @has_own_problem = true }
  literal
}

pub fn Draft.whole(edit self, edit findings: Findings, part: Part) -> Int? {
  number = findings.whole(part)
  if number is none { @has_own_problem = true }
  number
}

pub fn Draft.step(edit self, edit findings: Findings, part: Part) -> Step? {
  step = Step.of(try @whole(edit findings, part))
  if step is none { @report(edit findings, part.place, "must be at least 1") }
  step
}

pub fn Draft.count(edit self, edit findings: Findings, part: Part) -> Count? {
  count = Count.of(try @whole(edit findings, part))
  if count is none { @report(edit findings, part.place, "can't be negative") }
  count
}

pub fn Draft.members(edit self, edit findings: Findings, part: Part) -> Parts {
  from part

  if part.node.value() is :object(_) { return part.parts() }
  @report(edit findings, part.place, "must be an object")
  Parts.empty()
}

pub fn Draft.items(edit self, edit findings: Findings, part: Part) -> Parts {
  from part

  if part.node.value() is :list(_) { return part.parts() }
  @report(edit findings, part.place, "must be a list")
  Parts.empty()
}

pub fn Draft.some_items(edit self, edit findings: Findings, part: Part) -> Parts {
  from part

  if part.node.value() is :list(items) and items.count() == 0 {
    @report(edit findings, part.place, "can't be an empty list")
  }

  @items(edit findings, part)
}
