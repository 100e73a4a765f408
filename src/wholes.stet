// Sets of whole numbers that are given by bounds and a step.

must only panic explicitly

import ./steps { Progression, Step, common_progression, divides }

// The numbers from `min` to `max`, both included, that are a whole number of steps from `offset`.
pub data Wholes { min: Int? = none, max: Int? = none, step: Step = 1, offset: Int = 0 }

pub spec fn Wholes.includes(self, number: Int) -> Bool {
  (if @min is some(min) { min <= number })
    and (if @max is some(max) { number <= max })
    and divides(@step, number - @offset)
}

pub fn Wholes.has(self, number: Int) -> Bool {
  claim result == @includes(number)

  @lowest() <= number <= @highest() and (i128(number) - @offset) % @step == 0
}

// True if there's nothing left to tighten: the bounds are in the set, and so are two numbers.
pub spec fn Wholes.is_tight(self) -> Bool {
  (if @min is some(min) { @includes(min) })
    and (if @max is some(max) { @includes(max) })
    and 0 <= @offset < @step
    and @lowest() + @step <= @highest()
}

// What two sets have in common. It's `listed` if that's one number or none, or if it's two that are
// too far apart for a Step.
pub type Overlap = listed(List<Int>) | spaced(Wholes)

pub spec fn Overlap.includes(self, number: Int) -> Bool {
  match self {
    :listed(numbers) => numbers.has(number)
    :spaced(wholes) => wholes.includes(number)
  }
}

// Returns the numbers that are in both sets. Each bound is moved inward to the nearest of them, and
// a side that neither set bounds stays open.
pub fn overlap(a: Wholes, b: Wholes) -> Overlap {
  claim every number: Int {
    result.includes(number) == (a.includes(number) and b.includes(number))
  }

  claim if result is :spaced(wholes) { wholes.is_tight() }

  common = common_progression(a.step, a.offset, b.step, b.offset) else return :listed([])
  first = first_from(common, max(a.lowest(), b.lowest()))
  last = last_until(common, min(a.highest(), b.highest()))
  if first > last { return :listed([]) }
  if first == last { return :listed([Int(first)]) }

  // Three numbers that far apart wouldn't fit in 64 bits.
  if common.step > Int.max_value() { return :listed([Int(first), Int(last)]) }

  :spaced(Wholes {
    min: if a.min is none and b.min is none { none } else { Int(first) },
    max: if a.max is none and b.max is none { none } else { Int(last) },
    step: Int(common.step),
    offset: Int(common.offset),
  })
}

// Returns true only if `wide` has every number that `narrow` does.
pub fn covers(wide: Wholes, narrow: Wholes) -> Bool {
  claim if result {
    every number: Int {
      if narrow.includes(number) { wide.includes(number) }
    }
  }

  wide.lowest() <= narrow.lowest()
    and narrow.highest() <= wide.highest()
    and narrow.step % wide.step == 0
    and (i128(narrow.offset) - wide.offset) % wide.step == 0
}

fn first_from(progression: Progression, low: Int) -> i128 {
  claim low <= result < low + progression.step
  claim divides(progression.step, result - progression.offset)
  claim every number: Int {
    if low <= number < result { not divides(progression.step, number - progression.offset) }
  }

  low + (progression.offset - low).floor_mod(progression.step)
}

fn last_until(progression: Progression, high: Int) -> i128 {
  claim high - progression.step < result <= high
  claim divides(progression.step, result - progression.offset)
  claim every number: Int {
    if result < number <= high { not divides(progression.step, number - progression.offset) }
  }

  high - (high - progression.offset).floor_mod(progression.step)
}

fn Wholes.lowest(self) -> Int { @min else Int.min_value() }
fn Wholes.highest(self) -> Int { @max else Int.max_value() }
