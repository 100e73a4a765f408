// Sets of whole numbers that are given by bounds and a step.

import ./steps { Step, divides }

// The numbers from `min` to `max`, both included, that are a whole number of steps from `offset`.
pub data Wholes { min: Int? = none, max: Int? = none, step: Step = 1, offset: Int = 0 }

pub spec fn Wholes.includes(self, number: Int) -> Bool {
  (if @min is some(min) { min <= number })
    and (if @max is some(max) { number <= max })
    and divides(@step, number - @offset)
}

pub fn Wholes.has(self, number: Int) -> Bool {
  claim result == @includes(number)

  @lowest() <= number <= @highest() and (i128(number) - @offset) % @step == 0
}

fn Wholes.lowest(self) -> Int { @min else Int.min_value() }
fn Wholes.highest(self) -> Int { @max else Int.max_value() }
