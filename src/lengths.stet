// Bounds on the length of a text or a list.

// The lengths from `min` to `max`, both included.
pub data Lengths { min: Size = 0, max: Size? = none }

pub spec fn Lengths.includes(self, length: Int) -> Bool {
  @min <= length and if @max is some(max) { length <= max }
}

pub fn Lengths.has(self, length: Size) -> Bool {
  claim result == @includes(length)

  @min <= length and not (@max is some(max) and length > max)
}
