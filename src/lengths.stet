// Bounds on the length of a text or a list.

// The lengths from `min` to `max`, both included.
pub data Lengths { min: Size = 0, max: Size? = none }

pub spec fn Lengths.includes(self, length: Int) -> Bool {
  @min <= length and if @max is some(max) { length <= max }
}

pub fn Lengths.has(self, length: Size) -> Bool {
  claim result == @includes(length)

  @min <= length and not (@max is some(max) and length > max)
}

// Returns the lengths that are in both, or none if there are none.
pub fn overlap(a: Lengths, b: Lengths) -> Lengths? {
  claim every length: Size {
    (result is some(both) and both.includes(length)) == (a.includes(length) and b.includes(length))
  }

  claim if result is some(both) { both.includes(both.min) }

  both = tighter(a, b)
  if both.has(both.min) { both } else { none }
}

// Returns the tighter bound on each side, even if they leave no length between them.
pub fn tighter(a: Lengths, b: Lengths) -> Lengths {
  Lengths {
    min: max(a.min, b.min),
    max: match (a.max, b.max) {
      (some(x), some(y)) => min(x, y)
      (x, y) => x else y
    },
  }
}

// Returns true only if `wide` has every length that `narrow` does.
pub fn covers(wide: Lengths, narrow: Lengths) -> Bool {
  if wide.min > narrow.min { return false }
  limit = wide.max else return true
  narrow.max is some(max) and max <= limit
}
