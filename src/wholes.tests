const largest = Int.max_value()
const smallest = Int.min_value()

test "bounds move inward to the combined step" {
  expect overlap(Wholes { min: -25, step: 4 }, Wholes { max: 100, step: 6 })
    == :spaced(Wholes { min: -24, max: 96, step: 12 })
}

test "a side that neither set bounds stays open" {
  expect overlap(Wholes { step: 2, offset: 1 }, Wholes { min: 0, step: 3, offset: -1 })
    == :spaced(Wholes { min: 5, step: 6, offset: 5 })
}

test "a range may hold one step, or none" {
  expect overlap(Wholes { min: 1, max: 12, step: 4 }, Wholes { step: 6 }) == :listed([12])
  expect overlap(Wholes { min: 1, max: 11, step: 4 }, Wholes { step: 6 }) == :listed([])
  expect overlap(Wholes { step: 2 }, Wholes { step: 4, offset: 1 }) == :listed([])
}

test "rounding a bound doesn't overflow" {
  expect overlap(Wholes { min: largest }, Wholes { step: 2 }) == :listed([])
  expect overlap(Wholes { max: smallest }, Wholes { step: 2 }) == :listed([smallest])
  expect overlap(Wholes { max: smallest }, Wholes { step: 3 }) == :listed([])
}

test "a combined step may be too large for an Int" {
  expect overlap(Wholes { step: largest }, Wholes { step: largest - 1 }) == :listed([0])
  expect overlap(Wholes { step: largest, offset: -1 }, Wholes { step: 2, offset: 1 })
    == :listed([-1])
  expect overlap(Wholes { step: largest }, Wholes { step: 2, offset: 1 })
    == :listed([-largest, largest])
}

test "a number that two sets are built around is in their overlap" (number: Int, a: Step, b: Step) {
  match overlap(Wholes { step: a, offset: number % a }, Wholes { step: b, offset: number % b }) {
    :listed(numbers) => expect numbers.has(number)
    :spaced(wholes) => expect wholes.has(number)
  }
}
