import random
import ../tests/generate { some_schemas }

expect not are_contradictory([])

test "the quick test for a contradiction agrees with the intersection" {
  var rng = random.new(each(0..3000))
  inputs = some_schemas(edit rng)
  expect are_contradictory(inputs) == (intersection(inputs) is :nothing)
}
