import ../tests/support/random_schemas { schemas_for }

expect not are_contradictory([])

test "the quick test for a contradiction agrees with the intersection" {
  inputs = schemas_for(each(0..6000))
  expect are_contradictory(inputs) == (intersection(inputs) is :nothing)
}
