test "two small steps meet just where counting says they do" {
  (a_step, b_step) = (each(1..=12), each(1..=12))
  (a_offset, b_offset) = (each(-1..=1), each(0..6))
  on_both = List
    .filled_by(300, i => i)
    .filter(number => (number - a_offset) % a_step == 0 and (number - b_offset) % b_step == 0)

  common = common_progression(a_step, a_offset, b_step, b_offset)
  if on_both is [first, second, ..] {
    expect common == Progression { step: second - first, offset: first }
  } else {
    expect common is none
  }
}

test "the largest steps don't overflow" {
  largest = Int.max_value()
  expect common_progression(largest, -1, largest - 1, -1) is some(common)
    and common.step == i128(largest) * (largest - 1)
    and common.offset == common.step - 1
}
