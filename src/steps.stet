// Finds the numbers that are on two steps at once, by the Chinese remainder theorem.

must only panic explicitly

part proofs/steps

pub type Step = Int where it >= 1

// The numbers that are a whole number of steps from `offset`. The step is wider than an Int, since
// it's the least common multiple of two of them.
pub data Progression { step: i128, offset: i128 } where 0 <= offset < step <= 1 << 126

pub spec fn divides(divisor: Int, number: Int) -> Bool { divisor > 0 and number % divisor == 0 }

// Returns the numbers that are on both steps, or none if the steps never meet.
pub fn common_progression(
  a_step: Step,
  a_offset: Int,
  b_step: Step,
  b_offset: Int,
) -> Progression? {
  claim every number: Int {
    (divides(a_step, number - a_offset) and divides(b_step, number - b_offset))
      == (result is some(common) and divides(common.step, number - common.offset))
  }

  Bezout { gcd, x, y } = bezout(a_step, b_step)
  gap = i128(b_offset) - a_offset
  if gap % gcd != 0 { return none }

  // Each `x` steps from a's offset close `gcd` of the gap, modulo b's step.
  period = b_step / gcd
  count = (gap / gcd * x).floor_mod(period)
  step = i128(a_step) * period
  offset = (a_offset + a_step * count).floor_mod(step)

  proof offset_is_on_both(a_step, a_offset, b_step, b_offset, gcd, count, offset)
  prove every number: Int {
    (divides(a_step, number - a_offset) and divides(b_step, number - b_offset))
      == divides(step, number - offset)
  } by {
    same_remainder(a_step, number, offset, a_offset)
    same_remainder(b_step, number, offset, b_offset)
    common_multiples(a_step, b_step, gcd, x, y, number - offset)
  }

  Progression { step, offset }
}

data Bezout { gcd: Step, x: Int, y: Int }

// The extended Euclidean algorithm.
fn bezout(a: Step, b: Int) -> Bezout {
  require b >= 0
  claim a * result.x + b * result.y == result.gcd
  claim divides(result.gcd, a) and divides(result.gcd, b)
  claim if b == 0 { result.x == 1 and result.y == 0 } else { -b <= result.x <= b }
  claim -a <= result.y <= a
  decreases b

  if b == 0 { return Bezout { gcd: a, x: 1, y: 0 } }

  // allow(deep-input): `b` at least halves every second call, and has only 63 bits.
  Bezout { gcd, x, y } = bezout(b, a % b)
  Bezout { gcd, x: y, y: x - a / b * y }
}
