// The number theory behind `common_progression`.

part of steps

pub proof fn divides_multiple(divisor: Int, factor: Int) {
  require divisor > 0
  claim divides(divisor, divisor * factor)

  if factor >= 0 {
    division_is_unique(divisor * factor, divisor, factor, 0)
  } else {
    division_is_unique(divisor * -factor, divisor, -factor, 0)
  }
}

pub proof fn divides_combination(divisor: Int, a: Int, i: Int, b: Int, j: Int) {
  require divides(divisor, a), divides(divisor, b)
  claim divides(divisor, a * i + b * j)

  prove a == divisor * (a / divisor) and b == divisor * (b / divisor)
  prove a * i + b * j == divisor * (a / divisor * i + b / divisor * j)

  divides_multiple(divisor, a / divisor * i + b / divisor * j)
}

pub proof fn divides_through(a: Int, b: Int, c: Int) {
  require divides(a, b), divides(b, c)
  claim divides(a, c)

  prove c == b * (c / b)

  divides_combination(a, b, c / b, b, 0)
}

// Any number on a step can serve as its offset.
pub proof fn same_remainder(step: Int, number: Int, offset: Int, other: Int) {
  require divides(step, offset - other)
  claim divides(step, number - offset) == divides(step, number - other)

  if divides(step, number - offset) {
    divides_combination(step, number - offset, 1, offset - other, 1)
  }

  if divides(step, number - other) {
    divides_combination(step, number - other, 1, offset - other, -1)
  }
}

proof fn never_meet(a_step: Int, a_offset: Int, b_step: Int, b_offset: Int, gcd: Int, number: Int) {
  require divides(gcd, a_step), divides(gcd, b_step), not divides(gcd, b_offset - a_offset)
  claim not (divides(a_step, number - a_offset) and divides(b_step, number - b_offset))

  if divides(a_step, number - a_offset) and divides(b_step, number - b_offset) {
    divides_through(gcd, a_step, number - a_offset)
    divides_through(gcd, b_step, number - b_offset)
    divides_combination(gcd, number - a_offset, 1, number - b_offset, -1)
  }
}

proof fn count_closes_gap(a: Int, b: Int, gcd: Int, x: Int, y: Int, gap: Int, count: Int) {
  require a > 0, b > 0, divides(gcd, a), divides(gcd, b), divides(gcd, gap), a * x + b * y == gcd
  require divides(b / gcd, gap / gcd * x - count)
  claim divides(b, a * count - gap)

  period = b / gcd
  units = gap / gcd
  turns = (units * x - count) / period
  prove count == units * x - period * turns
  prove a == gcd * (a / gcd) and b == gcd * period and gap == gcd * units
  prove a * period == b * (a / gcd)
  prove a * x * units == gap - b * y * units
  prove a * count - gap == b * (-y * units - a / gcd * turns)
  divides_multiple(b, -y * units - a / gcd * turns)
}

proof fn offset_is_on_both(
  a: Int,
  a_offset: Int,
  b: Int,
  b_offset: Int,
  gcd: Int,
  count: Int,
  offset: Int,
) {
  require a > 0,
    b > 0,
    divides(gcd, a),
    divides(gcd, b),
    divides(b, a * count - (b_offset - a_offset))
  require divides(a * (b / gcd), a_offset + a * count - offset)
  claim divides(a, offset - a_offset) and divides(b, offset - b_offset)

  rest = a_offset + a * count - offset
  both_divide_lcm(a, b, gcd)
  divides_through(a, a * (b / gcd), rest)
  divides_through(b, a * (b / gcd), rest)
  divides_multiple(a, count)
  divides_combination(a, a * count, 1, rest, -1)
  divides_combination(b, a * count - (b_offset - a_offset), 1, rest, -1)
}

proof fn both_divide_lcm(a: Int, b: Int, gcd: Int) {
  require a > 0, b > 0, divides(gcd, a), divides(gcd, b)
  claim a * (b / gcd) > 0 and divides(a, a * (b / gcd)) and divides(b, a * (b / gcd))

  prove a == gcd * (a / gcd) and b == gcd * (b / gcd)
  prove a * (b / gcd) == b * (a / gcd)

  divides_multiple(a, b / gcd)
  divides_multiple(b, a / gcd)
}

// The common multiples of two numbers are the multiples of their least common multiple.
proof fn common_multiples(a: Int, b: Int, gcd: Int, x: Int, y: Int, number: Int) {
  require a > 0, b > 0, divides(gcd, a), divides(gcd, b), a * x + b * y == gcd
  claim (divides(a, number) and divides(b, number)) == divides(a * (b / gcd), number)

  lcm = a * (b / gcd)
  both_divide_lcm(a, b, gcd)
  if divides(lcm, number) {
    divides_through(a, lcm, number)
    divides_through(b, lcm, number)
  }

  if divides(a, number) and divides(b, number) {
    i = number / a
    j = number / b
    prove number == a * i and number == b * j and b == gcd * (b / gcd)
    prove gcd * number == a * x * number + b * y * number
    prove gcd * number == a * b * (x * j + y * i)
    prove gcd * number == gcd * (lcm * (x * j + y * i))
    prove number == lcm * (x * j + y * i)
    divides_multiple(lcm, x * j + y * i)
  }
}

pub proof fn are_a_step_apart(step: Int, offset: Int, lower: Int, higher: Int) {
  claim if lower < higher and divides(step, lower - offset) and divides(step, higher - offset) {
    lower + step <= higher
  }

  if divides(step, lower - offset) and divides(step, higher - offset) {
    divides_combination(step, higher - offset, 1, lower - offset, -1)
  }
}
