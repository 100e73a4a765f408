// The number theory behind `common_progression`.

part of steps

proof fn divides_multiple(divisor: Int, factor: Int) {
  require divisor > 0
  claim divides(divisor, divisor * factor)
}

// Any number on a step can serve as its offset.
proof fn same_remainder(step: Int, number: Int, offset: Int, other: Int) {
  require divides(step, offset - other)
  claim divides(step, number - offset) == divides(step, number - other)
}

// If `count` steps from a's offset land on b's step, the combined offset is on both steps.
proof fn offset_is_on_both(
  a: Int,
  a_offset: Int,
  b: Int,
  b_offset: Int,
  gcd: Int,
  count: Int,
  offset: Int,
) {
  require a > 0,
    b > 0,
    divides(gcd, a),
    divides(gcd, b),
    divides(b, a * count - (b_offset - a_offset))
  require divides(a * (b / gcd), a_offset + a * count - offset)
  claim divides(a, offset - a_offset) and divides(b, offset - b_offset)
}

// The common multiples of two numbers are the multiples of their least common multiple.
proof fn common_multiples(a: Int, b: Int, gcd: Int, x: Int, y: Int, number: Int) {
  require a > 0, b > 0, divides(gcd, a), divides(gcd, b), a * x + b * y == gcd
  claim (divides(a, number) and divides(b, number)) == divides(a * (b / gcd), number)

  lcm = a * (b / gcd)

  if divides(a, number) and divides(b, number) {
    i = number / a
    j = number / b

    // Each of these divisions is exact.
    prove number == a * i and number == b * j and b == gcd * (b / gcd)

    // Multiply `a * x + b * y == gcd` through by the number, and each term is a multiple of `lcm`.
    prove gcd * number == gcd * (lcm * (x * j + y * i))
    divides_multiple(lcm, x * j + y * i)
  }
}
