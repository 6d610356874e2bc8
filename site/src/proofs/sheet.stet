part of sheet

const is_prime: Bool = has_no_divisor()

fn has_no_divisor() -> Bool {
  claim if result {
    every divisor in 2..units_per_pixel { units_per_pixel % divisor != 0 }
  }

  for divisor in 2..units_per_pixel {
    if units_per_pixel % divisor == 0 { return false }
  }

  true
}

// This is Euclid's lemma: a prime doesn't divide a product unless it divides one of the factors.
proof fn product_has_remainder(small: Int, other: Int) {
  require 0 < small.abs() < units_per_pixel and other % units_per_pixel != 0
  claim (small * other) % units_per_pixel != 0
  decreases small.abs()

  size = small.abs()
  if size > 1 {
    prove is_prime
    (times, left_over) = (units_per_pixel / size, units_per_pixel % size)
    prove left_over != 0
    product_has_remainder(left_over, other)
    prove left_over * other == units_per_pixel * other - times * (size * other)
    multiple_stays_multiple(size * other, times)
  }
}

proof fn multiple_stays_multiple(number: Int, factor: Int) {
  claim if number % units_per_pixel == 0 { (factor * number) % units_per_pixel == 0 }

  if number % units_per_pixel == 0 {
    multiply_both_sides(number, units_per_pixel * (number / units_per_pixel), factor)
  }
}

proof fn turn_has_remainder_of_tags(a: Point, b: Point, c: Point) {
  require is_pinned(a) and is_pinned(b) and is_pinned(c)

  spec (r, s, t) = (tag_of(a), tag_of(b), tag_of(c))
  claim (turn(a, b, c) - (t - s) * ((s - r) * (t - r))) % units_per_pixel == 0

  same_remainders(b.x - a.x, s - r, c.y - a.y, t * t - r * r)
  same_remainders(b.y - a.y, s * s - r * r, c.x - a.x, t - r)
}

// Factors with the same remainders give products with the same remainder.
proof fn same_remainders(a: Int, like_a: Int, b: Int, like_b: Int) {
  require (a - like_a) % units_per_pixel == 0 and (b - like_b) % units_per_pixel == 0
  claim (a * b - like_a * like_b) % units_per_pixel == 0
}
