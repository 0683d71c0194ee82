// Arithmetic on numbers as they're written, so that 0.1 + 0.2 is the very number that 0.3 is. One
// last digit can round a point to another place on the page, and then lines that meet don't.
import vectors { Vec2, vec2 }
import /src/exact { Bounds }

// A float holds any 15 digits. Longer answers are left to the usual arithmetic.
const limit = 1_000_000_000_000_000

pub fn sum(a: F64, b: F64) -> F64 {
  if a == 0 or b == 0 { a + b } else { exact_sum(a, b) else a + b }
}

pub fn product(a: F64, b: F64) -> F64 {
  if a == 0 or b == 0 or a == 1 or b == 1 { a * b } else { exact_product(a, b) else a * b }
}

pub fn vector_sum(a: Vec2<F64>, b: Vec2<F64>) -> Vec2<F64> { vec2(sum(a.x, b.x), sum(a.y, b.y)) }

pub fn scaled_vector(a: Vec2<F64>, b: F64) -> Vec2<F64> { a.map(part => product(part, b)) }

pub fn size_of(box: Bounds) -> Vec2<F64> { vector_sum(box.high, -box.low) }

fn exact_sum(a: F64, b: F64) -> F64? {
  (first, second) = (try a.decimal_digits(), try b.decimal_digits())
  ((fine, exponent), coarse) = if first.1 <= second.1 { (first, second) } else { (second, first) }
  shifted = try coarse.0.checked_mul(try Int(10).checked_pow(coarse.1 - exponent))
  if fine.abs() >= limit { return none }
  number(try shifted.checked_add(fine), exponent)
}

fn exact_product(a: F64, b: F64) -> F64? {
  (first, second) = (try a.decimal_digits(), try b.decimal_digits())
  number(try first.0.checked_mul(second.0), first.1 + second.1)
}

fn number(digits: Int, exponent: Int) -> F64? {
  if -limit < digits < limit { F64.from_decimal(digits, exponent) } else { none }
}

// For an answer that took a division, from the `given` points. If those have six decimals or fewer,
// and it's only rounding that keeps the answer from having as few, it's given those.
pub fn tidied(answer: F64, given: [Vec2<F64>]) -> F64 {
  tidy = answer.round_to(6)
  size = given.sum(point => point.max_abs_component())
  is_tidy = (tidy - answer).abs() <= 16 * F64.epsilon() * size
    and given.all(point => point.map(part => part.round_to(6)) == point)
  if is_tidy { tidy } else { answer }
}

expect sum(0.1, 0.2) == 0.3 and sum(26.9, 39.8) == 66.7 and product(0.1, 3) == 0.3
expect sum(1e-200, 2e-200) == 3e-200 and sum(1e300, 1e-300) == 1e300
expect sum(1e308, 1e308) == F64.infinity() and product(1e308, 20) == F64.infinity()
expect sum(F64.infinity(), 1) == F64.infinity()
expect tidied(0.1 + 0.2, [vec2(0.1, 0.2)]) == 0.3
expect tidied(0.1 + 0.2, [vec2(0.1, 1.0 / 3)]) == 0.1 + 0.2
expect tidied(1.0 / 3, [vec2(1.0, 3.0)]) == 1.0 / 3

test "an answer is never more than a last digit or two from the usual one" (a: F64, b: F64) {
  if (a * b).is_finite() and min(a.abs(), b.abs()) > 1e-150 {
    expect product(a, b).is_near(a * b, 4 * F64.epsilon() * (a * b).abs())
  }

  if (a + b).is_finite() {
    expect sum(a, b).is_near(a + b, 4 * F64.epsilon() * max(a.abs(), b.abs()) + 1e-320)
  }
}
