// Why dividing out a common divisor leaves a position where it was, and in the only lowest terms
// that it has.

part of position

spec fn divides(divisor: Int, number: Int) -> Bool { divisor > 0 and number % divisor == 0 }

proof fn divides_through(a: Int, b: Int, c: Int) {
  require divides(a, b), divides(b, c)
  claim divides(a, c)
}

spec fn gcd(a: Int, b: Int) -> Int {
  require b >= 0
  decreases b

  if b == 0 { a } else { gcd(b, a.floor_mod(b)) }
}

// Returns the multiples of a and b that add up to their greatest common divisor.
spec fn multiples(a: Int, b: Int) -> (Int, Int) {
  require b >= 0
  claim result.0 * a + result.1 * b == gcd(a, b)
  decreases b

  if b == 0 { return (1, 0) }
  (p, q) = multiples(b, a.floor_mod(b))
  (q, p - a.floor_div(b) * q)
}

// Three numbers have no common divisor just when some mix of them is 1.
spec fn are_coprime(x: Int, y: Int, under: Int) -> Bool {
  opaque
  any mix: Mix { mix.applied(x, y, under) == 1 }
}

spec data Mix { p: Int, q: Int, r: Int }

spec fn Mix.applied(self, x: Int, y: Int, under: Int) -> Int { @p * x + @q * y + @r * under }

// For proofs that need some position.
pub spec fn origin() -> Position {
  proof one_is_coprime()

  zero = Integer.from_int(0)
  Position { x_numerator: zero, y_numerator: zero, denominator: Integer.from_int(1) }
}

proof fn one_is_coprime() {
  claim are_coprime(0, 0, 1)

  prove Mix { p: 0, q: 0, r: 1 }.applied(0, 0, 1) == 1
}

proof fn quotients_are_coprime(
  x: Int,
  y: Int,
  under: Int,
  common: Int,
  of_x: Int,
  old_x: Int,
  old_y: Int,
  old_under: Int,
) {
  require old_under > 0, of_x > 0, common > 0
  require of_x == gcd(old_x, old_under), common == gcd(old_y, of_x)
  require x * common == old_x, y * common == old_y, under * common == old_under
  claim are_coprime(x, y, under)

  (p, r) = multiples(old_x, old_under)
  (q, times) = multiples(old_y, of_x)
  prove (times * p * x + q * y + times * r * under) * common == common
  prove Mix { p: times * p, q, r: times * r }.applied(x, y, under) == 1
}

// Any other terms for the same place are a multiple of the lowest.
proof fn lowest_terms_are_least(
  x: Int,
  y: Int,
  under: Int,
  other_x: Int,
  other_y: Int,
  other_under: Int,
) {
  require are_coprime(x, y, under), under > 0, other_under > 0
  require x * other_under == other_x * under, y * other_under == other_y * under
  claim under <= other_under

  prove every mix: Mix {
    if mix.applied(x, y, under) == 1 { under <= other_under }
  } by {
    prove other_under == mix.applied(other_x, other_y, other_under) * under
  }
}
