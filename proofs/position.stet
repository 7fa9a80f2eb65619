// Why dividing out a common divisor leaves a position where it was.

part of position

spec fn divides(divisor: Int, number: Int) -> Bool { divisor > 0 and number % divisor == 0 }

proof fn divides_through(a: Int, b: Int, c: Int) {
  require divides(a, b), divides(b, c)
  claim divides(a, c)
}
