// Why dividing out a common divisor leaves a position where it was.

part of position

spec fn divides(divisor: Int, number: Int) -> Bool { divisor > 0 and number % divisor == 0 }

proof fn divides_its_multiple(divisor: Int, times: Int) {
  require divisor > 0
  claim divides(divisor, times * divisor)
}

proof fn divides_through(a: Int, b: Int, c: Int) {
  require divides(a, b), divides(b, c)
  claim divides(a, c)

  prove c == (c / b) * (b / a) * a

  divides_its_multiple(a, (c / b) * (b / a))
}
