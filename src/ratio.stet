// The rational numbers, in which claims say what an amount is. None of this is in the program, and
// it shares no arithmetic with the code that it describes.
import big
import ./exact { Mode }

// It's in lowest terms, so `==` compares values.
pub spec type Ratio { pub readonly top: Int, pub readonly bottom: Int }
  claim @bottom > 0 and is_in_lowest_terms(@top, @bottom)

// The number `top / bottom`.
pub spec fn Ratio.of(top: Int, bottom: Int) -> Ratio {
  opaque

  require bottom > 0
  claim result.top * bottom == top * result.bottom

  (reduced_top, reduced_bottom) = lowest_terms(top, bottom)
  one_lowest_terms(top, bottom, reduced_top, reduced_bottom)
  Ratio { top: reduced_top, bottom: reduced_bottom }
}

pub spec fn Ratio.plus(self, other: Ratio) -> Ratio {
  opaque
  Ratio.of(@top * other.bottom + other.top * @bottom, @bottom * other.bottom)
}

pub spec fn Ratio.minus(self, other: Ratio) -> Ratio {
  opaque
  Ratio.of(@top * other.bottom - other.top * @bottom, @bottom * other.bottom)
}

pub spec fn Ratio.times(self, other: Ratio) -> Ratio {
  opaque
  Ratio.of(@top * other.top, @bottom * other.bottom)
}

// Nothing here is divided by zero or less, so that's left as zero.
pub spec fn Ratio.divided_by(self, other: Ratio) -> Ratio {
  opaque
  if other.top > 0 { Ratio.of(@top * other.bottom, @bottom * other.top) } else { Ratio.of(0, 1) }
}

pub spec fn Ratio.abs(self) -> Ratio {
  opaque
  Ratio.of(@top.abs(), @bottom)
}

pub spec fn total(terms: [Ratio]) -> Ratio {
  last = terms.last() else return Ratio.of(0, 1)
  total(terms[..terms.size - 1]).plus(last)
}

// The number of cents that this is rounded to.
pub spec fn Ratio.rounded(self, mode: Mode) -> Int {
  opaque
  whole = (100 * @top).abs() / @bottom
  rest = (100 * @top).abs() % @bottom
  goes_up = match mode {
    :half_up => 2 * rest >= @bottom
    :half_even => 2 * rest > @bottom or (2 * rest == @bottom and whole % 2 == 1)
    :half_down => 2 * rest > @bottom
    :up => rest > 0
    :down => false
  }

  size = if goes_up { whole + 1 } else { whole }
  if @top < 0 { -size } else { size }
}

spec fn is_in_lowest_terms(top: Int, bottom: Int) -> Bool {
  opaque
  bottom > 0 and lowest_terms(top, bottom) == (top, bottom)
}

// This is Euclid's algorithm.
spec fn lowest_terms(top: Int, bottom: Int) -> (Int, Int) {
  require bottom > 0
  decreases bottom
  claim result.1 > 0 and result.0 * bottom == top * result.1

  whole = top.floor_div(bottom)
  rest = top - whole * bottom
  if rest == 0 { return (whole, 1) }

  inverse = lowest_terms(bottom, rest)
  (whole * inverse.0 + inverse.1, inverse.0)
}

proof fn one_lowest_terms(a: Int, b: Int, c: Int, d: Int) {
  require b > 0, d > 0, a * d == c * b
  decreases b
  claim lowest_terms(a, b) == lowest_terms(c, d)

  whole = a.floor_div(b)
  prove 0 <= c - whole * d < d
  prove c.floor_div(d) == whole
  if a != whole * b { one_lowest_terms(b, a - whole * b, d, c - whole * d) }
}

// Fractions with the same value are the same number.
pub proof fn same_value(a: Int, b: Int, c: Int, d: Int) {
  require b > 0, d > 0
  claim (Ratio.of(a, b) == Ratio.of(c, d)) == (a * d == c * b)

  if a * d == c * b { one_lowest_terms(a, b, c, d) }
}

// The next five lemmas show that the usual rules hold for fractions that aren't in lowest terms.
pub proof fn plus_rule(a: Int, b: Int, c: Int, d: Int) {
  require b > 0, d > 0
  claim Ratio.of(a, b).plus(Ratio.of(c, d)) == Ratio.of(a * d + c * b, b * d)

  x = Ratio.of(a, b)
  y = Ratio.of(c, d)
  same_value(x.top * y.bottom + y.top * x.bottom, x.bottom * y.bottom, a * d + c * b, b * d)
}

pub proof fn minus_rule(a: Int, b: Int, c: Int, d: Int) {
  require b > 0, d > 0
  claim Ratio.of(a, b).minus(Ratio.of(c, d)) == Ratio.of(a * d - c * b, b * d)

  x = Ratio.of(a, b)
  y = Ratio.of(c, d)
  same_value(x.top * y.bottom - y.top * x.bottom, x.bottom * y.bottom, a * d - c * b, b * d)
}

pub proof fn times_rule(a: Int, b: Int, c: Int, d: Int) {
  require b > 0, d > 0
  claim Ratio.of(a, b).times(Ratio.of(c, d)) == Ratio.of(a * c, b * d)

  x = Ratio.of(a, b)
  y = Ratio.of(c, d)
  same_value(x.top * y.top, x.bottom * y.bottom, a * c, b * d)
}

pub proof fn division_rule(a: Int, b: Int, c: Int, d: Int) {
  require b > 0, c > 0, d > 0
  claim Ratio.of(a, b).divided_by(Ratio.of(c, d)) == Ratio.of(a * d, b * c)

  x = Ratio.of(a, b)
  y = Ratio.of(c, d)
  same_value(x.top * y.bottom, x.bottom * y.top, a * d, b * c)
}

pub proof fn abs_rule(a: Int, b: Int) {
  require b > 0
  claim Ratio.of(a, b).abs() == Ratio.of(a.abs(), b)

  x = Ratio.of(a, b)
  same_value(x.top.abs(), x.bottom, a.abs(), b)
}

// The library's way of stating a rounding allows just one answer, which is the one defined here.
pub proof fn rounding_rule(cents: Int, top: Int, bottom: Int, mode: Mode) {
  require bottom > 0, big.is_rounded_quotient(cents, 100 * top, bottom, mode.rounding)
  claim cents == Ratio.of(top, bottom).rounded(mode)

  x = Ratio.of(top, bottom)
  same_side(cents * bottom - 100 * top, bottom, cents * x.bottom - 100 * x.top, x.bottom)
  one_rounding(cents, x, mode)
}

// Equal fractions are on the same side of each point at which a rounding changes.
proof fn same_side(a: Int, b: Int, c: Int, d: Int) {
  require b > 0, d > 0, a * d == c * b
  claim a.sign() == c.sign()
  claim (a < b) == (c < d) and (-b < a) == (-d < c)
  claim (2 * a - b).sign() == (2 * c - d).sign() and (2 * a + b).sign() == (2 * c + d).sign()
}

proof fn one_rounding(cents: Int, x: Ratio, mode: Mode) {
  require big.is_rounded_quotient(cents, 100 * x.top, x.bottom, mode.rounding)
  claim cents == x.rounded(mode)
}

// The laws of arithmetic, which let a sum be taken in any order.
pub proof fn zero_laws(x: Ratio) {
  claim Ratio.of(0, 1).plus(x) == x and x.plus(Ratio.of(0, 1)) == x
  claim Ratio.of(0, 1).times(x) == Ratio.of(0, 1)

  is_its_own_fraction(x)
  plus_rule(0, 1, x.top, x.bottom)
  times_rule(0, 1, x.top, x.bottom)
}

pub proof fn plus_commutes(x: Ratio, y: Ratio) { claim x.plus(y) == y.plus(x) }

pub proof fn plus_associates(x: Ratio, y: Ratio, z: Ratio) {
  claim x.plus(y).plus(z) == x.plus(y.plus(z))

  is_its_own_fraction(x)
  plus_rule(x.top * y.bottom + y.top * x.bottom, x.bottom * y.bottom, z.top, z.bottom)
  plus_rule(x.top, x.bottom, y.top * z.bottom + z.top * y.bottom, y.bottom * z.bottom)
}

pub proof fn total_of_parts(front: [Ratio], back: [Ratio]) {
  decreases back.size
  claim total(front + back) == total(front).plus(total(back))

  if back.last() is some(last) {
    rest = back[..back.size - 1]
    total_of_parts(front, rest)
    plus_associates(total(front), total(rest), last)
  } else {
    zero_laws(total(front))
  }
}

pub proof fn times_distributes(x: Ratio, y: Ratio, z: Ratio) {
  claim x.plus(y).times(z) == x.times(z).plus(y.times(z))

  is_its_own_fraction(z)
  top = x.top * y.bottom + y.top * x.bottom
  times_rule(top, x.bottom * y.bottom, z.top, z.bottom)
  plus_rule(x.top * z.top, x.bottom * z.bottom, y.top * z.top, y.bottom * z.bottom)
  same_value(
    top * z.top,
    x.bottom * y.bottom * z.bottom,
    x.top * z.top * (y.bottom * z.bottom) + y.top * z.top * (x.bottom * z.bottom),
    x.bottom * z.bottom * (y.bottom * z.bottom),
  )
}

pub proof fn division_associates(x: Ratio, y: Ratio, z: Ratio) {
  claim if z.top > 0 { x.times(y).divided_by(z) == x.times(y.divided_by(z)) }

  if z.top <= 0 { return }
  is_its_own_fraction(x)
  division_rule(x.top * y.top, x.bottom * y.bottom, z.top, z.bottom)
  times_rule(x.top, x.bottom, y.top * z.bottom, y.bottom * z.top)
}

pub proof fn opposites_cancel(top: Int, bottom: Int, x: Ratio) {
  require bottom > 0
  claim Ratio.of(top, bottom).times(x).plus(Ratio.of(-top, bottom).times(x)).top == 0

  times_distributes(Ratio.of(top, bottom), Ratio.of(-top, bottom), x)
  plus_rule(top, bottom, -top, bottom)
  zero_laws(x)
}

pub proof fn at_most_one(x: Ratio) {
  claim (x.minus(Ratio.of(1, 1)).top <= 0) == (x.top <= x.bottom)
}

pub proof fn times_one(x: Ratio) { claim x.times(Ratio.of(1, 1)) == x }

pub proof fn times_undoes_division(x: Ratio, y: Ratio) {
  require y.top > 0
  claim y.times(x.divided_by(y)) == x

  is_its_own_fraction(x)
  is_its_own_fraction(y)
  times_rule(y.top, y.bottom, x.top * y.bottom, x.bottom * y.top)
  same_value(y.top * (x.top * y.bottom), y.bottom * (x.bottom * y.top), x.top, x.bottom)
}

pub proof fn total_times(terms: [Ratio], products: [Ratio], factor: Ratio) {
  require products.size == terms.size
  require every index, term in terms { products[index] == term.times(factor) }
  decreases terms.size
  claim total(products) == total(terms).times(factor)

  zero_laws(factor)
  last = terms.size - 1
  if last < 0 { return }
  total_times(terms[..last], products[..last], factor)
  times_distributes(total(terms[..last]), terms[last], factor)
}

pub proof fn total_of_cents(terms: [Ratio], counts: [Int]) {
  require counts.size == terms.size
  require every index, term in terms { term == Ratio.of(counts[index], 100) }
  decreases terms.size
  claim total(terms) == Ratio.of(counts.sum(), 100)

  last = terms.size - 1
  if last < 0 { return }
  total_of_cents(terms[..last], counts[..last])
  plus_rule(counts[..last].sum(), 100, counts[last], 100)
  same_value(counts[..last].sum() * 100 + counts[last] * 100, 10_000, counts.sum(), 100)
}

pub proof fn total_is_not_negative(terms: [Ratio]) {
  require every term in terms { term.top >= 0 }
  decreases terms.size
  claim total(terms).top >= 0

  if terms.size > 0 { total_is_not_negative(terms[..terms.size - 1]) }
}

pub proof fn rounding_keeps_cents(cents: Int, mode: Mode) {
  claim Ratio.of(cents, 100).rounded(mode) == cents
}

proof fn is_its_own_fraction(x: Ratio) { claim Ratio.of(x.top, x.bottom) == x }
