// Exact numbers of any size, and the one place where they are rounded to cents.
import big { Integer, Nat }
import json { Json }
import ./decimals
import ./ratio { Ratio }

// A way of rounding. Each treats a negative amount as it does a positive one, so that a credit note
// can mirror its invoice. That's why there's no floor or ceiling.
pub table Mode | rounding: Round {
  half_up      | :half_up
  half_even    | :half_even
  half_down    | :half_down
  up           | :up
  down         | :down
}

pub Mode is Json

// A whole number of cents.
pub data Cents { count: Integer }

// Fractions aren't reduced, so two with the same value may not be `==`.
pub type Fraction { pub readonly numerator: Integer, pub readonly denominator: Integer }
  claim @denominator.value() > 0

pub fn Cents.of(count: Int) -> Cents { Cents { count: Integer.from_int(count) } }

pub spec fn Cents.value(self) -> Int { @count.value() }

pub fn Cents.plus(self, other: Cents) -> Cents {
  claim result.value() == @value() + other.value()

  Cents { count: @count.add(other.count) }
}

pub fn Cents.minus(self, other: Cents) -> Cents {
  claim result.value() == @value() - other.value()

  Cents { count: @count.sub(other.count) }
}

pub fn Cents.sign(self) -> Int {
  claim result == @value().sign()

  @count.sign()
}

pub fn Cents.exact(self) -> Fraction {
  claim result.value() == Ratio.of(@value(), 100)

  Fraction { numerator: @count, denominator: Integer.from_int(100) }
}

pub Cents is Shown {
  fn text(self) -> Text {
    claim decimals.value_of(result) == some(Ratio.of(@value(), 100))

    digits = @count.magnitude.decimal().pad_start(3, '0')
    point = digits.size - 2
    proof {
      plain = decimal(@count.magnitude.value())
      decimals.leading_zeros(digits.size - plain.size, plain)
      decimals.two_places(@count.negative, digits)
    }

    "{if @count.negative { "-" } else { "" }}{digits[..point]}.{digits[point..]}"
  }
}

pub fn Fraction.of(numerator: Int, denominator: Int = 1) -> Fraction {
  require denominator > 0
  claim result.value() == Ratio.of(numerator, denominator)

  Fraction { numerator: Integer.from_int(numerator), denominator: Integer.from_int(denominator) }
}

// Reads a plain decimal, such as "-12.5". An exponent is refused, because a few bytes of one could
// stand for a number that fills the memory.
pub fn Fraction.read(text: Str) -> Fraction? {
  claim result?.value() == decimals.value_of(text)

  is_negative = text.starts_with("-")
  unsigned = if is_negative or text.starts_with("+") { text[1..] } else { text }
  (whole, after_point) = unsigned.cut('.')
  places = after_point else ""
  proof unfold decimals.value_of(text)
  if whole.is_empty() or after_point == "" { return none }

  digits = "{whole}{places}"
  prove decimals.is_digits(digits)
    == (decimals.is_digits(whole) and (places.is_empty() or decimals.is_digits(places)))
  size = try Nat.parse_decimal(digits, max_digits: text.size)
  proof decimals.joined_digits(whole, places)
  Fraction {
    numerator: Integer.from_sign_and_magnitude(is_negative, size),
    denominator: Integer.from_int(10).pow(places.size),
  }
}

// The fraction's value is `top() / bottom()`.
pub spec fn Fraction.top(self) -> Int { @numerator.value() }
pub spec fn Fraction.bottom(self) -> Int { @denominator.value() }

pub spec fn Fraction.value(self) -> Ratio { Ratio.of(@top(), @bottom()) }

// Whether the fraction has the value `top / bottom`.
pub spec fn Fraction.equals(self, top: Int, bottom: Int) -> Bool {
  @top() * bottom == top * @bottom()
}

proof fn Fraction.has_value(self, top: Int, bottom: Int) {
  require bottom > 0, @equals(top, bottom)
  claim @value() == Ratio.of(top, bottom)

  ratio.same_value(@top(), @bottom(), top, bottom)
}

pub fn Fraction.sign(self) -> Int {
  claim result == @value().top.sign()

  @numerator.sign()
}

pub fn Fraction.negated(self) -> Fraction {
  claim result.top() == -@top() and result.bottom() == @bottom()

  Fraction { numerator: @numerator.neg(), denominator: @denominator }
}

pub fn Fraction.abs(self) -> Fraction {
  claim result.value() == @value().abs() by { ratio.abs_rule(@top(), @bottom()) }

  if @sign() < 0 { @negated() } else { self }
}

pub fn Fraction.plus(self, other: Fraction) -> Fraction {
  claim result.equals(@top() * other.bottom() + other.top() * @bottom(), @bottom() * other.bottom())
  claim result.value() == @value().plus(other.value()) by {
    ratio.plus_rule(@top(), @bottom(), other.top(), other.bottom())
    result.has_value(@top() * other.bottom() + other.top() * @bottom(), @bottom() * other.bottom())
  }

  // Of two decimals' denominators, one divides the other. Keeping that one stops a long sum's
  // denominator from growing with each term.
  if exact_quotient(@denominator, other.denominator) is some(scale) {
    numerator = @numerator.add(other.numerator.mul(scale))
    return Fraction { numerator, denominator: copy @denominator }
  }

  if exact_quotient(other.denominator, @denominator) is some(scale) {
    numerator = @numerator.mul(scale).add(other.numerator)
    return Fraction { numerator, denominator: other.denominator }
  }

  Fraction {
    numerator: @numerator.mul(other.denominator).add(other.numerator.mul(@denominator)),
    denominator: @denominator.mul(other.denominator),
  }
}

pub fn Fraction.minus(self, other: Fraction) -> Fraction {
  claim result.equals(@top() * other.bottom() - other.top() * @bottom(), @bottom() * other.bottom())
  claim result.value() == @value().minus(other.value()) by {
    ratio.minus_rule(@top(), @bottom(), other.top(), other.bottom())
    result.has_value(@top() * other.bottom() - other.top() * @bottom(), @bottom() * other.bottom())
  }

  @plus(other.negated())
}

pub fn Fraction.times(self, other: Fraction) -> Fraction {
  claim result.top() == @top() * other.top() and result.bottom() == @bottom() * other.bottom()
  claim result.value() == @value().times(other.value()) by {
    ratio.times_rule(@top(), @bottom(), other.top(), other.bottom())
  }

  Fraction {
    numerator: @numerator.mul(other.numerator),
    denominator: @denominator.mul(other.denominator),
  }
}

pub fn Fraction.divided_by(self, other: Fraction) -> Fraction {
  require other.sign() > 0
  claim result.top() == @top() * other.bottom() and result.bottom() == @bottom() * other.top()
  claim result.value() == @value().divided_by(other.value()) by {
    ratio.division_rule(@top(), @bottom(), other.top(), other.bottom())
  }

  Fraction {
    numerator: @numerator.mul(other.denominator),
    denominator: @denominator.mul(other.numerator),
  }
}

// Takes off a percentage, such as 0.1 for 10%.
pub fn Fraction.reduced_by(self, rate: Fraction) -> Fraction {
  claim result.equals(@top() * (rate.bottom() - rate.top()), @bottom() * rate.bottom())
  claim result.value() == @value().times(Ratio.of(1, 1).minus(rate.value()))

  @times(Fraction.of(1).minus(rate))
}

pub fn Fraction.rounded(self, mode: Mode) -> Cents {
  claim big.is_rounded_quotient(result.value(), 100 * @top(), @bottom(), mode.rounding)
  claim result.value() == @value().rounded(mode) by {
    ratio.rounding_rule(result.value(), @top(), @bottom(), mode)
  }

  // Rounding never gains or loses a whole cent.
  claim -@bottom() < result.value() * @bottom() - 100 * @top() < @bottom()

  count = @numerator.mul_int(100).div_rounded(@denominator, mode.rounding)
    else panic("a denominator is positive")
  Cents { count }
}

// Returns none if the amount has a fraction of a cent.
pub fn Fraction.whole_cents(self) -> Cents? {
  claim if result is some(cents) { @value() == Ratio.of(cents.value(), 100) } by {
    if result is some(cents) { @has_value(cents.value(), 100) }
  }

  claim (result is none) == ((100 * @top()) % @bottom() != 0)

  Cents { count: try exact_quotient(@numerator.mul_int(100), @denominator) }
}

// It adds by halves. In a running total, one very long term would slow every addition after it.
pub fn sum(terms: [Fraction]) -> Fraction {
  decreases terms.size
  claim result.value() == ratio.total(terms.map(term => term.value()))

  if terms.is_empty() { return Fraction.of(0) }
  if terms.size == 1 {
    proof ratio.zero_laws(terms[0].value())
    return terms[0]
  }

  (front, back) = (terms[..terms.size / 2], terms[terms.size / 2..])
  proof ratio.total_of_parts(front.map(term => term.value()), back.map(term => term.value()))
  prove terms.map(term => term.value())
    == front.map(term => term.value()) + back.map(term => term.value())
  sum(front).plus(sum(back))
}

pub fn sum_cents(terms: [Cents]) -> Cents {
  decreases terms.size
  claim result.value() == terms.sum(term => term.value())

  if terms.is_empty() { return Cents.of(0) }
  if terms.size == 1 { return terms[0] }

  (front, back) = (terms[..terms.size / 2], terms[terms.size / 2..])
  sum_cents(front).plus(sum_cents(back))
}

// Returns none if there's a remainder.
fn exact_quotient(dividend: Integer, divisor: Integer) -> Integer? {
  claim if result is some(quotient) { quotient.value() * divisor.value() == dividend.value() }
  claim if divisor.value() > 0 {
    (result is none) == (dividend.value() % divisor.value() != 0)
  }

  division = try dividend.div_rem_floor(divisor)
  if division.remainder.is_zero() { division.quotient } else { none }
}
