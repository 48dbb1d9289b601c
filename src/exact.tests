fn number(text: Str) -> Fraction { Fraction.read(text) else panic("the test gives a number") }

fn rounded(text: Str, mode: Mode) -> Text { "{number(text).rounded(mode)}" }

test "each mode rounds ties and near ties its own way, whatever the sign" {
  (mode, expected) = each(
    (Mode.half_up, ["1.00", "1.01", "1.02", "1.01"]),
    (Mode.half_even, ["1.00", "1.00", "1.02", "1.01"]),
    (Mode.half_down, ["1.00", "1.00", "1.01", "1.01"]),
    (Mode.up, ["1.01", "1.01", "1.02", "1.01"]),
    (Mode.down, ["1.00", "1.00", "1.01", "1.00"]),
  )
  for index, text in ["1.0049999999999999999999", "1.005", "1.015", "1.0050000000000000000001"] {
    expect rounded(text, mode) == expected[index]
    expect rounded("-{text}", mode) == "-{expected[index]}"
  }
}

test "only plain decimals are read" {
  text = each("", "-", ".", ".5", "-.5", "5.", "1.-5", "1.2.3", "1e3", "1,000", " 1", "--1", "NaN")
  expect Fraction.read(text) is none
}

test "cents print as they were read" (count: Int) {
  cents = Cents.of(count)
  expect number("{cents}").whole_cents() == cents
}

expect "{Cents.of(-5)}" == "-0.05"
expect rounded("-0.001", :half_up) == "0.00"
expect number("1.2300").whole_cents() == Cents.of(123)
expect number("1.231").whole_cents() is none
expect number("0.1").plus(number("0.2")).whole_cents() == Cents.of(30)

expect Fraction.of(1, 3).plus(Fraction.of(1, 7)).times(Fraction.of(21)).whole_cents()
  == Cents.of(1000)

test "amounts beyond 128 bits stay exact" {
  large = number("100000000000000000000000000000000000000000.01")
  expect "{large.times(number("3")).minus(number("0.005")).rounded(:half_even)}"
    == "300000000000000000000000000000000000000000.02"
}

test "a long sum of decimals keeps a small denominator" {
  var sum = Fraction.of(0)
  for _ in 0..100 { sum = sum.plus(number("0.001")).plus(number("0.1")) }
  expect sum.denominator.to_int() == 1000
  expect sum.whole_cents() == Cents.of(1010)
}

test "a number may have more digits than the library's default of 5,000" {
  expect rounded("1.004{"9".repeat(6000)}", :half_up) == "1.00"
}

test "a number may have a sign, and zeros at either end" {
  (text, count) = each(("+1.5", 150), ("007.100", 710), ("-00.50", -50), ("-0", 0), ("-0.00", 0))
  expect number(text).whole_cents() == Cents.of(count)
}

expect Fraction.read(each("+", "+-1", "-+1", "+.5", "1.+5", "1_000", "١")) is none
