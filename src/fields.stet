// Readers for the kinds of JSON value that the rules and the samples have in common.
import json { Node }
import unicode
import ./decimals
import ./exact { Cents, Fraction }
import ./ratio { Ratio }

// The value of a plain decimal, in quotes or not.
pub spec fn written(node: Node) -> Ratio? {
  opaque
  match node.value() {
    :number(digits) | :text(digits) => decimals.value_of(digits)
    else => none
  }
}

// Whether a field that may be left out holds just this amount, or else is left out.
pub spec fn holds_cents(node: Node, amount: Cents?) -> Bool {
  if amount is some(cents) {
    written(node) == some(Ratio.of(cents.value(), 100))
  } else {
    not node.has_value()
  }
}

pub spec fn holds_percentage(node: Node, fraction: Fraction) -> Bool {
  written(node) is some(percent) and fraction.value() == percent.times(Ratio.of(1, 100))
}

// Reads a number, in quotes or not, from its digits. It never passes through a float.
pub fn number(node: Node) -> Fraction {
  claim if succeeds { written(node) == some(result.value()) } else { written(node) is none }

  digits = match node.value() {
    :number(written) | :text(written) => written
    :missing => fail node.error("is needed")
    else => fail node.error("must be a plain decimal number, such as 12.50")
  }

  Fraction.read(digits) else fail node.error("must be a plain decimal number, such as 12.50")
}

pub fn cents(node: Node) -> Cents {
  claim if succeeds { holds_cents(node, result) }

  number(node).whole_cents() else fail node.error("must be a whole number of cents")
}

pub fn optional_cents(node: Node) -> Cents? {
  claim if succeeds { holds_cents(node, result) }

  if node.has_value() { cents(node) } else { none }
}

// Reads a percentage as a fraction of one, so that 20 is 0.2.
pub fn percentage(node: Node) -> Fraction {
  claim if succeeds { holds_percentage(node, result) and result.sign() >= 0 }

  percent = number(node)
  if percent.sign() < 0 { fail node.error("can't be negative") }
  percent.times(Fraction.of(1, 100))
}

pub fn name(node: Node) -> Text {
  text = node.text()
  if unicode.trim(text).is_empty() { fail node.error("can't be blank") }
  text
}

// Reads one of the cases of a variant, or returns none if the field is left out.
pub fn optional_choice<T: json.Json + Owned>(node: Node) -> T? {
  if node.has_value() { node.decode<T>() } else { none }
}

// Returns the position of the first name that's the same as an earlier one.
pub fn first_repeat(names: [Text]) -> Size? {
  claim (result is none) == are_distinct(names)

  var seen = Set<Text>()
  for index, text in names {
    invariant every other: Text { seen.has(other) == names[..index].has(other) }

    if not seen.add(text) { return index }
  }

  none
}

pub spec fn are_distinct(names: [Text]) -> Bool {
  every i in 0..names.size {
    every j in 0..i { names[i] != names[j] }
  }
}

// Says where a file is wrong, and why. The error's own text is meant for logs, and hides names.
pub fn describe(problem: json.Error) -> Text {
  if problem.path.is_empty() { "{problem.reason}" } else { "{problem.path} {problem.reason}" }
}
