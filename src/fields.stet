// Readers for the kinds of JSON value that the rules and the samples have in common.
import json { Node }
import unicode
import ./exact { Cents, Fraction }

// Reads a number, in quotes or not, from its digits. It never passes through a float.
pub fn number(node: Node) -> Fraction {
  digits = match node.value() {
    :number(written) | :text(written) => written
    :missing => fail node.error("is needed")
    else => fail node.error("must be a plain decimal number, such as 12.50")
  }

  Fraction.read(digits) else fail node.error("must be a plain decimal number, such as 12.50")
}

pub fn cents(node: Node) -> Cents {
  number(node).whole_cents() else fail node.error("must be a whole number of cents")
}

pub fn optional_cents(node: Node) -> Cents? {
  if node.has_value() { cents(node) } else { none }
}

// Reads a percentage as a share of one, so that 20 is 0.2.
pub fn percentage(node: Node) -> Fraction {
  percent = number(node)
  if percent.sign() < 0 { fail node.error("can't be negative") }
  percent.times(Fraction.of(1, 100))
}

pub fn name(node: Node) -> Text {
  text = node.text()
  if unicode.trim(text).is_empty() { fail node.error("can't be blank") }
  text
}

// Reads one of the cases of a variant, or returns none if the field is left out.
pub fn optional_choice<T: json.Json + Owned>(node: Node) -> T? {
  if node.has_value() { node.decode<T>() } else { none }
}

// Says where a file is wrong, and why. The error's own text is meant for logs, and hides names.
pub fn describe(problem: json.Error) -> Text {
  if problem.path.is_empty() { "{problem.reason}" } else { "{problem.path} {problem.reason}" }
}
