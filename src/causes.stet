// Looks for the reason why a stated figure isn't the expected one. A cause never changes a verdict.
import ./calculation { Charge, Figures, add_up, charge_for, recalculate }
import ./comparison { Difference, Figure, differences, expected_at }
import ./exact { Cents }
import ./rules { Method }
import ./samples { Document, Line }

pub type Cause =
  | carried  // It follows from another figure that's wrong.
  | unknown

pub data Miss { difference: Difference, cause: Cause }

pub fn misses(method: Method, document: Document) -> List<Miss> {
  found = differences(document, recalculate(method, document.items()))
  if found.is_empty() { return [] }

  as_stated = add_up(method, document.lines.map(line => stated_charge(method, line)))
  found.map(difference => Miss {
    difference,
    cause: if is_carried(difference, method, document, as_stated) { :carried } else { :unknown },
  })
}

// Returns the charge that a line's stated amount stands for, be it right or wrong.
fn stated_charge(method: Method, line: Line) -> Charge {
  charge = charge_for(method, line.item)
  if charge.amount.rounded(method.mode) == line.amount { return charge }
  Charge { ..charge, amount: line.amount.exact() }
}

// `as_stated` is what the method gives if each line's amount is taken as it stands.
fn is_carried(
  difference: Difference,
  method: Method,
  document: Document,
  as_stated: Figures,
) -> Bool {
  if difference.figure is :line_amount(_) { return false }
  if expected_at(as_stated, difference.figure) == difference.stated { return true }

  adds_up = (document.net else as_stated.net).plus(document.tax) == document.total
  match difference.figure {
    :line_amount(_) | :line_tax(_) => false
    :tax =>
      method.round_tax is :each_line and document.tax == sum_of_line_taxes(document, as_stated)
    :net => method.prices is :inclusive and adds_up
    :total => method.prices is :exclusive and adds_up
  }
}

fn sum_of_line_taxes(document: Document, as_stated: Figures) -> Cents {
  var sum = Cents.of(0)
  for index, line in document.lines { sum = sum.plus(line.tax else as_stated.lines[index].tax) }
  sum
}
