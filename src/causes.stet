// Looks for the reason why a stated figure isn't the expected one. A cause never changes a verdict.
import ./calculation { Charge, Figures, add_up, charge_for, recalculate }
import ./comparison { Difference, differences, expected_at, total_at }
import ./double_discount { Way }
import ./exact { Cents }
import ./rules { Method }
import ./samples { Document, Item, Line, SharedTerms }
import ./sharing
import ./totals { Totals }

pub type Cause =
  | carried  // It follows from another figure that's wrong.
  | discount_twice
  | unknown

pub data Miss { difference: Difference, cause: Cause }

// What an add-on would state if it made some mistake.
type Outcome = every_figure(Figures) | only_totals(Totals)

pub fn misses(method: Method, document: Document) -> List<Miss> {
  // Looking for causes neither hides a difference nor adds one.
  claim result.map(miss => miss.difference)
    == differences(document, recalculate(method, document.shared_terms(), document.items()))
  claim comparison.are_unexplained(method, document, result.map(miss => miss.difference))
  claim result.is_empty() == comparison.follows(document, method)

  found = comparison.unexplained(method, document)
  if found.is_empty() { return [] }

  (shared, items) = (document.shared_terms(), document.items())
  as_stated =
    figures_for(method, shared, items, document.lines.map(line => stated_charge(method, line)))
  restated = with_stated_discount(method, document, found)
  lines_twice = with_discounts_twice(method, shared, items, as_stated)
    + with_discount_lines_twice(method, shared, items, as_stated)
  document_twice = with_document_discount_twice(method, document, found, as_stated)
  found.map(difference => {
    // An amount is before its share, so the document's discount can't account for it.
    is_twice = is_given_by(lines_twice, difference)
      or (difference.figure is not :line_amount(_) and is_given_by(document_twice, difference))
    cause: Cause = if is_carried(difference, method, document, as_stated, restated) {
      :carried
    } else if is_twice {
      :discount_twice
    } else {
      :unknown
    }

    Miss { difference, cause }
  })
}

fn is_given_by(outcomes: [Outcome], difference: Difference) -> Bool {
  outcomes.any(outcome => match outcome {
    :every_figure(figures) => expected_at(figures, difference.figure) == difference.stated
    :only_totals(sums) => total_at(sums, difference.figure) == difference.stated
  })
}

// What the method gives if the items have these charges.
fn figures_for(
  method: Method,
  shared: SharedTerms,
  items: [Item],
  take charges: List<Charge>,
) -> Figures {
  shares = sharing.shares(method, shared, items, charges)
  add_up(method, charges, shares)
}

// Returns the charge that a line's stated amount stands for, be it right or wrong. Where that can
// be told, it keeps the part of a cent that the method may carry to the total.
fn stated_charge(method: Method, line: Line) -> Charge {
  charge = charge_for(method, line.item)
  if charge.amount.rounded(method.mode) == line.amount { return charge }

  for way in Way.all {
    twice = double_discount.charge(method, line.item, way)
    if twice.amount.rounded(method.mode) == line.amount { return twice }
  }

  Charge { ..charge, amount: line.amount.exact() }
}

// Returns the figures for each way of applying the lines' own discounts twice.
fn with_discounts_twice(
  method: Method,
  shared: SharedTerms,
  items: [Item],
  as_stated: Figures,
) -> List<Outcome> {
  if items.all(item => item.discount_terms is :no_discount) { return [] }

  savings = exact.sum_cents(items.map(item => double_discount.saving(method, item)))
  var outcomes = Way.all.map(way => {
    charges = items.map(item => double_discount.charge(method, item, way))
    Outcome.every_figure(figures_for(method, shared, items, charges))
  })

  outcomes.push(less_after_tax(as_stated.totals, savings))
  outcomes
}

// A discount may be written as a line that goes against the others: it's negative on an
// invoice, and positive on a credit note. Returns the figures if all such lines are counted again.
fn with_discount_lines_twice(
  method: Method,
  shared: SharedTerms,
  items: [Item],
  as_stated: Figures,
) -> List<Outcome> {
  sign = -shared.sign()
  discounts = items.filter(item => item.exact_amount().sign() == sign)
  if discounts.is_empty() or items.all(item => item.exact_amount().sign() != -sign) { return [] }

  savings = exact.sum(discounts.map(item => charge_for(method, item).amount)).negated()
  [
    :every_figure(recalculate(method, shared, items + discounts)),
    less_after_tax(as_stated.totals, savings.rounded(method.mode)),
  ]
}

// Returns the figures for each way of applying the document's discount twice.
fn with_document_discount_twice(
  method: Method,
  document: Document,
  found: [Difference],
  as_stated: Figures,
) -> List<Outcome> {
  if document.discount_terms is :no_discount { return [] }

  (shared, items) = (document.shared_terms(), document.items())
  var outcomes: List<Outcome> = [less_after_tax(as_stated.totals, as_stated.totals.discount)]
  for charges in possible_charges(method, document, found) {
    for shares in double_discount.shares(method, shared, items, charges) {
      outcomes.push(:every_figure(add_up(method, copy charges, shares)))
    }
  }

  outcomes
}

// If the document's `discount` is wrong, returns the figures with that as its `discount_amount`.
fn with_stated_discount(method: Method, document: Document, found: [Difference]) -> List<Outcome> {
  wrong = found.first_where(difference => difference.figure is :discount) else return []
  if wrong.stated.sign() == -document.shared_terms().sign() { return [] }

  shared = SharedTerms { ..document.shared_terms(), terms: :fixed(wrong.stated) }
  items = document.items()
  possible_charges(method, document, found)
    .map(charges => Outcome.every_figure(figures_for(method, shared, items, charges)))
}

// Returns the method's charges for the lines, and also the stated ones if those differ.
fn possible_charges(method: Method, document: Document, found: [Difference]) -> List<List<Charge>> {
  var possible: List<List<Charge>> = [document.lines.map(line => charge_for(method, line.item))]
  if found.any(difference => difference.figure is :line_amount(_)) {
    possible.push(document.lines.map(line => stated_charge(method, line)))
  }

  possible
}

// Takes an amount off the totals and leaves the tax alone.
fn less_after_tax(sums: Totals, amount: Cents) -> Outcome {
  :only_totals(Totals { ..sums, net: sums.net.minus(amount), total: sums.total.minus(amount) })
}

// `as_stated` is what the method gives if each line's amount is taken as it stands, and
// `restated` is what it gives if a wrong `discount` is.
fn is_carried(
  difference: Difference,
  method: Method,
  document: Document,
  as_stated: Figures,
  restated: [Outcome],
) -> Bool {
  if difference.figure is :line_amount(_) { return false }
  if expected_at(as_stated, difference.figure) == difference.stated { return true }
  if difference.figure is not :discount and is_given_by(restated, difference) { return true }

  adds_up = (document.net else as_stated.totals.net).plus(document.tax) == document.total
  match difference.figure {
    :line_amount(_) | :line_share(_) | :line_tax(_) | :discount => false
    :tax =>
      method.round_tax is :each_line and document.tax == sum_of_line_taxes(document, as_stated)
    :net => method.prices is :inclusive and adds_up
    :total => method.prices is :exclusive and adds_up
  }
}

fn sum_of_line_taxes(document: Document, as_stated: Figures) -> Cents {
  exact.sum_cents(List.filled_by(document.lines.size, index => {
    document.lines[index].tax else as_stated.lines[index].tax
  }))
}
