// Judges each credit against the line that it credits.
part of credits

// A line of a credit note, counted from 0.
pub data NoteLine { note: Text, line: Size }

fn mismatched_lines(invoice: Document, note: Document, units_refunded: [Bool]) -> List<Fault> {
  require units_refunded.size == invoice.lines.size
  claim result.is_empty() == reversal.matches_lines(invoice, note, units_refunded)

  var faults = List<Fault>()
  for index, credit in note.lines {
    place = NoteLine { note: note.id, line: index }
    target = credit.target(index)
    if invoice.lines.get(target) is some(line) {
      if mismatch(line, credit, units_refunded[target], place) is some(fault) { faults.push(fault) }
    } else {
      faults.push(:no_such_line(place))
    }
  }

  faults
}

fn mismatch(line: Line, credit: Line, is_every_unit_refunded: Bool, place: NoteLine) -> Fault? {
  claim (result is none) == reversal.can_credit(line, credit, is_every_unit_refunded)

  if credit.item.tax_rate.code != line.item.tax_rate.code { return :other_tax_code(place) }
  if credit.amount.sign() * line.amount.sign() > 0 { return :charges_again(place) }
  if line.amount.sign() == 0 and credit.amount.sign() != 0 { return :credits_free_line(place) }

  // A fixed discount seldom divides evenly, so the last return may take what's left of it.
  if line.item.discount_terms is :fixed(_) and is_every_unit_refunded { return none }
  if has_other_discount(line, credit) { return :other_discount(place) }
  if has_discount_twice(line, credit) { return :discount_twice(place) }
  none
}

// A credit at the list price is a return of units, so it has to keep their share of the discount.
// Their refund would fit within the line's amount without that, so no balance would show it.
fn has_other_discount(line: Line, credit: Line) -> Bool {
  claim result == reversal.changes_discount(line, credit)

  (sold, returned) = (line.item, credit.item)
  sold.discount_terms is not :no_discount
    and is_same_size(sold.unit_price, returned.unit_price)
    and not refunds_cost(line, credit)
}

// A credit at the discounted price is a return of units too, if it repeats the line's percentage.
fn has_discount_twice(line: Line, credit: Line) -> Bool {
  claim result == reversal.repeats_discount(line, credit)

  (:percentage(rate), :percentage(again)) =
    (line.item.discount_terms, credit.item.discount_terms) else return false
  if rate.minus(again).sign() != 0 { return false }

  (discounted, price) = (line.item.unit_price.reduced_by(rate), credit.item.unit_price)
  is_discounted_price = is_same_size(discounted, price)
    or is_same_size(discounted.rounded(:down).exact(), price)
    or is_same_size(discounted.rounded(:up).exact(), price)
  is_discounted_price and not refunds_cost(line, credit)
}

fn is_same_size(one: Fraction, other: Fraction) -> Bool {
  claim result == reversal.is_same_size(one.value(), other.value())

  one.abs().minus(other.abs()).sign() == 0
}

// Whether returned units get back what was paid for them, before rounding or as it's stated.
fn refunds_cost(line: Line, credit: Line) -> Bool {
  claim result == reversal.refunds_cost(line, credit)

  (sold, returned) = (line.item, credit.item)
  is_pro_rata(sold, sold.exact_amount(), returned, returned.exact_amount())
    or is_pro_rata(sold, line.amount.exact(), returned, credit.amount.exact())
}

// Whether `credited` is less than a cent from cancelling the returned units' share of `paid`.
fn is_pro_rata(sold: Item, paid: Fraction, returned: Item, credited: Fraction) -> Bool {
  claim result == reversal.is_pro_rata(sold, paid.value(), returned, credited.value())

  // Both sides are multiplied by the units that were sold, since there may be none to divide by.
  units = sold.quantity.abs()
  left = paid.times(returned.quantity.abs()).plus(credited.times(units))
  left.sign() == 0 or left.abs().minus(Fraction.of(1, 100).times(units)).sign() < 0
}

// Says of each line whether all its units and all its money have come back.
fn units_refunded_by_line(invoice: Document, credits_by_line: [List<Line>]) -> List<Bool> {
  require credits_by_line.size == invoice.lines.size
  claim result.size == invoice.lines.size
  claim every index, line in invoice.lines {
    result[index] == reversal.refunds_every_unit(line, credits_by_line[index])
  }

  List.filled_by(
    invoice.lines.size,
    index => refunds_every_unit(invoice.lines[index], credits_by_line[index]),
  )
}

fn refunds_every_unit(line: Line, credits: [Line]) -> Bool {
  claim result == reversal.refunds_every_unit(line, credits)

  returned = credits.map(credit => credit.item.quantity.abs())
  prove returned.map(units => units.value())
    == credits.map(credit => credit.item.quantity.value().abs())

  line.item.quantity.abs().minus(exact.sum(returned)).sign() == 0
    and line.amount.plus(exact.sum_cents(credits.map(credit => credit.amount))).sign() == 0
}
