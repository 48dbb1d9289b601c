// Checks that credits keep their share of their invoice's discount.
part of credits

// Short of a full credit, the credits also have to keep their share of the invoice's discount.
fn discount_faults(
  invoice: Document,
  notes: [Document],
  credits_by_line: [List<Line>],
  is_full: Bool,
) -> List<Fault> {
  require credits_by_line.size == invoice.lines.size
  proved require every target, credits in credits_by_line { credits == credits_for(notes, target) }
  claim result.is_empty() == reversal.has_fair_discount(invoice, notes, is_full)

  discounts = notes.map(note => note.discount_taken())
  prove every index, note in notes { discounts[index].value() == reversal.discount_of(note) }
  prove discounts.sum(cents => cents.value()) == notes.sum(note => reversal.discount_of(note))
  balance = Balance.new(:discount, invoice.discount_taken(), discounts)
  if not balance.is_acceptable(is_full) { return [:unbalanced(balance)] }
  if is_full { return [] }

  var amounts = List<Cents>()
  for index, line in invoice.lines {
    invariant amounts
      == reversal.sharing_credits(invoice.lines[..index], notes).map(credit => credit.amount)

    if takes_part(line) {
      amounts.append(credits_by_line[index].map(credit => credit.amount))
    }
  }

  prove amounts.sum(cents => cents.value())
    == reversal.sharing_credits(invoice.lines, notes).sum(credit => credit.amount.value())
  proof unfold reversal.keeps_share(invoice, notes)
  due = exact.sum_cents(amounts).exact().times(stated_rate(invoice))
  if is_near_share(balance.credited, due, amounts.size) { return [] }
  [:other_share(balance, due: due.rounded(:half_up))]
}

fn is_near_share(kept: Cents, due: Fraction, credit_count: Int) -> Bool {
  kept.exact().minus(due).abs().minus(Fraction.of(credit_count + 1, 100)).sign() <= 0
}

// The part of its lines' stated amounts that the invoice's discount takes off.
fn stated_rate(invoice: Document) -> Fraction {
  claim result.value() == reversal.stated_rate(invoice)

  if invoice.discount_terms is :percentage(rate) { return rate }
  amounts = invoice.lines.map(line => if takes_part(line) { line.amount } else { Cents.of(0) })

  sum = exact.sum_cents(amounts)
  prove sum.value()
    == invoice.lines.sum(line => if reversal.takes_part(line) { line.amount.value() } else { 0 })
  if sum.sign() > 0 {
    invoice.discount_taken().exact().divided_by(sum.exact())
  } else {
    Fraction.of(0)
  }
}

fn takes_part(line: Line) -> Bool {
  claim result == reversal.takes_part(line)

  line.item.is_discountable and line.amount.sign() > 0
}
