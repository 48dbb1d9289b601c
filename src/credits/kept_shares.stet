// Checks that credits keep their share of their invoice's discount.
part of credits

// Short of a full credit, the credits also have to keep their share of the invoice's discount.
fn discount_faults(
  invoice: Document,
  credited: Tally,
  is_full: Bool,
  notes: ProofOnly<List<Document>>,
) -> List<Fault> {
  proved require credited.is_for(invoice, notes)
  claim result.is_empty() == reversal.has_fair_discount(invoice, notes, is_full)

  balance = Balance.new(:discount, invoice.discount_taken(), credited.totals.discount)
  if not balance.is_acceptable(is_full) { return [:unbalanced(balance)] }
  if is_full { return [] }

  proof unfold reversal.keeps_share(invoice, notes)
  rate = stated_rate(invoice)
  if keeps_share(credited, rate) { return [] }
  [:other_share(balance, due: share_due(credited, rate).rounded(:half_up))]
}

fn keeps_share(credited: Tally, rate: Fraction) -> Bool {
  gap = credited.totals.discount.exact().minus(share_due(credited, rate)).abs()
  gap.minus(Fraction.of(credited.sharing_credits + 1, 100)).sign() <= 0
}

fn share_due(credited: Tally, rate: Fraction) -> Fraction {
  credited.sharing_amount.exact().times(rate)
}

// The part of its lines' stated amounts that the invoice's discount takes off.
fn stated_rate(invoice: Document) -> Fraction {
  claim result.value() == reversal.stated_rate(invoice)

  if invoice.discount_terms is :percentage(rate) { return rate }
  amounts =
    invoice.lines.map(line => if tally.takes_part(line) { line.amount } else { Cents.of(0) })

  sum = exact.sum_cents(amounts)
  prove sum.value()
    == invoice.lines.sum(line => if reversal.takes_part(line) { line.amount.value() } else { 0 })
  if sum.sign() > 0 {
    invoice.discount_taken().exact().divided_by(sum.exact())
  } else {
    Fraction.of(0)
  }
}
