// Checks an invoice's notes as they come, so that a later one can't make up for a wrong refund.
part of credits

// Returns how many of the notes it takes to break the limits.
fn first_breach(invoice: Document, notes: [Document]) -> Size? {
  claim (result is none)
    == every count in 1..=notes.size { reversal.is_within_limits(invoice, notes[..count]) }
  claim if result is some(count) {
    0 < count <= notes.size and not reversal.is_within_limits(invoice, notes[..count])
  }

  if notes.is_empty() { return none }

  rate = stated_rate(invoice)
  var so_far = Tally.of(invoice, [])
  for index, note in notes {
    // The running sums stand in for adding up the notes so far again.
    invariant so_far.is_for(invoice, notes[..index])

    proof tally.sharing_splits(invoice.lines, notes[..index], [note])
    so_far = so_far.plus(Tally.of_one(invoice, note))
    if not is_within_limits(invoice, rate, so_far, proof_only(notes[..index + 1])) {
      return index + 1
    }
  }

  none
}

fn is_within_limits(
  invoice: Document,
  rate: Fraction,
  credited: Tally,
  notes: ProofOnly<List<Document>>,
) -> Bool {
  proved require credited.is_for(invoice, notes), rate.value() == reversal.stated_rate(invoice)
  claim result == reversal.is_within_limits(invoice, notes)

  proof unfold reversal.keeps_share(invoice, notes)
  slack = Cents.of(credited.credits + 1)
  keeps_share(credited, rate)
    and is_nearly_fair(invoice.discount_taken(), credited.totals.discount, slack)
    and is_nearly_fair(invoice.net_amount(), credited.totals.net, slack)
    and is_nearly_fair(invoice.tax, credited.totals.tax, slack)
    and is_nearly_fair(invoice.total, credited.totals.total, slack)
}

fn is_nearly_fair(invoiced: Cents, credited: Cents, slack: Cents) -> Bool {
  claim result == reversal.is_nearly_fair(invoiced.value(), -credited.value(), slack.value())

  left = invoiced.plus(credited)
  if invoiced.sign() < 0 {
    credited.plus(slack).sign() >= 0 and left.minus(slack).sign() <= 0
  } else {
    credited.minus(slack).sign() <= 0 and left.plus(slack).sign() >= 0
  }
}

proof fn partial_credit_is_within_limits(invoice: Document, notes: [Document]) {
  claim if reversal.is_fair_as(invoice, notes, false) { reversal.is_within_limits(invoice, notes) }
}
