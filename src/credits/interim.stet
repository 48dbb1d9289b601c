// Checks an invoice's notes as they come, so that a later one can't make up for a wrong refund.
part of credits

// Returns how many of the notes it takes to break the limits.
fn first_breach(invoice: Document, notes: [Document]) -> Size? {
  claim (result is none)
    == every count in 1..=notes.size { reversal.is_within_limits(invoice, notes[..count]) }
  claim if result is some(count) {
    0 < count <= notes.size and not reversal.is_within_limits(invoice, notes[..count])
  }

  if notes.is_empty() { return none }

  rate = stated_rate(invoice)
  var tally = Tally.new()
  for index, note in notes {
    // The running sums stand in for adding up the notes so far again.
    invariant tally.is_for(invoice, notes[..index])

    tally.add(invoice, note, proof_only(notes[..index]))
    if not tally.is_within_limits(invoice, rate, proof_only(notes[..index + 1])) {
      return index + 1
    }
  }

  none
}

// The sums of an invoice's notes so far.
data Tally {
  credits: Int,
  sharing_credits: Int,  // those of lines that take part in the invoice's discount
  sharing_amount: Cents,
  discount: Cents,
  net: Cents,
  tax: Cents,
  total: Cents,
}

spec fn Tally.is_for(self, invoice: Document, notes: [Document]) -> Bool {
  sharing = reversal.sharing_credits(invoice.lines, notes)
  @credits == notes.sum(note => note.lines.size)
    and @sharing_credits == sharing.size
    and @sharing_amount.value() == sharing.sum(credit => credit.amount.value())
    and @discount.value() == notes.sum(note => discount_of(note))
    and @net.value() == notes.sum(note => net_of(note))
    and @tax.value() == notes.sum(note => note.tax.value())
    and @total.value() == notes.sum(note => note.total.value())
}

fn Tally.new() -> Tally {
  zero = Cents.of(0)
  Tally {
    credits: 0,
    sharing_credits: 0,
    sharing_amount: zero,
    discount: zero,
    net: zero,
    tax: zero,
    total: zero,
  }
}

fn Tally.add(edit self, invoice: Document, note: Document, earlier: ProofOnly<List<Document>>) {
  proved require @is_for(invoice, earlier)
  claim @is_for(invoice, earlier + [note])

  amounts = sharing_amounts(invoice, note)
  proof one_more_note(invoice.lines, earlier, note)
  @credits += note.lines.size
  @sharing_credits += amounts.size
  @sharing_amount = @sharing_amount.plus(exact.sum_cents(amounts))
  @discount = @discount.plus(note.discount_taken())
  @net = @net.plus(note.net_amount())
  @tax = @tax.plus(note.tax)
  @total = @total.plus(note.total)
}

// Returns the amounts of the note's credits of lines that take part.
fn sharing_amounts(invoice: Document, note: Document) -> List<Cents> {
  claim are_sharing_amounts(result, invoice.lines, note.lines)

  var amounts = List<Cents>()
  for index, credit in note.lines {
    invariant are_sharing_amounts(amounts, invoice.lines, note.lines[..index])

    proof one_more_line(invoice.lines, note.lines[..index + 1])
    if invoice.lines.get(credit.credits_line else index) is some(line) and takes_part(line) {
      amounts.push(credit.amount)
    }
  }

  amounts
}

fn Tally.is_within_limits(
  self,
  invoice: Document,
  rate: Fraction,
  notes: ProofOnly<List<Document>>,
) -> Bool {
  proved require @is_for(invoice, notes), rate.value() == reversal.stated_rate(invoice)
  claim result == reversal.is_within_limits(invoice, notes)

  proof unfold reversal.keeps_share(invoice, notes)
  slack = Cents.of(@credits + 1)
  is_near_share(@discount, @sharing_amount.exact().times(rate), @sharing_credits)
    and is_nearly_fair(invoice.discount_taken(), @discount, slack)
    and is_nearly_fair(invoice.net_amount(), @net, slack)
    and is_nearly_fair(invoice.tax, @tax, slack)
    and is_nearly_fair(invoice.total, @total, slack)
}

fn is_nearly_fair(invoiced: Cents, credited: Cents, slack: Cents) -> Bool {
  claim result == reversal.is_nearly_fair(invoiced.value(), -credited.value(), slack.value())

  left = invoiced.plus(credited)
  if invoiced.sign() < 0 {
    credited.plus(slack).sign() >= 0 and left.minus(slack).sign() <= 0
  } else {
    credited.minus(slack).sign() <= 0 and left.plus(slack).sign() >= 0
  }
}
