// Adds up what an invoice's credit notes state or imply.
part proofs/tallies

import ./exact { Cents }
import ./reversal { credits_among, credits_for, discount_of, net_of }
import ./samples { Document, Line }
import ./totals { Totals }

pub data Tally {
  credits: Int,          // how many lines the notes have
  sharing_credits: Int,  // how many of those credit a line that takes part in the discount
  sharing_amount: Cents,
  totals: Totals,
}

pub spec fn Tally.is_for(self, invoice: Document, notes: [Document]) -> Bool {
  sharing = reversal.sharing_credits(invoice.lines, notes)
  @credits == notes.sum(note => note.lines.size)
    and @sharing_credits == sharing.size
    and @sharing_amount.value() == sharing.sum(credit => credit.amount.value())
    and @totals.discount.value() == notes.sum(note => discount_of(note))
    and @totals.net.value() == notes.sum(note => net_of(note))
    and @totals.tax.value() == notes.sum(note => note.tax.value())
    and @totals.total.value() == notes.sum(note => note.total.value())
}

// It adds by halves. In a running total, one very long figure would slow every addition after it.
pub fn Tally.of(invoice: Document, notes: [read Document]) -> Tally {
  decreases notes.size
  claim result.is_for(invoice, notes)

  if notes.is_empty() {
    return Tally {
      credits: 0,
      sharing_credits: 0,
      sharing_amount: Cents.of(0),
      totals: Totals.zero(),
    }
  }

  if notes.size == 1 { return Tally.of_one(invoice, notes[0]) }

  (front, back) = (notes[..notes.size / 2], notes[notes.size / 2..])
  proof sharing_splits(invoice.lines, front, back)
  Tally.of(invoice, front).plus(Tally.of(invoice, back))
}

pub fn Tally.of_one(invoice: Document, note: Document) -> Tally {
  claim result.is_for(invoice, [note])

  amounts = sharing_amounts(invoice, note)
  proof sharing_in_one(invoice.lines, note)
  Tally {
    credits: note.lines.size,
    sharing_credits: amounts.size,
    sharing_amount: exact.sum_cents(amounts),
    totals: note.totals(),
  }
}

pub fn Tally.plus(self, other: Tally) -> Tally {
  Tally {
    credits: @credits + other.credits,
    sharing_credits: @sharing_credits + other.sharing_credits,
    sharing_amount: @sharing_amount.plus(other.sharing_amount),
    totals: @totals.plus(other.totals),
  }
}

// Returns the amounts of the note's credits of lines that take part.
fn sharing_amounts(invoice: Document, note: Document) -> List<Cents> {
  claim are_sharing_amounts(result, invoice.lines, note.lines)

  var amounts = List<Cents>()
  for index, credit in note.lines {
    invariant are_sharing_amounts(amounts, invoice.lines, note.lines[..index])

    proof one_more_line(invoice.lines, note.lines[..index + 1])
    if invoice.lines.get(credit.target(index)) is some(line) and takes_part(line) {
      amounts.push(credit.amount)
    }
  }

  amounts
}

// Whether an invoice's line takes part in its discount, going by its stated amount.
pub fn takes_part(line: Line) -> Bool {
  claim result == reversal.takes_part(line)

  line.item.is_discountable and line.amount.sign() > 0
}
