// What it means for credit notes to reverse their invoices. credits.audit is proved to find no
// fault exactly when this holds.
import ./ratio { Ratio, total }
import ./samples { Document, Item, Line }

pub spec fn are_in_order(documents: [Document]) -> Bool {
  every document in documents {
    has_its_invoice(document, documents) and is_fairly_credited(document, documents)
  }
}

// A document with a total below zero is a refund, so it needs one too.
pub spec fn has_its_invoice(note: Document, documents: [Document]) -> Bool {
  (note.credits is none and note.total.value() >= 0)
    or any invoice in documents { invoice.credits is none and note.credits == invoice.id }
}

pub spec fn is_fairly_credited(invoice: Document, documents: [Document]) -> Bool {
  notes = notes_for(invoice, documents)
  invoice.credits is not none
    or notes.is_empty()
    or (is_fair(invoice, notes) and stays_within_limits(invoice, notes))
}

pub spec fn notes_for(invoice: Document, documents: [Document]) -> [Document] {
  documents.filter(note => note.credits == invoice.id)
}

// Whether the notes give back no more than was invoiced, and all of it if they're a full credit.
pub spec fn is_fair(invoice: Document, notes: [Document]) -> Bool {
  opaque
  is_full = notes.any(note => not note.is_partial) or has_closed_invoice(invoice, notes)
  is_fair_as(invoice, notes, is_full)
}

pub spec fn is_fair_as(invoice: Document, notes: [Document], is_full: Bool) -> Bool {
  (every note in notes {
    matches_lines(invoice, note, units_refunded_by_line(invoice, notes))
  })
    and has_fair_lines(invoice, notes, is_full)
    and has_fair_discount(invoice, notes, is_full)
    and has_fair_totals(invoice, notes, is_full)
}

// Whether the limits hold after each note, up to the last or the one that closes the invoice.
pub spec fn stays_within_limits(invoice: Document, notes: [Document]) -> Bool {
  opaque
  every count in 1..notes.size {
    has_closed_invoice(invoice, notes[..count]) or is_within_limits(invoice, notes[..count])
  }
}

pub spec fn is_within_limits(invoice: Document, notes: [Document]) -> Bool {
  opaque
  slack = notes.sum(note => note.lines.size) + 1
  keeps_share(invoice, notes)
    and is_nearly_fair(discount_of(invoice), -notes.sum(note => discount_of(note)), slack)
    and is_nearly_fair(net_of(invoice), -notes.sum(note => net_of(note)), slack)
    and is_nearly_fair(invoice.tax.value(), -notes.sum(note => note.tax.value()), slack)
    and is_nearly_fair(invoice.total.value(), -notes.sum(note => note.total.value()), slack)
}

pub spec fn is_nearly_fair(invoiced: Int, refunded: Int, slack: Int) -> Bool {
  min(invoiced, 0) - slack <= refunded <= max(invoiced, 0) + slack
}

// Those of a note's lines that credit the invoice's line at `target`.
pub spec fn credits_among(lines: [Line], target: Int) -> [Line] {
  last = lines.last() else return []
  earlier = credits_among(lines[..lines.size - 1], target)
  if (last.credits_line else (lines.size - 1)) == target { earlier + [last] } else { earlier }
}

pub spec fn credits_for(notes: [Document], target: Int) -> [Line] {
  last = notes.last() else return []
  credits_for(notes[..notes.size - 1], target) + credits_among(last.lines, target)
}

// Whether every line was credited in full after one of the notes, whatever followed it.
pub spec fn has_closed_invoice(invoice: Document, notes: [Document]) -> Bool {
  notes.size > 0
    and (credits_every_line(invoice, notes) or has_closed_invoice(invoice, notes[..notes.size - 1]))
}

pub spec fn credits_every_line(invoice: Document, notes: [Document]) -> Bool {
  every index, line in invoice.lines { is_credited_in_full(line, credits_for(notes, index)) }
}

// Whether nothing is left of the line, either as it's stated or before rounding. For a line that's
// stated as 0.00, only the second counts.
pub spec fn is_credited_in_full(line: Line, credits: [Line]) -> Bool {
  opaque
  (line.amount.value() != 0
      and line.amount.value() + credits.sum(credit => credit.amount.value()) == 0)
    or cancels_exactly(line, credits)
}

// If rounding moved the line by more than a cent, some of its units may be worth all of it before
// rounding. So then they all have to come back.
pub spec fn cancels_exactly(line: Line, credits: [Line]) -> Bool {
  line.item.value().plus(total(credits.map(credit => credit.item.value()))).top == 0
    and (is_near_its_value(line) or units_left(line, credits).top == 0)
}

pub spec fn is_near_its_value(line: Line) -> Bool {
  opaque
  gap = Ratio.of(line.amount.value(), 100).minus(line.item.value()).abs()
  gap.minus(Ratio.of(1, 100)).top <= 0
}

pub spec fn units_left(line: Line, credits: [Line]) -> Ratio {
  line.item.quantity.value().abs().minus(units_in(credits))
}

pub spec fn units_in(credits: [Line]) -> Ratio {
  total(credits.map(credit => credit.item.quantity.value().abs()))
}

pub spec fn units_refunded_by_line(invoice: Document, notes: [Document]) -> [Bool] {
  range_list(0, invoice.lines.size)
    .map(index => refunds_every_unit(invoice.lines[index], credits_for(notes, index)))
}

// Whether the credits return all of the line's units, and cancel its stated amount.
pub spec fn refunds_every_unit(line: Line, credits: [Line]) -> Bool {
  opaque
  units_left(line, credits).top == 0
    and line.amount.value() + credits.sum(credit => credit.amount.value()) == 0
}

pub spec fn matches_lines(invoice: Document, note: Document, units_refunded: [Bool]) -> Bool {
  every index, credit in note.lines {
    target = credit.credits_line else index
    invoice.lines.get(target) is some(line)
      and can_credit(line, credit, units_refunded.get(target) == true)
  }
}

pub spec fn can_credit(line: Line, credit: Line, is_every_unit_refunded: Bool) -> Bool {
  opaque
  goes_back =
    credit.amount.value() == 0 or credit.amount.value().sign() == -line.amount.value().sign()
  credit.item.tax_rate.code == line.item.tax_rate.code
    and goes_back
    and ((line.item.discount_terms is :fixed(_) and is_every_unit_refunded)
      or not changes_discount(line, credit))
    and not repeats_discount(line, credit)
}

// Whether discounted units come back at the list price, for something other than what they cost.
pub spec fn changes_discount(line: Line, credit: Line) -> Bool {
  line.item.discount_terms is not :no_discount
    and is_same_size(line.item.unit_price.value(), credit.item.unit_price.value())
    and not refunds_cost(line, credit)
}

// The same, for units that come back at the discounted price with the line's percentage off that.
pub spec fn repeats_discount(line: Line, credit: Line) -> Bool {
  (:percentage(rate), :percentage(again)) =
    (line.item.discount_terms, credit.item.discount_terms) else return false
  discounted = line.item.unit_price.value().times(Ratio.of(1, 1).minus(rate.value()))
  price = credit.item.unit_price.value()
  rate.value().minus(again.value()).top == 0
    and (is_same_size(discounted, price)
      or is_same_size(Ratio.of(discounted.rounded(:down), 100), price)
      or is_same_size(Ratio.of(discounted.rounded(:up), 100), price))
    and not refunds_cost(line, credit)
}

pub spec fn is_same_size(one: Ratio, other: Ratio) -> Bool { one.abs().minus(other.abs()).top == 0 }

// Whether returned units get back what was paid for them, before rounding or as it's stated.
pub spec fn refunds_cost(line: Line, credit: Line) -> Bool {
  (sold, returned) = (line.item, credit.item)
  (paid, credited) = (Ratio.of(line.amount.value(), 100), Ratio.of(credit.amount.value(), 100))
  is_pro_rata(sold, sold.value(), returned, returned.value())
    or is_pro_rata(sold, paid, returned, credited)
}

// Whether paid * returned / sold + credited is less than a cent from zero.
pub spec fn is_pro_rata(sold: Item, paid: Ratio, returned: Item, credited: Ratio) -> Bool {
  units = sold.quantity.value().abs()
  left = paid.times(returned.quantity.value().abs()).plus(credited.times(units))
  left.top == 0 or left.abs().minus(Ratio.of(1, 100).times(units)).top < 0
}

pub spec fn has_fair_lines(invoice: Document, notes: [Document], is_full: Bool) -> Bool {
  every index, line in invoice.lines { is_fair_to_line(line, credits_for(notes, index), is_full) }
}

// A line's tax only counts if the invoice and its credit notes all show it.
pub spec fn is_fair_to_line(line: Line, credits: [Line], is_full: Bool) -> Bool {
  opaque
  is_fair_refund(line.amount.value(), -credits.sum(credit => credit.amount.value()), is_full)
    and (line.tax is none
      or credits.any(credit => credit.tax is none)
      or is_fair_refund(tax_of(line), -credits.sum(credit => tax_of(credit)), is_full))
}

pub spec fn has_fair_discount(invoice: Document, notes: [Document], is_full: Bool) -> Bool {
  is_fair_refund(discount_of(invoice), -notes.sum(note => discount_of(note)), is_full)
    and (is_full or keeps_share(invoice, notes))
}

// Whether the notes' discounts are what their credits call for, to a cent for each, plus one.
pub spec fn keeps_share(invoice: Document, notes: [Document]) -> Bool {
  opaque
  credits = sharing_credits(invoice.lines, notes)
  due = Ratio.of(credits.sum(credit => credit.amount.value()), 100).times(stated_rate(invoice))
  gap = Ratio.of(notes.sum(note => discount_of(note)), 100).minus(due).abs()
  gap.minus(Ratio.of(credits.size + 1, 100)).top <= 0
}

// The credits of those of an invoice's lines that take part in its discount.
pub spec fn sharing_credits(lines: [Line], notes: [Document]) -> [Line] {
  claim if notes.is_empty() { result.is_empty() }

  last = lines.last() else return []
  sharing_credits(lines[..lines.size - 1], notes)
    + if takes_part(last) { credits_for(notes, lines.size - 1) } else { [] }
}

pub spec fn takes_part(line: Line) -> Bool { line.item.is_discountable and line.amount.value() > 0 }

pub spec fn stated_rate(invoice: Document) -> Ratio {
  if invoice.discount_terms is :percentage(rate) { return rate.value() }
  sum = invoice.lines.sum(line => if takes_part(line) { line.amount.value() } else { 0 })
  if sum > 0 {
    Ratio.of(discount_of(invoice), 100).divided_by(Ratio.of(sum, 100))
  } else {
    Ratio.of(0, 1)
  }
}

pub spec fn discount_of(document: Document) -> Int { document.discount?.value() else 0 }

pub spec fn has_fair_totals(invoice: Document, notes: [Document], is_full: Bool) -> Bool {
  is_fair_refund(net_of(invoice), -notes.sum(note => net_of(note)), is_full)
    and is_fair_refund(invoice.tax.value(), -notes.sum(note => note.tax.value()), is_full)
    and is_fair_refund(invoice.total.value(), -notes.sum(note => note.total.value()), is_full)
}

pub spec fn tax_of(line: Line) -> Int { line.tax?.value() else 0 }

pub spec fn net_of(document: Document) -> Int {
  if document.net is some(net) {
    net.value()
  } else {
    document.total.value() - document.tax.value()
  }
}

pub spec fn is_fair_refund(invoiced: Int, refunded: Int, is_full: Bool) -> Bool {
  if is_full { refunded == invoiced } else { min(invoiced, 0) <= refunded <= max(invoiced, 0) }
}
