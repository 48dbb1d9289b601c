// What the audit means for the people who rely on it. The public claims state their limits on
// refunds without reversal.stet's terms, so a slip in one of those can't hide here too.
part of credits

import ../ratio { Ratio }

// What all of an add-on's credit notes give back on one line of an invoice.
spec fn refund(documents: [Document], invoice: Document, target: Int) -> Int {
  -documents.sum(note => if note.credits == invoice.id {
    stated_for(note.lines, target)
  } else {
    0
  })
}

spec fn stated_for(lines: [Line], target: Int) -> Int {
  range_list(0, lines.size).sum(index => {
    if (lines[index].credits_line else index) == target { lines[index].amount.value() } else { 0 }
  })
}

// No line is credited twice, or for more than it charged, and a full credit leaves no cent on it.
pub proof fn no_line_is_overpaid(documents: [Document], invoice: Document, target: Size) {
  require documents.has(invoice), invoice.credits is none, target < invoice.lines.size

  spec charged = invoice.lines[target].amount.value()
  spec refunded = refund(documents, invoice, target)
  claim if audit(documents).is_clean() {
    (0 <= refunded <= charged or charged <= refunded <= 0)
      and (refunded == charged
        or every note in documents { note.credits != invoice.id or note.is_partial })
  }

  notes = reversal.notes_for(invoice, documents)
  sum_for_notes(notes, target)
  filter_sum(documents, note => note.credits == invoice.id, note => stated_for(note.lines, target))
  unfold reversal.is_fair(invoice, notes)
}

// No credit goes the wrong way, so one that's too large can't be hidden by another.
pub proof fn each_credit_gives_back(documents: [Document], invoice: Document, note: Document) {
  require documents.has(invoice), invoice.credits is none
  require documents.has(note), note.credits == invoice.id
  claim if audit(documents).is_clean() {
    every index, credit in note.lines {
      invoice.lines.get(credit.credits_line else index) is some(line)
        and (credit.amount.value() >= 0 or line.amount.value() > 0)
        and (credit.amount.value() <= 0 or line.amount.value() < 0)
    }
  }

  unfold reversal.is_fair(invoice, reversal.notes_for(invoice, documents))
}

// Nor does an invoice get back more than its total, or less after a full credit.
pub proof fn no_invoice_is_overpaid(documents: [Document], invoice: Document) {
  require documents.has(invoice), invoice.credits is none

  spec charged = invoice.total.value()
  spec refunded =
    -documents.sum(note => if note.credits == invoice.id { note.total.value() } else { 0 })
  claim if audit(documents).is_clean() {
    (0 <= refunded <= charged or charged <= refunded <= 0)
      and (refunded == charged
        or every note in documents { note.credits != invoice.id or note.is_partial })
  }

  unfold reversal.is_fair(invoice, reversal.notes_for(invoice, documents))
}

// Nor do its notes take back more of its discount than it gave, or less after a full credit.
pub proof fn no_discount_is_overdrawn(documents: [Document], invoice: Document) {
  require documents.has(invoice), invoice.credits is none

  spec given = invoice.discount?.value() else 0
  spec taken = -documents.sum(note => if note.credits == invoice.id {
    note.discount?.value() else 0
  } else {
    0
  })

  claim if audit(documents).is_clean() {
    (0 <= taken <= given or given <= taken <= 0)
      and (taken == given
        or every note in documents { note.credits != invoice.id or note.is_partial })
  }

  unfold reversal.is_fair(invoice, reversal.notes_for(invoice, documents))
}

// While an invoice is open, its notes so far are never far beyond it, whatever notes follow.
pub proof fn no_later_note_hides_a_refund(documents: [Document], invoice: Document, count: Size) {
  spec notes = documents.filter(note => note.credits == invoice.id)

  require documents.has(invoice), invoice.credits is none, 0 < count < notes.size

  spec so_far = notes[..count]
  spec slack = so_far.sum(note => note.lines.size) + 1
  claim if audit(documents).is_clean() and not reversal.has_closed_invoice(invoice, so_far) {
    is_up_to(invoice.total.value(), -so_far.sum(note => note.total.value()), slack)
      and is_up_to(invoice.tax.value(), -so_far.sum(note => note.tax.value()), slack)
      and is_up_to(net_of(invoice), -so_far.sum(note => net_of(note)), slack)
      and is_up_to(discount_of(invoice), -so_far.sum(note => discount_of(note)), slack)
      and reversal.keeps_share(invoice, so_far)
  }
}

spec fn is_up_to(charged: Int, refunded: Int, slack: Int) -> Bool {
  -slack <= refunded <= charged + slack or charged - slack <= refunded <= slack
}

// Money only goes back against a sample that's an invoice and isn't itself a refund.
pub proof fn each_refund_has_a_charge(documents: [Document], document: Document) {
  require documents.has(document), document.total.value() < 0
  claim if audit(documents).is_clean() {
    any invoice in documents {
      invoice.credits is none and document.credits == invoice.id and invoice.total.value() >= 0
    }
  }
}

// An honest add-on isn't refused.
pub proof fn mirror_image_is_accepted(invoice: Document, note: Document) {
  require invoice.credits is none, invoice.total.value() >= 0, note.credits == invoice.id
  require note.lines.size == invoice.lines.size
  require every index, line in invoice.lines { is_mirror_image(line, note.lines[index]) }
  require note.net_amount().value() == -invoice.net_amount().value()
  require note.tax.value() == -invoice.tax.value(), note.total.value() == -invoice.total.value()
  require reversal.discount_of(note) == -reversal.discount_of(invoice)

  // Under a discount, a line that shows 0.00 has to be mirrored before rounding too.
  require (invoice.discount_terms is :no_discount and invoice.discount is none)
    or every index, line in invoice.lines {
      line.amount.value() != 0 or line.item.value().plus(note.lines[index].item.value()).top == 0
    }

  claim audit([invoice, note]).is_clean() and audit([note, invoice]).is_clean()

  prove every index in 0..invoice.lines.size {
    credits_for([note], index) == [note.lines[index]]
  } by {
    credits_in_place(note.lines, index)
  }

  prove every index, line in invoice.lines {
    reversal.can_credit(line, note.lines[index], true)
      and reversal.can_credit(line, note.lines[index], false)
  } by {
    ratio.opposites_cancel(line.amount.value(), 100, line.item.quantity.value().abs())
  }

  prove every index, line in invoice.lines {
    is_fair_to_line(line, [note.lines[index]], true)
      and is_fair_to_line(line, [note.lines[index]], false)
  }

  if invoice.discount_terms is :no_discount and invoice.discount is none {
    nothing_is_due(invoice, [note])
  } else {
    prove every index, line in invoice.lines {
      reversal.is_credited_in_full(line, [note.lines[index]])
    } by {
      value = note.lines[index].item.value()
      ratio.zero_laws(value)
      prove [note.lines[index]].map(credit => credit.item.value()) == [value]
      prove ratio.total([value]) == value

      units = line.item.quantity.value().abs()
      ratio.zero_laws(units)
      prove [note.lines[index]].map(credit => credit.item.quantity.value().abs()) == [units]
      prove ratio.total([units]) == units
      prove units.minus(units).top == 0
    }

    // So it's a full credit, which has no share to keep.
    prove reversal.has_closed_invoice(invoice, [note])
  }

  prove reversal.is_fair(invoice, [note])
}

proof fn nothing_is_due(invoice: Document, notes: [Document]) {
  require invoice.discount_terms is :no_discount, invoice.discount is none
  require notes.sum(note => reversal.discount_of(note)) == 0
  claim reversal.keeps_share(invoice, notes)

  credits = reversal.sharing_credits(invoice.lines, notes)
  prove reversal.stated_rate(invoice).top == 0
  due = Ratio.of(credits.sum(credit => credit.amount.value()), 100)
    .times(reversal.stated_rate(invoice))
  prove due.top == 0
  prove Ratio.of(0, 100).minus(due).top == 0
  gap = Ratio.of(0, 100).minus(due).abs()
  prove gap.top == 0
  prove gap.minus(Ratio.of(credits.size + 1, 100)).top <= 0
}

spec fn is_mirror_image(line: Line, credit: Line) -> Bool {
  credit.credits_line is none
    and credit.item.tax_rate == line.item.tax_rate
    and credit.item.quantity.value().abs() == line.item.quantity.value().abs()
    and credit.amount.value() == -line.amount.value()
    and (line.tax is none
      or credit.tax is none
      or (credit.tax?.value() else 0) == -(line.tax?.value() else 0))
}

proof fn sum_for_notes(notes: [Document], target: Int) {
  claim credits_for(notes, target).sum(credit => credit.amount.value())
    == notes.sum(note => stated_for(note.lines, target))

  if notes.last() is some(last) {
    sum_for_notes(notes[..notes.size - 1], target)
    sum_for_lines(last.lines, target)
  }
}

proof fn sum_for_lines(lines: [Line], target: Int) {
  claim credits_among(lines, target).sum(credit => credit.amount.value())
    == stated_for(lines, target)
}

proof fn sum_of_shown_taxes(credits: [Line]) {
  decreases credits.size
  claim credits.filter_map(credit => credit.tax).sum(tax => tax.value())
    == credits.sum(credit => reversal.tax_of(credit))

  if credits.size > 0 { sum_of_shown_taxes(credits[..credits.size - 1]) }
}

proof fn credits_in_place(lines: [Line], target: Int) {
  require every line in lines { line.credits_line is none }
  claim credits_among(lines, target) == if 0 <= target < lines.size { [lines[target]] } else { [] }
}
