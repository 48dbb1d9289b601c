// What it means for a credit note to take what's left, as README.md describes it. closing.stet is
// proved to follow this.
import ./comparison { follows }
import ./definition { Entry, document_tax, entry_for, tax_on }
import ./ratio { Ratio, total }
import ./reversal {
  credits_among, credits_every_line, credits_for, has_closed_invoice, is_used_up, net_of, notes_for,
}
import ./rules { Method }
import ./samples { Document, Item, Line }

pub spec fn explains_all(method: Method, documents: [Document]) -> Bool {
  every index in 0..documents.size { is_explained(method, documents, index) }
}

// A document states its usual figures, or else all the figures that take what's left.
pub spec fn is_explained(method: Method, documents: [Document], index: Int) -> Bool {
  opaque
  document = documents.get(index) else return false
  follows(document, method)
    or (invoice_of(document.credits, documents) is some(invoice)
      and takes_what_is_left(method, invoice, notes_for(invoice, documents[..index]), document))
}

pub spec fn invoice_of(id: Text?, documents: [Document]) -> Document? {
  claim if id is none { result is none }

  last = documents.last() else return none
  if last.credits is none and id == last.id { return last }
  invoice_of(id, documents[..documents.size - 1])
}

// `earlier` has the invoice's notes that come before this one.
pub spec fn takes_what_is_left(
  method: Method,
  invoice: Document,
  earlier: [Document],
  note: Document,
) -> Bool {
  opaque
  lines = note_rows(method, invoice, earlier, note.lines)
  totals = if closes_invoice(invoice, earlier, note) {
    whole = usual_totals(method, invoice)
    Totals {
      net: -whole.net - earlier.sum(done => net_of(done)),
      tax: -whole.tax - earlier.sum(done => done.tax.value()),
      total: -whole.total - earlier.sum(done => done.total.value()),
    }
  } else {
    totals_of(method, lines)
  }

  states(note, lines, totals)
}

// A line's figures in cents, and the entry that the method taxes and adds up for it.
pub spec data Row { amount: Int, tax: Int, entry: Entry }
pub spec data Totals { net: Int, tax: Int, total: Int }

pub spec fn states(note: Document, lines: [Row], totals: Totals) -> Bool {
  note.lines.size == lines.size
    and (every index, line in note.lines {
      line.amount.value() == lines[index].amount
        and (line.tax is none or line.tax?.value() == lines[index].tax)
    })
    and (note.net is none or note.net?.value() == totals.net)
    and note.tax.value() == totals.tax
    and note.total.value() == totals.total
}

pub spec fn usual(method: Method, item: Item) -> Row {
  entry = entry_for(method, item)
  tax = tax_on(method, entry).rounded(method.tax_mode)
  Row { amount: entry.amount.rounded(method.mode), tax, entry }
}

pub spec fn usual_totals(method: Method, document: Document) -> Totals {
  totals_of(method, document.lines.map(line => usual(method, line.item)))
}

pub spec fn totals_of(method: Method, lines: [Row]) -> Totals {
  entries = lines.map(line => line.entry)
  subtotal = total(entries.map(entry => entry.amount)).rounded(method.mode)
  tax = if method.round_tax is :each_line {
    lines.sum(line => line.tax)
  } else {
    document_tax(method, entries)
  }

  match method.prices {
    :exclusive => Totals { net: subtotal, tax, total: subtotal + tax }
    :inclusive => Totals { net: subtotal - tax, tax, total: subtotal }
  }
}

pub spec fn note_rows(
  method: Method,
  invoice: Document,
  earlier: [Document],
  lines: [Line],
) -> [Row] {
  claim result.size == lines.size
  claim every index, row in result {
    row == note_row(method, invoice, earlier, lines[..index], lines[index])
  }

  last = lines.last() else return []
  above = lines[..lines.size - 1]
  note_rows(method, invoice, earlier, above) + [note_row(method, invoice, earlier, above, last)]
}

// `above` has the note's lines that come before this credit.
pub spec fn note_row(
  method: Method,
  invoice: Document,
  earlier: [Document],
  above: [Line],
  credit: Line,
) -> Row {
  opaque
  target = credit.credits_line else above.size
  before = credits_for(earlier, target) + credits_among(above, target)
  if invoice.lines.get(target) is some(line) and closes_line(line, before, credit) {
    is_exact = reversal.cancels_exactly(line, before + [credit])
    closing_credit(method, credit.item, [line] + before, is_exact)
  } else {
    usual(method, credit.item)
  }
}

// `before` has the invoice's line and its earlier credits.
pub spec fn closing_credit(method: Method, item: Item, before: [Line], is_exact: Bool) -> Row {
  own = usual(method, item)
  tax = -before.sum(done => usual(method, done.item).tax)
  if not is_exact { return Row { ..own, tax } }

  amount = -before.sum(done => usual(method, done.item).amount)
  rounded = Entry { ..own.entry, amount: Ratio.of(amount, 100) }
  Row { amount, tax, entry: if method.round_amounts is :each_line { rounded } else { own.entry } }
}

// Whether the credit is the first with which the line counts as credited in full.
pub spec fn closes_line(line: Line, before: [Line], credit: Line) -> Bool {
  is_used_up(line, before + [credit]) and not has_closed_line(line, before)
}

pub spec fn has_closed_line(line: Line, credits: [Line]) -> Bool {
  credits.size > 0
    and (is_used_up(line, credits) or has_closed_line(line, credits[..credits.size - 1]))
}

// Whether the note is the first with which every line does.
pub spec fn closes_invoice(invoice: Document, earlier: [Document], note: Document) -> Bool {
  credits_every_line(invoice, earlier + [note]) and not has_closed_invoice(invoice, earlier)
}
