// What it means for a credit note to take what's left, as README.md describes it. Only claims
// use this. ledger.stet and closing.stet are proved to find the credits and notes that it calls
// closing, and leftover.stet to accept just the figures that it allows.
import ./comparison { follows }
import ./definition { Entry, document_tax, entry_for, less_share, shares_in, shown, tax_on }
import ./ledger { Goods }
import ./ratio { Ratio, total }
import ./reversal {
  credits_among, credits_every_line, credits_for, discount_of, has_closed_invoice,
  is_credited_in_full, net_of, notes_for,
}
import ./rules { Method }
import ./samples { Document, Item, Line }

pub spec fn explains_all(method: Method, documents: [Document]) -> Bool {
  every index in 0..documents.size { is_explained(method, documents, index) }
}

// A document states its usual figures, or else ones that take what's left.
pub spec fn is_explained(method: Method, documents: [Document], index: Int) -> Bool {
  opaque
  document = documents.get(index) else return false
  follows(document, method)
    or (invoice_of(document.credits, documents) is some(invoice)
      and takes_what_is_left(method, invoice, notes_for(invoice, documents[..index]), document))
}

pub spec fn invoice_of(id: Text?, documents: [Document]) -> Document? {
  claim if id is none { result is none }

  last = documents.last() else return none
  if last.credits is none and id == last.id { return last }
  invoice_of(id, documents[..documents.size - 1])
}

// `earlier` has the invoice's notes that come before this one.
pub spec fn takes_what_is_left(
  method: Method,
  invoice: Document,
  earlier: [Document],
  note: Document,
) -> Bool {
  opaque
  lines = note_rows(method, invoice, earlier, note, note.lines)
  if not may_take_what_is_left(invoice, note) { return false }
  left = totals_left(method, invoice, earlier)
  if closes_invoice(invoice, earlier, note) { return states(note, lines, left) }

  totals = note_totals(method, note, lines)
  if states(note, lines, totals) { return true }

  takes_tax = closes_goods(:taxed, invoice, earlier, note) and note.tax.value() == left.tax
  credits = earlier.sum(done => done.lines.size) + note.lines.size
  takes_discount = method.share_discount is :exact
    and closes_goods(:discounted(method), invoice, earlier, note)
    and note.discount?.value() == left.discount
    and (left.discount - usual_discount(method, note)).abs() <= 2 * credits
  moved = with_stated(method, note, totals, takes_tax, takes_discount)
  usual_moved = with_stated(method, note, usual_totals(method, note), takes_tax, takes_discount)
  (takes_tax or takes_discount)
    and (states(note, lines, moved)
      or states(note, usual_rows(method, note, note.lines), usual_moved))
}

pub spec fn totals_left(method: Method, invoice: Document, earlier: [Document]) -> Totals {
  whole = usual_totals(method, invoice)
  Totals {
    discount: -whole.discount - earlier.sum(done => discount_of(done)),
    net: -whole.net - earlier.sum(done => net_of(done)),
    tax: -whole.tax - earlier.sum(done => done.tax.value()),
    total: -whole.total - earlier.sum(done => done.total.value()),
  }
}

// Puts in the note's own tax, its `discount` or both. The total moves with the tax, or the net does
// if prices include it.
pub spec fn with_stated(
  method: Method,
  note: Document,
  totals: Totals,
  takes_tax: Bool,
  takes_discount: Bool,
) -> Totals {
  change = if takes_tax { note.tax.value() - totals.tax } else { 0 }
  Totals {
    discount: if takes_discount { discount_of(note) } else { totals.discount },
    net: totals.net - if method.prices is :inclusive { change } else { 0 },
    tax: totals.tax + change,
    total: totals.total + if method.prices is :exclusive { change } else { 0 },
  }
}

pub spec fn may_take_what_is_left(invoice: Document, note: Document) -> Bool {
  match note.discount_terms {
    :no_discount => true
    :percentage(rate) =>
      invoice.discount_terms is :percentage(given) and rate.value().minus(given.value()).top == 0
    :fixed(cents) => cents.value() == discount_of(note)
  }
}

// A line's item and where it stands, since its share depends on the rest of its document.
pub spec data Source { item: Item, document: Document, index: Int }

// A line's figures in cents, and the entry that the method taxes and adds up for it.
pub spec data Row { amount: Int, share: Int, tax: Int, entry: Entry }
pub spec data Totals { discount: Int, net: Int, tax: Int, total: Int }

pub spec fn states(note: Document, lines: [Row], totals: Totals) -> Bool {
  note.lines.size == lines.size
    and (every index, line in note.lines {
      line.amount.value() == lines[index].amount
        and (line.discount_share is none or line.discount_share?.value() == lines[index].share)
        and (line.tax is none or line.tax?.value() == lines[index].tax)
    })
    and (note.discount is none or note.discount?.value() == totals.discount)
    and (note.net is none or note.net?.value() == totals.net)
    and note.tax.value() == totals.tax
    and note.total.value() == totals.total
}

// `lines` has the document's, or its first few.
pub spec fn usual_rows(method: Method, document: Document, lines: [Line]) -> [Row] {
  claim result.size == lines.size
  claim every index, row in result {
    row == usual(method, Source { item: lines[index].item, document, index })
  }

  last = lines.last() else return []
  index = lines.size - 1
  usual_rows(method, document, lines[..index])
    + [usual(method, Source { item: last.item, document, index })]
}

pub spec fn usual_share(method: Method, source: Source) -> Ratio? {
  shares_in(method, source.document).get(source.index)
}

pub spec fn usual(method: Method, source: Source) -> Row {
  row_with(method, source.item, usual_share(method, source))
}

pub spec fn row_with(method: Method, item: Item, share: Ratio?) -> Row {
  full = entry_for(method, item)
  entry = less_share(full, share)
  tax = tax_on(method, entry).rounded(method.tax_mode)
  Row { amount: full.amount.rounded(method.mode), share: shown(method, share), tax, entry }
}

pub spec fn usual_discount(method: Method, document: Document) -> Int {
  total(shares_in(method, document)).rounded(method.mode)
}

pub spec fn usual_totals(method: Method, document: Document) -> Totals {
  lines = usual_rows(method, document, document.lines)
  totals_of(method, lines, usual_discount(method, document))
}

pub spec fn note_totals(method: Method, note: Document, lines: [Row]) -> Totals {
  discount = if method.share_discount is :exact {
    usual_discount(method, note)
  } else {
    lines.sum(line => line.share)
  }

  totals_of(method, lines, discount)
}

pub spec fn totals_of(method: Method, lines: [Row], discount: Int) -> Totals {
  entries = lines.map(line => line.entry)
  subtotal = total(entries.map(entry => entry.amount)).rounded(method.mode)
  tax = if method.round_tax is :each_line {
    lines.sum(line => line.tax)
  } else {
    document_tax(method, entries)
  }

  match method.prices {
    :exclusive => Totals { discount, net: subtotal, tax, total: subtotal + tax }
    :inclusive => Totals { discount, net: subtotal - tax, tax, total: subtotal }
  }
}

pub spec fn note_rows(
  method: Method,
  invoice: Document,
  earlier: [Document],
  note: Document,
  lines: [Line],
) -> [Row] {
  claim result.size == lines.size
  claim every index, row in result {
    row == note_row(method, invoice, earlier, note, lines[..index], lines[index])
  }

  last = lines.last() else return []
  above = lines[..lines.size - 1]
  note_rows(method, invoice, earlier, note, above)
    + [note_row(method, invoice, earlier, note, above, last)]
}

// `above` has the note's lines that come before this credit.
pub spec fn note_row(
  method: Method,
  invoice: Document,
  earlier: [Document],
  note: Document,
  above: [Line],
  credit: Line,
) -> Row {
  opaque
  own = Source { item: credit.item, document: note, index: above.size }
  target = credit.credits_line else above.size
  before = credits_for(earlier, target) + credits_among(above, target)
  if invoice.lines.get(target) is some(line) and closes_line(line, before, credit) {
    is_exact = reversal.cancels_exactly(line, before + [credit])
    cancelled = sources_for(invoice, earlier, target) + sources_among(note, above, target)
    closing_credit(method, own, cancelled, is_exact)
  } else {
    usual(method, own)
  }
}

// The invoice's line at `target`, and then its credits.
pub spec fn sources_for(invoice: Document, notes: [Document], target: Int) -> [Source] {
  line = invoice.lines.get(target) else return []
  last = notes.last() else return [Source { item: line.item, document: invoice, index: target }]
  sources_for(invoice, notes[..notes.size - 1], target) + sources_among(last, last.lines, target)
}

// `lines` has the note's first few.
pub spec fn sources_among(note: Document, lines: [Line], target: Int) -> [Source] {
  last = lines.last() else return []
  index = lines.size - 1
  earlier = sources_among(note, lines[..index], target)
  if (last.credits_line else index) != target { return earlier }
  earlier + [Source { item: last.item, document: note, index }]
}

// `before` has the invoice's line and its earlier credits.
pub spec fn closing_credit(method: Method, own: Source, before: [Source], is_exact: Bool) -> Row {
  amount_left = -before.sum(done => usual(method, done).amount)
  amount = if is_exact { amount_left } else { usual(method, own).amount }
  share = -before.sum(done => usual(method, done).share)
  tax = -before.sum(done => usual(method, done).tax)
  entry = closing_entry(method, own.item, usual_share(method, own), amount, share, is_exact)
  Row { amount, share, tax, entry }
}

// What's taxed and added up for a closing credit that shows `amount` and `share`.
pub spec fn closing_entry(
  method: Method,
  item: Item,
  own_share: Ratio?,
  amount: Int,
  share: Int,
  is_exact: Bool,
) -> Entry {
  opaque
  own = entry_for(method, item)
  rounded = Entry { ..own, amount: Ratio.of(amount, 100) }
  full = if is_exact and method.round_amounts is :each_line { rounded } else { own }
  less_share(full, if method.share_discount is :exact { own_share } else { Ratio.of(share, 100) })
}

// Whether the credit is the first with which the line counts as credited in full.
pub spec fn closes_line(line: Line, before: [Line], credit: Line) -> Bool {
  is_credited_in_full(line, before + [credit]) and not has_closed_line(line, before)
}

pub spec fn has_closed_line(line: Line, credits: [Line]) -> Bool {
  credits.size > 0
    and (is_credited_in_full(line, credits) or has_closed_line(line, credits[..credits.size - 1]))
}

// Whether the note is the first with which every line does.
pub spec fn closes_invoice(invoice: Document, earlier: [Document], note: Document) -> Bool {
  credits_every_line(invoice, earlier + [note]) and not has_closed_invoice(invoice, earlier)
}

// The same, for just the lines that are among the goods.
pub spec fn closes_goods(
  goods: Goods,
  invoice: Document,
  earlier: [Document],
  note: Document,
) -> Bool {
  credits_goods(goods, invoice, earlier + [note]) and not has_closed_goods(goods, invoice, earlier)
}

pub spec fn has_closed_goods(goods: Goods, invoice: Document, notes: [Document]) -> Bool {
  notes.size > 0
    and (credits_goods(goods, invoice, notes)
      or has_closed_goods(goods, invoice, notes[..notes.size - 1]))
}

pub spec fn credits_goods(goods: Goods, invoice: Document, notes: [Document]) -> Bool {
  opaque
  every index, line in invoice.lines {
    not is_among(goods, line) or is_credited_in_full(line, credits_for(notes, index))
  }
}

pub spec fn is_among(goods: Goods, line: Line) -> Bool {
  opaque
  match goods {
    :all => true
    :taxed => line.item.tax_rate.fraction.value().top > 0
    :discounted(method) => line.item.is_discountable and entry_for(method, line.item).amount.top > 0
  }
}
