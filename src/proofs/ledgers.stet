// Says in leftover_definition.stet's terms what a Closing holds, and what the ledgers keep as they
// find it.
part of closing

pub spec fn are_closings(closings: [Closing?], documents: [Document]) -> Bool {
  are_closings_for(:taxed, closings, documents)
}

pub spec fn are_closings_for(goods: Goods, closings: [Closing?], documents: [Document]) -> Bool {
  closings.size == documents.size
    and every index, found in closings { is_closing_at(found, documents, goods, index) }
}

pub spec fn is_closing_at(
  found: Closing?,
  documents: [Document],
  goods: Goods,
  index: Int,
) -> Bool {
  opaque
  note = documents.get(index) else return false
  invoice = invoice_of(note.credits, documents) else return found is none
  found is some(closing)
    and is_closing(closing, documents, goods, invoice, notes_for(invoice, documents[..index]), note)
}

pub spec fn is_closing(
  closing: Closing,
  documents: [Document],
  goods: Goods,
  invoice: Document,
  earlier: [Document],
  note: Document,
) -> Bool {
  closing.lines.size == note.lines.size
    and (every index, found in closing.lines {
      is_line_at(found, documents, invoice, earlier, note, index)
    })
    and (closing.invoice is not none) == closes_invoice(invoice, earlier, note)
    and (if closing.invoice is some(closed) { closed.is_for(invoice, earlier) } else { true })
    and (closing.goods is not none) == closes_goods(goods, invoice, earlier, note)
    and (if closing.goods is some(closed) { closed.is_for(invoice, earlier) } else { true })
    and closing.may_take_what_is_left == leftover_definition.may_take_what_is_left(invoice, note)
}

pub spec fn is_line_at(
  found: ClosedLine?,
  documents: [Document],
  invoice: Document,
  earlier: [Document],
  note: Document,
  index: Int,
) -> Bool {
  opaque
  credit = note.lines.get(index) else return false
  target = credit.credits_line else index
  line = invoice.lines.get(target) else return found is none
  before = credits_for(earlier, target) + credits_among(note.lines[..index], target)
  sources = sources_for(invoice, earlier, target) + sources_among(note, note.lines[..index], target)
  is_line(found, line, before, credit)
    and (if found is some(closed) { are_at(closed.before, documents, sources) } else { true })
}

pub spec fn are_at(places: [Place], documents: [Document], sources: [Source]) -> Bool {
  opaque
  places.size == sources.size and every at, place in places { is_at(place, documents, sources[at]) }
}

pub spec fn is_at(place: Place, documents: [Document], source: Source) -> Bool {
  documents.get(place.document) is some(document)
    and document.lines.get(place.line) is some(line)
    and source == Source { item: line.item, document, index: place.line }
}

pub spec fn is_line(found: ClosedLine?, line: Line, before: [Line], credit: Line) -> Bool {
  closed = found else return not closes_line(line, before, credit)
  closes_line(line, before, credit)
    and closed.is_exact == reversal.cancels_exactly(line, before + [credit])
}

pub spec fn ClosedInvoice.is_for(self, invoice: Document, earlier: [Document]) -> Bool {
  @invoice == invoice and @earlier.is_for(invoice, earlier)
}

spec fn are_open(open_lines: Set<Size>, accounts: [Account]) -> Bool {
  (every index in open_lines { index < accounts.size }) and every index, account in accounts {
    open_lines.has(index) == not is_credited_in_full(account.line, account.credits)
  }
}

proof fn none_open(
  invoice: Document,
  notes: [Document],
  open_lines: Set<Size>,
  accounts: [Account],
) {
  require accounts.size == invoice.lines.size, are_open(open_lines, accounts)
  require every index, account in accounts {
    account.line == invoice.lines[index] and account.credits == credits_for(notes, index)
  }

  claim open_lines.is_empty() == reversal.credits_every_line(invoice, notes)

  if open_lines.keys().first() is some(open) {
    prove not is_credited_in_full(accounts[open].line, accounts[open].credits)
  }
}

spec fn are_open_goods(
  open_goods: Set<Size>,
  goods: Goods,
  invoice: Document,
  open_lines: Set<Size>,
) -> Bool {
  (every index in open_goods { index < invoice.lines.size })
    and every index, line in invoice.lines {
      open_goods.has(index) == (open_lines.has(index) and leftover_definition.is_among(goods, line))
    }
}

proof fn no_goods_open(goods: Goods, invoice: Document, notes: [Document], open_goods: Set<Size>) {
  require every index in open_goods { index < invoice.lines.size }
  require every index, line in invoice.lines {
    open_goods.has(index)
      == (leftover_definition.is_among(goods, line)
        and not is_credited_in_full(line, credits_for(notes, index)))
  }

  claim open_goods.is_empty() == leftover_definition.credits_goods(goods, invoice, notes)

  if open_goods.keys().first() is some(open) {
    prove not is_credited_in_full(invoice.lines[open], credits_for(notes, open))
  }
}

spec fn Left.is_for(self, line: Line, credits: [Line]) -> Bool {
  @stated.value() == line.amount.value() + credits.sum(credit => credit.amount.value())
    and @unrounded.value() == line.item.value().plus(value_of(credits))
    and (@units_back is none) == reversal.is_near_its_value(line)
    and (@units_back is none or @units_back?.value() == reversal.units_in(credits))
}

spec fn value_of(lines: [Line]) -> Ratio { total(lines.map(credit => credit.item.value())) }

proof fn one_more_credit(line: Line, earlier: [Line], credit: Line) {
  claim line.item.value().plus(value_of(earlier + [credit]))
    == line.item.value().plus(value_of(earlier)).plus(credit.item.value())
  claim reversal.units_in(earlier + [credit])
    == reversal.units_in(earlier).plus(credit.item.quantity.value().abs())

  prove (earlier + [credit]).map(done => done.item.quantity.value().abs())[..earlier.size]
    == earlier.map(done => done.item.quantity.value().abs())
  prove (earlier + [credit]).map(done => done.item.value())[..earlier.size]
    == earlier.map(done => done.item.value())

  ratio.plus_associates(line.item.value(), value_of(earlier), credit.item.value())
}
