// Says in leftover_definition.stet's terms what a ledger keeps, and what it finds.
part of ledger

// Whether these are just those of the watched goods that the note closes.
pub spec fn are_closed(
  closed: [Goods],
  watched: [Goods],
  invoice: Document,
  earlier: [Document],
  note: Document,
) -> Bool {
  every goods: Goods {
    closed.has(goods) == (watched.has(goods) and closes_goods(goods, invoice, earlier, note))
  }
}

pub spec fn is_cancellation_at(
  found: Cancellation?,
  invoice: Document,
  earlier: [Document],
  note: Document,
  index: Int,
) -> Bool {
  opaque
  credit = note.lines.get(index) else return false
  target = credit.credits_line else index
  line = invoice.lines.get(target) else return found is none
  before = credits_for(earlier, target) + credits_among(note.lines[..index], target)
  is_cancellation(found, line, before, credit)
}

pub spec fn is_cancellation(
  found: Cancellation?,
  line: Line,
  before: [Line],
  credit: Line,
) -> Bool {
  how = found else return not closes_line(line, before, credit)
  closes_line(line, before, credit)
    and (how is :before_rounding) == reversal.cancels_exactly(line, before + [credit])
}

pub proof fn all_goods_are_the_invoice(invoice: Document, earlier: [Document], note: Document) {
  decreases earlier.size
  claim has_closed_goods(:all, invoice, earlier) == has_closed_invoice(invoice, earlier)
  claim closes_goods(:all, invoice, earlier, note)
    == leftover_definition.closes_invoice(invoice, earlier, note)

  if earlier.size > 0 {
    all_goods_are_the_invoice(invoice, earlier[..earlier.size - 1], note)
  }
}

spec fn are_accounts(accounts: [Account], invoice: Document, notes: [Document]) -> Bool {
  accounts.size == invoice.lines.size and every index, account in accounts {
    account.line == invoice.lines[index] and account.credits == credits_for(notes, index)
  }
}

spec fn Group.is_for(self, invoice: Document, notes: [Document]) -> Bool {
  opaque
  are_statuses(@lines, @goods, invoice, notes)
    and @is_closed == has_closed_goods(@goods, invoice, notes)
}

spec fn are_statuses(lines: [Status], goods: Goods, invoice: Document, notes: [Document]) -> Bool {
  lines.size == invoice.lines.size and every index, status in lines {
    status == status_of(goods, invoice.lines[index], credits_for(notes, index))
  }
}

spec fn status_of(goods: Goods, line: Line, credits: [Line]) -> Status {
  if not is_among(goods, line) { return :not_among_goods }
  if is_credited_in_full(line, credits) { :credited_in_full } else { :outstanding }
}

proof fn none_outstanding(lines: [Status], goods: Goods, invoice: Document, notes: [Document]) {
  require are_statuses(lines, goods, invoice, notes)
  claim (lines.count(status => status is :outstanding) == 0)
    == leftover_definition.credits_goods(goods, invoice, notes)
}

spec fn Left.is_for(self, line: Line, credits: [Line]) -> Bool {
  @stated.value() == line.amount.value() + credits.sum(credit => credit.amount.value())
    and @unrounded.value() == line.item.value().plus(value_of(credits))
    and (@units_back is none) == reversal.is_near_its_value(line)
    and (@units_back is none or @units_back?.value() == reversal.units_in(credits))
}

spec fn value_of(lines: [Line]) -> Ratio { total(lines.map(credit => credit.item.value())) }

proof fn one_more_credit(line: Line, earlier: [Line], credit: Line) {
  claim line.item.value().plus(value_of(earlier + [credit]))
    == line.item.value().plus(value_of(earlier)).plus(credit.item.value())
  claim reversal.units_in(earlier + [credit])
    == reversal.units_in(earlier).plus(credit.item.quantity.value().abs())

  prove (earlier + [credit]).map(done => done.item.quantity.value().abs())[..earlier.size]
    == earlier.map(done => done.item.quantity.value().abs())
  prove (earlier + [credit]).map(done => done.item.value())[..earlier.size]
    == earlier.map(done => done.item.value())

  ratio.plus_associates(line.item.value(), value_of(earlier), credit.item.value())
}
