// Works out the figures of a credit note that takes what's left of a line or an invoice.
// leftover_definition.stet says what it has to give.
part proofs/closed_figures

import ./calculation {
  Charge, Figures, LineFigures, charge_for, entries_of, line_figures, totals_for,
}
import ./closing { ClosedGoods, ClosedLine, Closing, Place, are_at, are_closings }
import ./comparison { differences, follows }
import ./definition { shares_in }
import ./exact { Cents, Fraction }
import ./ledger { Goods }
import ./leftover_definition {
  Source, closing_credit, is_explained, note_totals, row_with, totals_of, usual, usual_totals,
}
import ./reversal
import ./rules { Method }
import ./samples { Document, Item, Line }
import ./sharing { values_of }
import ./totals { Totals }

// Each line's share of its document's discount, or nothing if there's no discount.
pub type Shares = List<Fraction>

// The goods that are the same under every method.
pub const common_goods: List<Goods> = [:all, :taxed]

// What a method gives that depends on a whole document or on all its notes. It's worked out once,
// and not for each closing credit.
pub data Basis {
  shares: List<Shares>,
  discounted: List<Closing?>?,  // the closings of the discounted goods, if a note could use them
}

pub fn Basis.new(method: Method, documents: [Document]) -> Basis {
  claim result.is_for(method, documents)

  is_needed = method.share_discount is :exact
    and documents.any(note => note.credits is not none and note.discount is not none)
  Basis {
    shares: documents.map(document => shares_of(method, document)),
    discounted: if is_needed { closing.find(documents, [:discounted(method)]) } else { none },
  }
}

fn shares_of(method: Method, document: Document) -> Shares {
  claim values_of(result) == shares_in(method, document)

  if document.discount_terms is :no_discount { return [] }
  items = document.items()
  sharing.shares(
    method,
    document.shared_terms(),
    items,
    items.map(item => charge_for(method, item)),
  )
}

// Whether the document at `index` is a credit note that takes what's left.
pub fn is_taken(
  method: Method,
  documents: [Document],
  closings: [Closing?],
  basis: Basis,
  index: Size,
) -> Bool {
  require index < documents.size
  proved require are_closings(closings, documents, common_goods), basis.is_for(method, documents)
  claim (follows(documents[index], method) or result) == is_explained(method, documents, index)

  closes = closings[index] else return false
  if not closes.may_take_what_is_left { return false }
  note = documents[index]
  expected = figures(method, documents, basis.shares, index, closes)

  // They're the figures that leftover_definition.stet defines for this note.
  proof if leftover_definition.invoice_of(note.credits, documents) is some(invoice) {
    earlier = reversal.notes_for(invoice, documents[..index])
    same_rows(method, documents, closes, invoice, earlier, note)
    same_figures(note, expected, rows_of(method, documents, note, note.lines, closes))
  }

  if differences(note, expected).is_empty() { return true }
  if closes.goods is some(closed) and closed.which.has(:all) { return false }

  discounted = if basis.discounted is some(found) { found[index]?.goods } else { none }
  taken = Taken.new(method, documents, note, closes.goods, discounted, expected.totals.discount)
  if not taken.tax and not taken.discount { return false }

  spec rows = rows_of(method, documents, note, note.lines, closes)
  if taken.explains(method, note, expected, proof_only(rows)) { return true }
  spec usual_rows = leftover_definition.usual_rows(method, note, note.lines)
  taken.explains(method, note, usual_figures(method, note), proof_only(usual_rows))
}

// Which of a note's totals give back what's left, now that the last of some goods are back.
data Taken { tax: Bool, discount: Bool }

fn Taken.new(
  method: Method,
  documents: [Document],
  note: Document,
  taxed: ClosedGoods?,
  discounted: ClosedGoods?,
  taken_off: Cents,
) -> Taken {
  claim result.tax
    == (taxed is some(closed) and note.tax.value() == left_of(method, documents, closed).tax)
  claim result.discount
    == (discounted is some(closed)
      and note.discount?.value() == left_of(method, documents, closed).discount
      and (left_of(method, documents, closed).discount - taken_off.value()).abs()
        <= 2 * (closed.earlier.credits + note.lines.size))

  Taken {
    tax: taxed is some(closed)
      and note.tax.minus(totals_left(method, documents, closed).tax).sign() == 0,
    discount: discounted is some(closed)
      and note.discount is some(stated)
      and stated.minus(totals_left(method, documents, closed).discount).sign() == 0
      and is_rounding(stated.minus(taken_off), credits: closed.earlier.credits + note.lines.size),
  }
}

// No other figure moves with the `discount` that's left, so it may only make up for rounding.
fn is_rounding(gap: Cents, credits: Int) -> Bool {
  claim result == (gap.value().abs() <= 2 * credits)

  limit = Cents.of(2 * credits)
  gap.minus(limit).sign() <= 0 and gap.plus(limit).sign() >= 0
}

// Whether the note has the expected figures, once they've made way for those totals.
fn Taken.explains(
  self,
  method: Method,
  note: Document,
  take expected: Figures,
  rows: ProofOnly<List<leftover_definition.Row>>,
) -> Bool {
  proved require are_rows(expected.lines, rows), rows.size == note.lines.size
  claim result == leftover_definition.states(
    note,
    rows,
    leftover_definition.with_stated(method, note, totals_in(old expected.totals), @tax, @discount),
  )

  if @discount { expected.totals.discount = note.discount_taken() }
  if @tax {
    change = note.tax.minus(expected.totals.tax)
    expected.totals.tax = note.tax
    match method.prices {
      :exclusive => expected.totals.total = expected.totals.total.plus(change)
      :inclusive => expected.totals.net = expected.totals.net.minus(change)
    }
  }

  proof same_figures(note, expected, rows)
  differences(note, expected).is_empty()
}

fn figures(
  method: Method,
  documents: [Document],
  shares: [Shares],
  index: Size,
  closes: Closing,
) -> Figures {
  require index < documents.size, closes.lines.size == documents[index].lines.size
  proved require are_usual_shares(shares, method, documents)
  spec values = rows_of(method, documents, documents[index], documents[index].lines, closes)
  claim are_rows(result.lines, values)
  claim totals_in(result.totals)
    == if closes.goods is some(closed) and closed.which.has(:all) {
      left_of(method, documents, closed)
    } else {
      note_totals(method, documents[index], values)
    }

  rows = List.filled_by(closes.lines.size, line => {
    row_for(method, documents, shares, Place { document: index, line }, closes.lines[line])
  })

  prove rows.map(row => row.value()) == values
  prove rows.map(row => row.figures.share).sum(share => share.value())
    == values.sum(row => row.share)
  discount = if method.share_discount is :exact {
    exact.sum(shares[index]).rounded(method.mode)
  } else {
    exact.sum_cents(rows.map(row => row.figures.share))
  }

  added = add_up(method, rows, discount)
  closed = closes.goods else return added
  if not closed.which.has(:all) { return added }
  Figures { lines: added.lines, totals: totals_left(method, documents, closed) }
}

fn totals_left(method: Method, documents: [Document], closed: ClosedGoods) -> Totals {
  claim totals_in(result) == left_of(method, documents, closed)

  whole = usual_figures(method, documents[closed.invoice]).totals
  Totals {
    discount: cancelling([whole.discount, closed.earlier.totals.discount]),
    net: cancelling([whole.net, closed.earlier.totals.net]),
    tax: cancelling([whole.tax, closed.earlier.totals.tax]),
    total: cancelling([whole.total, closed.earlier.totals.total]),
  }
}

fn usual_figures(method: Method, document: Document) -> Figures {
  claim are_rows(result.lines, leftover_definition.usual_rows(method, document, document.lines))
  claim totals_in(result.totals) == usual_totals(method, document)

  shares = shares_of(method, document)
  rows = List.filled_by(document.lines.size, index => {
    usual_row(method, document.lines[index].item, shares.get(index))
  })

  prove every index, line in document.lines {
    rows[index].value() == row_with(method, line.item, values_of(shares).get(index))
  }

  prove every index, line in document.lines {
    rows[index].value() == usual(method, Source { item: line.item, document, index })
  }

  prove rows.map(row => row.value())
    == leftover_definition.usual_rows(method, document, document.lines)
  add_up(method, rows, discount: exact.sum(shares).rounded(method.mode))
}

// A line's figures, and the charge that the method taxes and adds up for it.
data Row { figures: LineFigures, charge: Charge }

fn usual_row(method: Method, item: Item, share: Fraction?) -> Row {
  claim result.value() == row_with(method, item, share?.value())

  charge = charge_for(method, item)
  Row {
    figures: line_figures(method, charge, share),
    charge: if share is some(taken) { charge.less(taken) } else { charge },
  }
}

fn usual_row_at(method: Method, documents: [Document], shares: [Shares], place: Place) -> Row {
  proved require are_usual_shares(shares, method, documents)
  claim source_at(documents, place) is some(source) and result.value() == usual(method, source)

  item = documents[place.document].lines[place.line].item
  usual_row(method, item, shares[place.document].get(place.line))
}

fn row_for(
  method: Method,
  documents: [Document],
  shares: [Shares],
  place: Place,
  closes: ClosedLine?,
) -> Row {
  proved require are_usual_shares(shares, method, documents)
  claim source_at(documents, place) is some(source)
    and result.value() == row_of(method, documents, source, closes)

  own = usual_row_at(method, documents, shares, place)
  closed = closes else return own
  before = closed.before.map(earlier => usual_row_at(method, documents, shares, earlier))
  prove every at, earlier in closed.before {
    source_at(documents, earlier) is some(source) and before[at].value() == usual(method, source)
  }

  proof same_sums(method, before, sources_at(documents, closed.before))
  var left = LineFigures {
    amount: own.figures.amount,
    share: cancelling(before.map(earlier => earlier.figures.share)),
    tax: cancelling(before.map(earlier => earlier.figures.tax)),
  }

  is_exact = closed.how is :before_rounding

  // Otherwise a credit for one unit could take all that's left of the line.
  if is_exact {
    left.amount = cancelling(before.map(earlier => earlier.figures.amount))
  }

  item = documents[place.document].lines[place.line].item
  share = shares[place.document].get(place.line)
  charge = closing_charge(method, item, share, left, is_exact)
  Row { figures: left, charge }
}

fn closing_charge(
  method: Method,
  item: Item,
  share: Fraction?,
  left: LineFigures,
  is_exact: Bool,
) -> Charge {
  claim result.entry() == leftover_definition.closing_entry(
    method,
    item,
    share?.value(),
    left.amount.value(),
    left.share.value(),
    is_exact,
  )

  var charge = charge_for(method, item)
  if is_exact and method.round_amounts is :each_line { charge.amount = left.amount.exact() }
  if method.share_discount is not :exact { return charge.less(left.share.exact()) }
  if share is some(taken) { charge.less(taken) } else { charge }
}

fn add_up(method: Method, rows: [Row], take discount: Cents) -> Figures {
  spec values = rows.map(row => row.value())
  claim are_rows(result.lines, values)
  claim totals_in(result.totals) == totals_of(method, values, discount.value())

  charges = rows.map(row => row.charge)
  prove entries_of(charges) == values.map(row => row.entry)
  lines = rows.map(row => row.figures)
  sums = totals_for(method, charges, lines, discount)
  Figures { lines, totals: sums }
}

fn cancelling(amounts: [Cents]) -> Cents {
  claim result.value() == -amounts.sum(amount => amount.value())

  Cents.of(0).minus(exact.sum_cents(amounts))
}
