// Decides whether a credit note takes what's left, in one of the ways that README.md gives under
// "Returns in parts". leftover_definition.stet says what it has to answer.
part leftover/figures, proofs/closed_figures

import ./calculation {
  Charge, Figures, LineFigures, charge_for, entries_of, line_figures, totals_for,
}
import ./closing { ClosedGoods, ClosedLine, Closing, Place, are_at, are_closings }
import ./comparison { differences, follows }
import ./definition { shares_in }
import ./exact { Cents, Fraction }
import ./ledger { Goods }
import ./leftover_definition {
  Source, closes_goods, closes_invoice, closing_credit, is_explained, note_totals, row_with, states,
  totals_of, usual, usual_rows, usual_totals,
}
import ./reversal
import ./rules { Method }
import ./samples { Document, Item, Line }
import ./sharing { values_of }
import ./totals { Totals }

// The goods that are the same under every method.
const common_goods: List<Goods> = [:all, :taxed]

// An add-on's documents, and what its notes close. It's worked out once for all the methods.
pub type Returns { pub readonly documents: [Document], closings: Frozen<List<Closing?>> }
  claim are_closings(@closings.value, @documents, common_goods)

pub fn Returns.new(documents: [Document]) -> Returns {
  claim result.documents == documents

  Returns { documents, closings: Frozen.of(closing.find(documents, common_goods)) }
}

// What one method leaves for those notes to take. It's worked out once for all the notes.
pub type Leftovers {
  pub readonly method: read Method,
  pub readonly documents: [Document],
  shares: List<Shares>,
  closings: Frozen<List<Closing?>>,
}
  claim are_usual_shares(@shares, @method, @documents)
  claim are_closings(@closings.value, @documents, goods_for(@method, @documents))

pub fn Leftovers.new(method: Method, returns: Returns) -> Leftovers {
  claim result.method == method and result.documents == returns.documents

  // The method decides which goods are discounted, so watching those takes another pass.
  documents = returns.documents
  closings = if needs_discounted_goods(method, documents) {
    Frozen.of(closing.find(documents, common_goods + [:discounted(method)]))
  } else {
    returns.closings
  }

  shares = documents.map(document => shares_of(method, document))
  Leftovers { method, documents, shares, closings }
}

fn needs_discounted_goods(method: Method, documents: [Document]) -> Bool {
  method.share_discount is :exact
    and documents.any(note => note.credits is not none and note.discount is not none)
}

// Whether the document at `index` is a credit note that takes what's left.
pub fn Leftovers.is_taken(self, index: Size) -> Bool {
  require index < @documents.size
  claim (follows(@documents[index], @method) or result) == is_explained(@method, @documents, index)

  closes = @closings.value[index] else return false

  // No way is open to a note with a percentage or an amount that doesn't agree.
  if not closes.may_take_what_is_left { return false }

  // Each closing credit takes what's left of its line.
  note = @documents[index]
  expected = closing_figures(@method, @documents, @shares, index, closes)
  rows: DefinedRows = proof_only(rows_of(@method, @documents, note, note.lines, closes))
  proof if leftover_definition.invoice_of(note.credits, @documents) is some(invoice) {
    earlier = reversal.notes_for(invoice, @documents[..index])
    same_rows(@method, @documents, closes, invoice, earlier, note)
    same_goods(@method, @documents, closes, invoice, earlier, note)
  }

  closed = closes.goods else return has_figures(note, expected, rows)

  // The note that closes the invoice takes what's left of all four totals.
  if closed.which.has(:all) {
    left = totals_left(@method, @documents[closed.invoice], closed.earlier.totals)
    return has_figures(note, Figures { lines: expected.lines, totals: left }, rows)
  }

  // If other lines are kept, it may also take the tax or the discount that's left, but needn't.
  has_figures(note, expected, rows)
    or takes_tax_or_discount(@method, @documents[closed.invoice], note, closed, expected, rows)
}

// The note's other figures may be those of its closing credits, or else its usual ones.
fn takes_tax_or_discount(
  method: Method,
  invoice: Document,
  note: Document,
  closed: ClosedGoods,
  take expected: Figures,
  rows: DefinedRows,
) -> Bool {
  proved require are_rows(expected.lines, rows), rows.size == note.lines.size

  left = totals_left(method, invoice, closed.earlier.totals)
  taken = Taken {
    tax: takes_tax(note, closed, left.tax),
    discount: takes_discount(
      method,
      note,
      closed,
      left.discount,
      taken_off: expected.totals.discount,
    ),
  }

  if not taken.tax and not taken.discount { return false }

  plain_rows: DefinedRows = proof_only(usual_rows(method, note, note.lines))
  has_figures(note, taken.put_in(expected, method, note), rows)
    or has_figures(note, taken.put_in(usual_figures(method, note), method, note), plain_rows)
}

// The last of the taxed goods may give back the tax that's left.
fn takes_tax(note: Document, closed: ClosedGoods, left: Cents) -> Bool {
  claim result == (closed.which.has(:taxed) and note.tax.value() == left.value())

  closed.which.has(:taxed) and note.tax.minus(left).sign() == 0
}

// With exact shares, the last of the discounted goods may give back the `discount` that's left.
// With other shares, those goods aren't watched, so no note closes them.
fn takes_discount(
  method: Method,
  note: Document,
  closed: ClosedGoods,
  left: Cents,
  taken_off: Cents,
) -> Bool {
  claim result
    == (closed.which.has(:discounted(method))
      and note.discount?.value() == left.value()
      and (left.value() - taken_off.value()).abs()
        <= 2 * (closed.earlier.credits + note.lines.size))

  closed.which.has(:discounted(method))
    and note.discount is some(stated)
    and stated.minus(left).sign() == 0
    and is_rounding(stated.minus(taken_off), credits: closed.earlier.credits + note.lines.size)
}

const max_rounding_cents_per_credit = 2

// No other figure moves with the `discount` that's left, so it may only make up for rounding.
fn is_rounding(gap: Cents, credits: Int) -> Bool {
  claim result == (gap.value().abs() <= 2 * credits)

  limit = Cents.of(max_rounding_cents_per_credit * credits)
  gap.minus(limit).sign() <= 0 and gap.plus(limit).sign() >= 0
}

// Which of a note's totals give back what's left.
data Taken { tax: Bool, discount: Bool }

// Puts those of the note's totals in place of the expected ones. The total moves with the tax, or
// the net does if prices include it.
fn Taken.put_in(self, take expected: Figures, method: Method, note: Document) -> Figures {
  claim result.lines == (old expected).lines
  claim totals_in(result.totals) == leftover_definition.with_stated(
    method,
    note,
    totals_in((old expected).totals),
    @tax,
    @discount,
  )

  edit sums = expected.totals
  if @discount { sums.discount = note.discount_taken() }
  if @tax {
    change = note.tax.minus(sums.tax)
    sums.tax = note.tax
    match method.prices {
      :exclusive => sums.total = sums.total.plus(change)
      :inclusive => sums.net = sums.net.minus(change)
    }
  }

  expected
}

fn has_figures(note: Document, expected: Figures, rows: DefinedRows) -> Bool {
  proved require are_rows(expected.lines, rows), rows.size == note.lines.size
  claim result == states(note, rows, totals_in(expected.totals))

  proof same_figures(note, expected, rows)
  differences(note, expected).is_empty()
}
