// Finds the credits that close a line, and the notes that close an invoice. That depends on the
// order of the notes. A method only decides which lines take part in a discount.
part proofs/ledgers

import ./calculation { charge_for }
import ./exact { Cents, Fraction }
import ./ratio { Ratio, total }
import ./leftover_definition {
  Source, closes_goods, closes_invoice, closes_line, has_closed_line, invoice_of, sources_among,
  sources_for,
}
import ./reversal { credits_among, credits_for, has_closed_invoice, is_credited_in_full, notes_for }
import ./rules { Method }
import ./samples { Document, Line }
import ./tally { Tally }

// Some of an invoice's lines, which may all come back while others, such as postage, are kept.
pub type Goods =
  | taxed               // those at a rate above zero
  | discounted(Method)  // those that take part in its discount

// What a credit note closes.
pub data Closing {
  lines: List<ClosedLine?>,  // one for each of the note's
  invoice: ClosedInvoice?,
  goods: ClosedInvoice?,  // if it's the first note with which they're all credited in full
  may_take_what_is_left: Bool,
}

// `before` has the invoice's line and its earlier credits. `is_exact` says whether the closing
// credit cancels them before rounding.
pub data ClosedLine { before: List<Place>, is_exact: Bool }

// A position among the add-on's documents, and one among that document's lines.
pub data Place { document: Size, line: Size }

// The invoice, and the sums of its earlier notes.
pub data ClosedInvoice { invoice: read Document, earlier: Tally }

// Returns an entry for each document, which is none unless it credits one of the invoices.
pub fn find(documents: [Document], goods: Goods = :taxed) -> List<Closing?> {
  from documents
  claim are_closings_for(goods, result, documents)

  invoices = invoice_positions(documents)
  var ledgers = List<Ledger?>(), closings = List<Closing?>()
  ledgers.grow_to(documents.size, none)
  for index, note in documents {
    invariant closings.size == index and ledgers.size == documents.size
    invariant every done, found in closings { is_closing_at(found, documents, goods, done) }
    invariant every _, at in invoices {
      notes = notes_for(documents[at], documents[..index])
      if ledgers[at] is some(ledger) {
        ledger.documents == documents
          and ledger.goods == goods
          and ledger.invoice == documents[at]
          and ledger.notes == notes
      } else {
        notes.is_empty()
      }
    }

    if note.credits is some(id) and invoices.get(id) is some(at) {
      var ledger =
        ledgers[at].take() else Ledger.new(documents[at], at, goods, proof_only(documents))
      closings.push(ledger.post(note, index, goods))
      ledgers[at] = ledger
    } else {
      closings.push(none)
    }
  }

  closings
}

// Returns how many notes come before the one that closes the invoice, or all if none does.
pub fn notes_while_open(invoice: Document, notes: [Document]) -> Size {
  claim result <= notes.size
  claim every count in 0..=notes.size {
    has_closed_invoice(invoice, notes[..count]) == (count > result)
  }

  var ledger = Ledger.new(invoice, 0, :taxed, proof_only([invoice] + notes)), open: Size = 0
  for index, note in notes {
    invariant ledger.invoice == invoice and ledger.notes == notes[..index]
    invariant open <= index
    invariant every count in 0..=index {
      has_closed_invoice(invoice, notes[..count]) == (count > open)
    }

    _ = ledger.post(note, index + 1, :taxed)
    prove ledger.notes == notes[..index + 1] and notes[..index + 1][..index] == notes[..index]
    if not ledger.is_closed { open = index + 1 }
  }

  open
}

fn invoice_positions(documents: [Document]) -> Map<Text, Size> {
  claim every id, at in result { at < documents.size and documents[at].id == id }
  claim every id: Text {
    invoice_of(id, documents) == result.get(id).map(at => documents[at])
  }

  var positions = Map<Text, Size>()
  for index, document in documents {
    if document.credits is none { positions[document.id] = index }
  }

  positions
}

// An invoice and its notes so far. Posting a note only visits the lines that it credits.
type Ledger {
  documents: ProofOnly<List<Document>>,  // those that its places refer to
  invoice: read Document,
  notes: List<read Document>,
  accounts: List<Account>,
  open_lines: Set<Size>,  // those that don't count as credited in full
  is_closed: Bool,
  goods: ProofOnly<Goods>,
  open_goods: Set<Size>,  // the open lines that are among them
  are_goods_closed: Bool,
}
  claim @accounts.size == @invoice.lines.size
  claim every index, account in @accounts {
    account.line == @invoice.lines[index] and account.credits == credits_for(@notes, index)
  }
  claim every index, account in @accounts {
    are_at(account.places, @documents, sources_for(@invoice, @notes, index))
  }
  claim are_open(@open_lines, @accounts)
  claim @is_closed == has_closed_invoice(@invoice, @notes)
  claim are_open_goods(@open_goods, @goods, @invoice, @open_lines)
  claim @are_goods_closed == leftover_definition.has_closed_goods(@goods, @invoice, @notes)

fn Ledger.new(
  invoice: Document,
  position: Size,
  goods: Goods,
  documents: ProofOnly<List<Document>>,
) -> Ledger {
  from invoice
  proved require documents.get(position) == invoice
  claim result.documents == documents and result.invoice == invoice and result.notes.is_empty()
  claim result.goods == goods

  accounts = List.filled_by(invoice.lines.size, line => {
    Account.new(invoice.lines[line], Place { document: position, line })
  })

  var open_lines = Set<Size>(), open_goods = Set<Size>()
  for index, account in accounts {
    if account.is_credited_in_full() { continue }
    open_lines.add(index)
    if goods.has(account.line) { open_goods.add(index) }
  }

  Ledger {
    documents,
    invoice,
    notes: [],
    accounts,
    open_lines,
    is_closed: false,
    goods: proof_only(goods),
    open_goods,
    are_goods_closed: false,
  }
}

fn Goods.has(self, line: Line) -> Bool {
  claim result == leftover_definition.is_among(self, line)

  match self {
    :taxed => line.item.tax_rate.fraction.sign() > 0
    :discounted(method) =>
      line.item.is_discountable and charge_for(method, line.item).amount.sign() > 0
  }
}

fn Ledger.post(edit self, take note: read Document, position: Size, goods: Goods) -> Closing {
  from self
  proved require @documents.get(position) == note, goods == @goods
  claim @documents == old @documents and @invoice == old @invoice and @notes == old @notes + [note]
  claim @goods == old @goods
  claim is_closing(result, @documents, @goods, @invoice, old @notes, note)

  var lines = List<ClosedLine?>()
  for index, credit in note.lines {
    invariant @accounts.size == @invoice.lines.size and are_open(@open_lines, @accounts)
    invariant are_open_goods(@open_goods, @goods, @invoice, @open_lines)
    invariant every target, account in @accounts {
      account.line == @invoice.lines[target]
        and account.credits
          == credits_for(@notes, target) + credits_among(note.lines[..index], target)
    }

    invariant every target, account in @accounts {
      sources =
        sources_for(@invoice, @notes, target) + sources_among(note, note.lines[..index], target)
      are_at(account.places, @documents, sources)
    }

    invariant lines.size == index
    invariant every done, found in lines {
      is_line_at(found, @documents, @invoice, @notes, note, done)
    }

    target = credit.target(index)
    if target >= @accounts.size {
      lines.push(none)
      continue
    }

    lines.push(@accounts[target].post(credit, Place { document: position, line: index }))
    if @accounts[target].is_credited_in_full() {
      _ = @open_lines.swap_remove(target)
      _ = @open_goods.swap_remove(target)
    } else if @open_lines.add(target) and goods.has(@invoice.lines[target]) {
      @open_goods.add(target)
    }
  }

  prove every target, account in @accounts {
    account.credits == credits_for(@notes + [note], target)
  }

  proof none_open(@invoice, @notes + [note], @open_lines, @accounts)
  proof no_goods_open(@goods, @invoice, @notes + [note], @open_goods)

  closes = @open_lines.is_empty() and not @is_closed
  invoice = if closes { ClosedInvoice.new(@invoice, @notes) } else { none }
  is_last_of_goods = @open_goods.is_empty() and not @are_goods_closed
  closed = if is_last_of_goods { ClosedInvoice.new(@invoice, @notes) } else { none }
  @notes.push(note)
  if closes { @is_closed = true }
  if is_last_of_goods { @are_goods_closed = true }
  Closing {
    lines,
    invoice,
    goods: closed,
    may_take_what_is_left: may_take_what_is_left(@invoice, note),
  }
}

// What's left doesn't depend on the note's discount, so that could otherwise be anything.
fn may_take_what_is_left(invoice: Document, note: Document) -> Bool {
  claim result == leftover_definition.may_take_what_is_left(invoice, note)

  match note.discount_terms {
    :no_discount => true
    :percentage(rate) =>
      invoice.discount_terms is :percentage(given) and rate.minus(given).sign() == 0
    :fixed(cents) => cents.minus(note.discount_taken()).sign() == 0
  }
}

fn ClosedInvoice.new(invoice: Document, earlier: [read Document]) -> ClosedInvoice {
  claim result.is_for(invoice, earlier)

  ClosedInvoice { invoice, earlier: Tally.of(invoice, earlier) }
}

// A line of an invoice and its credits so far, with what they leave of it.
type Account {
  line: read Line,
  credits: ProofOnly<List<Line>>,
  places: List<Place>,  // of the line, and then of its credits
  left: Left,
  is_closed: Bool,
}
  claim @left.is_for(@line, @credits)
  claim @is_closed == has_closed_line(@line, @credits)

fn Account.new(line: Line, place: Place) -> Account {
  claim result.line == line and result.credits.is_empty() and result.places == [place]

  Account { line, credits: proof_only([]), places: [place], left: Left.new(line), is_closed: false }
}

fn Account.is_credited_in_full(self) -> Bool {
  claim result == is_credited_in_full(@line, @credits)

  @left.is_nothing(@line)
}

fn Account.post(edit self, credit: Line, place: Place) -> ClosedLine? {
  claim @line == old @line and @credits == old @credits + [credit]
  claim @places == old @places + [place]
  claim is_line(result, @line, old @credits, credit)
  claim if result is some(closed) { closed.before == old @places }

  proof one_more_credit(@line, @credits, credit)
  @left.post(credit)
  prove @left.is_for(@line, @credits + [credit])
  closes = not @is_closed and @left.is_nothing(@line)
  closed = if closes {
    ClosedLine { before: @places, is_exact: @left.is_exactly_nothing(@line) }
  } else {
    none
  }

  @credits = proof_only(@credits + [credit])
  @places.push(place)
  if closes { @is_closed = true }
  closed
}

// What credits leave of a line, as it's stated and before rounding.
data Left {
  stated: Cents,
  unrounded: Fraction,
  units_back: Fraction?,  // only counted if the line is stated more than a cent from its value
}

fn Left.new(line: Line) -> Left {
  claim result.is_for(line, [])

  proof ratio.zero_laws(line.item.value())
  unrounded = line.item.exact_amount()
  is_near = line.amount.exact().minus(unrounded).abs().minus(Fraction.of(1, 100)).sign() <= 0
  Left { stated: line.amount, unrounded, units_back: if is_near { none } else { Fraction.of(0) } }
}

fn Left.post(edit self, credit: Line) {
  @stated = @stated.plus(credit.amount)
  @unrounded = @unrounded.plus(credit.item.exact_amount())
  @units_back = @units_back?.plus(credit.item.quantity.abs())
}

// A line that shows 0.00 may still be worth part of a cent, which some methods carry to the total.
fn Left.is_nothing(self, line: Line) -> Bool {
  (@stated.sign() == 0 and line.amount.sign() != 0) or @is_exactly_nothing(line)
}

fn Left.is_exactly_nothing(self, line: Line) -> Bool {
  if @unrounded.sign() != 0 { return false }
  units = @units_back else return true
  line.item.quantity.abs().minus(units).sign() == 0
}
