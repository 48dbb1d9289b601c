// Finds the credits that close a line, and the notes that close an invoice. That only depends on
// the order of the notes, and not on the method.
import ./credits
import ./exact { Cents, Fraction }
import ./samples { Document, Line }

// What a credit note closes. `lines` has an entry for each of the note's.
pub data Closing { lines: List<ClosedLine?>, invoice: ClosedInvoice? }

// `before` has the invoice's line and its earlier credits. `is_exact` says whether the closing
// credit cancels them before rounding.
pub data ClosedLine { before: List<read Line>, is_exact: Bool }

// The invoice, and the sums of what its earlier notes state or imply.
pub data ClosedInvoice { invoice: read Document, net: Cents, tax: Cents, total: Cents }

// Returns an entry for each document, which is none unless it credits one of the invoices.
pub fn find(documents: [Document]) -> List<Closing?> {
  invoices = invoice_positions(documents)
  var ledgers = List<Ledger?>(), closings = List<Closing?>()
  ledgers.grow_to(documents.size, none)
  for note in documents {
    if note.credits is some(id) and invoices.get(id) is some(at) {
      var ledger = ledgers[at].take() else Ledger.new(documents[at])
      closings.push(ledger.post(note))
      ledgers[at] = ledger
    } else {
      closings.push(none)
    }
  }

  closings
}

fn invoice_positions(documents: [Document]) -> Map<Text, Size> {
  var positions = Map<Text, Size>()
  for index, document in documents {
    if document.credits is none { positions[document.id] = index }
  }

  positions
}

// An invoice and its notes so far. Posting a note only visits the lines that it credits.
type Ledger {
  invoice: read Document,
  notes: List<read Document>,
  accounts: List<Account>,
  open_lines: Set<Size>,  // those that don't count as credited in full
  is_closed: Bool,
}

fn Ledger.new(invoice: Document) -> Ledger {
  accounts = invoice.lines.map(line => Account.new(line))
  var open_lines = Set<Size>()
  for index, account in accounts {
    if not account.is_used_up() { open_lines.add(index) }
  }

  Ledger { invoice, notes: [], accounts, open_lines, is_closed: false }
}

fn Ledger.post(edit self, take note: read Document) -> Closing {
  var lines = List<ClosedLine?>()
  for index, credit in note.lines {
    target = credit.credits_line else index
    if target >= @accounts.size {
      lines.push(none)
      continue
    }

    lines.push(@accounts[target].post(credit))
    if @accounts[target].is_used_up() {
      _ = @open_lines.swap_remove(target)
    } else {
      @open_lines.add(target)
    }
  }

  closes = @open_lines.is_empty() and not @is_closed
  invoice = if closes { ClosedInvoice.new(@invoice, @notes) } else { none }
  @notes.push(note)
  if closes { @is_closed = true }
  Closing { lines, invoice }
}

fn ClosedInvoice.new(invoice: Document, earlier: [read Document]) -> ClosedInvoice {
  ClosedInvoice {
    invoice,
    net: exact.sum_cents(earlier.map(note => note.net_amount())),
    tax: exact.sum_cents(earlier.map(note => note.tax)),
    total: exact.sum_cents(earlier.map(note => note.total)),
  }
}

// A line of an invoice and its credits so far, with what they leave of it.
type Account {
  line: read Line,
  credits: List<read Line>,
  stated_left: Cents,
  exact_left: Fraction,
  is_closed: Bool,
}

fn Account.new(line: Line) -> Account {
  Account {
    line,
    credits: [],
    stated_left: line.amount,
    exact_left: line.item.exact_amount(),
    is_closed: false,
  }
}

fn Account.is_used_up(self) -> Bool { credits.is_nothing_left(@line, @stated_left, @exact_left) }

fn Account.post(edit self, take credit: read Line) -> ClosedLine? {
  @stated_left = @stated_left.plus(credit.amount)
  @exact_left = @exact_left.plus(credit.item.exact_amount())
  closes = not @is_closed and credits.is_nothing_left(@line, @stated_left, @exact_left)
  closed = if closes {
    var before: List<read Line> = [@line]
    before.extend(@credits)
    ClosedLine { before, is_exact: @exact_left.sign() == 0 }
  } else {
    none
  }

  @credits.push(credit)
  if closes { @is_closed = true }
  closed
}
