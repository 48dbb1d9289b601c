// Checks that credit notes reverse their invoices. It compares the documents with each other, so it
// doesn't depend on the method.
import ./comparison { Figure }
import ./exact { Cents }
import ./samples { Document, Item, Line }

// A line of a credit note, counted from 0.
pub data NoteLine { note: Text, line: Size }

// A figure of an invoice, and the sum of its credit notes' figures, which has the opposite sign.
pub data Balance { figure: Figure, invoiced: Cents, credited: Cents }

pub type Fault =
  | no_such_line(NoteLine)
  | other_tax_code(NoteLine)
  | charges_again(NoteLine)
  | drops_discount(NoteLine)
  | unbalanced(Balance)

// `invoice` is a position among the add-on's documents, and `notes` are ids.
pub data BadReversal { invoice: Size, notes: List<Text>, faults: List<Fault> }

pub data Audit {
  orphans: List<Size>,  // the positions of credit notes whose invoice isn't among the samples
  bad_reversals: List<BadReversal>,
}

pub fn Audit.is_clean(self) -> Bool { @orphans.is_empty() and @bad_reversals.is_empty() }

spec fn has_its_invoice(note: Document, documents: [Document]) -> Bool {
  note.credits is none
    or any invoice in documents { invoice.credits is none and note.credits == invoice.id }
}

spec fn is_fairly_credited(invoice: Document, documents: [Document]) -> Bool {
  invoice.credits is not none
    or is_fair(invoice, documents.filter(note => note.credits == invoice.id))
}

// Whether the notes give back no more than was invoiced, and all of it if one is a full credit.
spec fn is_fair(invoice: Document, notes: [Document]) -> Bool {
  has_fair_totals(invoice, notes, is_full: notes.any(note => not note.is_partial))
}

spec fn has_fair_totals(invoice: Document, notes: [Document], is_full: Bool) -> Bool {
  is_fair_refund(net_of(invoice), -notes.sum(note => net_of(note)), is_full)
    and is_fair_refund(invoice.tax.value(), -notes.sum(note => note.tax.value()), is_full)
    and is_fair_refund(invoice.total.value(), -notes.sum(note => note.total.value()), is_full)
}

spec fn net_of(document: Document) -> Int {
  if document.net is some(net) {
    net.value()
  } else {
    document.total.value() - document.tax.value()
  }
}

spec fn is_fair_refund(invoiced: Int, refunded: Int, is_full: Bool) -> Bool {
  if is_full { refunded == invoiced } else { min(invoiced, 0) <= refunded <= max(invoiced, 0) }
}

pub fn audit(documents: [Document]) -> Audit {
  claim if result.is_clean() {
    every document in documents {
      has_its_invoice(document, documents) and is_fairly_credited(document, documents)
    }
  }

  Audit { orphans: find_orphans(documents), bad_reversals: find_bad_reversals(documents) }
}

fn find_orphans(documents: [Document]) -> List<Size> {
  claim result.is_empty() == every note in documents { has_its_invoice(note, documents) }

  invoice_ids =
    Set.of(documents.filter(document => document.credits is none).map(invoice => invoice.id))
  var orphans = List<Size>()
  for index, note in documents {
    if note.credits is some(id) and not invoice_ids.has(id) { orphans.push(index) }
  }

  orphans
}

fn find_bad_reversals(documents: [Document]) -> List<BadReversal> {
  claim if result.is_empty() {
    every invoice in documents { is_fairly_credited(invoice, documents) }
  }

  notes_for = documents.group_by(document => document.credits)
  var bad_reversals = List<BadReversal>()
  for index, invoice in documents {
    invariant if bad_reversals.is_empty() {
      every done in documents[..index] { is_fairly_credited(done, documents) }
    }

    if invoice.credits is not none { continue }
    notes = notes_for.get(some(invoice.id)) else continue
    faults = reversal_faults(invoice, notes)
    if not faults.is_empty() {
      bad_reversals.push(BadReversal { invoice: index, notes: notes.map(note => note.id), faults })
    }
  }

  bad_reversals
}

// The notes are judged together, so that an invoice can't be credited twice.
fn reversal_faults(invoice: Document, notes: [Document]) -> List<Fault> {
  claim if result.is_empty() { is_fair(invoice, notes) }

  var faults = List<Fault>(), credits_by_line = List.filled(invoice.lines.size, List<Line>())
  for note in notes {
    for index, credit in note.lines {
      target = credit.credits_line else index
      place = NoteLine { note: note.id, line: index }
      if invoice.lines.get(target) is some(line) {
        if line_fault(line, credit, place) is some(fault) { faults.push(fault) }
        credits_by_line[target].push(credit)
      } else {
        faults.push(:no_such_line(place))
      }
    }
  }

  is_full = notes.any(note => not note.is_partial) or credits_every_line(invoice, credits_by_line)
  faults
    + unbalanced(line_balances(invoice, credits_by_line), is_full)
    + total_faults(invoice, notes, is_full)
}

fn unbalanced(balances: [Balance], is_full: Bool) -> List<Fault> {
  claim result.is_empty() == balances.all(balance => balance.is_acceptable(is_full))

  balances
    .filter(balance => not balance.is_acceptable(is_full))
    .map(balance => Fault.unbalanced(balance))
}

// Partial credit notes may add up to a full credit, either as they're stated or before rounding.
fn credits_every_line(invoice: Document, credits_by_line: [List<Line>]) -> Bool {
  for index, line in invoice.lines {
    credits = credits_by_line[index]
    stated_left = line.amount.plus(exact.sum_cents(credits.map(credit => credit.amount)))
    exact_left =
      line.item.exact_amount().plus(exact.sum(credits.map(credit => credit.item.exact_amount())))
    if stated_left.sign() != 0 and exact_left.sign() != 0 { return false }
  }

  true
}

fn line_fault(line: Line, credit: Line, place: NoteLine) -> Fault? {
  if credit.item.tax_rate.code != line.item.tax_rate.code { return :other_tax_code(place) }
  if credit.amount.sign() * line.amount.sign() > 0 { return :charges_again(place) }
  if drops_discount(line.item, credit.item) { return :drops_discount(place) }
  none
}

// Some units that are credited at their list price would fit within the line's amount, so no
// balance would show it.
fn drops_discount(sold: Item, returned: Item) -> Bool {
  is_list_price = sold.unit_price.minus(returned.unit_price).sign() == 0
    or sold.unit_price.plus(returned.unit_price).sign() == 0
  sold.discount is :share(_) and returned.discount is :no_discount and is_list_price
}

// A line's tax is only compared if the invoice and its credit notes all show it.
fn line_balances(invoice: Document, credits_by_line: [List<Line>]) -> List<Balance> {
  var balances = List<Balance>()
  for index, line in invoice.lines {
    credits = credits_by_line[index]
    amounts = credits.map(credit => credit.amount)
    balances.push(Balance.new(:line_amount(index), line.amount, amounts))

    taxes = credits.filter_map(credit => credit.tax)
    if line.tax is some(tax) and taxes.size == credits.size {
      balances.push(Balance.new(:line_tax(index), tax, taxes))
    }
  }

  balances
}

fn total_faults(invoice: Document, notes: [Document], is_full: Bool) -> List<Fault> {
  claim result.is_empty() == has_fair_totals(invoice, notes, is_full)

  nets = notes.map(note => note.net_amount())
  prove every index, note in notes { nets[index].value() == net_of(note) }
  prove nets.sum(cents => cents.value()) == notes.sum(note => net_of(note))

  net = Balance.new(:net, invoice.net_amount(), nets)
  tax = Balance.new(:tax, invoice.tax, notes.map(note => note.tax))
  total = Balance.new(:total, invoice.total, notes.map(note => note.total))
  unbalanced([net, tax, total], is_full)
}

fn Balance.new(figure: Figure, invoiced: Cents, credits: [Cents]) -> Balance {
  Balance { figure, invoiced, credited: exact.sum_cents(credits) }
}

pub fn Balance.left(self) -> Cents { @invoiced.plus(@credited) }

// A full credit leaves nothing, and a partial one leaves between nothing and what was invoiced.
fn Balance.is_acceptable(self, is_full: Bool) -> Bool {
  claim result == is_fair_refund(@invoiced.value(), -@credited.value(), is_full)

  left = @left().sign()
  if is_full { left == 0 } else { left * @credited.sign() <= 0 }
}
