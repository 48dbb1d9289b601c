// Checks that credit notes reverse their invoices. It compares the documents with each other, so it
// doesn't depend on the method.
part interim, proofs/refunds, proofs/tallies

import ./closing
import ./comparison { Figure }
import ./exact { Cents, Fraction }
import ./reversal {
  credits_among, credits_for, discount_of, has_fair_totals, has_its_invoice, is_fair_refund,
  is_fair_to_line, is_fairly_credited, net_of,
}
import ./samples { Document, Item, Line }

// A line of a credit note, counted from 0.
pub data NoteLine { note: Text, line: Size }

// A figure of an invoice, and the sum of its credit notes' figures, which has the opposite sign.
pub data Balance { figure: Figure, invoiced: Cents, credited: Cents }

pub type Fault =
  | no_such_line(NoteLine)
  | other_tax_code(NoteLine)
  | charges_again(NoteLine)
  | credits_free_line(NoteLine)
  | other_discount(NoteLine)
  | discount_twice(NoteLine)
  | unbalanced(Balance)
  | other_share(Balance, due: Cents)

// `invoice` is a position among the add-on's documents, and `notes` are ids.
pub data BadReversal { invoice: Size, notes: List<Text>, faults: List<Fault> }

pub data Audit {
  orphans: List<Size>,  // the positions of refunds that name no invoice, or one that's missing
  bad_reversals: List<BadReversal>,
}

pub fn Audit.is_clean(self) -> Bool { @orphans.is_empty() and @bad_reversals.is_empty() }

pub fn audit(documents: [Document]) -> Audit {
  claim result.is_clean() == reversal.are_in_order(documents)

  Audit { orphans: find_orphans(documents), bad_reversals: find_bad_reversals(documents) }
}

fn find_orphans(documents: [Document]) -> List<Size> {
  claim result.is_empty() == every note in documents { has_its_invoice(note, documents) }

  invoice_ids =
    Set.of(documents.filter(document => document.credits is none).map(invoice => invoice.id))
  var orphans = List<Size>()
  for index, note in documents {
    is_orphan = if note.credits is some(id) {
      not invoice_ids.has(id)
    } else {
      note.total.sign() < 0
    }

    if is_orphan { orphans.push(index) }
  }

  orphans
}

fn find_bad_reversals(documents: [Document]) -> List<BadReversal> {
  claim result.is_empty() == every invoice in documents { is_fairly_credited(invoice, documents) }

  notes_for = documents.group_by(document => document.credits)
  var bad_reversals = List<BadReversal>()
  for index, invoice in documents {
    invariant bad_reversals.is_empty()
      == every done in documents[..index] { is_fairly_credited(done, documents) }

    if invoice.credits is not none { continue }
    notes = notes_for.get(some(invoice.id)) else continue
    (count, faults) = first_faults(invoice, notes)
    if not faults.is_empty() {
      ids = notes[..count].map(note => note.id)
      bad_reversals.push(BadReversal { invoice: index, notes: ids, faults })
    }
  }

  bad_reversals
}

// Returns how many of the notes to list, and their faults. That's all of them, unless they're fair
// together and the first few break the limits.
fn first_faults(invoice: Document, notes: [Document]) -> (Size, List<Fault>) {
  require notes.size > 0
  claim result.1.is_empty()
    == (reversal.is_fair(invoice, notes) and reversal.stays_within_limits(invoice, notes))

  open = closing.notes_while_open(invoice, notes)
  is_full = open < notes.size or notes.any(note => not note.is_partial)
  faults = reversal_faults(invoice, notes, is_full)
  if not faults.is_empty() { return (notes.size, faults) }

  early = notes[..min(open, notes.size - 1)]
  count = first_breach(invoice, early) else return (notes.size, [])

  // Notes that break the limits always have a fault to show.
  proof partial_credit_is_within_limits(invoice, notes[..count])
  (count, reversal_faults(invoice, notes[..count], is_full: false))
}

// The notes are judged together, so that an invoice can't be credited twice.
fn reversal_faults(invoice: Document, notes: [Document], is_full: Bool) -> List<Fault> {
  claim result.is_empty() == reversal.is_fair_as(invoice, notes, is_full)

  credits_by_line = sort_credits(invoice, notes)
  units_refunded = units_refunded_by_line(invoice, credits_by_line)
  prove units_refunded == reversal.units_refunded_by_line(invoice, notes)

  notes.flat_map(note => mismatched_lines(invoice, note, units_refunded))
    + line_faults(invoice, credits_by_line, is_full)
    + discount_faults(invoice, notes, credits_by_line, is_full)
    + total_faults(invoice, notes, is_full)
}

// Returns the notes' lines that credit each of the invoice's.
fn sort_credits(invoice: Document, notes: [Document]) -> List<List<Line>> {
  claim result.size == invoice.lines.size
  claim every target, credits in result { credits == credits_for(notes, target) }

  var credits_by_line = List.filled(invoice.lines.size, List<Line>())
  for done, note in notes {
    for index, credit in note.lines {
      invariant every target, credits in credits_by_line {
        credits == credits_for(notes[..done], target) + credits_among(note.lines[..index], target)
      }

      target = credit.credits_line else index
      if target < invoice.lines.size { credits_by_line[target].push(credit) }
    }
  }

  credits_by_line
}

// Says of each line whether all its units and all its money have come back.
fn units_refunded_by_line(invoice: Document, credits_by_line: [List<Line>]) -> List<Bool> {
  require credits_by_line.size == invoice.lines.size
  claim result.size == invoice.lines.size
  claim every index, line in invoice.lines {
    result[index] == reversal.refunds_every_unit(line, credits_by_line[index])
  }

  List.filled_by(
    invoice.lines.size,
    index => refunds_every_unit(invoice.lines[index], credits_by_line[index]),
  )
}

fn refunds_every_unit(line: Line, credits: [Line]) -> Bool {
  claim result == reversal.refunds_every_unit(line, credits)

  returned = credits.map(credit => credit.item.quantity.abs())
  prove returned.map(units => units.value())
    == credits.map(credit => credit.item.quantity.value().abs())

  line.item.quantity.abs().minus(exact.sum(returned)).sign() == 0
    and line.amount.plus(exact.sum_cents(credits.map(credit => credit.amount))).sign() == 0
}

fn mismatched_lines(invoice: Document, note: Document, units_refunded: [Bool]) -> List<Fault> {
  require units_refunded.size == invoice.lines.size
  claim result.is_empty() == reversal.matches_lines(invoice, note, units_refunded)

  var faults = List<Fault>()
  for index, credit in note.lines {
    place = NoteLine { note: note.id, line: index }
    target = credit.credits_line else index
    if invoice.lines.get(target) is some(line) {
      if mismatch(line, credit, units_refunded[target], place) is some(fault) { faults.push(fault) }
    } else {
      faults.push(:no_such_line(place))
    }
  }

  faults
}

fn unbalanced(balances: [Balance], is_full: Bool) -> List<Fault> {
  claim result.is_empty() == balances.all(balance => balance.is_acceptable(is_full))

  balances
    .filter(balance => not balance.is_acceptable(is_full))
    .map(balance => Fault.unbalanced(balance))
}

fn mismatch(line: Line, credit: Line, is_every_unit_refunded: Bool, place: NoteLine) -> Fault? {
  claim (result is none) == reversal.can_credit(line, credit, is_every_unit_refunded)

  if credit.item.tax_rate.code != line.item.tax_rate.code { return :other_tax_code(place) }
  if credit.amount.sign() * line.amount.sign() > 0 { return :charges_again(place) }
  if line.amount.sign() == 0 and credit.amount.sign() != 0 { return :credits_free_line(place) }

  // A fixed discount seldom divides evenly, so the last return may take what's left of it.
  if line.item.discount_terms is :fixed(_) and is_every_unit_refunded { return none }
  if has_other_discount(line, credit) { return :other_discount(place) }
  if has_discount_twice(line, credit) { return :discount_twice(place) }
  none
}

// A credit at the list price is a return of units, so it has to keep their share of the discount.
// Their refund would fit within the line's amount without that, so no balance would show it.
fn has_other_discount(line: Line, credit: Line) -> Bool {
  claim result == reversal.changes_discount(line, credit)

  (sold, returned) = (line.item, credit.item)
  sold.discount_terms is not :no_discount
    and is_same_size(sold.unit_price, returned.unit_price)
    and not refunds_cost(line, credit)
}

// A credit at the discounted price is a return of units too, if it repeats the line's percentage.
fn has_discount_twice(line: Line, credit: Line) -> Bool {
  claim result == reversal.repeats_discount(line, credit)

  (:percentage(rate), :percentage(again)) =
    (line.item.discount_terms, credit.item.discount_terms) else return false
  if rate.minus(again).sign() != 0 { return false }

  (discounted, price) = (line.item.unit_price.reduced_by(rate), credit.item.unit_price)
  is_discounted_price = is_same_size(discounted, price)
    or is_same_size(discounted.rounded(:down).exact(), price)
    or is_same_size(discounted.rounded(:up).exact(), price)
  is_discounted_price and not refunds_cost(line, credit)
}

fn is_same_size(one: Fraction, other: Fraction) -> Bool {
  claim result == reversal.is_same_size(one.value(), other.value())

  one.abs().minus(other.abs()).sign() == 0
}

// Whether returned units get back what was paid for them, before rounding or as it's stated.
fn refunds_cost(line: Line, credit: Line) -> Bool {
  claim result == reversal.refunds_cost(line, credit)

  (sold, returned) = (line.item, credit.item)
  is_pro_rata(sold, sold.exact_amount(), returned, returned.exact_amount())
    or is_pro_rata(sold, line.amount.exact(), returned, credit.amount.exact())
}

// Whether `credited` is less than a cent from cancelling the returned units' share of `paid`.
fn is_pro_rata(sold: Item, paid: Fraction, returned: Item, credited: Fraction) -> Bool {
  claim result == reversal.is_pro_rata(sold, paid.value(), returned, credited.value())

  // Both sides are multiplied by the units that were sold, since there may be none to divide by.
  units = sold.quantity.abs()
  left = paid.times(returned.quantity.abs()).plus(credited.times(units))
  left.sign() == 0 or left.abs().minus(Fraction.of(1, 100).times(units)).sign() < 0
}

fn line_faults(invoice: Document, credits_by_line: [List<Line>], is_full: Bool) -> List<Fault> {
  require credits_by_line.size == invoice.lines.size
  claim result.is_empty()
    == every index, line in invoice.lines { is_fair_to_line(line, credits_by_line[index], is_full) }

  var faults = List<Fault>()
  for index, line in invoice.lines {
    faults.append(faults_at(index, line, credits_by_line[index], is_full))
  }

  faults
}

// A line's tax is only compared if the invoice and its credit notes all show it.
fn faults_at(index: Size, line: Line, credits: [Line], is_full: Bool) -> List<Fault> {
  claim result.is_empty() == is_fair_to_line(line, credits, is_full)

  amount = Balance.new(:line_amount(index), line.amount, credits.map(credit => credit.amount))
  taxes = credits.filter_map(credit => credit.tax)
  proof sum_of_shown_taxes(credits)

  if line.tax is some(tax) and taxes.size == credits.size {
    unbalanced([amount, Balance.new(:line_tax(index), tax, taxes)], is_full)
  } else {
    unbalanced([amount], is_full)
  }
}

// Short of a full credit, the credits also have to keep their share of the invoice's discount.
fn discount_faults(
  invoice: Document,
  notes: [Document],
  credits_by_line: [List<Line>],
  is_full: Bool,
) -> List<Fault> {
  require credits_by_line.size == invoice.lines.size
  proved require every target, credits in credits_by_line { credits == credits_for(notes, target) }
  claim result.is_empty() == reversal.has_fair_discount(invoice, notes, is_full)

  discounts = notes.map(note => note.discount_taken())
  prove every index, note in notes { discounts[index].value() == reversal.discount_of(note) }
  prove discounts.sum(cents => cents.value()) == notes.sum(note => reversal.discount_of(note))
  balance = Balance.new(:discount, invoice.discount_taken(), discounts)
  if not balance.is_acceptable(is_full) { return [:unbalanced(balance)] }
  if is_full { return [] }

  var amounts = List<Cents>()
  for index, line in invoice.lines {
    invariant amounts
      == reversal.sharing_credits(invoice.lines[..index], notes).map(credit => credit.amount)

    if takes_part(line) {
      amounts.append(credits_by_line[index].map(credit => credit.amount))
    }
  }

  prove amounts.sum(cents => cents.value())
    == reversal.sharing_credits(invoice.lines, notes).sum(credit => credit.amount.value())
  proof unfold reversal.keeps_share(invoice, notes)
  due = exact.sum_cents(amounts).exact().times(stated_rate(invoice))
  if is_near_share(balance.credited, due, amounts.size) { return [] }
  [:other_share(balance, due: due.rounded(:half_up))]
}

fn is_near_share(kept: Cents, due: Fraction, credit_count: Int) -> Bool {
  kept.exact().minus(due).abs().minus(Fraction.of(credit_count + 1, 100)).sign() <= 0
}

// The part of its lines' stated amounts that the invoice's discount takes off.
fn stated_rate(invoice: Document) -> Fraction {
  claim result.value() == reversal.stated_rate(invoice)

  if invoice.discount_terms is :percentage(rate) { return rate }
  amounts = invoice.lines.map(line => if takes_part(line) { line.amount } else { Cents.of(0) })

  sum = exact.sum_cents(amounts)
  prove sum.value()
    == invoice.lines.sum(line => if reversal.takes_part(line) { line.amount.value() } else { 0 })
  if sum.sign() > 0 {
    invoice.discount_taken().exact().divided_by(sum.exact())
  } else {
    Fraction.of(0)
  }
}

fn takes_part(line: Line) -> Bool {
  claim result == reversal.takes_part(line)

  line.item.is_discountable and line.amount.sign() > 0
}

fn total_faults(invoice: Document, notes: [Document], is_full: Bool) -> List<Fault> {
  claim result.is_empty() == has_fair_totals(invoice, notes, is_full)

  nets = notes.map(note => note.net_amount())
  prove every index, note in notes { nets[index].value() == net_of(note) }
  prove nets.sum(cents => cents.value()) == notes.sum(note => net_of(note))

  net = Balance.new(:net, invoice.net_amount(), nets)
  tax = Balance.new(:tax, invoice.tax, notes.map(note => note.tax))
  total = Balance.new(:total, invoice.total, notes.map(note => note.total))
  unbalanced([net, tax, total], is_full)
}

fn Balance.new(figure: Figure, invoiced: Cents, credits: [Cents]) -> Balance {
  Balance { figure, invoiced, credited: exact.sum_cents(credits) }
}

pub fn Balance.left(self) -> Cents { @invoiced.plus(@credited) }

// A full credit leaves nothing, and a partial one leaves between nothing and what was invoiced.
fn Balance.is_acceptable(self, is_full: Bool) -> Bool {
  claim result == is_fair_refund(@invoiced.value(), -@credited.value(), is_full)

  left = @left().sign()
  if is_full { left == 0 } else { left * @credited.sign() <= 0 }
}
