// Follows one invoice through its credit notes, to tell when its lines are back.
//
// A line is "credited in full" while its credits cancel it, which a later credit can undo. A line
// or some goods are "closed" the first time that they're credited in full, and stay so.
part proofs/ledgers

import ./calculation { charge_for }
import ./exact { Cents, Fraction }
import ./leftover_definition {
  closes_goods, closes_line, has_closed_goods, has_closed_line, is_among,
}
import ./ratio { Ratio, total }
import ./reversal { credits_among, credits_for, has_closed_invoice, is_credited_in_full }
import ./rules { Method }
import ./samples { Document, Line }

// A choice of an invoice's lines. They may all come back while others, such as postage, are kept.
pub type Goods =
  | all                 // To close these is to close the invoice.
  | taxed               // those at a rate above zero
  | discounted(Method)  // those that take part in its discount

fn Goods.has(self, line: Line) -> Bool {
  claim result == is_among(self, line)

  match self {
    :all => true
    :taxed => line.item.tax_rate.fraction.sign() > 0
    :discounted(method) =>
      line.item.is_discountable and charge_for(method, line.item).amount.sign() > 0
  }
}

// What a note closes.
pub data Posting {
  lines: List<Cancellation?>,  // for each of its credits, how that closes its line, if it does
  goods: List<Goods>,
}

pub type Cancellation = before_rounding | only_as_stated

// Returns how many notes come before the one that closes the invoice, or all if none does.
pub fn notes_while_open(invoice: Document, notes: [Document]) -> Size {
  claim result <= notes.size
  claim every count in 0..=notes.size {
    has_closed_invoice(invoice, notes[..count]) == (count > result)
  }

  var ledger = Ledger.new(invoice, [:all])
  for index, note in notes {
    invariant ledger.invoice == invoice and ledger.notes == notes[..index]

    proof all_goods_are_the_invoice(invoice, notes[..index], note)
    if ledger.post(note).goods.has(:all) { return index }
  }

  notes.size
}

// An invoice and its notes so far. Posting a note only visits the lines that it credits.
pub type Ledger {
  pub readonly invoice: read Document,
  pub readonly notes: List<read Document>,
  pub readonly watched: ProofOnly<List<Goods>>,
  accounts: List<Account>,  // one for each of the invoice's lines
  groups: List<Group>,      // one for each of the goods that are watched
}
  claim are_accounts(@accounts, @invoice, @notes)
  claim @groups.size == @watched.size
  claim every at, group in @groups {
    group.goods == @watched[at] and group.is_for(@invoice, @notes)
  }

pub fn Ledger.new(invoice: Document, watched: [Goods]) -> Ledger {
  claim result.invoice == invoice and result.notes.is_empty() and result.watched == watched

  accounts = List.filled_by(invoice.lines.size, index => Account.new(invoice.lines[index]))
  groups = watched.map(goods => Group.new(goods, invoice, accounts))
  Ledger { invoice, notes: [], watched: proof_only(watched), accounts, groups }
}

pub fn Ledger.post(edit self, take note: read Document) -> Posting {
  claim @invoice == old @invoice and @watched == old @watched and @notes == old @notes + [note]
  claim result.lines.size == note.lines.size
  claim every index, found in result.lines {
    is_cancellation_at(found, @invoice, old @notes, note, index)
  }

  claim are_closed(result.goods, @watched, @invoice, old @notes, note)

  lines = post_credits(edit @accounts, note, proof_only(@invoice), proof_only(@notes))
  var closed = List<Goods>()
  for index in 0..@groups.size {
    invariant every at, group in @groups {
      group.goods == @watched[at]
        and if at < index {
          group.is_for(@invoice, @notes + [note])
        } else {
          group.is_for(@invoice, @notes)
        }
    }

    // So far, `closed` is right about the goods whose groups have had the note.
    invariant are_closed(closed, @watched[..index], @invoice, @notes, note)

    if @groups[index].post(note, @accounts, proof_only(@invoice), proof_only(@notes)) {
      closed.push(@groups[index].goods)
    }
  }

  @notes.push(note)
  Posting { lines, goods: closed }
}

fn post_credits(
  edit accounts: List<Account>,
  note: Document,
  invoice: ProofOnly<Document>,
  earlier: ProofOnly<List<Document>>,
) -> List<Cancellation?> {
  proved require are_accounts(accounts, invoice, earlier)
  claim are_accounts(accounts, invoice, earlier + [note])
  claim result.size == note.lines.size
  claim every index, found in result { is_cancellation_at(found, invoice, earlier, note, index) }

  var lines = List<Cancellation?>()
  for index, credit in note.lines {
    invariant every target, account in accounts {
      account.line == invoice.lines[target]
        and account.credits
          == credits_for(earlier, target) + credits_among(note.lines[..index], target)
    }

    target = credit.target(index)
    lines.push(if target < accounts.size { accounts[target].post(credit) } else { none })
  }

  lines
}

// Some goods, and which of their lines are still to come back.
type Group {
  goods: read Goods,
  lines: List<Status>,  // one for each of the invoice's
  outstanding: Int,
  is_closed: Bool,
}
  claim @outstanding == @lines.count(status => status is :outstanding)

type Status = not_among_goods | outstanding | credited_in_full

fn Group.new(goods: Goods, invoice: Document, accounts: [Account]) -> Group {
  from goods
  proved require are_accounts(accounts, invoice, [])
  claim result.goods == goods and result.is_for(invoice, [])

  lines = List.filled_by(invoice.lines.size, index => {
    if goods.has(invoice.lines[index]) { accounts[index].status() } else { Status.not_among_goods }
  })

  outstanding = lines.count(status => status is :outstanding)
  Group { goods, lines, outstanding, is_closed: false }
}

// Returns whether the note closes the goods. The accounts already have its credits.
fn Group.post(
  edit self,
  note: Document,
  accounts: [Account],
  invoice: ProofOnly<Document>,
  earlier: ProofOnly<List<Document>>,
) -> Bool {
  proved require @is_for(invoice, earlier), are_accounts(accounts, invoice, earlier + [note])
  claim @goods == old @goods and @is_for(invoice, earlier + [note])
  claim result == closes_goods(@goods, invoice, earlier, note)

  for index, credit in note.lines {
    invariant every target, status in @lines {
      if credits_among(note.lines[..index], target).is_empty() {
        status == status_of(@goods, invoice.lines[target], credits_for(earlier, target))
      } else {
        status == status_of(@goods, invoice.lines[target], credits_for(earlier + [note], target))
      }
    }

    target = credit.target(index)
    if target >= @lines.size or @lines[target] is :not_among_goods { continue }
    if @lines[target] is :outstanding { @outstanding -= 1 }
    @lines[target] = accounts[target].status()
    if @lines[target] is :outstanding { @outstanding += 1 }
  }

  proof none_outstanding(@lines, @goods, invoice, earlier + [note])
  closes = @outstanding == 0 and not @is_closed
  if closes { @is_closed = true }
  closes
}

// A line of an invoice and its credits so far, with what they leave of it.
type Account { line: read Line, credits: ProofOnly<List<Line>>, left: Left, is_closed: Bool }
  claim @left.is_for(@line, @credits)
  claim @is_closed == has_closed_line(@line, @credits)

fn Account.new(line: Line) -> Account {
  claim result.line == line and result.credits.is_empty()

  Account { line, credits: proof_only([]), left: Left.new(line), is_closed: false }
}

fn Account.status(self) -> Status {
  claim result
    == if is_credited_in_full(@line, @credits) { Status.credited_in_full } else { :outstanding }

  if @left.is_nothing(@line) { :credited_in_full } else { :outstanding }
}

fn Account.post(edit self, credit: Line) -> Cancellation? {
  claim @line == old @line and @credits == old @credits + [credit]
  claim is_cancellation(result, @line, old @credits, credit)

  proof one_more_credit(@line, @credits, credit)
  @left.post(credit)
  prove @left.is_for(@line, @credits + [credit])
  @credits = proof_only(@credits + [credit])
  if @is_closed or not @left.is_nothing(@line) { return none }

  @is_closed = true
  if @left.is_exactly_nothing(@line) { :before_rounding } else { :only_as_stated }
}

// What credits leave of a line, as it's stated and before rounding.
data Left {
  stated: Cents,
  unrounded: Fraction,
  units_back: Fraction?,  // only counted if the line is stated more than a cent from its value
}

fn Left.new(line: Line) -> Left {
  claim result.is_for(line, [])

  proof ratio.zero_laws(line.item.value())
  unrounded = line.item.exact_amount()
  gap = line.amount.exact().minus(unrounded)
  prove if gap.value().top == 0 { gap.value().abs().top == 0 }
  prove if gap.value().top == 0 { gap.value().abs().minus(Ratio.of(1, 100)).top <= 0 }
  is_near = gap.sign() == 0 or gap.abs().minus(Fraction.of(1, 100)).sign() <= 0
  Left { stated: line.amount, unrounded, units_back: if is_near { none } else { Fraction.of(0) } }
}

fn Left.post(edit self, credit: Line) {
  @stated = @stated.plus(credit.amount)
  @unrounded = @unrounded.plus(credit.item.exact_amount())
  @units_back = @units_back?.plus(credit.item.quantity.abs())
}

// A line that shows 0.00 may still be worth part of a cent, which some methods carry to the total.
fn Left.is_nothing(self, line: Line) -> Bool {
  (@stated.sign() == 0 and line.amount.sign() != 0) or @is_exactly_nothing(line)
}

fn Left.is_exactly_nothing(self, line: Line) -> Bool {
  if @unrounded.sign() != 0 { return false }
  units = @units_back else return true
  line.item.quantity.abs().minus(units).sign() == 0
}
