// Checks that credit notes reverse their invoices. It compares the documents with each other, so it
// doesn't depend on the method.
part credits/orphans, credits/single_credits, credits/balances, credits/kept_shares, credits/interim
part proofs/refunds

import ./comparison { Figure }
import ./exact { Cents, Fraction }
import ./ledger
import ./reversal {
  credits_among, credits_for, discount_of, has_fair_totals, has_its_invoice, is_fair_refund,
  is_fair_to_line, is_fairly_credited, net_of,
}
import ./samples { Document, Item, Line }
import ./tally { Tally }

pub type Fault =
  | no_such_line(NoteLine)
  | other_tax_code(NoteLine)
  | charges_again(NoteLine)
  | credits_free_line(NoteLine)
  | other_discount(NoteLine)
  | discount_twice(NoteLine)
  | unbalanced(Balance)
  | other_share(Balance, due: Cents)

// `invoice` is a position among the add-on's documents, and `notes` are ids.
pub data BadReversal { invoice: Size, notes: List<Text>, faults: List<Fault> }

pub data Audit {
  orphans: List<Size>,  // the positions of refunds that name no invoice, or one that's missing
  bad_reversals: List<BadReversal>,
}

pub fn Audit.is_clean(self) -> Bool { @orphans.is_empty() and @bad_reversals.is_empty() }

pub fn audit(documents: [Document]) -> Audit {
  claim result.is_clean() == reversal.are_in_order(documents)

  Audit { orphans: find_orphans(documents), bad_reversals: find_bad_reversals(documents) }
}

fn find_bad_reversals(documents: [Document]) -> List<BadReversal> {
  claim result.is_empty() == every invoice in documents { is_fairly_credited(invoice, documents) }

  notes_for = documents.group_by(document => document.credits)
  var bad_reversals = List<BadReversal>()
  for index, invoice in documents {
    invariant bad_reversals.is_empty()
      == every done in documents[..index] { is_fairly_credited(done, documents) }

    if invoice.credits is not none { continue }
    notes = notes_for.get(some(invoice.id)) else continue
    if bad_reversal(index, invoice, notes) is some(bad) { bad_reversals.push(bad) }
  }

  bad_reversals
}

// It lists all the notes, unless they're fair together and the first few break the limits.
fn bad_reversal(position: Size, invoice: Document, notes: [Document]) -> BadReversal? {
  require notes.size > 0
  claim (result is none)
    == (reversal.is_fair(invoice, notes) and reversal.stays_within_limits(invoice, notes))

  open = ledger.notes_while_open(invoice, notes)
  is_full = open < notes.size or notes.any(note => not note.is_partial)
  faults = reversal_faults(invoice, notes, is_full)
  if not faults.is_empty() { return BadReversal.new(position, notes, faults) }

  count = try first_breach(invoice, notes[..min(open, notes.size - 1)])
  so_far = notes[..count]

  // Notes that break the limits always have a fault to show.
  proof partial_credit_is_within_limits(invoice, so_far)
  BadReversal.new(position, so_far, reversal_faults(invoice, so_far, is_full: false))
}

fn BadReversal.new(invoice: Size, notes: [Document], take faults: List<Fault>) -> BadReversal {
  proved require not faults.is_empty()

  BadReversal { invoice, notes: notes.map(note => note.id), faults }
}

// The notes are judged together, so that an invoice can't be credited twice.
fn reversal_faults(invoice: Document, notes: [Document], is_full: Bool) -> List<Fault> {
  claim result.is_empty() == reversal.is_fair_as(invoice, notes, is_full)

  credited = Tally.of(invoice, notes.map(note => note))
  credits_by_line = sort_credits(invoice, notes)
  units_refunded = units_refunded_by_line(invoice, credits_by_line)
  prove units_refunded == reversal.units_refunded_by_line(invoice, notes)

  notes.flat_map(note => mismatched_lines(invoice, note, units_refunded))
    + line_faults(invoice, credits_by_line, is_full)
    + discount_faults(invoice, credited, is_full, proof_only(notes))
    + total_faults(invoice, credited, is_full, proof_only(notes))
}

// Returns the notes' lines that credit each of the invoice's.
fn sort_credits(invoice: Document, notes: [Document]) -> List<List<Line>> {
  claim result.size == invoice.lines.size
  claim every target, credits in result { credits == credits_for(notes, target) }

  var credits_by_line = List.filled(invoice.lines.size, List<Line>())
  for done, note in notes {
    for index, credit in note.lines {
      invariant every target, credits in credits_by_line {
        credits == credits_for(notes[..done], target) + credits_among(note.lines[..index], target)
      }

      target = credit.target(index)
      if target < invoice.lines.size { credits_by_line[target].push(credit) }
    }
  }

  credits_by_line
}
