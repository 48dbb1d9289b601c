// The credits that share a discount come to the same, whether they're gathered by line or by note.
part of credits

// Those of a note's first few lines that credit a line that takes part, in the invoice's order.
spec fn sharing_among(lines: [Line], credits: [Line]) -> [Line] {
  claim if credits.is_empty() { result.is_empty() }

  last = lines.last() else return []
  sharing_among(lines[..lines.size - 1], credits)
    + if reversal.takes_part(last) { credits_among(credits, lines.size - 1) } else { [] }
}

spec fn amount_of(credits: [Line]) -> Int { credits.sum(credit => credit.amount.value()) }

spec fn are_sharing_amounts(amounts: [Cents], lines: [Line], credits: [Line]) -> Bool {
  sharing = sharing_among(lines, credits)
  amounts.size == sharing.size and amounts.sum(amount => amount.value()) == amount_of(sharing)
}

spec fn is_made_of(whole: [Line], front: [Line], back: [Line]) -> Bool {
  whole.size == front.size + back.size and amount_of(whole) == amount_of(front) + amount_of(back)
}

proof fn one_more_line(lines: [Line], credits: [Line]) {
  require credits.size > 0
  decreases lines.size

  spec index = credits.size - 1
  spec is_sharing =
    lines.get(credits[index].credits_line else index) is some(line) and reversal.takes_part(line)
  claim is_made_of(
    sharing_among(lines, credits),
    sharing_among(lines, credits[..index]),
    if is_sharing { [credits[index]] } else { [] },
  )

  if lines.size > 0 { one_more_line(lines[..lines.size - 1], credits) }
}

proof fn one_more_note(lines: [Line], earlier: [Document], note: Document) {
  decreases lines.size
  claim is_made_of(
    reversal.sharing_credits(lines, earlier + [note]),
    reversal.sharing_credits(lines, earlier),
    sharing_among(lines, note.lines),
  )

  last = lines.size - 1
  if last < 0 { return }
  one_more_note(lines[..last], earlier, note)
  prove credits_for(earlier + [note], last)
    == credits_for(earlier, last) + credits_among(note.lines, last)
}

proof fn partial_credit_is_within_limits(invoice: Document, notes: [Document]) {
  claim if reversal.is_fair_as(invoice, notes, false) { reversal.is_within_limits(invoice, notes) }
}
