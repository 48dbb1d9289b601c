// The credits that share a discount come to the same, whether they're gathered by line or by note.
part of tally

// Those of a note's first few lines that credit a line that takes part, in the invoice's order.
spec fn sharing_among(lines: [Line], credits: [Line]) -> [Line] {
  claim if credits.is_empty() { result.is_empty() }

  last = lines.last() else return []
  sharing_among(lines[..lines.size - 1], credits)
    + if reversal.takes_part(last) { credits_among(credits, lines.size - 1) } else { [] }
}

spec fn amount_of(credits: [Line]) -> Int { credits.sum(credit => credit.amount.value()) }

spec fn are_sharing_amounts(amounts: [Cents], lines: [Line], credits: [Line]) -> Bool {
  sharing = sharing_among(lines, credits)
  amounts.size == sharing.size and amounts.sum(amount => amount.value()) == amount_of(sharing)
}

spec fn is_made_of(whole: [Line], front: [Line], back: [Line]) -> Bool {
  whole.size == front.size + back.size and amount_of(whole) == amount_of(front) + amount_of(back)
}

proof fn one_more_line(lines: [Line], credits: [Line]) {
  require credits.size > 0
  decreases lines.size

  spec index = credits.size - 1
  spec is_sharing =
    lines.get(credits[index].credits_line else index) is some(line) and reversal.takes_part(line)
  claim is_made_of(
    sharing_among(lines, credits),
    sharing_among(lines, credits[..index]),
    if is_sharing { [credits[index]] } else { [] },
  )

  if lines.size > 0 { one_more_line(lines[..lines.size - 1], credits) }
}

proof fn sharing_in_one(lines: [Line], note: Document) {
  decreases lines.size
  claim reversal.sharing_credits(lines, [note]) == sharing_among(lines, note.lines)

  last = lines.size - 1
  if last < 0 { return }
  sharing_in_one(lines[..last], note)
}

pub proof fn sharing_splits(lines: [Line], front: [Document], back: [Document]) {
  decreases lines.size
  claim is_made_of(
    reversal.sharing_credits(lines, front + back),
    reversal.sharing_credits(lines, front),
    reversal.sharing_credits(lines, back),
  )

  last = lines.size - 1
  if last < 0 { return }
  sharing_splits(lines[..last], front, back)
  credits_split(front, back, last)
}

proof fn credits_split(front: [Document], back: [Document], target: Int) {
  decreases back.size
  claim credits_for(front + back, target) == credits_for(front, target) + credits_for(back, target)

  if back.is_empty() { return }
  credits_split(front, back[..back.size - 1], target)
}
