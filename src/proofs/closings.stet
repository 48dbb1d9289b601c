// Says in leftover_definition.stet's terms what a Closing holds.
part of closing

pub spec fn are_closings(closings: [Closing?], documents: [Document], watched: [Goods]) -> Bool {
  closings.size == documents.size
    and every index, found in closings { is_closing_at(found, documents, watched, index) }
}

pub spec fn is_closing_at(
  found: Closing?,
  documents: [Document],
  watched: [Goods],
  index: Int,
) -> Bool {
  opaque
  note = documents.get(index) else return false
  invoice = invoice_of(note.credits, documents) else return found is none
  earlier = notes_for(invoice, documents[..index])
  found is some(closing) and is_closing(closing, documents, watched, invoice, earlier, note)
}

pub spec fn is_closing(
  closing: Closing,
  documents: [Document],
  watched: [Goods],
  invoice: Document,
  earlier: [Document],
  note: Document,
) -> Bool {
  are_lines(closing.lines, documents, invoice, earlier, note)
    and closing.may_take_what_is_left == leftover_definition.may_take_what_is_left(invoice, note)
    and if closing.goods is some(closed) {
      ledger.are_closed(closed.which, watched, invoice, earlier, note)
        and documents.get(closed.invoice) == invoice
        and closed.earlier.is_for(invoice, earlier)
    } else {
      ledger.are_closed([], watched, invoice, earlier, note)
    }
}

pub spec fn are_lines(
  lines: [ClosedLine?],
  documents: [Document],
  invoice: Document,
  earlier: [Document],
  note: Document,
) -> Bool {
  lines.size == note.lines.size
    and every index, found in lines { is_line_at(found, documents, invoice, earlier, note, index) }
}

pub spec fn is_line_at(
  found: ClosedLine?,
  documents: [Document],
  invoice: Document,
  earlier: [Document],
  note: Document,
  index: Int,
) -> Bool {
  opaque
  credit = note.lines.get(index) else return false
  target = credit.credits_line else index
  sources = sources_for(invoice, earlier, target) + sources_among(note, note.lines[..index], target)
  ledger.is_cancellation_at(found?.how, invoice, earlier, note, index)
    and (if found is some(closed) { are_at(closed.before, documents, sources) } else { true })
}

pub spec fn are_at(places: [Place], documents: [Document], sources: [Source]) -> Bool {
  opaque
  places.size == sources.size and every at, place in places { is_at(place, documents, sources[at]) }
}

pub spec fn is_at(place: Place, documents: [Document], source: Source) -> Bool {
  documents.get(place.document) is some(document)
    and document.lines.get(place.line) is some(line)
    and source == Source { item: line.item, document, index: place.line }
}
