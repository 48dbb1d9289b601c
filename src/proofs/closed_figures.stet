// Ties the figures that come from a Closing to those that leftover_definition.stet defines.
part of leftover

// The lines of some Figures, in leftover_definition.stet's terms.
type DefinedRows = ProofOnly<List<leftover_definition.Row>>

spec fn Row.value(self) -> leftover_definition.Row {
  leftover_definition.Row {
    amount: @figures.amount.value(),
    share: @figures.share.value(),
    tax: @figures.tax.value(),
    entry: @charge.entry(),
  }
}

spec fn goods_for(method: Method, documents: [Document]) -> [Goods] {
  has_discount = any note in documents { note.credits is not none and note.discount is not none }
  if method.share_discount is :exact and has_discount {
    common_goods + [:discounted(method)]
  } else {
    common_goods
  }
}

spec fn are_usual_shares(shares: [Shares], method: Method, documents: [Document]) -> Bool {
  shares.size == documents.size and every index, document in documents {
    values_of(shares[index]) == shares_in(method, document)
  }
}

spec fn source_at(documents: [Document], place: Place) -> Source? {
  document = try documents.get(place.document)
  Source { item: (try document.lines.get(place.line)).item, document, index: place.line }
}

spec fn sources_at(documents: [Document], places: [Place]) -> [Source] {
  claim if every place in places { source_at(documents, place) is not none } {
    result.size == places.size
      and every at, place in places { source_at(documents, place) == some(result[at]) }
  }

  last = places.last() else return []
  source = source_at(documents, last) else return []
  sources_at(documents, places[..places.size - 1]) + [source]
}

spec fn row_of(
  method: Method,
  documents: [Document],
  own: Source,
  closes: ClosedLine?,
) -> leftover_definition.Row {
  opaque
  closed = closes else return usual(method, own)
  closing_credit(method, own, sources_at(documents, closed.before), closed.how is :before_rounding)
}

spec fn rows_of(
  method: Method,
  documents: [Document],
  note: Document,
  lines: [Line],
  closes: Closing,
) -> [leftover_definition.Row] {
  claim result.size == lines.size
  claim every index, row in result {
    own = Source { item: lines[index].item, document: note, index }
    row == row_of(method, documents, own, closes.lines.get(index) else none)
  }

  last = lines.last() else return []
  index = lines.size - 1
  own = Source { item: last.item, document: note, index }
  rows_of(method, documents, note, lines[..index], closes)
    + [row_of(method, documents, own, closes.lines.get(index) else none)]
}

spec fn left_of(
  whole: leftover_definition.Totals,
  earlier: leftover_definition.Totals,
) -> leftover_definition.Totals {
  leftover_definition.Totals {
    discount: -whole.discount - earlier.discount,
    net: -whole.net - earlier.net,
    tax: -whole.tax - earlier.tax,
    total: -whole.total - earlier.total,
  }
}

spec fn are_rows(lines: [LineFigures], rows: [leftover_definition.Row]) -> Bool {
  lines.size == rows.size and every index, line in lines {
    line.amount.value() == rows[index].amount
      and line.share.value() == rows[index].share
      and line.tax.value() == rows[index].tax
  }
}

spec fn totals_in(given: Totals) -> leftover_definition.Totals {
  leftover_definition.Totals {
    discount: given.discount.value(),
    net: given.net.value(),
    tax: given.tax.value(),
    total: given.total.value(),
  }
}

proof fn same_sources(places: [Place], documents: [Document], sources: [Source]) {
  claim if are_at(places, documents, sources) { sources_at(documents, places) == sources }
}

proof fn same_rows(
  method: Method,
  documents: [Document],
  closes: Closing,
  invoice: Document,
  earlier: [Document],
  note: Document,
) {
  require closing.are_lines(closes.lines, documents, invoice, earlier, note)
  claim rows_of(method, documents, note, note.lines, closes)
    == leftover_definition.note_rows(method, invoice, earlier, note, note.lines)

  prove every index, credit in note.lines {
    own = Source { item: credit.item, document: note, index }
    row_of(method, documents, own, closes.lines[index])
      == leftover_definition.note_row(method, invoice, earlier, note, note.lines[..index], credit)
  } by {
    target = credit.credits_line else index
    if closes.lines[index] is some(closed) {
      same_sources(
        closed.before,
        documents,
        leftover_definition.sources_for(invoice, earlier, target)
          + leftover_definition.sources_among(note, note.lines[..index], target),
      )
    }
  }
}

spec fn has_closed(closes: Closing, goods: Goods) -> Bool {
  closes.goods is some(closed) and closed.which.has(goods)
}

// Discounted goods are watched wherever a note could take the `discount` that's left.
proof fn same_goods(
  method: Method,
  documents: [Document],
  closes: Closing,
  invoice: Document,
  earlier: [Document],
  note: Document,
) {
  require documents.has(note), note.credits is not none
  require closing.is_closing(
    closes,
    documents,
    goods_for(method, documents),
    invoice,
    earlier,
    note,
  )
  claim has_closed(closes, :all) == closes_invoice(invoice, earlier, note)
  claim has_closed(closes, :taxed) == closes_goods(:taxed, invoice, earlier, note)
  claim if note.discount is not none {
    has_closed(closes, :discounted(method))
      == (method.share_discount is :exact
        and closes_goods(:discounted(method), invoice, earlier, note))
  }

  ledger.all_goods_are_the_invoice(invoice, earlier, note)
}

proof fn same_figures(note: Document, expected: Figures, rows: [leftover_definition.Row]) {
  require are_rows(expected.lines, rows), rows.size == note.lines.size
  claim comparison.states(note, expected) == states(note, rows, totals_in(expected.totals))

  prove every index, line in note.lines {
    (line.amount == expected.lines[index].amount) == (line.amount.value() == rows[index].amount)
      and (line.discount_share == expected.lines[index].share)
        == (line.discount_share?.value() == rows[index].share)
      and (line.tax == expected.lines[index].tax) == (line.tax?.value() == rows[index].tax)
  } by {
    line.amount.count.equals_by_value(expected.lines[index].amount.count)
    if line.discount_share is some(share) {
      share.count.equals_by_value(expected.lines[index].share.count)
    }

    if line.tax is some(tax) { tax.count.equals_by_value(expected.lines[index].tax.count) }
  }

  if note.discount is some(discount) {
    discount.count.equals_by_value(expected.totals.discount.count)
  }

  if note.net is some(net) { net.count.equals_by_value(expected.totals.net.count) }
  note.tax.count.equals_by_value(expected.totals.tax.count)
  note.total.count.equals_by_value(expected.totals.total.count)
}

proof fn same_sums(method: Method, rows: [Row], sources: [Source]) {
  require rows.size == sources.size
  require every index, row in rows { row.value() == usual(method, sources[index]) }
  claim rows.map(row => row.figures.tax).sum(tax => tax.value())
    == sources.sum(source => usual(method, source).tax)
  claim rows.map(row => row.figures.share).sum(share => share.value())
    == sources.sum(source => usual(method, source).share)
  claim rows.map(row => row.figures.amount).sum(amount => amount.value())
    == sources.sum(source => usual(method, source).amount)
}
