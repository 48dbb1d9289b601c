// Ties the figures that come from a Closing to those that remainder.stet defines.
part of leftover

spec fn Row.value(self) -> remainder.Row {
  remainder.Row {
    amount: @figures.amount.value(),
    tax: @figures.tax.value(),
    entry: @charge.entry(),
  }
}

spec fn row_of(method: Method, item: Item, closes: ClosedLine?) -> remainder.Row {
  opaque
  closed = closes else return usual(method, item)
  closing_credit(method, item, closed.before, closed.is_exact)
}

spec fn rows_of(method: Method, lines: [Line], closes: Closing) -> [remainder.Row] {
  claim result.size == lines.size
  claim every index, row in result {
    row == row_of(method, lines[index].item, closes.lines.get(index) else none)
  }

  last = lines.last() else return []
  rows_of(method, lines[..lines.size - 1], closes)
    + [row_of(method, last.item, closes.lines.get(lines.size - 1) else none)]
}

spec fn left_of(method: Method, closed: ClosedInvoice) -> Totals {
  whole = usual_totals(method, closed.invoice)
  Totals {
    net: -whole.net - closed.net.value(),
    tax: -whole.tax - closed.tax.value(),
    total: -whole.total - closed.total.value(),
  }
}

spec fn are_rows(lines: [LineFigures], rows: [remainder.Row]) -> Bool {
  lines.size == rows.size and every index, line in lines {
    line.amount.value() == rows[index].amount and line.tax.value() == rows[index].tax
  }
}

spec fn totals_in(given: Figures) -> Totals {
  Totals { net: given.net.value(), tax: given.tax.value(), total: given.total.value() }
}

proof fn same_rows(
  method: Method,
  closes: Closing,
  invoice: Document,
  earlier: [Document],
  note: Document,
) {
  require closing.is_closing(closes, invoice, earlier, note)
  claim rows_of(method, note.lines, closes)
    == remainder.note_rows(method, invoice, earlier, note.lines)
}

proof fn same_figures(note: Document, expected: Figures, rows: [remainder.Row]) {
  require are_rows(expected.lines, rows), rows.size == note.lines.size
  claim comparison.states(note, expected) == remainder.states(note, rows, totals_in(expected))

  prove every index, line in note.lines {
    (line.amount == expected.lines[index].amount) == (line.amount.value() == rows[index].amount)
      and (line.tax == expected.lines[index].tax) == (line.tax?.value() == rows[index].tax)
  } by {
    line.amount.count.equals_by_value(expected.lines[index].amount.count)
    if line.tax is some(tax) { tax.count.equals_by_value(expected.lines[index].tax.count) }
  }

  if note.net is some(net) { net.count.equals_by_value(expected.net.count) }
  note.tax.count.equals_by_value(expected.tax.count)
  note.total.count.equals_by_value(expected.total.count)
}

proof fn same_sums(method: Method, rows: [Row], lines: [Line]) {
  require rows.size == lines.size
  require every index, row in rows { row.value() == usual(method, lines[index].item) }
  claim rows.map(row => row.figures.tax).sum(tax => tax.value())
    == lines.sum(line => usual(method, line.item).tax)
  claim rows.map(row => row.figures.amount).sum(amount => amount.value())
    == lines.sum(line => usual(method, line.item).amount)
}
