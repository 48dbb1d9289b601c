// Works out the figures of a credit note that takes what's left of a line or an invoice.
part proofs/closed_figures

import ./calculation {
  Charge, Figures, LineFigures, charge_for, entries_of, line_figures, with_totals,
}
import ./closing { ClosedInvoice, ClosedLine, Closing, are_closings }
import ./comparison { differences, follows }
import ./exact { Cents }
import ./remainder { Totals, closing_credit, is_explained, totals_of, usual, usual_totals }
import ./reversal
import ./rules { Method }
import ./samples { Document, Item, Line }

// Whether the document at `index` is a credit note whose figures all take what's left.
pub fn is_taken(method: Method, documents: [Document], closings: [Closing?], index: Size) -> Bool {
  require index < documents.size
  proved require are_closings(closings, documents)
  claim (follows(documents[index], method) or result) == is_explained(method, documents, index)

  closes = closings[index] else return false
  note = documents[index]
  expected = figures(method, note, closes)

  // They're the figures that remainder.stet defines for this note.
  proof if remainder.invoice_of(note.credits, documents) is some(invoice) {
    earlier = reversal.notes_for(invoice, documents[..index])
    same_rows(method, closes, invoice, earlier, note)
    same_figures(note, expected, rows_of(method, note.lines, closes))
  }

  differences(note, expected).is_empty()
}

fn figures(method: Method, note: Document, closes: Closing) -> Figures {
  require closes.lines.size == note.lines.size
  claim are_rows(result.lines, rows_of(method, note.lines, closes))
  claim totals_in(result)
    == if closes.invoice is some(closed) {
      left_of(method, closed)
    } else {
      totals_of(method, rows_of(method, note.lines, closes))
    }

  rows = List.filled_by(note.lines.size, index => {
    row_for(method, note.lines[index].item, closes.lines[index])
  })

  prove rows.map(row => row.value()) == rows_of(method, note.lines, closes)
  added = add_up(method, rows)
  closed = closes.invoice else return added
  whole = add_up(method, usual_rows(method, closed.invoice.lines))
  Figures {
    lines: added.lines,
    discount: added.discount,
    net: cancelling([whole.net, closed.net]),
    tax: cancelling([whole.tax, closed.tax]),
    total: cancelling([whole.total, closed.total]),
  }
}

// A line's figures, and the charge that the method taxes and adds up for it.
data Row { figures: LineFigures, charge: Charge }

fn usual_row(method: Method, item: Item) -> Row {
  claim result.value() == usual(method, item)

  charge = charge_for(method, item)
  Row { figures: line_figures(method, charge, none), charge }
}

fn usual_rows(method: Method, lines: [Line]) -> List<Row> {
  claim result.map(row => row.value()) == lines.map(line => usual(method, line.item))

  lines.map(line => usual_row(method, line.item))
}

fn row_for(method: Method, item: Item, closes: ClosedLine?) -> Row {
  claim result.value() == row_of(method, item, closes)

  var row = usual_row(method, item)
  closed = closes else return row
  before = closed.before.map(earlier => usual_row(method, earlier.item))
  proof same_sums(method, before, closed.before)
  row.figures.tax = cancelling(before.map(earlier => earlier.figures.tax))

  // Otherwise a credit for one unit could take all that's left of the line.
  if closed.is_exact {
    row.figures.amount = cancelling(before.map(earlier => earlier.figures.amount))
    if method.round_amounts is :each_line { row.charge.amount = row.figures.amount.exact() }
  }

  row
}

fn add_up(method: Method, rows: [Row]) -> Figures {
  spec values = rows.map(row => row.value())
  claim are_rows(result.lines, values) and totals_in(result) == totals_of(method, values)

  charges = rows.map(row => row.charge)
  prove entries_of(charges) == values.map(row => row.entry)
  with_totals(method, charges, rows.map(row => row.figures), discount: Cents.of(0))
}

fn cancelling(amounts: [Cents]) -> Cents {
  claim result.value() == -amounts.sum(amount => amount.value())

  Cents.of(0).minus(exact.sum_cents(amounts))
}
