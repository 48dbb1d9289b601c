// Works out the figures of a credit note that takes what's left of a line or an invoice.
import ./calculation {
  Charge, Figures, LineFigures, charge_for, line_figures, recalculate, with_totals,
}
import ./closing { ClosedLine, Closing }
import ./comparison { differences }
import ./exact { Cents }
import ./rules { Method }
import ./samples { Document, Item }

// Whether the document is a credit note whose figures all take what's left.
pub fn is_taken(method: Method, document: Document, closing: Closing?) -> Bool {
  closing is some(found)
    and differences(document, figures(method, document.items(), found)).is_empty()
}

fn figures(method: Method, items: [Item], closing: Closing) -> Figures {
  require closing.lines.size == items.size

  rows = List.filled_by(items.size, index => row_for(method, items[index], closing.lines[index]))
  added = with_totals(method, rows.map(row => row.charge), rows.map(row => row.figures))
  closed = closing.invoice else return added
  whole = recalculate(method, closed.invoice.items())
  Figures {
    lines: added.lines,
    net: cancelling([whole.net, closed.net]),
    tax: cancelling([whole.tax, closed.tax]),
    total: cancelling([whole.total, closed.total]),
  }
}

// A line's figures, and the charge that the method taxes and adds up for it.
data Row { figures: LineFigures, charge: Charge }

fn usual_row(method: Method, item: Item) -> Row {
  charge = charge_for(method, item)
  Row { figures: line_figures(method, charge), charge }
}

fn row_for(method: Method, item: Item, closes: ClosedLine?) -> Row {
  var row = usual_row(method, item)
  closed = closes else return row
  before = closed.before.map(earlier => usual_row(method, earlier.item).figures)
  row.figures.tax = cancelling(before.map(earlier => earlier.tax))

  // Otherwise a credit for one unit could take all that's left of the line.
  if closed.is_exact {
    row.figures.amount = cancelling(before.map(earlier => earlier.amount))
    if method.round_amounts is :each_line { row.charge.amount = row.figures.amount.exact() }
  }

  row
}

fn cancelling(amounts: [Cents]) -> Cents { Cents.of(0).minus(exact.sum_cents(amounts)) }
