// Works out the figures that a credit note has if it takes what's left.
part of leftover

// Each line's share of its document's discount, or nothing if there's no discount.
type Shares = List<Fraction>

fn shares_of(method: Method, document: Document) -> Shares {
  claim values_of(result) == shares_in(method, document)

  if document.discount_terms is :no_discount { return [] }
  items = document.items()
  sharing.shares(
    method,
    document.shared_terms(),
    items,
    items.map(item => charge_for(method, item)),
  )
}

// The note's figures if each credit that closes a line takes what's left of that line.
fn closing_figures(
  method: Method,
  documents: [Document],
  shares: [Shares],
  index: Size,
  closes: Closing,
) -> Figures {
  require index < documents.size, closes.lines.size == documents[index].lines.size
  proved require are_usual_shares(shares, method, documents)
  spec values = rows_of(method, documents, documents[index], documents[index].lines, closes)
  claim are_rows(result.lines, values)
  claim totals_in(result.totals) == note_totals(method, documents[index], values)

  rows = List.filled_by(closes.lines.size, line => {
    row_for(method, documents, shares, Place { document: index, line }, closes.lines[line])
  })

  prove rows.map(row => row.value()) == values
  prove rows.map(row => row.figures.share).sum(share => share.value())
    == values.sum(row => row.share)
  discount = if method.share_discount is :exact {
    exact.sum(shares[index]).rounded(method.mode)
  } else {
    exact.sum_cents(rows.map(row => row.figures.share))
  }

  add_up(method, rows, discount)
}

// What a note has to state to cancel the method's totals for the invoice, after the earlier notes.
fn totals_left(method: Method, invoice: Document, earlier: Totals) -> Totals {
  claim totals_in(result) == left_of(usual_totals(method, invoice), totals_in(earlier))

  whole = usual_figures(method, invoice).totals
  Totals {
    discount: cancelling([whole.discount, earlier.discount]),
    net: cancelling([whole.net, earlier.net]),
    tax: cancelling([whole.tax, earlier.tax]),
    total: cancelling([whole.total, earlier.total]),
  }
}

fn usual_figures(method: Method, document: Document) -> Figures {
  claim are_rows(result.lines, usual_rows(method, document, document.lines))
  claim totals_in(result.totals) == usual_totals(method, document)

  shares = shares_of(method, document)
  rows = List.filled_by(document.lines.size, index => {
    usual_row(method, document.lines[index].item, shares.get(index))
  })

  prove every index, line in document.lines {
    rows[index].value() == row_with(method, line.item, values_of(shares).get(index))
  }

  prove every index, line in document.lines {
    rows[index].value() == usual(method, Source { item: line.item, document, index })
  }

  prove rows.map(row => row.value()) == usual_rows(method, document, document.lines)
  add_up(method, rows, discount: exact.sum(shares).rounded(method.mode))
}

// A line's figures, and the charge that the method taxes and adds up for it.
data Row { figures: LineFigures, charge: Charge }

fn usual_row(method: Method, item: Item, share: Fraction?) -> Row {
  claim result.value() == row_with(method, item, share?.value())

  charge = charge_for(method, item)
  Row {
    figures: line_figures(method, charge, share),
    charge: if share is some(taken) { charge.less(taken) } else { charge },
  }
}

fn usual_row_at(method: Method, documents: [Document], shares: [Shares], place: Place) -> Row {
  proved require are_usual_shares(shares, method, documents)
  claim source_at(documents, place) is some(source) and result.value() == usual(method, source)

  item = documents[place.document].lines[place.line].item
  usual_row(method, item, shares[place.document].get(place.line))
}

fn row_for(
  method: Method,
  documents: [Document],
  shares: [Shares],
  place: Place,
  closes: ClosedLine?,
) -> Row {
  proved require are_usual_shares(shares, method, documents)
  claim source_at(documents, place) is some(source)
    and result.value() == row_of(method, documents, source, closes)

  own = usual_row_at(method, documents, shares, place)
  closed = closes else return own
  before = closed.before.map(earlier => usual_row_at(method, documents, shares, earlier))
  prove every at, earlier in closed.before {
    source_at(documents, earlier) is some(source) and before[at].value() == usual(method, source)
  }

  proof same_sums(method, before, sources_at(documents, closed.before))
  var left = LineFigures {
    amount: own.figures.amount,
    share: cancelling(before.map(earlier => earlier.figures.share)),
    tax: cancelling(before.map(earlier => earlier.figures.tax)),
  }

  is_exact = closed.how is :before_rounding

  // Otherwise a credit for one unit could take all that's left of the line.
  if is_exact {
    left.amount = cancelling(before.map(earlier => earlier.figures.amount))
  }

  item = documents[place.document].lines[place.line].item
  share = shares[place.document].get(place.line)
  charge = closing_charge(method, item, share, left, is_exact)
  Row { figures: left, charge }
}

fn closing_charge(
  method: Method,
  item: Item,
  share: Fraction?,
  left: LineFigures,
  is_exact: Bool,
) -> Charge {
  claim result.entry() == leftover_definition.closing_entry(
    method,
    item,
    share?.value(),
    left.amount.value(),
    left.share.value(),
    is_exact,
  )

  var charge = charge_for(method, item)
  if is_exact and method.round_amounts is :each_line { charge.amount = left.amount.exact() }
  if method.share_discount is not :exact { return charge.less(left.share.exact()) }
  if share is some(taken) { charge.less(taken) } else { charge }
}

fn add_up(method: Method, rows: [Row], take discount: Cents) -> Figures {
  spec values = rows.map(row => row.value())
  claim are_rows(result.lines, values)
  claim totals_in(result.totals) == totals_of(method, values, discount.value())

  charges = rows.map(row => row.charge)
  prove entries_of(charges) == values.map(row => row.entry)
  lines = rows.map(row => row.figures)
  sums = totals_for(method, charges, lines, discount)
  Figures { lines, totals: sums }
}

fn cancelling(amounts: [Cents]) -> Cents {
  claim result.value() == -amounts.sum(amount => amount.value())

  Cents.of(0).minus(exact.sum_cents(amounts))
}
