import ./helpers { issued, item, on_total, per_line, telling_items }

test "one cent in any figure is found, and nothing else is" {
  figure = each(
    Figure.line_amount(0),
    Figure.line_amount(1),
    Figure.line_share(0),
    Figure.line_share(1),
    Figure.line_tax(0),
    Figure.line_tax(1),
    Figure.discount,
    Figure.net,
    Figure.tax,
    Figure.total,
  )
  error = Cents.of(each(1, -1))
  var document =
    issued(per_line(), [item("2", "5"), item("1", "30", terms: "10%")], terms: each("", "5%"))
  expect explains(per_line(), document)

  match figure {
    :line_amount(index) => document.lines[index].amount = document.lines[index].amount.plus(error)
    :line_share(index) => document.lines[index].discount_share =
      error.plus(document.lines[index].discount_share else Cents.of(0))
    :line_tax(index) => document.lines[index].tax = document.lines[index].tax?.plus(error)
    :discount => document.discount = error.plus(document.discount else Cents.of(0))
    :net => document.net = document.net?.plus(error)
    :tax => document.tax = document.tax.plus(error)
    :total => document.total = document.total.plus(error)
  }

  found = differences(document, recalculate(per_line(), document.shared_terms(), document.items()))
  expect found.map(one => (one.figure, one.stated.minus(one.expected))) == [(figure, error)]
  expect not explains(per_line(), document)
}

test "figures that a document leaves out aren't compared" {
  var document = issued(per_line(), telling_items())
  document.net = none
  for edit line in document.lines { line.tax = none }
  expect explains(per_line(), document)
  expect not explains(on_total(), document)
}
