import ./helpers { cents, credit_note, issued, item, per_line, unrounded }
import ./samples { Item }

fn sale(items: [Item]) -> Document { issued(per_line(), items) }

// Each credit is the position of the line that it credits, a quantity and a price.
fn note(credits: [(Size, Str, Str)]) -> Document {
  var document = credit_note(credits.map(credit => item(credit.1, credit.2)))
  for index, credit in credits { document.lines[index].credits_line = credit.0 }
  document
}

// A closing credit is shown by how many lines it cancels, with "=" if it does so exactly.
fn outline(documents: [Document]) -> Text {
  find(documents, [:all])
    .map(entry => {
      closing = entry else return "none"
      lines = closing.lines.map(line => {
        closed = line else return "-"
        "{closed.before.size}{if closed.how is :before_rounding { "=" } else { "" }}"
      })

      lines.join(" ") + if closing.goods is none { "" } else { " closes" }
    })
    .join(", ")
}

test "the credit that completes a line closes it, and the last line closes the invoice" {
  invoice = sale([item("3", "1.03"), item("1", "5")])
  one = (Size(0), "-1", "1.03")
  expect outline([note([one]), invoice, note([one, one]), note([(1, "-1", "5")])])
    == "-, none, - 3=, 1= closes"
}

test "a line may be closed by its stated amounts, before rounding, or both" {
  invoice = sale([item("2", "1.004")])
  (price, expected) = each(("1.004", "2= closes"), ("1.01", "2 closes"), ("1", "-"))
  expect outline([invoice, note([(0, "-1", "1.004")]), note([(0, "-1", price)])])
    == "none, -, {expected}"
}

test "a line that's more than a cent from its value needs all its units to cancel exactly" {
  (amount, is_near) = each(("2.98", false), ("2.99", true), ("3.01", true), ("3.02", false))
  (quantity, price, is_all) =
    each(("-2", "1", true), ("2", "-1", true), ("-1", "2", false), ("-4", "0.5", false))
  var invoice = sale([item("3", "1")])
  invoice.lines[0].amount = cents(amount)
  expect outline([invoice, note([(0, "-1", "1")]), note([(0, quantity, price)])])
    == "none, -, {if is_near or is_all { "2= closes" } else { "-" }}"
}

test "nothing is closed twice, even if it's opened again" {
  (back, again) = (note([(0, "-1", "5")]), note([(0, "1", "5")]))
  expect outline([sale([item("1", "5")]), back, note([(0, "0", "5")]), again, back])
    == "none, 1= closes, -, -, -"
}

test "a note that goes past the end of a line closes the line, but not the invoice" {
  expect outline([sale([item("1", "5")]), note([(0, "-1", "5"), (0, "-1", "5")])]) == "none, 1= -"
}

test "a free line needs no credit, but one that only shows 0.00 does" {
  (price, expected) = each(("0", "1= closes"), ("0.004", "1="))
  expect outline([sale([item("1", "5"), item("1", price)]), note([(0, "-1", "5")])])
    == "none, {expected}"
}

test "a missing line or invoice is never closed, and each invoice has its own notes" {
  half = note([(0, "-1", "5")])
  other = Document { ..sale([item("2", "5")]), id: "B" }
  expect outline([half, note([(7, "-1", "5")])]) == "none, none"
  expect outline([sale([item("2", "5")]), other, half, Document { ..half, credits: "B" }])
    == "none, none, -, -"
  expect outline([sale([item("1", "5")]), note([(7, "-1", "5")])]) == "none, -"
}

test "the earlier notes are added up as they're stated, with a net that's implied" {
  first = Document { ..note([(0, "-1", "5")]), net: none, tax: cents("-1.01") }
  found = find([sale([item("3", "5")]), first, first, first], [:all])
  earlier = (try found[3]?.goods).earlier.totals
  expect "{earlier.net} {earlier.tax} {earlier.total}" == "-9.98 -2.02 -12.00"
}

// Returns the positions of the notes that close the goods.
fn last_of(goods: Goods, documents: [Document]) -> List<Int> {
  found = find(documents, [goods])
  List.filled_by(found.size, index => Int(index)).filter(index => found[index]?.goods is not none)
}

test "taxed and discounted goods are each closed once, though postage is kept" {
  taxed = Item { ..item("1", "5"), is_discountable: false }
  discounted = item("1", "5", rate: "0")
  invoice = sale([taxed, discounted, Item { ..discounted, is_discountable: false }])
  (first, again, second) = (note([(0, "-1", "5")]), note([(0, "1", "5")]), note([(1, "-1", "5")]))
  documents = [invoice, first, second, again, first]
  expect last_of(:taxed, documents) == [1]
  expect last_of(:discounted(per_line()), documents) == [2]
}

test "several goods can be watched at once, and one note can close more than one" {
  documents = [
    sale([item("1", "5"), item("1", "5", rate: "0")]),
    note([(0, "-1", "5")]),
    note([(1, "-1", "5")]),
  ]
  found = find(documents, [:all, :taxed, :discounted(per_line())])
  expect (try found[1]?.goods).which == [:taxed]
  expect (try found[2]?.goods).which == [:all, :discounted(per_line())]
}

test "goods aren't closed while one of their lines has been opened again" {
  (first, again, second) = (note([(0, "-1", "5")]), note([(0, "1", "5")]), note([(1, "-1", "5")]))
  expect last_of(:taxed, [sale(List.filled(2, item("1", "5"))), first, again, second, first]) == [4]
}

test "the method decides whether a line that shows 0.00 is among the discounted goods" {
  documents = [sale([item("1", "5"), item("1", "0.004")]), note([(0, "-1", "5")])]
  expect last_of(:discounted(per_line()), documents) == [1]
  expect last_of(:discounted(unrounded()), documents).is_empty()
}
