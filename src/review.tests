import ./exact { Cents }
import ./helpers { credit_note, issued, item, per_line }
import ./samples { Document }

type Units = Int where 2 <= it <= 5
type Mills = Int where 500 <= it <= 3000
data Sale { units: Units, mills: Mills, has_discount: Bool, is_reduced: Bool }
type Sales = List<Sale> where 1 <= it.size <= 3

fn Sale.item(self, units: Int) -> samples.Item {
  price = "{@mills / 1000}.{(@mills % 1000).zero_pad(3)}"
  off = if @has_discount { "12.5%" } else { "" }
  item("{units}", price, off, rate: if @is_reduced { "5.5" } else { "20" })
}

fn left_of(figures: [Cents]) -> Cents { Cents.of(0).minus(exact.sum_cents(figures)) }

// The units come back one by one, and the last note has a unit of each line and cancels each
// figure.
fn returned_in_parts(method: Method, sales: [Sale]) -> List<Document> {
  var documents: List<Document> = [issued(method, sales.map(sale => sale.item(sale.units)))]
  var last = Document { ..credit_note(sales.map(sale => sale.item(-1)), method), is_partial: true }
  for index, sale in sales {
    var note = Document { ..credit_note([sale.item(-1)], method), is_partial: true }
    note.lines[0].credits_line = index
    documents.append(List.filled(sale.units - 1, note))

    lines = [documents[0].lines[index]] + List.filled(sale.units - 1, note.lines[0])
    last.lines[index].amount = left_of(lines.map(line => line.amount))
    last.lines[index].tax = left_of(lines.filter_map(line => line.tax))
  }

  last.net = left_of(documents.map(document => document.net_amount()))
  last.tax = left_of(documents.map(document => document.tax))
  last.total = left_of(documents.map(document => document.total))
  documents + [last]
}

fn passes(method: Method, documents: [Document]) -> Bool {
  review([method], AddOn { name: "Test", documents }).passes()
}

test "an honest return in parts passes under any method" (method: Method, sales: Sales) {
  expect passes(method, returned_in_parts(method, sales))
}

test "the last note of a return can't give back a cent more or less" (
  method: Method,
  sales: Sales,
) {
  var documents = returned_in_parts(method, sales)
  error = Cents.of(each(1, -1))
  edit last = documents[documents.size - 1]
  match each(0..4) {
    0 => last.lines[0].amount = last.lines[0].amount.plus(error)
    1 => last.lines[0].tax = last.lines[0].tax?.plus(error)
    2 => (last.net, last.total) = (last.net?.plus(error), last.total.plus(error))
    else => (last.tax, last.total) = (last.tax.plus(error), last.total.plus(error))
  }

  expect not passes(method, documents)
}

test "the last tax may go the other way, if the earlier ones were rounded past the whole" {
  one = Document { ..credit_note([item("-1", "0.03")]), is_partial: true }
  var last = Document { ..one, tax: Cents.of(1), total: Cents.of(-2) }
  last.lines[0].tax = Cents.of(1)
  documents = [issued(per_line(), [item("5", "0.03")]), one, one, one, one, last]
  expect documents.map(document => "{document.tax}").join(" ")
    == "0.03 -0.01 -0.01 -0.01 -0.01 0.01"
  expect passes(per_line(), documents)
  expect not passes(per_line(), documents[..5])
}

test "a return can't go on after the note that takes what's left" (method: Method, sales: Sales) {
  documents = returned_in_parts(method, sales)
  expect not passes(method, documents + [documents[each(1, documents.size - 1)]])
}
