import ./exact { Cents }
import ./helpers {
  credit_note, issued, item, on_total, partial, per_line, price_in_mills, telling_items, terms_of,
  unrounded,
}
import ./samples { Document, Item }

type Units = Int where 2 <= it <= 5
type Mills = Int where 500 <= it <= 3000
data Sale { units: Units, mills: Mills, has_discount: Bool, is_reduced: Bool }
type Sales = List<Sale> where 1 <= it.size <= 3

fn Sale.item(self, units: Int) -> Item {
  price = price_in_mills(@mills)
  terms = if @has_discount { "12.5%" } else { "" }
  item("{units}", price, terms, rate: if @is_reduced { "5.5" } else { "20" })
}

fn left_of(figures: [Cents]) -> Cents { Cents.of(0).minus(exact.sum_cents(figures)) }

const document_terms: List<Text> = ["", "7.5%"]

// The units come back one by one, and the last note has a unit of each line and cancels each
// figure.
fn returned_in_parts(method: Method, sales: [Sale], terms: Str) -> List<Document> {
  var documents: List<Document> = [
    issued(method, sales.map(sale => sale.item(sale.units)), "A", terms),
  ]
  var last = partial(sales.map(sale => sale.item(-1)), method, terms)

  for index, sale in sales {
    var note = partial([sale.item(-1)], method, terms)
    note.lines[0].credits_line = index
    documents.append(List.filled(sale.units - 1, note))

    lines = [documents[0].lines[index]] + List.filled(sale.units - 1, note.lines[0])
    last.lines[index].amount = left_of(lines.map(line => line.amount))
    last.lines[index].discount_share = left_of(lines.filter_map(line => line.discount_share))
    last.lines[index].tax = left_of(lines.filter_map(line => line.tax))
  }

  last.discount = left_of(documents.map(document => document.discount_taken()))
  last.net = left_of(documents.map(document => document.net_amount()))
  last.tax = left_of(documents.map(document => document.tax))
  last.total = left_of(documents.map(document => document.total))
  documents + [last]
}

fn passes(method: Method, documents: [Document]) -> Bool {
  review([method], AddOn { name: "Test", documents }).passes()
}

test "an honest return in parts passes under any method" (method: Method, sales: Sales) {
  expect passes(method, returned_in_parts(method, sales, each(document_terms)))
}

test "the last note of a return can't give back a cent more or less" (
  method: Method,
  sales: Sales,
) {
  var documents = returned_in_parts(method, sales, each(document_terms))
  error = Cents.of(each(1, -1))
  edit last = documents[documents.size - 1]
  match each(0..6) {
    0 => last.lines[0].amount = last.lines[0].amount.plus(error)
    1 => last.lines[0].tax = last.lines[0].tax?.plus(error)
    2 => (last.net, last.total) = (last.net?.plus(error), last.total.plus(error))
    3 => last.lines[0].discount_share = last.lines[0].discount_share?.plus(error)
    4 => last.discount = last.discount?.plus(error)
    else => (last.tax, last.total) = (last.tax.plus(error), last.total.plus(error))
  }

  expect not passes(method, documents)
}

type Price = Int where 50 <= it <= 300
type Rate = standard | reduced | zero
data Purchase { units: Units, price: Price, rate: Rate, is_discountable: Bool }
type Purchases = List<Purchase> where 1 <= it.size <= 3

fn Purchase.item(self, units: Int) -> Item {
  rate = match @rate {
    :standard => "20"
    :reduced => "5.5"
    :zero => "0"
  }

  Item { ..item("{units}", "{Cents.of(@price)}", rate: rate), is_discountable: @is_discountable }
}

// The units come back one by one, and the postage is kept. The last note with a discounted unit
// cancels the discount, and the last with a taxed one cancels the tax.
fn returned_without_postage(method: Method, purchases: [Purchase], terms: Str) -> List<Document> {
  postage = Item { ..item("1", "5", rate: "0"), is_discountable: false }
  invoice =
    issued(method, purchases.map(bought => bought.item(bought.units)) + [postage], "A", terms)
  var documents: List<Document> = [invoice]
  for index, bought in purchases {
    var notes = List.filled(bought.units, partial([bought.item(-1)], method, terms))
    if method.share_discount is not :exact {
      lines = [copy invoice.lines[index]] + notes[1..].map(note => note.lines[0])
      share = left_of(lines.filter_map(line => line.discount_share))
      notes[notes.size - 1] = partial([bought.item(-1)], method, "{share}")
    }

    for edit note in notes {
      note.lines[0].credits_line = index
      note.lines[0].tax = none
    }

    documents.append(notes)
  }

  if documents.find_last_where(note => note.lines[0].item.is_discountable) is some(last) {
    gap = left_of(documents.map(document => document.discount_taken()))
    documents[last].discount = documents[last].discount_taken().plus(gap)
  }

  if documents.find_last_where(note => note.lines[0].item.tax_rate.code != "0") is some(last) {
    gap = left_of(documents.map(document => document.tax))
    edit note = documents[last]
    note.tax = note.tax.plus(gap)
    match method.prices {
      :exclusive => note.total = note.total.plus(gap)
      :inclusive => note.net = note.net?.minus(gap)
    }
  }

  documents
}

test "a return that keeps only its postage may give back exactly the tax and the discount" (
  method: Method,
  purchases: Purchases,
) {
  documents = returned_without_postage(method, purchases, each(document_terms))
  expect left_of(documents.map(document => document.tax)) == Cents.of(0)
  expect left_of(documents.map(document => document.discount_taken())) == Cents.of(0)
  expect passes(method, documents)
}

test "a return that keeps its postage can't have its nets rounded up past the invoice's" {
  bought = Purchase { units: 4, price: 105, rate: :zero, is_discountable: true }
  var documents = returned_without_postage(unrounded(), [bought], "10%")
  (price, is_covered) = each(("0.02", true), ("0.01", false))
  postage = Item { ..item("1", price, rate: "0"), is_discountable: false }
  documents[0] = issued(unrounded(), [bought.item(4), postage], "A", "10%")
  expect passes(unrounded(), documents) == is_covered
}

type LineCount = Int where 1 <= it <= 3
type LineCounts = List<LineCount> where 1 <= it.size <= 4

// Units at 10.00 less 10% come back on notes with these numbers of lines, and the postage is kept.
// The last note has one more line, and states the discount that's left. That's `gap` cents more
// than the note takes off, because it and the invoice disagree on whether that line is
// discountable.
fn returned_with_gap(method: Method, line_counts: [LineCount], gap: Int) -> List<Document> {
  price = "{Cents.of(10 * gap.abs())}"
  disputed = Item { ..item("1", price, rate: "0"), is_discountable: gap > 0 }
  postage = Item { ..item("1", "100"), is_discountable: false }
  invoice = issued(method, [item("{line_counts.sum()}", "10"), disputed, postage], "A", "10%")
  var documents: List<Document> = [invoice]
  for index, count in line_counts {
    is_last = index == line_counts.size - 1
    var items = List.filled(count, item("-1", "10"))
    if is_last {
      items.push(Item { ..item("-1", price, rate: "0"), is_discountable: gap < 0 })
    }

    var note = partial(items, method, "10%")
    for at in 0..items.size {
      note.lines[at].credits_line = if at < count { 0 } else { 1 }
    }

    if is_last {
      note.discount = left_of(documents.map(document => document.discount_taken()))
    }

    documents.push(note)
  }

  documents
}

test "with exact shares, a discount may be out either way by two cents a credit, and no more" (
  drawn: Method,
  line_counts: LineCounts,
) {
  method = Method { ..drawn, share_discount: :exact }
  limit = 2 * (line_counts.sum() + 1)
  gap = each(1, limit, limit + 1, 400)
  returned = returned_with_gap(method, line_counts, each(gap, -gap))

  // Neither another invoice's credits nor later ones count.
  other = issued(method, [item("1", "10")], "B")
  other_note = issued(method, [item("-1", "10")], "D", credits: "B")
  var later = partial([item("-1", "1")], method)
  later.lines[0].credits_line = 2
  expect passes(method, [other, other_note] + returned + [later]) == (gap <= limit)
}

test "the last tax may go the other way, if the earlier ones were rounded past the whole" {
  one = partial([item("-1", "0.03")])
  var last = Document { ..one, tax: Cents.of(1), total: Cents.of(-2) }
  last.lines[0].tax = Cents.of(1)
  documents = [issued(per_line(), [item("5", "0.03")]), one, one, one, one, last]
  expect documents.map(document => "{document.tax}").join(" ")
    == "0.03 -0.01 -0.01 -0.01 -0.01 0.01"
  expect passes(per_line(), documents)
  expect not passes(per_line(), documents[..5])
}

test "a return can't go on after the note that takes what's left" (method: Method, sales: Sales) {
  documents = returned_in_parts(method, sales, each(document_terms))
  expect not passes(method, documents + [documents[each(1, documents.size - 1)]])
}

test "only a note whose own discount agrees may take what's left" {
  sale = Sale { units: 3, mills: 1050, has_discount: false, is_reduced: false }
  var documents = returned_in_parts(per_line(), [sale], "10%")
  expect documents.map(document => "{document.discount_taken()}")
    == ["0.32", "-0.11", "-0.11", "-0.10"]

  (sold_with, returned_with, is_allowed) = each(
    ("10%", "10.0%", true),
    ("10%", "-0.10", true),
    ("10%", "", true),
    ("0.32", "-0.10", true),
    ("10%", "11%", false),
    ("10%", "-0.11", false),
    ("0.32", "10%", false),
  )
  documents[0].discount_terms = terms_of(sold_with)
  documents[3].discount_terms = terms_of(returned_with)
  expect passes(per_line(), documents) == is_allowed
}

type Bulk = Int where 2 <= it <= 2000
type Percent = Int where 1 <= it <= 90

test "a credit for part of a line passes at its own value, and never at the whole line's" (
  method: Method,
  units: Bulk,
  mills: Mills,
  percent: Percent,
) {
  price = price_in_mills(mills)
  invoice = issued(method, [item("{units}", price, "{percent}%", rate: "0")])
  sold = invoice.lines[0]

  // These are the sums that could be taken for the whole line.
  near = each(sold.amount, sold.item.exact_amount().rounded(:half_up))
  value = near.plus(Cents.of(each(-2..=2)))
  rest = sold.amount.minus(value).count.to_int() else panic("the amounts are small")
  if rest.abs() <= 1 { return }

  refund = each(value, sold.amount)
  var note = partial([item("-1", "{refund}", rate: "0")], method)
  note.lines[0].item.unit_price = value.exact()

  // At the list price, it's a return of one unit that ignores the discount.
  is_list_price = value.exact().minus(sold.item.unit_price).sign() == 0
  expect passes(method, [invoice, note]) == (refund == value and rest > 0 and not is_list_price)
}

test "a lone mirror image passes under any method and discount" (
  method: Method,
  sales: Sales,
  is_partial: Bool,
) {
  (terms, back) = each(("7.5%", "7.5%"), ("100%", "100%"), ("0.01", "-0.01"), ("7.77", "-7.77"))
  twice = sales + sales  // so that remainders tie
  invoice = issued(method, twice.map(sale => sale.item(sale.units)), "A", terms)
  note = credit_note(twice.map(sale => sale.item(-sale.units)), method, back)
  expect passes(method, [invoice, Document { ..note, is_partial }])
}

test "an add-on that declares the wrong method fails, though another fits" {
  (used, declared) = (each(per_line(), on_total()), each(per_line(), on_total()))
  documents = [issued(used, [item("1", "10")]), issued(used, telling_items(), "B")]
  outcome = review([per_line(), on_total()], AddOn { name: "Test", declares: declared, documents })
  expect outcome.fit == :in_use(used)
  expect outcome.passes() == (declared == used)
  expect outcome.counterexample == if declared == used { none } else { some(1) }
}
