import ./helpers {
  cents, credit_note, inclusive, issued, item, on_total, per_line, terms_of, unrounded,
}

fn causes_of(method: Method, document: Document) -> Text {
  misses(method, document).map(miss => "{miss.difference.figure} {miss.cause}").join(", ")
}

test "a wrong amount is carried into its tax and the totals" {
  method = each(per_line(), on_total(), inclusive())
  var document = issued(method, [item("1", "10"), item("1", "21")])
  document.lines[1].item = item("1", "20")
  expect causes_of(method, document)
    == "line_amount(1) unknown, line_tax(1) carried, net carried, tax carried, total carried"
}

test "a wrong total isn't blamed on a wrong line that doesn't account for it" {
  var document = issued(per_line(), [item("1", "21", rate: "0")])
  document.lines[0].item = item("1", "20", rate: "0")
  document.total = cents("21.01")
  expect causes_of(per_line(), document) == "line_amount(0) unknown, net carried, total unknown"
}

test "a line's wrong tax is carried only by a method that adds up the lines' taxes" {
  var document = issued(per_line(), [item("1", "10")])
  document.lines[0].tax = cents("2.01")
  document.tax = cents("2.01")
  document.total = cents("12.01")
  expect causes_of(per_line(), document) == "line_tax(0) unknown, tax carried, total carried"
  expect causes_of(on_total(), document) == "line_tax(0) unknown, tax unknown, total carried"
}

test "when prices include tax, a wrong tax is carried into the net" {
  var document = issued(inclusive(), [item("1", "12")])
  document.tax = cents("2.01")
  document.net = cents("9.99")
  expect causes_of(inclusive(), document) == "net carried, tax unknown"
}

test "a discount that's applied twice is found on its own line" {
  method = each(per_line(), on_total(), inclusive(), unrounded())
  (charged, terms) = each(("81", "10%"), ("80", "10%"), ("70", "15.00"))
  var document = issued(method, [item("1", "50", terms: "20%"), item("1", charged)])
  document.lines[1].item = item("4", "25", terms)
  expect causes_of(method, document)
    == "line_amount(1) discount_twice, line_tax(1) carried, net carried, tax carried, total carried"
}

test "a cent away from a double discount isn't called one" {
  var document = issued(per_line(), [item("1", "81.01", rate: "0")])
  document.lines[0].item = item("4", "25", terms: "10%", rate: "0")
  expect causes_of(per_line(), document) == "line_amount(0) unknown, net carried, total carried"
}

test "discounts that are taken off the totals again are found, before or after tax" {
  (net, tax, total, expected) = each(
    ("125", "25", "150", "net discount_twice, tax discount_twice, total carried"),
    ("125", "27.50", "152.50", "net discount_twice, total carried"),
    ("137.50", "27.50", "152.50", "total discount_twice"),
  )
  right = issued(per_line(), [item("1", "100", terms: "10%"), item("1", "50", terms: "2.50")])
  document = Document { ..right, net: cents(net), tax: cents(tax), total: cents(total) }
  expect causes_of(per_line(), document) == expected
}

test "a discount on the whole invoice that's taken off the totals again is found" {
  right = issued(per_line(), [item("1", "100"), item("1", "-10")])
  document = Document { ..right, net: cents("80"), tax: cents("16"), total: cents("96") }
  expect causes_of(per_line(), document) == "net discount_twice, tax discount_twice, total carried"
}

test "tax on an amount that was discounted twice is found" {
  right = issued(per_line(), [item("1", "100", terms: "10%")])
  var document = Document { ..right, tax: cents("16.20"), total: cents("106.20") }
  document.lines[0].tax = cents("16.20")
  expect causes_of(per_line(), document) == "line_tax(0) discount_twice, tax carried, total carried"
}

test "a document's discount that's doubled or compounded is found, and the rest follows" (
  method: Method,
) {
  (taken, terms) = each(("20%", "10%"), ("19%", "10%"), ("30.00", "15.00"))
  document = Document {
    ..issued(method, [item("4", "25")], terms: taken),
    discount_terms: terms_of(terms),
  }

  expect causes_of(method, document)
    == "line_share(0) carried, line_tax(0) carried, discount discount_twice, " + all_carried
}

const all_carried = "net carried, tax carried, total carried"

type Price = Int where 1 <= it <= 9999
type Prices = List<Price> where 1 <= it.size <= 4
type Repeat = whole_discount | each_share | second_pass

// Returns what an add-on issues if it takes its own results through the discount once more.
fn discounted_again(method: Method, once: Document, terms: Str, repeat: Repeat) -> Document {
  if repeat is :whole_discount {
    twice = once.discount_taken().plus(once.discount_taken())
    return Document {
      ..issued(method, once.items(), "A", "{twice}", once.credits),
      discount_terms: once.discount_terms,
    }
  }

  reduced = once.lines.map(line => {
    share = line.discount_share else panic("the document has a discount")
    taken = if repeat is :each_share { share.plus(share) } else { share }
    item("1", "{line.amount.minus(taken)}")
  })

  again =
    issued(method, reduced, "A", if repeat is :each_share { "0%" } else { terms }, once.credits)
  var document = Document { ..once, net: again.net, tax: again.tax, total: again.total }
  for index, edit line in document.lines {
    second = again.lines[index]
    line.discount_share = second.discount_share?.plus(line.amount.minus(second.amount))
    line.tax = second.tax
  }

  document.discount = exact.sum_cents(document.lines.filter_map(line => line.discount_share))
  document
}

test "a document's discount that's applied twice leaves nothing unexplained, at any price" (
  method: Method,
  prices: Prices,
  is_credit: Bool,
  has_wrong_amount: Bool,
) {
  // Exact shares aren't rounded, so repeating them is doubling or compounding the discount.
  repeat = if method.share_discount is :exact { Repeat.whole_discount } else { each(Repeat.all) }
  sign = if is_credit { "-" } else { "" }
  terms = each("10%", "12.5%", "{sign}1.00")
  items = prices.map(price => item("{sign}1", "{Cents.of(price)}"))
  once = issued(method, items, "A", terms, credits: if is_credit { "B" } else { none })
  var document = discounted_again(method, once, terms, repeat)
  if has_wrong_amount { document.lines[0].item = item("{sign}1", "200") }

  unexplained = misses(method, document).filter(miss => miss.cause is :unknown)
  expect unexplained.map(miss => "{miss.difference.figure}").join(", ")
    == if has_wrong_amount { "line_amount(0)" } else { "" }
}

test "the rest follows from any other discount, or from none, but that's unexplained" {
  (taken, terms) = each(("10.50", "10%"), ("0.00", "10%"), ("10.00", ""))
  document = Document {
    ..issued(per_line(), [item("4", "25")], terms: taken),
    discount_terms: terms_of(terms),
  }

  expect causes_of(per_line(), document)
    == "line_share(0) carried, line_tax(0) carried, discount unknown, " + all_carried
}

test "nothing follows from a discount of the wrong sign" {
  taken = issued(per_line(), [item("4", "25", rate: "0")], terms: "5.00")
  document = Document { ..taken, discount_terms: terms_of("10%"), discount: cents("-5") }
  expect causes_of(per_line(), document)
    == "line_share(0) unknown, discount unknown, net unknown, total carried"
}

test "a wrong amount is carried into the discount, and is never put down to it" {
  (taken, cause) = each(("10%", "carried"), ("20%", "discount_twice"), ("12%", "unknown"))
  var document = Document {
    ..issued(per_line(), [item("1", "110")], terms: taken),
    discount_terms: terms_of("10%"),
  }

  document.lines[0].item = item("1", "100")
  expect causes_of(per_line(), document)
    == "line_amount(0) unknown, line_share(0) carried, line_tax(0) carried, discount {cause}, "
      + all_carried
}

test "a line's discount that's applied twice is still found under the document's" {
  (sold, twice) =
    each((item("1", "100", terms: "10%"), item("1", "81")), (item("1", "-10"), item("1", "-20")))
  right = issued(per_line(), [item("1", "50"), sold], terms: "50%")
  wrong = issued(per_line(), [item("1", "50"), twice], terms: "50%")
  document = Document { ..right, net: wrong.net, tax: wrong.tax, total: wrong.total }
  expect causes_of(per_line(), document) == "net discount_twice, tax discount_twice, total carried"
}

type Dollars = Int where 1 <= it <= 40

test "a discount that comes off the totals twice is found, however it's written" (
  method: Method,
  dollars: Dollars,
  is_credit: Bool,
  is_after_tax: Bool,
) {
  sign = if is_credit { "-" } else { "" }
  goods = item("{sign}1", "100")
  items: List<Item> = each(
    [item("{sign}1", "100", terms: "{dollars}%")],
    [item("{sign}1", "100", terms: "{sign}{dollars}")],
    [goods, item("{sign}1", "{-dollars}")],
    [item("{sign}1", "{1 - dollars}"), goods, item("{sign}1", "-1")],
  )

  right = Document { ..issued(method, items), credits: if is_credit { "B" } else { none } }
  twice = issued(
    method,
    if items.size == 1 {
      [item("{sign}1", "{100 - 2 * dollars}")]
    } else {
      items + items.filter(line => line != goods)
    },
  )

  document = if is_after_tax {
    Document { ..right, total: right.total.minus(cents("{sign}{dollars}")) }
  } else {
    Document { ..right, net: twice.net, tax: twice.tax, total: twice.total }
  }

  found = misses(method, document).map(miss => miss.cause)
  expect found.has(:discount_twice) and not found.has(:unknown)
}

test "goods that are counted twice aren't called a discount" {
  right = each(
    issued(per_line(), [item("1", "10")]),
    issued(per_line(), [item("-1", "10")]),
    credit_note([item("-1", "10")]),
  )
  document = Document { ..right, total: right.total.plus(right.total) }
  expect causes_of(per_line(), document) == "total unknown"
}

test "misses are never all put down to each other" (
  method: Method,
  errors: [Error; 10],
  has_net: Bool,
) {
  items = [item("3", "1.255", terms: "10%"), item("1", "0.994", rate: "5")]
  var document = issued(method, items, terms: each("", "15%", "1.00"))
  for index, edit line in document.lines {
    line.amount = line.amount.plus(Cents.of(errors[index]))
    line.tax = line.tax?.plus(Cents.of(errors[index + 2]))
    line.discount_share = line.discount_share?.plus(Cents.of(errors[index + 7]))
  }

  document.discount = document.discount?.plus(Cents.of(errors[9]))
  document.net = if has_net { document.net?.plus(Cents.of(errors[4])) } else { none }
  document.tax = document.tax.plus(Cents.of(errors[5]))
  document.total = document.total.plus(Cents.of(errors[6]))
  expect misses(method, document).any(miss => miss.cause is not :carried)
    == not comparison.explains(method, document)
}

type Error = Int where -1 <= it <= 1
