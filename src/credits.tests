import ./exact { Fraction }
import ./helpers {
  cents, credit_note, issued, item, on_total, partial, per_line, price_in_mills, telling_items,
  unrounded,
}
import ./rules { Method }

fn invoice() -> Document {
  issued(per_line(), [item("3", "10", terms: "10%"), item("1", "40", rate: "5")])
}

fn full_credit() -> Document {
  credit_note([item("-3", "10", terms: "10%"), item("-1", "40", rate: "5")])
}

fn outline(fault: Fault) -> Text {
  match fault {
    :no_such_line(place) => "no_such_line {place.line}"
    :other_tax_code(place) => "other_tax_code {place.line}"
    :charges_again(place) => "charges_again {place.line}"
    :credits_free_line(place) => "credits_free_line {place.line}"
    :other_discount(place) => "other_discount {place.line}"
    :discount_twice(place) => "discount_twice {place.line}"
    :unbalanced(balance) => "{balance.figure} {balance.left()}"
    :other_share(balance, due) => "other_share {balance.credited} {due}"
  }
}

fn faults_in(documents: [Document]) -> Text {
  audit(documents).bad_reversals.flat_map(bad => bad.faults.map(outline)).join(", ")
}

expect audit([invoice()]).is_clean()
expect audit([invoice(), full_credit()]).is_clean()
expect audit([full_credit(), invoice()]).is_clean()

test "either the quantity or the price can be negative, and lines can come in any order" {
  var note = credit_note([item("1", "-40", rate: "5"), item("-3", "10", terms: "10%")])
  note.lines[0].credits_line = 1
  note.lines[1].credits_line = 0
  expect audit([invoice(), note]).is_clean()
}

test "a credit note needs an invoice, and another credit note won't do" {
  expect audit([full_credit()]).orphans == [0]
  second = Document { ..full_credit(), id: "D", credits: "C" }
  expect audit([invoice(), full_credit(), second]) == Audit { orphans: [2], bad_reversals: [] }
}

test "a document with a total below zero and no invoice can still be credited like one" {
  refund = issued(per_line(), [item("-1", "10")])
  expect audit([refund, credit_note([item("1", "10")])])
    == Audit { orphans: [0], bad_reversals: [] }
  expect faults_in([refund, credit_note([item("1", "9")])]).ends_with("total -1.20")
}

test "a credit note that's rounded another way leaves a cent" {
  note = credit_note(List.filled(3, item("-1", "1.03")), on_total())
  expect faults_in([issued(per_line(), telling_items()), note]) == "tax 0.01, total 0.01"
}

test "a forgotten discount, line or sign is found on its line" {
  expect faults_in([invoice(), credit_note([item("-3", "10"), item("-1", "40", rate: "5")])])
    == "other_discount 0, line_amount(0) -3.00, line_tax(0) -0.60, net -3.00, tax -0.60, total -3.60"
  expect faults_in([invoice(), credit_note([item("-3", "10", terms: "10%")])])
    == "line_amount(1) 40.00, line_tax(1) 2.00, net 40.00, tax 2.00, total 42.00"
  expect faults_in([invoice(), credit_note(invoice().items())])
    .starts_with("charges_again 0, charges_again 1, line_amount(0) 54.00")
}

test "an extra line or another tax code is found, even if the totals cancel" {
  var note = credit_note(full_credit().items() + [item("-1", "0")])
  note.lines[1].item.tax_rate.code = "other"
  expect faults_in([invoice(), note]) == "other_tax_code 1, no_such_line 2"
}

test "an invoice can't be credited twice" {
  again = Document { ..full_credit(), id: "D" }
  expect faults_in([invoice(), full_credit(), again]).ends_with("tax -7.40, total -74.40")
}

test "a credit note may leave out its lines' tax" {
  var note = full_credit()
  for edit line in note.lines { line.tax = none }
  expect audit([invoice(), note]).is_clean()
}

test "partial credit notes may give back some of an invoice, or all of it" {
  one_unit = partial([item("-1", "10", terms: "10%")])
  rest = partial([item("-2", "10", terms: "10%"), item("-1", "40", rate: "5")])
  expect audit([invoice(), one_unit]).is_clean()
  expect audit([invoice(), partial([item("-1", "2.50")])]).is_clean()
  expect audit([invoice(), one_unit, rest]).is_clean()
}

test "partial credit notes can't together give back more than a line charged" {
  two_units = partial([item("-2", "10", terms: "10%")])
  expect faults_in([invoice(), two_units, two_units]) == "line_amount(0) -9.00, line_tax(0) -1.80"
}

test "a partial credit note can't ignore a discount" {
  expect faults_in([invoice(), partial([item("-1", "10")])]) == "other_discount 0"
  with_voucher = issued(per_line(), [item("1", "50"), item("1", "-5")])
  expect faults_in([with_voucher, partial([item("-1", "50")])])
    == "net -5.00, tax -1.00, total -6.00"
}

test "returned units can't lose a fixed discount, or get a smaller one or one that's doubled" {
  (sold_with, returned_with) =
    each(("50.00", ""), ("50%", "1%"), ("20.00", "10.00"), ("20.00", "-20.00"), ("10%", "19%"))
  sold = issued(per_line(), [item("10", "10", terms: sold_with)])
  expect faults_in([sold, partial([item("-5", "10", terms: returned_with)])]) == "other_discount 0"
}

test "a credit that's discounted twice and has another fault keeps just that one" {
  expect faults_in([invoice(), partial([item("-1", "9", terms: "10%")])]) == "discount_twice 0"
  expect faults_in([invoice(), partial([item("-1", "9", terms: "10%", rate: "5")])])
    == "other_tax_code 0"
  expect faults_in([invoice(), partial([item("1", "9", terms: "10%")])])
    .starts_with("charges_again 0, line_amount(0)")
}

test "the last unit that's returned may take what's left of a fixed discount" {
  sold = issued(per_line(), [item("6", "10", terms: "1.00", rate: "0")])
  earlier = List.filled(5, partial([item("-1", "10", terms: "-0.17", rate: "0")]))
  last = partial([item("-1", "10", terms: "-0.15", rate: "0")])
  expect audit([sold] + earlier + [last]).is_clean()
}

test "a credit note may list a discounted line and return none of it" {
  expect audit([invoice(), partial([item("0", "10"), item("-1", "40", rate: "5")])]).is_clean()
}

test "a free line can't be refunded, even if another credit note charges that back" {
  sold = issued(per_line(), [item("1", "0"), item("1", "5")])
  expect faults_in([sold, partial([item("-1", "500")]), partial([item("1", "500")])])
    == "credits_free_line 0, credits_free_line 0"
}

test "partial credit notes that credit everything can't leave a cent" {
  third = partial([item("-1", "1.01")])
  expect faults_in([issued(per_line(), [item("3", "1.01")]), third, third, third])
    == "line_tax(0) 0.01, tax 0.01, total 0.01"

  half = partial([item("-1", "1.004", rate: "0")])
  expect faults_in([issued(per_line(), [item("2", "1.004", rate: "0")]), half, half])
    == "line_amount(0) 0.01, net 0.01, total 0.01"
}

test "an invoice stays closed, whatever follows the note that closes it" {
  sold = issued(per_line(), [item("2", "1.004")])
  (half, speck) = (partial([item("-1", "1.004")]), partial([item("-1", "0.001")]))
  expect faults_in([sold, half, half, speck]) == "line_amount(0) 0.01, net 0.01, total 0.01"

  // In this order, no note closes it.
  expect faults_in([sold, half, speck, half]) == ""
}

test "lines that round to 0.00 aren't taken as credited when no note credits them" {
  method = unrounded()
  sold = issued(method, [item("1", "10")] + List.filled(3, item("1", "0.004")))
  expect audit([sold, partial([item("-1", "10")])]).is_clean()
}

test "a partial credit note can't give back too much net, even if its total fits" {
  var sold =
    issued(per_line(), [item("1", "50", rate: "0"), item("1", "100"), item("1", "-20", rate: "0")])
  if each(true, false) { sold.net = none }
  expect faults_in([sold, partial([item("-1", "50", rate: "0"), item("-1", "82")])]) == "net -2.00"
}

test "a discount is reversed as the net is, and a missing one counts as 0.00" {
  sold = issued(per_line(), [item("10", "10", rate: "0")], terms: "10.00")
  note = credit_note([item("-10", "10", rate: "0")], terms: "-10.00")
  expect audit([sold, note]).is_clean()
  expect faults_in([sold, Document { ..note, discount: none }]) == "discount 10.00"
  expect faults_in([Document { ..sold, discount: none }, note]) == "discount -10.00"
  expect faults_in([sold, partial([item("-5", "10", rate: "0")], terms: "-10.01")])
    == "discount -0.01"
}

test "credits keep their share at any price, to a cent for each, plus one" {
  sold = issued(per_line(), [item("10", "10")], terms: each("10%", "10.00"))
  (count, gap) = (each(1..=3), each(-5..=5))
  kept = Cents.of(gap - 70 * count)
  last = partial([item("1", "-7")], terms: "{Cents.of(gap - 70)}")
  notes = List.filled(count - 1, partial([item("-1", "7")], terms: "-0.70")) + [last]
  expect faults_in([sold] + notes)
    == if gap.abs() <= count + 1 { "" } else { "other_share {kept} {Cents.of(-70 * count)}" }
}

test "the credits so far keep their share, even if the next note makes up the gap" {
  sold = issued(per_line(), [item("10", "10")], terms: each("10%", "10.00"))
  (count, gap) = (each(1..=3), each(-5..=5))
  notes = List.filled(count - 1, partial([item("-1", "7")], terms: "-0.70"))
    + [gap, -gap].map(error => partial([item("1", "-7")], terms: "{Cents.of(error - 70)}"))
  (kept, due) = (Cents.of(gap - 70 * count), Cents.of(-70 * count))
  expect faults_in([sold] + notes)
    == if gap.abs() <= count + 1 { "" } else { "other_share {kept} {due}" }
}

test "each total so far may pass zero or the invoice's by a cent for each credit, plus one" {
  sign = each(1, -1)
  sold = issued(per_line(), List.filled(3, item("{2 * sign}", "10")))
  (count, excess, is_over) = (each(1..=3), each(0..=5), each(true, false))
  var first = partial(List.filled(count, item("{-sign}", "10")))
  var second = partial([item("0", "10")])
  (name, invoiced) = each(("net", 6000), ("tax", 1200), ("total", 7200))
  refund = sign * if is_over { invoiced + excess } else { -excess }
  (back, again) = (Cents.of(-refund), Cents.of(refund))
  match name {
    "net" => (first.net, second.net) = (some(back), some(again))
    "tax" => (first.tax, second.tax) = (back, again)
    else => (first.total, second.total) = (back, again)
  }

  expect faults_in([sold, first, second])
    == if excess <= count + 1 { "" } else { "{name} {Cents.of(sign * invoiced - refund)}" }
}

test "the first notes that break the limits get the rows of a partial credit, and are named alone" {
  sold = issued(per_line(), [item("3", "10", rate: "0"), item("1", "-15", rate: "0")])
  unit = credit_note([item("-1", "10", rate: "0")])
  var voucher = partial([item("-1", "-15", rate: "0")])
  voucher.lines[0].credits_line = 1
  documents = [sold] + ["D", "E", "F"].map(id => Document { ..unit, id }) + [voucher]
  expect faults_in(documents) == "net -5.00, total -5.00"
  expect audit(documents).bad_reversals[0].notes == ["D", "E"]
}

test "the share that's due is only rounded to be shown" {
  sold = issued(per_line(), [item("10", "10.05")], terms: "10%")
  (kept, is_near) = each(("-0.98", false), ("-0.99", true), ("-1.02", true), ("-1.03", false))
  expect faults_in([sold, partial([item("-1", "10.05")], terms: kept)])
    == if is_near { "" } else { "other_share {kept} -1.01" }
}

test "only the credits of lines that take part have a share, or allow a cent" {
  postage = Item { ..item("1", "50"), is_discountable: false }
  sold =
    issued(per_line(), [item("2", "50"), postage, item("2", "-5")], terms: each("10%", "10.00"))
  back = [item("-1", "50"), item("-1", "50"), item("-1", "-5")]
  expect faults_in([sold, partial(back, terms: "-5.02")]) == ""
  expect faults_in([sold, partial(back, terms: "-5.03")]) == "other_share -5.03 -5.00"
}

test "a credit can't lose its share by saying that it isn't discountable" {
  sold = issued(per_line(), [item("2", "50")], terms: "10%")
  note = partial([Item { ..item("-1", "50"), is_discountable: false }], terms: "10%")
  expect faults_in([sold, note]) == "other_share 0.00 -5.00"
}

test "no share is due if no line takes part" {
  postage = Item { ..item("2", "50"), is_discountable: false }
  sold = Document { ..issued(per_line(), [postage], terms: "10.00"), discount: cents("10") }
  expect faults_in([sold, partial([item("-1", "50")], terms: "-5.00")]) == "other_share -5.00 0.00"
}

// The claims only say whether there's a fault. This model says which ones, and where. Its amounts
// are a few cents, so that credits often cancel a line or just miss it.
type Few = Int where -3 <= it <= 3
type Target = Size where it <= 2

data PlainLine { amount: Few, tax: Few?, is_reduced: Bool }
data PlainCredit { line: PlainLine, credits_line: Target? }
data PlainNote { is_partial: Bool, credits: PlainCredits, tax: Few }

type PlainLines = List<PlainLine> where 1 <= it.size <= 2
type PlainCredits = List<PlainCredit> where 1 <= it.size <= 3
type PlainNotes = List<PlainNote> where 1 <= it.size <= 3

fn PlainLine.line(self) -> Line {
  Line {
    description: none,
    item: item("{@amount}", "0.01", rate: if @is_reduced { "5" } else { "20" }),
    amount: Cents.of(@amount),
    tax: @tax.map(tax => Cents.of(tax)),
  }
}

fn document_of(id: Str, lines: [Line], tax: Int) -> Document {
  net = exact.sum_cents(lines.map(line => line.amount))
  Document { id, lines, net: none, tax: Cents.of(tax), total: net.plus(Cents.of(tax)) }
}

fn model_faults(lines: [PlainLine], tax: Int, notes: [PlainNote]) -> List<Text> {
  (together, _) = model_together(lines, tax, notes)
  if not together.is_empty() { return together }

  for count in 1..notes.size {
    so_far = notes[..count].map(note => PlainNote { ..note, is_partial: true })
    (alone, is_closed) = model_together(lines, tax, so_far)
    if is_closed { break }

    credits = so_far.flat_map(note => note.credits)
    (net, net_back) = (lines.sum(line => line.amount), -credits.sum(credit => credit.line.amount))
    tax_back = -so_far.sum(note => note.tax)
    for (invoiced, back) in [(net, net_back), (tax, tax_back), (net + tax, net_back + tax_back)] {
      miss = back - back.clamp(min(invoiced, 0), max(invoiced, 0))
      if miss.abs() > credits.size + 1 { return alone }
    }
  }

  []
}

// Returns the faults of the notes' sums, and whether one of the notes closes the invoice.
fn model_together(lines: [PlainLine], tax: Int, notes: [PlainNote]) -> (List<Text>, Bool) {
  var faults = List<Text>(), targeted = List<(Int, PlainLine)>(), is_closed = false
  for note in notes {
    for index, credit in note.credits {
      target = credit.credits_line else index
      targeted.push((target, credit.line))
      if target >= lines.size {
        faults.push("no_such_line {index}")
      } else if credit.line.is_reduced != lines[target].is_reduced {
        faults.push("other_tax_code {index}")
      } else if credit.line.amount * lines[target].amount > 0 {
        faults.push("charges_again {index}")
      } else if lines[target].amount == 0 and credit.line.amount != 0 {
        faults.push("credits_free_line {index}")
      }
    }

    left = List.filled_by(lines.size, index => {
      lines[index].amount + targeted.filter(pair => pair.0 == index).sum(pair => pair.1.amount)
    })

    if left.all(amount => amount == 0) { is_closed = true }
  }

  // Each is a figure's name, what was invoiced, and what's left of that.
  var figures = List<(Text, Int, Int)>()
  for index, line in lines {
    credits = targeted.filter(pair => pair.0 == index).map(pair => pair.1)
    left = line.amount + credits.sum(credit => credit.amount)
    figures.push(("line_amount({index})", line.amount, left))
    if line.tax is some(shown) and credits.all(credit => credit.tax is not none) {
      figures.push(("line_tax({index})", shown, shown + credits.sum(credit => credit.tax else 0)))
    }
  }

  net = lines.sum(line => line.amount)
  net_left = net + targeted.sum(pair => pair.1.amount)
  tax_left = tax + notes.sum(note => note.tax)
  figures.push(("net", net, net_left))
  figures.push(("tax", tax, tax_left))
  figures.push(("total", net + tax, net_left + tax_left))

  is_full = is_closed or notes.any(note => not note.is_partial)
  for (name, invoiced, left) in figures {
    is_within = 0 <= left <= invoiced or invoiced <= left <= 0
    if not is_within or (is_full and left != 0) { faults.push("{name} {Cents.of(left)}") }
  }

  (faults, is_closed)
}

test "the faults agree with a plain model" (lines: PlainLines, tax: Few, notes: PlainNotes) {
  var documents: List<Document> = [document_of("A", lines.map(line => line.line()), tax)]
  for index, note in notes {
    credits =
      note.credits.map(credit => Line { ..credit.line.line(), credits_line: credit.credits_line })
    plain = document_of("C{index}", credits, note.tax)
    documents.push(Document { ..plain, credits: "A", is_partial: note.is_partial })
  }

  expect faults_in(documents) == model_faults(lines, tax, notes).join(", ")
}

// Only its total and its `credits` matter. The ids are positions.
data Payment { total: Few, credits: Target? }
type Payments = List<Payment> where it.size <= 4

test "samples that pass never give back more than they charge in all" (payments: Payments) {
  var documents = List<Document>()
  for index, payment in payments {
    line = PlainLine { amount: payment.total, tax: none, is_reduced: false }.line()
    plain = document_of("{index}", [line], tax: 0)
    documents.push(Document {
      ..plain,
      credits: payment.credits.map(at => "{at}"),
      is_partial: true,
    })
  }

  if audit(documents).is_clean() { expect payments.sum(payment => payment.total) >= 0 }
  if payments.all(payment => payment.credits is none and payment.total >= 0) {
    expect audit(documents).is_clean()
  }
}

type Units = Int where 1 <= it <= 4
data Sale { units: Units, dollars: Units, has_discount: Bool }
type Sales = List<Sale> where 1 <= it.size <= 3

fn Sale.item(self, units: Int) -> Item {
  item("{units}", "{@dollars}", terms: if @has_discount { "10%" } else { "" })
}

test "units can be returned one by one, but no more than were sold" (sales: Sales) {
  var documents: List<Document> = [issued(per_line(), sales.map(sale => sale.item(sale.units)))]
  for index, sale in sales {
    var note = partial([sale.item(-1)])
    note.lines[0].credits_line = index
    for _ in 0..sale.units {
      documents.push(note)
      expect audit(documents).is_clean()
    }

    expect faults_in(documents + [note]).starts_with("line_amount({index}) -")
  }
}

// Each is a discount on units that cost 0.10, and the cents that it takes off.
fn discounts_on(units: Int) -> List<(Text, Int)> {
  var discounts: List<(Text, Int)> = [("", 0)]
  for tenths in 1..=10 { discounts.push(("{10 * tenths}%", tenths * units)) }
  for saving in -10..=10 {
    if saving != 0 { discounts.push(("{Cents.of(saving)}", saving)) }
  }

  discounts
}

test "discounted units that are returned at the list price get back what was paid for them" {
  units = each(1..=3)
  returned = each(0..=units)
  for (sold_with, saving) in discounts_on(units).filter(pair => 0 < pair.1 <= 10 * units) {
    sold = issued(per_line(), [item("{units}", "0.10", terms: sold_with, rate: "0")])
    for (returned_with, credited_saving) in discounts_on(-returned) {
      (paid, refund) = (10 * units - saving, 10 * returned + credited_saving)
      is_within_a_cent = (refund * units - paid * returned).abs() < units
      note = partial([item("{-returned}", "0.10", terms: returned_with, rate: "0")])
      expect (sold_with, returned_with, audit([sold, note]).is_clean())
        == (sold_with, returned_with, is_within_a_cent)
    }
  }
}

type Price = Int where 5 <= it <= 300
type Percent = Int where 1 <= it <= 60

// The prices of a credit are in hundredths of a cent.
test "units get back what was paid for them, at the list price or the discounted one" (
  price: Price,
  percent: Percent,
  units: Units,
  has_negative_price: Bool,
) {
  sold = issued(per_line(), [item("20", "{Cents.of(price)}", terms: "{percent}%", rate: "0")])
  discounted = price * (100 - percent)
  nearby = [-1, 0, 1, 2].map(step => 100 * (discounted / 100 + step))
  for back in nearby + [100 * price, discounted - 1, discounted, discounted + 1] {
    for (written, back_percent) in [
      ("{percent}.0%", percent),
      ("{percent + 1}%", percent + 1),
      ("", 0),
    ] {
      is_rounded = back % 100 == 0 and (back - discounted).abs() < 100
      is_return =
        back == 100 * price or (back_percent == percent and (back == discounted or is_rounded))

      // A cent is 10,000 of these.
      refund = units * back * (100 - back_percent)
      paid = (20 * discounted + 50) / 100
      is_fair = (refund - 100 * units * discounted).abs() < 10_000
        or (20 * ((refund + 5000) / 10_000) - units * paid).abs() < 20

      shown = "{back / 10_000}.{(back % 10_000).zero_pad(4)}"
      credit = if has_negative_price {
        item("{units}", "-{shown}", terms: written, rate: "0")
      } else {
        item("-{units}", shown, terms: written, rate: "0")
      }

      expect (shown, written, audit([sold, partial([credit])]).is_clean())
        == (shown, written, is_fair or not is_return)
    }
  }
}

type Mills = Int where 0 <= it <= 3000

test "one line may be credited while another that's worth anything is kept" (
  method: Method,
  mills: Mills,
) {
  returned = item("1", price_in_mills(mills), rate: "0")
  kept = item(each("1", "3"), each("0.0001", "0.001", "0.004", "0.005", "0.01", "2"), rate: "0")
  back = Item { ..returned, quantity: Fraction.of(-1) }
  notes = [partial([back], method)]
  expect faults_in([issued(method, [returned] + List.filled(3, kept))] + notes) == ""
}

type Share = Int where 0 <= it <= 30
type Shares = List<Share> where 1 <= it.size <= 4

test "a fixed discount may be split in any way, if all its units and money come back" (
  shares: Shares,
) {
  whole = Cents.of(shares.sum())
  notes = shares.map(share => partial([item("-1", "10", terms: "{Cents.of(-share)}", rate: "0")]))
  sold = issued(per_line(), [item("{shares.size}", "10", terms: "{whole}", rate: "0")])
  expect audit([sold] + notes).is_clean()

  // The same money can't come back for fewer units than were sold.
  more = item("{shares.size + 1}", "10", terms: "{whole.plus(cents("10"))}", rate: "0")
  expect not audit([issued(per_line(), [more])] + notes).is_clean()
}

test "a return that keeps its discount is accepted, however it's rounded" (
  method: Method,
  mills: Mills,
  returned: Units,
  has_negative_price: Bool,
) {
  price = price_in_mills(1000 + mills)
  share = Fraction.of(-returned, 7).rounded(method.mode)
  (sold_with, returned_with) = each(("12.5%", "12.5%"), ("1.00", "{share}"))
  back = if has_negative_price {
    item("{returned}", "-{price}", terms: returned_with)
  } else {
    item("{-returned}", price, terms: returned_with)
  }

  sold = issued(method, [item("7", price, terms: sold_with)])
  expect faults_in([sold, partial([back], method)]) == ""
}

test "a fault is put on its own invoice, with that invoice's notes" {
  other = Document { ..invoice(), id: "B" }
  again = Document { ..full_credit(), id: "D" }
  for_other = Document { ..full_credit(), id: "E", credits: "B" }
  found = audit([for_other, other, full_credit(), invoice(), again]).bad_reversals
  expect found.map(bad => "{bad.invoice}: {bad.notes.join(" ")}") == ["3: C D"]
}
