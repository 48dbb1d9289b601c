import ./helpers { cents, credit_note, issued, item, on_total, per_line, telling_items }

fn invoice() -> Document {
  issued(per_line(), [item("3", "10", off: "10%"), item("1", "40", rate: "5")])
}

fn full_credit() -> Document {
  credit_note([item("-3", "10", off: "10%"), item("-1", "40", rate: "5")])
}

fn outline(fault: Fault) -> Text {
  match fault {
    :no_such_line(place) => "no_such_line {place.line}"
    :other_tax_code(place) => "other_tax_code {place.line}"
    :charges_again(place) => "charges_again {place.line}"
    :drops_discount(place) => "drops_discount {place.line}"
    :unbalanced(balance) => "{balance.figure} {balance.left()}"
  }
}

fn faults_in(documents: [Document]) -> Text {
  audit(documents).bad_reversals.flat_map(bad => bad.faults.map(outline)).join(", ")
}

expect audit([invoice()]).is_clean()
expect audit([invoice(), full_credit()]).is_clean()
expect audit([full_credit(), invoice()]).is_clean()

test "either the quantity or the price can be negative, and lines can come in any order" {
  var note = credit_note([item("1", "-40", rate: "5"), item("-3", "10", off: "10%")])
  note.lines[0].credits_line = 1
  note.lines[1].credits_line = 0
  expect audit([invoice(), note]).is_clean()
}

test "a credit note needs an invoice, and another credit note won't do" {
  expect audit([full_credit()]).orphans == [0]
  second = Document { ..full_credit(), id: "D", credits: "C" }
  expect audit([invoice(), full_credit(), second]) == Audit { orphans: [2], bad_reversals: [] }
}

test "a credit note that's rounded another way leaves a cent" {
  note = credit_note(List.filled(3, item("-1", "1.03")), on_total())
  expect faults_in([issued(per_line(), telling_items()), note]) == "tax 0.01, total 0.01"
}

test "a forgotten discount, line or sign is found on its line" {
  expect faults_in([invoice(), credit_note([item("-3", "10"), item("-1", "40", rate: "5")])])
    == "drops_discount 0, line_amount(0) -3.00, line_tax(0) -0.60, net -3.00, tax -0.60, total -3.60"
  expect faults_in([invoice(), credit_note([item("-3", "10", off: "10%")])])
    == "line_amount(1) 40.00, line_tax(1) 2.00, net 40.00, tax 2.00, total 42.00"
  expect faults_in([invoice(), credit_note(invoice().items())])
    .starts_with("charges_again 0, charges_again 1, line_amount(0) 54.00")
}

test "an extra line or another tax code is found, even if the totals cancel" {
  var note = credit_note(full_credit().items() + [item("-1", "0")])
  note.lines[1].item.tax_rate.code = "other"
  expect faults_in([invoice(), note]) == "other_tax_code 1, no_such_line 2"
}

test "an invoice can't be credited twice" {
  again = Document { ..full_credit(), id: "D" }
  expect faults_in([invoice(), full_credit(), again]).ends_with("tax -7.40, total -74.40")
}

test "a credit note may leave out its lines' tax" {
  var note = full_credit()
  for edit line in note.lines { line.tax = none }
  expect audit([invoice(), note]).is_clean()
}

fn partial(items: [Item]) -> Document { Document { ..credit_note(items), is_partial: true } }

test "partial credit notes may give back some of an invoice, or all of it" {
  one_unit = partial([item("-1", "10", off: "10%")])
  rest = partial([item("-2", "10", off: "10%"), item("-1", "40", rate: "5")])
  expect audit([invoice(), one_unit]).is_clean()
  expect audit([invoice(), partial([item("-1", "2.50")])]).is_clean()
  expect audit([invoice(), one_unit, rest]).is_clean()
}

test "partial credit notes can't together give back more than a line charged" {
  two_units = partial([item("-2", "10", off: "10%")])
  expect faults_in([invoice(), two_units, two_units]) == "line_amount(0) -9.00, line_tax(0) -1.80"
}

test "a partial credit note can't ignore a discount" {
  expect faults_in([invoice(), partial([item("-1", "10")])]) == "drops_discount 0"
  with_voucher = issued(per_line(), [item("1", "50"), item("1", "-5")])
  expect faults_in([with_voucher, partial([item("-1", "50")])])
    == "net -5.00, tax -1.00, total -6.00"
}

test "partial credit notes that credit everything can't leave a cent" {
  third = partial([item("-1", "1.01")])
  expect faults_in([issued(per_line(), [item("3", "1.01")]), third, third, third])
    == "line_tax(0) 0.01, tax 0.01, total 0.01"

  half = partial([item("-1", "1.004", rate: "0")])
  expect faults_in([issued(per_line(), [item("2", "1.004", rate: "0")]), half, half])
    == "line_amount(0) 0.01, net 0.01, total 0.01"
}

test "a partial credit note can't give back too much net, even if its total fits" {
  var sold =
    issued(per_line(), [item("1", "50", rate: "0"), item("1", "100"), item("1", "-20", rate: "0")])
  if each(true, false) { sold.net = none }
  expect faults_in([sold, partial([item("-1", "50", rate: "0"), item("-1", "82")])]) == "net -2.00"
}
