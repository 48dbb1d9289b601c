import ./helpers { cents, inclusive, issued, item, on_total, per_line }

fn causes_of(method: Method, document: Document) -> Text {
  misses(method, document).map(miss => "{miss.difference.figure} {miss.cause}").join(", ")
}

test "a wrong amount is carried into its tax and the totals" {
  method = each(per_line(), on_total(), inclusive())
  var document = issued(method, [item("1", "10"), item("1", "21")])
  document.lines[1].item = item("1", "20")
  expect causes_of(method, document)
    == "line_amount(1) unknown, line_tax(1) carried, net carried, tax carried, total carried"
}

test "a wrong total isn't blamed on a wrong line that doesn't account for it" {
  var document = issued(per_line(), [item("1", "21", rate: "0")])
  document.lines[0].item = item("1", "20", rate: "0")
  document.total = cents("21.01")
  expect causes_of(per_line(), document) == "line_amount(0) unknown, net carried, total unknown"
}

test "a line's wrong tax is carried only by a method that adds up the lines' taxes" {
  var document = issued(per_line(), [item("1", "10")])
  document.lines[0].tax = cents("2.01")
  document.tax = cents("2.01")
  document.total = cents("12.01")
  expect causes_of(per_line(), document) == "line_tax(0) unknown, tax carried, total carried"
  expect causes_of(on_total(), document) == "line_tax(0) unknown, tax unknown, total carried"
}

test "when prices include tax, a wrong tax is carried into the net" {
  var document = issued(inclusive(), [item("1", "12")])
  document.tax = cents("2.01")
  document.net = cents("9.99")
  expect causes_of(inclusive(), document) == "net carried, tax unknown"
}

test "misses are never all put down to each other" (
  method: Method,
  errors: [Error; 7],
  has_net: Bool,
) {
  var document = issued(method, [item("3", "1.255", off: "10%"), item("1", "0.994", rate: "5")])
  for index, edit line in document.lines {
    line.amount = line.amount.plus(Cents.of(errors[index]))
    line.tax = line.tax?.plus(Cents.of(errors[index + 2]))
  }

  document.net = if has_net { document.net?.plus(Cents.of(errors[4])) } else { none }
  document.tax = document.tax.plus(Cents.of(errors[5]))
  document.total = document.total.plus(Cents.of(errors[6]))
  expect misses(method, document).any(miss => miss.cause is not :carried)
    == not comparison.explains(method, document)
}

type Error = Int where -1 <= it <= 1
