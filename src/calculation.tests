import ./exact { Mode }
import ./helpers { inclusive, item, on_total, per_line, unrounded }
import ./rules { AmountRounding, DiscountRounding, Prices, TaxRounding }

fn totals(method: Method, items: [Item]) -> Text {
  figures = recalculate(method, items)
  "{figures.net} + {figures.tax} = {figures.total}"
}

// The examples were worked out by hand.
test "tax is rounded on each line, for each rate or on the total" {
  // The exact taxes are 0.206, 0.206, 0.206 and 0.055.
  items = [item("1", "1.03"), item("1", "1.03"), item("1", "1.03"), item("1", "1.10", rate: "5")]
  expect totals(per_line(), items) == "4.19 + 0.69 = 4.88"
  expect totals(Method { ..per_line(), round_tax: :each_rate }, items) == "4.19 + 0.68 = 4.87"
  expect totals(on_total(), items) == "4.19 + 0.67 = 4.86"
}

test "tax is taken out of prices that include it" {
  // The exact taxes are 1.665 and 0.476190…
  items = [item("1", "9.99"), item("1", "10", rate: "5")]
  expect totals(inclusive(), items) == "17.84 + 2.15 = 19.99"
  expect totals(Method { ..inclusive(), round_tax: :total }, items) == "17.85 + 2.14 = 19.99"
  expect totals(Method { ..inclusive(), tax_mode: :down }, items) == "17.86 + 2.13 = 19.99"
}

test "parts of a cent are dropped on each line, or carried to the total" {
  items = [item("1", "1.004"), item("1", "1.004")]
  expect totals(on_total(), items) == "2.00 + 0.40 = 2.40"
  expect totals(unrounded(), items) == "2.01 + 0.40 = 2.41"
}

test "a discount is rounded with the amount, separately or on each unit" {
  // 10% of 3.75 is 0.375, and of 1.25 it's 0.125.
  (round_discounts, expected) = each(
    (DiscountRounding.with_amount, "3.38"),
    (DiscountRounding.separately, "3.37"),
    (DiscountRounding.each_unit, "3.39"),
  )
  method = Method { ..per_line(), round_discounts }
  expect "{recalculate(method, [item("3", "1.25", off: "10%")]).net}" == expected
  expect "{recalculate(method, [item("3", "1.25", off: "0.50")]).net}" == "3.25"
}

// The model counts in fixed fractions of a cent, and shares no arithmetic with the code.
type Tenths = Int where -50 <= it <= 50
type Mills = Int where -3000 <= it <= 30_000
type Percent = Int where 1 <= it <= 100
type PlainDiscount = nothing | percent(Percent) | cents(i8)

table Rate      | percent: Int {
  zero          | 0
  reduced       | 5
  standard      | 20
  also_standard | 20
  high          | 25
}

data PlainItem { quantity: Tenths, price: Mills, discount: PlainDiscount, rate: Rate }

const parts_per_cent = 10_000  // Enough for tenths times mills times a percentage.
const tax_scale = 21_000       // A multiple of 100, and of 100 plus each rate.

fn model_round(parts: Int, per_cent: Int, mode: Mode) -> Int {
  whole = parts.abs() / per_cent
  twice_rest = 2 * (parts.abs() % per_cent)
  goes_up = match mode {
    :half_up => twice_rest >= per_cent
    :half_down => twice_rest > per_cent
    :half_even => twice_rest > per_cent or (twice_rest == per_cent and whole % 2 == 1)
    :up => twice_rest > 0
    :down => false
  }

  parts.sign() * if goes_up { whole + 1 } else { whole }
}

fn model_snap(parts: Int, mode: Mode) -> Int {
  model_round(parts, parts_per_cent, mode) * parts_per_cent
}

fn model_amount(method: Method, plain: PlainItem) -> Int {
  var amount = plain.quantity * plain.price * 100
  off = match plain.discount {
    :nothing => 0
    :percent(percent) => plain.quantity * plain.price * percent
    :cents(count) => Int(count) * parts_per_cent
  }

  if method.round_discounts is :separately and plain.discount is not :nothing {
    amount = model_snap(amount, method.mode) - model_snap(off, method.mode)
  } else if method.round_discounts is :each_unit and plain.discount is :percent(percent) {
    amount = model_snap(plain.price * (100 - percent) * 10, method.mode) * plain.quantity / 10
  } else {
    amount -= off
  }

  if method.round_amounts is :each_line { model_snap(amount, method.mode) } else { amount }
}

// Rounds the tax on these items once.
fn model_tax(method: Method, items: [PlainItem]) -> Int {
  parts = items.sum(plain => {
    base = if method.prices is :inclusive { 100 + plain.rate.percent } else { 100 }
    model_amount(method, plain) * plain.rate.percent * (tax_scale / base)
  })

  model_round(parts, parts_per_cent * tax_scale, method.tax_mode)
}

fn model(method: Method, items: [PlainItem]) -> Figures {
  lines = items.map(plain => LineFigures {
    amount: Cents.of(model_round(model_amount(method, plain), parts_per_cent, method.mode)),
    tax: Cents.of(model_tax(method, [plain])),
  })

  sum = model_round(items.sum(plain => model_amount(method, plain)), parts_per_cent, method.mode)
  tax = match method.round_tax {
    :each_line => items.sum(plain => model_tax(method, [plain]))
    :each_rate => Rate.all.sum(rate => model_tax(method, items.filter(plain => plain.rate == rate)))
    :total => model_tax(method, items)
  }

  net = if method.prices is :inclusive { sum - tax } else { sum }
  Figures { lines, net: Cents.of(net), tax: Cents.of(tax), total: Cents.of(net + tax) }
}

// A sign of -1 gives the item as it would be on a credit note.
fn PlainItem.item(self, sign: Int = 1) -> Item {
  Item {
    quantity: Fraction.of(sign * @quantity, 10),
    unit_price: Fraction.of(@price, 1000),
    discount: match @discount {
      :nothing => :no_discount
      :percent(percent) => :share(Fraction.of(percent, 100))
      :cents(count) => :fixed(Cents.of(sign * Int(count)))
    },
    tax_rate: TaxRate { code: @rate.name, share: Fraction.of(@rate.percent, 100) },
  }
}

test "every method agrees with a plain model" (method: Method, items: List<PlainItem>) {
  expect recalculate(method, items.map(plain => plain.item())) == model(method, items)
}

test "negative quantities reverse every total" (method: Method, items: List<PlainItem>) {
  sold = recalculate(method, items.map(plain => plain.item()))
  returned = recalculate(method, items.map(plain => plain.item(-1)))
  expect sold.net.plus(returned.net) == Cents.of(0)
  expect sold.tax.plus(returned.tax) == Cents.of(0)
  expect sold.total.plus(returned.total) == Cents.of(0)
}
