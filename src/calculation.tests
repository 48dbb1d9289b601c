import ./exact { Mode }
import ./helpers { inclusive, item, on_total, per_line, unrounded }
import ./rules { DiscountRounding }

fn outline(method: Method, items: [Item]) -> Text {
  sums = recalculate(method, SharedTerms {}, items).totals
  "{sums.net} + {sums.tax} = {sums.total}"
}

// The examples were worked out by hand.
test "tax is rounded on each line, for each rate or on the total" {
  // The exact taxes are 0.206, 0.206, 0.206 and 0.055.
  items = [item("1", "1.03"), item("1", "1.03"), item("1", "1.03"), item("1", "1.10", rate: "5")]
  expect outline(per_line(), items) == "4.19 + 0.69 = 4.88"
  expect outline(Method { ..per_line(), round_tax: :each_rate }, items) == "4.19 + 0.68 = 4.87"
  expect outline(on_total(), items) == "4.19 + 0.67 = 4.86"
}

test "tax is taken out of prices that include it" {
  // The exact taxes are 1.665 and 0.476190…
  items = [item("1", "9.99"), item("1", "10", rate: "5")]
  expect outline(inclusive(), items) == "17.84 + 2.15 = 19.99"
  expect outline(Method { ..inclusive(), round_tax: :total }, items) == "17.85 + 2.14 = 19.99"
  expect outline(Method { ..inclusive(), tax_mode: :down }, items) == "17.86 + 2.13 = 19.99"
}

test "parts of a cent are dropped on each line, or carried to the total" {
  items = [item("1", "1.004"), item("1", "1.004")]
  expect outline(on_total(), items) == "2.00 + 0.40 = 2.40"
  expect outline(unrounded(), items) == "2.01 + 0.40 = 2.41"
}

test "a discount is rounded with the amount, separately or on each unit" {
  // 10% of 3.75 is 0.375, and of 1.25 it's 0.125.
  (round_discounts, expected) = each(
    (DiscountRounding.with_amount, "3.38"),
    (DiscountRounding.separately, "3.37"),
    (DiscountRounding.each_unit, "3.39"),
  )
  method = Method { ..per_line(), round_discounts }
  expect "{recalculate(method, SharedTerms {}, [item("3", "1.25", terms: "10%")]).totals.net}"
    == expected
  expect "{recalculate(method, SharedTerms {}, [item("3", "1.25", terms: "0.50")]).totals.net}"
    == "3.25"
}

// The model counts in fixed fractions of a cent, and shares no arithmetic with the code.
type Tenths = Int where -50 <= it <= 50
type Mills = Int where -3000 <= it <= 30_000
type Percent = Int where 1 <= it <= 100
type PlainTerms = nothing | percent(Percent) | cents(i8)

table Rate      | percent: Int {
  zero          | 0
  reduced       | 5
  standard      | 20
  also_standard | 20
  high          | 25
}

data PlainItem {
  quantity: Tenths,
  price: Mills,
  terms: PlainTerms,
  rate: Rate,
  is_discountable: Bool,
}

const parts_per_cent = 10_000  // Enough for tenths times mills times a percentage.
const tax_scale = 21_000       // A multiple of 100, and of 100 plus each rate.

fn model_round(parts: i128, per_cent: i128, mode: Mode) -> Int {
  whole = Int(parts.abs() / per_cent)
  twice_rest = 2 * (parts.abs() % per_cent)
  goes_up = match mode {
    :half_up => twice_rest >= per_cent
    :half_down => twice_rest > per_cent
    :half_even => twice_rest > per_cent or (twice_rest == per_cent and whole % 2 == 1)
    :up => twice_rest > 0
    :down => false
  }

  Int(parts.sign()) * if goes_up { whole + 1 } else { whole }
}

fn model_snap(parts: Int, mode: Mode) -> Int {
  model_round(parts, parts_per_cent, mode) * parts_per_cent
}

fn model_amount(method: Method, plain: PlainItem) -> Int {
  var amount = plain.quantity * plain.price * 100
  saving = match plain.terms {
    :nothing => 0
    :percent(percent) => plain.quantity * plain.price * percent
    :cents(count) => Int(count) * parts_per_cent
  }

  if method.round_discounts is :separately and plain.terms is not :nothing {
    amount = model_snap(amount, method.mode) - model_snap(saving, method.mode)
  } else if method.round_discounts is :each_unit and plain.terms is :percent(percent) {
    amount = model_snap(plain.price * (100 - percent) * 10, method.mode) * plain.quantity / 10
  } else {
    amount -= saving
  }

  if method.round_amounts is :each_line { model_snap(amount, method.mode) } else { amount }
}

// Returns each line's share times `scale`, and then that scale, which keeps exact shares whole.
fn model_shares(method: Method, terms: PlainTerms, sizes: [Int]) -> (List<Int>, Int) {
  sum = sizes.sum()
  whole = match terms {
    :nothing => 0
    :percent(percent) => sum * percent / 100
    :cents(count) => min(Int(count).abs() * parts_per_cent, sum)
  }

  if sum == 0 { return (sizes, 1) }
  match (method.share_discount, terms) {
    (:exact, :percent(percent)) => (sizes.map(size => size * percent), 100)
    (:exact, _) => (sizes.map(size => size * whole), sum)
    (:each_line, :percent(percent)) =>
      (sizes.map(size => model_snap(size * percent / 100, method.mode)), 1)
    else => {
      cents = model_round(whole, parts_per_cent, method.mode)
      var shares = sizes.map(size => cents * size / sum)
      var rests = sizes.map(size => cents * size % sum)
      while shares.sum() < cents {
        index = rests.find_max_by(rest => rest) else panic("there's a line")
        shares[index] += 1
        rests[index] = 0
      }

      (shares.map(share => share * parts_per_cent), 1)
    }
  }
}

// An amount less its share, times the shares' scale.
data PlainCharge { amount: Int, rate: Rate }

// Rounds the tax on these charges once.
fn model_tax(method: Method, charges: [PlainCharge], scale: Int) -> Int {
  var parts = i128(0)
  for charge in charges {
    base = if method.prices is :inclusive { 100 + charge.rate.percent } else { 100 }
    parts += i128(charge.amount) * charge.rate.percent * (tax_scale / base)
  }

  model_round(parts, i128(scale) * parts_per_cent * tax_scale, method.tax_mode)
}

fn model(method: Method, terms: PlainTerms, items: [PlainItem]) -> Figures {
  sizes =
    items.map(plain => if plain.is_discountable { max(model_amount(method, plain), 0) } else { 0 })
  (shares, scale) = model_shares(method, terms, sizes)
  charges = List.filled_by(items.size, index => PlainCharge {
    amount: model_amount(method, items[index]) * scale - shares[index],
    rate: items[index].rate,
  })

  lines = List.filled_by(items.size, index => LineFigures {
    amount: Cents.of(model_round(model_amount(method, items[index]), parts_per_cent, method.mode)),
    share: Cents.of(model_round(shares[index], scale * parts_per_cent, method.mode)),
    tax: Cents.of(model_tax(method, [charges[index]], scale)),
  })

  discount = Cents.of(model_round(shares.sum(), scale * parts_per_cent, method.mode))
  sum = model_round(charges.sum(charge => charge.amount), scale * parts_per_cent, method.mode)
  tax = match method.round_tax {
    :each_line => charges.sum(charge => model_tax(method, [charge], scale))
    :each_rate =>
      Rate.all.sum(rate => model_tax(method, charges.filter(charge => charge.rate == rate), scale))
    :total => model_tax(method, charges, scale)
  }

  net = if method.prices is :inclusive { sum - tax } else { sum }
  Figures {
    lines,
    totals: Totals { discount, net: Cents.of(net), tax: Cents.of(tax), total: Cents.of(net + tax) },
  }
}

// A sign of -1 gives the item as it would be on a credit note.
fn PlainItem.item(self, sign: Int = 1) -> Item {
  Item {
    quantity: Fraction.of(sign * @quantity, 10),
    unit_price: Fraction.of(@price, 1000),
    discount_terms: @terms.signed(sign),
    tax_rate: TaxRate { code: @rate.name, fraction: Fraction.of(@rate.percent, 100) },
    is_discountable: @is_discountable,
  }
}

fn PlainTerms.signed(self, sign: Int) -> samples.DiscountTerms {
  match self {
    :nothing => :no_discount
    :percent(percent) => :percentage(Fraction.of(percent, 100))
    :cents(count) => :fixed(Cents.of(sign * Int(count)))
  }
}

fn figures_of(method: Method, terms: PlainTerms, items: [PlainItem], sign: Int = 1) -> Figures {
  shared = SharedTerms { terms: terms.signed(sign), is_credit: sign < 0 }
  recalculate(method, shared, items.map(plain => plain.item(sign)))
}

test "every method agrees with a plain model" (
  method: Method,
  terms: PlainTerms,
  items: List<PlainItem>,
) {
  expect figures_of(method, terms, items) == model(method, terms, items)
}

test "negative quantities reverse every total" (
  method: Method,
  terms: PlainTerms,
  items: List<PlainItem>,
) {
  sold = figures_of(method, terms, items).totals
  returned = figures_of(method, terms, items, sign: -1).totals
  expect sold.discount.plus(returned.discount) == Cents.of(0)
  expect sold.net.plus(returned.net) == Cents.of(0)
  expect sold.tax.plus(returned.tax) == Cents.of(0)
  expect sold.total.plus(returned.total) == Cents.of(0)
}
