// Short ways to write methods and samples in tests.
import ./calculation
import ./exact { Cents, Fraction }
import ./rules { Method, TaxRate }
import ./samples { DiscountTerms, Document, Item, Line, SharedTerms }

pub fn number(text: Str) -> Fraction { Fraction.read(text) else panic("the test gives a number") }

pub fn cents(text: Str) -> Cents {
  number(text).whole_cents() else panic("the test gives cents")
}

pub fn percent(text: Str) -> Fraction { number(text).times(Fraction.of(1, 100)) }

// A mill is a tenth of a cent.
pub fn price_in_mills(mills: Size) -> Text { "{mills / 1000}.{(mills % 1000).zero_pad(3)}" }

pub fn per_line() -> Method {
  Method {
    name: "per line",
    prices: :exclusive,
    round_tax: :each_line,
    round_amounts: :each_line,
    round_discounts: :with_amount,
    share_discount: :largest_remainder,
    mode: :half_up,
    tax_mode: :half_up,
  }
}

pub fn on_total() -> Method { Method { ..per_line(), name: "on total", round_tax: :total } }

pub fn unrounded() -> Method {
  Method { ..on_total(), round_amounts: :total, share_discount: :exact }
}

pub fn inclusive() -> Method {
  Method { ..per_line(), name: "inclusive", prices: :inclusive }
}

pub fn three_methods() -> List<Method> { [per_line(), on_total(), inclusive()] }

// `terms` is a percentage such as "10%", or an amount such as "1.50".
pub fn terms_of(terms: Str) -> DiscountTerms {
  if terms.is_empty() {
    :no_discount
  } else if terms.strip_suffix("%") is some(rate) {
    :percentage(percent(rate))
  } else {
    :fixed(cents(terms))
  }
}

// The rate is its own tax code.
pub fn item(quantity: Str, unit_price: Str, terms: Str = "", rate: Str = "20") -> Item {
  Item {
    quantity: number(quantity),
    unit_price: number(unit_price),
    discount_terms: terms_of(terms),
    tax_rate: TaxRate { code: rate, fraction: percent(rate) },
  }
}

// Returns the document that an add-on which follows this method would issue.
pub fn issued(
  method: Method,
  items: [Item],
  id: Str = "A",
  terms: Str = "",
  credits: Text? = none,
) -> Document {
  shared = SharedTerms { terms: terms_of(terms), is_credit: credits is not none }
  figures = calculation.recalculate(method, shared, items)
  lines = List.filled_by(items.size, index => Line {
    description: none,
    item: items[index],
    amount: figures.lines[index].amount,
    discount_share: if terms.is_empty() { none } else { figures.lines[index].share },
    tax: figures.lines[index].tax,
  })

  Document {
    id,
    credits,
    discount_terms: shared.terms,
    lines,
    discount: if terms.is_empty() { none } else { figures.totals.discount },
    net: figures.totals.net,
    tax: figures.totals.tax,
    total: figures.totals.total,
  }
}

// The tax is 0.63 if it's rounded on each line, and 0.62 if it's rounded on the total.
pub fn telling_items() -> List<Item> { List.filled(3, item("1", "1.03")) }

// Returns a credit note for the invoice "A".
pub fn credit_note(items: [Item], method: Method = per_line(), terms: Str = "") -> Document {
  issued(method, items, id: "C", terms, credits: "A")
}

pub fn partial(items: [Item], method: Method = per_line(), terms: Str = "") -> Document {
  Document { ..credit_note(items, method, terms), is_partial: true }
}

// A return of 3 x 1.03, one unit at a time. The tax is 0.62, and a unit's is usually 0.21. The last
// note takes the 0.20 that's left after two usual ones.
pub data Thirds { invoice: Document, usual: Document, last: Document }

pub fn return_in_thirds() -> Thirds {
  usual = partial([item("-1", "1.03")])
  var last = Document { ..usual, tax: cents("-0.20"), total: cents("-1.23") }
  last.lines[0].tax = cents("-0.20")
  Thirds { invoice: issued(per_line(), [item("3", "1.03")]), usual, last }
}
