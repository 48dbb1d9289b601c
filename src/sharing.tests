import ./calculation { charge_for }
import ./helpers { item, per_line, terms_of }
import ./rules { Sharing }

fn shares_of(method: Method, shared: SharedTerms, items: [Item]) -> List<Fraction> {
  shares(method, shared, items, items.map(sold => charge_for(method, sold)))
}

fn in_cents(method: Method, shared: SharedTerms, items: [Item]) -> Text {
  shares_of(method, shared, items)
    .map(share => "{share.times(Fraction.of(100)).rounded(:half_up)}".replace(".00", ""))
    .join(" ")
}

test "a percentage and an amount are each shared as the method says" {
  (share_discount, of_percentage, of_amount) = each(
    (Sharing.largest_remainder, "101 101 100", "34 33 33"),
    (Sharing.each_line, "101 101 101", "34 33 33"),
    (Sharing.exact, "100.50 100.50 100.50", "33.33 33.33 33.33"),
  )
  method = Method { ..per_line(), share_discount }
  items = List.filled(3, item("1", "10.05"))
  expect in_cents(method, SharedTerms { terms: terms_of("10%") }, items) == of_percentage
  expect in_cents(method, SharedTerms { terms: terms_of("1.00") }, items) == of_amount
}

test "the discount is rounded by the method's mode before it's shared" {
  // The shares of 2 cents are 0.18 and 1.82, though those of 1.1 would be 0.1 and 1.
  items = [item("1", "0.01"), item("1", "0.10")]
  expect in_cents(Method { ..per_line(), mode: :up }, SharedTerms { terms: terms_of("10%") }, items)
    == "0 2"
}

test "only discountable lines that go the document's way take part, up to their sum" (
  method: Method,
) {
  kept = [item("1", "7"), item("-1", "7")].map(sold => Item { ..sold, is_discountable: false })
  items = kept + [item("1", "8"), item("-1", "3"), item("1", "0")]
  expect in_cents(method, SharedTerms { terms: terms_of("10.00") }, items) == "0 0 800 0 0"
  expect in_cents(method, SharedTerms { terms: terms_of("-10.00"), is_credit: true }, items)
    == "0 0 0 -300 0"
  expect in_cents(method, SharedTerms { terms: terms_of(each("10.00", "10%")) }, kept) == "0 0"
}

type Mills = Int where -20 <= it <= 90
type Percent = Int where 1 <= it <= 100

test "no share is below zero or above its line" (
  method: Method,
  prices: List<Mills>,
  size: Percent,
  is_fixed: Bool,
) {
  items = prices.map(mills => Item { ..item("1", "0"), unit_price: Fraction.of(mills, 1000) })
  shared = SharedTerms {
    terms: if is_fixed { :fixed(Cents.of(size)) } else { terms_of("{size}%") },
  }

  for index, share in shares_of(method, shared, items) {
    left = charge_for(method, items[index]).amount.minus(share)
    expect share.sign() == 0 or (share.sign() > 0 and left.sign() >= 0)
  }
}
