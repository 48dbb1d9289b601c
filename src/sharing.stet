// Shares a discount on a whole document among its lines.
part proofs/fair_shares

import ./apportionment { apportion, counts_of }
import ./calculation { Charge }
import ./definition
import ./exact { Cents, Fraction, Mode }
import ./ratio { Ratio, total }
import ./rules { Method }
import ./samples { DiscountTerms, Item, SharedTerms }

pub spec fn values_of(amounts: [Fraction]) -> [Ratio] { amounts.map(amount => amount.value()) }

// Returns a share for each item's charge, or no shares if there's no discount.
pub fn shares(
  method: Method,
  shared: SharedTerms,
  items: [Item],
  charges: [Charge],
) -> List<Fraction> {
  require charges.size == items.size
  claim result.size == if shared.terms is :no_discount { 0 } else { items.size }
  claim if every index, item in items {
    charges[index].entry() == definition.entry_for(method, item)
  } {
    values_of(result) == definition.shares_for(method, shared, items)
  }

  if shared.terms is :no_discount { return [] }

  sign = Fraction.of(shared.sign())
  sizes = List.filled_by(items.size, index => {
    size = charges[index].amount.times(sign)
    if items[index].is_discountable and size.sign() > 0 { size } else { Fraction.of(0) }
  })

  prove every index, item in items {
    sizes[index].value() == definition.size_of(shared, item, charges[index].amount.value())
  }

  prove if every index, item in items {
    charges[index].entry() == definition.entry_for(method, item)
  } {
    values_of(sizes) == definition.sizes_for(method, shared, items)
  }

  scaled(by_size(method, shared.terms, sizes), sign)
}

fn by_size(method: Method, terms: DiscountTerms, sizes: [Fraction]) -> List<Fraction> {
  claim values_of(result) == definition.shares_by_size(method, terms, values_of(sizes))

  sum = exact.sum(sizes)
  rate = rate_of(terms, sum)
  match (method.share_discount, terms) {
    (:exact, _) => scaled(sizes, rate)
    (:each_line, :percentage(_)) => as_fractions(rounded(scaled(sizes, rate), method.mode))
    else => {
      weights = rounded(sizes, method.mode)  // They're whole cents already.
      as_fractions(apportion(sum.times(rate).rounded(method.mode), weights))
    }
  }
}

fn scaled(amounts: [Fraction], factor: Fraction) -> List<Fraction> {
  claim values_of(result) == definition.scaled(values_of(amounts), factor.value())

  amounts.map(amount => amount.times(factor))
}

fn rounded(amounts: [Fraction], mode: Mode) -> List<Cents> {
  claim counts_of(result) == definition.in_cents(values_of(amounts), mode)

  amounts.map(amount => amount.rounded(mode))
}

fn as_fractions(amounts: [Cents]) -> List<Fraction> {
  claim values_of(result) == definition.from_cents(counts_of(amounts))

  amounts.map(amount => amount.exact())
}

// The part of `sum` that a discount takes off.
fn rate_of(terms: DiscountTerms, sum: Fraction) -> Fraction {
  claim result.value() == definition.rate_of(terms, sum.value())

  match terms {
    :no_discount => Fraction.of(0)
    :percentage(rate) => rate
    :fixed(cents) => {
      size = cents.exact().abs()
      if size.minus(sum).sign() < 0 { size.divided_by(sum) } else { Fraction.of(1) }
    }
  }
}
