// Shares a discount on a whole document among its lines.
import ./apportionment { apportion }
import ./calculation { Charge }
import ./definition
import ./exact { Fraction }
import ./ratio { Ratio }
import ./rules { Method }
import ./samples { Coupon, Discount, Item }

pub spec fn values_of(amounts: [Fraction]) -> [Ratio] { amounts.map(amount => amount.value()) }

// Returns a share for each item's charge, or no shares if there's no discount.
pub fn shares(method: Method, coupon: Coupon, items: [Item], charges: [Charge]) -> List<Fraction> {
  require charges.size == items.size
  claim result.size == if coupon.off is :no_discount { 0 } else { items.size }
  claim if every index, item in items {
    charges[index].entry() == definition.entry_for(method, item)
  } {
    values_of(result) == definition.shares_for(method, coupon, items)
  }

  if coupon.off is :no_discount { return [] }

  sign = Fraction.of(coupon.sign())
  sizes = List.filled_by(items.size, index => {
    size = charges[index].amount.times(sign)
    if items[index].is_discountable and size.sign() > 0 { size } else { Fraction.of(0) }
  })

  by_size(method, coupon.off, sizes).map(share => share.times(sign))
}

fn by_size(method: Method, off: Discount, sizes: [Fraction]) -> List<Fraction> {
  claim values_of(result) == definition.shares_by_size(method, off, values_of(sizes))

  sum = exact.sum(sizes)
  rate = rate_of(off, sum)
  match (method.share_discount, off) {
    (:exact, _) => sizes.map(size => size.times(rate))
    (:each_line, :share(_)) => sizes.map(size => size.times(rate).rounded(method.mode).exact())
    else => {
      weights = sizes.map(size => size.rounded(method.mode))  // They're whole cents already.
      apportion(sum.times(rate).rounded(method.mode), weights).map(part => part.exact())
    }
  }
}

// The part of `sum` that a discount takes off.
fn rate_of(off: Discount, sum: Fraction) -> Fraction {
  claim result.value() == definition.rate_of(off, sum.value())

  match off {
    :no_discount => Fraction.of(0)
    :share(rate) => rate
    :fixed(cents) => {
      size = cents.exact().abs()
      if size.minus(sum).sign() < 0 { size.divided_by(sum) } else { Fraction.of(1) }
    }
  }
}
