// The four figures at the foot of a document.
import ./exact { Cents }

pub data Totals { discount: Cents, net: Cents, tax: Cents, total: Cents }

pub fn Totals.zero() -> Totals {
  Totals { discount: Cents.of(0), net: Cents.of(0), tax: Cents.of(0), total: Cents.of(0) }
}

pub fn Totals.plus(self, other: Totals) -> Totals {
  Totals {
    discount: @discount.plus(other.discount),
    net: @net.plus(other.net),
    tax: @tax.plus(other.tax),
    total: @total.plus(other.total),
  }
}
