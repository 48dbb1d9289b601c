// Works out the figures that a method gives for a document's items.
import ./exact { Cents, Fraction }
import ./rules { Method, TaxRate }
import ./samples { Item }

pub data LineFigures { amount: Cents, tax: Cents }
pub data Figures { lines: List<LineFigures>, net: Cents, tax: Cents, total: Cents }

// An amount after its discount, as the method taxes it and adds it up. It may hold part of a cent.
pub data Charge { amount: Fraction, tax_rate: TaxRate }

pub fn recalculate(method: Method, items: [Item]) -> Figures {
  claim result.lines.size == items.size
  claim result.net.value() + result.tax.value() == result.total.value()

  add_up(method, items.map(item => charge_for(method, item)))
}

pub fn charge_for(method: Method, item: Item) -> Charge {
  amount = discounted_amount(method, item)
  Charge {
    amount: match method.round_amounts {
      :each_line => to_cent(method, amount)
      :total => amount
    },
    tax_rate: item.tax_rate,
  }
}

pub fn add_up(method: Method, charges: [Charge]) -> Figures {
  claim result.lines.size == charges.size
  claim result.net.value() + result.tax.value() == result.total.value()

  lines = charges.map(charge => LineFigures {
    amount: charge.amount.rounded(method.mode),
    tax: rounded_tax(method, charge),
  })

  by_rate = merge_by_rate(charges)
  subtotal = exact.sum(by_rate.map(charge => charge.amount)).rounded(method.mode)
  tax = match method.round_tax {
    :each_line => exact.sum_cents(lines.map(line => line.tax))
    :each_rate => exact.sum_cents(by_rate.map(charge => rounded_tax(method, charge)))
    :total => exact.sum(by_rate.map(charge => exact_tax(method, charge))).rounded(method.tax_mode)
  }

  match method.prices {
    :exclusive => Figures { lines, net: subtotal, tax, total: subtotal.plus(tax) }
    :inclusive => Figures { lines, net: subtotal.minus(tax), tax, total: subtotal }
  }
}

fn discounted_amount(method: Method, item: Item) -> Fraction {
  full = item.quantity.times(item.unit_price)
  match (item.discount, method.round_discounts) {
    (:no_discount, _) | (_, :with_amount) | (:fixed(_), :each_unit) => item.exact_amount()
    (:fixed(off), :separately) => to_cent(method, full).minus(off.exact())
    (:share(off), :separately) => to_cent(method, full).minus(to_cent(method, full.times(off)))
    (:share(off), :each_unit) =>
      item.quantity.times(to_cent(method, item.unit_price.reduced_by(off)))
  }
}

fn to_cent(method: Method, amount: Fraction) -> Fraction { amount.rounded(method.mode).exact() }

fn exact_tax(method: Method, charge: Charge) -> Fraction {
  // At 20%, the tax is 20/100 of an amount that excludes it, and 20/120 of one that includes it.
  spec rate = charge.tax_rate.share
  spec whole = rate.bottom() + if method.prices is :inclusive { rate.top() } else { 0 }
  claim result.equals(charge.amount.top() * rate.top(), charge.amount.bottom() * whole)

  share = charge.tax_rate.share
  match method.prices {
    :exclusive => charge.amount.times(share)
    :inclusive => charge.amount.times(share).divided_by(Fraction.of(1).plus(share))
  }
}

fn rounded_tax(method: Method, charge: Charge) -> Cents {
  exact_tax(method, charge).rounded(method.tax_mode)
}

// Returns one charge for each tax code.
fn merge_by_rate(charges: [Charge]) -> List<Charge> {
  charges.group_by(charge => charge.tax_rate.code).map((_, group) => Charge {
    amount: exact.sum(group.map(charge => charge.amount)),
    tax_rate: group[0].tax_rate,
  })
}
