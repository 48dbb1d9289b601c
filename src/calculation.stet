// Works out the figures that a method gives for a document's items.
part proofs/grouping

import ./definition {
  Entry, less_share, less_shares, tax_fraction, tax_on, tax_rounded_by_rate, tax_rounded_once,
}
import ./exact { Cents, Fraction }
import ./ratio { Ratio, total }
import ./rules { Method, TaxRate }
import ./samples { Item, SharedTerms }
import ./sharing { values_of }
import ./totals { Totals }

pub data LineFigures { amount: Cents, share: Cents, tax: Cents }
pub data Figures { lines: List<LineFigures>, totals: Totals }

// An amount after its discount, as the method taxes it and adds it up. It may hold part of a cent.
pub data Charge { amount: Fraction, tax_rate: TaxRate }

pub spec fn Charge.entry(self) -> Entry { Entry { amount: @amount.value(), tax_rate: @tax_rate } }

pub spec fn entries_of(charges: [Charge]) -> [Entry] { charges.map(charge => charge.entry()) }

pub fn recalculate(method: Method, shared: SharedTerms, items: [Item]) -> Figures {
  claim definition.gives(method, shared, items, result)
  claim result.lines.size == items.size
  claim result.totals.net.value() + result.totals.tax.value() == result.totals.total.value()

  charges = items.map(item => charge_for(method, item))
  prove every index, item in items { charges[index].entry() == definition.entry_for(method, item) }
  prove entries_of(charges) == items.map(item => definition.entry_for(method, item))
  shares = sharing.shares(method, shared, items, charges)
  add_up(method, charges, shares)
}

pub fn charge_for(method: Method, item: Item) -> Charge {
  claim result.entry() == definition.entry_for(method, item)

  amount = discounted_amount(method, item)
  Charge {
    amount: match method.round_amounts {
      :each_line => to_cent(method, amount)
      :total => amount
    },
    tax_rate: item.tax_rate,
  }
}

// `shares` is empty if the document has no discount.
pub fn add_up(method: Method, take charges: List<Charge>, shares: [Fraction]) -> Figures {
  require shares.size <= charges.size
  claim definition.adds_up_to(method, entries_of(old charges), values_of(shares), result)
  claim result.lines.size == (old charges).size
  claim result.totals.net.value() + result.totals.tax.value() == result.totals.total.value()

  lines =
    List.filled_by(charges.size, index => line_figures(method, charges[index], shares.get(index)))
  taxed = take_off(charges, shares)
  proof lines_add_up(method, lines, entries_of(taxed))
  sums = totals_for(method, taxed, lines, discount: exact.sum(shares).rounded(method.mode))
  Figures { lines, totals: sums }
}

fn take_off(take charges: List<Charge>, shares: [Fraction]) -> List<Charge> {
  require shares.size <= charges.size
  claim entries_of(result) == less_shares(entries_of(old charges), values_of(shares))

  spec taxed = less_shares(entries_of(charges), values_of(shares))
  for index, share in shares {
    invariant every at, charge in charges {
      if at < index { charge.entry() == taxed[at] } else { charge == (old charges)[at] }
    }

    charges[index] = charges[index].less(share)
  }

  charges
}

pub fn Charge.less(self, share: Fraction) -> Charge {
  claim result.entry() == less_share(@entry(), share.value())

  Charge { amount: @amount.minus(share), tax_rate: @tax_rate }
}

// The amount is shown before the share, and taxed after it.
pub fn line_figures(method: Method, charge: Charge, share: Fraction?) -> LineFigures {
  claim result.amount.value() == charge.entry().amount.rounded(method.mode)
  claim result.share.value() == definition.shown(method, share?.value())
  claim result.tax.value()
    == tax_on(method, less_share(charge.entry(), share?.value())).rounded(method.tax_mode)

  amount = charge.amount.rounded(method.mode)
  own_share = share
    else return LineFigures { amount, share: Cents.of(0), tax: rounded_tax(method, charge) }
  LineFigures {
    amount,
    share: own_share.rounded(method.mode),
    tax: rounded_tax(method, charge.less(own_share)),
  }
}

// The tax is the sum of the lines' if the method rounds each, and otherwise comes from the charges.
pub fn totals_for(
  method: Method,
  charges: [Charge],
  lines: [LineFigures],
  take discount: Cents,
) -> Totals {
  claim result.discount == discount
  claim (if method.prices is :inclusive { result.total } else { result.net }).value()
    == total(entries_of(charges).map(entry => entry.amount)).rounded(method.mode)
  claim result.tax.value()
    == if method.round_tax is :each_line {
      lines.map(line => line.tax).sum(tax => tax.value())
    } else {
      definition.document_tax(method, entries_of(charges))
    }

  claim result.net.value() + result.tax.value() == result.total.value()

  by_rate = merge_by_rate(charges)
  proof merging_keeps_sums(method, entries_of(by_rate), entries_of(charges))
  subtotal = total_amount(by_rate).rounded(method.mode)
  tax = match method.round_tax {
    :each_line => exact.sum_cents(lines.map(line => line.tax))
    :each_rate => tax_rounded_on_each(method, by_rate)
    :total => total_tax(method, by_rate).rounded(method.tax_mode)
  }

  match method.prices {
    :exclusive => Totals { discount, net: subtotal, tax, total: subtotal.plus(tax) }
    :inclusive => Totals { discount, net: subtotal.minus(tax), tax, total: subtotal }
  }
}

fn discounted_amount(method: Method, item: Item) -> Fraction {
  claim result.value() == definition.after_discount(method, item)

  full = item.quantity.times(item.unit_price)
  match (item.discount_terms, method.round_discounts) {
    (:no_discount, _) | (_, :with_amount) | (:fixed(_), :each_unit) => item.exact_amount()
    (:fixed(cents), :separately) => to_cent(method, full).minus(cents.exact())
    (:percentage(rate), :separately) =>
      to_cent(method, full).minus(to_cent(method, full.times(rate)))
    (:percentage(rate), :each_unit) =>
      item.quantity.times(to_cent(method, item.unit_price.reduced_by(rate)))
  }
}

fn to_cent(method: Method, amount: Fraction) -> Fraction { amount.rounded(method.mode).exact() }

fn exact_tax(method: Method, charge: Charge) -> Fraction {
  // At 20%, the tax is 20/100 of an amount that excludes it, and 20/120 of one that includes it.
  spec rate = charge.tax_rate.fraction
  spec whole = rate.bottom() + if method.prices is :inclusive { rate.top() } else { 0 }
  claim result.equals(charge.amount.top() * rate.top(), charge.amount.bottom() * whole)
  claim result.value() == tax_on(method, charge.entry())

  fraction = charge.tax_rate.fraction
  match method.prices {
    :exclusive => charge.amount.times(fraction)
    :inclusive => {
      with_tax = Fraction.of(1).plus(fraction)
      proof ratio.division_associates(charge.amount.value(), fraction.value(), with_tax.value())
      charge.amount.times(fraction).divided_by(with_tax)
    }
  }
}

fn rounded_tax(method: Method, charge: Charge) -> Cents {
  claim result.value() == tax_on(method, charge.entry()).rounded(method.tax_mode)

  exact_tax(method, charge).rounded(method.tax_mode)
}

fn tax_rounded_on_each(method: Method, charges: [Charge]) -> Cents {
  claim result.value()
    == entries_of(charges).sum(entry => tax_on(method, entry).rounded(method.tax_mode))

  taxes = charges.map(charge => rounded_tax(method, charge))
  prove every index, entry in entries_of(charges) {
    taxes[index].value() == tax_on(method, entry).rounded(method.tax_mode)
  }

  exact.sum_cents(taxes)
}

fn total_tax(method: Method, charges: [Charge]) -> Fraction {
  claim result.value() == total(entries_of(charges).map(entry => tax_on(method, entry)))

  taxes = charges.map(charge => exact_tax(method, charge))
  prove taxes.map(tax => tax.value()) == entries_of(charges).map(entry => tax_on(method, entry))
  exact.sum(taxes)
}

fn total_amount(charges: [Charge]) -> Fraction {
  claim result.value() == total(entries_of(charges).map(entry => entry.amount))

  amounts = charges.map(charge => charge.amount)
  prove amounts.map(amount => amount.value()) == entries_of(charges).map(entry => entry.amount)
  exact.sum(amounts)
}

// Returns one charge for each tax code, since a code has just one rate.
fn merge_by_rate(charges: [Charge]) -> List<Charge> {
  claim is_merged(entries_of(result), entries_of(charges))

  spec entries = entries_of(charges)
  var groups = Map<TaxRate, List<Fraction>>()
  for index, charge in charges {
    invariant every done in entries[..index] { groups.has(done.tax_rate) }
    invariant every rate, amounts in groups {
      total_of(amounts) == amount_at(entries[..index], rate)
    }

    proof one_more_entry(entries, index)
    prove entries[index] == charge.entry()
    prove groups.has(charge.tax_rate) or not has_rate(entries[..index], charge.tax_rate)
    edit amounts = groups.get_or_insert(charge.tax_rate, [])
    prove total_of(amounts) == amount_at(entries[..index], charge.tax_rate)
    proof one_more_amount(amounts, charge.amount)
    amounts.push(charge.amount)
    prove total_of(amounts) == amount_at(entries[..=index], charge.tax_rate)
  }

  prove entries[..charges.size] == entries
  merged = groups.map((tax_rate, amounts) => Charge { amount: exact.sum(amounts), tax_rate })
  prove every index, pair in groups.entry_list() {
    entries_of(merged)[index] == Entry { amount: total_of(pair.value), tax_rate: pair.key }
  }

  merged
}
