// What each method means, in rational numbers, as README.md describes it. calculation.stet is
// proved to give these figures, so the only roundings are the ones that are written here.
import ./calculation { Figures }
import ./comparison { Figure }
import ./exact { Mode }
import ./ratio { Ratio, total }
import ./rules { Method, TaxRate }
import ./samples { DiscountTerms, Document, Item, SharedTerms }

// A line's amount after its discount, as the method taxes it and adds it up.
pub spec data Entry { amount: Ratio, tax_rate: TaxRate }

// The number of cents that the method gives for one of a document's figures.
pub spec fn figure_at(method: Method, document: Document, figure: Figure) -> Int? {
  opaque
  entries = document.lines.map(line => entry_for(method, line.item))
  shares = shares_in(method, document)
  taxed = less_shares(entries, shares)
  subtotal = total(taxed.map(entry => entry.amount)).rounded(method.mode)
  tax = document_tax(method, taxed)
  match figure {
    :line_amount(index) => (try entries.get(index)).amount.rounded(method.mode)
    :line_share(index) => if index < entries.size { shown(method, shares.get(index)) } else { none }
    :line_tax(index) => tax_on(method, try taxed.get(index)).rounded(method.tax_mode)
    :discount => total(shares).rounded(method.mode)
    :net => if method.prices is :inclusive { subtotal - tax } else { subtotal }
    :tax => tax
    :total => if method.prices is :inclusive { subtotal } else { subtotal + tax }
  }
}

pub spec fn gives(method: Method, shared: SharedTerms, items: [Item], figures: Figures) -> Bool {
  entries = items.map(item => entry_for(method, item))
  adds_up_to(method, entries, shares_for(method, shared, items), figures)
}

pub spec fn entry_for(method: Method, item: Item) -> Entry {
  opaque
  amount = after_discount(method, item)
  Entry {
    amount: if method.round_amounts is :each_line { to_cent(method, amount) } else { amount },
    tax_rate: item.tax_rate,
  }
}

pub spec fn after_discount(method: Method, item: Item) -> Ratio {
  quantity = item.quantity.value()
  price = item.unit_price.value()
  full = quantity.times(price)
  match (method.round_discounts, item.discount_terms) {
    (:separately, :percentage(rate)) =>
      to_cent(method, full).minus(to_cent(method, full.times(rate.value())))
    (:separately, :fixed(cents)) => to_cent(method, full).minus(Ratio.of(cents.value(), 100))
    (:each_unit, :percentage(rate)) =>
      quantity.times(to_cent(method, price.times(Ratio.of(1, 1).minus(rate.value()))))
    else => item.value()
  }
}

pub spec fn shares_in(method: Method, document: Document) -> [Ratio] {
  shared = SharedTerms { terms: document.discount_terms, is_credit: document.credits is not none }
  shares_for(method, shared, document.lines.map(line => line.item))
}

// Each line's share of the document's discount. There are none if it has no discount.
pub spec fn shares_for(method: Method, shared: SharedTerms, items: [Item]) -> [Ratio] {
  opaque

  claim result.size == if shared.terms is :no_discount { 0 } else { items.size }

  if shared.terms is :no_discount { return [] }
  scaled(shares_by_size(method, shared.terms, sizes_for(method, shared, items)), sign_of(shared))
}

pub spec fn sizes_for(method: Method, shared: SharedTerms, items: [Item]) -> [Ratio] {
  items.map(item => size_of(shared, item, entry_for(method, item).amount))
}

pub spec fn sign_of(shared: SharedTerms) -> Ratio {
  Ratio.of(if shared.is_credit { -1 } else { 1 }, 1)
}

// The size of a line's amount if it takes part in the discount, and otherwise zero.
pub spec fn size_of(shared: SharedTerms, item: Item, amount: Ratio) -> Ratio {
  size = amount.times(sign_of(shared))
  if item.is_discountable and size.top > 0 { size } else { Ratio.of(0, 1) }
}

pub spec fn shares_by_size(method: Method, terms: DiscountTerms, sizes: [Ratio]) -> [Ratio] {
  claim result.size == sizes.size

  rate = rate_of(terms, total(sizes))
  match (method.share_discount, terms) {
    (:exact, _) => scaled(sizes, rate)
    (:each_line, :percentage(_)) => from_cents(in_cents(scaled(sizes, rate), method.mode))
    else => {
      weights = in_cents(sizes, method.mode)  // They're whole cents already.
      from_cents(apportioned(total(sizes).times(rate).rounded(method.mode), weights))
    }
  }
}

pub spec fn scaled(amounts: [Ratio], factor: Ratio) -> [Ratio] {
  amounts.map(amount => amount.times(factor))
}

pub spec fn in_cents(amounts: [Ratio], mode: Mode) -> [Int] {
  amounts.map(amount => amount.rounded(mode))
}

pub spec fn from_cents(counts: [Int]) -> [Ratio] { counts.map(count => Ratio.of(count, 100)) }

// The part of `sum` that a discount takes off. A fixed one takes at most all of it.
pub spec fn rate_of(terms: DiscountTerms, sum: Ratio) -> Ratio {
  match terms {
    :no_discount => Ratio.of(0, 1)
    :percentage(rate) => rate.value()
    :fixed(cents) => {
      size = Ratio.of(cents.value(), 100).abs()
      if size.minus(sum).top < 0 { size.divided_by(sum) } else { Ratio.of(1, 1) }
    }
  }
}

pub spec fn apportioned(cents: Int, weights: [Int]) -> [Int] {
  claim result.size == weights.size
  claim every index, part in result { part == part_at(cents, weights, index) }

  range_list(0, weights.size).map(index => part_at(cents, weights, index))
}

// One weight's part of `cents`. It's rounded down, and gets a spare cent if its turn comes.
pub spec fn part_at(cents: Int, weights: [Int], index: Int) -> Int {
  opaque
  if weights.sum() <= 0 { return 0 }

  floors = floors_of(cents, weights)
  is_lucky = turn_of(remainders_of(cents, weights), index) < cents - floors.sum()
  (floors.get(index) else 0) + if is_lucky { 1 } else { 0 }
}

pub spec fn floors_of(cents: Int, weights: [Int]) -> [Int] {
  whole = weights.sum()
  if whole > 0 { weights.map(weight => (cents * weight).floor_div(whole)) } else { [] }
}

pub spec fn remainders_of(cents: Int, weights: [Int]) -> [Int] {
  whole = weights.sum()
  if whole > 0 { weights.map(weight => (cents * weight).floor_mod(whole)) } else { [] }
}

pub spec fn turn_of(remainders: [Int], index: Int) -> Int {
  range_list(0, remainders.size).count(other => goes_first(remainders, other, index))
}

// The larger remainder does, or else the earlier line.
pub spec fn goes_first(remainders: [Int], one: Int, other: Int) -> Bool {
  0 <= one < remainders.size
    and 0 <= other < remainders.size
    and (remainders[one] > remainders[other]
      or (remainders[one] == remainders[other] and one < other))
}

pub spec fn shown(method: Method, share: Ratio?) -> Int { share?.rounded(method.mode) else 0 }

pub spec fn less_share(entry: Entry, share: Ratio?) -> Entry {
  if share is some(taken) { Entry { ..entry, amount: entry.amount.minus(taken) } } else { entry }
}

pub spec fn less_shares(entries: [Entry], shares: [Ratio]) -> [Entry] {
  claim result.size == entries.size
  claim every index, entry in result { entry == less_share(entries[index], shares.get(index)) }

  range_list(0, entries.size).map(index => less_share(entries[index], shares.get(index)))
}

pub spec fn adds_up_to(
  method: Method,
  entries: [Entry],
  shares: [Ratio],
  figures: Figures,
) -> Bool {
  taxed = less_shares(entries, shares)
  subtotal = if method.prices is :inclusive { figures.totals.total } else { figures.totals.net }
  figures.lines.size == entries.size
    and (every index, line in figures.lines {
      line.amount.value() == entries[index].amount.rounded(method.mode)
        and line.share.value() == shown(method, shares.get(index))
        and line.tax.value() == tax_on(method, taxed[index]).rounded(method.tax_mode)
    })
    and figures.totals.discount.value() == total(shares).rounded(method.mode)
    and subtotal.value() == total(taxed.map(entry => entry.amount)).rounded(method.mode)
    and figures.totals.tax.value() == document_tax(method, taxed)
    and figures.totals.net.value() + figures.totals.tax.value() == figures.totals.total.value()
}

pub spec fn document_tax(method: Method, entries: [Entry]) -> Int {
  match method.round_tax {
    :each_line => entries.sum(entry => tax_on(method, entry).rounded(method.tax_mode))
    :each_rate => tax_rounded_by_rate(method, entries)
    :total => tax_rounded_once(method, entries)
  }
}

pub spec fn tax_rounded_by_rate(method: Method, entries: [Entry]) -> Int {
  decreases entries.size

  first = entries.first() else return 0
  tax_rounded_once(method, entries.filter(entry => entry.tax_rate == first.tax_rate))
    + tax_rounded_by_rate(method, entries.filter(entry => entry.tax_rate != first.tax_rate))
}

pub spec fn tax_rounded_once(method: Method, entries: [Entry]) -> Int {
  opaque
  total(entries.map(entry => tax_on(method, entry))).rounded(method.tax_mode)
}

pub spec fn tax_on(method: Method, entry: Entry) -> Ratio {
  entry.amount.times(tax_fraction(method, entry.tax_rate))
}

// At 20%, the tax is 20/100 of an amount that excludes it, and 20/120 of one that includes it.
pub spec fn tax_fraction(method: Method, tax_rate: TaxRate) -> Ratio {
  rate = tax_rate.fraction.value()
  if method.prices is :inclusive { rate.divided_by(Ratio.of(1, 1).plus(rate)) } else { rate }
}

spec fn to_cent(method: Method, amount: Ratio) -> Ratio {
  Ratio.of(amount.rounded(method.mode), 100)
}
