// What must hold of an invoice's shares, however they're worked out.
part of sharing

// Each share lies between zero and its line's amount, and together they're exactly the discount.
pub proof fn shares_are_fair(method: Method, terms: DiscountTerms, items: [Item]) {
  require is_for_invoice(terms)

  spec given = definition.shares_for(method, SharedTerms { terms }, items)
  claim every index, item in items { is_between(given[index], discountable(method, item)) }
  claim total(given) == discount_on(method, terms, items.map(item => discountable(method, item)))

  sizes = items.map(item => discountable(method, item))
  prove every index, item in items {
    sizes[index]
      == definition.size_of(SharedTerms { terms }, item, definition.entry_for(method, item).amount)
  } by {
    ratio.times_one(definition.entry_for(method, item).amount)
  }

  prove sizes == definition.sizes_for(method, SharedTerms { terms }, items)
  prove every index, item in items {
    sizes[index].top >= 0 and (method.share_discount is :exact or is_whole(method, sizes[index]))
  } by {
    unfold definition.entry_for(method, item)
    ratio.rounding_keeps_cents(
      definition.after_discount(method, item).rounded(method.mode),
      method.mode,
    )
    ratio.rounding_keeps_cents(0, method.mode)
    ratio.same_value(0, 1, 0, 100)
  }

  sizes_are_shared_fairly(method, terms, sizes)
  unsigned = definition.shares_by_size(method, terms, sizes)
  prove every share in unsigned { share.times(Ratio.of(1, 1)) == share } by {
    ratio.times_one(share)
  }

  prove definition.scaled(unsigned, Ratio.of(1, 1)) == unsigned
  prove given == unsigned by {
    unfold definition.shares_for(method, SharedTerms { terms }, items)
  }
}

// Whether it's a discount that samples.read accepts on an invoice.
spec fn is_for_invoice(terms: DiscountTerms) -> Bool {
  match terms {
    :no_discount => false
    :percentage(rate) => is_between(rate.value(), Ratio.of(1, 1))
    :fixed(cents) => cents.value() > 0
  }
}

// Whether 0 <= part <= whole.
spec fn is_between(part: Ratio, whole: Ratio) -> Bool {
  part.top >= 0 and part.top * whole.bottom <= whole.top * part.bottom
}

spec fn discountable(method: Method, item: Item) -> Ratio {
  amount = definition.entry_for(method, item).amount
  if item.is_discountable and amount.top > 0 { amount } else { Ratio.of(0, 1) }
}

// The discount, before any rounding for show.
spec fn discount_on(method: Method, terms: DiscountTerms, amounts: [Ratio]) -> Ratio {
  match (method.share_discount, terms) {
    (:exact, _) => unrounded_discount(terms, total(amounts))
    (:each_line, :percentage(rate)) => rounded_on_each(method, amounts, rate.value())
    else => Ratio.of(unrounded_discount(terms, total(amounts)).rounded(method.mode), 100)
  }
}

spec fn rounded_on_each(method: Method, amounts: [Ratio], rate: Ratio) -> Ratio {
  opaque
  Ratio.of(amounts.sum(amount => amount.times(rate).rounded(method.mode)), 100)
}

spec fn unrounded_discount(terms: DiscountTerms, sum: Ratio) -> Ratio {
  match terms {
    :no_discount => Ratio.of(0, 1)
    :percentage(rate) => sum.times(rate.value())
    :fixed(cents) => if is_between(sum, Ratio.of(cents.value(), 100)) {
      sum
    } else {
      Ratio.of(cents.value(), 100)
    }
  }
}

spec fn is_whole(method: Method, amount: Ratio) -> Bool {
  amount == Ratio.of(amount.rounded(method.mode), 100)
}

proof fn sizes_are_shared_fairly(method: Method, terms: DiscountTerms, sizes: [Ratio]) {
  require is_for_invoice(terms)
  require every size in sizes {
    size.top >= 0 and (method.share_discount is :exact or is_whole(method, size))
  }

  spec given = definition.shares_by_size(method, terms, sizes)
  claim every index, size in sizes { is_between(given[index], size) }
  claim total(given) == discount_on(method, terms, sizes)

  ratio.total_is_not_negative(sizes)
  rate_is_fair(terms, total(sizes))
  rate = definition.rate_of(terms, total(sizes))
  match (method.share_discount, terms) {
    (:exact, _) => exact_shares_are_fair(sizes, rate)
    (:each_line, :percentage(_)) => rounded_shares_are_fair(method, sizes, rate)
    else => apportioned_shares_are_fair(method, sizes, rate)
  }
}

proof fn rate_is_fair(terms: DiscountTerms, sum: Ratio) {
  require is_for_invoice(terms), sum.top >= 0
  claim is_between(definition.rate_of(terms, sum), Ratio.of(1, 1))
  claim sum.times(definition.rate_of(terms, sum)) == unrounded_discount(terms, sum)

  :fixed(cents) = terms else return
  size = Ratio.of(cents.value(), 100)
  ratio.abs_rule(cents.value(), 100)
  prove size.top > 0
  prove (size.minus(sum).top < 0) == (size.top * sum.bottom < sum.top * size.bottom)
  ratio.times_one(sum)
  if size.minus(sum).top < 0 {
    ratio.times_undoes_division(size, sum)
    is_at_most_one(size.top * sum.bottom, size.bottom * sum.top)
  }
}

proof fn exact_shares_are_fair(sizes: [Ratio], rate: Ratio) {
  require is_between(rate, Ratio.of(1, 1)), every size in sizes { size.top >= 0 }

  spec given = definition.scaled(sizes, rate)
  claim every index, size in sizes { is_between(given[index], size) } by {
    product_is_between(size, rate)
  }

  claim total(given) == total(sizes).times(rate)

  ratio.total_times(sizes, given, rate)
}

proof fn rounded_shares_are_fair(method: Method, sizes: [Ratio], rate: Ratio) {
  require is_between(rate, Ratio.of(1, 1)),
    every size in sizes { size.top >= 0 and is_whole(method, size) }

  spec counts = definition.in_cents(definition.scaled(sizes, rate), method.mode)
  spec given = definition.from_cents(counts)
  claim every index, size in sizes { is_between(given[index], size) } by {
    rounded_product_is_between(size.rounded(method.mode), rate, method.mode)
    cents_are_between(counts[index], size.rounded(method.mode))
  }

  claim total(given) == rounded_on_each(method, sizes, rate)

  ratio.total_of_cents(given, counts)
  prove every index, size in sizes { counts[index] == size.times(rate).rounded(method.mode) }
  prove counts.sum() == sizes.sum(size => size.times(rate).rounded(method.mode))
}

proof fn apportioned_shares_are_fair(method: Method, sizes: [Ratio], rate: Ratio) {
  require is_between(rate, Ratio.of(1, 1)),
    every size in sizes { size.top >= 0 and is_whole(method, size) }

  spec cents = total(sizes).times(rate).rounded(method.mode)
  spec weights = definition.in_cents(sizes, method.mode)
  spec counts = definition.apportioned(cents, weights)
  spec given = definition.from_cents(counts)
  claim every index, size in sizes { is_between(given[index], size) }

  claim total(given) == Ratio.of(cents, 100)

  ratio.total_of_cents(sizes, weights)
  rounded_product_is_between(weights.sum(), rate, method.mode)
  apportionment.parts_are_fair(cents, weights)
  ratio.total_of_cents(given, counts)
}

proof fn product_is_between(size: Ratio, rate: Ratio) {
  require size.top >= 0, is_between(rate, Ratio.of(1, 1))
  claim is_between(size.times(rate), size)

  prove 0 <= rate.top <= rate.bottom
}

proof fn rounded_product_is_between(cents: Int, rate: Ratio, mode: Mode) {
  require cents >= 0, is_between(rate, Ratio.of(1, 1))
  claim 0 <= Ratio.of(cents, 100).times(rate).rounded(mode) <= cents

  product = Ratio.of(cents, 100).times(rate)
  product_is_between(Ratio.of(cents, 100), rate)
  prove 100 * product.top <= cents * product.bottom
}

proof fn is_at_most_one(top: Int, bottom: Int) {
  require 0 <= top < bottom
  claim is_between(Ratio.of(top, bottom), Ratio.of(1, 1))
}

proof fn cents_are_between(part: Int, whole: Int) {
  require 0 <= part <= whole
  claim is_between(Ratio.of(part, 100), Ratio.of(whole, 100))
}
