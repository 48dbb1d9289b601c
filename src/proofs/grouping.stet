// The code adds up each tax rate's amounts before it taxes them. These lemmas show that doing so
// gives the sums in definition.stet.
part of calculation

// Whether `merged` has one entry for each tax rate in `entries`, with that rate's total amount.
spec fn is_merged(merged: [Entry], entries: [Entry]) -> Bool {
  has_distinct_rates(merged)
    and (every entry in entries { has_rate(merged, entry.tax_rate) })
    and every group in merged { group.amount == amount_at(entries, group.tax_rate) }
}

spec fn has_distinct_rates(entries: [Entry]) -> Bool {
  every i in 0..entries.size {
    every j in 0..i { entries[i].tax_rate != entries[j].tax_rate }
  }
}

spec fn has_rate(entries: [Entry], rate: TaxRate) -> Bool {
  any entry in entries { entry.tax_rate == rate }
}

spec fn at_rate(entries: [Entry], rate: TaxRate) -> [Entry] {
  entries.filter(entry => entry.tax_rate == rate)
}

spec fn at_other_rates(entries: [Entry], rate: TaxRate) -> [Entry] {
  entries.filter(entry => entry.tax_rate != rate)
}

spec fn amount_at(entries: [Entry], rate: TaxRate) -> Ratio {
  opaque
  total(at_rate(entries, rate).map(entry => entry.amount))
}

spec fn total_of(amounts: [Fraction]) -> Ratio { total(amounts.map(amount => amount.value())) }

proof fn one_more_amount(amounts: [Fraction], next: Fraction) {
  claim total_of(amounts + [next]) == total_of(amounts).plus(next.value())

  prove (amounts + [next]).map(amount => amount.value())[..amounts.size]
    == amounts.map(amount => amount.value())
}

proof fn one_more_entry(entries: [Entry], index: Int) {
  require 0 <= index < entries.size

  spec next = entries[index]
  claim amount_at(entries[..=index], next.tax_rate)
    == amount_at(entries[..index], next.tax_rate).plus(next.amount)
  claim every rate: TaxRate {
    rate == next.tax_rate or amount_at(entries[..=index], rate) == amount_at(entries[..index], rate)
  }

  claim has_rate(entries[..index], next.tax_rate)
    or amount_at(entries[..index], next.tax_rate) == Ratio.of(0, 1)
}

proof fn lines_add_up(method: Method, lines: [LineFigures], entries: [Entry]) {
  require lines.size == entries.size
  require every index, entry in entries {
    lines[index].tax.value() == tax_on(method, entry).rounded(method.tax_mode)
  }

  claim lines.map(line => line.tax).sum(tax => tax.value())
    == entries.sum(entry => tax_on(method, entry).rounded(method.tax_mode))
}

proof fn merging_keeps_sums(method: Method, merged: [Entry], entries: [Entry]) {
  require is_merged(merged, entries)
  claim total(merged.map(group => group.amount)) == total(entries.map(entry => entry.amount))
  claim total(merged.map(group => tax_on(method, group)))
    == total(entries.map(entry => tax_on(method, entry)))
  claim merged.sum(group => tax_on(method, group).rounded(method.tax_mode))
    == tax_rounded_by_rate(method, entries)

  prove every group in merged {
    tax_on(method, group)
      == total(at_rate(entries, group.tax_rate).map(entry => tax_on(method, entry)))
  } by {
    tax_on_total(method, at_rate(entries, group.tax_rate), group.tax_rate)
  }

  total_by_rate(merged, entries, entry => entry.amount)
  total_by_rate(merged, entries, entry => tax_on(method, entry))
  rounding_by_rate(method, merged, entries)
}

proof fn tax_on_total(method: Method, entries: [Entry], rate: TaxRate) {
  require every entry in entries { entry.tax_rate == rate }
  claim total(entries.map(entry => entry.amount)).times(tax_fraction(method, rate))
    == total(entries.map(entry => tax_on(method, entry)))

  ratio.zero_laws(tax_fraction(method, rate))
  if entries.last() is some(last) {
    rest = entries[..entries.size - 1]
    tax_on_total(method, rest, rate)
    total_of_last(entries, entry => entry.amount)
    total_of_last(entries, entry => tax_on(method, entry))
    ratio.times_distributes(
      total(rest.map(entry => entry.amount)),
      last.amount,
      tax_fraction(method, rate),
    )
  }
}

proof fn total_of_last(entries: [Entry], f: fn(Entry) -> Ratio) {
  require entries.size > 0
  claim total(entries.map(f))
    == total(entries[..entries.size - 1].map(f)).plus(f(entries[entries.size - 1]))
}

proof fn total_by_rate(merged: [Entry], entries: [Entry], f: fn(Entry) -> Ratio) {
  require has_distinct_rates(merged), every entry in entries { has_rate(merged, entry.tax_rate) }
  require every group in merged { f(group) == total(at_rate(entries, group.tax_rate).map(f)) }
  decreases merged.size
  claim total(merged.map(f)) == total(entries.map(f))

  if merged.last() is some(last) {
    earlier = merged[..merged.size - 1]
    others = at_other_rates(entries, last.tax_rate)
    prove every group in earlier {
      at_rate(others, group.tax_rate) == at_rate(entries, group.tax_rate)
    } by {
      without_rate(entries, last.tax_rate, group.tax_rate)
    }

    total_by_rate(earlier, others, f)
    total_of_last(merged, f)
    total_splits(entries, last.tax_rate, f)
  }
}

proof fn without_rate(entries: [Entry], dropped: TaxRate, rate: TaxRate) {
  claim at_rate(at_other_rates(entries, dropped), rate)
    == if rate == dropped { [] } else { at_rate(entries, rate) }
}

proof fn total_splits(entries: [Entry], rate: TaxRate, f: fn(Entry) -> Ratio) {
  claim total(entries.map(f))
    == total(at_other_rates(entries, rate).map(f)).plus(total(at_rate(entries, rate).map(f)))

  ratio.zero_laws(Ratio.of(0, 1))
  if entries.last() is some(last) {
    rest = entries[..entries.size - 1]
    total_splits(rest, rate, f)
    total_of_last(entries, f)
    others = at_other_rates(rest, rate)
    same = at_rate(rest, rate)
    ratio.plus_associates(total(others.map(f)), total(same.map(f)), f(last))
    if last.tax_rate == rate {
      prove at_rate(entries, rate) == same + [last] and at_other_rates(entries, rate) == others
      total_of_last(same + [last], f)
      prove total((same + [last]).map(f)) == total(same.map(f)).plus(f(last))
    } else {
      prove at_rate(entries, rate) == same and at_other_rates(entries, rate) == others + [last]
      total_of_last(others + [last], f)
      prove total((others + [last]).map(f)) == total(others.map(f)).plus(f(last))
      ratio.plus_commutes(total(same.map(f)), f(last))
      ratio.plus_associates(total(others.map(f)), f(last), total(same.map(f)))
    }
  }
}

spec fn tax_at(method: Method, entries: [Entry], rate: TaxRate) -> Int {
  opaque
  tax_rounded_once(method, at_rate(entries, rate))
}

proof fn rounding_by_rate(method: Method, merged: [Entry], entries: [Entry]) {
  require has_distinct_rates(merged), every entry in entries { has_rate(merged, entry.tax_rate) }
  decreases entries.size
  claim merged.sum(group => tax_at(method, entries, group.tax_rate))
    == tax_rounded_by_rate(method, entries)

  prove tax_rounded_once(method, []) == 0 by { unfold Ratio.of(0, 1).rounded(method.tax_mode) }

  if entries.first() is some(first) {
    others = at_other_rates(entries, first.tax_rate)
    rounding_by_rate(method, merged, others)
    prove every group in merged {
      at_rate(others, group.tax_rate)
        == if group.tax_rate == first.tax_rate { [] } else { at_rate(entries, group.tax_rate) }
    } by {
      without_rate(entries, first.tax_rate, group.tax_rate)
    }

    prove has_rate(merged, first.tax_rate)
    if merged.find_where(group => group.tax_rate == first.tax_rate) is some(at) {
      prove every index, group in merged { index == at or group.tax_rate != first.tax_rate }
      prove every index, group in merged {
        index == at
          or tax_at(method, entries, group.tax_rate) == tax_at(method, others, group.tax_rate)
      }

      sum_differs_at(
        merged,
        at,
        group => tax_at(method, entries, group.tax_rate),
        group => tax_at(method, others, group.tax_rate),
      )
    }
  }
}
