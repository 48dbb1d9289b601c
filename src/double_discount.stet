// Works out what an add-on would charge if it applied a discount twice.
import ./calculation { Charge, charge_for }
import ./exact { Cents, Fraction }
import ./rules { Method }
import ./samples { DiscountTerms, Item, SharedTerms }
import ./sharing

// The usual ways of making the mistake. Some differ from each other only by a cent.
pub type Way =
  | on_unit_price     // The discounted unit price is discounted again.
  | on_rounded_price  // The same, after that price was rounded.
  | on_amount         // The line's discounted amount is discounted again.
  | doubled           // The discount is twice the size.
  | subtracted_again  // The discount, in whole cents, is taken off the line's amount again.

// An item with no discount gets its usual charge.
pub fn charge(method: Method, item: Item, way: Way) -> Charge {
  charge_for(method, match item.discount_terms {
    :no_discount => item
    :fixed(cents) => Item { ..item, discount_terms: :fixed(cents.plus(cents)) }
    :percentage(rate) => with_percentage_twice(method, item, rate, way)
  })
}

// How much the item's discount takes off its line.
pub fn saving(method: Method, item: Item) -> Cents {
  line_amount(method, Item { ..item, discount_terms: :no_discount })
    .minus(line_amount(method, item))
}

// Returns the lines' shares for each way of applying a document's discount twice. Ways often agree,
// and are then listed once.
pub fn shares(
  method: Method,
  shared: SharedTerms,
  items: [Item],
  charges: [Charge],
) -> List<List<Fraction>> {
  var larger: List<DiscountTerms> = match shared.terms {
    :no_discount => return []
    :fixed(cents) => [:fixed(cents.plus(cents))]
    :percentage(rate) => [
      :percentage(rate.plus(rate)),
      :percentage(rate.plus(rate.reduced_by(rate))),
    ]
  }

  first = sharing.shares(method, shared, items, charges)
  discount = exact.sum(first).rounded(method.mode)
  larger.push_unique(:fixed(discount.plus(discount)))

  reduced = List.filled_by(first.size, index => charges[index].less(first[index]))
  second = sharing.shares(method, shared, items, reduced)
  var ways: List<List<Fraction>> = [first.map(share => share.plus(share))]
  ways.push_unique(List.filled_by(first.size, index => first[index].plus(second[index])))
  for terms in larger {
    ways.push_unique(sharing.shares(method, SharedTerms { ..shared, terms }, items, charges))
  }

  ways
}

fn with_percentage_twice(method: Method, item: Item, rate: Fraction, way: Way) -> Item {
  unit_price = item.unit_price.reduced_by(rate)
  whole_line = Item {
    ..item,
    quantity: Fraction.of(1),
    unit_price: line_amount(method, item).exact(),
  }

  match way {
    :on_unit_price => Item { ..item, unit_price }
    :on_rounded_price => Item { ..item, unit_price: unit_price.rounded(method.mode).exact() }
    :on_amount => whole_line
    :doubled => Item { ..item, discount_terms: :percentage(rate.plus(rate)) }
    :subtracted_again => Item { ..whole_line, discount_terms: :fixed(saving(method, item)) }
  }
}

fn line_amount(method: Method, item: Item) -> Cents {
  charge_for(method, item).amount.rounded(method.mode)
}
