// Works out what an add-on would charge if it applied a discount twice.
import ./calculation { Charge, charge_for }
import ./exact { Cents, Fraction }
import ./rules { Method }
import ./samples { Coupon, Discount, Item }
import ./sharing

// The usual ways of making the mistake. Some differ from each other only by a cent.
pub type Way =
  | on_unit_price     // The discounted unit price is discounted again.
  | on_rounded_price  // The same, after that price was rounded.
  | on_amount         // The line's discounted amount is discounted again.
  | doubled           // The discount is twice the size.
  | subtracted_again  // The discount, in whole cents, is taken off the line's amount again.

// An item with no discount gets its usual charge.
pub fn charge(method: Method, item: Item, way: Way) -> Charge {
  charge_for(method, match item.discount {
    :no_discount => item
    :fixed(off) => Item { ..item, discount: :fixed(off.plus(off)) }
    :share(off) => with_share_twice(method, item, off, way)
  })
}

// How much the item's discount takes off its line.
pub fn saving(method: Method, item: Item) -> Cents {
  line_amount(method, Item { ..item, discount: :no_discount }).minus(line_amount(method, item))
}

// Returns the lines' shares for each way of applying a document's discount twice. Ways often agree,
// and are then listed once.
pub fn shares(
  method: Method,
  coupon: Coupon,
  items: [Item],
  charges: [Charge],
) -> List<List<Fraction>> {
  var larger: List<Discount> = match coupon.off {
    :no_discount => return []
    :fixed(off) => [:fixed(off.plus(off))]
    :share(off) => [:share(off.plus(off)), :share(off.plus(off.reduced_by(off)))]
  }

  first = sharing.shares(method, coupon, items, charges)
  discount = exact.sum(first).rounded(method.mode)
  larger.push_unique(:fixed(discount.plus(discount)))

  reduced = List.filled_by(first.size, index => charges[index].less(first[index]))
  second = sharing.shares(method, coupon, items, reduced)
  var ways: List<List<Fraction>> = [first.map(share => share.plus(share))]
  ways.push_unique(List.filled_by(first.size, index => first[index].plus(second[index])))
  for off in larger {
    ways.push_unique(sharing.shares(method, Coupon { ..coupon, off }, items, charges))
  }

  ways
}

fn with_share_twice(method: Method, item: Item, off: Fraction, way: Way) -> Item {
  unit_price = item.unit_price.reduced_by(off)
  whole_line = Item {
    ..item,
    quantity: Fraction.of(1),
    unit_price: line_amount(method, item).exact(),
  }

  match way {
    :on_unit_price => Item { ..item, unit_price }
    :on_rounded_price => Item { ..item, unit_price: unit_price.rounded(method.mode).exact() }
    :on_amount => whole_line
    :doubled => Item { ..item, discount: :share(off.plus(off)) }
    :subtracted_again => Item { ..whole_line, discount: :fixed(saving(method, item)) }
  }
}

fn line_amount(method: Method, item: Item) -> Cents {
  charge_for(method, item).amount.rounded(method.mode)
}
