// Divides whole cents in proportion to weights, by the method of largest remainders.
import big
import ./definition { apportioned }
import ./exact { Cents }

pub fn apportion(cents: Cents, weights: [Cents]) -> List<Cents> {
  claim result.size == weights.size
  claim every index, part in result {
    part.value() == apportioned(cents.value(), weights.map(weight => weight.value()), index)
  }

  whole = exact.sum_cents(weights)
  if whole.sign() <= 0 { return List.filled(weights.size, Cents.of(0)) }

  quotas = weights.map(weight => {
    cents.count.mul(weight.count).div_rem_floor(whole.count) else panic("the whole is positive")
  })

  var parts = quotas.map(quota => Cents { count: quota.quotient })
  spare = cents.minus(exact.sum_cents(parts)).count.to_int()
    else panic("each part loses less than a cent")
  order = largest_first(quotas.map(quota => quota.remainder))
  for index in order[..spare] { parts[index] = parts[index].plus(Cents.of(1)) }
  parts
}

// Returns the remainders' positions. Of those that tie, the earlier comes first.
fn largest_first(remainders: [big.Integer]) -> List<Int> {
  var order = List.filled_by(remainders.size, index => index)
  order.sort_with((one, other) => {
    comparison = remainders[one].compare(remainders[other])
    comparison > 0 or (comparison == 0 and one < other)
  })

  order
}
