// Divides whole cents in proportion to weights, by the method of largest remainders.
part proofs/spare_cents

import big
import ./definition { apportioned, floors_of, goes_first, part_at, remainders_of, turn_of }
import ./exact { Cents }

pub spec fn counts_of(amounts: [Cents]) -> [Int] { amounts.map(amount => amount.value()) }

pub fn apportion(cents: Cents, weights: [Cents]) -> List<Cents> {
  spec counts = counts_of(weights)
  claim counts_of(result) == apportioned(cents.value(), counts)

  whole = exact.sum_cents(weights)
  prove whole.value() == counts.sum()
  if whole.sign() <= 0 { return List.filled(weights.size, Cents.of(0)) }

  quotas = weights.map(weight => quota(cents, weight, whole))
  var parts = quotas.map(division => Cents { count: division.quotient })
  remainders = quotas.map(division => division.remainder)
  spec floors = floors_of(cents.value(), counts)
  spec rests = remainders_of(cents.value(), counts)
  prove counts_of(parts) == floors
  prove remainders.map(remainder => remainder.value()) == rests

  spare = cents.minus(exact.sum_cents(parts)).count.to_int()
    else panic("each part loses less than a cent")
  prove spare == cents.value() - floors.sum()
  for index, turn in turns(remainders) {
    invariant parts.size == weights.size
    invariant every at, part in parts {
      part.value() == if at < index { part_at(cents.value(), counts, at) } else { floors[at] }
    }

    proof unfold part_at(cents.value(), counts, index)
    if turn < spare { parts[index] = parts[index].plus(Cents.of(1)) }
  }

  parts
}

fn quota(cents: Cents, weight: Cents, whole: Cents) -> big.Division {
  require whole.sign() > 0
  claim result.quotient.value() == (cents.value() * weight.value()).floor_div(whole.value())
  claim result.remainder.value() == (cents.value() * weight.value()).floor_mod(whole.value())

  cents.count.mul(weight.count).div_rem_floor(whole.count) else panic("the whole is positive")
}

// Returns each remainder's place in the queue for spare cents.
fn turns(remainders: [big.Integer]) -> List<Int> {
  spec rests = remainders.map(remainder => remainder.value())
  claim result.size == remainders.size
  claim every index, turn in result { turn == turn_of(rests, index) }

  var queue = List.filled_by(remainders.size, index => index)
  queue.sort_with((one, other) => is_ahead(remainders, one, other))

  proof places_are_turns(rests, queue)

  var places = List.filled(remainders.size, 0)
  for place, index in queue {
    invariant every done in 0..place { places[queue[done]] == turn_of(rests, queue[done]) }

    places[index] = place
  }

  places
}

fn is_ahead(remainders: [big.Integer], one: Int, other: Int) -> Bool {
  claim result == goes_first(remainders.map(remainder => remainder.value()), one, other)

  comparison = remainders[one].compare(remainders[other])
  comparison > 0 or (comparison == 0 and one < other)
}
