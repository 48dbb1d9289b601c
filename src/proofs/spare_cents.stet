// Shows that sorting gives each remainder its turn, and that the spare cents all find a place.
part of apportionment

proof fn places_are_turns(rests: [Int], queue: [Int]) {
  require is_permutation(queue, range_list(0, rests.size))
  require every i in 0..queue.size {
    every j in 0..i { not goes_first(rests, queue[i], queue[j]) }
  }

  claim every place, index in queue { 0 <= index < rests.size and turn_of(rests, index) == place }
  claim every index in 0..rests.size { queue.has(index) }

  prove every place, index in queue { turn_of(rests, index) == place } by {
    count_of_front(queue, place, other => goes_first(rests, other, index))
  }
}

proof fn count_of_front(queue: [Int], size: Int, passes: fn(Int) -> Bool) {
  require 0 <= size <= queue.size, every at, other in queue { passes(other) == (at < size) }
  claim queue.count(passes) == size
}

pub proof fn parts_are_fair(cents: Int, weights: [Int]) {
  require 0 <= cents <= weights.sum(), every weight in weights { weight >= 0 }
  claim apportioned(cents, weights).sum() == cents
  claim every index, part in apportioned(cents, weights) { 0 <= part <= weights[index] }

  whole = weights.sum()
  parts = apportioned(cents, weights)
  if whole == 0 { return }

  floors = floors_of(cents, weights)
  rests = remainders_of(cents, weights)
  spare = cents - floors.sum()

  quotas_add_up(cents, whole, weights, floors, rests)
  enough_remainders(rests, whole)

  // The remainders make up the spare cents, and each is less than one, so there are enough of them.
  prove spare * whole == rests.sum()
  prove 0 <= spare <= rests.count(rest => rest > 0)

  prove every index, part in parts {
    part == floors[index] + if turn_of(rests, index) < spare { 1 } else { 0 }
  }

  each_turn_is_taken(rests, spare)
  sum_with_extras(parts, floors, index => turn_of(rests, index) < spare)
  prove every index, part in parts { 0 <= part <= weights[index] } by {
    if rests[index] == 0 { no_remainder_goes_last(rests, index) }
    quota_fits(cents, whole, weights[index], floors[index], rests[index])
  }
}

proof fn quota_fits(cents: Int, whole: Int, weight: Int, floor: Int, rest: Int) {
  require 0 <= cents <= whole,
    weight >= 0,
    0 <= rest < whole,
    floor * whole + rest == cents * weight
  claim 0 <= floor <= weight and (rest == 0 or floor < weight)
}

proof fn quotas_add_up(cents: Int, whole: Int, weights: [Int], floors: [Int], rests: [Int]) {
  require floors.size == weights.size, rests.size == weights.size
  require every index, weight in weights { floors[index] * whole + rests[index] == cents * weight }
  decreases weights.size
  claim floors.sum() * whole + rests.sum() == cents * weights.sum()

  last = weights.size - 1
  if last >= 0 {
    quotas_add_up(cents, whole, weights[..last], floors[..last], rests[..last])
  }
}

proof fn enough_remainders(rests: [Int], whole: Int) {
  require every rest in rests { 0 <= rest < whole }
  decreases rests.size
  claim 0 <= rests.sum() <= whole * rests.count(rest => rest > 0)

  if rests.size > 0 { enough_remainders(rests[..rests.size - 1], whole) }
}

proof fn no_remainder_goes_last(rests: [Int], index: Int) {
  require 0 <= index < rests.size, rests[index] == 0
  claim turn_of(rests, index) >= rests.count(rest => rest > 0)
}

proof fn sum_with_extras(parts: [Int], floors: [Int], is_lucky: fn(Int) -> Bool) {
  require parts.size == floors.size
  require every index, part in parts {
    part == floors[index] + if is_lucky(index) { 1 } else { 0 }
  }

  decreases parts.size
  claim parts.sum() == floors.sum() + range_list(0, parts.size).count(is_lucky)

  last = parts.size - 1
  if last >= 0 { sum_with_extras(parts[..last], floors[..last], is_lucky) }
}

// No two remainders have the same turn, so there's no room for more on either side of `spare`.
proof fn each_turn_is_taken(rests: [Int], spare: Int) {
  require 0 <= spare <= rests.size
  claim range_list(0, rests.size).count(index => turn_of(rests, index) < spare) == spare

  indexes = range_list(0, rests.size)

  keys_below(indexes, index => turn_of(rests, index), spare)
}

proof fn keys_below(indexes: [Int], key: fn(Int) -> Int, limit: Int) {
  require 0 <= limit <= indexes.size, indexes.all_distinct(key)
  require every index in indexes { 0 <= key(index) < indexes.size }
  claim indexes.count(index => key(index) < limit) == limit

  pigeonhole_in_range(indexes.filter(index => key(index) < limit), key, 0, limit)
  pigeonhole_in_range(indexes.filter(index => key(index) >= limit), key, limit, indexes.size)
}
