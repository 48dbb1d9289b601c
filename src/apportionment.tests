fn parts_of(cents: Int, weights: [Int]) -> List<Int> {
  apportion(Cents.of(cents), weights.map(weight => Cents.of(weight)))
    .map(part => part.count.to_int() else panic("the test gives small numbers"))
}

expect parts_of(1000, [1000, 2000]) == [333, 667]
expect parts_of(302, [1005, 1005, 1005]) == [101, 101, 100]
expect parts_of(1, [0, 5, 5]) == [0, 1, 0]
expect parts_of(0, [0, 0]) == [0, 0]
expect parts_of(0, []) == []

type Weight = Int where 0 <= it <= 9

test "it agrees with giving each cent to whoever is owed most" (drawn: List<Weight>, cents: u8) {
  weights: List<Int> = drawn.map(weight => Int(weight)) + [1]
  var parts = List.filled(weights.size, 0), owed = weights.map(weight => cents * weight)
  for _ in 0..cents {
    index = owed.find_max_by(amount => amount) else panic("there's a weight")
    parts[index] += 1
    owed[index] -= weights.sum()
  }

  expect parts_of(cents, weights) == parts
}
