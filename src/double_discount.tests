import ./helpers { item, per_line }

fn amounts(sold: Item) -> Text {
  Way.all.map(way => "{charge(per_line(), sold, way).amount.rounded(:half_up)}").join(" ")
}

// Once discounted, a unit is 1.125 and the line is 3.38, which saves 0.37.
expect amounts(item("3", "1.25", terms: "10%")) == "3.04 3.05 3.04 3.00 3.01"
expect amounts(item("-3", "1.25", terms: "10%")) == "-3.04 -3.05 -3.04 -3.00 -3.01"
expect amounts(item("1", "1.05", terms: "10%")) == "0.85 0.86 0.86 0.84 0.85"
expect amounts(item("3", "1.25", terms: "0.50")) == "2.75 2.75 2.75 2.75 2.75"
expect amounts(item("3", "1.25")) == "3.75 3.75 3.75 3.75 3.75"
