import ./exact { Cents }

const plain_method = `{"name": "a", "prices": "exclusive", "round_tax": "total"}`

fn file_with(methods: Str = plain_method, rate: Str = "8.875") -> Text {
  `{"tax_rates": {"city": ` + rate + `}, "methods": [` + methods + "]}"
}

fn refusal(source: Str) -> Text {
  _ = read(source) catch e { return fields.describe(e) }
  "accepted"
}

test "a rate is read exactly, in quotes or not" {
  rules = read(file_with(rate: each("8.875", `"8.875"`)))
  expect rules.tax_rates["city"].fraction.times(Fraction.of(1000)).whole_cents() == Cents.of(8875)
}

test "a method's other choices have defaults" {
  expect read(file_with()).methods == [
    Method {
      name: "a",
      prices: :exclusive,
      round_tax: :total,
      round_amounts: :each_line,
      round_discounts: :with_amount,
      share_discount: :largest_remainder,
      mode: :half_up,
      tax_mode: :half_up,
    },
  ]
}

test "each choice can be made, and tax follows the mode unless it has its own" {
  (extra, tax_mode) = each(("", Mode.half_even), (`, "tax_mode": "down"`, Mode.down))
  method = `{"name": "b", "prices": "inclusive", "round_tax": "each_rate", `
    + `"round_amounts": "total", "round_discounts": "each_unit", "mode": "half_even"`
    + extra
    + "}"
  expect read(file_with(method)).methods == [
    Method {
      name: "b",
      prices: :inclusive,
      round_tax: :each_rate,
      round_amounts: :total,
      round_discounts: :each_unit,
      share_discount: :exact,
      mode: :half_even,
      tax_mode,
    },
  ]
}

test "a discount can be shared in any way, unless amounts are only rounded on the total" {
  sharing = each(Sharing.all)
  method = plain_method.replace("}", ", \"share_discount\": \"{sharing}\"}")
  expect read(file_with(method)).methods[0].share_discount == sharing
  expect refusal(file_with(method.replace("}", `, "round_amounts": "total"}`)))
    == if sharing is :exact {
      "accepted"
    } else {
      "methods[0].share_discount must be exact when round_amounts is total"
    }
}

expect refusal(file_with(rate: "-1")) == "tax_rates.city can't be negative"

expect refusal(file_with(rate: `"20%"`))
  == "tax_rates.city must be a plain decimal number, such as 12.50"

expect refusal(file_with(rate: `5, "city": 6`)) == "has a duplicate key in an object"
expect refusal(file_with("")) == "methods must have 1 or more items"

expect refusal(file_with("{plain_method}, {plain_method}"))
  == "methods[1].name is the name of an earlier method"

expect refusal(file_with(plain_method.replace("total", "nearest")))
  == "methods[0].round_tax must be each_line, each_rate or total"

expect refusal(file_with(plain_method.replace("}", `, "mod": "up"}`)))
  == "methods[0].mod isn't allowed here. Did you mean mode?"

expect refusal(file_with(plain_method.replace(`"a"`, `" "`))) == "methods[0].name can't be blank"
