// The last of the taxed or discounted goods may take what's left, though other lines are kept.
import server/scenarios
import ./builders { discounted, document_json, expect_report, file_json, line_json, method_json }
import ./fixtures { each_line, excluded, of_line_two, on_the_total }

fn exact_shares() -> Text {
  method_json("exact shares", more: [("share_discount", `"exact"`)])
}

fn at_the_end() -> Text {
  method_json("at the end", round_tax: "total", more: [("round_amounts", `"total"`)])
}

// Two units and untaxed postage are sold, and the units come back one at a time.
fn return_without_postage(price: Str, amount: Str, totals: [Str]) -> List<Text> {
  sold = [line_json("2", price, amount), line_json("1", "5", "5.00", code: "zero")]
  unit = line_json("-1", price, "-{price}")
  [
    document_json("INV-1", sold, totals[0]),
    document_json("CN-1", [unit], totals[1], "INV-1"),
    document_json("CN-2", [unit], totals[2], "INV-1"),
  ]
}

// The goods cost 43.20, with their discount and tax.
fn sale_with_postage() -> Text {
  sold = [line_json("1", "40", "40.00"), line_json("1", "4.95", "4.95", excluded)]
  document_json("INV-1", sold, "_ 8.19 49.14", more: discounted("10%", "4.00"))
}

// `terms` is the note's own discount, if it has one. Either way, it states a `discount` of -4.00.
fn goods_returned(add_on: Str, terms: Str, totals: Str, marks: [(Str, Str)] = []) -> Text {
  stated = if terms.is_empty() { [("discount", "-4.00")] } else { discounted(terms, "-4.00") }
  note = document_json("CN-1", [line_json("-1", "40", "-40.00", marks)], totals, "INV-1", stated)
  file_json(add_on, [sale_with_postage(), note])
}

test "the last of the taxed goods may take the tax that's left, though postage is kept"
    with scenarios {
  permitted = [on_the_total(), method_json("included", "inclusive", round_tax: "each_rate")]
  returns = [
    ("Acme", "1.03", "2.06", ["_ 0.41 7.47", "_ -0.21 -1.24", "-1.03 -0.20 -1.23"]),
    ("Bright", "1.05", "2.10", ["_ 0.35 7.10", "_ -0.18 -1.05", "-0.88 -0.17 -1.05"]),
    ("Cashew", "1.02", "2.04", ["_ 0.41 7.45", "_ -0.20 -1.22", "_ -0.20 -1.22"]),
    ("Delta", "1.03", "2.06", ["_ 0.41 7.47", "_ -0.21 -1.24", "_ -0.21 -1.24"]),
  ]
  files = returns.map(((name, price, amount, totals)) => {
    file_json(name, return_without_postage(price, amount, totals))
  })

  expect_report(permitted, files, exit_code: 1, stdout: """
    PASS  Acme (3 samples)
      Method in use: "on the total"

    PASS  Bright (3 samples)
      Method in use: "included"

    PASS  Cashew (3 samples)
      Method in use: "on the total"

    FAIL  Delta (3 samples)
      Method in use: "on the total"
      Credit notes that don't reverse their invoices:
        INV-1, credited by CN-1, CN-2
          tax is 0.41, and its credit of -0.42 leaves -0.01

    4 add-ons checked: 3 passed, 1 failed.

    """)
}

test "with exact shares, the last of the discounted goods may take the discount that's left"
    with scenarios {
  postage = line_json("1", "5", "5.00", excluded, code: "zero")
  unit = line_json("-1", "1.05", "-1.05", code: "zero")
  sales = [("Acme", "2", "2.10", "0.21", "6.89"), ("Bright", "3", "3.15", "0.32", "7.84")]
  files = sales.map(((name, units, amount, discount, total)) => {
    sold = [line_json(units, "1.05", amount, code: "zero"), postage]
    file_json(name, [
      document_json("INV-1", sold, "_ 0.00 {total}", more: discounted("10%", discount)),
      document_json("CN-1", [unit], "_ 0.00 -0.95", "INV-1", discounted("10%", "-0.11")),
      document_json("CN-2", [unit], "_ 0.00 -0.95", "INV-1", discounted("10%", "-0.10")),
    ])
  })

  expect_report([exact_shares()], files, exit_code: 1, stdout: """
    PASS  Acme (3 samples)
      Method in use: "exact shares"

    FAIL  Bright (3 samples)
      No permitted method explains all the samples.
      Closest method: "exact shares"
        CN-2
          discount is -0.10, not -0.11 (+0.01): unexplained

    2 add-ons checked: 1 passed, 1 failed.

    """)
}

test "taxed and discounted goods each have their own last note, which goes by the order"
    with scenarios {
  permitted = method_json("exact shares", round_tax: "total", more: [("share_discount", `"exact"`)])
  sold = [
    line_json("2", "1.03", "2.06", excluded),
    line_json("2", "1.05", "2.10", code: "zero"),
    line_json("1", "5.00", "5.00", excluded, code: "zero"),
  ]
  invoice = document_json("INV-1", sold, "_ 0.41 9.36", more: discounted("10%", "0.21"))

  taxed = line_json("-1", "1.03", "-1.03")
  first_taxed = document_json("CN-1", [taxed], "_ -0.21 -1.24", "INV-1")
  last_taxed = document_json("CN-3", [taxed], "_ -0.20 -1.23", "INV-1")

  unit = line_json("-1", "1.05", "-1.05", of_line_two, code: "zero")
  first_discounted =
    document_json("CN-2", [unit], "_ 0.00 -0.95", "INV-1", discounted("10%", "-0.11"))
  last_discounted =
    document_json("CN-4", [unit], "_ 0.00 -0.95", "INV-1", discounted("10%", "-0.10"))

  others = [
    document_json("INV-2", [line_json("1", "1.03", "1.03")], "_ 0.21 1.24"),
    document_json("CN-5", [taxed], "_ -0.21 -1.24", more: [("credits", `"INV-2"`)]),
  ]
  files = [
    file_json(
      "Acme",
      [first_taxed, first_discounted] + others + [last_taxed, invoice, last_discounted],
    ),
    file_json(
      "Bright",
      [last_taxed, last_discounted] + others + [first_taxed, invoice, first_discounted],
    ),
  ]

  expect_report([permitted], files, exit_code: 1, stdout: """
    PASS  Acme (7 samples)
      Method in use: "exact shares"

    FAIL  Bright (7 samples)
      No permitted method explains all the samples.
      Closest method: "exact shares"
        CN-3
          tax is -0.20, not -0.21 (+0.01): unexplained
          total is -1.23, not -1.24 (+0.01): follows from another difference
        CN-4
          discount is -0.10, not -0.11 (+0.01): unexplained

    2 add-ons checked: 1 passed, 1 failed.

    """)
}

test "a return can't show its discount without taking it off" with scenarios {
  permitted = [each_line(), on_the_total(), at_the_end()]
  files = [
    goods_returned("Acme", "", "_ -8.00 -48.00"),
    goods_returned("Bright", "10%", "_ -7.20 -43.20"),
  ]

  expect_report(permitted, files, exit_code: 1, stdout: """
    FAIL  Acme (2 samples)
      No permitted method explains all the samples.
      Equally close: "each line", "on the total", "at the end"
        CN-1
          discount is -4.00, not 0.00 (-4.00): unexplained

    PASS  Bright (2 samples)
      The samples fit 3 methods, and don't show which is in use:
        "each line"
        "on the total"
        "at the end"

    2 add-ons checked: 1 passed, 1 failed.

    """)
}

test "taking the tax that's left doesn't excuse a discount that's only shown" with scenarios {
  sold = [line_json("1", "100", "100.00"), line_json("1", "60", "60.00", excluded, code: "zero")]
  goods = line_json("-1", "100", "-100.00")
  file = file_json("Acme", [
    document_json("INV-1", sold, "_ 10.00 120.00", more: discounted("50%", "50.00")),
    document_json("CN-1", [goods], "_ -10.00 -110.00", "INV-1", [("discount", "-50.00")]),
  ])

  expect_report([at_the_end()], [file], exit_code: 1, stdout: """
    FAIL  Acme (2 samples)
      No permitted method explains all the samples.
      Closest method: "at the end"
        CN-1
          discount is -50.00, not 0.00 (-50.00): unexplained
          tax is -10.00, not -20.00 (+10.00): follows from another difference
          total is -110.00, not -120.00 (+10.00): follows from another difference

    1 add-on checked: 0 passed, 1 failed.

    """)
}

test "a return can't show a discount that none of its lines takes part in" with scenarios {
  files = [
    goods_returned("Acme", "10%", "_ -8.00 -48.00", excluded),
    goods_returned("Bright", "-4.00", "_ -8.00 -48.00", excluded),
  ]

  expect_report([exact_shares()], files, exit_code: 1, stdout: """
    FAIL  Acme (2 samples)
      No permitted method explains all the samples.
      Closest method: "exact shares"
        CN-1
          discount is -4.00, not 0.00 (-4.00): unexplained

    FAIL  Bright (2 samples)
      No permitted method explains all the samples.
      Closest method: "exact shares"
        CN-1
          discount is -4.00, not 0.00 (-4.00): unexplained

    2 add-ons checked: 0 passed, 2 failed.

    """)
}

test "the discount that's left may be two cents from the usual one for each credit so far"
    with scenarios {
  sales = [("Acme", "0.40", "1.04", "15.30", "-0.04"), ("Bright", "0.50", "1.05", "15.39", "-0.05")]
  files = sales.map(((name, price, discount, total, left)) => {
    sold = [
      line_json("1", "10", "10.00", code: "zero"),
      line_json("1", price, price, code: "zero"),
      line_json("1", "4.95", "4.95", excluded),
    ]
    first = line_json("-1", "10", "-10.00", code: "zero")
    second = line_json("-1", price, "-{price}", of_line_two, code: "zero")
    file_json(name, [
      document_json("INV-1", sold, "_ 0.99 {total}", more: discounted("10%", discount)),
      document_json("CN-1", [first], "_ 0.00 -9.00", "INV-1", discounted("10%", "-1.00")),
      document_json("CN-2", [second], "_ 0.00 -{price}", "INV-1", [("discount", left)]),
    ])
  })

  expect_report([exact_shares()], files, exit_code: 1, stdout: """
    PASS  Acme (3 samples)
      Method in use: "exact shares"

    FAIL  Bright (3 samples)
      No permitted method explains all the samples.
      Closest method: "exact shares"
        CN-2
          discount is -0.05, not 0.00 (-0.05): unexplained

    2 add-ons checked: 1 passed, 1 failed.

    """)
}

test "the two-cent limit covers many notes' rounding, and doesn't bind a closing note"
    with scenarios {
  sold = [
    line_json("6", "1.05", "6.30", code: "zero"),
    line_json("1", "4.95", "4.95", excluded, code: "zero"),
  ]
  unit = line_json("-1", "1.05", "-1.05", code: "zero")
  var in_parts: List<Text> = [
    document_json("INV-1", sold, "_ 0.00 10.62", more: discounted("10%", "0.63")),
  ]
  for number in 1..=6 {
    discount = discounted("10%", if number < 6 { "-0.11" } else { "-0.08" })
    in_parts.push(document_json("CN-{number}", [unit], "_ 0.00 -0.95", "INV-1", discount))
  }

  everything = [line_json("-1", "40", "-40.00"), line_json("-1", "4.95", "-4.95")]
  closing = document_json("CN-1", everything, "_ -8.19 -49.14", "INV-1", [("discount", "-4.00")])
  files = [file_json("Acme", in_parts), file_json("Bright", [sale_with_postage(), closing])]
  expect_report([exact_shares()], files, exit_code: 0, stdout: """
    PASS  Acme (7 samples)
      Method in use: "exact shares"

    PASS  Bright (2 samples)
      Method in use: "exact shares"

    2 add-ons checked: 2 passed, 0 failed.

    """)
}

test "a partial return needs a discount of its own only if shares are exact" with scenarios {
  permitted = [each_line(), exact_shares()]
  expect_report(
    permitted,
    [goods_returned("Acme", "", "_ -7.20 -43.20")],
    exit_code: 0,
    stdout: """
      PASS  Acme (2 samples)
        Method in use: "each line"

      1 add-on checked: 1 passed, 0 failed.

      """,
  )
}
