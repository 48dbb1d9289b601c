// The credit that closes a line, and the note that closes an invoice, may take what's left.
import server/scenarios
import ./builders {
  discounted, document_json, expect_report, file_json, line_json, method_json, share,
}
import ./fixtures {
  either_rounding, excluded, of_line_two, return_of_one, sale_of_three, spread, ten_percent,
}

fn discounted_return(id: Str, terms: Str, discount: Str, totals: Str) -> Text {
  line = line_json("-1", "10.05", "-10.05", share(discount))
  document_json(id, [line], totals, "INV-1", discounted(terms, discount))
}

test "the last of several returns may take what's left, even in another file" with scenarios {
  files = [
    file_json("Acme", [sale_of_three(), return_of_one("CN-1"), return_of_one("CN-2")]),
    file_json("Acme", [return_of_one("CN-3", "-1.03 -0.20 -1.23")]),
  ]

  expect_report(either_rounding(), files, exit_code: 0, stdout: """
    PASS  Acme (4 samples)
      The samples fit 2 methods, and don't show which is in use:
        "each line"
        "on the total"

    1 add-on checked: 1 passed, 0 failed.

    """)
}

test "a credit may take what's left of its line while another line is kept" with scenarios {
  sold = [
    line_json("2", "1.15", "2.07", ten_percent + [("tax", "0.41")]),
    line_json("1", "50.00", "50.00", [("tax", "10.00")]),
  ]
  first = line_json("-1", "1.15", "-1.04", ten_percent + [("tax", "-0.21")])
  second = line_json("-1", "1.15", "-1.03", ten_percent + [("tax", "-0.20")])
  kept = line_json("0", "50.00", "0.00", [("tax", "0.00")])
  file = file_json("Acme", [
    document_json("INV-1", sold, "52.07 10.41 62.48"),
    document_json("CN-1", [first], "-1.04 -0.21 -1.25", "INV-1"),
    document_json("CN-2", [second, kept], "-1.03 -0.20 -1.23", "INV-1"),
  ])

  expect_report(either_rounding(), [file], exit_code: 0, stdout: """
    PASS  Acme (3 samples)
      Method in use: "each line"

    1 add-on checked: 1 passed, 0 failed.

    """)
}

test "the credit that closes a line may take what's left of its share" with scenarios {
  sold = [line_json("3", "10.05", "30.15", share("3.02")), line_json("1", "4.00", "4.00", excluded)]
  postage = line_json("-1", "4.00", "-4.00", of_line_two)
  file = file_json("Acme", [
    document_json("INV-1", sold, "31.13 6.23 37.36", more: discounted("10%", "3.02")),
    discounted_return("CN-1", "10%", "-1.01", "-9.04 -1.81 -10.85"),
    discounted_return("CN-2", "-1.01", "-1.01", "-9.04 -1.81 -10.85"),
    discounted_return("CN-3", "10%", "-1.00", "-9.05 -1.81 -10.86"),
    document_json("CN-4", [postage], "-4.00 -0.80 -4.80", "INV-1"),
  ])

  expect_report([spread()], [file], exit_code: 0, stdout: """
    PASS  Acme (5 samples)
      Method in use: "spread"

    1 add-on checked: 1 passed, 0 failed.

    """)
}

test "the last note may take what's left of the totals, after lines or plain sums" with scenarios {
  two_lines = [line_json("1", "1.03", "1.03"), line_json("1", "2.03", "2.03")]
  second_line = line_json("-1", "2.03", "-2.03", of_line_two)
  files = [
    file_json("Acme", [
      document_json("INV-1", two_lines, "3.06 0.61 3.67"),
      return_of_one("CN-1"),
      document_json("CN-2", [second_line], "-2.03 -0.40 -2.43", "INV-1"),
    ]),
    file_json("Bright", [
      document_json("INV-1", [line_json("3", "1.15", "3.11", ten_percent)], "3.11 0.62 3.73"),
      document_json("CN-1", [line_json("1", "-1.03", "-1.03")], "-1.03 -0.21 -1.24", "INV-1"),
      document_json("CN-2", [line_json("1", "-2.08", "-2.08")], "-2.08 -0.41 -2.49", "INV-1"),
    ]),
  ]

  expect_report(either_rounding(), files, exit_code: 0, stdout: """
    PASS  Acme (3 samples)
      Method in use: "on the total"

    PASS  Bright (3 samples)
      The samples fit 2 methods, and don't show which is in use:
        "each line"
        "on the total"

    2 add-ons checked: 2 passed, 0 failed.

    """)
}

test "returns can't give back too much, and only the last may take what's left" with scenarios {
  (first, last) = (return_of_one("CN-1"), return_of_one("CN-3"))
  files = [
    file_json("Acme", [sale_of_three(), first, return_of_one("CN-2"), last]),
    file_json("Bright", [sale_of_three(), first, return_of_one("CN-2", "-1.03 -0.20 -1.23"), last]),
  ]

  expect_report(either_rounding(), files, exit_code: 1, stdout: """
    FAIL  Acme (4 samples)
      The samples fit 2 methods, and don't show which is in use:
        "each line"
        "on the total"
      Credit notes that don't reverse their invoices:
        INV-1, credited by CN-1, CN-2, CN-3
          tax is 0.62, and its credit of -0.63 leaves -0.01
          total is 3.71, and its credit of -3.72 leaves -0.01

    FAIL  Bright (4 samples)
      No permitted method explains all the samples.
      Equally close: "each line", "on the total"
        CN-2
          tax is -0.20, not -0.21 (+0.01): unexplained
          total is -1.23, not -1.24 (+0.01): follows from another difference

    2 add-ons checked: 0 passed, 2 failed.

    """)
}

test "a credit for one unit can't take what's left of nine" with scenarios {
  file = file_json("Acme", [
    document_json("INV-1", [line_json("10", "10.00", "100.00")], "100.00 20.00 120.00"),
    document_json("CN-1", [line_json("-1", "10.00", "-10.00")], "-10.00 -2.00 -12.00", "INV-1"),
    document_json("CN-2", [line_json("-1", "10.00", "-90.00")], "-90.00 -18.00 -108.00", "INV-1"),
  ])

  expect_report(either_rounding(), [file], exit_code: 1, stdout: """
    FAIL  Acme (3 samples)
      No permitted method explains all the samples.
      Equally close: "each line", "on the total"
        CN-2
          line 1 amount is -90.00, not -10.00 (-80.00): unexplained
          net is -90.00, not -10.00 (-80.00): follows from another difference
          tax is -18.00, not -2.00 (-16.00): follows from another difference
          total is -108.00, not -12.00 (-96.00): follows from another difference

    1 add-on checked: 0 passed, 1 failed.

    """)
}

test "a note after the one that closes an invoice can't excuse the cent that's left"
    with scenarios {
  half = line_json("-1", "1.004", "-1.00")
  file = file_json("Acme", [
    document_json("INV-1", [line_json("2", "1.004", "2.01")], "2.01 0.40 2.41"),
    document_json("CN-1", [half], "-1.00 -0.20 -1.20", "INV-1"),
    document_json("CN-2", [half], "-1.00 -0.20 -1.20", "INV-1"),
    document_json("CN-3", [line_json("-1", "0.001", "0.00")], "0.00 0.00 0.00", "INV-1"),
  ])

  expect_report(either_rounding(), [file], exit_code: 1, stdout: """
    FAIL  Acme (4 samples)
      The samples fit 2 methods, and don't show which is in use:
        "each line"
        "on the total"
      Credit notes that don't reverse their invoices:
        INV-1, credited by CN-1, CN-2, CN-3
          line 1 amount is 2.01, and its credit of -2.00 leaves 0.01
          net is 2.01, and its credit of -2.00 leaves 0.01
          total is 2.41, and its credit of -2.40 leaves 0.01

    1 add-on checked: 0 passed, 1 failed.

    """)
}

test "a line whose unit price was rounded isn't closed by just its value" with scenarios {
  permitted = [method_json("each unit", more: [("round_discounts", `"each_unit"`)])]
  sold = line_json("1600", "0.10", "128.00", [("discount_percent", "25")])
  returns = [
    ("Acme", line_json("-1500", "0.08", "-120.00"), "_ -24.00 -144.00"),
    ("Bright", line_json("-1500", "0.08", "-128.00"), "_ -25.60 -153.60"),
    ("Cashew", line_json("-1600", "0.075", "-120.00"), "_ -24.00 -144.00"),
  ]
  files = returns.map(((name, credit, totals)) => file_json(name, [
    document_json("INV-1", [sold], "_ 25.60 153.60"),
    document_json("CN-1", [credit], totals, "INV-1"),
  ]))

  expect_report(permitted, files, exit_code: 1, stdout: """
    PASS  Acme (2 samples)
      Method in use: "each unit"

    FAIL  Bright (2 samples)
      No permitted method explains all the samples.
      Closest method: "each unit"
        CN-1
          line 1 amount is -128.00, not -120.00 (-8.00): unexplained
          tax is -25.60, not -24.00 (-1.60): follows from another difference
          total is -153.60, not -144.00 (-9.60): follows from another difference

    FAIL  Cashew (2 samples)
      Method in use: "each unit"
      Credit notes that don't reverse their invoices:
        INV-1, credited by CN-1
          line 1 amount is 128.00, and its credit of -120.00 leaves 8.00
          net is 128.00, and its credit of -120.00 leaves 8.00
          tax is 25.60, and its credit of -24.00 leaves 1.60
          total is 153.60, and its credit of -144.00 leaves 9.60

    3 add-ons checked: 1 passed, 2 failed.

    """)
}
