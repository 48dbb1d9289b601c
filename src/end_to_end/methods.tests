// Which method an add-on follows, or comes closest to.
import server/scenarios
import ./builders {
  document_json, expect_refusal, expect_report, file_json, line_json, method_json,
}
import ./fixtures { each_line, either_rounding, telling_sale, ten_percent }

test "each mode of rounding is told from the others" with scenarios {
  permitted = [
    method_json("half up", more: [("mode", `"half_up"`)]),
    method_json("half even", more: [("mode", `"half_even"`)]),
    method_json("half down", more: [("mode", `"half_down"`)]),
    method_json("up", more: [("mode", `"up"`)]),
    method_json("down", more: [("mode", `"down"`)]),
    method_json("tax down", more: [("tax_mode", `"down"`)]),
  ]
  prices = ["1.005", "1.015", "1.001", "1.009"]
  sales = [
    ("Acme", ["1.01", "1.02", "1.00", "1.01"], "_ 0.21 5.28"),
    ("Bright", ["1.00", "1.02", "1.00", "1.01"], "_ 0.21 5.27"),
    ("Cashew", ["1.00", "1.01", "1.00", "1.01"], "_ 0.21 5.26"),
    ("Delta", ["1.01", "1.02", "1.01", "1.01"], "_ 0.21 5.29"),
    ("Elm", ["1.00", "1.01", "1.00", "1.00"], "_ 0.20 5.24"),
    ("Fig", ["1.01", "1.02", "1.00", "1.01"], "_ 0.20 5.27"),
  ]
  files = sales.map(((name, amounts, totals)) => {
    untaxed =
      List.filled_by(prices.size, at => line_json("1", prices[at], amounts[at], code: "zero"))
    file_json(name, [document_json("INV-1", untaxed + [line_json("1", "1.03", "1.03")], totals)])
  })

  expect_report(permitted, files, exit_code: 0, stdout: """
    PASS  Acme (1 sample)
      Method in use: "half up"

    PASS  Bright (1 sample)
      Method in use: "half even"

    PASS  Cashew (1 sample)
      Method in use: "half down"

    PASS  Delta (1 sample)
      Method in use: "up"

    PASS  Elm (1 sample)
      Method in use: "down"

    PASS  Fig (1 sample)
      Method in use: "tax down"

    6 add-ons checked: 6 passed, 0 failed.

    """)
}

test "each way of rounding a line's discount is told from the others" with scenarios {
  permitted = [
    method_json("with amount", more: [("round_discounts", `"with_amount"`)]),
    method_json("separately", more: [("round_discounts", `"separately"`)]),
    method_json("each unit", more: [("round_discounts", `"each_unit"`)]),
  ]
  sales = [
    ("Acme", "14.81", "_ 2.96 17.77"),
    ("Bright", "14.80", "_ 2.96 17.76"),
    ("Cashew", "14.84", "_ 2.97 17.81"),
  ]
  files = sales.map(((name, amount, totals)) => {
    file_json(name, [document_json("INV-1", [line_json("7", "2.35", amount, ten_percent)], totals)])
  })

  expect_report(permitted, files, exit_code: 0, stdout: """
    PASS  Acme (1 sample)
      Method in use: "with amount"

    PASS  Bright (1 sample)
      Method in use: "separately"

    PASS  Cashew (1 sample)
      Method in use: "each unit"

    3 add-ons checked: 3 passed, 0 failed.

    """)
}

test "the closest method is the one that most samples follow, and each miss has its cause"
    with scenarios {
  lamps = line_json("2", "50.00", "64.00", [("discount_percent", "20"), ("description", `"Lamps"`)])
  file = file_json("Acme", [
    telling_sale("INV-1", "_ 0.62 3.68"),
    telling_sale("INV-2", "_ 0.62 3.68"),
    telling_sale("INV-3", "_ 0.61 3.67"),
    document_json("INV-4", [lamps], "_ 12.80 76.80"),
  ])

  expect_report(either_rounding(), [file], exit_code: 1, stdout: """
    FAIL  Acme (4 samples)
      No permitted method explains all the samples.
      Closest method: "each line"
        INV-3
          tax is 0.61, not 0.62 (-0.01): matches "on the total"
          total is 3.67, not 3.68 (-0.01): follows from another difference
        INV-4
          line 1 (Lamps) amount is 64.00, not 80.00 (-16.00): discount applied twice
          tax is 12.80, not 16.00 (-3.20): follows from another difference
          total is 76.80, not 96.00 (-19.20): follows from another difference

    1 add-on checked: 0 passed, 1 failed.

    """)
}

test "an add-on with another method in each file gets the misses of both" with scenarios {
  files = [
    file_json("Acme Co", [telling_sale("INV-1", "_ 0.62 3.68")]),
    file_json("ACME  co", [telling_sale("INV-2", "_ 0.61 3.67")]),
  ]

  expect_report(either_rounding(), files, exit_code: 1, stdout: """
    FAIL  Acme Co (2 samples)
      No permitted method explains all the samples.
      Equally close: "each line"
        INV-2
          tax is 0.61, not 0.62 (-0.01): matches "on the total"
          total is 3.67, not 3.68 (-0.01): follows from another difference
      Equally close: "on the total"
        INV-1
          tax is 0.62, not 0.61 (+0.01): matches "each line"
          total is 3.68, not 3.67 (+0.01): follows from another difference

    1 add-on checked: 0 passed, 1 failed.

    """)
}

test "one cent is found in an amount that's beyond 64 bits" with scenarios {
  line = line_json("3", "10000000000000000000000.005", "30000000000000000000000.02")
  files = [("Acme", "02"), ("Bright", "03")].map(((name, cents)) => {
    totals = "_ 6000000000000000000000.00 36000000000000000000000.{cents}"
    file_json(name, [document_json("INV-1", [line], totals)])
  })

  expect_report([each_line()], files, exit_code: 1, stdout: """
    PASS  Acme (1 sample)
      Method in use: "each line"

    FAIL  Bright (1 sample)
      No permitted method explains all the samples.
      Closest method: "each line"
        INV-1
          total is 36000000000000000000000.03, not 36000000000000000000000.02 (+0.01): unexplained

    2 add-ons checked: 1 passed, 1 failed.

    """)
}

test "an amount that isn't rounded to a cent is refused, and stops every verdict" with scenarios {
  files = [
    file_json("Acme", [telling_sale("INV-1", "_ 0.62 3.68")]),
    file_json("Bright", [
      document_json("INV-1", [line_json("1", "1.005", "1.005")], "_ 0.20 1.21"),
    ]),
  ]

  message = "file1: documents[0].lines[0].amount must be a whole number of cents"
  expect_refusal([each_line()], files, message)
}
