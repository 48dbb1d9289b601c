// Credit notes that do or don't reverse their invoices, together and as they come.
import server/scenarios
import ./builders { discounted, document_json, expect_report, file_json, line_json }
import ./fixtures { each_line, either_rounding, of_line_two, sale_of_ten, spread, ten_percent }

fn discounted_sale() -> Text {
  document_json("INV-1", [line_json("10", "10.00", "90.00", ten_percent)], "90.00 18.00 108.00")
}

fn sale_of_two() -> Text {
  sold = line_json("2", "100", "200.00")
  document_json("INV-1", [sold], "_ 36.00 216.00", more: discounted("10%", "20.00"))
}

fn return_of_hundred(id: Str, totals: Str, discount: [(Str, Str)] = []) -> Text {
  document_json(id, [line_json("-1", "100", "-100.00")], totals, "INV-1", discount)
}

// The goods come back first, so for a while the voucher has been refunded too.
fn return_before_voucher(voucher: Str, total: Str) -> List<Text> {
  sold = [
    line_json("1", "10", "10.00", code: "zero"),
    line_json("1", "-{voucher}", "-{voucher}", code: "zero"),
  ]
  first = line_json("-1", "10", "-10.00", code: "zero")
  second = line_json("-1", "-{voucher}", voucher, of_line_two, code: "zero")
  [
    document_json("INV-1", sold, "_ 0.00 {total}"),
    document_json("CN-1", [first], "_ 0.00 -10.00", "INV-1"),
    document_json("CN-2", [second], "_ 0.00 {voucher}", "INV-1"),
  ]
}

test "a refund that names no invoice is listed with the notes that lack theirs" with scenarios {
  (sold, voucher) = (line_json("1", "10.00", "10.00"), line_json("1", "-10.00", "-10.00"))
  file = file_json("Acme", [
    document_json("INV-1", [sold], "10.00 2.00 12.00"),
    document_json("CN-1", [line_json("-5", "10.00", "-50.00")], "-50.00 -10.00 -60.00"),
    document_json("CN-2", [line_json("-1", "10.00", "-10.00")], "-10.00 -2.00 -12.00", "INV-9"),
    document_json("INV-2", [sold, voucher], "0.00 0.00 0.00"),
  ])

  expect_report(either_rounding(), [file], exit_code: 1, stdout: """
    FAIL  Acme (4 samples)
      The samples fit 2 methods, and don't show which is in use:
        "each line"
        "on the total"
      Credit notes that don't reverse their invoices:
        CN-1 has a total below zero, but credits no invoice
        CN-2 credits INV-9, which isn't an invoice among the samples

    1 add-on checked: 0 passed, 1 failed.

    """)
}

test "the faults of single credits are listed in order, before those of the sums" with scenarios {
  pair = line_json("2", "10.00", "20.00")
  half_price = line_json("10", "10.00", "50.00", [("discount_percent", "50")])
  sold = [pair, pair, line_json("1", "0.00", "0.00"), half_price]
  back = [
    line_json("-1", "10.00", "-10.00", code: "zero"),
    line_json("1", "1.00", "1.00"),
    line_json("-1", "1.00", "-1.00"),
    line_json("-1", "10.00", "-10.00"),
    line_json("-1", "1.00", "-1.00"),
  ]
  file = file_json("Acme", [
    document_json("INV-1", sold, "_ 18.00 108.00"),
    document_json("CN-1", back, "_ -2.20 -23.20", "INV-1"),
  ])

  expect_report([each_line()], [file], exit_code: 1, stdout: """
    FAIL  Acme (2 samples)
      Method in use: "each line"
      Credit notes that don't reverse their invoices:
        INV-1, credited by CN-1
          CN-1 line 1 has another tax code than the line it credits
          CN-1 line 2 has the same sign as the line it credits
          CN-1 line 3 has an amount, but the line it credits is 0.00
          CN-1 line 4 has another discount than the line it credits
          CN-1 line 5 credits a line that the invoice doesn't have
          line 2 amount is 20.00, and its credit of 1.00 leaves 21.00
          line 3 amount is 0.00, and its credit of -1.00 leaves -1.00

    1 add-on checked: 0 passed, 1 failed.

    """)
}

test "a return at the discounted price can't be discounted again" with scenarios {
  exact_price = line_json("-2", "9.00", "-16.20", ten_percent)
  rounded_price = line_json("5", "-0.89", "-4.01", ten_percent)
  files = [
    file_json("Acme", [
      discounted_sale(),
      document_json("CN-1", [exact_price], "-16.20 -3.24 -19.44", "INV-1"),
    ]),
    file_json("Bright", [
      document_json("INV-1", [line_json("10", "0.99", "8.91", ten_percent)], "8.91 1.78 10.69"),
      document_json("CN-1", [rounded_price], "-4.01 -0.80 -4.81", "INV-1"),
    ]),
  ]

  expect_report(either_rounding(), files, exit_code: 1, stdout: """
    FAIL  Acme (2 samples)
      The samples fit 2 methods, and don't show which is in use:
        "each line"
        "on the total"
      Credit notes that don't reverse their invoices:
        INV-1, credited by CN-1
          CN-1 line 1 takes the discount off twice

    FAIL  Bright (2 samples)
      The samples fit 2 methods, and don't show which is in use:
        "each line"
        "on the total"
      Credit notes that don't reverse their invoices:
        INV-1, credited by CN-1
          CN-1 line 1 takes the discount off twice

    2 add-ons checked: 0 passed, 2 failed.

    """)
}

test "the discounted price with no discount, or another price with one, is a plain sum"
    with scenarios {
  other_price = line_json("8", "-1.00", "-7.20", ten_percent)
  file = file_json("Acme", [
    discounted_sale(),
    document_json("CN-1", [line_json("-2", "9.00", "-18.00")], "-18.00 -3.60 -21.60", "INV-1"),
    document_json("CN-2", [other_price], "-7.20 -1.44 -8.64", "INV-1"),
  ])

  expect_report(either_rounding(), [file], exit_code: 0, stdout: """
    PASS  Acme (3 samples)
      The samples fit 2 methods, and don't show which is in use:
        "each line"
        "on the total"

    1 add-on checked: 1 passed, 0 failed.

    """)
}

test "a refund can't ignore its invoice's discount, or leave a cent of it" with scenarios {
  invoice = sale_of_ten("INV-1", discounted("10.00", "10.00"), "90.00 18.00 108.00")
  (half, whole) = (line_json("-5", "10.00", "-50.00"), line_json("-10", "10.00", "-100.00"))
  in_full = discounted("-9.99", "-9.99") + [("credits", `"INV-1"`)]
  files = [
    file_json("Acme", [invoice, document_json("CN-1", [half], "-50.00 -10.00 -60.00", "INV-1")]),
    file_json("Bright", [
      invoice,
      document_json("CN-1", [whole], "-90.01 -18.00 -108.01", more: in_full),
    ]),
  ]

  expect_report([spread()], files, exit_code: 1, stdout: """
    FAIL  Acme (2 samples)
      Method in use: "spread"
      Credit notes that don't reverse their invoices:
        INV-1, credited by CN-1
          discount is 10.00, and its credit of 0.00 should be -5.00

    FAIL  Bright (2 samples)
      Method in use: "spread"
      Credit notes that don't reverse their invoices:
        INV-1, credited by CN-1
          discount is 10.00, and its credit of -9.99 leaves 0.01
          net is 90.00, and its credit of -90.01 leaves -0.01
          total is 108.00, and its credit of -108.01 leaves -0.01

    2 add-ons checked: 0 passed, 2 failed.

    """)
}

test "a later note can't make up for a wrong refund" with scenarios {
  goods = line_json("1", "100", "100.00")
  (extra, extra_back) =
    (line_json("1", "10", "10.00"), line_json("-1", "10", "-10.00", of_line_two))
  (voucher, voucher_back) =
    (line_json("1", "-50", "-50.00"), line_json("-1", "-50", "50.00", of_line_two))
  files = [
    file_json("Acme", [
      document_json("INV-1", [goods, extra], "_ 11.00 66.00", more: discounted("50%", "55.00")),
      return_of_hundred("CN-1", "_ -20.00 -120.00"),
      document_json("CN-2", [extra_back], "_ 9.00 54.00", "INV-1", discounted("50%", "-55.00")),
    ]),
    file_json("Bright", [
      sale_of_two(),
      return_of_hundred("CN-1", "_ -16.00 -96.00", discounted("20%", "-20.00")),
      return_of_hundred("CN-2", "_ -20.00 -120.00", discounted("10%", "0.00")),
    ]),
    file_json("Cashew", [
      document_json("INV-1", [goods, voucher], "_ 10.00 60.00"),
      return_of_hundred("CN-1", "_ -20.00 -120.00"),
      document_json("CN-2", [voucher_back], "_ 10.00 60.00", "INV-1"),
    ]),
  ]

  expect_report([each_line()], files, exit_code: 1, stdout: """
    FAIL  Acme (3 samples)
      Method in use: "each line"
      Credit notes that don't reverse their invoices:
        INV-1, credited by CN-1
          discount is 55.00, and its credit of 0.00 should be -50.00
          net is 55.00, and its credit of -100.00 leaves -45.00
          tax is 11.00, and its credit of -20.00 leaves -9.00
          total is 66.00, and its credit of -120.00 leaves -54.00

    FAIL  Bright (3 samples)
      Method in use: "each line"
      Credit notes that don't reverse their invoices:
        INV-1, credited by CN-1
          discount is 20.00, and its credit of -20.00 should be -10.00

    FAIL  Cashew (3 samples)
      Method in use: "each line"
      Credit notes that don't reverse their invoices:
        INV-1, credited by CN-1
          net is 50.00, and its credit of -100.00 leaves -50.00
          tax is 10.00, and its credit of -20.00 leaves -10.00
          total is 60.00, and its credit of -120.00 leaves -60.00

    3 add-ons checked: 0 passed, 3 failed.

    """)
}

test "the notes so far may be a few cents out, and a fault in all of them comes first"
    with scenarios {
  unit = line_json("-1", "0.03", "-0.03")
  files = [
    file_json("Acme", [
      document_json("INV-1", [line_json("4", "0.03", "0.12")], "_ 0.02 0.14"),
      document_json("CN-1", [unit], "_ -0.01 -0.04", "INV-1"),
      document_json("CN-2", [unit], "_ -0.01 -0.04", "INV-1"),
      document_json("CN-3", [unit], "_ -0.01 -0.04", "INV-1"),
      document_json("CN-4", [unit], "_ 0.01 -0.02", "INV-1"),
    ]),
    file_json("Bright", return_before_voucher("0.02", total: "9.98")),
    file_json("Cashew", return_before_voucher("0.03", total: "9.97")),
    file_json("Delta", [
      sale_of_two(),
      return_of_hundred("CN-1", "_ -20.00 -120.00"),
      return_of_hundred("CN-2", "_ -18.00 -108.00", discounted("10%", "-10.00")),
    ]),
  ]

  expect_report([each_line()], files, exit_code: 1, stdout: """
    PASS  Acme (5 samples)
      Method in use: "each line"

    PASS  Bright (3 samples)
      Method in use: "each line"

    FAIL  Cashew (3 samples)
      Method in use: "each line"
      Credit notes that don't reverse their invoices:
        INV-1, credited by CN-1
          net is 9.97, and its credit of -10.00 leaves -0.03
          total is 9.97, and its credit of -10.00 leaves -0.03

    FAIL  Delta (3 samples)
      Method in use: "each line"
      Credit notes that don't reverse their invoices:
        INV-1, credited by CN-1, CN-2
          discount is 20.00, and its credit of -10.00 leaves 10.00
          net is 180.00, and its credit of -190.00 leaves -10.00
          tax is 36.00, and its credit of -38.00 leaves -2.00
          total is 216.00, and its credit of -228.00 leaves -12.00

    4 add-ons checked: 2 passed, 2 failed.

    """)
}
