// These tests run the real main on a simulated machine.
import server/scenarios { CommandResult, run_command, write_file }
import ./end_to_end/builders {
  coupon, document_json, expect_refusal, expect_report, file_json, line_json, method_json, share,
}
import ./end_to_end/fixtures {
  each_line, either_rounding, excluded, of_line_two, on_the_total, return_of_one, sale_of_ten,
  sale_of_three, spread, taxed_on_each_line, taxed_on_the_total, telling_sale, ten_percent,
}

const rules_file: Str = embed "../examples/rules.json"
const acme: Str = embed "../examples/acme.json"
const bright: Str = embed "../examples/bright.json"
const cashew: Str = embed "../examples/cashew.json"

// The machine starts with the files in examples/, without their extensions.
pub fn with_tool(scene: fn()) {
  files = [("rules", rules_file), ("acme", acme), ("bright", bright), ("cashew", cashew)]
  scenarios.run(main, autostart: false, files: files.map(x => (x.0, x.1.bytes)), scene)
}

fn exact_shares() -> Text {
  method_json("exact shares", more: [("share_discount", `"exact"`)])
}

fn at_the_end() -> Text {
  method_json("at the end", round_tax: "total", more: [("round_amounts", `"total"`)])
}

test "add-ons pass with the one method that fits, or with several" with scenarios {
  with_tool(() => {
    expect run_command("--rules rules acme bright") == CommandResult {
      stdout: """
        PASS  Acme Billing (1 sample)
          Method in use: "tax on each line"

        PASS  Bright Till (1 sample)
          The samples fit 2 methods, and don't show which is in use:
            "tax included, each line"
            "tax included, on the total"

        2 add-ons checked: 2 passed, 0 failed.

        """,
    }
  })
}

test "one cent fails an add-on, and leaves the others alone" with scenarios {
  with_tool(() => {
    write_file("acme", acme.replace("13.28", "13.29"))
    outcome = run_command("--rules rules acme bright")
    expect outcome.exit_code == 1
    expect outcome.stdout.starts_with("""
      FAIL  Acme Billing (1 sample)
        No permitted method explains all the samples.
        Closest method: "tax on each line"
          INV-1
            total is 13.29, not 13.28 (+0.01): unexplained

      """)
    expect outcome.stdout.contains("\nPASS  Bright Till")
    expect outcome.stdout.ends_with("2 add-ons checked: 1 passed, 1 failed.\n")
  })
}

test "stray cents, a double discount and a bad credit note are each pointed out" with scenarios {
  with_tool(() => {
    expect run_command("--rules rules cashew") == CommandResult {
      exit_code: 1,
      stdout: """
        FAIL  Cashew Books (4 samples)
          No permitted method explains all the samples.
          Closest method: "tax on each line"
            INV-2
              line 1 (Chairs) amount is 81.00, not 90.00 (-9.00): discount applied twice
              line 3 (Glue) amount is 3.01, not 3.00 (+0.01): unexplained
              net is 85.03, not 94.02 (-8.99): follows from another difference
              tax is 17.00, not 18.80 (-1.80): follows from another difference
              total is 102.03, not 112.82 (-10.79): follows from another difference
            CN-1
              tax is -0.61, not -0.62 (+0.01): matches "tax on the total"
              total is -3.67, not -3.68 (+0.01): follows from another difference
          Credit notes that don't reverse their invoices:
            INV-1, credited by CN-1
              tax is 0.62, and its credit of -0.61 leaves 0.01
              total is 3.68, and its credit of -3.67 leaves 0.01

        1 add-on checked: 0 passed, 1 failed.

        """,
    }
  })
}

test "of methods that are equally close, none is called the closest" with scenarios {
  with_tool(() => {
    write_file("bright", bright.replace(`"tax": "4.00"`, `"tax": "4.01"`))
    expect run_command("--rules rules bright").stdout.starts_with("""
      FAIL  Bright Till (1 sample)
        No permitted method explains all the samples.
        Equally close: "tax included, each line", "tax included, on the total"
          0001
            tax is 4.01, not 4.00 (+0.01): unexplained

      """)
  })
}

test "a figure may have two causes, and a line with no description goes by its number"
    with scenarios {
  with_tool(() => {
    // The tax on 0.50 less 10% is 0.09. It's 0.08 after two discounts, or if it's included.
    line = `{"quantity": 1, "unit_price": 0.5, "discount_percent": 10, "tax_code": "standard", `
      + `"amount": 0.45, "tax": 0.08}`
    document = `{"id": "A", "lines": [` + line + `], "net": 0.45, "tax": 0.09, "total": 0.54}`
    write_file("acme", `{"add_on": "Acme", "documents": [` + document + "]}")
    expect run_command("--rules rules acme").stdout.contains("""
          A
            line 1 tax is 0.08, not 0.09 (-0.01): discount applied twice, or "tax included, each line", "tax included, on the total"

      """)
  })
}

test "each fault in a credit note's line is named" with scenarios {
  (from, to, row) = each(
    (
      `"quantity": -1,`,
      `"credits_line": 3, "quantity": -1,`,
      "credits a line that the invoice doesn't have",
    ),
    (
      `"standard", "amount": -`,
      `"zero", "amount": -`,
      "has another tax code than the line it credits",
    ),
    (`"amount": -`, `"amount": `, "has the same sign as the line it credits"),
    (`"amount": 1.03`, `"amount": 0`, "has an amount, but the line it credits is 0.00"),
    (
      `"amount": 1.03`,
      `"discount_percent": 5, "amount": 0.98`,
      "has another discount than the line it credits",
    ),
  )
  with_tool(() => {
    write_file("cashew", cashew.replace(from, to))
    expect run_command("--rules rules cashew").stdout
      .contains("credited by CN-1\n      CN-1 line 1 {row}\n")
  })
}

test "a credit note without its invoice fails an add-on whose method is known" with scenarios {
  with_tool(() => {
    write_file("acme", acme.replace(`"id": "INV-1"`, `"id": "CN-1", "credits": "INV-1"`))
    expect run_command("--rules rules acme") == CommandResult {
      exit_code: 1,
      stdout: """
        FAIL  Acme Billing (1 sample)
          Method in use: "tax on each line"
          Credit notes that don't reverse their invoices:
            CN-1 credits INV-1, which isn't an invoice among the samples

        1 add-on checked: 0 passed, 1 failed.

        """,
    }
  })
}

test "an add-on can't pass by splitting its methods between files" with scenarios {
  with_tool(() => {
    write_file("more", bright.replace("Bright Till", "acme billing"))
    outcome = run_command("--rules rules acme more")
    expect outcome.exit_code == 1
    expect outcome.stdout.ends_with("1 add-on checked: 0 passed, 1 failed.\n")
  })
}

test "nor by spelling its name in a way that looks the same" with scenarios {
  name = each("Acme Billing\u{200b}", "Acme\u{a0}Billing", "Acme  Billing")
  with_tool(() => {
    write_file("more", bright.replace("Bright Till", name))
    expect run_command("--rules rules acme more").stdout
      .ends_with("1 add-on checked: 0 passed, 1 failed.\n")
  })
}

test "one wrong sample fails its add-on, whichever of its files it's in" with scenarios {
  wrong = each(0..3)
  with_tool(() => {
    for index in 0..3 {
      sample = acme.replace("INV-1", "INV-{index}")
      write_file(
        "part{index}",
        if index == wrong { sample.replace("13.28", "13.27") } else { sample },
      )
    }

    outcome = run_command("--rules rules part0 bright part1 part2")
    expect outcome.exit_code == 1
    expect outcome.stdout.starts_with("FAIL  Acme Billing (3 samples)\n")
    expect outcome.stdout.contains("    INV-{wrong}\n      total is 13.27, not 13.28 (-0.01)")
    expect outcome.stdout.ends_with("2 add-ons checked: 1 passed, 1 failed.\n")
  })
}

test "a name can't forge a row of the report" with scenarios {
  with_tool(() => {
    write_file("acme", acme.replace("Acme Billing", `A\nPASS  B\u001b[2J`))
    expect run_command("-r rules acme").stdout.starts_with("PASS  A�PASS  B�[2J (")
  })
}

test "every bad file is named, and no verdict is given" with scenarios {
  with_tool(() => {
    write_file("odd", bright.replace("standard", "luxury"))
    write_file("broken", "\{\n  \"add_on\": oops")
    expect run_command("--rules rules acme odd gone broken") == CommandResult {
      exit_code: 2,
      stderr: """
        invoice-check: odd: documents[0].lines[0].tax_code isn't one of the supplied tax rates
        invoice-check: gone: no such file or folder
        invoice-check: broken: must be JSON, but has a syntax error at line 2, column 13

        """,
    }
  })
}

test "the rules and a sample are both needed" with scenarios {
  with_tool(() => {
    outcome = run_command(each("acme", "--rules rules", "--rules acme acme", "--rules gone acme"))
    expect (outcome.exit_code, outcome.stdout) == (2, "")
  })
}

test "a second --rules is refused, however it's written, even for the same file" with scenarios {
  first = each("--rules rules", "-r rules")
  second = each("--rules=.x.json", "--rules .x.json", "-r.x.json", "-r .x.json", "--rules rules")
  command = each("{first} {second} acme", "{first} acme {second}")
  with_tool(() => {
    write_file(".x.json", rules_file)
    outcome = run_command(command)
    expect (outcome.exit_code, outcome.stdout) == (2, "")
    expect outcome.stderr.contains("--rules")
  })
}

test "a refund that names no invoice is listed with the notes that lack theirs" with scenarios {
  (sold, voucher) = (line_json("1", "10.00", "10.00"), line_json("1", "-10.00", "-10.00"))
  file = file_json("Acme", [
    document_json("INV-1", [sold], "10.00 2.00 12.00"),
    document_json("CN-1", [line_json("-5", "10.00", "-50.00")], "-50.00 -10.00 -60.00"),
    document_json("CN-2", [line_json("-1", "10.00", "-10.00")], "-10.00 -2.00 -12.00", "INV-9"),
    document_json("INV-2", [sold, voucher], "0.00 0.00 0.00"),
  ])

  expect_report(either_rounding(), [file], exit_code: 1, stdout: """
    FAIL  Acme (4 samples)
      The samples fit 2 methods, and don't show which is in use:
        "each line"
        "on the total"
      Credit notes that don't reverse their invoices:
        CN-1 has a total below zero, but credits no invoice
        CN-2 credits INV-9, which isn't an invoice among the samples

    1 add-on checked: 0 passed, 1 failed.

    """)
}

fn discounted_sale() -> Text {
  document_json("INV-1", [line_json("10", "10.00", "90.00", ten_percent)], "90.00 18.00 108.00")
}

test "a return at the discounted price can't be discounted again" with scenarios {
  exact_price = line_json("-2", "9.00", "-16.20", ten_percent)
  rounded_price = line_json("5", "-0.89", "-4.01", ten_percent)
  files = [
    file_json("Acme", [
      discounted_sale(),
      document_json("CN-1", [exact_price], "-16.20 -3.24 -19.44", "INV-1"),
    ]),
    file_json("Bright", [
      document_json("INV-1", [line_json("10", "0.99", "8.91", ten_percent)], "8.91 1.78 10.69"),
      document_json("CN-1", [rounded_price], "-4.01 -0.80 -4.81", "INV-1"),
    ]),
  ]

  expect_report(either_rounding(), files, exit_code: 1, stdout: """
    FAIL  Acme (2 samples)
      The samples fit 2 methods, and don't show which is in use:
        "each line"
        "on the total"
      Credit notes that don't reverse their invoices:
        INV-1, credited by CN-1
          CN-1 line 1 takes the discount off twice

    FAIL  Bright (2 samples)
      The samples fit 2 methods, and don't show which is in use:
        "each line"
        "on the total"
      Credit notes that don't reverse their invoices:
        INV-1, credited by CN-1
          CN-1 line 1 takes the discount off twice

    2 add-ons checked: 0 passed, 2 failed.

    """)
}

test "the discounted price with no discount, or another price with one, is a plain sum"
    with scenarios {
  other_price = line_json("8", "-1.00", "-7.20", ten_percent)
  file = file_json("Acme", [
    discounted_sale(),
    document_json("CN-1", [line_json("-2", "9.00", "-18.00")], "-18.00 -3.60 -21.60", "INV-1"),
    document_json("CN-2", [other_price], "-7.20 -1.44 -8.64", "INV-1"),
  ])

  expect_report(either_rounding(), [file], exit_code: 0, stdout: """
    PASS  Acme (3 samples)
      The samples fit 2 methods, and don't show which is in use:
        "each line"
        "on the total"

    1 add-on checked: 1 passed, 0 failed.

    """)
}

test "the last of several returns may take what's left, even in another file" with scenarios {
  files = [
    file_json("Acme", [sale_of_three(), return_of_one("CN-1"), return_of_one("CN-2")]),
    file_json("Acme", [return_of_one("CN-3", "-1.03 -0.20 -1.23")]),
  ]

  expect_report(either_rounding(), files, exit_code: 0, stdout: """
    PASS  Acme (4 samples)
      The samples fit 2 methods, and don't show which is in use:
        "each line"
        "on the total"

    1 add-on checked: 1 passed, 0 failed.

    """)
}

test "a credit may take what's left of its line while another line is kept" with scenarios {
  sold = [
    line_json("2", "1.15", "2.07", ten_percent + [("tax", "0.41")]),
    line_json("1", "50.00", "50.00", [("tax", "10.00")]),
  ]
  first = line_json("-1", "1.15", "-1.04", ten_percent + [("tax", "-0.21")])
  second = line_json("-1", "1.15", "-1.03", ten_percent + [("tax", "-0.20")])
  kept = line_json("0", "50.00", "0.00", [("tax", "0.00")])
  file = file_json("Acme", [
    document_json("INV-1", sold, "52.07 10.41 62.48"),
    document_json("CN-1", [first], "-1.04 -0.21 -1.25", "INV-1"),
    document_json("CN-2", [second, kept], "-1.03 -0.20 -1.23", "INV-1"),
  ])

  expect_report(either_rounding(), [file], exit_code: 0, stdout: """
    PASS  Acme (3 samples)
      Method in use: "each line"

    1 add-on checked: 1 passed, 0 failed.

    """)
}

test "the last note may take what's left of the totals, after lines or plain sums" with scenarios {
  two_lines = [line_json("1", "1.03", "1.03"), line_json("1", "2.03", "2.03")]
  second_line = line_json("-1", "2.03", "-2.03", of_line_two)
  files = [
    file_json("Acme", [
      document_json("INV-1", two_lines, "3.06 0.61 3.67"),
      return_of_one("CN-1"),
      document_json("CN-2", [second_line], "-2.03 -0.40 -2.43", "INV-1"),
    ]),
    file_json("Bright", [
      document_json("INV-1", [line_json("3", "1.15", "3.11", ten_percent)], "3.11 0.62 3.73"),
      document_json("CN-1", [line_json("1", "-1.03", "-1.03")], "-1.03 -0.21 -1.24", "INV-1"),
      document_json("CN-2", [line_json("1", "-2.08", "-2.08")], "-2.08 -0.41 -2.49", "INV-1"),
    ]),
  ]

  expect_report(either_rounding(), files, exit_code: 0, stdout: """
    PASS  Acme (3 samples)
      Method in use: "on the total"

    PASS  Bright (3 samples)
      The samples fit 2 methods, and don't show which is in use:
        "each line"
        "on the total"

    2 add-ons checked: 2 passed, 0 failed.

    """)
}

test "returns can't give back too much, and only the last may take what's left" with scenarios {
  (first, last) = (return_of_one("CN-1"), return_of_one("CN-3"))
  files = [
    file_json("Acme", [sale_of_three(), first, return_of_one("CN-2"), last]),
    file_json("Bright", [sale_of_three(), first, return_of_one("CN-2", "-1.03 -0.20 -1.23"), last]),
  ]

  expect_report(either_rounding(), files, exit_code: 1, stdout: """
    FAIL  Acme (4 samples)
      The samples fit 2 methods, and don't show which is in use:
        "each line"
        "on the total"
      Credit notes that don't reverse their invoices:
        INV-1, credited by CN-1, CN-2, CN-3
          tax is 0.62, and its credit of -0.63 leaves -0.01
          total is 3.71, and its credit of -3.72 leaves -0.01

    FAIL  Bright (4 samples)
      No permitted method explains all the samples.
      Equally close: "each line", "on the total"
        CN-2
          tax is -0.20, not -0.21 (+0.01): unexplained
          total is -1.23, not -1.24 (+0.01): follows from another difference

    2 add-ons checked: 0 passed, 2 failed.

    """)
}

test "a credit for one unit can't take what's left of nine" with scenarios {
  file = file_json("Acme", [
    document_json("INV-1", [line_json("10", "10.00", "100.00")], "100.00 20.00 120.00"),
    document_json("CN-1", [line_json("-1", "10.00", "-10.00")], "-10.00 -2.00 -12.00", "INV-1"),
    document_json("CN-2", [line_json("-1", "10.00", "-90.00")], "-90.00 -18.00 -108.00", "INV-1"),
  ])

  expect_report(either_rounding(), [file], exit_code: 1, stdout: """
    FAIL  Acme (3 samples)
      No permitted method explains all the samples.
      Equally close: "each line", "on the total"
        CN-2
          line 1 amount is -90.00, not -10.00 (-80.00): unexplained
          net is -90.00, not -10.00 (-80.00): follows from another difference
          tax is -18.00, not -2.00 (-16.00): follows from another difference
          total is -108.00, not -12.00 (-96.00): follows from another difference

    1 add-on checked: 0 passed, 1 failed.

    """)
}

test "a note after the one that closes an invoice can't excuse the cent that's left"
    with scenarios {
  half = line_json("-1", "1.004", "-1.00")
  file = file_json("Acme", [
    document_json("INV-1", [line_json("2", "1.004", "2.01")], "2.01 0.40 2.41"),
    document_json("CN-1", [half], "-1.00 -0.20 -1.20", "INV-1"),
    document_json("CN-2", [half], "-1.00 -0.20 -1.20", "INV-1"),
    document_json("CN-3", [line_json("-1", "0.001", "0.00")], "0.00 0.00 0.00", "INV-1"),
  ])

  expect_report(either_rounding(), [file], exit_code: 1, stdout: """
    FAIL  Acme (4 samples)
      The samples fit 2 methods, and don't show which is in use:
        "each line"
        "on the total"
      Credit notes that don't reverse their invoices:
        INV-1, credited by CN-1, CN-2, CN-3
          line 1 amount is 2.01, and its credit of -2.00 leaves 0.01
          net is 2.01, and its credit of -2.00 leaves 0.01
          total is 2.41, and its credit of -2.40 leaves 0.01

    1 add-on checked: 0 passed, 1 failed.

    """)
}

test "a refund can't ignore its invoice's discount, or leave a cent of it" with scenarios {
  invoice = sale_of_ten("INV-1", coupon("10.00", "10.00"), "90.00 18.00 108.00")
  (half, whole) = (line_json("-5", "10.00", "-50.00"), line_json("-10", "10.00", "-100.00"))
  in_full = coupon("-9.99", "-9.99") + [("credits", `"INV-1"`)]
  files = [
    file_json("Acme", [invoice, document_json("CN-1", [half], "-50.00 -10.00 -60.00", "INV-1")]),
    file_json("Bright", [
      invoice,
      document_json("CN-1", [whole], "-90.01 -18.00 -108.01", more: in_full),
    ]),
  ]

  expect_report([spread()], files, exit_code: 1, stdout: """
    FAIL  Acme (2 samples)
      Method in use: "spread"
      Credit notes that don't reverse their invoices:
        INV-1, credited by CN-1
          discount is 10.00, and its credit of 0.00 should be -5.00

    FAIL  Bright (2 samples)
      Method in use: "spread"
      Credit notes that don't reverse their invoices:
        INV-1, credited by CN-1
          discount is 10.00, and its credit of -9.99 leaves 0.01
          net is 90.00, and its credit of -90.01 leaves -0.01
          total is 108.00, and its credit of -108.01 leaves -0.01

    2 add-ons checked: 0 passed, 2 failed.

    """)
}

fn discounted_return(id: Str, off: Str, discount: Str, totals: Str) -> Text {
  line = line_json("-1", "10.05", "-10.05", share(discount))
  document_json(id, [line], totals, "INV-1", coupon(off, discount))
}

test "the credit that closes a line may take what's left of its share" with scenarios {
  sold = [line_json("3", "10.05", "30.15", share("3.02")), line_json("1", "4.00", "4.00", excluded)]
  postage = line_json("-1", "4.00", "-4.00", of_line_two)
  file = file_json("Acme", [
    document_json("INV-1", sold, "31.13 6.23 37.36", more: coupon("10%", "3.02")),
    discounted_return("CN-1", "10%", "-1.01", "-9.04 -1.81 -10.85"),
    discounted_return("CN-2", "-1.01", "-1.01", "-9.04 -1.81 -10.85"),
    discounted_return("CN-3", "10%", "-1.00", "-9.05 -1.81 -10.86"),
    document_json("CN-4", [postage], "-4.00 -0.80 -4.80", "INV-1"),
  ])

  expect_report([spread()], [file], exit_code: 0, stdout: """
    PASS  Acme (5 samples)
      Method in use: "spread"

    1 add-on checked: 1 passed, 0 failed.

    """)
}

test "a line whose unit price was rounded isn't closed by just its value" with scenarios {
  permitted = [method_json("each unit", more: [("round_discounts", `"each_unit"`)])]
  sold = line_json("1600", "0.10", "128.00", [("discount_percent", "25")])
  returns = [
    ("Acme", line_json("-1500", "0.08", "-120.00"), "_ -24.00 -144.00"),
    ("Bright", line_json("-1500", "0.08", "-128.00"), "_ -25.60 -153.60"),
    ("Cashew", line_json("-1600", "0.075", "-120.00"), "_ -24.00 -144.00"),
  ]
  files = returns.map(((name, credit, totals)) => file_json(name, [
    document_json("INV-1", [sold], "_ 25.60 153.60"),
    document_json("CN-1", [credit], totals, "INV-1"),
  ]))

  expect_report(permitted, files, exit_code: 1, stdout: """
    PASS  Acme (2 samples)
      Method in use: "each unit"

    FAIL  Bright (2 samples)
      No permitted method explains all the samples.
      Closest method: "each unit"
        CN-1
          line 1 amount is -128.00, not -120.00 (-8.00): unexplained
          tax is -25.60, not -24.00 (-1.60): follows from another difference
          total is -153.60, not -144.00 (-9.60): follows from another difference

    FAIL  Cashew (2 samples)
      Method in use: "each unit"
      Credit notes that don't reverse their invoices:
        INV-1, credited by CN-1
          line 1 amount is 128.00, and its credit of -120.00 leaves 8.00
          net is 128.00, and its credit of -120.00 leaves 8.00
          tax is 25.60, and its credit of -24.00 leaves 1.60
          total is 153.60, and its credit of -144.00 leaves 9.60

    3 add-ons checked: 1 passed, 2 failed.

    """)
}

fn sale_of_two() -> Text {
  sold = line_json("2", "100", "200.00")
  document_json("INV-1", [sold], "_ 36.00 216.00", more: coupon("10%", "20.00"))
}

fn return_of_hundred(id: Str, totals: Str, off: [(Str, Str)] = []) -> Text {
  document_json(id, [line_json("-1", "100", "-100.00")], totals, "INV-1", off)
}

test "a later note can't make up for a wrong refund" with scenarios {
  goods = line_json("1", "100", "100.00")
  (extra, extra_back) =
    (line_json("1", "10", "10.00"), line_json("-1", "10", "-10.00", of_line_two))
  (voucher, voucher_back) =
    (line_json("1", "-50", "-50.00"), line_json("-1", "-50", "50.00", of_line_two))
  files = [
    file_json("Acme", [
      document_json("INV-1", [goods, extra], "_ 11.00 66.00", more: coupon("50%", "55.00")),
      return_of_hundred("CN-1", "_ -20.00 -120.00"),
      document_json("CN-2", [extra_back], "_ 9.00 54.00", "INV-1", coupon("50%", "-55.00")),
    ]),
    file_json("Bright", [
      sale_of_two(),
      return_of_hundred("CN-1", "_ -16.00 -96.00", coupon("20%", "-20.00")),
      return_of_hundred("CN-2", "_ -20.00 -120.00", coupon("10%", "0.00")),
    ]),
    file_json("Cashew", [
      document_json("INV-1", [goods, voucher], "_ 10.00 60.00"),
      return_of_hundred("CN-1", "_ -20.00 -120.00"),
      document_json("CN-2", [voucher_back], "_ 10.00 60.00", "INV-1"),
    ]),
  ]

  expect_report([each_line()], files, exit_code: 1, stdout: """
    FAIL  Acme (3 samples)
      Method in use: "each line"
      Credit notes that don't reverse their invoices:
        INV-1, credited by CN-1
          discount is 55.00, and its credit of 0.00 should be -50.00
          net is 55.00, and its credit of -100.00 leaves -45.00
          tax is 11.00, and its credit of -20.00 leaves -9.00
          total is 66.00, and its credit of -120.00 leaves -54.00

    FAIL  Bright (3 samples)
      Method in use: "each line"
      Credit notes that don't reverse their invoices:
        INV-1, credited by CN-1
          discount is 20.00, and its credit of -20.00 should be -10.00

    FAIL  Cashew (3 samples)
      Method in use: "each line"
      Credit notes that don't reverse their invoices:
        INV-1, credited by CN-1
          net is 50.00, and its credit of -100.00 leaves -50.00
          tax is 10.00, and its credit of -20.00 leaves -10.00
          total is 60.00, and its credit of -120.00 leaves -60.00

    3 add-ons checked: 0 passed, 3 failed.

    """)
}

// The goods come back first, so for a while the voucher has been refunded too.
fn return_before_voucher(voucher: Str, total: Str) -> List<Text> {
  sold = [
    line_json("1", "10", "10.00", code: "zero"),
    line_json("1", "-{voucher}", "-{voucher}", code: "zero"),
  ]
  first = line_json("-1", "10", "-10.00", code: "zero")
  second = line_json("-1", "-{voucher}", voucher, of_line_two, code: "zero")
  [
    document_json("INV-1", sold, "_ 0.00 {total}"),
    document_json("CN-1", [first], "_ 0.00 -10.00", "INV-1"),
    document_json("CN-2", [second], "_ 0.00 {voucher}", "INV-1"),
  ]
}

test "the notes so far may be a few cents out, and a fault in all of them comes first"
    with scenarios {
  unit = line_json("-1", "0.03", "-0.03")
  files = [
    file_json("Acme", [
      document_json("INV-1", [line_json("4", "0.03", "0.12")], "_ 0.02 0.14"),
      document_json("CN-1", [unit], "_ -0.01 -0.04", "INV-1"),
      document_json("CN-2", [unit], "_ -0.01 -0.04", "INV-1"),
      document_json("CN-3", [unit], "_ -0.01 -0.04", "INV-1"),
      document_json("CN-4", [unit], "_ 0.01 -0.02", "INV-1"),
    ]),
    file_json("Bright", return_before_voucher("0.02", total: "9.98")),
    file_json("Cashew", return_before_voucher("0.03", total: "9.97")),
    file_json("Delta", [
      sale_of_two(),
      return_of_hundred("CN-1", "_ -20.00 -120.00"),
      return_of_hundred("CN-2", "_ -18.00 -108.00", coupon("10%", "-10.00")),
    ]),
  ]

  expect_report([each_line()], files, exit_code: 1, stdout: """
    PASS  Acme (5 samples)
      Method in use: "each line"

    PASS  Bright (3 samples)
      Method in use: "each line"

    FAIL  Cashew (3 samples)
      Method in use: "each line"
      Credit notes that don't reverse their invoices:
        INV-1, credited by CN-1
          net is 9.97, and its credit of -10.00 leaves -0.03
          total is 9.97, and its credit of -10.00 leaves -0.03

    FAIL  Delta (3 samples)
      Method in use: "each line"
      Credit notes that don't reverse their invoices:
        INV-1, credited by CN-1, CN-2
          discount is 20.00, and its credit of -10.00 leaves 10.00
          net is 180.00, and its credit of -190.00 leaves -10.00
          tax is 36.00, and its credit of -38.00 leaves -2.00
          total is 216.00, and its credit of -228.00 leaves -12.00

    4 add-ons checked: 2 passed, 2 failed.

    """)
}

// Two units and untaxed postage are sold, and the units come back one at a time.
fn return_without_postage(price: Str, amount: Str, totals: [Str]) -> List<Text> {
  sold = [line_json("2", price, amount), line_json("1", "5", "5.00", code: "zero")]
  unit = line_json("-1", price, "-{price}")
  [
    document_json("INV-1", sold, totals[0]),
    document_json("CN-1", [unit], totals[1], "INV-1"),
    document_json("CN-2", [unit], totals[2], "INV-1"),
  ]
}

test "the last of the taxed goods may take the tax that's left, though postage is kept"
    with scenarios {
  permitted = [on_the_total(), method_json("included", "inclusive", round_tax: "each_rate")]
  returns = [
    ("Acme", "1.03", "2.06", ["_ 0.41 7.47", "_ -0.21 -1.24", "-1.03 -0.20 -1.23"]),
    ("Bright", "1.05", "2.10", ["_ 0.35 7.10", "_ -0.18 -1.05", "-0.88 -0.17 -1.05"]),
    ("Cashew", "1.02", "2.04", ["_ 0.41 7.45", "_ -0.20 -1.22", "_ -0.20 -1.22"]),
    ("Delta", "1.03", "2.06", ["_ 0.41 7.47", "_ -0.21 -1.24", "_ -0.21 -1.24"]),
  ]
  files = returns.map(((name, price, amount, totals)) => {
    file_json(name, return_without_postage(price, amount, totals))
  })

  expect_report(permitted, files, exit_code: 1, stdout: """
    PASS  Acme (3 samples)
      Method in use: "on the total"

    PASS  Bright (3 samples)
      Method in use: "included"

    PASS  Cashew (3 samples)
      Method in use: "on the total"

    FAIL  Delta (3 samples)
      Method in use: "on the total"
      Credit notes that don't reverse their invoices:
        INV-1, credited by CN-1, CN-2
          tax is 0.41, and its credit of -0.42 leaves -0.01

    4 add-ons checked: 3 passed, 1 failed.

    """)
}

test "with exact shares, the last of the discounted goods may take the discount that's left"
    with scenarios {
  postage = line_json("1", "5", "5.00", excluded, code: "zero")
  unit = line_json("-1", "1.05", "-1.05", code: "zero")
  sales = [("Acme", "2", "2.10", "0.21", "6.89"), ("Bright", "3", "3.15", "0.32", "7.84")]
  files = sales.map(((name, units, amount, discount, total)) => {
    sold = [line_json(units, "1.05", amount, code: "zero"), postage]
    file_json(name, [
      document_json("INV-1", sold, "_ 0.00 {total}", more: coupon("10%", discount)),
      document_json("CN-1", [unit], "_ 0.00 -0.95", "INV-1", coupon("10%", "-0.11")),
      document_json("CN-2", [unit], "_ 0.00 -0.95", "INV-1", coupon("10%", "-0.10")),
    ])
  })

  expect_report([exact_shares()], files, exit_code: 1, stdout: """
    PASS  Acme (3 samples)
      Method in use: "exact shares"

    FAIL  Bright (3 samples)
      No permitted method explains all the samples.
      Closest method: "exact shares"
        CN-2
          discount is -0.10, not -0.11 (+0.01): unexplained

    2 add-ons checked: 1 passed, 1 failed.

    """)
}

// The goods cost 43.20, with their discount and tax.
fn sale_with_postage() -> Text {
  sold = [line_json("1", "40", "40.00"), line_json("1", "4.95", "4.95", excluded)]
  document_json("INV-1", sold, "_ 8.19 49.14", more: coupon("10%", "4.00"))
}

// `off` is the note's own discount, if it has one. Either way, it states a `discount` of -4.00.
fn goods_returned(add_on: Str, off: Str, totals: Str, marks: [(Str, Str)] = []) -> Text {
  stated = if off.is_empty() { [("discount", "-4.00")] } else { coupon(off, "-4.00") }
  note = document_json("CN-1", [line_json("-1", "40", "-40.00", marks)], totals, "INV-1", stated)
  file_json(add_on, [sale_with_postage(), note])
}

test "a return can't show its discount without taking it off" with scenarios {
  permitted = [each_line(), on_the_total(), at_the_end()]
  files = [
    goods_returned("Acme", "", "_ -8.00 -48.00"),
    goods_returned("Bright", "10%", "_ -7.20 -43.20"),
  ]

  expect_report(permitted, files, exit_code: 1, stdout: """
    FAIL  Acme (2 samples)
      No permitted method explains all the samples.
      Equally close: "each line", "on the total", "at the end"
        CN-1
          discount is -4.00, not 0.00 (-4.00): unexplained

    PASS  Bright (2 samples)
      The samples fit 3 methods, and don't show which is in use:
        "each line"
        "on the total"
        "at the end"

    2 add-ons checked: 1 passed, 1 failed.

    """)
}

test "nor if it takes the tax that's left as well" with scenarios {
  sold = [line_json("1", "100", "100.00"), line_json("1", "60", "60.00", excluded, code: "zero")]
  goods = line_json("-1", "100", "-100.00")
  file = file_json("Acme", [
    document_json("INV-1", sold, "_ 10.00 120.00", more: coupon("50%", "50.00")),
    document_json("CN-1", [goods], "_ -10.00 -110.00", "INV-1", [("discount", "-50.00")]),
  ])

  expect_report([at_the_end()], [file], exit_code: 1, stdout: """
    FAIL  Acme (2 samples)
      No permitted method explains all the samples.
      Closest method: "at the end"
        CN-1
          discount is -50.00, not 0.00 (-50.00): unexplained
          tax is -10.00, not -20.00 (+10.00): follows from another difference
          total is -110.00, not -120.00 (+10.00): follows from another difference

    1 add-on checked: 0 passed, 1 failed.

    """)
}

test "nor if it carries a discount that none of its lines takes part in" with scenarios {
  files = [
    goods_returned("Acme", "10%", "_ -8.00 -48.00", excluded),
    goods_returned("Bright", "-4.00", "_ -8.00 -48.00", excluded),
  ]

  expect_report([exact_shares()], files, exit_code: 1, stdout: """
    FAIL  Acme (2 samples)
      No permitted method explains all the samples.
      Closest method: "exact shares"
        CN-1
          discount is -4.00, not 0.00 (-4.00): unexplained

    FAIL  Bright (2 samples)
      No permitted method explains all the samples.
      Closest method: "exact shares"
        CN-1
          discount is -4.00, not 0.00 (-4.00): unexplained

    2 add-ons checked: 0 passed, 2 failed.

    """)
}

test "the discount that's left may be two cents from the usual one for each credit so far"
    with scenarios {
  sales = [("Acme", "0.40", "1.04", "15.30", "-0.04"), ("Bright", "0.50", "1.05", "15.39", "-0.05")]
  files = sales.map(((name, price, discount, total, left)) => {
    sold = [
      line_json("1", "10", "10.00", code: "zero"),
      line_json("1", price, price, code: "zero"),
      line_json("1", "4.95", "4.95", excluded),
    ]
    first = line_json("-1", "10", "-10.00", code: "zero")
    second = line_json("-1", price, "-{price}", of_line_two, code: "zero")
    file_json(name, [
      document_json("INV-1", sold, "_ 0.99 {total}", more: coupon("10%", discount)),
      document_json("CN-1", [first], "_ 0.00 -9.00", "INV-1", coupon("10%", "-1.00")),
      document_json("CN-2", [second], "_ 0.00 -{price}", "INV-1", [("discount", left)]),
    ])
  })

  expect_report([exact_shares()], files, exit_code: 1, stdout: """
    PASS  Acme (3 samples)
      Method in use: "exact shares"

    FAIL  Bright (3 samples)
      No permitted method explains all the samples.
      Closest method: "exact shares"
        CN-2
          discount is -0.05, not 0.00 (-0.05): unexplained

    2 add-ons checked: 1 passed, 1 failed.

    """)
}

test "that covers the rounding of many notes, and doesn't bind one that closes its invoice"
    with scenarios {
  sold = [
    line_json("6", "1.05", "6.30", code: "zero"),
    line_json("1", "4.95", "4.95", excluded, code: "zero"),
  ]
  unit = line_json("-1", "1.05", "-1.05", code: "zero")
  var in_parts: List<Text> = [
    document_json("INV-1", sold, "_ 0.00 10.62", more: coupon("10%", "0.63")),
  ]
  for number in 1..=6 {
    off = coupon("10%", if number < 6 { "-0.11" } else { "-0.08" })
    in_parts.push(document_json("CN-{number}", [unit], "_ 0.00 -0.95", "INV-1", off))
  }

  everything = [line_json("-1", "40", "-40.00"), line_json("-1", "4.95", "-4.95")]
  closing = document_json("CN-1", everything, "_ -8.19 -49.14", "INV-1", [("discount", "-4.00")])
  files = [file_json("Acme", in_parts), file_json("Bright", [sale_with_postage(), closing])]
  expect_report([exact_shares()], files, exit_code: 0, stdout: """
    PASS  Acme (7 samples)
      Method in use: "exact shares"

    PASS  Bright (2 samples)
      Method in use: "exact shares"

    2 add-ons checked: 2 passed, 0 failed.

    """)
}

test "a partial return needs a discount of its own only if shares are exact" with scenarios {
  permitted = [each_line(), exact_shares()]
  expect_report(
    permitted,
    [goods_returned("Acme", "", "_ -7.20 -43.20")],
    exit_code: 0,
    stdout: """
      PASS  Acme (2 samples)
        Method in use: "each line"

      1 add-on checked: 1 passed, 0 failed.

      """,
  )
}

test "a wrong declaration fails an add-on that several other methods fit" with scenarios {
  with_tool(() => {
    declaration = `"declares": "tax on each line", "documents"`
    write_file("bright", bright.replace(`"documents"`, declaration))
    expect run_command("--rules rules bright") == CommandResult {
      exit_code: 1,
      stdout: """
        FAIL  Bright Till (1 sample)
          Declares "tax on each line", which doesn't explain 0001.
          The samples fit 2 methods, and don't show which is in use:
            "tax included, each line"
            "tax included, on the total"

        1 add-on checked: 0 passed, 1 failed.

        """,
    }
  })
}
