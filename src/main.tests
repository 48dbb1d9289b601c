// These tests run the real main on a simulated machine.
import server/scenarios { CommandResult, run_command, write_file }
import ./end_to_end/builders {
  coupon, document_json, expect_refusal, expect_report, file_json, line_json, method_json, share,
}
import ./end_to_end/fixtures {
  each_line, either_rounding, excluded, of_line_two, on_the_total, return_of_one, sale_of_ten,
  sale_of_three, spread, taxed_on_each_line, taxed_on_the_total, telling_sale, ten_percent,
}

const rules_file: Str = embed "../examples/rules.json"
const acme: Str = embed "../examples/acme.json"
const bright: Str = embed "../examples/bright.json"
const cashew: Str = embed "../examples/cashew.json"

// The machine starts with the files in examples/, without their extensions.
pub fn with_tool(scene: fn()) {
  files = [("rules", rules_file), ("acme", acme), ("bright", bright), ("cashew", cashew)]
  scenarios.run(main, autostart: false, files: files.map(x => (x.0, x.1.bytes)), scene)
}

fn exact_shares() -> Text {
  method_json("exact shares", more: [("share_discount", `"exact"`)])
}

fn at_the_end() -> Text {
  method_json("at the end", round_tax: "total", more: [("round_amounts", `"total"`)])
}

test "add-ons pass with the one method that fits, or with several" with scenarios {
  with_tool(() => {
    expect run_command("--rules rules acme bright") == CommandResult {
      stdout: """
        PASS  Acme Billing (1 sample)
          Method in use: "tax on each line"

        PASS  Bright Till (1 sample)
          The samples fit 2 methods, and don't show which is in use:
            "tax included, each line"
            "tax included, on the total"

        2 add-ons checked: 2 passed, 0 failed.

        """,
    }
  })
}

test "one cent fails an add-on, and leaves the others alone" with scenarios {
  with_tool(() => {
    write_file("acme", acme.replace("13.28", "13.29"))
    outcome = run_command("--rules rules acme bright")
    expect outcome.exit_code == 1
    expect outcome.stdout.starts_with("""
      FAIL  Acme Billing (1 sample)
        No permitted method explains all the samples.
        Closest method: "tax on each line"
          INV-1
            total is 13.29, not 13.28 (+0.01): unexplained

      """)
    expect outcome.stdout.contains("\nPASS  Bright Till")
    expect outcome.stdout.ends_with("2 add-ons checked: 1 passed, 1 failed.\n")
  })
}

test "stray cents, a double discount and a bad credit note are each pointed out" with scenarios {
  with_tool(() => {
    expect run_command("--rules rules cashew") == CommandResult {
      exit_code: 1,
      stdout: """
        FAIL  Cashew Books (4 samples)
          No permitted method explains all the samples.
          Closest method: "tax on each line"
            INV-2
              line 1 (Chairs) amount is 81.00, not 90.00 (-9.00): discount applied twice
              line 3 (Glue) amount is 3.01, not 3.00 (+0.01): unexplained
              net is 85.03, not 94.02 (-8.99): follows from another difference
              tax is 17.00, not 18.80 (-1.80): follows from another difference
              total is 102.03, not 112.82 (-10.79): follows from another difference
            CN-1
              tax is -0.61, not -0.62 (+0.01): matches "tax on the total"
              total is -3.67, not -3.68 (+0.01): follows from another difference
          Credit notes that don't reverse their invoices:
            INV-1, credited by CN-1
              tax is 0.62, and its credit of -0.61 leaves 0.01
              total is 3.68, and its credit of -3.67 leaves 0.01

        1 add-on checked: 0 passed, 1 failed.

        """,
    }
  })
}

test "of methods that are equally close, none is called the closest" with scenarios {
  with_tool(() => {
    write_file("bright", bright.replace(`"tax": "4.00"`, `"tax": "4.01"`))
    expect run_command("--rules rules bright").stdout.starts_with("""
      FAIL  Bright Till (1 sample)
        No permitted method explains all the samples.
        Equally close: "tax included, each line", "tax included, on the total"
          0001
            tax is 4.01, not 4.00 (+0.01): unexplained

      """)
  })
}

test "a figure may have two causes, and a line with no description goes by its number"
    with scenarios {
  with_tool(() => {
    // The tax on 0.50 less 10% is 0.09. It's 0.08 after two discounts, or if it's included.
    line = `{"quantity": 1, "unit_price": 0.5, "discount_percent": 10, "tax_code": "standard", `
      + `"amount": 0.45, "tax": 0.08}`
    document = `{"id": "A", "lines": [` + line + `], "net": 0.45, "tax": 0.09, "total": 0.54}`
    write_file("acme", `{"add_on": "Acme", "documents": [` + document + "]}")
    expect run_command("--rules rules acme").stdout.contains("""
          A
            line 1 tax is 0.08, not 0.09 (-0.01): discount applied twice, or "tax included, each line", "tax included, on the total"

      """)
  })
}

test "each fault in a credit note's line is named" with scenarios {
  (from, to, row) = each(
    (
      `"quantity": -1,`,
      `"credits_line": 3, "quantity": -1,`,
      "credits a line that the invoice doesn't have",
    ),
    (
      `"standard", "amount": -`,
      `"zero", "amount": -`,
      "has another tax code than the line it credits",
    ),
    (`"amount": -`, `"amount": `, "has the same sign as the line it credits"),
    (`"amount": 1.03`, `"amount": 0`, "has an amount, but the line it credits is 0.00"),
    (
      `"amount": 1.03`,
      `"discount_percent": 5, "amount": 0.98`,
      "has another discount than the line it credits",
    ),
  )
  with_tool(() => {
    write_file("cashew", cashew.replace(from, to))
    expect run_command("--rules rules cashew").stdout
      .contains("credited by CN-1\n      CN-1 line 1 {row}\n")
  })
}

test "a credit note without its invoice fails an add-on whose method is known" with scenarios {
  with_tool(() => {
    write_file("acme", acme.replace(`"id": "INV-1"`, `"id": "CN-1", "credits": "INV-1"`))
    expect run_command("--rules rules acme") == CommandResult {
      exit_code: 1,
      stdout: """
        FAIL  Acme Billing (1 sample)
          Method in use: "tax on each line"
          Credit notes that don't reverse their invoices:
            CN-1 credits INV-1, which isn't an invoice among the samples

        1 add-on checked: 0 passed, 1 failed.

        """,
    }
  })
}

test "an add-on can't pass by splitting its methods between files" with scenarios {
  with_tool(() => {
    write_file("more", bright.replace("Bright Till", "acme billing"))
    outcome = run_command("--rules rules acme more")
    expect outcome.exit_code == 1
    expect outcome.stdout.ends_with("1 add-on checked: 0 passed, 1 failed.\n")
  })
}

test "nor by spelling its name in a way that looks the same" with scenarios {
  name = each("Acme Billing\u{200b}", "Acme\u{a0}Billing", "Acme  Billing")
  with_tool(() => {
    write_file("more", bright.replace("Bright Till", name))
    expect run_command("--rules rules acme more").stdout
      .ends_with("1 add-on checked: 0 passed, 1 failed.\n")
  })
}

test "one wrong sample fails its add-on, whichever of its files it's in" with scenarios {
  wrong = each(0..3)
  with_tool(() => {
    for index in 0..3 {
      sample = acme.replace("INV-1", "INV-{index}")
      write_file(
        "part{index}",
        if index == wrong { sample.replace("13.28", "13.27") } else { sample },
      )
    }

    outcome = run_command("--rules rules part0 bright part1 part2")
    expect outcome.exit_code == 1
    expect outcome.stdout.starts_with("FAIL  Acme Billing (3 samples)\n")
    expect outcome.stdout.contains("    INV-{wrong}\n      total is 13.27, not 13.28 (-0.01)")
    expect outcome.stdout.ends_with("2 add-ons checked: 1 passed, 1 failed.\n")
  })
}

test "a name can't forge a row of the report" with scenarios {
  with_tool(() => {
    write_file("acme", acme.replace("Acme Billing", `A\nPASS  B\u001b[2J`))
    expect run_command("-r rules acme").stdout.starts_with("PASS  A�PASS  B�[2J (")
  })
}

test "every bad file is named, and no verdict is given" with scenarios {
  with_tool(() => {
    write_file("odd", bright.replace("standard", "luxury"))
    write_file("broken", "\{\n  \"add_on\": oops")
    expect run_command("--rules rules acme odd gone broken") == CommandResult {
      exit_code: 2,
      stderr: """
        invoice-check: odd: documents[0].lines[0].tax_code isn't one of the supplied tax rates
        invoice-check: gone: no such file or folder
        invoice-check: broken: must be JSON, but has a syntax error at line 2, column 13

        """,
    }
  })
}

test "the rules and a sample are both needed" with scenarios {
  with_tool(() => {
    outcome = run_command(each("acme", "--rules rules", "--rules acme acme", "--rules gone acme"))
    expect (outcome.exit_code, outcome.stdout) == (2, "")
  })
}

test "a second --rules is refused, however it's written, even for the same file" with scenarios {
  first = each("--rules rules", "-r rules")
  second = each("--rules=.x.json", "--rules .x.json", "-r.x.json", "-r .x.json", "--rules rules")
  command = each("{first} {second} acme", "{first} acme {second}")
  with_tool(() => {
    write_file(".x.json", rules_file)
    outcome = run_command(command)
    expect (outcome.exit_code, outcome.stdout) == (2, "")
    expect outcome.stderr.contains("--rules")
  })
}

// Two units and untaxed postage are sold, and the units come back one at a time.
fn return_without_postage(price: Str, amount: Str, totals: [Str]) -> List<Text> {
  sold = [line_json("2", price, amount), line_json("1", "5", "5.00", code: "zero")]
  unit = line_json("-1", price, "-{price}")
  [
    document_json("INV-1", sold, totals[0]),
    document_json("CN-1", [unit], totals[1], "INV-1"),
    document_json("CN-2", [unit], totals[2], "INV-1"),
  ]
}

test "the last of the taxed goods may take the tax that's left, though postage is kept"
    with scenarios {
  permitted = [on_the_total(), method_json("included", "inclusive", round_tax: "each_rate")]
  returns = [
    ("Acme", "1.03", "2.06", ["_ 0.41 7.47", "_ -0.21 -1.24", "-1.03 -0.20 -1.23"]),
    ("Bright", "1.05", "2.10", ["_ 0.35 7.10", "_ -0.18 -1.05", "-0.88 -0.17 -1.05"]),
    ("Cashew", "1.02", "2.04", ["_ 0.41 7.45", "_ -0.20 -1.22", "_ -0.20 -1.22"]),
    ("Delta", "1.03", "2.06", ["_ 0.41 7.47", "_ -0.21 -1.24", "_ -0.21 -1.24"]),
  ]
  files = returns.map(((name, price, amount, totals)) => {
    file_json(name, return_without_postage(price, amount, totals))
  })

  expect_report(permitted, files, exit_code: 1, stdout: """
    PASS  Acme (3 samples)
      Method in use: "on the total"

    PASS  Bright (3 samples)
      Method in use: "included"

    PASS  Cashew (3 samples)
      Method in use: "on the total"

    FAIL  Delta (3 samples)
      Method in use: "on the total"
      Credit notes that don't reverse their invoices:
        INV-1, credited by CN-1, CN-2
          tax is 0.41, and its credit of -0.42 leaves -0.01

    4 add-ons checked: 3 passed, 1 failed.

    """)
}

test "with exact shares, the last of the discounted goods may take the discount that's left"
    with scenarios {
  postage = line_json("1", "5", "5.00", excluded, code: "zero")
  unit = line_json("-1", "1.05", "-1.05", code: "zero")
  sales = [("Acme", "2", "2.10", "0.21", "6.89"), ("Bright", "3", "3.15", "0.32", "7.84")]
  files = sales.map(((name, units, amount, discount, total)) => {
    sold = [line_json(units, "1.05", amount, code: "zero"), postage]
    file_json(name, [
      document_json("INV-1", sold, "_ 0.00 {total}", more: coupon("10%", discount)),
      document_json("CN-1", [unit], "_ 0.00 -0.95", "INV-1", coupon("10%", "-0.11")),
      document_json("CN-2", [unit], "_ 0.00 -0.95", "INV-1", coupon("10%", "-0.10")),
    ])
  })

  expect_report([exact_shares()], files, exit_code: 1, stdout: """
    PASS  Acme (3 samples)
      Method in use: "exact shares"

    FAIL  Bright (3 samples)
      No permitted method explains all the samples.
      Closest method: "exact shares"
        CN-2
          discount is -0.10, not -0.11 (+0.01): unexplained

    2 add-ons checked: 1 passed, 1 failed.

    """)
}

// The goods cost 43.20, with their discount and tax.
fn sale_with_postage() -> Text {
  sold = [line_json("1", "40", "40.00"), line_json("1", "4.95", "4.95", excluded)]
  document_json("INV-1", sold, "_ 8.19 49.14", more: coupon("10%", "4.00"))
}

// `off` is the note's own discount, if it has one. Either way, it states a `discount` of -4.00.
fn goods_returned(add_on: Str, off: Str, totals: Str, marks: [(Str, Str)] = []) -> Text {
  stated = if off.is_empty() { [("discount", "-4.00")] } else { coupon(off, "-4.00") }
  note = document_json("CN-1", [line_json("-1", "40", "-40.00", marks)], totals, "INV-1", stated)
  file_json(add_on, [sale_with_postage(), note])
}

test "a return can't show its discount without taking it off" with scenarios {
  permitted = [each_line(), on_the_total(), at_the_end()]
  files = [
    goods_returned("Acme", "", "_ -8.00 -48.00"),
    goods_returned("Bright", "10%", "_ -7.20 -43.20"),
  ]

  expect_report(permitted, files, exit_code: 1, stdout: """
    FAIL  Acme (2 samples)
      No permitted method explains all the samples.
      Equally close: "each line", "on the total", "at the end"
        CN-1
          discount is -4.00, not 0.00 (-4.00): unexplained

    PASS  Bright (2 samples)
      The samples fit 3 methods, and don't show which is in use:
        "each line"
        "on the total"
        "at the end"

    2 add-ons checked: 1 passed, 1 failed.

    """)
}

test "nor if it takes the tax that's left as well" with scenarios {
  sold = [line_json("1", "100", "100.00"), line_json("1", "60", "60.00", excluded, code: "zero")]
  goods = line_json("-1", "100", "-100.00")
  file = file_json("Acme", [
    document_json("INV-1", sold, "_ 10.00 120.00", more: coupon("50%", "50.00")),
    document_json("CN-1", [goods], "_ -10.00 -110.00", "INV-1", [("discount", "-50.00")]),
  ])

  expect_report([at_the_end()], [file], exit_code: 1, stdout: """
    FAIL  Acme (2 samples)
      No permitted method explains all the samples.
      Closest method: "at the end"
        CN-1
          discount is -50.00, not 0.00 (-50.00): unexplained
          tax is -10.00, not -20.00 (+10.00): follows from another difference
          total is -110.00, not -120.00 (+10.00): follows from another difference

    1 add-on checked: 0 passed, 1 failed.

    """)
}

test "nor if it carries a discount that none of its lines takes part in" with scenarios {
  files = [
    goods_returned("Acme", "10%", "_ -8.00 -48.00", excluded),
    goods_returned("Bright", "-4.00", "_ -8.00 -48.00", excluded),
  ]

  expect_report([exact_shares()], files, exit_code: 1, stdout: """
    FAIL  Acme (2 samples)
      No permitted method explains all the samples.
      Closest method: "exact shares"
        CN-1
          discount is -4.00, not 0.00 (-4.00): unexplained

    FAIL  Bright (2 samples)
      No permitted method explains all the samples.
      Closest method: "exact shares"
        CN-1
          discount is -4.00, not 0.00 (-4.00): unexplained

    2 add-ons checked: 0 passed, 2 failed.

    """)
}

test "the discount that's left may be two cents from the usual one for each credit so far"
    with scenarios {
  sales = [("Acme", "0.40", "1.04", "15.30", "-0.04"), ("Bright", "0.50", "1.05", "15.39", "-0.05")]
  files = sales.map(((name, price, discount, total, left)) => {
    sold = [
      line_json("1", "10", "10.00", code: "zero"),
      line_json("1", price, price, code: "zero"),
      line_json("1", "4.95", "4.95", excluded),
    ]
    first = line_json("-1", "10", "-10.00", code: "zero")
    second = line_json("-1", price, "-{price}", of_line_two, code: "zero")
    file_json(name, [
      document_json("INV-1", sold, "_ 0.99 {total}", more: coupon("10%", discount)),
      document_json("CN-1", [first], "_ 0.00 -9.00", "INV-1", coupon("10%", "-1.00")),
      document_json("CN-2", [second], "_ 0.00 -{price}", "INV-1", [("discount", left)]),
    ])
  })

  expect_report([exact_shares()], files, exit_code: 1, stdout: """
    PASS  Acme (3 samples)
      Method in use: "exact shares"

    FAIL  Bright (3 samples)
      No permitted method explains all the samples.
      Closest method: "exact shares"
        CN-2
          discount is -0.05, not 0.00 (-0.05): unexplained

    2 add-ons checked: 1 passed, 1 failed.

    """)
}

test "that covers the rounding of many notes, and doesn't bind one that closes its invoice"
    with scenarios {
  sold = [
    line_json("6", "1.05", "6.30", code: "zero"),
    line_json("1", "4.95", "4.95", excluded, code: "zero"),
  ]
  unit = line_json("-1", "1.05", "-1.05", code: "zero")
  var in_parts: List<Text> = [
    document_json("INV-1", sold, "_ 0.00 10.62", more: coupon("10%", "0.63")),
  ]
  for number in 1..=6 {
    off = coupon("10%", if number < 6 { "-0.11" } else { "-0.08" })
    in_parts.push(document_json("CN-{number}", [unit], "_ 0.00 -0.95", "INV-1", off))
  }

  everything = [line_json("-1", "40", "-40.00"), line_json("-1", "4.95", "-4.95")]
  closing = document_json("CN-1", everything, "_ -8.19 -49.14", "INV-1", [("discount", "-4.00")])
  files = [file_json("Acme", in_parts), file_json("Bright", [sale_with_postage(), closing])]
  expect_report([exact_shares()], files, exit_code: 0, stdout: """
    PASS  Acme (7 samples)
      Method in use: "exact shares"

    PASS  Bright (2 samples)
      Method in use: "exact shares"

    2 add-ons checked: 2 passed, 0 failed.

    """)
}

test "a partial return needs a discount of its own only if shares are exact" with scenarios {
  permitted = [each_line(), exact_shares()]
  expect_report(
    permitted,
    [goods_returned("Acme", "", "_ -7.20 -43.20")],
    exit_code: 0,
    stdout: """
      PASS  Acme (2 samples)
        Method in use: "each line"

      1 add-on checked: 1 passed, 0 failed.

      """,
  )
}

test "a wrong declaration fails an add-on that several other methods fit" with scenarios {
  with_tool(() => {
    declaration = `"declares": "tax on each line", "documents"`
    write_file("bright", bright.replace(`"documents"`, declaration))
    expect run_command("--rules rules bright") == CommandResult {
      exit_code: 1,
      stdout: """
        FAIL  Bright Till (1 sample)
          Declares "tax on each line", which doesn't explain 0001.
          The samples fit 2 methods, and don't show which is in use:
            "tax included, each line"
            "tax included, on the total"

        1 add-on checked: 0 passed, 1 failed.

        """,
    }
  })
}
