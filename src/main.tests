// These tests run the real main on a simulated machine, with the files in examples/. Those in
// end_to_end/ do the same with files of their own.
import server/scenarios { CommandResult, run_command, write_file }

const rules_file: Str = embed "../examples/rules.json"
const acme: Str = embed "../examples/acme.json"
const bright: Str = embed "../examples/bright.json"
const cashew: Str = embed "../examples/cashew.json"

// The machine starts with the files in examples/, without their extensions.
pub fn with_tool(scene: fn()) {
  files = [("rules", rules_file), ("acme", acme), ("bright", bright), ("cashew", cashew)]
  scenarios.run(main, autostart: false, files: files.map(x => (x.0, x.1.bytes)), scene)
}

test "add-ons pass with the one method that fits, or with several" with scenarios {
  with_tool(() => {
    expect run_command("--rules rules acme bright") == CommandResult {
      stdout: """
        PASS  Acme Billing (1 sample)
          Method in use: "tax on each line"

        PASS  Bright Till (1 sample)
          The samples fit 2 methods, and don't show which is in use:
            "tax included, each line"
            "tax included, on the total"

        2 add-ons checked: 2 passed, 0 failed.

        """,
    }
  })
}

test "one cent fails an add-on, and leaves the others alone" with scenarios {
  with_tool(() => {
    write_file("acme", acme.replace("13.28", "13.29"))
    outcome = run_command("--rules rules acme bright")
    expect outcome.exit_code == 1
    expect outcome.stdout.starts_with("""
      FAIL  Acme Billing (1 sample)
        No permitted method explains all the samples.
        Closest method: "tax on each line"
          INV-1
            total is 13.29, not 13.28 (+0.01): unexplained

      """)
    expect outcome.stdout.contains("\nPASS  Bright Till")
    expect outcome.stdout.ends_with("2 add-ons checked: 1 passed, 1 failed.\n")
  })
}

test "stray cents, a double discount and a bad credit note are each pointed out" with scenarios {
  with_tool(() => {
    expect run_command("--rules rules cashew") == CommandResult {
      exit_code: 1,
      stdout: """
        FAIL  Cashew Books (4 samples)
          No permitted method explains all the samples.
          Closest method: "tax on each line"
            INV-2
              line 1 (Chairs) amount is 81.00, not 90.00 (-9.00): discount applied twice
              line 3 (Glue) amount is 3.01, not 3.00 (+0.01): unexplained
              net is 85.03, not 94.02 (-8.99): follows from another difference
              tax is 17.00, not 18.80 (-1.80): follows from another difference
              total is 102.03, not 112.82 (-10.79): follows from another difference
            CN-1
              tax is -0.61, not -0.62 (+0.01): matches "tax on the total"
              total is -3.67, not -3.68 (+0.01): follows from another difference
          Credit notes that don't reverse their invoices:
            INV-1, credited by CN-1
              tax is 0.62, and its credit of -0.61 leaves 0.01
              total is 3.68, and its credit of -3.67 leaves 0.01

        1 add-on checked: 0 passed, 1 failed.

        """,
    }
  })
}

test "of methods that are equally close, none is called the closest" with scenarios {
  with_tool(() => {
    write_file("bright", bright.replace(`"tax": "4.00"`, `"tax": "4.01"`))
    expect run_command("--rules rules bright").stdout.starts_with("""
      FAIL  Bright Till (1 sample)
        No permitted method explains all the samples.
        Equally close: "tax included, each line", "tax included, on the total"
          0001
            tax is 4.01, not 4.00 (+0.01): unexplained

      """)
  })
}

test "a figure may have two causes, and a line with no description goes by its number"
    with scenarios {
  with_tool(() => {
    // The tax on 0.50 less 10% is 0.09. It's 0.08 after two discounts, or if it's included.
    line = `{"quantity": 1, "unit_price": 0.5, "discount_percent": 10, "tax_code": "standard", `
      + `"amount": 0.45, "tax": 0.08}`
    document = `{"id": "A", "lines": [` + line + `], "net": 0.45, "tax": 0.09, "total": 0.54}`
    write_file("acme", `{"add_on": "Acme", "documents": [` + document + "]}")
    expect run_command("--rules rules acme").stdout.contains("""
          A
            line 1 tax is 0.08, not 0.09 (-0.01): discount applied twice, or "tax included, each line", "tax included, on the total"

      """)
  })
}

test "each fault in a credit note's line is named" with scenarios {
  (from, to, row) = each(
    (
      `"quantity": -1,`,
      `"credits_line": 3, "quantity": -1,`,
      "credits a line that the invoice doesn't have",
    ),
    (
      `"standard", "amount": -`,
      `"zero", "amount": -`,
      "has another tax code than the line it credits",
    ),
    (`"amount": -`, `"amount": `, "has the same sign as the line it credits"),
    (`"amount": 1.03`, `"amount": 0`, "has an amount, but the line it credits is 0.00"),
    (
      `"amount": 1.03`,
      `"discount_percent": 5, "amount": 0.98`,
      "has another discount than the line it credits",
    ),
  )
  with_tool(() => {
    write_file("cashew", cashew.replace(from, to))
    expect run_command("--rules rules cashew").stdout
      .contains("credited by CN-1\n      CN-1 line 1 {row}\n")
  })
}

test "a credit note without its invoice fails an add-on whose method is known" with scenarios {
  with_tool(() => {
    write_file("acme", acme.replace(`"id": "INV-1"`, `"id": "CN-1", "credits": "INV-1"`))
    expect run_command("--rules rules acme") == CommandResult {
      exit_code: 1,
      stdout: """
        FAIL  Acme Billing (1 sample)
          Method in use: "tax on each line"
          Credit notes that don't reverse their invoices:
            CN-1 credits INV-1, which isn't an invoice among the samples

        1 add-on checked: 0 passed, 1 failed.

        """,
    }
  })
}

test "an add-on can't pass by splitting its methods between files" with scenarios {
  with_tool(() => {
    write_file("more", bright.replace("Bright Till", "acme billing"))
    outcome = run_command("--rules rules acme more")
    expect outcome.exit_code == 1
    expect outcome.stdout.ends_with("1 add-on checked: 0 passed, 1 failed.\n")
  })
}

test "an add-on can't become two by spelling its name in a way that looks the same" with scenarios {
  name = each("Acme Billing\u{200b}", "Acme\u{a0}Billing", "Acme  Billing")
  with_tool(() => {
    write_file("more", bright.replace("Bright Till", name))
    expect run_command("--rules rules acme more").stdout
      .ends_with("1 add-on checked: 0 passed, 1 failed.\n")
  })
}

test "one wrong sample fails its add-on, whichever of its files it's in" with scenarios {
  wrong = each(0..3)
  with_tool(() => {
    for index in 0..3 {
      sample = acme.replace("INV-1", "INV-{index}")
      write_file(
        "part{index}",
        if index == wrong { sample.replace("13.28", "13.27") } else { sample },
      )
    }

    outcome = run_command("--rules rules part0 bright part1 part2")
    expect outcome.exit_code == 1
    expect outcome.stdout.starts_with("FAIL  Acme Billing (3 samples)\n")
    expect outcome.stdout.contains("    INV-{wrong}\n      total is 13.27, not 13.28 (-0.01)")
    expect outcome.stdout.ends_with("2 add-ons checked: 1 passed, 1 failed.\n")
  })
}

test "a name can't forge a row of the report" with scenarios {
  with_tool(() => {
    write_file("acme", acme.replace("Acme Billing", `A\nPASS  B\u001b[2J`))
    expect run_command("-r rules acme").stdout.starts_with("PASS  A�PASS  B�[2J (")
  })
}

test "every bad file is named, and no verdict is given" with scenarios {
  with_tool(() => {
    write_file("odd", bright.replace("standard", "luxury"))
    write_file("broken", "\{\n  \"add_on\": oops")
    expect run_command("--rules rules acme odd gone broken") == CommandResult {
      exit_code: 2,
      stderr: """
        invoice-check: odd: documents[0].lines[0].tax_code isn't one of the supplied tax rates
        invoice-check: gone: no such file or folder
        invoice-check: broken: must be JSON, but has a syntax error at line 2, column 13

        """,
    }
  })
}

test "the rules and a sample are both needed" with scenarios {
  with_tool(() => {
    outcome = run_command(each("acme", "--rules rules", "--rules acme acme", "--rules gone acme"))
    expect (outcome.exit_code, outcome.stdout) == (2, "")
  })
}

test "a second --rules is refused, however it's written, even for the same file" with scenarios {
  first = each("--rules rules", "-r rules")
  second = each("--rules=.x.json", "--rules .x.json", "-r.x.json", "-r .x.json", "--rules rules")
  command = each("{first} {second} acme", "{first} acme {second}")
  with_tool(() => {
    write_file(".x.json", rules_file)
    outcome = run_command(command)
    expect (outcome.exit_code, outcome.stdout) == (2, "")
    expect outcome.stderr.contains("--rules")
  })
}

test "a wrong declaration fails an add-on that several other methods fit" with scenarios {
  with_tool(() => {
    declaration = `"declares": "tax on each line", "documents"`
    write_file("bright", bright.replace(`"documents"`, declaration))
    expect run_command("--rules rules bright") == CommandResult {
      exit_code: 1,
      stdout: """
        FAIL  Bright Till (1 sample)
          Declares "tax on each line", which doesn't explain 0001.
          The samples fit 2 methods, and don't show which is in use:
            "tax included, each line"
            "tax included, on the total"

        1 add-on checked: 0 passed, 1 failed.

        """,
    }
  })
}
