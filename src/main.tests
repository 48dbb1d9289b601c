// These tests run the real main on a simulated machine.
import server/scenarios { CommandResult, run_command, write_file }

const rules_file: Str = embed "../examples/rules.json"
const acme: Str = embed "../examples/acme.json"
const bright: Str = embed "../examples/bright.json"

fn with_tool(scene: fn()) {
  files = [("rules", rules_file), ("acme", acme), ("bright", bright)]
  scenarios.run(main, autostart: false, files: files.map(x => (x.0, x.1.bytes)), scene)
}

test "add-ons pass with the one method that fits, or with several" with scenarios {
  with_tool(() => {
    expect run_command("--rules rules acme bright") == CommandResult {
      stdout: """
        PASS  Acme Billing (1 sample)
          Method in use: "tax on each line"

        PASS  Bright Till (1 sample)
          The samples fit 2 methods, and don't show which is in use:
            "tax included, each line"
            "tax included, on the total"

        2 add-ons checked: 2 passed, 0 failed.

        """,
    }
  })
}

test "one cent fails an add-on, and leaves the others alone" with scenarios {
  with_tool(() => {
    write_file("acme", acme.replace("13.28", "13.29"))
    outcome = run_command("--rules rules acme bright")
    expect outcome.exit_code == 1
    expect outcome.stdout.starts_with("""
      FAIL  Acme Billing (1 sample)
        No permitted method explains all the samples.
        Closest method: "tax on each line"
          INV-1
            total is 13.29, not 13.28 (+0.01): unexplained

      """)
    expect outcome.stdout.contains("\nPASS  Bright Till")
    expect outcome.stdout.ends_with("2 add-ons checked: 1 passed, 1 failed.\n")
  })
}

test "a credit note without its invoice fails an add-on whose method is known" with scenarios {
  with_tool(() => {
    write_file("acme", acme.replace(`"id": "INV-1"`, `"id": "CN-1", "credits": "INV-1"`))
    expect run_command("--rules rules acme") == CommandResult {
      exit_code: 1,
      stdout: """
        FAIL  Acme Billing (1 sample)
          Method in use: "tax on each line"
          Credit notes that don't reverse their invoices:
            CN-1 credits INV-1, which isn't an invoice among the samples

        1 add-on checked: 0 passed, 1 failed.

        """,
    }
  })
}

test "an add-on can't pass by splitting its methods between files" with scenarios {
  with_tool(() => {
    write_file("more", bright.replace("Bright Till", "acme billing"))
    outcome = run_command("--rules rules acme more")
    expect outcome.exit_code == 1
    expect outcome.stdout.ends_with("1 add-on checked: 0 passed, 1 failed.\n")
  })
}

test "a name can't forge a row of the report" with scenarios {
  with_tool(() => {
    write_file("acme", acme.replace("Acme Billing", `A\nPASS  B\u001b[2J`))
    expect run_command("-r rules acme").stdout.starts_with("PASS  A�PASS  B�[2J (")
  })
}

test "every bad file is named, and no verdict is given" with scenarios {
  with_tool(() => {
    write_file("odd", bright.replace("standard", "luxury"))
    write_file("broken", "\{\n  \"add_on\": oops")
    expect run_command("--rules rules acme odd gone broken") == CommandResult {
      exit_code: 2,
      stderr: """
        invoice-check: odd: documents[0].lines[0].tax_code isn't one of the supplied tax rates
        invoice-check: gone: no such file or folder
        invoice-check: broken: must be JSON, but has a syntax error at line 2, column 13

        """,
    }
  })
}

test "the rules and a sample are both needed" with scenarios {
  with_tool(() => {
    outcome = run_command(each("acme", "--rules rules", "--rules acme acme", "--rules gone acme"))
    expect (outcome.exit_code, outcome.stdout) == (2, "")
  })
}
