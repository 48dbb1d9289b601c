// Add-ons that declare their method.
import server/scenarios
import ./builders { document_json, expect_refusal, expect_report, file_json, line_json }
import ./fixtures {
  either_rounding, return_of_one, sale_of_three, taxed_on_each_line, taxed_on_the_total,
  telling_sale,
}

// Both methods explain this.
fn plain_sale(id: Str, total: Str = "24.00") -> Text {
  document_json(id, [line_json("2", "10.00", "20.00")], "20.00 4.00 {total}")
}

test "a file is refused if it declares an unknown method, or a second one" with scenarios {
  (first, second, problem) = each(
    (
      "Each Line",
      file_json("Bright", [telling_sale("B-1", taxed_on_the_total)]),
      "file0: declares isn't the name of a permitted method",
    ),
    (
      "each line",
      file_json("ACME", [plain_sale("INV-2")], declares: "on the total"),
      "file1: declares isn't the method that an earlier file gave for this add-on",
    ),
  )
  file = file_json("Acme", [telling_sale("INV-1", taxed_on_each_line)], declares: first)
  expect_refusal(either_rounding(), [file, second], problem)
}

test "a declared method is confirmed, for that add-on alone" with scenarios {
  sales = [plain_sale("INV-1"), telling_sale("INV-2", taxed_on_each_line)]
  files = [
    file_json("Acme", sales, declares: "each line"),
    file_json("Bright", [telling_sale("B-1", taxed_on_the_total)]),
  ]

  expect_report(either_rounding(), files, exit_code: 0, stdout: """
    PASS  Acme (2 samples)
      Method in use: "each line", as declared

    PASS  Bright (1 sample)
      Method in use: "on the total"

    2 add-ons checked: 2 passed, 0 failed.

    """)
}

test "a declared method isn't called the one in use while another fits too" with scenarios {
  file = file_json("Acme", [plain_sale("INV-1")], declares: each("each line", "on the total"))

  expect_report(either_rounding(), [file], exit_code: 0, stdout: """
    PASS  Acme (1 sample)
      The samples fit 2 methods, and don't show which is in use:
        "each line"
        "on the total"

    1 add-on checked: 1 passed, 0 failed.

    """)
}

test "an add-on fails if it follows another method than it declares" with scenarios {
  sales = [plain_sale("INV-1"), telling_sale("INV-2", taxed_on_each_line)]
  files = [
    file_json("Acme", sales, declares: "on the total"),
    file_json("Bright", [telling_sale("B-1", taxed_on_the_total)], declares: "on the total"),
  ]

  expect_report(either_rounding(), files, exit_code: 1, stdout: """
    FAIL  Acme (2 samples)
      Declares "on the total", which doesn't explain INV-2.
      Method in use: "each line"

    PASS  Bright (1 sample)
      Method in use: "on the total", as declared

    2 add-ons checked: 1 passed, 1 failed.

    """)
}

test "the first sample against a declaration goes by the order of the files" with scenarios {
  files = [
    file_json("Acme", [plain_sale("INV-1")], declares: "each line"),
    file_json("Acme", [plain_sale("INV-2"), telling_sale("INV-7", taxed_on_the_total)]),
    file_json("Acme", [telling_sale("INV-4", taxed_on_the_total)], declares: "each line"),
  ]

  expect_report(either_rounding(), files, exit_code: 1, stdout: """
    FAIL  Acme (4 samples)
      Declares "each line", which doesn't explain INV-7.
      Method in use: "on the total"

    1 add-on checked: 0 passed, 1 failed.

    """)
}

test "a declaration doesn't change which method is closest" with scenarios {
  sales = [
    telling_sale("INV-9", taxed_on_each_line),
    telling_sale("INV-2", taxed_on_each_line),
    plain_sale("INV-3", total: "24.01"),
  ]

  file = file_json("Acme", sales, declares: "on the total")
  expect_report(either_rounding(), [file], exit_code: 1, stdout: """
    FAIL  Acme (3 samples)
      Declares "on the total", which doesn't explain INV-9.
      No permitted method explains all the samples.
      Closest method: "each line"
        INV-3
          total is 24.01, not 24.00 (+0.01): unexplained

    1 add-on checked: 0 passed, 1 failed.

    """)
}

test "a declared method explains an earlier file's note that takes what's left" with scenarios {
  last = return_of_one("CN-3", "-1.03 -0.20 -1.23")
  files = [
    file_json("Acme", [sale_of_three(), return_of_one("CN-1"), return_of_one("CN-2"), last]),
    file_json("Acme", [telling_sale("INV-2", taxed_on_each_line)], declares: "each line"),
  ]

  expect_report(either_rounding(), files, exit_code: 0, stdout: """
    PASS  Acme (5 samples)
      Method in use: "each line", as declared

    1 add-on checked: 1 passed, 0 failed.

    """)
}

test "a bad credit note fails an add-on whose declaration is right" with scenarios {
  full_credit = return_of_one("CN-1").replace(`"partial": true, `, "")
  documents = [telling_sale("INV-1", taxed_on_each_line), full_credit]

  file = file_json("Acme", documents, declares: "each line")
  expect_report(either_rounding(), [file], exit_code: 1, stdout: """
    FAIL  Acme (2 samples)
      Method in use: "each line", as declared
      Credit notes that don't reverse their invoices:
        INV-1, credited by CN-1
          line 2 amount is 2.03, and its credit of 0.00 leaves 2.03
          net is 3.06, and its credit of -1.03 leaves 2.03
          tax is 0.62, and its credit of -0.21 leaves 0.41
          total is 3.68, and its credit of -1.24 leaves 2.44

    1 add-on checked: 0 passed, 1 failed.

    """)
}
