// A discount on a whole invoice: how it's shared, and when it's applied twice.
import server/scenarios
import ./builders {
  discounted, document_json, expect_refusal, expect_report, file_json, line_json, method_json,
  share,
}
import ./fixtures { excluded, sale_of_ten, sale_of_three, spread }

const by_line: List<(Str, Str)> = [("share_discount", `"each_line"`)]

fn shared_by_three(last_share: Str, discount: Str, totals: Str) -> Text {
  first = line_json("1", "10.05", "10.05", share("1.01"))
  last = line_json("1", "10.05", "10.05", share(last_share), code: "zero")
  lines = [first, first, last, line_json("1", "4.00", "4.00", excluded)]
  document_json("INV-1", lines, totals, more: discounted("10%", discount))
}

test "the shares of a discount show which method is in use" with scenarios {
  permitted = [
    method_json("spread"),
    method_json("by line", more: by_line),
    method_json("exact", more: [("share_discount", `"exact"`)]),
  ]
  files = [
    file_json("Acme", [shared_by_three("1.00", "3.02", "31.13 4.42 35.55")]),
    file_json("Bright", [shared_by_three("1.01", "3.03", "31.12 4.42 35.54")]),
    file_json("Cashew", [shared_by_three("1.01", "3.02", "31.14 4.42 35.56")]),
  ]

  expect_report(permitted, files, exit_code: 0, stdout: """
    PASS  Acme (1 sample)
      Method in use: "spread"

    PASS  Bright (1 sample)
      Method in use: "by line"

    PASS  Cashew (1 sample)
      Method in use: "exact"

    3 add-ons checked: 3 passed, 0 failed.

    """)
}

test "a fixed discount includes tax if prices do, and stops at what it can come off"
    with scenarios {
  permitted = [
    method_json("spread", "inclusive"),
    method_json("by line", "inclusive", more: by_line),
    method_json("tax on top"),
  ]
  mixed = [
    line_json("1", "10.00", "10.00", share("3.33"), code: "zero"),
    line_json("2", "10.00", "20.00", share("6.67") + [("tax", "2.22")]),
    line_json("1", "-1.20", "-1.20", share("0.00") + [("tax", "-0.20")]),
  ]
  sold = [line_json("1", "8.00", "8.00", share("8.00")), line_json("1", "6.00", "6.00", excluded)]
  back = [
    line_json("-1", "8.00", "-8.00", share("-8.00")),
    line_json("-1", "6.00", "-6.00", excluded),
  ]
  in_full = discounted("-10.00", "-8.00") + [("credits", `"INV-2"`)]
  file = file_json("Acme", [
    document_json("INV-1", mixed, "16.78 2.02 18.80", more: discounted("10.00", "10.00")),
    document_json("INV-2", sold, "5.00 1.00 6.00", more: discounted("10.00", "8.00")),
    document_json("CN-1", back, "-5.00 -1.00 -6.00", more: in_full),
  ])

  expect_report(permitted, [file], exit_code: 0, stdout: """
    PASS  Acme (3 samples)
      The samples fit 2 methods, and don't show which is in use:
        "spread"
        "by line"

    1 add-on checked: 1 passed, 0 failed.

    """)
}

test "a discount that all comes off the taxed line is pointed out" with scenarios {
  lines = [
    line_json("1", "60.00", "60.00", share("10.00") + [("description", `"Lamp"`)]),
    line_json("1", "40.00", "40.00", share("0.00"), code: "zero"),
  ]
  invoice = document_json("INV-1", lines, "90.00 10.00 100.00", more: discounted("10.00", "10.00"))
  expect_report([spread()], [file_json("Acme", [invoice])], exit_code: 1, stdout: """
    FAIL  Acme (1 sample)
      No permitted method explains all the samples.
      Closest method: "spread"
        INV-1
          line 1 (Lamp) discount share is 10.00, not 6.00 (+4.00): unexplained
          line 2 discount share is 0.00, not 4.00 (-4.00): unexplained
          tax is 10.00, not 10.80 (-0.80): unexplained
          total is 100.00, not 100.80 (-0.80): follows from another difference

    1 add-on checked: 0 passed, 1 failed.

    """)
}

test "a method can't round shares if it doesn't round amounts" with scenarios {
  late = [("round_amounts", `"total"`), ("share_discount", `"largest_remainder"`)]
  expect_refusal(
    [method_json("late", more: late)],
    [file_json("Acme", [sale_of_three()])],
    "rules: methods[0].share_discount must be exact when round_amounts is total",
  )
}

test "a discount that's compounded, doubled or taken off after tax is pointed out" with scenarios {
  file = file_json("Acme", [
    sale_of_ten("INV-1", discounted("10%", "19.00"), "81.00 16.20 97.20"),
    sale_of_ten("INV-2", discounted("15.00", "15.00"), "70.00 14.00 84.00"),
    sale_of_ten("INV-3", discounted("10%", "10.00"), "80.00 18.00 98.00"),
  ])

  expect_report([spread()], [file], exit_code: 1, stdout: """
    FAIL  Acme (3 samples)
      No permitted method explains all the samples.
      Closest method: "spread"
        INV-1
          discount is 19.00, not 10.00 (+9.00): discount applied twice
          net is 81.00, not 90.00 (-9.00): follows from another difference
          tax is 16.20, not 18.00 (-1.80): follows from another difference
          total is 97.20, not 108.00 (-10.80): follows from another difference
        INV-2
          net is 70.00, not 85.00 (-15.00): discount applied twice
          tax is 14.00, not 17.00 (-3.00): discount applied twice
          total is 84.00, not 102.00 (-18.00): follows from another difference
        INV-3
          net is 80.00, not 90.00 (-10.00): discount applied twice
          total is 98.00, not 108.00 (-10.00): follows from another difference

    1 add-on checked: 0 passed, 1 failed.

    """)
}

test "a discount that's rounded before it's applied again is pointed out" with scenarios {
  (dearer, cheaper) = (line_json("1", "12.34", "12.34"), line_json("1", "10.04", "10.04"))
  shared = ["0.68", "0.66", "0.66"].map(amount => line_json("1", "10", "10.00", share(amount)))
  file = file_json("Acme", [
    document_json("INV-1", [dearer], "_ 1.98 11.86", more: discounted("10%", "2.46")),
    document_json("INV-2", [dearer], "_ 1.98 11.86", more: discounted("10%", "1.23")),
    document_json("INV-3", [cheaper], "_ 1.63 9.77", more: discounted("10%", "1.90")),
    document_json("INV-4", shared, "_ 5.60 33.60", more: discounted("1.00", "2.00")),
  ])

  expect_report([spread()], [file], exit_code: 1, stdout: """
    FAIL  Acme (4 samples)
      No permitted method explains all the samples.
      Closest method: "spread"
        INV-1
          discount is 2.46, not 1.23 (+1.23): discount applied twice
          tax is 1.98, not 2.22 (-0.24): follows from another difference
          total is 11.86, not 13.33 (-1.47): follows from another difference
        INV-2
          tax is 1.98, not 2.22 (-0.24): discount applied twice
          total is 11.86, not 13.33 (-1.47): discount applied twice
        INV-3
          discount is 1.90, not 1.00 (+0.90): discount applied twice
          tax is 1.63, not 1.81 (-0.18): follows from another difference
          total is 9.77, not 10.85 (-1.08): follows from another difference
        INV-4
          line 1 discount share is 0.68, not 0.34 (+0.34): discount applied twice
          line 2 discount share is 0.66, not 0.33 (+0.33): discount applied twice
          line 3 discount share is 0.66, not 0.33 (+0.33): follows from another difference
          discount is 2.00, not 1.00 (+1.00): discount applied twice
          tax is 5.60, not 5.79 (-0.19): discount applied twice
          total is 33.60, not 34.79 (-1.19): discount applied twice

    1 add-on checked: 0 passed, 1 failed.

    """)
}
