#!/usr/bin/env python3
"""Checks that the built program's time grows in step with its input."""
import json
import os
import resource
import subprocess
import sys
import tempfile

METHOD = {"name": "exact", "prices": "exclusive", "round_tax": "total", "round_amounts": "total"}
LINE = {"quantity": 1, "unit_price": 10, "tax_code": "standard", "amount": 10, "tax": 2}


def invoice(number, lines, **changes):
    totals = {"tax": 2 * len(lines), "total": 12 * len(lines)}
    return {"id": f"I{number}", "lines": lines, **totals, **changes}


def samples(documents, name="Test"):
    return {"add_on": name, "documents": documents}


def run(files, exit_code=0, methods=[METHOD], rates={"standard": 20}):
    """Returns the processor time of the quickest of three runs, which a busy machine barely changes."""
    with tempfile.TemporaryDirectory(dir=".") as folder:
        contents = [{"tax_rates": rates, "methods": methods}, *files]
        names = [str(index) for index in range(len(contents))]
        for name, content in zip(names, contents):
            with open(os.path.join(folder, name), "w") as file:
                json.dump(content, file)

        times = []
        for _ in range(3):
            start = time_used()
            command = [os.path.abspath(os.environ["PROGRAM"]), "--rules", *names]
            outcome = subprocess.run(command, cwd=folder, capture_output=True, text=True)
            assert outcome.returncode == exit_code, outcome.stdout[:1000] + outcome.stderr[:1000]
            times.append(time_used() - start)
        return min(times)


def time_used():
    usage = resource.getrusage(resource.RUSAGE_CHILDREN)
    return usage.ru_utime + usage.ru_stime


def files_of_one_add_on(scale):
    return run([
        samples([invoice(f"{file}-{number}", [LINE]) for number in range(5)])
        for file in range(400 * scale)
    ])


def methods_that_are_equally_close(scale):
    methods = [dict(METHOD, name=f"M{number}") for number in range(16 * scale)]
    return run([samples([invoice(0, [LINE] * 500, total=1)])], 1, methods)


def lines_after_a_long_price(scale):
    long_line = dict(LINE, unit_price="10." + "0" * (20_000 * scale) + "1")
    return run([samples([invoice(0, [long_line] + [LINE] * (2000 * scale))])])


def lines_after_a_long_amount(scale):
    long_line = dict(LINE, unit_price="1" + "0" * (30_000 * scale), amount=10)
    return run([samples([invoice(0, [long_line] + [LINE] * (5000 * scale))])], 1)


def add_ons(scale):
    return run([samples([invoice(0, [LINE] * 5)], f"A{number}") for number in range(400 * scale)])


def wrong_documents(scale):
    return run([samples([invoice(number, [LINE], total=1) for number in range(1000 * scale)])], 1)


def wrong_lines(scale):
    lines = [dict(LINE, discount_percent=10), dict(LINE, unit_price=-1)] * (300 * scale)
    return run([samples([invoice(0, lines)])], 1)


def credit_notes_for_one_invoice(scale):
    count = 2000 * scale
    credit = dict(LINE, quantity=-1, amount=-10, tax=-2)
    notes = [
        invoice(line, [dict(credit, credits_line=line)], tax=-2, total=-12, credits="I0", partial=True)
        for line in range(1, count + 1)
    ]
    return run([samples([invoice(0, [LINE] * count), *notes])])


def returns_of_one_line(scale, exit_code=0, **declaration):
    """Each unit has a tax of 0.206, so the last note has to take what's left."""
    count = 2000 * scale
    tax = 206 * count // 10
    sold = dict(LINE, quantity=count, unit_price=1.03, amount=103 * count / 100, tax=tax / 100)
    documents = [invoice(0, [sold], tax=tax / 100, total=(103 * count + tax) / 100)]
    for number, back in enumerate([21] * (count - 1) + [tax - 21 * (count - 1) + exit_code], 1):
        credit = dict(sold, quantity=-1, amount=-1.03, tax=-back / 100)
        totals = {"tax": -back / 100, "total": -(103 + back) / 100}
        documents.append(invoice(number, [credit], credits="I0", partial=True, **totals))
    return run([dict(samples(documents), **declaration)], exit_code)


def returns_before_a_wrong_one(scale):
    return returns_of_one_line(scale, exit_code=1)


def returns_before_one_against_a_declaration(scale):
    return returns_of_one_line(scale, exit_code=1, declares=METHOD["name"])


def notes_that_close_an_invoice_again(scale):
    count = 1000 * scale
    back = dict(LINE, quantity=-1, amount=-10, tax=-2)
    notes = [invoice("all", [back] * count, tax=-2 * count, total=-12 * count)]
    notes += [invoice(number, [[back, LINE][number % 2]], total=1) for number in range(1, count)]
    return run([samples([invoice(0, [LINE] * count), *(dict(note, credits="I0") for note in notes)])], 1)


def notes_before_a_breach(scale):
    """The last tenth of the goods take the refunds past the invoice. Then the voucher comes back."""
    tenth = 200 * scale
    voucher, voucher_back, unit_back = [
        dict(LINE, quantity=units, amount=10 * units, tax=2 * units) for units in [-tenth, tenth, -1]
    ]
    documents = [invoice(0, [LINE] * (10 * tenth) + [voucher], tax=18 * tenth, total=108 * tenth)]
    for line, credit in enumerate([unit_back] * (10 * tenth) + [voucher_back], 1):
        totals = {"tax": credit["tax"], "total": credit["amount"] + credit["tax"]}
        documents.append(invoice(line, [dict(credit, credits_line=line)], credits="I0", **totals))
    return run([samples(documents)], 1)


SHARING = [
    dict(METHOD, name=name, round_amounts="each_line", share_discount=name)
    for name in ["largest_remainder", "each_line", "exact"]
]


def lines_that_share_a_discount(scale):
    """The remainders differ, so about half of the lines get a spare cent."""
    prices = [f"{number % 89}.{number % 997}" for number in range(500 * scale)]
    lines = [dict(LINE, unit_price=price, discountable=price[-1] != "7") for price in prices]
    return run([samples([invoice(0, lines, discount_amount=777.77, discount=1)])], 1, [METHOD, *SHARING[:2]])


def notes_that_take_the_last_of_a_share(scale):
    """Each line has a share of 0.01. One note returns half of every line, with all the shares."""
    count = 500 * scale
    sold = dict(LINE, quantity=2, unit_price=0.05, amount=0.1, tax=0)
    half = dict(sold, quantity=-1, amount=-0.05)
    heading = {"discount_percent": 10, "tax": 0}
    note = {"credits": "I0", "partial": True, **heading}
    documents = [
        invoice(0, [sold] * count, discount=count / 100, total=9 * count / 100, **heading),
        invoice("all", [half] * count, discount=-count / 100, total=-4 * count / 100, **note),
    ]
    for line in range(1, count + 1):
        documents.append(invoice(line, [dict(half, credits_line=line)], discount=0, total=-0.05, **note))
    return run([samples(documents)], methods=SHARING, rates={"standard": 0})


def returns_that_keep_the_postage(scale):
    """Each unit has a discount of 0.105 and a tax of 0.189. The last takes what's left of both."""
    count = 1000 * scale
    unit = {"quantity": -1, "unit_price": 1.05, "tax_code": "standard", "amount": -1.05}
    # The postage has to cover the half cent of net that each note rounds up.
    postage = dict(LINE, quantity=count, amount=10 * count, tax_code="zero", tax=0, discountable=False)
    discount, tax = 105 * count // 10, 189 * count // 10

    def totals(discount, net, tax):
        return {"discount_percent": 10, "discount": discount / 100, "tax": tax / 100, "total": (net + tax) / 100}

    sold = [dict(unit, quantity=1, amount=1.05)] * count + [postage]
    documents = [invoice(0, sold, **totals(discount, 9 * discount + 1000 * count, tax))]
    last = totals(11 * (count - 1) - discount, -95, 19 * (count - 1) - tax)
    for line, figures in enumerate([totals(-11, -95, -19)] * (count - 1) + [last], 1):
        documents.append(invoice(line, [dict(unit, credits_line=line)], credits="I0", partial=True, **figures))
    return run([samples(documents)], rates={"standard": 20, "zero": 0})


def tax_codes(scale):
    rates = {f"code {number}": 20 for number in range(3000 * scale)}
    return run([samples([invoice(0, [dict(LINE, tax_code=code) for code in rates])])], rates=rates)


# Each thing that the input can have many of.
CASES = [
    add_ons,
    files_of_one_add_on,
    wrong_documents,
    wrong_lines,
    credit_notes_for_one_invoice,
    returns_of_one_line,
    returns_before_a_wrong_one,
    returns_before_one_against_a_declaration,
    notes_that_close_an_invoice_again,
    notes_before_a_breach,
    lines_that_share_a_discount,
    notes_that_take_the_last_of_a_share,
    returns_that_keep_the_postage,
    tax_codes,
    methods_that_are_equally_close,
    lines_after_a_long_price,
    lines_after_a_long_amount,
]

# Eight times the input should take about 8 times as long. A cost that's squared takes up to 64.
growth = {case.__name__: case(8) / case(1) for case in CASES}
for name, factor in growth.items():
    print(f"{name}: {factor:.1f} times as long{', which is too slow' if factor > 24 else ''}")
sys.exit(max(growth.values()) > 24)
