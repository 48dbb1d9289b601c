#!/usr/bin/env python3
"""Runs the built program on many samples, which a separate calculation in Python has issued.

An argument sets how many invoices the large add-on has.
"""
import decimal
import itertools
import json
import os
import random
import re
import subprocess
import sys
from decimal import Decimal

# A quotient that isn't a tie can't be mistaken for one at this precision.
decimal.getcontext().prec = 200
random.seed(1)

RATES = {"standard": "20", "city": "8.875", "reduced": "5.5", "zero": "0"}
MODES = {
    "half_up": decimal.ROUND_HALF_UP,
    "half_even": decimal.ROUND_HALF_EVEN,
    "half_down": decimal.ROUND_HALF_DOWN,
    "up": decimal.ROUND_UP,
    "down": decimal.ROUND_DOWN,
}
CHOICES = {
    "prices": ["exclusive", "inclusive"],
    "round_tax": ["each_line", "each_rate", "total"],
    "round_amounts": ["each_line", "total"],
    "round_discounts": ["with_amount", "separately", "each_unit"],
    "mode": list(MODES),
}
METHODS = [
    dict(zip(CHOICES, values), name=" ".join(values))
    for values in itertools.product(*CHOICES.values())
]


def to_cent(amount, method):
    # The first step undoes the error in a sum of quotients, such as 1/3 + 1/6.
    return Decimal(amount).quantize(Decimal("1e-100")).quantize(Decimal("0.01"), MODES[method["mode"]])


def line_amount(item, method):
    quantity, price = item["quantity"], item["unit_price"]
    share = item.get("discount_percent", Decimal(0)) / 100
    off = item.get("discount_amount", quantity * price * share)
    amount = quantity * price - off
    if method["round_discounts"] == "separately" and (share or off):
        amount = to_cent(quantity * price, method) - to_cent(off, method)
    if method["round_discounts"] == "each_unit" and share:
        amount = quantity * to_cent(price * (1 - share), method)
    return to_cent(amount, method) if method["round_amounts"] == "each_line" else amount


def issue(document_id, items, method, left={}):
    """`left` has the figures of any lines that take what's left, by their positions."""
    is_inclusive = method["prices"] == "inclusive"
    lines, taxes, subtotal = [], {}, 0
    for index, item in enumerate(items):
        amount, rate = line_amount(item, method), Decimal(RATES[item["tax_code"]])
        figures = left.get(index, {})
        if method["round_amounts"] == "each_line":
            amount = figures.get("amount", amount)
        tax = amount * rate / (100 + rate if is_inclusive else 100)
        if method["round_tax"] == "each_line":
            tax = figures.get("tax", tax)
        group = {"each_line": index, "each_rate": item["tax_code"], "total": 0}[method["round_tax"]]
        taxes[group] = taxes.get(group, 0) + tax
        subtotal += amount
        lines.append({**item, "amount": to_cent(amount, method), "tax": to_cent(tax, method), **figures})

    tax = sum(to_cent(part, method) for part in taxes.values())
    net = to_cent(subtotal, method) - (tax if is_inclusive else 0)
    return {"id": document_id, "lines": lines, "net": net, "tax": tax, "total": net + tax}


def random_item(max_price=100_000):
    item = {
        "quantity": Decimal(random.randint(1, 24)) / random.choice([1, 1, 4]),
        "unit_price": Decimal(random.randint(0, max_price)) / random.choice([100, 1000]),
        "tax_code": random.choice(list(RATES)),
    }
    kind = random.randrange(3)
    if kind == 1:
        item["discount_percent"] = Decimal(random.choice(["10", "12.5", "50"]))
    if kind == 2:
        item["discount_amount"] = Decimal(random.randint(1, 500)) / 100
    return item


def credit(invoice, method):
    def negated(line):
        return {k: -v if k in ("quantity", "discount_amount") else v for k, v in line.items()}

    note = issue("CN-" + invoice["id"], [negated(line) for line in invoice["lines"]], method)
    return dict(note, credits=invoice["id"])


def is_credited(line, credits):
    exact = {"round_discounts": "with_amount", "round_amounts": "total"}
    cancels_exactly = sum(line_amount(each, exact) for each in [line, *credits]) == 0
    cancels_as_stated = sum(each["amount"] for each in [line, *credits]) == 0
    return "exactly" if cancels_exactly else cancels_as_stated and line["amount"] != 0


def credits_for(number, notes):
    return [line for note in notes for line in note["lines"] if line["credits_line"] == number]


def with_usual_figures(document, method):
    return {**document, **issue(document["id"], document["lines"], method)}


def with_what_is_left(invoice, earlier, note, method):
    left = {}
    for index, credit in enumerate(note["lines"]):
        line = invoice["lines"][credit["credits_line"] - 1]
        credits = credits_for(credit["credits_line"], [*earlier, {"lines": note["lines"][: index + 1]}])
        *before, now = [is_credited(line, credits[: count + 1]) for count in range(len(credits))]
        if now and not any(before):
            usual = issue("", [line, *credits[:-1]], method)["lines"]
            names = ["amount", "tax"] if now == "exactly" else ["tax"]
            left[index] = {name: -sum(each[name] for each in usual) for name in names}

    result = {**note, **issue(note["id"], note["lines"], method, left)}
    notes = [*earlier, note]
    *before, now = [
        all(is_credited(line, credits_for(at + 1, notes[: count + 1])) for at, line in enumerate(invoice["lines"]))
        for count in range(len(notes))
    ]
    if now and not any(before):
        for name in ["net", "tax", "total"]:
            result[name] = -sum(each[name] for each in [with_usual_figures(invoice, method), *earlier])
    return result


def explains(method, invoice, notes):
    return invoice == with_usual_figures(invoice, method) and all(
        note in (with_usual_figures(note, method), with_what_is_left(invoice, notes[:at], note, method))
        for at, note in enumerate(notes)
    )


def random_return(method):
    """Returns an invoice and its notes. They may stop short, go on too long or skip what's left."""
    items = [
        dict(random_item(random.choice([3, 300])), quantity=Decimal(random.randint(1, 4)))
        for _ in range(random.randint(1, 3))
    ]
    invoice, credits = issue("A", items, method), []
    for number, line in enumerate(invoice["lines"], 1):
        count = int(line["quantity"])
        part = dict(line, quantity=Decimal(-1), credits_line=number)
        if "discount_amount" in line or random.random() < 0.3:
            sums = [to_cent(line["amount"] / count, method)] * (count - 1)
            plain = {name: part[name] for name in ["quantity", "tax_code", "credits_line"]}
            credits += [dict(plain, unit_price=price) for price in [*sums, line["amount"] - sum(sums)]]
        else:
            credits += [part] * random.choice([count] * 6 + [count - 1, count + 1])
        if random.random() < 0.2:
            credits.append(dict(part, quantity=Decimal(0)))

    random.shuffle(credits)
    notes = []
    while credits:
        size = random.randint(1, 3)
        note = {"id": f"C{len(notes)}", "credits": "A", "partial": True, "lines": credits[:size]}
        note, credits = with_usual_figures(note, method), credits[size:]
        notes.append(with_what_is_left(invoice, notes, note, method) if random.random() < 0.8 else note)
    return invoice, notes


def check(methods, documents):
    files = {
        "rules.json": {"tax_rates": RATES, "methods": methods},
        "samples.json": {"add_on": "Test", "documents": documents},
    }
    for name, contents in files.items():
        with open(name, "w") as file:
            json.dump(contents, file, default=lambda number: format(number, "f"))

    command = [os.environ["PROGRAM"], "--rules", *files]
    run = subprocess.run(command, capture_output=True, text=True)
    return run.returncode, run.stdout + run.stderr


def test_exactly_the_methods_that_fit_are_named():
    for method in METHODS:
        max_price = random.choice([1000, 100_000, 10**40])
        items = [random_item(max_price) for _ in range(random.randint(1, 12))]
        invoice = issue("A", items, method)
        fitting = [other["name"] for other in METHODS if issue("A", items, other) == invoice]

        code, report = check(METHODS, [invoice, credit(invoice, method)])
        # A discount_amount that's larger than its line can take the total below zero.
        faults = ["    A has a total below zero, but credits no invoice"] if invoice["total"] < 0 else []
        assert code == len(faults), report
        assert report.partition("their invoices:\n")[2].splitlines()[:-2] == faults, report
        assert re.findall(r'"(.*)"', report) == fitting, (report, fitting)
        assert ("Method in use" in report) == (len(fitting) == 1), report


def test_exactly_the_methods_that_fit_a_return_are_named():
    for method in METHODS * 3:
        invoice, notes = random_return(method)
        methods = [other for other in METHODS if other is method or random.random() < 0.1]
        if notes and random.random() < 0.2:
            note = random.choice(notes)
            figures, name = random.choice([(note, "net"), (note, "tax"), (note["lines"][-1], "amount")])
            figures[name] += Decimal(random.choice(["0.01", "-0.01"]))
        fitting = [other["name"] for other in methods if explains(other, invoice, notes)]

        at = random.randint(0, len(notes))
        code, report = check(methods, [*notes[:at], invoice, *notes[at:]])
        named = [] if "No permitted method" in report else re.findall(r'"(.*)"', report)
        assert named == fitting, (report, fitting, invoice, notes)
        assert code == (not fitting or "don't reverse" in report), report


def test_one_cent_is_found_among_many_lines(invoice_count):
    methods = METHODS[::15]
    method = methods[0]
    invoices = [
        issue(f"I{number}", [random_item() for _ in range(10)], method)
        for number in range(invoice_count)
    ]
    long_invoice = issue("long", [random_item() for _ in range(5 * invoice_count)], method)
    documents = invoices + [credit(invoice, method) for invoice in invoices[::2]] + [long_invoice]

    code, report = check(methods, documents)
    assert code == 0 and f'Method in use: "{method["name"]}"' in report, report

    line = long_invoice["lines"][-1]
    line["tax"] += Decimal("0.01")
    code, report = check(methods, documents)
    assert code == 1, report
    assert report.splitlines()[2:-2] == [
        f'  Closest method: "{method["name"]}"',
        "    long",
        f"      line {5 * invoice_count} tax is {line['tax']}, not {line['tax'] - Decimal('0.01')}"
        " (+0.01): unexplained",
    ], report


test_exactly_the_methods_that_fit_are_named()
test_exactly_the_methods_that_fit_a_return_are_named()
test_one_cent_is_found_among_many_lines(int(sys.argv[1]) if sys.argv[1:] else 1000)
