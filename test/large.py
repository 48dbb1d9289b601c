#!/usr/bin/env python3
"""Runs the built program on many samples, which a separate calculation in Python has issued.

An argument sets how many invoices the large add-on has.
"""
import decimal
import itertools
import json
import os
import random
import re
import subprocess
import sys
from decimal import Decimal

# A quotient that isn't a tie can't be mistaken for one at this precision.
decimal.getcontext().prec = 200
random.seed(1)

RATES = {"standard": "20", "city": "8.875", "reduced": "5.5", "zero": "0"}
MODES = {
    "half_up": decimal.ROUND_HALF_UP,
    "half_even": decimal.ROUND_HALF_EVEN,
    "half_down": decimal.ROUND_HALF_DOWN,
    "up": decimal.ROUND_UP,
    "down": decimal.ROUND_DOWN,
}
CHOICES = {
    "prices": ["exclusive", "inclusive"],
    "round_tax": ["each_line", "each_rate", "total"],
    "round_amounts": ["each_line", "total"],
    "round_discounts": ["with_amount", "separately", "each_unit"],
    "share_discount": ["largest_remainder", "each_line", "exact"],
    "mode": list(MODES),
}
METHODS = [
    dict(zip(CHOICES, values), name=" ".join(values))
    for values in itertools.product(*CHOICES.values())
]
METHODS = [each for each in METHODS if each["round_amounts"] != "total" or each["share_discount"] == "exact"]
CENT = Decimal("0.01")


def to_cent(amount, method):
    # The first step undoes the error in a sum of quotients, such as 1/3 + 1/6.
    return Decimal(amount).quantize(Decimal("1e-100")).quantize(Decimal("0.01"), MODES[method["mode"]])


def line_amount(item, method):
    quantity, price = item["quantity"], item["unit_price"]
    share = item.get("discount_percent", Decimal(0)) / 100
    off = item.get("discount_amount", quantity * price * share)
    amount = quantity * price - off
    if method["round_discounts"] == "separately" and (share or off):
        amount = to_cent(quantity * price, method) - to_cent(off, method)
    if method["round_discounts"] == "each_unit" and share:
        amount = quantity * to_cent(price * (1 - share), method)
    return to_cent(amount, method) if method["round_amounts"] == "each_line" else amount


def shares_of(amounts, heading, method):
    """`amounts` has zero for each line that doesn't take part."""
    whole, percent = sum(amounts), heading.get("discount_percent", 0)
    if not whole:
        return amounts
    if percent and method["share_discount"] == "each_line":
        return [to_cent(amount * percent / 100, method) for amount in amounts]

    discount = whole * percent / 100 if percent else min(heading.get("discount_amount", 0), whole, key=abs)
    if method["share_discount"] == "exact":
        return [discount * amount / whole for amount in amounts]

    cents = abs(to_cent(discount, method)) * 100
    quotas = [divmod(cents * abs(amount), abs(whole)) for amount in amounts]
    spare = int(cents - sum(share for share, _ in quotas))
    lucky = set(sorted(range(len(quotas)), key=lambda at: (-quotas[at][1], at))[:spare])
    return [(share + (at in lucky)) * CENT.copy_sign(whole) for at, (share, _) in enumerate(quotas)]


def issue(heading, items, method, left={}):
    """`left` has the figures of any lines that take what's left, by their positions."""
    is_inclusive, sign = method["prices"] == "inclusive", -1 if "credits" in heading else 1
    amounts = [line_amount(item, method) for item in items]
    taking_part = [
        amount if item.get("discountable", True) and amount * sign > 0 else Decimal(0)
        for item, amount in zip(items, amounts)
    ]
    shares = shares_of(taking_part, heading, method)

    lines, taxes, subtotal, discount = [], {}, 0, 0
    for index, (item, amount, share) in enumerate(zip(items, amounts, shares)):
        rate, figures = Decimal(RATES[item["tax_code"]]), left.get(index, {})
        if method["round_amounts"] == "each_line":
            amount = figures.get("amount", amount)
        if method["share_discount"] != "exact":
            share = figures.get("discount_share", share)
        tax = (amount - share) * rate / (100 + rate if is_inclusive else 100)
        if method["round_tax"] == "each_line":
            tax = figures.get("tax", tax)
        group = {"each_line": index, "each_rate": item["tax_code"], "total": 0}[method["round_tax"]]
        taxes[group] = taxes.get(group, 0) + tax
        subtotal += amount - share
        discount += share
        shown = {"amount": amount, "discount_share": share, "tax": tax}
        lines.append({**item, **{name: to_cent(value, method) for name, value in shown.items()}, **figures})

    tax = sum(to_cent(part, method) for part in taxes.values())
    net = to_cent(subtotal, method) - (tax if is_inclusive else 0)
    totals = {"discount": to_cent(discount, method), "net": net, "tax": tax, "total": net + tax}
    return {**heading, "lines": lines, **totals}


def random_heading(document_id):
    percent = Decimal(random.choice(["10", "12.5", "50", "100"]))
    amount = random.randint(1, random.choice([5, 500])) * CENT
    return {"id": document_id, **random.choice([{}, {}, {"discount_percent": percent}, {"discount_amount": amount}])}


def random_item(max_price=100_000):
    item = {
        "quantity": Decimal(random.randint(1, 24)) / random.choice([1, 1, 4]),
        "unit_price": Decimal(random.randint(0, max_price)) / random.choice([100, 1000]),
        "tax_code": random.choice(list(RATES)),
    }
    kind = random.randrange(3)
    if kind == 1:
        item["discount_percent"] = Decimal(random.choice(["10", "12.5", "50"]))
    if kind == 2:
        item["discount_amount"] = Decimal(random.randint(1, 500)) / 100
    if random.random() < 0.2:
        item["discountable"] = False
    return item


def credit(invoice, method):
    def negated(line):
        return {k: -v if k in ("quantity", "discount_amount") else v for k, v in line.items()}

    heading = dict(negated(invoice), id="CN-" + invoice["id"], credits=invoice["id"])
    return issue(heading, [negated(line) for line in invoice["lines"]], method)


def is_credited(line, credits):
    exact = {"round_discounts": "with_amount", "round_amounts": "total"}
    cancels_exactly = sum(line_amount(each, exact) for each in [line, *credits]) == 0
    if abs(line["amount"] - line_amount(line, exact)) > CENT:
        cancels_exactly &= sum(abs(each["quantity"]) for each in credits) == abs(line["quantity"])
    cancels_as_stated = sum(each["amount"] for each in [line, *credits]) == 0
    return "exactly" if cancels_exactly else cancels_as_stated and line["amount"] != 0


def credits_for(number, notes):
    return [line for note in notes for line in note["lines"] if line["credits_line"] == number]


def with_usual_figures(document, method):
    return issue(document, document["lines"], method)


def with_what_is_left(invoice, earlier, note, method):
    usual_invoice, *usual_notes = [with_usual_figures(each, method) for each in [invoice, *earlier, note]]
    left = {}
    for index, credit in enumerate(note["lines"]):
        number = credit["credits_line"]
        line = invoice["lines"][number - 1]
        credits = credits_for(number, [*earlier, {"lines": note["lines"][: index + 1]}])
        *before, now = [is_credited(line, credits[: count + 1]) for count in range(len(credits))]
        if now and not any(before):
            usual = [usual_invoice["lines"][number - 1], *credits_for(number, usual_notes)[: len(before)]]
            names = ["discount_share", "tax"] + ["amount"] * (now == "exactly")
            left[index] = {name: -sum(each[name] for each in usual) for name in names}

    result = issue(note, note["lines"], method, left)
    if is_closed(invoice, [*earlier, note]) and not is_closed(invoice, earlier):
        for name in ["discount", "net", "tax", "total"]:
            result[name] = -sum(each[name] for each in [usual_invoice, *earlier])
    return result


def is_barred(invoice, note):
    has_other_percent = "discount_percent" in note and note["discount_percent"] != invoice.get("discount_percent")
    return has_other_percent or note.get("discount_amount", 0) not in (0, note["discount"])


def permitted_figures(invoice, earlier, note, method):
    """Returns the note with each set of figures that the method explains, from the usual one on."""
    def is_first_to_close(counts):
        return is_closed(invoice, [*earlier, note], counts) and not is_closed(invoice, earlier, counts)

    def left(name):
        return -sum(each[name] for each in [with_usual_figures(invoice, method), *earlier])

    def with_tax(way, tax):
        net = way["total"] - tax if method["prices"] == "inclusive" else way["net"]
        return dict(way, net=net, tax=tax, total=net + tax)

    def takes_part(line):
        return line.get("discountable", True) and line_amount(line, method) > 0

    ways = [with_usual_figures(note, method), with_what_is_left(invoice, earlier, note, method)]
    if not is_closed(invoice, [*earlier, note]):
        if is_first_to_close(lambda line: Decimal(RATES[line["tax_code"]]) > 0):
            ways += [with_tax(way, left("tax")) for way in ways]
        credit_count = sum(len(each["lines"]) for each in [*earlier, note])
        is_rounding = abs(left("discount") - ways[0]["discount"]) <= 2 * credit_count * CENT
        if method["share_discount"] == "exact" and is_first_to_close(takes_part) and is_rounding:
            ways += [dict(way, discount=left("discount")) for way in ways]
    return ways[:1] + [way for way in ways[1:] if not is_barred(invoice, way)]


def is_closed(invoice, notes, counts=lambda line: True):
    lines = [(number, line) for number, line in enumerate(invoice["lines"], 1) if counts(line)]
    return any(
        all(is_credited(line, credits_for(number, notes[: count + 1])) for number, line in lines)
        for count in range(len(notes))
    )


def discount_faults(invoice, notes):
    """The notes are all partial."""
    given, back = invoice["discount"], sum(note["discount"] for note in notes)
    start = f"discount is {given + 0}, and its credit of {back}"
    if is_closed(invoice, notes) or not min(given, 0) <= -back <= max(given, 0):
        return [f"{start} leaves {given + back}"] if given + back else []
    due = missed_share(invoice, notes)
    return [] if due is None else [f"{start} should be {to_cent(due, {'mode': 'half_up'}) + 0}"]


def missed_share(invoice, notes):
    """Returns the share of the discount that the notes should keep, unless they're near it."""
    given, back = invoice["discount"], sum(note["discount"] for note in notes)
    lines = enumerate(invoice["lines"], 1)
    amounts = {at: line["amount"] for at, line in lines if line.get("discountable", True) and line["amount"] > 0}
    credits = [credit["amount"] for number in amounts for credit in credits_for(number, notes)]
    if "discount_percent" in invoice:
        due = sum(credits) * invoice["discount_percent"] / 100
    else:
        due = sum(credits) * given / sum(amounts.values()) if amounts else 0
    return None if abs(back - due) <= (len(credits) + 1) * CENT else due


def first_breach(invoice, notes):
    for so_far in [notes[:count] for count in range(1, len(notes))]:
        if is_closed(invoice, so_far):
            break
        if missed_share(invoice, so_far) is not None:
            return so_far
        slack = (sum(len(note["lines"]) for note in so_far) + 1) * CENT
        for name in ["discount", "net", "tax", "total"]:
            low, high = sorted([0, invoice[name]])
            if not low - slack <= -sum(note[name] for note in so_far) <= high + slack:
                return so_far
    return None


def explains(method, invoice, notes):
    return invoice == with_usual_figures(invoice, method) and all(
        note in permitted_figures(invoice, notes[:at], note, method) for at, note in enumerate(notes)
    )


def first_unexplained(method, invoice, notes, documents):
    for document in documents:
        if document == with_usual_figures(document, method):
            continue
        if document is invoice:
            return document["id"]
        if document not in permitted_figures(invoice, notes[: notes.index(document)], document, method):
            return document["id"]
    return None


def random_terms(invoice, earlier, note):
    """It's usually near the note's share of the invoice's discount, or else what's left of that."""
    if not invoice["discount"]:
        return {}
    if "discount_percent" in invoice and random.random() < 0.7:
        return {"discount_percent": invoice["discount_percent"]}
    part = invoice["discount"] * len(note["lines"]) / sum(line["quantity"] for line in invoice["lines"])
    left = sum(each["discount"] for each in [invoice, *earlier])
    amounts = [{"discount_amount": -abs(amount.quantize(CENT))} for amount in [part, part, left, left]]
    return random.choice([*amounts, {}, {"discount_percent": Decimal(10)}])


def random_return(method, keeps_a_line=False):
    """Returns an invoice and its notes. They may stop short, go on too long or skip what's left."""
    items = [
        dict(random_item(random.choice([3, 300])), quantity=Decimal(random.randint(1, 4)))
        for _ in range(random.randint(1, 3))
    ]
    postage = dict(random_item(), tax_code="zero", discountable=False)
    kept = [random.choice([postage, postage, random_item(3)])] if keeps_a_line else []
    invoice, credits = issue(random_heading("A"), items + kept, method), []
    for number, line in enumerate(invoice["lines"][: len(items)], 1):
        count = int(line["quantity"])
        part = dict(line, quantity=Decimal(-1), credits_line=number)
        if "discount_amount" in line or random.random() < 0.3:
            sums = [to_cent(line["amount"] / count, method)] * (count - 1)
            plain = {name: part[name] for name in ["quantity", "tax_code", "credits_line"]}
            credits += [dict(plain, unit_price=price) for price in [*sums, line["amount"] - sum(sums)]]
        else:
            credits += [part] * random.choice([count] * 6 + [count - 1, count + 1])
        if random.random() < 0.2:
            credits.append(dict(part, quantity=Decimal(0)))

    random.shuffle(credits)
    notes = []
    while credits:
        size = random.randint(1, 3)
        note = {"id": f"C{len(notes)}", "credits": "A", "partial": True, "lines": credits[:size]}
        note.update(random_terms(invoice, notes, note))
        note, credits = with_usual_figures(note, method), credits[size:]
        ways = permitted_figures(invoice, notes, note, method)
        notes.append(ways[-1] if random.random() < 0.6 else random.choice(ways))
    return invoice, notes


def check(methods, documents, **declaration):
    files = {
        "rules.json": {"tax_rates": RATES, "methods": methods},
        "samples.json": {"add_on": "Test", **declaration, "documents": documents},
    }
    for name, contents in files.items():
        with open(name, "w") as file:
            json.dump(contents, file, default=lambda number: format(number, "f"))

    command = [os.environ["PROGRAM"], "--rules", *files]
    run = subprocess.run(command, capture_output=True, text=True)
    return run.returncode, run.stdout + run.stderr


def test_exactly_the_methods_that_fit_are_named():
    for method in METHODS:
        max_price = random.choice([1000, 100_000, 10**40])
        items = [random_item(max_price) for _ in range(random.randint(1, 12))]
        invoice = issue(random_heading("A"), items, method)
        fitting = [other["name"] for other in METHODS if with_usual_figures(invoice, other) == invoice]

        code, report = check(METHODS, [invoice, credit(invoice, method)])
        # A discount_amount that's larger than its line can take the total below zero.
        faults = ["    A has a total below zero, but credits no invoice"] if invoice["total"] < 0 else []
        assert code == len(faults), report
        assert report.partition("their invoices:\n")[2].splitlines()[:-2] == faults, report
        assert re.findall(r'"(.*)"', report) == fitting, (report, fitting)
        assert ("Method in use" in report) == (len(fitting) == 1), report


def test_exactly_the_methods_that_fit_a_return_are_named():
    for keeps_a_line, method in itertools.product([False, False, False, True, True], METHODS):
        invoice, notes = random_return(method, keeps_a_line)
        methods = [other for other in METHODS if other is method or random.random() < 0.1]
        if notes and keeps_a_line and random.random() < 0.5:
            # It states the discount that's left, whether or not it may.
            notes[-1]["discount"] = -sum(each["discount"] for each in [invoice, *notes[:-1]])
        if notes and random.random() < 0.2:
            note = random.choice(notes)
            name = random.choice(["discount", "net", "tax", "amount", "discount_share"])
            figures = note if name in note else note["lines"][-1]
            figures[name] += Decimal(random.choice(["0.01", "-0.01"]))
        fitting = [other["name"] for other in methods if explains(other, invoice, notes)]

        at = random.randint(0, len(notes))
        code, report = check(methods, [*notes[:at], invoice, *notes[at:]])
        named = [] if "No permitted method" in report else re.findall(r'"(.*)"', report)
        assert named == fitting, (report, fitting, invoice, notes)
        assert code == (not fitting or "don't reverse" in report), report
        rows = re.findall(r"discount is .*, and its credit .*", report)
        listed = [note for note in notes if re.search(rf"credited by .*\b{note['id']}\b", report)]
        if listed != notes:
            assert not discount_faults(invoice, notes), (report, invoice, notes)
            assert listed == (first_breach(invoice, notes) or []), (report, invoice, notes)
        assert rows == discount_faults(invoice, listed or notes), (report, invoice, notes)


def test_one_cent_is_found_among_many_lines(invoice_count):
    methods = METHODS[::30]
    method = methods[0]
    invoices = [
        issue(random_heading(f"I{number}"), [random_item() for _ in range(10)], method)
        for number in range(invoice_count)
    ]
    # This add-on has to pass. A total below zero fails it, which the first test checks.
    invoices = [invoice for invoice in invoices if invoice["total"] >= 0]
    heading = {"id": "long", "discount_amount": Decimal("1234.56")}
    long_invoice = issue(heading, [random_item() for _ in range(5 * invoice_count)], method)
    documents = invoices + [credit(invoice, method) for invoice in invoices[::2]] + [long_invoice]

    code, report = check(methods, documents)
    assert code == 0 and f'Method in use: "{method["name"]}"' in report, report

    line = long_invoice["lines"][-1]
    line["tax"] += Decimal("0.01")
    code, report = check(methods, documents)
    assert code == 1, report
    assert report.splitlines()[2:-2] == [
        f'  Closest method: "{method["name"]}"',
        "    long",
        f"      line {5 * invoice_count} tax is {line['tax']}, not {line['tax'] - Decimal('0.01')}"
        " (+0.01): unexplained",
    ], report


def test_a_declaration_changes_only_its_own_row():
    for method in METHODS:
        invoice, notes = random_return(method)
        methods = [other for other in METHODS if other is method or random.random() < 0.02]
        at = random.randint(0, len(notes))
        documents = [*notes[:at], invoice, *notes[at:]]
        if random.random() < 0.2:
            random.choice(documents)["tax"] += CENT
        declared = random.choice([method, random.choice(methods)])
        name, missed = declared["name"], first_unexplained(declared, invoice, notes, documents)

        code, report = check(methods, documents)
        if missed:
            title, *rows, _ = report.splitlines()
            row = f'  Declares "{name}", which doesn\'t explain {missed}.'
            expected = 1, "\n".join(["FAIL" + title[4:], row, *rows, "1 add-on checked: 0 passed, 1 failed.\n"])
        else:
            expected = code, report.replace(f'in use: "{name}"', f'in use: "{name}", as declared')
        outcome = check(methods, documents, declares=name)
        assert outcome == expected, (outcome, expected, documents)


test_exactly_the_methods_that_fit_are_named()
test_exactly_the_methods_that_fit_a_return_are_named()
test_one_cent_is_found_among_many_lines(int(sys.argv[1]) if sys.argv[1:] else 1000)
test_a_declaration_changes_only_its_own_row()
