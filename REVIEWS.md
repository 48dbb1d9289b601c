# Reviews
Bugs 1, 2, 4 and 5 below have since been fixed, and a second `--rules` is refused. README.md lists
the limits that remain.

## 2027-01-07, at b914961
Three bugs, all in credit notes. In the first two the program follows README.md's detailed rules
under "Returns in parts", but those give a verdict that goes against what the checker is for.

Tried, with nothing else found:
- 2,500 random invoices under methods drawn from all 1,800, against a separate model: each with its
  mirror image and with one cent changed, and where they apply, a doubled coupon and a lone return.
- Odd numbers, names and keys, a full disk, and files cut short, repeated, piped or not in UTF-8.
- 1.2 million lines, 100,000 notes on one invoice, 100,000 tax codes and 1,800 methods, one at a
  time. Each took under 10 seconds.

The inputs below use examples/rules.json unless they say otherwise.

### Bug 1. A wrong refund passes once a later note makes up for it
```json
{"add_on": "A", "documents": [
  {"id": "INV-1", "discount_percent": 50, "discount": 55, "tax": 11, "total": 66, "lines": [
    {"quantity": 1, "unit_price": 100, "tax_code": "standard", "amount": 100},
    {"quantity": 1, "unit_price": 10, "tax_code": "standard", "amount": 10}]},
  {"id": "CN-1", "credits": "INV-1", "partial": true, "tax": -20, "total": -120, "lines": [
    {"quantity": -1, "unit_price": 100, "tax_code": "standard", "amount": -100}]},
  {"id": "CN-2", "credits": "INV-1", "partial": true, "discount_percent": 50, "discount": -55,
   "tax": 9, "total": 54, "lines": [
    {"quantity": -1, "unit_price": 10, "tax_code": "standard", "amount": -10, "credits_line": 2}]}]}
```
**Right answer:** FAIL. CN-1 ignores the coupon, and refunds 120.00 of an invoice for 66.00. CN-2
then *charges* 54.00 for a returned item. Rule 5 in NOTES.md says that notes never give back more
than was invoiced, and that taking what's left is no exception. This isn't a cent of rounding.

**The program:** PASS, exit 0. Without CN-2 it fails, with four rows about CN-1's credit.

A discount that's applied twice, which SPEC.md says is pointed out, is hidden in the same way. Sell
2 x 100.00 with 10% off the document. Return one with 20% off (discount -20.00, tax -16.00, total
-96.00), and the add-on fails. Return the other too, with 10% off but a discount of 0.00 (tax
-20.00, total -120.00), and it passes. So README.md's "A smaller gap isn't noticed until the invoice
is credited in full" misleads: from then on, a gap of any size can go unnoticed.

### Bug 2. An honest return in parts can't pass if tax is rounded on the total and postage is kept
```json
{"add_on": "A", "declares": "tax on the total", "documents": [
  {"id": "INV-1", "tax": 0.41, "total": 7.47, "lines": [
    {"quantity": 2, "unit_price": 1.03, "tax_code": "standard", "amount": 2.06},
    {"quantity": 1, "unit_price": 5, "tax_code": "zero", "amount": 5}]},
  {"id": "CN-1", "credits": "INV-1", "partial": true, "tax": -0.21, "total": -1.24, "lines": [
    {"quantity": -1, "unit_price": 1.03, "tax_code": "standard", "amount": -1.03}]},
  {"id": "CN-2", "credits": "INV-1", "partial": true, "tax": -0.20, "total": -1.23, "lines": [
    {"quantity": -1, "unit_price": 1.03, "tax_code": "standard", "amount": -1.03}]}]}
```
**Right answer:** PASS. Both taxed units come back, with exactly the 0.41 of tax that was charged.
README.md says that the last part may take what's left, and that an honest return in parts passes.
The same notes do pass if the invoice has no untaxed line. At the least, some tax on CN-2 must pass.

**The program:** FAIL, with `Declares "tax on the total", which doesn't explain CN-2.` and
`Method in use: "tax on each line"`. With the usual -0.21 it fails too: `tax is 0.41, and its credit
of -0.42 leaves -0.01`. Under that method, no tax from -0.50 to 0.50 passes.

`each_rate` has the same dead end. So has `"share_discount": "exact"`: sell 2 x 1.05 and 5.00 of
postage that isn't discountable, all at the zero rate, with 10% off the document (0.21). After one
unit comes back with a discount of -0.11, neither -0.10 nor -0.11 passes for the other.

### Bug 3. `credits_line` is refused in quotes (minor)
**Input:** a credit with `"credits_line": "2"`. **Right answer:** the same as for `2`, since
README.md says that numbers may be "in quotes or not". **The program:** exit 2, with `credits_line
must be a whole number from 1 to 281474976710656`. `2.0` is refused as well.

### Known gaps, for the owner to decide
README.md or NOTES.md allows each of these. I ran each, and it could hurt a user.

Wrong refunds and discounts that pass:
- **A document's percentage taken twice on a return.** Sell 2 x 100.00 with 10% off the document.
  One comes back at 90.00 less 10%, so 81.00 for what cost 90.00. A line's percentage is caught.
- **A price that's a cent off.** Sell 10 x 10.00 less 50%. Five come back at 9.99 with no discount,
  so 49.95 for what cost 25.00.
- **A coupon that's a negative line.** Sell 100.00, 100.00 and -100.00. Returning one item refunds
  the whole invoice. A coupon that's entered both as a line and as `discount_amount` passes too.
- **A line's `discount_amount`, once every unit is back.** Of 10 x 10.00 less 50.00, the first five
  can get 50.00 and the rest nothing. One of -10.00 on an invoice, which adds to the price, passes.
- **A share moved between tax rates.** Sell 200.00 at 20% and 200.00 at 0%, with 50% off. A note for
  half of each can mark the first `"discountable": false`, put -100.00 of discount on the second,
  and refund all 20.00 of the tax.
- **Empty credits.** 500 credits of 0.00 hide 5.00 of a coupon's share. (Already settled.)
- **Two names that look the same.** With a Cyrillic А, or a blank U+2800 at the end, `Acme Co` is
  two add-ons, and each can pass under its own method.

Honest samples that fail:
- A negative line makes the invoice's tax -2.00. Returning its 10.00 of taxed goods then fails.
- 3 x 0.005 (0.02) comes back as -0.01, -0.01 and 0.00. The second credit closes the line, so the
  third can't take what's left.

The report, and cost:
- If only one of two lines' discounts comes off the totals twice, they're "unexplained". Yet a
  returned item (quantity -1) that's counted twice on an invoice is "discount applied twice".
- An add-on can stall the reviewer's machine. An 830 KB file, with a `discount_percent` of 100,000
  digits over 10,000 lines, took 27 seconds and 5.7 GB under one method with `exact` shares.

## 2027-01-07, second review, at 994510b
Three more bugs, numbered on from those above. The code is the same, so those still stand.

Tried, with nothing else found:
- 6,000 random returns in parts against a separate model, under methods drawn from all 1,800, each
  in full and cut short. Of those cut short, 19 failed by a cent, much as in bug 2. Two full ones
  failed on a `discount`, and in the one that I read, my note was at fault.
- 4,000 more with a declared method: with a cent changed, split over two files, and shuffled with
  extreme values. There was no panic, and splitting never changed a report.
- Odd values in the rules file, and text that tries to forge a row.
- 40,000 files, 40,000 add-ons, 80,000 bad notes ahead of their invoices, 1,800 methods that all
  fail, 8,000 different rates, and numbers of a million digits. Each took under 10 seconds.

The inputs below use examples/rules.json unless they say otherwise.

### Bug 4. Under `each_unit`, a right credit fails, and one that's 8.00 too large passes
Permit just `{"name": "m", "prices": "exclusive", "round_tax": "each_line", "round_discounts":
"each_unit"}`. Units at 0.10 less 25% then cost 0.08 each. Of 1,600, 1,500 come back at that price:
```json
{"add_on": "A", "documents": [
  {"id": "INV-1", "tax": 25.60, "total": 153.60, "lines": [
    {"quantity": 1600, "unit_price": 0.10, "discount_percent": 25, "tax_code": "standard",
     "amount": 128}]},
  {"id": "CN-1", "credits": "INV-1", "partial": true, "tax": -24, "total": -144, "lines": [
    {"quantity": -1500, "unit_price": 0.08, "tax_code": "standard", "amount": -120}]}]}
```
**Right answer:** PASS. The note's figures are the method's, and the buyer keeps 100 units, which
cost 8.00. NOTES.md says that a partial credit note may be for any amount.

**The program:** FAIL, with `line 1 amount is 128.00, and its credit of -120.00 leaves 8.00`, and
three more rows. Returning 1,499 or 1,501 units passes.

Now give that note an amount of -128, a tax of -25.60 and a total of -153.60.

**Right answer:** FAIL. 1,500 x 0.08 is 120.00 under any rounding, so 8.00 is unexplained, and the
100 units that were kept are refunded too. **The program:** PASS, exit 0.

A plain sum does the same. Against 100 x 0.25 less 10% (23.00), partial credits of 22.49 and 22.51
pass, but 22.50 fails, and -1 x 22.50 passes with an amount of -23.00. As with bugs 1 and 2, this
follows the letter of README.md's "Returns in parts", so mending it means changing a rule.

### Bug 5. A document's discount that's applied twice is often called "unexplained"
```json
{"add_on": "A", "documents": [
  {"id": "INV-1", "discount_percent": 10, "discount": 2.46, "tax": 1.98, "total": 11.86, "lines": [
    {"quantity": 1, "unit_price": 12.34, "tax_code": "standard", "amount": 12.34}]}]}
```
**Right answer:** "discount applied twice". The discount is 1.23, and exactly twice that came off.
SPEC.md says that such discounts are pointed out. The same mistake with the 10% on the line (an
amount of 9.88) does get that cause.

**The program:** `discount is 2.46, not 1.23 (+1.23): unexplained`, and no row says "twice". Nor
does any if `discount` shows 1.23 beside the same tax and total. The verdict, FAIL, is right.

Of the 9,000 prices from 10.00 to 99.99 with 10% off, it misses 4,500. If the second 10% comes off
the rounded remainder (10.04, less 1.00, less 0.90), it misses 1,890.

### Bug 6. A Turkish name in capitals is another add-on (minor)
**Input:** two files, each with an invoice of three lines of 1 x 1.03 at the standard rate. `Işık`
declares "tax on each line" and has a tax of 0.63. `IŞIK` has a tax of 0.62. **Right answer:** one
add-on, which fails, since README.md joins files with the same name "whatever its case". `Straße`
and `STRASSE` are joined. **The program:** two add-ons, which pass under different methods, exit 0.

### More known gaps, for the owner to decide
README.md or NOTES.md allows each of these, or doesn't rule it out. I ran each.

Wrong samples that pass:
- **An add-on can supply its own rules,** since the last `--rules` is used. Its folder holds an
  empty file named `--rules=.x.json`, and a hidden `.x.json` with a standard rate of 1%. Run there,
  `--rules ../rules.json *.json` passes a tax of 1.00 on 100.00. The report doesn't say which rules
  it used. With `./*.json`, the empty file is refused.
- **A document's percentage taken twice on a return at the list price.** Sell 2 x 100.00 with 10%
  off the document. One comes back with 10% off the line and 10% off the note: 81.00 for 90.00.
- **A line's `discount_amount` taken twice on a return.** Sell 10 x 10.00 less 10.00. Two come back
  at 9.00, less 2.00: 16.00 for 18.00.
- **A refund with no invoice, if its total isn't below zero.** -600.00 at 20% and 720.00 at 0%, with
  no `credits`, gives back 120.00 of tax that no sample charged.

Honest samples that fail:
- **A line that comes back with just its stated share.** Round nothing until the total, and sell
  100.00 and 20 lines of 0.5 x 0.99, less 54.95. The first line's share is 50.00. Returning it gets
  `its credit of -50.00 should be -49.95`.
- **Cheap units, one at a time.** 10 x 0.10 at 5% has a tax of 0.05, and each return has -0.01. The
  sixth fails with that tax or with none. Unlike bug 2, this is under "tax on each line" too.
- **One note to a file.** A shell lists CN-10 before CN-8 and CN-9. If CN-10 takes what's left, its
  cent is then "unexplained", with no hint that the order is the cause.

Cost:
- A 1.4 MB file, with an `add_on` name of 200,000 letters and 10,000 invoices, took 3.8 GB.
