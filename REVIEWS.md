# Reviews

## 2027-01-07, at b914961
Three bugs, all in credit notes. In the first two the program follows README.md's detailed rules
under "Returns in parts", but those give a verdict that goes against what the checker is for.

Tried, with nothing else found:
- 2,500 random invoices under methods drawn from all 1,800, against a separate model: each with its
  mirror image and with one cent changed, and where they apply, a doubled coupon and a lone return.
- Odd numbers, names and keys, a full disk, and files cut short, repeated, piped or not in UTF-8.
- 1.2 million lines, 100,000 notes on one invoice, 100,000 tax codes and 1,800 methods, one at a
  time. Each took under 10 seconds.

The inputs below use examples/rules.json unless they say otherwise.

### Bug 1. A wrong refund passes once a later note makes up for it
```json
{"add_on": "A", "documents": [
  {"id": "INV-1", "discount_percent": 50, "discount": 55, "tax": 11, "total": 66, "lines": [
    {"quantity": 1, "unit_price": 100, "tax_code": "standard", "amount": 100},
    {"quantity": 1, "unit_price": 10, "tax_code": "standard", "amount": 10}]},
  {"id": "CN-1", "credits": "INV-1", "partial": true, "tax": -20, "total": -120, "lines": [
    {"quantity": -1, "unit_price": 100, "tax_code": "standard", "amount": -100}]},
  {"id": "CN-2", "credits": "INV-1", "partial": true, "discount_percent": 50, "discount": -55,
   "tax": 9, "total": 54, "lines": [
    {"quantity": -1, "unit_price": 10, "tax_code": "standard", "amount": -10, "credits_line": 2}]}]}
```
**Right answer:** FAIL. CN-1 ignores the coupon, and refunds 120.00 of an invoice for 66.00. CN-2
then *charges* 54.00 for a returned item. Rule 5 in NOTES.md says that notes never give back more
than was invoiced, and that taking what's left is no exception. This isn't a cent of rounding.

**The program:** PASS, exit 0. Without CN-2 it fails, with four rows about CN-1's credit.

A discount that's applied twice, which SPEC.md says is pointed out, is hidden in the same way. Sell
2 x 100.00 with 10% off the document. Return one with 20% off (discount -20.00, tax -16.00, total
-96.00), and the add-on fails. Return the other too, with 10% off but a discount of 0.00 (tax
-20.00, total -120.00), and it passes. So README.md's "A smaller gap isn't noticed until the invoice
is credited in full" misleads: from then on, a gap of any size can go unnoticed.

### Bug 2. An honest return in parts can't pass if tax is rounded on the total and postage is kept
```json
{"add_on": "A", "declares": "tax on the total", "documents": [
  {"id": "INV-1", "tax": 0.41, "total": 7.47, "lines": [
    {"quantity": 2, "unit_price": 1.03, "tax_code": "standard", "amount": 2.06},
    {"quantity": 1, "unit_price": 5, "tax_code": "zero", "amount": 5}]},
  {"id": "CN-1", "credits": "INV-1", "partial": true, "tax": -0.21, "total": -1.24, "lines": [
    {"quantity": -1, "unit_price": 1.03, "tax_code": "standard", "amount": -1.03}]},
  {"id": "CN-2", "credits": "INV-1", "partial": true, "tax": -0.20, "total": -1.23, "lines": [
    {"quantity": -1, "unit_price": 1.03, "tax_code": "standard", "amount": -1.03}]}]}
```
**Right answer:** PASS. Both taxed units come back, with exactly the 0.41 of tax that was charged.
README.md says that the last part may take what's left, and that an honest return in parts passes.
The same notes do pass if the invoice has no untaxed line. At the least, some tax on CN-2 must pass.

**The program:** FAIL, with `Declares "tax on the total", which doesn't explain CN-2.` and
`Method in use: "tax on each line"`. With the usual -0.21 it fails too: `tax is 0.41, and its credit
of -0.42 leaves -0.01`. Under that method, no tax from -0.50 to 0.50 passes.

`each_rate` has the same dead end. So has `"share_discount": "exact"`: sell 2 x 1.05 and 5.00 of
postage that isn't discountable, all at the zero rate, with 10% off the document (0.21). After one
unit comes back with a discount of -0.11, neither -0.10 nor -0.11 passes for the other.

### Bug 3. `credits_line` is refused in quotes (minor)
**Input:** a credit with `"credits_line": "2"`. **Right answer:** the same as for `2`, since
README.md says that numbers may be "in quotes or not". **The program:** exit 2, with `credits_line
must be a whole number from 1 to 281474976710656`. `2.0` is refused as well.

### Known gaps, for the owner to decide
README.md or NOTES.md allows each of these. I ran each, and it could hurt a user.

Wrong refunds and discounts that pass:
- **A document's percentage taken twice on a return.** Sell 2 x 100.00 with 10% off the document.
  One comes back at 90.00 less 10%, so 81.00 for what cost 90.00. A line's percentage is caught.
- **A price that's a cent off.** Sell 10 x 10.00 less 50%. Five come back at 9.99 with no discount,
  so 49.95 for what cost 25.00.
- **A coupon that's a negative line.** Sell 100.00, 100.00 and -100.00. Returning one item refunds
  the whole invoice. A coupon that's entered both as a line and as `discount_amount` passes too.
- **A line's `discount_amount`, once every unit is back.** Of 10 x 10.00 less 50.00, the first five
  can get 50.00 and the rest nothing. One of -10.00 on an invoice, which adds to the price, passes.
- **A share moved between tax rates.** Sell 200.00 at 20% and 200.00 at 0%, with 50% off. A note for
  half of each can mark the first `"discountable": false`, put -100.00 of discount on the second,
  and refund all 20.00 of the tax.
- **Empty credits.** 500 credits of 0.00 hide 5.00 of a coupon's share. (Already settled.)
- **Two names that look the same.** With a Cyrillic А, or a blank U+2800 at the end, `Acme Co` is
  two add-ons, and each can pass under its own method.

Honest samples that fail:
- A negative line makes the invoice's tax -2.00. Returning its 10.00 of taxed goods then fails.
- 3 x 0.005 (0.02) comes back as -0.01, -0.01 and 0.00. The second credit closes the line, so the
  third can't take what's left.

The report, and cost:
- If only one of two lines' discounts comes off the totals twice, they're "unexplained". Yet a
  returned item (quantity -1) that's counted twice on an invoice is "discount applied twice".
- An add-on can stall the reviewer's machine. An 830 KB file, with a `discount_percent` of 100,000
  digits over 10,000 lines, took 27 seconds and 5.7 GB under one method with `exact` shares.
