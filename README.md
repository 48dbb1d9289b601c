# invoice-check

This command checks the arithmetic of sample invoices. It's for the reviewers of an accounting
product's marketplace, who receive such samples from every add-on that wants a listing.

You give it the tax rates and the permitted *methods*, which are ways of rounding tax and discounts.
It recalculates each add-on's samples under every method. Then it says which method the add-on
follows, or points to the figures that no consistent method explains. An add-on passes if one method
explains all its samples to the cent, and its credit notes reverse their invoices. If it
[declares a method](#a-declared-method), that one has to explain them.

## Checking an add-on
You write the rules file. This one, examples/rules.json, has three tax rates and four methods:

```json
{
  "tax_rates": {"standard": 20, "reduced": 5, "zero": 0},
  "methods": [
    {"name": "tax on each line", "prices": "exclusive", "round_tax": "each_line"},
    {"name": "tax on the total", "prices": "exclusive", "round_tax": "total"},
    {"name": "tax included, each line", "prices": "inclusive", "round_tax": "each_line"},
    {"name": "tax included, on the total", "prices": "inclusive", "round_tax": "total"}
  ]
}
```

Each add-on hands in one or more samples files. This one, examples/acme.json, has a single invoice:

```json
{
  "add_on": "Acme Billing",
  "documents": [
    {
      "id": "INV-1",
      "lines": [
        {"description": "Pens", "quantity": 3, "unit_price": 1.01, "tax_code": "standard", "amount": 3.03, "tax": 0.61},
        {"description": "Paper", "quantity": 2, "unit_price": 4.46, "discount_percent": 10, "tax_code": "standard", "amount": 8.03, "tax": 1.61}
      ],
      "net": 11.06, "tax": 2.22, "total": 13.28
    }
  ]
}
```

From the top of the project, build the program, and check that add-on and two others:

    stet build
    tmp/main --rules examples/rules.json examples/acme.json examples/bright.json examples/cashew.json

```
PASS  Acme Billing (1 sample)
  Method in use: "tax on each line"

PASS  Bright Till (1 sample)
  The samples fit 2 methods, and don't show which is in use:
    "tax included, each line"
    "tax included, on the total"

FAIL  Cashew Books (4 samples)
  No permitted method explains all the samples.
  Closest method: "tax on each line"
    INV-2
      line 1 (Chairs) amount is 81.00, not 90.00 (-9.00): discount applied twice
      line 3 (Glue) amount is 3.01, not 3.00 (+0.01): unexplained
      net is 85.03, not 94.02 (-8.99): follows from another difference
      tax is 17.00, not 18.80 (-1.80): follows from another difference
      total is 102.03, not 112.82 (-10.79): follows from another difference
    CN-1
      tax is -0.61, not -0.62 (+0.01): matches "tax on the total"
      total is -3.67, not -3.68 (+0.01): follows from another difference
  Credit notes that don't reverse their invoices:
    INV-1, credited by CN-1
      tax is 0.62, and its credit of -0.61 leaves 0.01
      total is 3.68, and its credit of -3.67 leaves 0.01

3 add-ons checked: 2 passed, 1 failed.
```

Acme's tax of 2.22 is the sum of its lines' rounded taxes. Rounded on the total it would be 2.21, so
only one method fits. None fits Cashew, so the report sets each of its wrong figures beside the one
that the closest method gives, with the cause if it can find one.

The exit code is 0 if every add-on passes, 1 if any fails, and 2 if a file or the command line can't
be used. In that case each bad file is named, and no add-on gets a verdict. If the report can't be
written, as on a full disk, it's 101.

A second `--rules` or `-r` is refused, even for the same file. So with `*.json`, an add-on can't
replace your rules by a file that's named like that option.

## The words that this page uses
- A *document*, or sample, is an invoice or a credit note. A *credit note*, or just a note, gives
  back all or part of an invoice.
- A *figure* is an amount that a document states, such as a line's amount, the tax or the total.
- A document's *usual figures* are those that a method gives for it from its own lines and discount,
  without looking at any other document.
- A *share* is the part of a discount on the whole document that falls on one line. The lines that
  get one *take part* in the discount.
- A *credit* is one line of a credit note. It gives back all or part of one line of the invoice.
- A credit *closes* its line, and a note closes its invoice, when the last of it comes back.
- A note *takes what's left* if it gives back what the earlier notes left of a figure, in place of
  its usual one. That lets a [return in parts](#returns-in-parts) add up despite rounding.

## What's proved, and what's tested
These are proved of every run that ends. The proofs take the standard library's claims as given,
such as those on JSON and big integers. They don't rule out a crash or running out of memory.

- **Reading.** If there's a verdict, every samples file that was named was read, and each of its
  documents is with its add-on, with all its lines. Each quantity, price, discount, tax rate and
  stated figure has exactly the value that was written. No `discount_percent` is over 100. A
  document with a discount states its `discount`, and its `discount_amount` has the right sign. No
  two methods share a name. Each `declares` is exactly a permitted method's name. Its add-on is held
  to that method, and no two of its files declare different ones.
- **Recalculating.** Each figure is the one that its method gives in exact arithmetic, rounded only
  where [src/definition.stet](src/definition.stet) says. The credits and notes that close a line, an
  invoice or its taxed or discounted lines, and what's left for them, are those that
  [src/leftover_definition.stet](src/leftover_definition.stet) defines.
- **Sharing a discount.** Under any method, an invoice's shares add up to exactly its discount,
  before any rounding for show. Each lies between zero and its line's amount, and a line that takes
  no part gets nothing.
- **The verdict.** An add-on passes exactly when some permitted method gives every figure that its
  samples state, and its credit notes meet the rules in [src/reversal.stet](src/reversal.stet). If
  it declares a method, that method has to give those figures. A credit note's figures are the usual
  ones, or take what's left in one of the ways that leftover_definition.stet allows.
- **The method.** The methods that are named as fitting are exactly those that do, and one is called
  the method in use only if no other fits. It's said to be "as declared" exactly when it's the
  declared one. If the declared method doesn't explain every sample, the row under the title names
  the first that it doesn't, and otherwise there's no such row.
- **Credit notes.** If an add-on passes, these hold, whether or not a note takes what's left:
  - Each credit note has an invoice, and so does any document with a total below zero.
  - Added together, an invoice's notes give back no more than its net, tax, total or `discount`, or
    any line's amount. That goes for a line's tax too, if the invoice and the notes all show it.
  - If any of its notes isn't partial, together they give back exactly those figures.
  - Each credit's amount is zero or has the opposite sign to its line's.
  - After each note before the last, while the invoice isn't closed, the notes so far keep their
    share of its discount. They give back between zero and its net, tax, total and `discount`, to
    within a cent for each credit so far, plus one.
- **A return's discount.** If a method with `exact` shares fits, any `discount` on a note that
  doesn't close its invoice is the one that the method gives for that note, to within two cents for
  each credit of that invoice so far.
- **A mirror image.** If an invoice's only note mirrors its quantities, tax codes and figures line
  for line, it counts as reversing the invoice. This isn't proved if the invoice's total is below
  zero. If the invoice states a `discount`, a line that shows 0.00 has to be mirrored before
  rounding too.
- **Differences.** If no method fits, the closest methods are all found and named. They're those
  with the fewest differences, not counting any that follow from another. In each sample that such a
  method can't explain, every figure that isn't the usual one gets a row, and no other figure does.
- **The output.** Each add-on gets one section, which begins with PASS or FAIL as its verdict says,
  and whose other lines are indented, whatever text the add-on supplied. Printing an amount never
  changes its value. The exit code is 0 if all pass and 1 if any fails. If a file is refused, it's 2
  and no verdict is printed. `--help` also exits with 0.

These are only tested:
- definition.stet says what this page does. The code that it describes is compared with two separate
  calculations, one in the tests and one in Python.
- leftover_definition.stet also says what this page does. Its code is compared with a slow model in
  Python.
- An honest return in parts passes, within the limits on this page, when its last note closes every
  line. It also does when it keeps only untaxed, undiscounted postage, and gives back exactly the
  tax and discount.
- reversal.stet asks the right thing of a returned unit's discount, at the list price or the
  discounted one, of the share that a partial credit keeps, and of when partial notes add up to a
  full credit.
- Files are joined in the order in which they're named, and a second `--rules` is refused.
- The spellings of a name that [count as one add-on](#a-samples-file) are joined, and others aren't.
- Good files are accepted, and an unknown field or a repeated id is refused. The methods and their
  defaults are read correctly from the rules file.
- A difference gets the right cause, and is matched with the right other methods. That includes
  whether it follows from another difference, which decides how close a method is.
- The right faults are listed for a bad credit note, under the right notes. They're compared with
  plain models.
- A row about a figure or a fault has the right words and amounts, and is shown under the right
  method, sample and line. The last line and the error messages have the right words too.

## The rules file
`tax_rates` gives a percentage for each tax code, and each of the `methods` has these fields:

| Field | Values | Default |
|-|-|-|
| `name` | what the report calls it | required |
| `prices` | `exclusive` or `inclusive` of tax | required |
| `round_tax` | on `each_line`, once for `each_rate` (that is, each tax code), or only on the `total` | required |
| `round_amounts` | on `each_line`, before it's taxed and added up, or only on the `total` | `each_line` |
| `round_discounts` | `with_amount`: not by themselves. `separately`: the full amount and the discount are rounded, then subtracted. `each_unit`: the price after a percentage discount is rounded, then multiplied | `with_amount` |
| `share_discount` | `largest_remainder`, `each_line` or `exact`: how [a discount on the whole document](#a-discount-on-the-whole-document) is shared. It has to be `exact` if `round_amounts` is `total` | `largest_remainder`, or `exact` if it has to be |
| `mode` | `half_up`, `half_even`, `half_down`, `up` or `down`, where up is away from zero | `half_up` |
| `tax_mode` | the same, for tax alone | `mode` |

A method that rounds nothing until the end has `total` for both `round_tax` and `round_amounts`.
When prices include tax, the tax is rounded and the net is what's left. To permit rounding the net
half up instead, use a `tax_mode` of `half_down`.

## A samples file
A samples file has the `add_on`'s name and its `documents`.
[examples/cashew.json](examples/cashew.json) shows one with a credit note.

Files are checked as one add-on if the names in them differ only in case, in spacing or in invisible
characters. There are two exceptions. The Turkish dotless `ı` isn't matched with `I`, so `Işık` and
`IŞIK` are two add-ons. And a blank that Unicode counts as a symbol, such as U+2800, isn't ignored.

| Of a | Required | Optional |
|-|-|-|
| document | `id`, `lines`, `tax`, `total` | `net`, `discount`, and `discount_percent` or `discount_amount` |
| line | `quantity`, `unit_price`, `tax_code`, `amount` | `description`, `tax`, `discount_share`, `discountable`, and `discount_percent` or `discount_amount` |

A [credit note](#credit-notes) also has `credits`, and may have `partial`. Its lines may have
`credits_line`, which has to be a whole number with no quotes and no decimal point.

Every other number is a plain decimal of any length, in quotes or not. Quantities, prices and
percentages may have any number of places, and the rest are in whole cents. A line's `amount` is
after its own discount, and includes tax if prices do. Its `discount_amount` is for the whole line.

### A declared method
Beside `add_on`, a file may have `"declares": "NAME"`, for the method that the add-on's listing
gives. NAME has to be exactly the name of a permitted method, and anything else is bad input. A
declaration covers all of that add-on's files, so only one of them needs it. A later file may repeat
it, but is bad input if it declares another method.

If the declared method is the only one that explains all the samples, the report confirms it:

    PASS  Acme (2 samples)
      Method in use: "each line", as declared

If others explain them too, the add-on can still pass. But the samples don't show which is in use,
so the report names them all, and doesn't mark the declared one. Either way, a bad credit note still
fails the add-on.

If the declared method doesn't explain them all, the add-on fails, even if another method does:

    FAIL  Acme (2 samples)
      Declares "on the total", which doesn't explain INV-2.
      Method in use: "each line"

That row names the first such sample, in the order given, across files as they're named on the
command line. A credit note that [takes what's left](#returns-in-parts) counts as explained. The
rows below it are the same as with no declaration.

### A discount on the whole document
A document with a `discount_percent` or a `discount_amount` has to state its `discount`, which is
what that took off. A line may state its `discount_share`, and its `amount` is before that. These
amounts include tax if prices do. Without such a discount, methods give 0.00 for both figures.

A line *takes part* if the method's amount for it is above zero, unless it says
`"discountable": false`. The discount is the percentage of those amounts' sum, or the
`discount_amount` up to that sum. It's shared in proportion to them, as `share_discount` says:

- `largest_remainder`: the discount is first rounded by `mode`. Shares are rounded down, and the
  spare cents go one each to the largest remainders. Earlier lines win ties.
- `each_line`: a percentage is rounded by `mode` on each line, and the discount is their sum. A
  `discount_amount` is shared as above.
- `exact`: the shares and the discount are only rounded to be shown.

Each line is taxed and added up at its amount less its share, which isn't rounded again.

The report says "discount applied twice" of a figure that comes from any of these:

- doubling the percentage or the amount, or compounding the percentage (19% for 10%)
- a `discount_amount` of twice the method's `discount` (2.46 for 10% of 12.34)
- doubling each line's share
- sharing the discount again over the amounts less their shares, and adding each line's two shares
  (1.00 and then 0.90 for 10% of 10.04)
- taking the discount off the net and the total again

But if `discount` is wrong, a figure that comes from using it as the `discount_amount` "follows from
another difference".

## Credit notes
A credit note is a document with `"credits": "ID"`. Its quantities (or else its prices), its
amounts and any `discount_amount` have the opposite sign to the invoice's. Each of its lines credits
the invoice's line in the same place, or the one that its `credits_line` names, counting from 1.
Unless it says `"partial": true`, it and the invoice's other notes have to cancel the invoice
exactly. A document with a total below zero and no `credits` fails its add-on.

A note is recalculated with its own discount, which its lines below zero share by size. Its
`discount`, shares and `discount_amount` are negative, and a document's `discount_amount` of the
wrong sign is bad input. Notes have to reverse `discount` as they do net, and a missing one counts
as 0.00. Their shares aren't compared with the invoice's.

Short of a full credit, credits have to keep their share of the discount, whatever their price.
Going by stated figures, the credits of the invoice's lines that take part are added up. That's
multiplied by its percentage, or else by its `discount` over those lines' amounts (zero if there are
none). **The notes' discounts together may differ from the result by a cent for each such credit,
plus one.** A smaller gap isn't noticed until the invoice is credited in full. A larger one gets a
row such as `discount is 10.00, and its credit of 0.00 should be -5.00`.

**A later note can't make up for a wrong one.** After each of an invoice's notes, stopping before
the last or one that [closes it](#returns-in-parts), the notes so far have to keep their share in
the same way. They also have to give back between zero and the invoice's net, tax, total and
`discount`. Each of those may miss by a cent for each credit so far, plus one. At the first breach,
the invoice is listed as credited by just those notes, with the rows that they'd get if they were
partial and alone. An invoice whose notes fail together gets only those rows.

A credit is a return of units, and has to give back what they cost, if it's at a discounted line's
list price. It's one too if it has its line's `discount_percent`, and its price is the discounted
unit price, exact or rounded either way to a cent. So units sold at 10.00 less 10% can't come back
at 9.00 less 10%, which "takes the discount off twice". A real price reduction of just that size is
refused too. Any other price is taken as a plain sum, so a second discount isn't noticed there.

### Returns in parts
Parts don't always round to their whole, so the last may take what's left. 3 x 1.03 at 20% has a tax
of 0.62, and can come back with taxes of -0.21, -0.21 and -0.20.

**The order of an invoice's credit notes matters.** They and their lines are taken in the order
given, across files as they're named on the command line. A line is credited in full once its
credits cancel it, as it's stated (unless that's 0.00) or before rounding. A credit *closes* its
line if it's the first with which that's so, and a note closes the invoice if it's the first with
which every line is. A method explains a note that has its usual figures, or else all of these:

- A closing credit's tax and share give back the method's figures for the invoice's line, less its
  usual figures for the line's earlier credits. So does its amount, if the credits cancel the line
  before rounding. Every other line figure is the usual one.
- The `discount` is the sum of these shares. Net, tax and total are worked out as usual, from these
  line figures wherever the method adds up or taxes rounded ones. If `share_discount` is `exact`,
  sums still use the usual shares.
- On the note that closes the invoice, all four give back the method's figures for the invoice
  instead, less those that the earlier notes state or imply.

If a line's stated amount is more than a cent from its value before rounding, credits only cancel it
"before rounding" if their quantities, ignoring signs, also add up to its own. Under `each_unit`,
1,600 x 0.10 less 25% is stated as 128.00 and worth 120.00, so 1,500 x 0.08 doesn't close it.

If some lines, such as postage, are kept, a note that doesn't close the invoice may also do either
or both of these. Its other figures are one of the two sets above, and neither makes a full credit.

- The first note with which every line at a rate above zero is credited in full may give back the
  tax that's left. That's the method's tax for the invoice, less what the earlier notes state. Its
  total moves by as much, or its net if prices include tax.
- With `exact` shares, the first note with which every line that takes part is credited in full may
  likewise give back the `discount` that's left. No other figure moves, so this is only for
  rounding. **It may differ from the note's usual `discount`, either way, by at most two cents for
  each credit of that invoice so far,** this note's included. So with `exact` shares, a partial
  return has to carry its own `discount_percent` or `discount_amount`.

A note can't take what's left in any of these ways if it has a percentage that isn't its invoice's,
or a `discount_amount` that isn't its `discount`. A note that fits nothing is reported against its
usual figures. Either way, the notes still have to reverse their invoice. Once one has closed it,
they have to cancel it exactly, whatever follows.

## Remaining limits
These wrong samples pass:
- A return is discounted twice by way of the document's percentage or a line's `discount_amount`.
  Or it loses its line's discount, at a price that's a cent off the list price.
- A coupon is a negative line, and a partial return ignores it but stays within the invoice. Or it's
  entered both as a line and as a `discount_amount`.
- A line's `discount_amount` is split unevenly between returns, once every unit is back.
- An invoice's line has a `discount_amount` below zero, which adds to its price.
- A note moves its share to a line at another rate, or adds credits of 0.00 to widen the tolerances.
  With `exact` shares, each of those lets it show two more cents of `discount` than it takes off.
- The note that closes an invoice gives back too much, and a later one charges that back, since the
  limits on the notes so far stop before it. Under `each_unit`, sell 200.00 and -1,600 x 0.10 less
  25% (72.00). A closing note can refund 80.00 if the next charges 8.00.
- A note gives back too much of a single line's tax, and a later one makes up for it.
- A refund of tax names no invoice, and its total isn't below zero.
- An add-on uses two names, and a different method under each. The names may even look the same,
  since letters that only look alike, such as a Latin and a Cyrillic A, aren't joined.

These honest samples fail:
- With `exact` shares, a partial return refunds what the goods cost and states its `discount`, but
  carries no percentage or amount of its own.
- Goods come back before a negative line does, and so go past the invoice's net, tax or total.
- A line comes back with just its own share, but many other lines' rounding puts that outside the
  tolerance. This and the one above fail even if the rest comes back later.
- Many small returns are each rounded up, and go past the invoice's figure without reaching a note
  that may take what's left. Only the note that closes the invoice may do so for the net. With
  `exact` shares, 4 x 1.05 less 10% and 0.01 of postage is 3.79, and its units come back for 3.80.
- Units that are worth part of a cent close their line before the last is back.
- A shell lists CN-10 before CN-9, and the report doesn't say that the order is the cause.

The report has these gaps:
- If only some of the lines' discounts come off the totals twice, the totals are "unexplained".
- A returned item that's counted twice on an invoice is called "discount applied twice".
- It doesn't say which rules file it used.

## Time and memory
Time grows with lines times methods. With 400,000 lines (50 MB) and 12 methods, a failing add-on
took 36 seconds and 600 MB, or 76 seconds and 740 MB if every document had a wrong discount. It
grows in step with the number of credit notes, too.

A very long number costs its length each time that it's used, so a long tax rate slows all its
lines, and a long price, quantity or amount, in a line or one of its credits, slows all the credits
of that line. A long number in a document's discount, or in a line that takes part, can cost time
and memory for each line of that document. A long total, discount or amount, in an invoice or one of
its notes, slows each of that invoice's later notes. A long `add_on` name costs memory for each of
its documents. So a small file can stall your machine. One of 830 KB, with a `discount_percent` of
100,000 digits over 10,000 lines, took 27 seconds and 5.7 GB.
