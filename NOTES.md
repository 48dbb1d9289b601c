# Notes

## Open questions about the spec
None.

## Rules that must always hold
1. An add-on passes only if one and the same permitted method explains every figure of every one of
   its samples. Being one cent out is enough to fail.
2. Every method that fits is named. One is called the method in use only if no other fits.
3. Amounts are exact, however large or fine. Nothing is rounded except where the method says so.
4. Every figure that the closest method can't explain is pointed out, and no other figure is. A
   credit note that fits no way of taking what's left is judged by its usual figures.
5. An add-on never passes if its credit notes give back more than was invoiced, or if a full credit
   leaves a cent behind. Taking what's left is no exception. Once a note has closed an invoice, its
   notes together must cancel it exactly, whatever follows.
6. Input that can't be understood never gets a verdict.
7. An invoice's shares, before any rounding for show, add up to exactly its discount, and each lies
   between zero and its line's amount.
8. A lone mirror image reverses its invoice.
9. Time grows about in step with lines and notes.
10. An add-on that declares a method passes only if that method explains all its samples.
11. A later note never hides an earlier one that breaks the limits on an invoice's notes so far
    (README.md, "Credit notes").
12. A return in parts that keeps only untaxed, undiscounted postage may give back exactly the tax
    and discount invoiced, so long as it keeps to rules 5, 11 and 13.
13. With `exact` shares, a note that doesn't close its invoice never passes with a `discount` that's
    further from what the method takes off it than two cents for each of that invoice's credits so
    far, its own included.

## Other rules
- The closest method is the one with the fewest differences, not counting those that follow from
  another. Methods that tie are all reported, each with its own differences.
- A cause is given when it reproduces the stated figure to the cent. If both a double discount and
  another method do, both are named. A cause never changes a verdict.
- Totals are put down to a double discount if all the lines' own discounts come off them twice, or
  all the lines with a negative price do. If only some of those do, the totals are "unexplained".
- Every method needs net plus tax to equal the total, even one that rounds only the totals.
- A figure that a sample leaves out isn't checked.
- Tax that's rounded on the total may not be spread over the lines. A tax that's shown on a line is
  that line's own, rounded, or else what a closing credit has left.
- A line's `discount_amount` of any size or sign is recalculated as it's written.
- A discount that's written as a line with a negative price has its size taken as given. So a
  partial credit needn't take its share of that line, and a discount that's also entered another way
  passes. If such a line makes the invoice's tax negative, a partial credit of taxed goods fails.
- A document's `discount_percent` or `discount_amount` of zero counts as none, and needs no
  `discount`. The right sign for its amount goes by whether it has `credits`, and not by its total.
- A document's discount is applied twice, or replaced by its stated `discount`, both on the
  method's line amounts and on the stated ones, and either may give a cause. Nothing follows from a
  `discount` of the wrong sign, or from a wrong share.
- A share or a `discount` can follow from a wrong line amount, as a tax can.
- A credit's own `discountable` decides how its note is recalculated. That of the line which it
  credits decides whether it has to keep a share. They needn't agree.
- A credit of 0.00 counts towards the cents by which a partial credit's discount may be out, since
  it can be worth part of a cent.
- The limits on the notes so far hold whether or not those say `"partial": true`. Every line of
  theirs allows a cent on the totals, but only credits of lines that take part allow one on the
  share.
- A bad credit note fails the add-on, even when a method fits.
- A credit note's line must have the tax code of the line that it credits, and the opposite sign or
  an amount of 0.00. So a line of 0.00 can only be credited with 0.00.
- A credit at the list price is a return of units. If they had a discount, it has to give back what
  was paid for them, to within less than a cent. So returned units keep an equal share of a
  `discount_amount`, unless the credits together return every unit and cancel the line.
- A return at the discounted price (see README.md) has to meet the same test. A credit gets at most
  one row of its own, and "takes the discount off twice" only if it has no other fault.
- A partial credit note may be for any amount, but an invoice's notes together can't give back more
  than any of its lines or totals. Once they credit every line in full, they must cancel it exactly.
  A line that shows 0.00 but is worth part of a cent has to be credited like any other.
- The note that takes what's left may charge tax back, if the earlier ones gave back too much.
- A note with no discount of its own may take what's left of its invoice's, within rule 13. It still
  has to state the `discount`.
- Every line of an invoice's notes so far allows two cents under rule 13, even a credit of 0.00 or
  of a line that takes no part in the discount.
- For the `discount` that's left, a line takes part by the method's amount, and not its stated one.
  If no line takes part, or none is taxed, the first note counts as crediting them all.
- Tax that's left on one line isn't a fault while another line is uncredited.
- A closing credit's amount is only added up and taxed in place of the usual one if `round_amounts`
  is `each_line`, and its tax only if `round_tax` is. A line or an invoice is closed at most once.
- A figure is only said to match another method if it's that method's usual figure.
- A credit note whose invoice isn't among that add-on's samples fails the add-on. A document with a
  total below zero and no `credits` is listed with those, and is otherwise checked as an invoice.
- An add-on's name comes from its own file.
- `"declares": null` is bad input, like anything else that isn't a permitted method's name.
- A file that's refused declares nothing, so a later file isn't refused for disagreeing with it.
- These are bad input: an unknown field or tax code, a stated amount with part of a cent, a number
  with an exponent, a negative rate, a `discount_percent` outside 0 to 100, a repeated key, id or
  method name, a blank name, `id` or `credits`, and an empty list of methods, documents or lines. A
  message's path counts from 0, as in `lines[0]`.
- A number may have a `+` or `-`, and zeros at either end. A point needs a digit on each side.
- All amounts are in one currency, with two decimal places.
- Control characters in an add-on's text are replaced, so that it can't forge a row of the report.
