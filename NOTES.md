# Notes

## Rules that must always hold
1. An add-on passes only if one and the same permitted method explains every figure of every one of
   its samples. If it declares a method, that one has to. Being one cent out is enough to fail.
2. Every method that fits is named. One is called the method in use only if no other fits.
3. Amounts are exact, however large or fine. Nothing is rounded except where the method says so.
4. Every figure that the closest method can't explain is pointed out, and no other figure is. A
   credit note that fits no way of taking what's left is judged by its usual figures.
5. An add-on never passes if an invoice's credit notes together give back more than any of its lines
   or totals, or if a full credit leaves a cent behind. Once a note has closed the invoice, its
   notes must cancel it exactly, whatever follows. A later note never hides an earlier one, partial
   or not, that breaks README.md's limits on the notes so far.
6. Input that can't be understood never gets a verdict.
7. An invoice's shares, before any rounding for show, add up to exactly its discount, and each lies
   between zero and its line's amount.
8. A lone mirror image reverses its invoice.
9. With `exact` shares, a note that doesn't close its invoice never passes with a `discount` that's
   further from what the method takes off it than two cents for each of that invoice's credits so
   far. Its own credits count, and so does one of 0.00 or of a line that takes no part. Within that
   limit, even a note with no discount of its own may take what's left, if it states the `discount`.
10. A return in parts that keeps only untaxed, undiscounted postage may give back exactly the tax
    and discount invoiced, so long as it keeps to rules 5 and 9.
11. Time grows about in step with lines and notes.

## Other rules
These are the ones that neither SPEC.md nor README.md gives.

### Reading
- These are bad input: an unknown field or tax code, a number with an exponent, a negative rate, a
  `discount_percent` outside 0 to 100, a repeated key, id or method name, a blank name, `id` or
  `credits`, `"declares": null`, and an empty list of methods, documents or lines. A message's path
  counts from 0, as in `lines[0]`.
- A number may have a `+` or `-`, and zeros at either end. A point needs a digit on each side.
- All amounts are in one currency, with two decimal places.
- A document's `discount_percent` or `discount_amount` of zero counts as none, and needs no
  `discount`. The right sign for its amount goes by whether it has `credits`, and not by its total.
- A file that's refused declares nothing, so a later file isn't refused for disagreeing with it.

### Recalculating
- A figure that a sample leaves out isn't checked.
- Every method needs net plus tax to equal the total, even one that rounds only the totals.
- Tax that's rounded on the total may not be spread over the lines. A tax that's shown on a line is
  that line's own, rounded, or else what a closing credit has left.
- A line's `discount_amount` of any size or sign is recalculated as it's written, and so is a
  discount that's written as a line with a negative price.

### Credit notes
- A credit note whose invoice isn't among that add-on's samples fails the add-on. A document with a
  total below zero and no `credits` is listed with those, and is otherwise checked as an invoice.
- A partial credit note may be for any amount. Tax that's left on one line isn't a fault while
  another line is uncredited.
- A credit must have the tax code of its line, and the opposite sign or an amount of 0.00. So a line
  of 0.00 can only be credited with 0.00.
- A return of discounted units has to be less than a cent from what was paid for them. So they keep
  an equal share of a `discount_amount`, unless the credits return every unit and cancel the line.
- A credit's own `discountable` decides how its note is recalculated. That of the line which it
  credits decides whether it has to keep a share. They needn't agree.
- The note that takes what's left may charge tax back, if the earlier ones gave back too much.
- If no line takes part in the discount, or none is taxed, the first note counts as crediting them
  all.

### The report
- Methods that are equally close are each reported with their own differences.
- A cause is given when it reproduces the stated figure to the cent. If both a double discount and
  another method do, both are named. A cause never changes a verdict.
- A figure is only said to match another method if it's that method's usual figure.
- Totals are put down to a double discount if all the lines' own discounts come off them twice, or
  all the negative lines do.
- A document's discount is applied twice, or replaced by its stated `discount`, both on the
  method's line amounts and on the stated ones, and either may give a cause.
- A share or a `discount` can follow from a wrong line amount, as a tax can. Nothing follows from a
  `discount` of the wrong sign, or from a wrong share.
- A credit gets at most one row of its own, and "takes the discount off twice" only if it has no
  other fault.
- Control characters in an add-on's text are replaced, so that it can't forge a row of the report.
