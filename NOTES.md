# Notes

## Open questions about the spec
- **Does a credit note that fails to reverse its invoice fail the add-on?** The spec only makes a
  consistent method necessary for a pass. Here it fails the add-on, even when a method fits.
- **May the last of several partial credit notes absorb a rounding cent?** Here it may not, since no
  method explains it. But notes that credit every line and leave a cent behind are a fault too, so
  an invoice whose parts don't round to its whole can't be credited in parts and pass.
- **May an add-on that rounds tax only on the total spread the odd cent over its lines?** Here it
  may not. A tax that's shown on a line has to be that line's own tax, rounded.
- **How is a discount on a whole invoice shared among tax rates?** The spec doesn't say, so discounts
  belong to lines. One on the whole invoice is entered as a line with a negative price, whose size
  is taken as given.

## Rules that must always hold
1. An add-on passes only if one and the same permitted method explains every figure of every one of
   its samples. Being one cent out is enough to fail.
2. Every method that fits is named. One is called the method in use only if no other fits.
3. Amounts are exact, however large or fine. Nothing is rounded except where the method says so.
4. Every figure that the closest method can't explain is pointed out, and no other figure is.
5. An add-on never passes if its credit notes give back more than was invoiced, or if a full credit
   leaves a cent behind.
6. Input that can't be understood never gets a verdict.
