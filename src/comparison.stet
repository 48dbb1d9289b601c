// Compares what a document states with what a method gives, in whole cents.
import ./calculation { Figures, recalculate }
import ./definition { figure_at }
import ./exact { Cents }
import ./rules { Method }
import ./samples { Document }
import ./totals { Totals }

// One of a document's amounts. Lines are counted from 0.
pub type Figure =
  | line_amount(Size)
  | line_share(Size)
  | line_tax(Size)
  | discount
  | net
  | tax
  | total

pub data Difference { figure: Figure, stated: Cents, expected: Cents }

// Whether the document shows this figure, and it isn't the one that the method is defined to give.
pub spec fn is_unexplained(method: Method, document: Document, figure: Figure) -> Bool {
  stated_at(document, figure) is some(stated)
    and figure_at(method, document, figure) != stated.value()
}

pub spec fn follows(document: Document, method: Method) -> Bool {
  opaque
  every figure: Figure { not is_unexplained(method, document, figure) }
}

// Whether these are all the unexplained figures and no others, each with the right amounts.
pub spec fn are_unexplained(method: Method, document: Document, found: [Difference]) -> Bool {
  opaque
  (every figure: Figure {
    if is_unexplained(method, document, figure) { found.any(listed => listed.figure == figure) }
  })
    and every listed in found {
      is_unexplained(method, document, listed.figure)
        and stated_at(document, listed.figure) == listed.stated
        and figure_at(method, document, listed.figure) == listed.expected.value()
    }
}

pub fn explains(method: Method, document: Document) -> Bool {
  claim result == states(document, recalculate(method, document.shared_terms(), document.items()))
  claim result == follows(document, method)

  unexplained(method, document).is_empty()
}

pub fn unexplained(method: Method, document: Document) -> List<Difference> {
  claim are_unexplained(method, document, result)
  claim result.is_empty() == follows(document, method)

  items = document.items()
  expected = recalculate(method, document.shared_terms(), items)
  prove items.map(item => definition.entry_for(method, item))
    == document.lines.map(line => definition.entry_for(method, line.item))
  prove every figure: Figure {
    expected_at(expected, figure)?.value() == figure_at(method, document, figure)
  } by {
    unfold figure_at(method, document, figure)
  }

  prove every figure: Figure {
    is_wrong(document, expected, figure) == is_unexplained(method, document, figure)
  } by {
    if stated_at(document, figure) is some(stated)
        and expected_at(expected, figure) is some(right) {
      stated.count.equals_by_value(right.count)
    }
  }

  found = differences(document, expected)
  prove if found.first() is some(first) { is_unexplained(method, document, first.figure) }
  found
}

// Whether every figure that the document shows is the expected one.
pub spec fn states(document: Document, expected: Figures) -> Bool {
  document.lines.size == expected.lines.size
    and (every index, line in document.lines {
      line.amount == expected.lines[index].amount
        and (line.discount_share is none or line.discount_share == expected.lines[index].share)
        and (line.tax is none or line.tax == expected.lines[index].tax)
    })
    and (document.discount is none or document.discount == expected.totals.discount)
    and (document.net is none or document.net == expected.totals.net)
    and document.tax == expected.totals.tax
    and document.total == expected.totals.total
}

pub spec fn stated_at(document: Document, figure: Figure) -> Cents? {
  match figure {
    :line_amount(index) => document.lines.get(index)?.amount
    :line_share(index) => document.lines.get(index)?.discount_share
    :line_tax(index) => document.lines.get(index)?.tax
    :discount => document.discount
    :net => document.net
    :tax => document.tax
    :total => document.total
  }
}

pub fn expected_at(expected: Figures, figure: Figure) -> Cents? {
  match figure {
    :line_amount(index) => expected.lines.get(index)?.amount
    :line_share(index) => expected.lines.get(index)?.share
    :line_tax(index) => expected.lines.get(index)?.tax
    :discount | :net | :tax | :total => total_at(expected.totals, figure)
  }
}

pub fn total_at(expected: Totals, figure: Figure) -> Cents? {
  match figure {
    :line_amount(_) | :line_share(_) | :line_tax(_) => none
    :discount => expected.discount
    :net => expected.net
    :tax => expected.tax
    :total => expected.total
  }
}

spec fn is_wrong(document: Document, expected: Figures, figure: Figure) -> Bool {
  stated_at(document, figure) is some(stated) and expected_at(expected, figure) != stated
}

// The differences come in the order in which the document is read.
pub fn differences(document: Document, expected: Figures) -> List<Difference> {
  require document.lines.size == expected.lines.size
  claim result.is_empty() == states(document, expected)

  // Every wrong figure is listed, with the right amounts, and no other figure is.
  claim every figure: Figure {
    if is_wrong(document, expected, figure) { result.any(listed => listed.figure == figure) }
  }

  claim every listed in result {
    listed.stated != listed.expected
      and stated_at(document, listed.figure) == listed.stated
      and expected_at(expected, listed.figure) == listed.expected
  }

  var found = List<Difference>()
  for index, line in document.lines {
    compare(edit found, :line_amount(index), line.amount, expected.lines[index].amount)
    compare(edit found, :line_share(index), line.discount_share, expected.lines[index].share)
    compare(edit found, :line_tax(index), line.tax, expected.lines[index].tax)
  }

  compare(edit found, :discount, document.discount, expected.totals.discount)
  compare(edit found, :net, document.net, expected.totals.net)
  compare(edit found, :tax, document.tax, expected.totals.tax)
  compare(edit found, :total, document.total, expected.totals.total)
  found
}

fn compare(edit found: List<Difference>, figure: Figure, shown: Cents?, expected: Cents) {
  if shown is some(stated) and stated != expected {
    found.push(Difference { figure, stated, expected })
  }
}
