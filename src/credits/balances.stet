// Compares an invoice's lines and totals with the sums of their credits.
part of credits

// A figure of an invoice, and the sum of its credit notes' figures, which has the opposite sign.
pub data Balance { figure: Figure, invoiced: Cents, credited: Cents }

fn Balance.new(figure: Figure, take invoiced: Cents, take credited: Cents) -> Balance {
  Balance { figure, invoiced, credited }
}

pub fn Balance.left(self) -> Cents { @invoiced.plus(@credited) }

// A full credit leaves nothing, and a partial one leaves between nothing and what was invoiced.
fn Balance.is_acceptable(self, is_full: Bool) -> Bool {
  claim result == is_fair_refund(@invoiced.value(), -@credited.value(), is_full)

  left = @left().sign()
  if is_full { left == 0 } else { left * @credited.sign() <= 0 }
}

fn unbalanced(balances: [Balance], is_full: Bool) -> List<Fault> {
  claim result.is_empty() == balances.all(balance => balance.is_acceptable(is_full))

  balances
    .filter(balance => not balance.is_acceptable(is_full))
    .map(balance => Fault.unbalanced(balance))
}

fn line_faults(invoice: Document, credits_by_line: [List<Line>], is_full: Bool) -> List<Fault> {
  require credits_by_line.size == invoice.lines.size
  claim result.is_empty()
    == every index, line in invoice.lines { is_fair_to_line(line, credits_by_line[index], is_full) }

  var faults = List<Fault>()
  for index, line in invoice.lines {
    faults.append(faults_at(index, line, credits_by_line[index], is_full))
  }

  faults
}

// A line's tax is only compared if the invoice and its credit notes all show it.
fn faults_at(index: Size, line: Line, credits: [Line], is_full: Bool) -> List<Fault> {
  claim result.is_empty() == is_fair_to_line(line, credits, is_full)

  credited = exact.sum_cents(credits.map(credit => credit.amount))
  amount = Balance.new(:line_amount(index), line.amount, credited)
  taxes = credits.filter_map(credit => credit.tax)
  proof sum_of_shown_taxes(credits)

  if line.tax is some(tax) and taxes.size == credits.size {
    unbalanced([amount, Balance.new(:line_tax(index), tax, exact.sum_cents(taxes))], is_full)
  } else {
    unbalanced([amount], is_full)
  }
}

fn total_faults(
  invoice: Document,
  credited: Tally,
  is_full: Bool,
  notes: ProofOnly<List<Document>>,
) -> List<Fault> {
  proved require credited.is_for(invoice, notes)
  claim result.is_empty() == has_fair_totals(invoice, notes, is_full)

  net = Balance.new(:net, invoice.net_amount(), credited.totals.net)
  tax = Balance.new(:tax, invoice.tax, credited.totals.tax)
  total = Balance.new(:total, invoice.total, credited.totals.total)
  unbalanced([net, tax, total], is_full)
}
