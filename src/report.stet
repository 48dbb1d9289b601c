// Words a review for the reviewer.
import printf
import ./comparison { Figure }
import ./credits { Audit, Fault, NoteLine }
import ./diagnosis { Finding, NearMiss }
import ./inference { Fit }
import ./review { Review }
import ./samples { AddOn, Document }

pub fn section(add_on: AddOn, outcome: Review) -> Text {
  var out = ""
  verdict = if outcome.passes() { "PASS" } else { "FAIL" }
  add_row(edit out, 0, "{verdict}  {add_on.name} ({add_on.documents.size.with_noun("sample")})")
  add_fit(edit out, outcome.fit)
  for near_miss in outcome.closest {
    is_tied = outcome.closest.size > 1 or near_miss.methods.size > 1
    add_near_miss(edit out, near_miss, is_tied, add_on.documents)
  }

  add_audit(edit out, outcome.credits, add_on.documents)
  out
}

pub fn summary(passed: Int, failed: Int) -> Text {
  "{(passed + failed).with_noun("add-on")} checked: {passed} passed, {failed} failed."
}

fn add_fit(edit out: Text, fit: Fit) {
  match fit {
    :no_method => add_row(edit out, 1, "No permitted method explains all the samples.")
    :in_use(method) => add_row(edit out, 1, "Method in use: {quoted(method.name)}")
    :several(methods) => {
      add_row(
        edit out,
        1,
        "The samples fit {methods.size} methods, and don't show which is in use:",
      )
      for method in methods { add_row(edit out, 2, quoted(method.name)) }
    }
  }
}

fn add_near_miss(edit out: Text, near_miss: NearMiss, is_tied: Bool, documents: [Document]) {
  heading = if is_tied { "Equally close" } else { "Closest method" }
  add_row(edit out, 1, "{heading}: {quoted_list(near_miss.methods)}")
  for sample in near_miss.samples {
    document = documents[sample.document]
    add_row(edit out, 2, document.id)
    for finding in sample.findings { add_row(edit out, 3, finding_text(finding, document)) }
  }
}

fn finding_text(finding: Finding, document: Document) -> Text {
  difference = finding.difference
  gap = difference.stated.minus(difference.expected)
  amounts =
    "{difference.stated}, not {difference.expected} ({if gap.sign() > 0 { "+" } else { "" }}{gap})"
  "{figure_name(difference.figure, document)} is {amounts}: {explanation(finding)}"
}

fn explanation(finding: Finding) -> Text {
  others = quoted_list(finding.other_methods)
  match finding.cause {
    :carried => "follows from another difference"
    :discount_twice =>
      "discount applied twice{if others.is_empty() { "" } else { ", or {others}" }}"
    :unknown => if others.is_empty() { "unexplained" } else { "matches {others}" }
  }
}

fn add_audit(edit out: Text, audit: Audit, documents: [Document]) {
  if audit.is_clean() { return }

  add_row(edit out, 1, "Credit notes that don't reverse their invoices:")
  for index in audit.orphans {
    note = documents[index]
    id = note.credits else panic("an orphan is a credit note")
    add_row(edit out, 2, "{note.id} credits {id}, which isn't an invoice among the samples")
  }

  for bad in audit.bad_reversals {
    invoice = documents[bad.invoice]
    add_row(edit out, 2, "{invoice.id}, credited by {bad.notes.join(", ")}")
    for fault in bad.faults { add_row(edit out, 3, fault_text(fault, invoice)) }
  }
}

fn fault_text(fault: Fault, invoice: Document) -> Text {
  match fault {
    :no_such_line(place) => "{place_name(place)} credits a line that the invoice doesn't have"
    :other_tax_code(place) => "{place_name(place)} has another tax code than the line it credits"
    :charges_again(place) => "{place_name(place)} has the same sign as the line it credits"
    :drops_discount(place) => "{place_name(place)} leaves out the discount of the line it credits"
    :unbalanced(balance) => {
      amounts = "{balance.invoiced}, and its credit of {balance.credited} leaves {balance.left()}"
      "{figure_name(balance.figure, invoice)} is {amounts}"
    }
  }
}

fn place_name(place: NoteLine) -> Text { "{place.note} line {place.line + 1}" }

fn figure_name(figure: Figure, document: Document) -> Text {
  match figure {
    :line_amount(index) => "{line_name(document, index)} amount"
    :line_tax(index) => "{line_name(document, index)} tax"
    :net => "net"
    :tax => "tax"
    :total => "total"
  }
}

fn line_name(document: Document, index: Size) -> Text {
  description = document.lines[index].description else return "line {index + 1}"
  "line {index + 1} ({description})"
}

fn quoted_list(names: [Text]) -> Text { names.map(name => quoted(name)).join(", ") }

fn quoted(name: Str) -> Text { "\"{name}\"" }

// Every row goes through here, so that text from an add-on can't forge a row or steer the terminal.
fn add_row(edit out: Text, depth: Size, row: Str) {
  out.add("{"  ".repeat(depth)}{printf.replace_control_chars(row)}\n")
}
