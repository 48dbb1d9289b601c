// Words a review for the reviewer.
import printf
import ./comparison { Figure }
import ./credits { Audit, Fault, NoteLine }
import ./diagnosis { Finding, MissedSample, NearMiss }
import ./inference { Fit }
import ./review { Review }
import ./rules { Method }
import ./samples { AddOn, Document }

// A line of the report, before it's indented.
data Row { depth: Size, text: Text }

pub fn section(add_on: AddOn, outcome: Review) -> Text {
  claim result
    == (if outcome.passes() { "PASS  " } else { "FAIL  " }) + render(rows(add_on, outcome))

  // Every line but the first is indented, so an add-on's text can't pass for a verdict.
  claim result.ends_with("\n") and is_indented(result)

  verdict = if outcome.passes() { "PASS" } else { "FAIL" }
  "{verdict}  {render(rows(add_on, outcome))}"
}

spec fn is_indented(text: [u8]) -> Bool {
  every at in 1..text.size { text[at - 1] != '\n' or text[at] == ' ' }
}

pub fn summary(passed: Int, failed: Int) -> Text {
  "{(passed + failed).with_noun("add-on")} checked: {passed} passed, {failed} failed."
}

fn rows(add_on: AddOn, outcome: Review) -> List<Row> {
  claim result.size > 1 and result[0].text.starts_with(add_on.name)
  claim every index, row in result { (row.depth == 0) == (index == 0) }

  // A wrong declaration has one row, straight under the title.
  claim if add_on.declares is some(declared) and outcome.counterexample is some(index) {
    add_on.documents.get(index) is some(sample)
      and result[1].text == "Declares \"{declared.name}\", which doesn't explain {sample.id}."
  }

  spec fit_start = if add_on.declares is none or outcome.counterexample is none { 1 } else { 2 }
  claim names_methods(result[fit_start..], outcome.fit, add_on.declares)

  // The rest is about the closest methods and the credit notes.
  claim result[fit_start + fit_size(outcome.fit)..]
    == closest_rows(outcome.closest, add_on.documents)
      + audit_rows(outcome.credits, add_on.documents)

  title = Row { depth: 0, text: "{add_on.name} ({add_on.documents.size.with_noun("sample")})" }
  [title]
    + declaration_rows(add_on, outcome.counterexample)
    + fit_rows(outcome.fit, add_on.declares)
    + closest_rows(outcome.closest, add_on.documents)
    + audit_rows(outcome.credits, add_on.documents)
}

spec fn fit_size(fit: Fit) -> Int {
  if fit is :several(methods) { 1 + methods.size } else { 1 }
}

spec fn figure_count(shown: [Row]) -> Int { shown.count(row => row.depth == 3) }

// Whether the rows begin by naming just the methods that fit, and call one in use only if it is.
spec fn names_methods(shown: [Row], fit: Fit, declares: Method?) -> Bool {
  opaque
  shown.size > 0 and match fit {
    :no_method => shown[0].text == "No permitted method explains all the samples."
    :in_use(method) if declares == method =>
      shown[0].text == "Method in use: \"{method.name}\", as declared"
    :in_use(method) => shown[0].text == "Method in use: \"{method.name}\""
    :several(methods) => shown[0].text
        == "The samples fit {methods.size} methods, and don't show which is in use:"
      and shown.size > methods.size
      and every index, method in methods { shown[1 + index].text == "\"{method.name}\"" }
  }
}

fn declaration_rows(add_on: AddOn, counterexample: Size?) -> List<Row> {
  declared = add_on.declares else return []
  index = counterexample else return []
  id = add_on.documents[index].id
  [Row { depth: 1, text: "Declares {quoted(declared.name)}, which doesn't explain {id}." }]
}

// A declaration doesn't choose among several methods that fit. Only samples show which is in use.
fn fit_rows(fit: Fit, declares: Method?) -> List<Row> {
  match fit {
    :no_method => [Row { depth: 1, text: "No permitted method explains all the samples." }]
    :in_use(method) => {
      confirmation = if declares == method { ", as declared" } else { "" }
      [Row { depth: 1, text: "Method in use: {quoted(method.name)}{confirmation}" }]
    }
    :several(methods) => {
      text = "The samples fit {methods.size} methods, and don't show which is in use:"
      [Row { depth: 1, text }] + methods.map(method => Row { depth: 2, text: quoted(method.name) })
    }
  }
}

fn closest_rows(closest: [NearMiss], documents: [Document]) -> List<Row> {
  // Each closest method and each of its findings has a row, and no other figure has one.
  claim result.is_empty() == closest.is_empty() and every row in result { row.depth > 0 }
  claim figure_count(result)
    == closest.sum(near_miss => near_miss.samples.sum(sample => sample.findings.size))
  claim every near_miss in closest {
    any row in result {
      row.depth == 1 and row.text.ends_with(": {quoted_list(near_miss.methods)}")
    }
  }

  claim every near_miss in closest {
    every sample in near_miss.samples {
      every finding in sample.findings {
        documents.get(sample.document) is some(document)
          and result.has(Row { depth: 3, text: finding_text(finding, document) })
      }
    }
  }

  var all = List<Row>()
  for near_miss in closest {
    is_tied = closest.size > 1 or near_miss.methods.size > 1
    heading = if is_tied { "Equally close" } else { "Closest method" }
    all.push(Row { depth: 1, text: "{heading}: {quoted_list(near_miss.methods)}" })
    all.append(sample_rows(near_miss.samples, documents))
  }

  all
}

fn sample_rows(missed: [MissedSample], documents: [Document]) -> List<Row> {
  claim every row in result { row.depth > 0 }
  claim figure_count(result) == missed.sum(sample => sample.findings.size)
  claim every sample in missed {
    every finding in sample.findings {
      documents.get(sample.document) is some(document)
        and result.has(Row { depth: 3, text: finding_text(finding, document) })
    }
  }

  var all = List<Row>()
  for sample in missed {
    document = documents[sample.document]
    all.push(Row { depth: 2, text: document.id })
    all.append(sample.findings.map(finding => Row {
      depth: 3,
      text: finding_text(finding, document),
    }))
  }

  all
}

fn finding_text(finding: Finding, document: Document) -> Text {
  difference = finding.difference
  gap = difference.stated.minus(difference.expected)
  amounts =
    "{difference.stated}, not {difference.expected} ({if gap.sign() > 0 { "+" } else { "" }}{gap})"
  "{figure_name(difference.figure, document)} is {amounts}: {explanation(finding)}"
}

fn explanation(finding: Finding) -> Text {
  others = quoted_list(finding.other_methods)
  match finding.cause {
    :carried => "follows from another difference"
    :discount_twice =>
      "discount applied twice{if others.is_empty() { "" } else { ", or {others}" }}"
    :unknown => if others.is_empty() { "unexplained" } else { "matches {others}" }
  }
}

fn audit_rows(audit: Audit, documents: [Document]) -> List<Row> {
  claim result.is_empty() == audit.is_clean()
  claim every row in result { row.depth > 0 }
  claim figure_count(result) == audit.bad_reversals.sum(bad => bad.faults.size)

  if audit.is_clean() { return [] }

  var all: List<Row> = [Row { depth: 1, text: "Credit notes that don't reverse their invoices:" }]
  for index in audit.orphans {
    invariant figure_count(all) == 0

    all.push(Row { depth: 2, text: orphan_text(documents[index]) })
  }

  for index, bad in audit.bad_reversals {
    invariant figure_count(all) == audit.bad_reversals[..index].sum(done => done.faults.size)

    invoice = documents[bad.invoice]
    all.push(Row { depth: 2, text: "{invoice.id}, credited by {bad.notes.join(", ")}" })
    all.append(bad.faults.map(fault => Row { depth: 3, text: fault_text(fault, invoice) }))
  }

  all
}

fn orphan_text(note: Document) -> Text {
  id = note.credits else return "{note.id} has a total below zero, but credits no invoice"
  "{note.id} credits {id}, which isn't an invoice among the samples"
}

fn fault_text(fault: Fault, invoice: Document) -> Text {
  match fault {
    :no_such_line(place) => "{place_name(place)} credits a line that the invoice doesn't have"
    :other_tax_code(place) => "{place_name(place)} has another tax code than the line it credits"
    :charges_again(place) => "{place_name(place)} has the same sign as the line it credits"
    :credits_free_line(place) =>
      "{place_name(place)} has an amount, but the line it credits is 0.00"
    :other_discount(place) => "{place_name(place)} has another discount than the line it credits"
    :discount_twice(place) => "{place_name(place)} takes the discount off twice"
    :unbalanced(balance) => {
      amounts = "{balance.invoiced}, and its credit of {balance.credited} leaves {balance.left()}"
      "{figure_name(balance.figure, invoice)} is {amounts}"
    }
    :other_share(balance, due) =>
      "discount is {balance.invoiced}, and its credit of {balance.credited} should be {due}"
  }
}

fn place_name(place: NoteLine) -> Text { "{place.note} line {place.line + 1}" }

fn figure_name(figure: Figure, document: Document) -> Text {
  match figure {
    :line_amount(index) => "{line_name(document, index)} amount"
    :line_share(index) => "{line_name(document, index)} discount share"
    :line_tax(index) => "{line_name(document, index)} tax"
    :discount => "discount"
    :net => "net"
    :tax => "tax"
    :total => "total"
  }
}

fn line_name(document: Document, index: Size) -> Text {
  description = document.lines[index].description else return "line {index + 1}"
  "line {index + 1} ({description})"
}

fn quoted_list(names: [Text]) -> Text {
  claim result == names.map(name => "\"{name}\"").join(", ")

  names.map(name => quoted(name)).join(", ")
}

fn quoted(name: Str) -> Text { "\"{name}\"" }

// Every row goes through here, so that text from an add-on can't forge a row or steer the terminal.
fn render(shown: [Row]) -> Text {
  claim result == shown.flat_map(row => row.line().bytes)
  claim if shown.size > 0 { result.ends_with("\n") }
  claim if every index, row in shown { index == 0 or row.depth > 0 } { is_indented(result) }

  var out = ""
  for row in shown { out.add(row.line()) }
  out
}

fn Row.line(self) -> Text {
  claim result == repeated_byte(' ', 2 * @depth) + printf.replace_control_chars(@text) + "\n"
  claim every at in 0..result.size { (result[at] == '\n') == (at == result.size - 1) }

  "{" ".repeat(2 * @depth)}{printf.replace_control_chars(@text)}\n"
}
