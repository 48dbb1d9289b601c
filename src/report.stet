// Words a review for the reviewer.
import printf
import ./inference { Fit }
import ./review { Review }
import ./samples { AddOn }

pub fn section(add_on: AddOn, outcome: Review) -> Text {
  var out = ""
  verdict = if outcome.passes() { "PASS" } else { "FAIL" }
  add_row(edit out, 0, "{verdict}  {add_on.name} ({add_on.documents.size.with_noun("sample")})")
  add_fit(edit out, outcome.fit)
  out
}

pub fn summary(passed: Int, failed: Int) -> Text {
  "{(passed + failed).with_noun("add-on")} checked: {passed} passed, {failed} failed."
}

fn add_fit(edit out: Text, fit: Fit) {
  match fit {
    :no_method => add_row(edit out, 1, "No permitted method explains all the samples.")
    :in_use(method) => add_row(edit out, 1, "Method in use: {method.name}")
    :several(methods) => {
      add_row(
        edit out,
        1,
        "The samples fit {methods.size} methods, and don't show which is in use:",
      )
      for method in methods { add_row(edit out, 2, method.name) }
    }
  }
}

// Every row goes through here, so that text from an add-on can't forge a row or steer the terminal.
fn add_row(edit out: Text, depth: Size, row: Str) {
  out.add("{"  ".repeat(depth)}{printf.replace_control_chars(row)}\n")
}
