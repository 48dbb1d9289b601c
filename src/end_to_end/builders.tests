// Writes the files for the tests in this folder, and runs the command on them.
import server/scenarios { CommandResult, run_command, write_file }
import ../main { with_tool }

// Checks the samples files under these methods, and compares all that the command prints.
pub fn expect_report(methods: [Text], files: [Text], exit_code: u8, stdout: Str) {
  expect_result(methods, files, CommandResult { exit_code, stdout })
}

// In `message`, the files are called rules, file0, file1 and so on.
pub fn expect_refusal(methods: [Text], files: [Text], message: Str) {
  expect_result(methods, files, CommandResult {
    exit_code: 2,
    stderr: "invoice-check: {message}\n",
  })
}

fn expect_result(methods: [Text], files: [Text], expected: CommandResult) {
  with_tool(() => {
    write_file("rules", rules_json(methods))
    var command = "--rules rules"
    for index, file in files {
      write_file("file{index}", file)
      command.add(" file{index}")
    }

    expect run_command(command) == expected
  })
}

fn rules_json(methods: [Text]) -> Text {
  `{"tax_rates": {"standard": 20, "reduced": 5, "zero": "0"}, "methods": [`
    + methods.join(", ")
    + "]}"
}

// Here and below, `more` has further members, each as its name and its JSON.
pub fn method_json(
  name: Str,
  prices: Str = "exclusive",
  round_tax: Str = "each_line",
  more: [(Str, Str)] = [],
) -> Text {
  "\{\"name\": \"{name}\", \"prices\": \"{prices}\", "
    + "\"round_tax\": \"{round_tax}\"{members_json(more)}}"
}

pub fn file_json(add_on: Str, documents: [Text], declares: Str = "") -> Text {
  declaration = if declares.is_empty() { "" } else { "\"declares\": \"{declares}\", " }
  "\{\"add_on\": \"{add_on}\", {declaration}\"documents\": [{documents.join(", ")}]}"
}

// `totals` has the net (or "_" to leave it out), the tax and the total. With `credits`, it's a
// partial credit note.
pub fn document_json(
  id: Str,
  lines: [Text],
  totals: Str,
  credits: Str = "",
  more: [(Str, Str)] = [],
) -> Text {
  [net, tax, total] = totals.words().list() else panic("the test gives three totals")
  link = if credits.is_empty() { "" } else { "\"credits\": \"{credits}\", \"partial\": true, " }
  shown_net = if net == "_" { "" } else { "\"net\": {net}, " }
  "\{\"id\": \"{id}\", {link}\"lines\": [{lines.join(", ")}], "
    + "{shown_net}\"tax\": {tax}, \"total\": {total}{members_json(more)}}"
}

pub fn line_json(
  quantity: Str,
  price: Str,
  amount: Str,
  more: [(Str, Str)] = [],
  code: Str = "standard",
) -> Text {
  "\{\"quantity\": {quantity}, \"unit_price\": {price}, \"amount\": {amount}, "
    + "\"tax_code\": \"{code}\"{members_json(more)}}"
}

// The members for a discount on a whole document, and what it's said to take off.
// `terms` is a percentage such as "10%", or an amount such as "1.50".
pub fn discounted(terms: Str, discount: Str) -> List<(Str, Str)> {
  name = if terms.ends_with("%") { "discount_percent" } else { "discount_amount" }
  [(name, terms.trim_suffix("%")), ("discount", discount)]
}

pub fn share(amount: Str) -> List<(Str, Str)> { [("discount_share", amount)] }

fn members_json(members: [(Str, Str)]) -> Text {
  members.map(((name, value)) => ", \"{name}\": {value}").join("")
}
