// invoice-check --rules RULES SAMPLES...
//
// Exits with 0 if every add-on passes, 1 if any fails, and 2 if the input can't be used.
import cli
import io
import json
import system
import ./fields
import ./report
import ./review
import ./rules { Rules }
import ./samples { AddOn, Samples }

// Checks add-ons' sample invoices against the permitted ways of rounding tax and discounts.
data Options {
  rules: cli.File,  // a JSON file of tax rates and permitted methods
  samples: Files,   // JSON files of invoices, each from one add-on
}

type Files = List<cli.File> where it.size > 0

Options is cli.Cli { rules as "-r --rules RULES", samples as "SAMPLES" }

// One message for each file that can't be used.
data BadInput { messages: List<Text> }

fn read_file<T: Owned>(file: cli.File, parse: fn([u8]) -> T fails json.Error) -> T {
  source = io.read(file.path()) catch e { fail BadInput { messages: ["{e.unquoted()}"] } }
  parse(source) catch e {
    fail BadInput { messages: ["{file.text()}: {fields.describe(e)}"] }
  }
}

// One bad file stops every verdict, since it may hold the sample that would fail an add-on.
fn read_add_ons(files: [cli.File], permitted: Rules) -> List<AddOn> {
  var gathered = Samples.new(), messages = List<Text>()
  for file in files {
    read_file(file, source => gathered.add_file(source, permitted.tax_rates)) catch bad {
      messages.extend(bad.messages)
    }
  }

  if not messages.is_empty() { fail BadInput { messages } }
  gathered.add_ons()
}

// Returns whether every add-on passes.
fn run(options: Options) -> Bool {
  claim if fails { report.section never called }

  permitted = read_file(options.rules, source => rules.read(source))
  add_ons = read_add_ons(options.samples, permitted)

  var passed = 0
  for add_on in add_ons {
    outcome = review.review(permitted.methods, add_on)
    if outcome.passes() { passed += 1 }
    Console.print(report.section(add_on, outcome))
  }

  Console.print(report.summary(passed, failed: add_ons.size - passed))
  passed == add_ons.size
}

fn main() -> u8 {
  options = cli.read<Options>("invoice-check") catch e { return cli.report(e) }
  all_pass = run(options) catch bad {
    for message in bad.messages { Log.line("invoice-check: {system.unquoted_line(message)}") }
    return 2
  }

  if all_pass { 0 } else { 1 }
}
