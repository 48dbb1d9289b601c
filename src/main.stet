// invoice-check --rules RULES SAMPLES...
//
// Exits with 0 if every add-on passes, 1 if any fails, and 2 if the input can't be used.
import cli
import io
import json
import system
import ./fields
import ./report
import ./review { deserves_pass }
import ./rules { Method, Rules }
import ./samples { AddOn, Samples }

// Checks add-ons' sample invoices against the permitted ways of rounding tax and discounts.
data Options {
  rules: cli.File,  // a JSON file of tax rates and permitted methods
  samples: Files,   // JSON files of invoices, each from one add-on
}

type Files = List<cli.File> where it.size > 0

Options is cli.Cli { rules as "-r --rules RULES", samples as "SAMPLES" }

// One message for each file that can't be used.
data BadInput { messages: List<Text> }

fn read_file<T: Owned>(file: cli.File, parse: fn([u8]) -> T fails json.Error) -> T {
  source = io.read(file.path()) catch e { fail BadInput { messages: ["{e.unquoted()}"] } }
  parse(source) catch e {
    fail BadInput { messages: ["{file.text()}: {fields.describe(e)}"] }
  }
}

// One bad file stops every verdict, since it may hold the sample that would fail an add-on.
fn read_add_ons(files: [cli.File], permitted: Rules) -> List<AddOn> {
  claim if succeeds { io.read never failed and Samples.add_file never failed }
  claim if succeeds { io.read.calls.size == files.size }
  claim before io.read(path, _) {
    files.get(io.read.calls.size) is some(file) and path == file.path()
  }

  // Each document of each file is with its add-on, and an add-on is never split in two.
  claim if succeeds {
    every io.read(_, _) returned source {
      samples.read(source, permitted) returns part and samples.includes(result, part)
    }
  }

  claim if succeeds { samples.are_apart(result) }

  var gathered = Samples.new(), messages = List<Text>()
  for index, file in files {
    invariant io.read.calls.size == index
    invariant if messages.is_empty() { io.read never failed and Samples.add_file never failed }
    invariant if messages.is_empty() {
      every io.read(_, _) returned source {
        samples.read(source, permitted) returns part and gathered.has_all(part)
      }
    }

    read_file(file, source => gathered.add_file(source, permitted)) catch bad {
      messages.extend(bad.messages)
    }
  }

  if not messages.is_empty() { fail BadInput { messages } }
  gathered.add_ons()
}

// Returns whether every add-on passes.
fn print_verdicts(methods: [Method], add_ons: [AddOn]) -> Bool {
  spec passes = add_ons.count(add_on => deserves_pass(methods, add_on))
  claim result == every add_on in add_ons { deserves_pass(methods, add_on) }

  // It prints each add-on's own review, in order, and then the right counts.
  claim Console.print.calls.size == add_ons.size + 1
  claim before Console.print(text) {
    if add_ons.get(Console.print.calls.size) is some(add_on) {
      text == report.section(add_on, review.review(methods, add_on))
    } else {
      text == report.summary(passes, add_ons.size - passes)
    }
  }

  var passed = 0
  for add_on in add_ons {
    outcome = review.review(methods, add_on)
    if outcome.passes() { passed += 1 }
    Console.print(report.section(add_on, outcome))
  }

  Console.print(report.summary(passed, failed: add_ons.size - passed))
  passed == add_ons.size
}

// Returns whether every add-on passes.
fn run(options: Options) -> Bool {
  claim if fails { report.section never called }
  claim if fails { print_verdicts never called } else { last print_verdicts returned result }
  claim print_verdicts.calls.size <= 1
  claim before rules.read(source) {
    any io.read(path, _) returned found { path == options.rules.path() and found == source }
  }

  claim before print_verdicts(methods, add_ons) {
    any rules.read(_) returned permitted {
      methods == permitted.methods and any read_add_ons(files, given) returned found {
        files == options.samples and identical(given, permitted) and found == add_ons
      }
    }
  }

  permitted = read_file(options.rules, source => rules.read(source))
  print_verdicts(permitted.methods, read_add_ons(options.samples, permitted))
}

fn main() -> u8 {
  claim never uses Console except [print_verdicts, cli.read, cli.report]
  claim before run(options) {
    not run called and any cli.read<Options>(_, _, _, _, _) returned given { given == options }
  }

  claim if run returned true { result == 0 }
  claim if run returned false { result == 1 }
  claim if run failed _ { result == 2 }

  // Otherwise the command line was wrong, or asked for help.
  claim run called or last cli.report returned result

  // With `*.json`, an add-on could add its own --rules by the name of a file.
  options = cli.read<Options>("invoice-check", reject_repeats: true) catch e {
    return cli.report(e)
  }

  all_pass = run(options) catch bad {
    for message in bad.messages { Log.line("invoice-check: {system.unquoted_line(message)}") }
    return 2
  }

  if all_pass { 0 } else { 1 }
}
