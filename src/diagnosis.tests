import ./exact { Cents }
import ./helpers {
  Thirds, inclusive, issued, item, on_total, per_line, return_in_thirds, telling_items,
  three_methods,
}

fn outline(near_miss: NearMiss) -> Text {
  places = near_miss.samples.flat_map(sample => sample.findings.map(finding => {
    "{sample.document} {finding.difference.figure} [{finding.other_methods.join(", ")}]"
  }))

  "{near_miss.methods.join(", ")}: {places.join("; ")}"
}

test "the odd sample out is found, with the method that it follows" {
  usual = issued(per_line(), telling_items())
  documents = [usual, issued(on_total(), telling_items()), usual]
  expect closest(three_methods(), documents).map(outline)
    == ["per line: 1 tax [on total]; 1 total [on total]"]
}

test "when methods are equally close, the misses of each are given" {
  documents = [issued(per_line(), telling_items()), issued(on_total(), telling_items())]
  expect closest(three_methods(), documents).map(outline) == [
    "per line: 1 tax [on total]; 1 total [on total]",
    "on total: 0 tax [per line]; 0 total [per line]",
  ]
}

test "methods with the same misses are given together" {
  var document = issued(per_line(), [item("1", "10"), item("1", "20")])
  document.lines[1].tax = Cents.of(401)
  expect closest(three_methods(), [document]).map(outline)
    == ["per line, on total: 0 line_tax(1) []"]
}

test "a slip that's carried into the totals doesn't hide the closest method" {
  // Each method misses all four figures, but only one accounts for the totals.
  var document = issued(per_line(), [item("1", "21")])
  document.lines[0].item = item("1", "20")
  document.lines[0].tax = none
  expect closest([inclusive(), per_line()], [document]).map(near_miss => near_miss.methods)
    == [["per line"]]
}

test "a note that takes what's left isn't held against a method, and one that's near it is" {
  Thirds { invoice, usual, last } = return_in_thirds()
  wrong = Document { ..issued(per_line(), telling_items(), id: "B"), total: Cents.of(0) }
  expect closest(three_methods(), [invoice, usual, usual, last, wrong]).map(outline)
    == ["per line: 4 total []"]

  // Its line has the usual tax, and its totals take what's left.
  near = Document { ..last, lines: usual.lines }
  expect closest(three_methods(), [invoice, usual, usual, near]).map(outline)
    == ["per line, on total: 3 tax []; 3 total []"]
}

type Error = Int where -1 <= it <= 1
data Sample { follows: Source, tax_error: Error, total_error: Error }
type Source = Size where it <= 2
type SomeSamples = List<Sample> where it.size <= 4

fn Sample.document(self) -> Document {
  right = issued(three_methods()[@follows], telling_items())
  Document {
    ..right,
    tax: right.tax.plus(Cents.of(@tax_error)),
    total: right.total.plus(Cents.of(@total_error)),
  }
}

// Returns each method that's named, with its misses.
fn by_method(near_misses: [NearMiss]) -> Map<Text, List<Text>> {
  var misses = Map<Text, List<Text>>()
  for near_miss in near_misses {
    for name in near_miss.methods {
      expect not misses.has(name)
      misses[name] = near_miss.samples.flat_map(sample => sample.findings.map(finding => {
        "{sample.document} {finding.difference.figure} {finding.cause} {finding.other_methods.sorted()}"
      }))
    }
  }

  misses
}

test "the order of the rules favors no method, and none is named twice" (samples: SomeSamples) {
  documents = samples.map(sample => sample.document())
  expect by_method(closest(three_methods(), documents))
    == by_method(closest(three_methods().reversed(), documents))
}

test "a figure is matched with just those methods that give it" (sample: Sample) {
  document = sample.document()
  matches = matches_in(document, three_methods(), three_methods())
  for finding in with_matches(causes.misses(each(three_methods()), document), matches) {
    giving = three_methods().filter(method => {
      wrong = comparison.unexplained(method, document)
      wrong.all(difference => difference.figure != finding.difference.figure)
    })

    expect finding.other_methods == giving.map(method => method.name)
  }
}
