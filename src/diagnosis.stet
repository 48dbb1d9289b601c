// For an add-on that no method explains, finds the closest methods and the figures that they miss.
import ./calculation { recalculate }
import ./causes { Cause }
import ./comparison { Difference }
import ./rules { Method }
import ./samples { Document }

pub data Finding {
  difference: Difference,
  cause: Cause,
  other_methods: List<Text>,  // the permitted methods that do give the stated figure
}

// `document` is a position among the add-on's documents.
pub data MissedSample { document: Size, findings: List<Finding> }

// Methods that miss the same figures by the same amounts.
pub data NearMiss { methods: List<Text>, samples: List<MissedSample> }

// Methods that are equally close are all returned, so the order of the rules favors none.
pub fn closest(permitted: [Method], documents: [Document]) -> List<NearMiss> {
  scores = permitted.map(method => documents.sum(document => miss_count(method, document)))
  best = scores.min()

  var near_misses = List<NearMiss>()
  for index, method in permitted {
    if scores[index] != best { continue }
    samples = missed_samples(method, permitted, documents)
    if edit near_misses.first_where(earlier => earlier.samples == samples) is some(same) {
      same.methods.push(method.name)
    } else {
      near_misses.push(NearMiss { methods: [method.name], samples })
    }
  }

  near_misses
}

// A slip counts once, however many figures it's carried into.
fn miss_count(method: Method, document: Document) -> Int {
  causes.misses(method, document).count(miss => miss.cause is not :carried)
}

fn missed_samples(
  method: Method,
  permitted: [Method],
  documents: [Document],
) -> List<MissedSample> {
  var samples = List<MissedSample>()
  for index, document in documents {
    var findings = causes.misses(method, document)
      .map(miss => Finding { difference: miss.difference, cause: miss.cause, other_methods: [] })
    if findings.is_empty() { continue }

    add_other_methods(edit findings, permitted, document)
    samples.push(MissedSample { document: index, findings })
  }

  samples
}

fn add_other_methods(edit findings: List<Finding>, permitted: [Method], document: Document) {
  items = document.items()
  for method in permitted {
    figures = recalculate(method, items)
    for edit finding in findings {
      if comparison.expected_at(figures, finding.difference.figure) == finding.difference.stated {
        finding.other_methods.push(method.name)
      }
    }
  }
}
