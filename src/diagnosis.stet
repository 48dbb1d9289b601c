// For an add-on that no method explains, finds the closest methods and the figures that they miss.
import ./calculation { recalculate }
import ./causes { Cause, Miss }
import ./comparison { Difference, Figure, are_unexplained }
import ./exact { Cents }
import ./leftover { Leftovers, Returns }
import ./leftover_definition { is_explained }
import ./rules { Method }
import ./samples { Document }

pub data Finding {
  difference: Difference,
  cause: Cause,
  other_methods: List<Text>,  // the permitted methods that do give the stated figure
}

// For some of a document's figures, the names of the permitted methods that give what it states.
type Matches = Map<Figure, List<Text>>

// `document` is a position among the add-on's documents.
pub data MissedSample { document: Size, findings: List<Finding> }

// Methods that miss the same figures by the same amounts.
pub data NearMiss { methods: List<Text>, samples: List<MissedSample> }

spec fn is_closest(method: Method, permitted: [Method], documents: [Document]) -> Bool {
  opaque
  every other in permitted { slips(method, documents) <= slips(other, documents) }
}

spec fn slips(method: Method, documents: [Document]) -> Int {
  opaque
  counts = documents.map(
    document => causes.misses(method, document).count(miss => miss.cause is not :carried)
  )
  unexplained_sum(method, documents, counts)
}

// Adds up those of the counts whose documents the method doesn't explain.
spec fn unexplained_sum(method: Method, documents: [Document], counts: [Int]) -> Int {
  last = counts.last() else return 0
  unexplained_sum(method, documents, counts[..counts.size - 1])
    + if is_explained(method, documents, counts.size - 1) { 0 } else { last }
}

spec fn is_reported(method: Method, documents: [Document], near_misses: [NearMiss]) -> Bool {
  opaque
  any near_miss in near_misses {
    near_miss.methods.has(method.name) and are_missed_by(method, documents, near_miss.samples)
  }
}

spec fn names_only_closest(
  near_miss: NearMiss,
  permitted: [Method],
  documents: [Document],
) -> Bool {
  opaque
  not near_miss.methods.is_empty() and every name in near_miss.methods {
    any method in permitted {
      method.name == name
        and is_closest(method, permitted, documents)
        and are_missed_by(method, documents, near_miss.samples)
    }
  }
}

// Whether these are all the documents that the method doesn't explain, each once and with all its
// differences, and nothing else.
spec fn are_missed_by(method: Method, documents: [Document], samples: [MissedSample]) -> Bool {
  opaque
  (every index in 0..documents.size {
    is_explained(method, documents, index) or any sample in samples { sample.document == index }
  })
    and (every sample in samples { is_missed_by(method, documents, sample) })
    and every at in 1..samples.size { samples[at - 1].document < samples[at].document }
}

spec fn is_missed_by(method: Method, documents: [Document], sample: MissedSample) -> Bool {
  documents.get(sample.document) is some(document)
    and not is_explained(method, documents, sample.document)
    and not sample.findings.is_empty()
    and are_unexplained(method, document, sample.findings.map(finding => finding.difference))
}

// Methods that are equally close are all returned, so the order of the rules favors none.
pub fn closest(permitted: [Method], documents: [Document]) -> List<NearMiss> {
  claim result.is_empty() == permitted.is_empty()

  // Each of the closest methods is named, beside all that it misses, and no other method is.
  claim every method in permitted {
    if is_closest(method, permitted, documents) { is_reported(method, documents, result) }
  }

  claim every near_miss in result { names_only_closest(near_miss, permitted, documents) }

  var near_misses = List<NearMiss>()
  returns = Returns.new(documents)
  nearest = closest_methods(permitted, returns)
  matches = documents.map(document => matches_in(document, nearest, permitted))
  for index, method in nearest {
    invariant every done in nearest[..index] { is_reported(done, documents, near_misses) }

    samples = missed_samples(method, returns, matches)
    if near_misses.find_where(earlier => earlier.samples == samples) is some(at) {
      near_misses[at].methods.push(method.name)
    } else {
      near_misses.push(NearMiss { methods: [method.name], samples })
    }
  }

  near_misses
}

fn closest_methods(permitted: [Method], returns: Returns) -> List<Method> {
  spec documents = returns.documents
  claim result.is_empty() == permitted.is_empty()
  claim every method in permitted {
    if is_closest(method, permitted, documents) { result.has(method) }
  }

  claim every method in result {
    permitted.has(method) and is_closest(method, permitted, documents)
  }

  scores = permitted.map(method => distance(method, returns))
  best = scores.min()
  prove every index, method in permitted {
    (scores[index] == best) == is_closest(method, permitted, documents)
  }

  var nearest = List<Method>()
  for index, method in permitted {
    invariant nearest == permitted[..index].filter(done => is_closest(done, permitted, documents))

    if scores[index] == best { nearest.push(method) }
  }

  nearest
}

// A slip counts once, however many figures it's carried into.
fn distance(method: Method, returns: Returns) -> Int {
  claim result == slips(method, returns.documents)

  documents = returns.documents
  counts = documents.map(
    document => causes.misses(method, document).count(miss => miss.cause is not :carried)
  )
  leftovers = Leftovers.new(method, returns)
  var total = 0
  for index, count in counts {
    invariant total == unexplained_sum(method, documents, counts[..index])

    if count > 0 and not leftovers.is_taken(index) { total += count }
  }

  total
}

// A note that has neither its usual figures nor what's left is compared with the usual ones.
fn unexcused_misses(leftovers: Leftovers, index: Size) -> List<Miss> {
  require index < leftovers.documents.size
  claim result.is_empty() == is_explained(leftovers.method, leftovers.documents, index)
  claim result.is_empty() or result == causes.misses(leftovers.method, leftovers.documents[index])

  found = causes.misses(leftovers.method, leftovers.documents[index])
  if found.is_empty() or leftovers.is_taken(index) { [] } else { found }
}

fn missed_samples(method: Method, returns: Returns, matches: [Matches]) -> List<MissedSample> {
  require matches.size == returns.documents.size
  claim are_missed_by(method, returns.documents, result)

  documents = returns.documents
  leftovers = Leftovers.new(method, returns)
  var samples = List<MissedSample>()
  for index in 0..documents.size {
    invariant every done in 0..index {
      is_explained(method, documents, done) or any sample in samples { sample.document == done }
    }

    invariant every sample in samples {
      sample.document < index and is_missed_by(method, documents, sample)
    }

    invariant every at in 1..samples.size { samples[at - 1].document < samples[at].document }

    findings = with_matches(unexcused_misses(leftovers, index), matches[index])
    if not findings.is_empty() { samples.push(MissedSample { document: index, findings }) }
  }

  samples
}

fn with_matches(found: [Miss], matches: Matches) -> List<Finding> {
  claim result.map(finding => finding.difference) == found.map(miss => miss.difference)

  found.map(miss => Finding {
    difference: miss.difference,
    cause: miss.cause,
    other_methods: copy matches.get(miss.difference.figure) else [],
  })
}

// Covers each figure that any of the nearest methods misses. They share the answer, since most of
// the permitted methods may be equally close.
fn matches_in(document: Document, nearest: [Method], permitted: [Method]) -> Matches {
  var missed = Map<Figure, Cents>(), matches = Map<Figure, List<Text>>()
  for method in nearest {
    for difference in comparison.unexplained(method, document) {
      missed[difference.figure] = difference.stated
    }
  }

  if missed.is_empty() { return matches }

  items = document.items()
  for method in permitted {
    figures = recalculate(method, document.shared_terms(), items)
    for figure, stated in missed {
      if comparison.expected_at(figures, figure) == stated {
        matches.get_or_insert(figure, []).push(method.name)
      }
    }
  }

  matches
}
