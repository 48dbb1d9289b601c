// Decides whether an add-on passes.
import ./credits { Audit }
import ./diagnosis { NearMiss }
import ./inference { Fit }
import ./leftover_definition
import ./reversal
import ./rules { Method }
import ./samples { AddOn }
import ./leftover { Returns }

pub data Review {
  fit: Fit,
  counterexample: Size?,    // the first sample that the declared method doesn't explain
  closest: List<NearMiss>,  // empty if a method fits
  credits: Audit,
}

// The rule for a pass, in terms that call none of the program's code.
pub spec fn deserves_pass(permitted: [Method], add_on: AddOn) -> Bool {
  opaque
  (any method in permitted { leftover_definition.explains_all(method, add_on.documents) })
    and keeps_declaration(add_on)
    and reversal.are_in_order(add_on.documents)
}

spec fn keeps_declaration(add_on: AddOn) -> Bool {
  declared = add_on.declares else return true
  leftover_definition.explains_all(declared, add_on.documents)
}

pub fn review(permitted: [Method], add_on: AddOn) -> Review {
  spec is_consistent = any method in permitted {
    leftover_definition.explains_all(method, add_on.documents)
  }

  claim result.passes()
    == (is_consistent and keeps_declaration(add_on) and credits.audit(add_on.documents).is_clean())
  claim result.passes() == deserves_pass(permitted, add_on)
  claim result.fit == inference.infer(permitted, add_on.documents)
  claim result.credits == credits.audit(add_on.documents)
  claim result.closest
    == if result.fit is :no_method { diagnosis.closest(permitted, add_on.documents) } else { [] }

  claim (result.counterexample is none) == keeps_declaration(add_on)
  claim if result.counterexample is some(index) {
    add_on.declares is some(declared)
      and inference.is_first_unexplained(declared, add_on.documents, index)
  }

  // However well another method fits, an add-on never passes with a listing that's wrong.
  claim if result.passes() and add_on.declares is some(declared) {
    leftover_definition.explains_all(declared, add_on.documents)
  }

  fit = inference.infer(permitted, add_on.documents)
  Review {
    fit,
    counterexample: find_counterexample(add_on, fit),
    closest: if fit is :no_method { diagnosis.closest(permitted, add_on.documents) } else { [] },
    credits: credits.audit(add_on.documents),
  }
}

fn find_counterexample(add_on: AddOn, fit: Fit) -> Size? {
  declared = try add_on.declares
  if fit.names(declared) { return none }  // This saves recalculating every sample.
  inference.first_unexplained(declared, Returns.new(add_on.documents))
}

pub fn Review.passes(self) -> Bool {
  @fit is not :no_method and @counterexample is none and @credits.is_clean()
}
