// Decides whether an add-on passes.
import ./credits { Audit }
import ./diagnosis { NearMiss }
import ./inference { Fit }
import ./remainder
import ./reversal
import ./rules { Method }
import ./samples { AddOn }

pub data Review {
  fit: Fit,
  closest: List<NearMiss>,  // empty if a method fits
  credits: Audit,
}

// The rule for a pass, in terms that call none of the program's code.
pub spec fn deserves_pass(permitted: [Method], add_on: AddOn) -> Bool {
  opaque
  (any method in permitted { remainder.explains_all(method, add_on.documents) })
    and reversal.are_in_order(add_on.documents)
}

pub fn review(permitted: [Method], add_on: AddOn) -> Review {
  spec is_consistent = any method in permitted { remainder.explains_all(method, add_on.documents) }
  claim result.passes() == (is_consistent and credits.audit(add_on.documents).is_clean())
  claim result.passes() == deserves_pass(permitted, add_on)
  claim result.fit == inference.infer(permitted, add_on.documents)
  claim result.credits == credits.audit(add_on.documents)
  claim result.closest
    == if result.fit is :no_method { diagnosis.closest(permitted, add_on.documents) } else { [] }

  fit = inference.infer(permitted, add_on.documents)
  Review {
    fit,
    closest: if fit is :no_method { diagnosis.closest(permitted, add_on.documents) } else { [] },
    credits: credits.audit(add_on.documents),
  }
}

pub fn Review.passes(self) -> Bool { @fit is not :no_method and @credits.is_clean() }
