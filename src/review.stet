// Decides whether an add-on passes.
import ./comparison { explains }
import ./diagnosis { NearMiss }
import ./inference { Fit }
import ./rules { Method }
import ./samples { AddOn }

pub data Review {
  fit: Fit,
  closest: List<NearMiss>,  // empty if a method fits
}

pub fn review(permitted: [Method], add_on: AddOn) -> Review {
  claim result.passes() == any method in permitted {
    every document in add_on.documents { explains(method, document) }
  }

  fit = inference.infer(permitted, add_on.documents)
  Review {
    fit,
    closest: if fit is :no_method { diagnosis.closest(permitted, add_on.documents) } else { [] },
  }
}

pub fn Review.passes(self) -> Bool { @fit is not :no_method }
