// Decides whether an add-on passes.
import ./comparison { explains }
import ./inference { Fit }
import ./rules { Method }
import ./samples { AddOn }

pub data Review { fit: Fit }

pub fn review(permitted: [Method], add_on: AddOn) -> Review {
  claim result.passes() == any method in permitted {
    every document in add_on.documents { explains(method, document) }
  }

  Review { fit: inference.infer(permitted, add_on.documents) }
}

pub fn Review.passes(self) -> Bool { @fit is not :no_method }
