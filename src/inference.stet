// Infers which of the permitted methods an add-on follows.
import ./closing { Closing, are_closings }
import ./comparison { explains }
import ./leftover
import ./remainder { explains_all }
import ./rules { Method }
import ./samples { Document }

pub type Fit =
  | no_method
  | in_use(Method)
  | several(List<Method>)  // The samples can't tell these apart.

pub spec fn Fit.names(self, method: Method) -> Bool {
  match self {
    :no_method => false
    :in_use(only) => only == method
    :several(methods) => methods.has(method)
  }
}

fn fits(method: Method, documents: [Document], closings: [Closing?]) -> Bool {
  proved require are_closings(closings, documents)
  claim result == explains_all(method, documents)

  // Most methods are settled here, without sharing every document's discount.
  first = documents.find_where(document => not explains(method, document)) else return true
  if documents[first].credits is none { return false }

  prove every done in 0..first { comparison.follows(documents[done], method) }
  shares = leftover.usual_shares(method, documents)
  for index in first..documents.size {
    invariant every done in 0..index { remainder.is_explained(method, documents, done) }

    if not explains(method, documents[index])
        and not leftover.is_taken(method, documents, closings, shares, index) {
      return false
    }
  }

  true
}

pub fn infer(permitted: [Method], documents: [Document]) -> Fit {
  // Exactly the permitted methods that explain every sample are named.
  claim every method: Method {
    result.names(method) == (permitted.has(method) and explains_all(method, documents))
  }

  claim (result is :no_method) == every method in permitted { not explains_all(method, documents) }

  // One is said to be in use just when it's the only one that fits.
  claim (result is :in_use(_)) == (permitted.count(method => explains_all(method, documents)) == 1)

  closings = closing.find(documents)
  var fitting = List<Method>()
  for index, method in permitted {
    invariant fitting == permitted[..index].filter(done => explains_all(done, documents))

    if fits(method, documents, closings) { fitting.push(method) }
  }

  match fitting {
    [] => :no_method
    [only] => :in_use(only)
    else => :several(fitting)
  }
}
