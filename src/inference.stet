// Infers which of the permitted methods an add-on follows.
import ./comparison { explains }
import ./rules { Method }
import ./samples { Document }

pub type Fit =
  | no_method
  | in_use(Method)
  | several(List<Method>)  // The samples can't tell these apart.

pub spec fn Fit.names(self, method: Method) -> Bool {
  match self {
    :no_method => false
    :in_use(only) => only == method
    :several(methods) => methods.has(method)
  }
}

pub fn explains_all(method: Method, documents: [Document]) -> Bool {
  claim result == every document in documents { explains(method, document) }

  documents.all(document => explains(method, document))
}

pub fn infer(permitted: [Method], documents: [Document]) -> Fit {
  // Exactly the permitted methods that explain every sample are named.
  claim every method: Method {
    result.names(method) == (permitted.has(method) and explains_all(method, documents))
  }

  claim (result is :no_method) == every method in permitted { not explains_all(method, documents) }

  // One is said to be in use just when it's the only one that fits.
  claim (result is :in_use(_)) == (permitted.count(method => explains_all(method, documents)) == 1)

  fitting = permitted.filter(method => explains_all(method, documents))
  match fitting {
    [] => :no_method
    [only] => :in_use(only)
    else => :several(fitting)
  }
}
