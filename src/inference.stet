// Infers which of the permitted methods an add-on follows.
import ./comparison { explains }
import ./definition { figure_at }
import ./leftover { Leftovers, Returns }
import ./leftover_definition { explains_all, is_explained }
import ./rules { Method }
import ./samples { Document }

pub type Fit =
  | no_method
  | in_use(Method)
  | several(List<Method>)  // The samples can't tell these apart.

pub fn Fit.names(self, method: Method) -> Bool {
  match self {
    :no_method => false
    :in_use(only) => only == method
    :several(methods) => methods.has(method)
  }
}

// Whether the method explains every document before this one, but not this one.
pub spec fn is_first_unexplained(method: Method, documents: [Document], index: Size) -> Bool {
  index < documents.size
    and not is_explained(method, documents, index)
    and every earlier in 0..index { is_explained(method, documents, earlier) }
}

// Returns the position of the first document that the method doesn't explain.
pub fn first_unexplained(method: Method, returns: Returns) -> Size? {
  claim (result is none) == explains_all(method, returns.documents)
  claim if result is some(index) { is_first_unexplained(method, returns.documents, index) }

  documents = returns.documents

  // Most methods are decided here, without sharing every document's discount.
  first = documents.find_where(document => not explains(method, document)) else return none
  if documents[first].credits is none { return first }

  prove every done in 0..first { comparison.follows(documents[done], method) }
  leftovers = Leftovers.new(method, returns)
  for index in first..documents.size {
    invariant every done in 0..index { is_explained(method, documents, done) }

    if not explains(method, documents[index]) and not leftovers.is_taken(index) { return index }
  }

  none
}

pub fn infer(permitted: [Method], documents: [Document]) -> Fit {
  // Exactly the permitted methods that explain every sample are named.
  claim every method: Method {
    result.names(method) == (permitted.has(method) and explains_all(method, documents))
  }

  claim (result is :no_method) == every method in permitted { not explains_all(method, documents) }

  // One is said to be in use just when it's the only one that fits.
  claim (result is :in_use(_)) == (permitted.count(method => explains_all(method, documents)) == 1)

  returns = Returns.new(documents)
  var fitting = List<Method>()
  for index, method in permitted {
    invariant fitting == permitted[..index].filter(done => explains_all(done, documents))

    if first_unexplained(method, returns) is none { fitting.push(method) }
  }

  match fitting {
    [] => :no_method
    [only] => :in_use(only)
    else => :several(fitting)
  }
}

// With exact shares, the `discount` that a partial return shows is what comes off its refund, but
// for rounding.
pub proof fn shown_discount_comes_off(
  permitted: [Method],
  method: Method,
  documents: [Document],
  invoice: Document,
  index: Size,
) {
  require index < documents.size, method.share_discount is :exact
  require leftover_definition.invoice_of(documents[index].credits, documents) == invoice

  spec note = documents[index]
  spec earlier = documents[..index].filter(other => other.credits == invoice.id)
  spec credits = earlier.sum(other => other.lines.size) + note.lines.size
  claim if infer(permitted, documents).names(method) and note.discount is some(shown) {
    leftover_definition.closes_invoice(invoice, earlier, note)
      or (figure_at(method, note, :discount) is some(taken_off)
        and (shown.value() - taken_off).abs() <= 2 * credits)
  }

  unfold is_explained(method, documents, index)
}
