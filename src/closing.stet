// Finds what each of an add-on's credit notes closes, and what came before it. That depends on the
// order of the notes.
part proofs/closings

import ./ledger { Cancellation, Goods, Ledger }
import ./leftover_definition { Source, invoice_of, sources_among, sources_for }
import ./reversal { notes_for }
import ./samples { Document }
import ./tally { Tally }

// What a credit note closes.
pub data Closing {
  lines: List<ClosedLine?>,  // one for each of the note's
  goods: ClosedGoods?,
  may_take_what_is_left: Bool,
}

// `before` has the invoice's line and its earlier credits.
pub data ClosedLine { how: Cancellation, before: List<Place> }

// A position among the add-on's documents, and one among that document's lines.
pub data Place { document: Size, line: Size }

// `invoice` is a position among the add-on's documents, and `earlier` adds up its earlier notes.
pub data ClosedGoods { which: List<Goods>, invoice: Size, earlier: Tally }

// Returns an entry for each document, which is none unless it credits one of the invoices. Only
// the goods that are watched can be closed.
pub fn find(documents: [Document], watched: [Goods]) -> List<Closing?> {
  claim are_closings(result, documents, watched)

  invoices = invoice_positions(documents)
  var trails = List<Trail?>(), closings = List<Closing?>()
  trails.grow_to(documents.size, none)
  for index, note in documents {
    invariant closings.size == index and trails.size == documents.size
    invariant every done, found in closings { is_closing_at(found, documents, watched, done) }
    invariant every _, at in invoices {
      notes = notes_for(documents[at], documents[..index])
      if trails[at] is some(trail) {
        trail.documents == documents
          and trail.ledger.watched == watched
          and trail.ledger.invoice == documents[at]
          and trail.ledger.notes == notes
      } else {
        notes.is_empty()
      }
    }

    if note.credits is some(id) and invoices.get(id) is some(at) {
      var trail = trails[at].take() else Trail.new(documents, at, watched)
      closings.push(trail.post(note, index))
      trails[at] = trail
    } else {
      closings.push(none)
    }
  }

  closings
}

fn invoice_positions(documents: [Document]) -> Map<Text, Size> {
  claim every id, at in result { at < documents.size and documents[at].id == id }
  claim every id: Text {
    invoice_of(id, documents) == result.get(id).map(at => documents[at])
  }

  var positions = Map<Text, Size>()
  for index, document in documents {
    if document.credits is none { positions[document.id] = index }
  }

  positions
}

// An invoice's ledger, and where its entries are among the add-on's documents.
type Trail {
  documents: ProofOnly<List<Document>>,
  ledger: Ledger,
  invoice: Size,
  places: List<List<Place>>,  // for each of the invoice's lines, its own and then its credits'
}
  claim @documents.get(@invoice) == @ledger.invoice and @places.size == @ledger.invoice.lines.size
  claim every index, found in @places {
    are_at(found, @documents, sources_for(@ledger.invoice, @ledger.notes, index))
  }

fn Trail.new(documents: [Document], invoice: Size, watched: [Goods]) -> Trail {
  from documents, watched
  require invoice < documents.size
  claim result.documents == documents and result.ledger.watched == watched
  claim result.ledger.invoice == documents[invoice] and result.ledger.notes.is_empty()

  places: List<List<Place>> =
    List.filled_by(documents[invoice].lines.size, line => [Place { document: invoice, line }])
  Trail {
    documents: proof_only(documents),
    ledger: Ledger.new(documents[invoice], watched),
    invoice,
    places,
  }
}

fn Trail.post(edit self, take note: read Document, position: Size) -> Closing {
  proved require @documents.get(position) == note
  claim @documents == old @documents and @ledger.watched == old @ledger.watched
  claim @ledger.invoice == old @ledger.invoice and @ledger.notes == old @ledger.notes + [note]
  claim is_closing(result, @documents, @ledger.watched, @ledger.invoice, old @ledger.notes, note)

  posting = @ledger.post(note)
  (invoice, earlier) = (@ledger.invoice, @ledger.notes[..@ledger.notes.size - 1])
  prove earlier == old @ledger.notes

  var lines = List<ClosedLine?>()
  for index, credit in note.lines {
    invariant @places.size == invoice.lines.size and lines.size == index
    invariant every target, found in @places {
      sources =
        sources_for(invoice, earlier, target) + sources_among(note, note.lines[..index], target)
      are_at(found, @documents, sources)
    }

    invariant every done, found in lines {
      is_line_at(found, @documents, invoice, earlier, note, done)
    }

    target = credit.target(index)
    lines.push(posting.lines[index].map(how => ClosedLine { how, before: @places[target] }))
    if target < @places.size {
      @places[target].push(Place { document: position, line: index })
    }
  }

  goods = if posting.goods.is_empty() {
    none
  } else {
    ClosedGoods { which: posting.goods, invoice: @invoice, earlier: Tally.of(invoice, earlier) }
  }

  Closing { lines, goods, may_take_what_is_left: may_take_what_is_left(invoice, note) }
}

// What's left doesn't depend on the note's discount, so that could otherwise be anything.
fn may_take_what_is_left(invoice: Document, note: Document) -> Bool {
  claim result == leftover_definition.may_take_what_is_left(invoice, note)

  match note.discount_terms {
    :no_discount => true
    :percentage(rate) =>
      invoice.discount_terms is :percentage(given) and rate.minus(given).sign() == 0
    :fixed(cents) => cents.minus(note.discount_taken()).sign() == 0
  }
}
