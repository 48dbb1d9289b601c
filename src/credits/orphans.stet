// Finds the refunds that have no invoice among the samples.
part of credits

fn find_orphans(documents: [Document]) -> List<Size> {
  claim result.is_empty() == every note in documents { has_its_invoice(note, documents) }

  invoice_ids =
    Set.of(documents.filter(document => document.credits is none).map(invoice => invoice.id))
  var orphans = List<Size>()
  for index, note in documents {
    is_orphan = if note.credits is some(id) {
      not invoice_ids.has(id)
    } else {
      note.total.sign() < 0
    }

    if is_orphan { orphans.push(index) }
  }

  orphans
}
