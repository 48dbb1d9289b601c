// Where a samples file holds each value. The readers in samples.stet are proved to return just what
// the file says, with no document or line left out.
import json { Node }
import ./fields { holds_cents, holds_percentage, written }
import ./ratio
import ./rules { Method, Rules, TaxRate }
import ./samples { AddOn, DiscountTerms, Document, Line }

pub spec fn is_add_on(node: Node, permitted: Rules, add_on: AddOn) -> Bool {
  documents = node.at("documents")
  holds_text(node.at("add_on"), add_on.name)
    and is_declaration(node.at("declares"), permitted.methods, add_on.declares)
    and add_on.documents.size == item_count(documents) > 0
    and every index, document in add_on.documents {
      is_document(documents.item(index), permitted.tax_rates, document)
    }
}

pub spec fn is_declaration(node: Node, permitted: [Method], declares: Method?) -> Bool {
  method = declares else return node.value() is :missing
  permitted.has(method) and holds_text(node, method.name)
}

pub spec fn is_document(node: Node, tax_rates: Map<Text, TaxRate>, document: Document) -> Bool {
  opaque
  holds_text(node.at("id"), document.id)
    and holds_text(node.at("credits"), document.credits)
    and document.is_partial == (node.at("partial").value() is :bool(true))
    and are_terms(node, document.discount_terms)
    and (if document.discount_terms is :fixed(cents) {
      (cents.value() > 0) == (document.credits is none)
    } else {
      true
    })
    and (document.discount_terms is :no_discount or document.discount is not none)
    and holds_cents(node.at("discount"), document.discount)
    and holds_cents(node.at("net"), document.net)
    and holds_cents(node.at("tax"), document.tax)
    and holds_cents(node.at("total"), document.total)
    and are_lines(node.at("lines"), tax_rates, document.lines)
}

pub spec fn are_lines(node: Node, tax_rates: Map<Text, TaxRate>, lines: [Line]) -> Bool {
  opaque
  lines.size == item_count(node) > 0
    and every index, line in lines { is_line(node.item(index), tax_rates, line) }
}

pub spec fn is_line(node: Node, tax_rates: Map<Text, TaxRate>, line: Line) -> Bool {
  opaque
  written(node.at("quantity")) == some(line.item.quantity.value())
    and written(node.at("unit_price")) == some(line.item.unit_price.value())
    and are_terms(node, line.item.discount_terms)
    and (node.at("tax_code").text() returns code and tax_rates.get(code) == line.item.tax_rate)
    and (node.at("discountable").opt_bool() returns flag
      and line.item.is_discountable == (flag != false))
    and holds_cents(node.at("amount"), line.amount)
    and holds_cents(node.at("discount_share"), line.discount_share)
    and holds_cents(node.at("tax"), line.tax)
    and (node.at("credits_line").opt_int(1, Size.max_items()) returns number
      and (number else 0) == (line.credits_line else -1) + 1)
}

pub spec fn are_terms(node: Node, terms: DiscountTerms) -> Bool {
  opaque
  percent = node.at("discount_percent")
  amount = node.at("discount_amount")
  match terms {
    :no_discount => is_nothing(percent) and is_nothing(amount)
    :percentage(rate) => holds_percentage(percent, rate)
      and 0 < rate.value().top <= rate.value().bottom
      and is_nothing(amount)
    :fixed(cents) => holds_cents(amount, cents) and cents.value() != 0 and is_nothing(percent)
  }
}

spec fn is_nothing(node: Node) -> Bool {
  not node.has_value() or (written(node) is some(number) and number.top == 0)
}

spec fn holds_text(node: Node, text: Text?) -> Bool {
  if node.value() is :text(found) { text == found } else { text is none }
}

spec fn item_count(list: Node) -> Int {
  json.item_offsets(list.document_text(), list.offset()).size
}
