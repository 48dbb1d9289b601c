// The invoices and credit notes that an add-on hands in.
import json { Node }
import unicode
import ./exact { Cents, Fraction }
import ./fields
import ./ratio { Ratio }
import ./rules { TaxRate }

pub type Discount =
  | no_discount
  | share(Fraction)  // 0.1 for 10% off
  | fixed(Cents)     // off the whole line, and not off each unit

// What was sold. It's all that a recalculation gets to see, so it can't copy a stated figure.
pub data Item { quantity: Fraction, unit_price: Fraction, discount: Discount, tax_rate: TaxRate }

// An item, with the figures that the add-on states for it.
pub data Line {
  description: Text?,
  item: Item,
  amount: Cents,
  tax: Cents?,
  credits_line: Size? = none,  // which of the invoice's lines, from 0, if not the one in its place
}

pub data Document {
  id: Text,
  credits: Text? = none,     // A credit note has the id of its invoice here.
  is_partial: Bool = false,  // The credit note is only meant to reverse a part of that invoice.
  lines: List<Line>,
  net: Cents?,
  tax: Cents,
  total: Cents,
}

pub data AddOn { name: Text, documents: List<Document> }

// The samples of every add-on, gathered from any number of files.
pub type Samples { by_name: Map<Text, AddOn> }

pub fn Samples.new() -> Samples { Samples { by_name: Map() } }

// In the order in which they first appeared.
pub fn Samples.add_ons(take self) -> List<AddOn> { @by_name.values() }

// Files that name the same add-on are joined, or it could pass with a different method in each.
pub fn Samples.add_file(edit self, source: [u8], tax_rates: Map<Text, TaxRate>) {
  file = json.parse(source)
  file.deny_unknown_names(["add_on", "documents"])
  name = fields.name(file.at("add_on"))
  key = unicode.name_key(name)

  var ids = Set<Text>()
  if @by_name.get(key) is some(earlier) {
    for document in earlier.documents { ids.add(document.id) }
  }

  documents = file.at("documents").list(min_items: 1, f: node => {
    document = read_document(node, tax_rates)
    if not ids.add(document.id) { fail node.at("id").error("is the id of an earlier document") }
    document
  })

  @by_name.get_or_insert(key, AddOn { name, documents: [] }).documents.append(documents)
}

pub fn Document.items(self) -> List<Item> { @lines.map(line => line.item) }

// A document that doesn't show its net implies one.
pub fn Document.net_amount(self) -> Cents { @net else @total.minus(@tax) }

// The item's value after its discount, with nothing rounded.
pub spec fn Item.value(self) -> Ratio {
  full = @quantity.value().times(@unit_price.value())
  match @discount {
    :no_discount => full
    :share(off) => full.times(Ratio.of(1, 1).minus(off.value()))
    :fixed(off) => full.minus(Ratio.of(off.value(), 100))
  }
}

pub fn Item.exact_amount(self) -> Fraction {
  claim result.value() == @value()

  full = @quantity.times(@unit_price)
  match @discount {
    :no_discount => full
    :share(off) => full.reduced_by(off)
    :fixed(off) => full.minus(off.exact())
  }
}

fn read_document(node: Node, tax_rates: Map<Text, TaxRate>) -> Document {
  node.deny_unknown_names(["id", "credits", "partial", "lines", "net", "tax", "total"])
  credits = node.at("credits").opt_text()
  if credits is none { refuse_on_invoice(node.at("partial")) }

  Document {
    id: fields.name(node.at("id")),
    credits,
    is_partial: node.at("partial").opt_bool() else false,
    lines: node.at("lines").list(min_items: 1, f: line => {
      if credits is none { refuse_on_invoice(line.at("credits_line")) }
      read_line(line, tax_rates)
    }),
    net: fields.optional_cents(node.at("net")),
    tax: fields.cents(node.at("tax")),
    total: fields.cents(node.at("total")),
  }
}

fn refuse_on_invoice(node: Node) {
  if node.has_value() { fail node.error("only belongs in a credit note") }
}

const line_fields: List<Str> = [
  "description", "quantity", "unit_price", "discount_percent", "discount_amount", "tax_code",
  "amount", "tax", "credits_line",
]

fn read_line(node: Node, tax_rates: Map<Text, TaxRate>) -> Line {
  node.deny_unknown_names(line_fields)
  code = node.at("tax_code")
  tax_rate = tax_rates.get(code.text()) else fail code.error("isn't one of the supplied tax rates")

  Line {
    description: node.at("description").opt_text(),
    item: Item {
      quantity: fields.number(node.at("quantity")),
      unit_price: fields.number(node.at("unit_price")),
      discount: read_discount(node),
      tax_rate,
    },
    amount: fields.cents(node.at("amount")),
    tax: fields.optional_cents(node.at("tax")),
    credits_line: node.at("credits_line").opt_int(1, Size.max_items()).map(number => number - 1),
  }
}

// A discount of zero counts as none, since many add-ons fill in both columns on every line.
fn read_discount(line: Node) -> Discount {
  percent = line.at("discount_percent")
  share = if percent.has_value() { fields.percentage(percent) } else { Fraction.of(0) }
  if share.minus(Fraction.of(1)).sign() > 0 { fail percent.error("can't be over 100") }
  amount = fields.optional_cents(line.at("discount_amount")) else Cents.of(0)

  match (share.sign() != 0, amount.sign() != 0) {
    (false, false) => :no_discount
    (true, false) => :share(share)
    (false, true) => :fixed(amount)
    (true, true) => fail line.error("can't have both a discount_percent and a discount_amount")
  }
}
