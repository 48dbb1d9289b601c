// The invoices and credit notes that an add-on hands in.
import json { Node }
import unicode
import ./exact { Cents, Fraction }
import ./fields
import ./layout { are_lines, are_terms, is_add_on, is_declaration, is_document, is_line }
import ./ratio { Ratio }
import ./rules { Method, Rules, TaxRate }
import ./totals { Totals }

// How a discount is to be worked out. A field that's just called `discount` is what it came to.
pub type DiscountTerms =
  | no_discount
  | percentage(Fraction)  // 0.1 for 10% off
  | fixed(Cents)          // off the whole line or document, and not off each unit

// A whole document's terms, with what it takes to share its discount among its lines. On a credit
// note, that comes off the amounts that are below zero.
pub data SharedTerms { terms: DiscountTerms = :no_discount, is_credit: Bool = false }

// What was sold. It's all that a recalculation gets to see, so it can't copy a stated figure.
pub data Item {
  quantity: Fraction,
  unit_price: Fraction,
  discount_terms: DiscountTerms,
  tax_rate: TaxRate,
  is_discountable: Bool = true,
}

// An item, with the figures that the add-on states for it.
pub data Line {
  description: Text?,
  item: Item,
  amount: Cents,
  discount_share: Cents? = none,
  tax: Cents?,
  credits_line: Size? = none,  // which of the invoice's lines, from 0, if not the one in its place
}

pub data Document {
  id: Text,
  credits: Text? = none,     // A credit note has the id of its invoice here.
  is_partial: Bool = false,  // The credit note is only meant to reverse a part of that invoice.
  discount_terms: DiscountTerms = :no_discount,
  lines: List<Line>,
  discount: Cents? = none,  // what those terms are said to take off
  net: Cents?,
  tax: Cents,
  total: Cents,
}

pub data AddOn {
  name: Text,
  declares: Method? = none,  // the method that its listing gives
  documents: List<Document>,
}

// The samples of every add-on, gathered from any number of files.
pub type Samples {
  pub readonly by_name: Map<Text, AddOn>,
  ids: Set<(Text, Text)>,  // each document's id, after its add-on's key
}
  claim every key, add_on in @by_name { key == name_key(add_on.name) }

pub fn Samples.new() -> Samples {
  claim result.by_name.is_empty()

  Samples { by_name: Map(), ids: Set() }
}

// In the order in which they first appeared.
pub fn Samples.add_ons(take self) -> List<AddOn> {
  claim are_apart(result)
  claim every part: AddOn {
    if @has_all(part) { includes(result, part) }
  }

  @by_name.values()
}

// Whether no two of these are the same add-on.
pub spec fn are_apart(add_ons: [AddOn]) -> Bool {
  opaque
  every i in 0..add_ons.size {
    every j in 0..i { key_of(add_ons[i]) != key_of(add_ons[j]) }
  }
}

// Whether one of these is the add-on that a file names, and has its documents and any declaration.
pub spec fn includes(add_ons: [AddOn], part: AddOn) -> Bool {
  opaque
  any add_on in add_ons {
    key_of(add_on) == key_of(part)
      and (part.declares is none or add_on.declares == part.declares)
      and every document in part.documents { add_on.documents.has(document) }
  }
}

pub spec fn Samples.has_all(self, part: AddOn) -> Bool {
  opaque
  @by_name.get(key_of(part)) is some(add_on)
    and (part.declares is none or add_on.declares == part.declares)
    and every document in part.documents { add_on.documents.has(document) }
}

// Names are the same if they differ only in case, spacing or characters that can't be seen.
fn name_key(name: Str) -> Text {
  var visible = ""
  for char in name.chars {
    if not unicode.is_default_ignorable(char) { visible.push_char(char) }
  }

  unicode.name_key(unicode.words(visible).join(" "))
}

spec fn key_of(add_on: AddOn) -> Text { name_key(add_on.name) }

pub spec fn Samples.documents_of(self, key: Text) -> [Document] {
  if @by_name.get(key) is some(add_on) { add_on.documents } else { [] }
}

pub fn Samples.declared_by(self, key: Text) -> Method? { @by_name.get(key)?.declares }

// Files that name the same add-on are joined, or it could pass with a different method in each.
pub fn Samples.add_file(edit self, source: [u8], permitted: Rules) {
  // The file's documents go after those that the add-on had, and nothing else changes.
  claim if succeeds {
    part = read(source, permitted)
    joined = name_key(part.name)
    @documents_of(joined) == (old self).documents_of(joined) + part.documents and every key: Text {
      key == joined or @by_name.get(key) == (old @by_name).get(key)
    }
  } else {
    identical(self, old self)
  }

  // The first declaration stands, and an add-on has none unless one of its files does.
  claim if succeeds {
    part = read(source, permitted)
    @declared_by(key_of(part)) == ((old self).declared_by(key_of(part)) else part.declares)
  }

  claim if succeeds { read(source, permitted) returns part and @has_all(part) }
  claim every part: AddOn {
    if (old self).has_all(part) { @has_all(part) }
  }

  part = read(source, permitted)
  key = name_key(part.name)
  declares = @declared_by(key) else part.declares
  if part.declares is not none and part.declares != declares { refuse_declaration(source) }

  var new_ids = Set<(Text, Text)>()
  for index, document in part.documents {
    id = (key, document.id)
    if @ids.has(id) or not new_ids.add(id) { refuse_id(source, index) }
  }

  @ids.add_all(new_ids)
  edit add_on = @by_name.get_or_insert(key, AddOn { name: part.name, documents: [] })
  add_on.declares = declares
  add_on.documents.append(take part.documents)
}

fn refuse_declaration(source: [u8]) {
  file = json.parse(source)
  fail file.at("declares").error("isn't the method that an earlier file gave for this add-on")
}

fn refuse_id(source: [u8], index: Size) {
  file = json.parse(source)
  fail file.at("documents").item(index).at("id").error("is the id of an earlier document")
}

// Reads one file.
pub fn read(source: [u8], permitted: Rules) -> AddOn {
  claim if succeeds {
    json.parse(source) returns file and is_add_on(file.root(), permitted, result)
  }

  file = json.parse(source)
  file.deny_unknown_names(["add_on", "declares", "documents"])
  AddOn {
    name: fields.name(file.root().at("add_on")),
    declares: read_declaration(file.root().at("declares"), permitted.methods),
    documents: file.root()
      .at("documents")
      .list(min_items: 1, f: node => read_document(node, permitted.tax_rates)),
  }
}

fn read_declaration(node: Node, permitted: [Method]) -> Method? {
  claim if succeeds { is_declaration(node, permitted, result) }

  if node.value() is :missing { return none }
  name = node.as_text()
  permitted.first_where(method => name == method.name)
    else fail node.error("isn't the name of a permitted method")
}

// The position of the invoice's line that a credit is for. `index` is the credit's own, in its
// note.
pub fn Line.target(self, index: Size) -> Size { @credits_line else index }

pub fn Document.items(self) -> List<Item> { @lines.map(line => line.item) }

pub fn Document.shared_terms(self) -> SharedTerms {
  SharedTerms { terms: @discount_terms, is_credit: @credits is not none }
}

pub fn SharedTerms.sign(self) -> Int {
  if @is_credit { -1 } else { 1 }
}

// A document that doesn't show its net implies one.
pub fn Document.net_amount(self) -> Cents { @net else @total.minus(@tax) }

pub fn Document.discount_taken(self) -> Cents {
  claim result.value() == (@discount?.value() else 0)

  @discount else Cents.of(0)
}

pub fn Document.totals(self) -> Totals {
  Totals { discount: @discount_taken(), net: @net_amount(), tax: @tax, total: @total }
}

// The item's value after its discount, with nothing rounded.
pub spec fn Item.value(self) -> Ratio {
  full = @quantity.value().times(@unit_price.value())
  match @discount_terms {
    :no_discount => full
    :percentage(rate) => full.times(Ratio.of(1, 1).minus(rate.value()))
    :fixed(cents) => full.minus(Ratio.of(cents.value(), 100))
  }
}

pub fn Item.exact_amount(self) -> Fraction {
  claim result.value() == @value()

  full = @quantity.times(@unit_price)
  match @discount_terms {
    :no_discount => full
    :percentage(rate) => full.reduced_by(rate)
    :fixed(cents) => full.minus(cents.exact())
  }
}

const document_fields: List<Str> = [
  "id", "credits", "partial", "discount_percent", "discount_amount", "lines", "discount", "net",
  "tax", "total",
]

fn read_document(node: Node, tax_rates: Map<Text, TaxRate>) -> Document {
  claim if succeeds and node.is_parsed() and node.depth_left() > 3 {
    is_document(node, tax_rates, result)
  }

  node.deny_unknown_names(document_fields)
  credits = if node.at("credits").has_value() { fields.name(node.at("credits")) } else { none }
  if credits is none { refuse_on_invoice(node.at("partial")) }
  terms = read_document_terms(node, is_invoice: credits is none)

  Document {
    id: fields.name(node.at("id")),
    credits,
    is_partial: node.at("partial").opt_bool() else false,
    discount_terms: terms,
    lines: read_lines(node.at("lines"), tax_rates, is_invoice: credits is none),
    discount: if terms is :no_discount {
      fields.optional_cents(node.at("discount"))
    } else {
      fields.cents(node.at("discount"))
    },
    net: fields.optional_cents(node.at("net")),
    tax: fields.cents(node.at("tax")),
    total: fields.cents(node.at("total")),
  }
}

fn read_document_terms(document: Node, is_invoice: Bool) -> DiscountTerms {
  claim if succeeds { are_terms(document, result) }
  claim if succeeds and result is :fixed(cents) { (cents.value() > 0) == is_invoice }

  terms = read_terms(document)
  if terms is :fixed(cents) {
    amount = document.at("discount_amount")
    if is_invoice and cents.sign() < 0 { fail amount.error("can't be negative on an invoice") }
    if not is_invoice and cents.sign() > 0 {
      fail amount.error("can't be positive on a credit note")
    }
  }

  terms
}

fn read_lines(node: Node, tax_rates: Map<Text, TaxRate>, is_invoice: Bool) -> List<Line> {
  claim if succeeds and node.is_parsed() { are_lines(node, tax_rates, result) }

  node.list(min_items: 1, f: line => read_line(line, tax_rates, is_invoice))
}

fn refuse_on_invoice(node: Node) {
  if node.has_value() { fail node.error("only belongs in a credit note") }
}

const line_fields: List<Str> = [
  "description", "quantity", "unit_price", "discount_percent", "discount_amount", "tax_code",
  "discountable", "amount", "discount_share", "tax", "credits_line",
]

fn read_line(node: Node, tax_rates: Map<Text, TaxRate>, is_invoice: Bool) -> Line {
  claim if succeeds { is_line(node, tax_rates, result) }

  if is_invoice { refuse_on_invoice(node.at("credits_line")) }
  node.deny_unknown_names(line_fields)
  code = node.at("tax_code")
  tax_rate = tax_rates.get(code.text()) else fail code.error("isn't one of the supplied tax rates")

  Line {
    description: node.at("description").opt_text(),
    item: Item {
      quantity: fields.number(node.at("quantity")),
      unit_price: fields.number(node.at("unit_price")),
      discount_terms: read_terms(node),
      tax_rate,
      is_discountable: node.at("discountable").opt_bool() else true,
    },
    amount: fields.cents(node.at("amount")),
    discount_share: fields.optional_cents(node.at("discount_share")),
    tax: fields.optional_cents(node.at("tax")),
    credits_line: node.at("credits_line").opt_int(1, Size.max_items()).map(number => number - 1),
  }
}

// A discount of zero counts as none, since many add-ons fill in both columns on every line.
fn read_terms(node: Node) -> DiscountTerms {
  claim if succeeds { are_terms(node, result) }

  percent = node.at("discount_percent")
  rate = if percent.has_value() { fields.percentage(percent) } else { Fraction.of(0) }
  if rate.minus(Fraction.of(1)).sign() > 0 { fail percent.error("can't be over 100") }
  proof ratio.at_most_one(rate.value())
  amount = fields.optional_cents(node.at("discount_amount")) else Cents.of(0)

  match (rate.sign() != 0, amount.sign() != 0) {
    (false, false) => :no_discount
    (true, false) => :percentage(rate)
    (false, true) => :fixed(amount)
    (true, true) => fail node.error("can't have both a discount_percent and a discount_amount")
  }
}
