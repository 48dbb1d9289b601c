import ./helpers { on_total, per_line }

const invoice = `{"id": "A", "lines": [{"description": "Pens", "quantity": 2, `
  + `"unit_price": "1.255", "tax_code": "standard", "amount": 2.51, "tax": 0.5}], `
  + `"net": "2.51", "tax": "0.50", "total": "3.01"}`

fn file_of(name: Str, documents: Str) -> Text {
  `{"add_on": "` + name + `", "documents": [` + documents + "]}"
}

fn supplied_rules() -> Rules {
  standard = TaxRate { code: "standard", fraction: Fraction.of(1, 5) }
  Rules { tax_rates: Map.of_pairs([("standard", standard)]), methods: [per_line(), on_total()] }
}

fn gather(files: [Text]) -> List<AddOn> {
  var samples = Samples.new()
  for file in files { samples.add_file(file, supplied_rules()) }
  samples.add_ons()
}

fn refusal(files: [Text]) -> Text {
  _ = gather(files) catch e { return fields.describe(e) }
  "accepted"
}

fn edited(from: Str, to: Str) -> List<Text> { [file_of("Acme", invoice.replace(from, to))] }

fn in_line(members: Str) -> List<Text> { edited(`"quantity"`, members + `, "quantity"`) }

fn line_terms(members: Str) -> DiscountTerms {
  gather(in_line(members))[0].documents[0].lines[0].item.discount_terms
}

test "a document is read with its stated figures" {
  document = gather([file_of("Acme", invoice)])[0].documents[0]
  line = document.lines[0]
  expect (document.id, document.net, document.tax, document.total)
    == ("A", some(Cents.of(251)), Cents.of(50), Cents.of(301))
  expect (line.description, line.amount, line.tax)
    == (some("Pens"), Cents.of(251), some(Cents.of(50)))
  expect line.item.quantity.times(line.item.unit_price).whole_cents() == Cents.of(251)
}

test "files that name one add-on are joined, however they capitalize it" {
  add_ons = gather([
    file_of("Acme", invoice),
    file_of("Other", invoice),
    file_of("ACME ", invoice.replace(`"A"`, `"B"`)),
  ])
  expect add_ons.map(add_on => "{add_on.name} {add_on.documents.size}") == ["Acme 2", "Other 1"]
}

fn add_on_count(name: Str, other: Str) -> Int {
  gather([file_of(name, invoice), file_of(other, invoice.replace(`"A"`, `"B"`))]).size
}

test "only what can be seen of a name tells add-ons apart" {
  for code in 0xa0..=0xffff {
    char = Char.of(u32(code)) else continue
    if char.is_space() {
      expect add_on_count("Ab c", "{char}Ab{char}{char}c{char}") == 1
      expect add_on_count("Ab c", "A{char}b c") == 2
    } else if unicode.is_default_ignorable(char) {
      expect add_on_count("Ab c", "{char} A{char}b {char} c{char}") == 1
    } else if code < 0x400 {
      expect add_on_count("Ab c", "Ab c{char}") == 2
    }
  }
}

test "a discount is a percentage, an amount or nothing" {
  expect line_terms(`"discount_percent": 0, "discount_amount": null`) is :no_discount
  expect line_terms(`"discount_percent": 0, "discount_amount": 1.5`) == :fixed(Cents.of(150))
  expect line_terms(`"discount_percent": 100`) is :percentage(all)
    and all.whole_cents() == Cents.of(100)
}

expect refusal([file_of("Acme", "")]) == "documents must have 1 or more items"

expect refusal([file_of("Acme", `{"id": "A", "lines": [], "tax": 0, "total": 0}`)])
  == "documents[0].lines must have 1 or more items"

expect refusal([file_of("Acme", "{invoice}, {invoice}")])
  == "documents[1].id is the id of an earlier document"

expect refusal([file_of("Acme", invoice), file_of("Acme", invoice)])
  == "documents[0].id is the id of an earlier document"

expect refusal(edited("standard", "luxury"))
  == "documents[0].lines[0].tax_code isn't one of the supplied tax rates"

expect refusal(edited("3.01", "3.012")) == "documents[0].total must be a whole number of cents"
expect refusal(edited(`, "total": "3.01"`, "")) == "documents[0].total is needed"

test "a figure has to be a plain decimal" {
  expect refusal(edited(`"3.01"`, each("null", "true", "[3.01]", "301e-2", `""`)))
    == "documents[0].total must be a plain decimal number, such as 12.50"
}

expect refusal(edited(`"net"`, `"nett"`))
  == "documents[0].nett isn't allowed here. Did you mean net?"

expect refusal(in_line(`"discount_percent": 100.01`))
  == "documents[0].lines[0].discount_percent can't be over 100"

expect refusal(in_line(`"discount_percent": 1, "discount_amount": 1`))
  == "documents[0].lines[0] can't have both a discount_percent and a discount_amount"

fn in_document(members: Str) -> List<Text> { edited(`"net"`, members + `, "net"`) }

test "a document's discount is read like a line's, with what it took off" {
  document = gather(in_document(`"discount_amount": 5, "discount": 2.51`))[0].documents[0]
  expect (document.discount_terms, document.discount)
    == (:fixed(Cents.of(500)), some(Cents.of(251)))
  expect gather(
    in_document(`"discount_percent": 0, "discount_amount": 0`)
  )[0].documents[0].discount_terms is :no_discount
}

test "a document's discount has to be stated, and to have the right sign" {
  (members, problem) = each(
    (`"discount_percent": 10`, ".discount is needed"),
    (`"discount_amount": 1`, ".discount is needed"),
    (`"discount": 0.001`, ".discount must be a whole number of cents"),
    (`"discount_percent": 101, "discount": 1`, ".discount_percent can't be over 100"),
    (`"discount_amount": -1, "discount": -1`, ".discount_amount can't be negative on an invoice"),
    (
      `"credits": "B", "discount_amount": 1, "discount": -1`,
      ".discount_amount can't be positive on a credit note",
    ),
    (
      `"discount_percent": 1, "discount_amount": 1, "discount": 1`,
      " can't have both a discount_percent and a discount_amount",
    ),
  )
  expect refusal(in_document(members)) == "documents[0]{problem}"
}

test "a line may state its share, and is discountable unless it says otherwise" {
  (written, expected) = each(("true", true), ("null", true), ("false", false))
  members = `"discount_share": 0.25, "discountable": ` + written
  line = gather(in_line(members))[0].documents[0].lines[0]
  expect (line.discount_share, line.item.is_discountable) == (some(Cents.of(25)), expected)
}

expect refusal(in_line(`"discountable": "no"`))
  == "documents[0].lines[0].discountable must be true or false"

test "a credit note names its invoice, and may name the lines that it credits" {
  note = invoice.replace(`"lines": [{`, `"credits": "B", "lines": [{"credits_line": 2, `)
  document = gather([file_of("Acme", note)])[0].documents[0]
  expect (document.credits, document.lines[0].credits_line) == (some("B"), some(1))
  expect refusal([file_of("Acme", note.replace(`"credits": "B", `, ""))])
    == "documents[0].lines[0].credits_line only belongs in a credit note"
}

test "the id of a credit note's invoice can't be blank" {
  expect refusal(edited(`"net"`, each(`"credits": "", "net"`, `"credits": " ", "net"`)))
    == "documents[0].credits can't be blank"
}

test "only a credit note can be partial" {
  expect gather(
    edited(`"net"`, `"credits": "B", "partial": true, "net"`)
  )[0].documents[0].is_partial
  expect refusal(edited(`"net"`, `"partial": true, "net"`))
    == "documents[0].partial only belongs in a credit note"
}

// `declares` is JSON, or is empty to leave the field out.
fn declaring(declares: Str, id: Str = "A", name: Str = "Acme") -> Text {
  file = file_of(name, invoice.replace(`"A"`, "\"{id}\""))
  if declares.is_empty() { return file }
  file.replace(`"documents"`, `"declares": ` + declares + `, "documents"`)
}

test "a declaration in any of an add-on's files covers that add-on, and no other" {
  (first, second, third) = (each("", `"on total"`), each("", `"on total"`), each("", `"on total"`))
  add_ons = gather([
    declaring(first),
    declaring(`"per line"`, name: "Bright"),
    declaring(second, "B", "ACME"),
    declaring("", name: "Cashew"),
    declaring(third, "C"),
  ])
  declared = if "{first}{second}{third}".is_empty() { none } else { some(on_total()) }
  expect add_ons.map(add_on => add_on.declares) == [declared, some(per_line()), none]
}

test "a declaration has to be exactly the name of a permitted method" {
  written = each(`"Per Line"`, `"per line "`, `"per"`, `""`, "null", "false", "0", `["per line"]`)
  expect refusal([declaring(written)]) == "declares isn't the name of a permitted method"
}

test "a later file can't declare another method" {
  expect refusal([
    declaring(`"per line"`),
    declaring("", "B"),
    declaring(`"on total"`, "C", "ACME"),
  ]) == "declares isn't the method that an earlier file gave for this add-on"
}

type Owner = acme | acme_in_capitals | bright
type Number = Int where 0 <= it <= 5
type Numbers = List<Number> where 1 <= it.size <= 3
data Upload { owner: Owner, ids: Numbers }

test "each document stays with its add-on, in order, unless its file is refused" (
  uploads: List<Upload>,
) {
  var samples = Samples.new(), model = Map<Bool, List<Text>>()
  for upload in uploads {
    name = match upload.owner {
      :acme => "Acme"
      :acme_in_capitals => "ACME"
      :bright => "Bright"
    }

    ids = upload.ids.map(id => "{id}")
    file = file_of(name, ids.map(id => invoice.replace(`"A"`, "\"{id}\"")).join(", "))

    is_bright = upload.owner is :bright
    joined = (copy model.get(is_bright) else []) + ids
    if Set.of(joined).size == joined.size {
      samples.add_file(file, supplied_rules())
      model[is_bright] = joined
    } else {
      expect samples.add_file(file, supplied_rules()) fails _
    }
  }

  expect samples.add_ons().map(add_on => add_on.documents.map(document => document.id))
    == model.values()
}
