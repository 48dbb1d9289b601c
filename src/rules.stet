// What the reviewer supplies: the tax rates, and the methods that an add-on may follow.
import json { Json, Node }
import ./exact { Fraction, Mode }
import ./fields

// Whether prices and line amounts include tax.
pub type Prices = exclusive | inclusive

// Where tax is rounded: on each line, once for each tax code, or only on the document's total.
pub type TaxRounding = each_line | each_rate | total

// Whether a line's amount is rounded before it's taxed and added up, or is only shown rounded.
pub type AmountRounding = each_line | total

pub type DiscountRounding =
  | with_amount  // The discount isn't rounded by itself.
  | separately   // The full amount and the discount are each rounded, and then subtracted.
  | each_unit    // The discounted unit price is rounded, and then multiplied by the quantity.

Prices is Json
TaxRounding is Json
AmountRounding is Json
DiscountRounding is Json

pub data Method {
  name: Text,
  prices: Prices,
  round_tax: TaxRounding,
  round_amounts: AmountRounding,
  round_discounts: DiscountRounding,
  mode: Mode,
  tax_mode: Mode,
}

// `share` is 0.2 for a rate of 20%.
pub data TaxRate { code: Text, share: Fraction } where share.sign() >= 0

pub data Rules { tax_rates: Map<Text, TaxRate>, methods: List<Method> }

pub fn read(source: [u8]) -> Rules {
  file = json.parse(source)
  file.deny_unknown_names(["tax_rates", "methods"])

  var tax_rates = Map<Text, TaxRate>()
  for entry in file.at("tax_rates").entries() {
    tax_rates[entry.name] = TaxRate { code: entry.name, share: fields.percentage(entry.value) }
  }

  var names = Set<Text>()
  methods = file.at("methods").list(min_items: 1, f: node => {
    method = read_method(node)
    if not names.add(method.name) {
      fail node.at("name").error("is the name of an earlier method")
    }

    method
  })

  Rules { tax_rates, methods }
}

fn read_method(node: Node) -> Method {
  node.deny_unknown_names([
    "name", "prices", "round_tax", "round_amounts", "round_discounts", "mode", "tax_mode",
  ])

  mode = fields.optional_choice<Mode>(node.at("mode")) else :half_up
  Method {
    name: fields.name(node.at("name")),
    prices: node.at("prices").decode<Prices>(),
    round_tax: node.at("round_tax").decode<TaxRounding>(),
    round_amounts: fields.optional_choice<AmountRounding>(node.at("round_amounts")) else :each_line,
    round_discounts: fields.optional_choice<DiscountRounding>(node.at("round_discounts"))
      else :with_amount,
    mode,
    tax_mode: fields.optional_choice<Mode>(node.at("tax_mode")) else mode,
  }
}
