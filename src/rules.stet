// What the reviewer supplies: the tax rates, and the methods that an add-on may follow.
import json { Json, Node }
import ./exact { Fraction, Mode }
import ./fields

// Whether prices and line amounts include tax.
pub type Prices = exclusive | inclusive

// Where tax is rounded: on each line, once for each tax code, or only on the document's total.
pub type TaxRounding = each_line | each_rate | total

// Whether a line's amount is rounded before it's taxed and added up, or is only shown rounded.
pub type AmountRounding = each_line | total

pub type DiscountRounding =
  | with_amount  // The discount isn't rounded by itself.
  | separately   // The full amount and the discount are each rounded, and then subtracted.
  | each_unit    // The discounted unit price is rounded, and then multiplied by the quantity.

// How a discount on a whole document is shared among its lines.
pub type Sharing =
  | largest_remainder  // Shares are rounded down, and the largest remainders get the spare cents.
  | each_line          // A percentage is rounded on each line. An amount is shared as above.
  | exact              // Shares are only rounded to be shown.

Prices is Json
TaxRounding is Json
AmountRounding is Json
DiscountRounding is Json
Sharing is Json

pub data Method {
  name: Text,
  prices: Prices,
  round_tax: TaxRounding,
  round_amounts: AmountRounding,
  round_discounts: DiscountRounding,
  share_discount: Sharing,
  mode: Mode,
  tax_mode: Mode,
} where round_amounts is :each_line or share_discount is :exact

// `fraction` is 0.2 for a rate of 20%.
pub data TaxRate { code: Text, fraction: Fraction } where fraction.sign() >= 0

pub data Rules { tax_rates: Map<Text, TaxRate>, methods: List<Method> }

pub fn read(source: [u8]) -> Rules {
  // Methods are told apart by name in the report, so no two may share one.
  claim if succeeds {
    result.methods.size > 0 and has_distinct_names(result.methods)
  }

  claim if succeeds {
    json.parse(source) returns file and are_rates_in(file.at("tax_rates"), result.tax_rates)
  }

  file = json.parse(source)
  file.deny_unknown_names(["tax_rates", "methods"])
  Rules {
    tax_rates: read_tax_rates(file.at("tax_rates")),
    methods: read_methods(file.at("methods")),
  }
}

spec fn has_distinct_names(methods: [Method]) -> Bool {
  fields.are_distinct(methods.map(method => method.name))
}

// Whether each code has the percentage that's written beside it.
spec fn are_rates_in(node: Node, tax_rates: Map<Text, TaxRate>) -> Bool {
  opaque
  node.entries() returns entries and every code, rate in tax_rates {
    rate.code == code and any entry in entries.list() {
      entry.name == code and fields.holds_percentage(entry.value, rate.fraction)
    }
  }
}

fn read_tax_rates(node: Node) -> Map<Text, TaxRate> {
  claim if succeeds { are_rates_in(node, result) }

  var tax_rates = Map<Text, TaxRate>()
  entries = node.entries().list()
  for entry in entries {
    tax_rates[entry.name] = TaxRate { code: entry.name, fraction: fields.percentage(entry.value) }
  }

  tax_rates
}

fn read_methods(node: Node) -> List<Method> {
  claim if succeeds { result.size > 0 and has_distinct_names(result) }

  methods = node.list(min_items: 1, f: item => read_method(item))
  if fields.first_repeat(methods.map(method => method.name)) is some(index) {
    fail node.item(index).at("name").error("is the name of an earlier method")
  }

  methods
}

fn read_method(node: Node) -> Method {
  node.deny_unknown_names([
    "name", "prices", "round_tax", "round_amounts", "round_discounts", "share_discount", "mode",
    "tax_mode",
  ])

  mode = fields.optional_choice<Mode>(node.at("mode")) else :half_up
  name = fields.name(node.at("name"))
  prices = node.at("prices").decode<Prices>()
  round_tax = node.at("round_tax").decode<TaxRounding>()
  round_amounts = fields.optional_choice<AmountRounding>(node.at("round_amounts")) else :each_line
  Method {
    name,
    prices,
    round_tax,
    round_amounts,
    round_discounts: fields.optional_choice<DiscountRounding>(node.at("round_discounts"))
      else :with_amount,
    share_discount: read_sharing(node.at("share_discount"), round_amounts),
    mode,
    tax_mode: fields.optional_choice<Mode>(node.at("tax_mode")) else mode,
  }
}

// A share in whole cents could be larger than an amount that isn't rounded.
fn read_sharing(node: Node, round_amounts: AmountRounding) -> Sharing {
  chosen = fields.optional_choice<Sharing>(node)
  if round_amounts is :each_line { return chosen else :largest_remainder }
  if chosen is some(sharing) and sharing is not :exact {
    fail node.error("must be exact when round_amounts is total")
  }

  :exact
}
