// The methods, members and documents that several of this folder's files use.
import ./builders { document_json, line_json, method_json }

pub fn each_line() -> Text { method_json("each line") }

pub fn on_the_total() -> Text { method_json("on the total", round_tax: "total") }

pub fn either_rounding() -> List<Text> { [each_line(), on_the_total()] }

// A document's discount is spread by the largest remainders, which is the default.
pub fn spread() -> Text { method_json("spread") }

pub const ten_percent: List<(Str, Str)> = [("discount_percent", "10")]
pub const excluded: List<(Str, Str)> = [("discountable", "false")]
pub const of_line_two: List<(Str, Str)> = [("credits_line", "2")]

pub const taxed_on_each_line = "3.06 0.62 3.68"
pub const taxed_on_the_total = "3.06 0.61 3.67"

// Its totals, which are one of those above, show where the tax was rounded.
pub fn telling_sale(id: Str, totals: Str) -> Text {
  document_json(id, [line_json("1", "1.03", "1.03"), line_json("1", "2.03", "2.03")], totals)
}

pub fn sale_of_ten(id: Str, discount: [(Str, Str)], totals: Str) -> Text {
  document_json(id, [line_json("10", "10.00", "100.00")], totals, more: discount)
}

// The tax on three units is 0.62, and on one it's 0.21.
pub fn sale_of_three() -> Text {
  document_json("INV-1", [line_json("3", "1.03", "3.09")], "3.09 0.62 3.71")
}

pub fn return_of_one(id: Str, totals: Str = "-1.03 -0.21 -1.24") -> Text {
  document_json(id, [line_json("-1", "1.03", "-1.03")], totals, "INV-1")
}
