import ./helpers {
  Thirds, inclusive, issued, item, on_total, per_line, return_in_thirds, telling_items,
  three_methods,
}

test "the one method that fits is the one in use" {
  method = each(per_line(), on_total(), inclusive())
  expect infer(three_methods(), [issued(method, telling_items())]) == :in_use(method)
}

test "samples that fit several methods name them all, until another sample decides" {
  plain = issued(per_line(), [item("1", "10")])
  expect infer(three_methods(), [plain]) == :several([per_line(), on_total()])
  expect infer(three_methods(), [plain, issued(on_total(), telling_items())]) == :in_use(on_total())
}

test "samples that each fit a different method fit none" {
  documents = [issued(per_line(), telling_items()), issued(on_total(), telling_items())]
  expect infer(three_methods(), documents) == :no_method
}

test "a method that isn't permitted isn't inferred" {
  expect infer([per_line()], [issued(on_total(), telling_items())]) == :no_method
}

fn first_miss(documents: [Document]) -> Size? {
  first_unexplained(per_line(), Returns.new(documents))
}

test "the first sample that a method doesn't explain is found" {
  (right, wrong) = (issued(per_line(), telling_items()), issued(on_total(), telling_items()))
  expect first_miss([right, right]) is none
  expect first_miss([wrong, right]) == 0
  expect first_miss([right, wrong, wrong]) == 1
}

test "a note that takes what's left is passed over, unless it comes too early" {
  Thirds { invoice, usual, last } = return_in_thirds()
  wrong = issued(on_total(), telling_items(), "B")
  expect first_miss([invoice, usual, usual, last]) is none
  expect first_miss([invoice, usual, usual, last, wrong]) == 4
  expect first_miss([invoice, usual, last, usual]) == 2
}
