import ./helpers { cents, credit_note, inclusive, issued, item, on_total, per_line, telling_items }

fn permitted() -> List<Method> { [per_line(), on_total(), inclusive()] }

test "the one method that fits is the one in use" {
  method = each(per_line(), on_total(), inclusive())
  expect infer(permitted(), [issued(method, telling_items())]) == :in_use(method)
}

test "samples that fit several methods name them all, until another sample decides" {
  plain = issued(per_line(), [item("1", "10")])
  expect infer(permitted(), [plain]) == :several([per_line(), on_total()])
  expect infer(permitted(), [plain, issued(on_total(), telling_items())]) == :in_use(on_total())
}

test "samples that each fit a different method fit none" {
  documents = [issued(per_line(), telling_items()), issued(on_total(), telling_items())]
  expect infer(permitted(), documents) == :no_method
}

test "a method that isn't permitted isn't inferred" {
  expect infer([per_line()], [issued(on_total(), telling_items())]) == :no_method
}

fn first_miss(documents: [Document]) -> Size? {
  first_unexplained(per_line(), documents, closing.find(documents))
}

test "the first sample that a method doesn't explain is found" {
  (right, wrong) = (issued(per_line(), telling_items()), issued(on_total(), telling_items()))
  expect first_miss([right, right]) is none
  expect first_miss([wrong, right]) == 0
  expect first_miss([right, wrong, wrong]) == 1
}

test "a note that takes what's left is passed over, unless it comes too early" {
  sale = issued(per_line(), [item("3", "1.03")])
  one = Document { ..credit_note([item("-1", "1.03")]), is_partial: true }
  var last = Document { ..one, tax: cents("-0.20"), total: cents("-1.23") }
  last.lines[0].tax = cents("-0.20")

  expect first_miss([sale, one, one, last]) is none
  expect first_miss([sale, one, one, last, issued(on_total(), telling_items(), "B")]) == 4
  expect first_miss([sale, one, last, one]) == 2
}
