import ./helpers { inclusive, issued, item, on_total, per_line, telling_items }

fn permitted() -> List<Method> { [per_line(), on_total(), inclusive()] }

test "the one method that fits is the one in use" {
  method = each(per_line(), on_total(), inclusive())
  expect infer(permitted(), [issued(method, telling_items())]) == :in_use(method)
}

test "samples that fit several methods name them all, until another sample decides" {
  plain = issued(per_line(), [item("1", "10")])
  expect infer(permitted(), [plain]) == :several([per_line(), on_total()])
  expect infer(permitted(), [plain, issued(on_total(), telling_items())]) == :in_use(on_total())
}

test "samples that each fit a different method fit none" {
  documents = [issued(per_line(), telling_items()), issued(on_total(), telling_items())]
  expect infer(permitted(), documents) == :no_method
}

test "a method that isn't permitted isn't inferred" {
  expect infer([per_line()], [issued(on_total(), telling_items())]) == :no_method
}
