fn color(number: Int) -> Choice { Choice { facet: products.color_facet, number: u32(number) } }

test "a full selection refuses a new filter, but not one that it has" {
  var selection = Selection()
  for number in 0..256 { selection.add(color(number)) }

  expect selection.add(color(256)) fails :too_many_filters
  selection.add(color(0))
  expect selection.filters == List.filled_by(256, number => color(number))
}

test "the last 100 steps can be undone" {
  var selection = Selection()
  for number in 0..105 { selection.add(color(number)) }
  for _ in 0..100 { selection.back() }

  expect selection.back() fails :no_earlier_step
  expect selection.filters == List.filled_by(5, number => color(number))
}

test "with 100 selections saved, one can be replaced, or forgotten to make room" {
  var selection = Selection()
  for number in 0..100 { selection.save("{number}") }

  expect selection.save("more") fails :too_many_saved
  selection.save("7")
  selection.forget("8")
  selection.save("more")
}
