fn color(number: Int) -> Choice { Choice { facet: :color, number: u32(number) } }

test "a full selection refuses a new filter, but not one that it has" {
  var selection = Selection()
  for number in 0..256 { selection.add(color(number)) }

  expect selection.add(color(256)) fails :too_many_filters
  selection.add(color(0))
  expect selection.filters == List.filled_by(256, number => color(number))
}
