// The filters that one session has selected.
import ./products { Choice }
import ./refusal { Refusal }

pub const max_filters = 256

// The filters are in the order that they were added.
pub type Selection { pub readonly filters: List<Choice> = [] }

pub fn Selection.new() -> Selection { Selection {} }

// Adding a filter that's already selected changes nothing.
pub fn Selection.add(edit self, choice: Choice) fails Refusal {
  if @filters.has(choice) { return }
  if @filters.size >= max_filters { fail Refusal.too_many_filters }
  @filters.push(choice)
}

pub fn Selection.remove(edit self, choice: Choice) fails Refusal {
  if not @filters.has(choice) { fail Refusal.not_selected }
  @filters = products.without(@filters, choice)
}

pub fn Selection.clear(edit self) { @filters = [] }
