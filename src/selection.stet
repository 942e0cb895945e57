// The filters that one session has selected, and the selections that it can go back to.
import ./products { Choice }
import ./refusal { Refusal }

pub const max_filters = 256
pub const max_steps_back = 100
pub const max_saved = 100

pub type SavedName = Text where 1 <= it.size <= 100

pub type Selection {
  pub readonly filters: List<Choice> = [],  // in the order that they were added
  earlier: List<List<Choice>> = [],         // with the latest last
  saved: Map<Text, List<Choice>> = Map(),
}

pub fn Selection.new() -> Selection { Selection {} }

// ## Filters

// Adding a filter that's already selected changes nothing.
pub fn Selection.add(edit self, choice: Choice) fails Refusal {
  if @filters.has(choice) { return }
  if @filters.size >= max_filters { fail Refusal.too_many_filters }
  @step_to(@filters + [choice])
}

pub fn Selection.remove(edit self, choice: Choice) fails Refusal {
  if not @filters.has(choice) { fail Refusal.not_selected }
  @step_to(products.without(@filters, choice))
}

pub fn Selection.clear(edit self) { @step_to([]) }

// ## Going back

pub fn Selection.back(edit self) fails Refusal {
  @filters = @earlier.pop() else fail Refusal.no_earlier_step
}

// A request that changes nothing isn't a step, so going back always has an effect.
fn Selection.step_to(edit self, take filters: List<Choice>) {
  if filters == @filters { return }
  if @earlier.size >= max_steps_back { _ = @earlier.remove(0) }
  @earlier.push(replace(edit @filters, filters))
}

// ## Saved selections

pub fn Selection.save(edit self, name: SavedName) fails Refusal {
  if @saved.size >= max_saved and not @saved.has(name) { fail Refusal.too_many_saved }
  @saved[name] = @filters
}

pub fn Selection.restore(edit self, name: SavedName) fails Refusal {
  @step_to(@saved.get(name) else fail Refusal.not_saved)
}

pub fn Selection.forget(edit self, name: SavedName) fails Refusal {
  if @saved.swap_remove(name) is none { fail Refusal.not_saved }
}
