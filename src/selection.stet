// The filters that one session has selected, and the selections that it can go back to.
import ./products { Choice }
import ./refusal { Refusal }

pub const max_filters = 256
pub const max_steps_back = 100
pub const max_saved = 100

pub type SavedName = Text where 1 <= it.size <= 100

pub type Selection {
  pub readonly filters: List<Choice> = [],        // in the order that they were added
  pub readonly earlier: List<List<Choice>> = [],  // with the latest last
  pub readonly saved: Map<Text, List<Choice>> = Map(),
}
  claim @earlier.size <= max_steps_back and @saved.size <= max_saved

// The filters went to `filters`. If that changed them, the old ones are now the latest to go back
// to, and only the oldest step may have been forgotten.
pub spec fn is_step(before: Selection, after: Selection, filters: [Choice]) -> Bool {
  spec forgotten = max(before.earlier.size + 1 - max_steps_back, 0)
  after.filters == filters
    and identical(after.saved, before.saved)
    and after.earlier
      == if filters == before.filters {
        before.earlier
      } else {
        before.earlier[forgotten..] + [before.filters]
      }
}

pub fn Selection.new() -> Selection { Selection {} }

// ## Filters

pub fn Selection.can_add(self, choice: Choice) -> Bool {
  @filters.size < max_filters or @filters.has(choice)
}

// Adding a filter that's already selected changes nothing.
pub fn Selection.add(edit self, choice: Choice) fails Refusal {
  spec was_selected = (old @filters).has(choice)
  claim succeeds == (was_selected or old @filters.size < max_filters)
  claim if fails or was_selected {
    identical(self, old self)
  } else {
    is_step(old self, self, old @filters + [choice])
  }

  if not @can_add(choice) { fail Refusal.too_many_filters }
  if @filters.has(choice) { return }
  @step_to(@filters + [choice])
}

pub fn Selection.remove(edit self, choice: Choice) fails Refusal {
  claim succeeds == (old @filters).has(choice)
  claim if fails {
    identical(self, old self)
  } else {
    is_step(old self, self, (old @filters).filter(filter => filter != choice))
  }

  if not @filters.has(choice) { fail Refusal.not_selected }
  @step_to(products.without(@filters, choice))
}

pub fn Selection.clear(edit self) {
  claim is_step(old self, self, [])

  @step_to([])
}

// ## Going back

pub fn Selection.back(edit self) fails Refusal {
  claim succeeds == (old @earlier.size > 0)
  claim if fails { identical(self, old self) } else { @earlier + [@filters] == old @earlier }
  claim identical(@saved, old @saved)

  @filters = @earlier.pop() else fail Refusal.no_earlier_step
}

// A request that changes nothing isn't a step, so going back always has an effect.
fn Selection.step_to(edit self, take filters: List<Choice>) {
  claim is_step(old self, self, old filters)

  if filters == @filters { return }
  if @earlier.size >= max_steps_back { _ = @earlier.remove(0) }
  @earlier.push(replace(edit @filters, filters))
}

// ## Saved selections

pub spec fn changes_only_saved(before: Selection, after: Selection, name: Str) -> Bool {
  after.filters == before.filters and after.earlier == before.earlier and every other: Text {
    other == name or after.saved.get(other) == before.saved.get(other)
  }
}

pub fn Selection.save(edit self, name: SavedName) fails Refusal {
  claim succeeds == (old @saved.size < max_saved or (old @saved).has(name))
  claim if fails { identical(self, old self) } else { @saved.get(name) == @filters }
  claim changes_only_saved(old self, self, name)

  if @saved.size >= max_saved and not @saved.has(name) { fail Refusal.too_many_saved }
  @saved[name] = @filters
}

pub fn Selection.restore(edit self, name: SavedName) fails Refusal {
  claim succeeds == (old @saved).has(name)
  claim if fails { identical(self, old self) } else { is_step(old self, self, @saved[name]) }

  @step_to(@saved.get(name) else fail Refusal.not_saved)
}

pub fn Selection.forget(edit self, name: SavedName) fails Refusal {
  claim succeeds == (old @saved).has(name)
  claim not @saved.has(name) and changes_only_saved(old self, self, name)

  if @saved.swap_remove(name) is none { fail Refusal.not_saved }
}
