// The filters that one session has selected, and the selections that it can go back to.
import ./names { NamedChoice, Names }
import ./products { Choice }
import ./refusal { Refusal }
import ./remembered { MissingChoices, max_missing, Remembered }

pub const max_filters = 256
pub const max_steps_back = 100
pub const max_saved = 100

pub type SavedName = Text where 1 <= it.size <= 100

pub type Selection {
  pub readonly filters: List<Choice> = [],      // in the order that they were added
  pub readonly earlier: List<Remembered> = [],  // with the latest last
  pub readonly saved: Map<Text, Remembered> = Map(),
  pub readonly missing: MissingChoices = Set(),  // what those two lacked at the last move
}
  claim @earlier.size <= max_steps_back
    and @saved.size <= max_saved
    and @missing.size <= max_missing

// Every filter, now or to go back to, is a choice of this snapshot. Those that can't be are kept by
// name, and are never selected.
pub spec fn Selection.suits(self, names: Names) -> Bool {
  names.knows_all(@filters)
    and (every step in @earlier { step.suits(names, @missing) })
    and every _, saved in @saved { saved.suits(names, @missing) }
}

// The filters went to `filters`. If that changed them, the old ones are now the latest to go back
// to, and only the oldest step may have been forgotten.
pub spec fn is_step(before: Selection, after: Selection, filters: [Choice]) -> Bool {
  spec forgotten = max(before.earlier.size + 1 - max_steps_back, 0)
  after.filters == filters
    and identical(after.saved, before.saved)
    and after.earlier
      == if filters == before.filters {
        before.earlier
      } else {
        before.earlier[forgotten..] + [:numbered(before.filters)]
      }
}

pub fn Selection.new() -> Selection { Selection {} }

// ## Filters

pub fn Selection.can_add(self, choice: Choice) -> Bool {
  @filters.size < max_filters or @filters.has(choice)
}

// Adding a filter that's already selected changes nothing.
pub fn Selection.add(edit self, choice: Choice) fails Refusal {
  spec was_selected = (old @filters).has(choice)
  claim succeeds == (was_selected or old @filters.size < max_filters)
  claim if fails or was_selected {
    identical(self, old self)
  } else {
    is_step(old self, self, old @filters + [choice])
  }

  if not @can_add(choice) { fail Refusal.too_many_filters }
  if @filters.has(choice) { return }
  @step_to(@filters + [choice])
}

pub fn Selection.remove(edit self, choice: Choice) fails Refusal {
  claim succeeds == (old @filters).has(choice)
  claim if fails {
    identical(self, old self)
  } else {
    is_step(old self, self, (old @filters).filter(filter => filter != choice))
  }

  if not @filters.has(choice) { fail Refusal.not_selected }
  @step_to(products.without(@filters, choice))
}

pub fn Selection.clear(edit self) {
  claim is_step(old self, self, [])

  @step_to([])
}

// ## Going back

pub fn Selection.back(edit self) fails Refusal {
  claim succeeds == ((old @earlier).last() is some(:numbered(_)))
  claim if fails {
    identical(self, old self)
  } else {
    @earlier + [:numbered(@filters)] == old @earlier
  }

  claim identical(@saved, old @saved)

  step = @earlier.last() else fail Refusal.no_earlier_step
  @filters = step.filters()
  _ = @earlier.pop()
}

// A request that changes nothing isn't a step.
fn Selection.step_to(edit self, take filters: List<Choice>) {
  claim is_step(old self, self, old filters)

  if filters == @filters { return }
  if @earlier.size >= max_steps_back { _ = @earlier.remove(0) }
  @earlier.push(:numbered(replace(edit @filters, filters)))
}

// ## Saved selections

pub spec fn changes_only_saved(before: Selection, after: Selection, name: Str) -> Bool {
  after.filters == before.filters and after.earlier == before.earlier and every other: Text {
    other == name or after.saved.get(other) == before.saved.get(other)
  }
}

pub fn Selection.save(edit self, name: SavedName) fails Refusal {
  claim succeeds == (old @saved.size < max_saved or (old @saved).has(name))
  claim if fails { identical(self, old self) } else { @saved.get(name) == :numbered(@filters) }
  claim changes_only_saved(old self, self, name)

  if @saved.size >= max_saved and not @saved.has(name) { fail Refusal.too_many_saved }
  @saved[name] = :numbered(@filters)
}

pub fn Selection.restore(edit self, name: SavedName) fails Refusal {
  claim if (old @saved).get(name) is some(:numbered(filters)) {
    succeeds and is_step(old self, self, filters)
  } else {
    fails and identical(self, old self)
  }

  saved = @saved.get(name) else fail Refusal.not_saved
  @step_to(saved.filters())
}

pub fn Selection.forget(edit self, name: SavedName) fails Refusal {
  claim succeeds == (old @saved).has(name)
  claim not @saved.has(name) and changes_only_saved(old self, self, name)

  if @saved.swap_remove(name) is none { fail Refusal.not_saved }
}

// ## Moving to another snapshot

// The steps back and the saved selections are all still there, each with just the filters it had.
pub spec fn remembers(after: Selection, to: Names, before: Selection, from: Names) -> Bool {
  after.earlier.size == before.earlier.size
    and (every at, step in after.earlier {
      every named: List<NamedChoice> {
        if before.earlier[at].stands_for(named, from, before.missing) {
          step.stands_for(named, to, after.missing)
        }
      }
    })
    and every name: Text {
      after.saved.has(name) == before.saved.has(name) and every named: List<NamedChoice> {
        if before.saved.has(name) and before.saved[name].stands_for(named, from, before.missing) {
          after.saved[name].stands_for(named, to, after.missing)
        }
      }
    }
}

// A step back or a saved selection has this filter.
spec fn Selection.recalls(self, name: NamedChoice, names: Names) -> Bool {
  any named: List<NamedChoice> {
    named.has(name)
      and ((any step in @earlier { step.stands_for(named, names, @missing) })
        or any _, saved in @saved { saved.stands_for(named, names, @missing) })
  }
}

spec fn Selection.would_lack(self, missing: MissingChoices, from: Names, to: Names) -> Bool {
  every name: NamedChoice {
    if missing.has(name) { @recalls(name, from) and not to.has(name) }
  }
}

// After a move, the steps back and the saved selections would lack over 256 different choices.
// That's README.md's number and not `max_missing`, so that a slip in the constant fails the proof.
pub spec fn Selection.is_too_large(self, from: Names, to: Names) -> Bool {
  any missing: MissingChoices { missing.size > 256 and @would_lack(missing, from, to) }
}

// Returns the current filters that were dropped because `to` lacks them. This isn't a step.
pub fn Selection.move(edit self, from: Names, to: Names) -> List<NamedChoice> fails Refusal {
  proved require @suits(from)
  spec had = from.name_each(old @filters)
  claim if succeeds {
    to.calls_all(@filters, had.filter(name => to.has(name)))
      and result == had.filter(name => not to.has(name))
      and @suits(to)
      and remembers(self, to, old self, from)
  } else {
    fails Refusal.session_too_large and identical(self, old self) and @is_too_large(from, to)
  }

  // A name takes far more memory than a number, so only a missing choice is kept by name.
  claim if succeeds { (old self).would_lack(@missing, from, to) }

  var missing = MissingChoices(), earlier = List<Remembered>(), saved = Map<Text, Remembered>()
  for done, step in @earlier {
    invariant missing.size <= max_missing and @would_lack(missing, from, to)
    invariant earlier.size == done and every at, moved in earlier {
      moved.suits(to, missing)
        and moved.stands_for(@earlier[at].spelled(from, @missing), to, missing)
    }

    earlier.push(Remembered(step.spelled(from, @missing), to, edit missing))
  }

  for name, filters in @saved {
    invariant missing.size <= max_missing and @would_lack(missing, from, to)
    invariant every at, moved in earlier {
      moved.suits(to, missing)
        and moved.stands_for(@earlier[at].spelled(from, @missing), to, missing)
    }

    invariant saved.size + _rest.size() == @saved.size
    invariant every other: Text {
      saved.has(other) == (@saved.has(other) and not _rest.has(other))
        and if saved.has(other) {
          saved[other].suits(to, missing)
            and saved[other].stands_for(@saved[other].spelled(from, @missing), to, missing)
        }
    }

    saved[name] = Remembered(filters.spelled(from, @missing), to, edit missing)
  }

  named = from.name_each(@filters)
  self = Selection { filters: to.find_each(named), earlier, saved, missing }
  named.filter(name => not to.has(name))
}
