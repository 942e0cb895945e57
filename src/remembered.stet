// Filters that a session can go back to, and how they move to another snapshot without losing any.
import ./names { NamedChoice, Names }
import ./products { Choice }
import ./refusal { Refusal }

pub const max_missing = 256

// The choices that one session remembers and its snapshot lacks, which a later snapshot may have
// again. These are the only names that a session keeps.
pub type MissingChoices = Set<NamedChoice>

// A place in a session's MissingChoices.
pub type Position = u32 where it < max_missing

// One remembered filter, which the snapshot may or may not have.
pub type Entry = present(Choice) | absent(Position)

// Filters are `lacking` only if one of them is absent. `numbered` could be spelled with entries
// too, but an Entry takes 12 bytes and a Choice 8, and these lists are nearly all of a large
// session. With only entries, one at every limit would never fit in
// `short_memory.memory_per_connection`.
pub type Remembered = numbered(List<Choice>) | lacking(List<Entry>)

spec fn Entry.suits(self, names: Names, missing: MissingChoices) -> Bool {
  match self {
    :present(choice) => names.knows(choice)
    :absent(at) => at < missing.size and not names.has(missing.key_at(at))
  }
}

spec fn Entry.stands_for(self, name: NamedChoice, names: Names, missing: MissingChoices) -> Bool {
  match self {
    :present(choice) => names.spells(choice, name.facet, name.value)
    :absent(at) => at < missing.size and missing.key_at(at) == name
  }
}

// They're numbered as this snapshot numbers them, except for those that it really lacks.
pub spec fn Remembered.suits(self, names: Names, missing: MissingChoices) -> Bool {
  match self {
    :numbered(choices) => names.knows_all(choices)
    :lacking(entries) => (every entry in entries { entry.suits(names, missing) })
      and any entry in entries { entry is :absent(_) }
  }
}

// These are the filters, in this order, as a client would name them.
pub spec fn Remembered.stands_for(
  self,
  named: [NamedChoice],
  names: Names,
  missing: MissingChoices,
) -> Bool {
  match self {
    :numbered(choices) => names.calls_all(choices, named)
    :lacking(entries) => entries.size == named.size
      and every at, entry in entries { entry.stands_for(named[at], names, missing) }
  }
}

// Returns all of the filters, or refuses.
pub fn Remembered.filters(self) -> List<Choice> fails Refusal {
  match self {
    :numbered(choices) => choices
    :lacking(_) => fail Refusal.no_such_choice
  }
}

// Returns the filters as a client would be shown them.
pub fn Remembered.spelled(self, names: Names, missing: MissingChoices) -> List<NamedChoice> {
  proved require @suits(names, missing)
  claim every named: List<NamedChoice> { @stands_for(named, names, missing) == (named == result) }

  match self {
    :numbered(choices) => names.name_each(choices)
    :lacking(entries) => entries.map(entry => match entry {
      :present(choice) => names.named(choice)
      :absent(at) => copy missing.key_at(at)
    })
  }
}

// Numbers the filters for a snapshot, and adds those that it lacks to `missing`. It gives up as
// soon as that has too many.
pub fn Remembered.new(
  named: [NamedChoice],
  names: Names,
  edit missing: MissingChoices,
) -> Remembered fails Refusal {
  proved require missing.size <= max_missing
  claim if missing.size > max_missing { fails Refusal.session_too_large } else { succeeds }
  claim if succeeds {
    result.suits(names, missing) and result.stands_for(named, names, missing)
  }

  claim missing.size >= old missing.size
    and every at in 0..old missing.size { missing.key_at(at) == (old missing).key_at(at) }
  claim every name: NamedChoice {
    if missing.has(name) {
      (old missing).has(name) or (named.has(name) and not names.has(name))
    }
  }

  found = leading_choices(named, names)
  if found.size == named.size { return :numbered(found) }

  var entries = List<Entry>()
  entries.reserve(named.size)
  for choice in found { entries.push(:present(choice)) }

  for done in found.size..named.size {
    invariant old missing.size <= missing.size <= max_missing
    invariant every at in 0..old missing.size { missing.key_at(at) == (old missing).key_at(at) }
    invariant every other: NamedChoice {
      if missing.has(other) {
        (old missing).has(other) or (named.has(other) and not names.has(other))
      }
    }

    invariant entries.size == done and every at, entry in entries {
      entry.suits(names, missing) and entry.stands_for(named[at], names, missing)
    }

    name = named[done]
    if names.find(name.facet, name.value) is some(choice) {
      entries.push(:present(choice))
    } else if missing.position(name) is some(at) {
      entries.push(:absent(u32(at)))
    } else {
      missing.add(name)
      if missing.size > max_missing { fail Refusal.session_too_large }
      entries.push(:absent(u32(missing.size - 1)))
    }
  }

  :lacking(entries)
}

// Returns the choices that have these names, up to the first that the snapshot lacks.
fn leading_choices(named: [NamedChoice], names: Names) -> List<Choice> {
  claim result.size <= named.size and names.calls_all(result, named[..result.size])
  claim result.size == named.size or not names.has(named[result.size])

  var choices = List<Choice>()
  choices.reserve(named.size)
  for name in named {
    choices.push(names.find(name.facet, name.value) else return choices)
  }

  choices
}
