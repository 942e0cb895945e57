// Filters that a session can go back to, and how they move to another snapshot without losing any.
import ./names { NamedChoice, Names }
import ./products { Choice }
import ./refusal { Refusal }

pub const max_gone = 256

// The choices that one session remembers and its snapshot lacks, which a later snapshot may have
// again. These are the only names that a session keeps.
pub type Gone = Set<NamedChoice>

// A choice of the snapshot, or the position of one that's gone.
pub type Filter = present(Choice) | gone(u8)

pub type Remembered = numbered(List<Choice>) | lacking(List<Filter>)

spec fn Filter.suits(self, names: Names, gone: Gone) -> Bool {
  match self {
    :present(choice) => names.knows(choice)
    :gone(at) => at < gone.size and not names.has(gone.key_at(at))
  }
}

spec fn Filter.stands_for(self, name: NamedChoice, names: Names, gone: Gone) -> Bool {
  match self {
    :present(choice) => names.spells(choice, name.facet, name.value)
    :gone(at) => at < gone.size and gone.key_at(at) == name
  }
}

// They're numbered as this snapshot numbers them, except for those that it really lacks.
pub spec fn Remembered.suits(self, names: Names, gone: Gone) -> Bool {
  match self {
    :numbered(choices) => names.knows_all(choices)
    :lacking(filters) => (every filter in filters { filter.suits(names, gone) })
      and any filter in filters { filter is :gone(_) }
  }
}

// These are the filters, in this order, as a client would name them.
pub spec fn Remembered.stands_for(self, named: [NamedChoice], names: Names, gone: Gone) -> Bool {
  match self {
    :numbered(choices) => names.calls_all(choices, named)
    :lacking(filters) => filters.size == named.size
      and every at, filter in filters { filter.stands_for(named[at], names, gone) }
  }
}

// Returns all of the filters, or refuses.
pub fn Remembered.filters(self) -> List<Choice> fails Refusal {
  match self {
    :numbered(choices) => choices
    :lacking(_) => fail Refusal.no_such_choice
  }
}

// Returns the filters as a client would be shown them.
pub fn Remembered.spelled(self, names: Names, gone: Gone) -> List<NamedChoice> {
  proved require @suits(names, gone)
  claim every named: List<NamedChoice> { @stands_for(named, names, gone) == (named == result) }

  match self {
    :numbered(choices) => names.name_each(choices)
    :lacking(filters) => filters.map(filter => match filter {
      :present(choice) => names.named(choice)
      :gone(at) => copy gone.key_at(at)
    })
  }
}

// Numbers the filters for a snapshot, and adds those that it lacks to `gone`. It gives up as soon
// as that has too many.
pub fn Remembered.new(named: [NamedChoice], names: Names, edit gone: Gone) -> Remembered
    fails Refusal {
  proved require gone.size <= max_gone
  claim if gone.size > max_gone { fails Refusal.session_too_large } else { succeeds }
  claim if succeeds {
    result.suits(names, gone) and result.stands_for(named, names, gone)
  }

  claim gone.size >= old gone.size
    and every at in 0..old gone.size { gone.key_at(at) == (old gone).key_at(at) }
  claim every name: NamedChoice {
    if gone.has(name) {
      (old gone).has(name) or (named.has(name) and not names.has(name))
    }
  }

  var filters = List<Filter>()
  filters.reserve(named.size)
  for done, name in named {
    invariant old gone.size <= gone.size <= max_gone
    invariant every at in 0..old gone.size { gone.key_at(at) == (old gone).key_at(at) }
    invariant every other: NamedChoice {
      if gone.has(other) {
        (old gone).has(other) or (named.has(other) and not names.has(other))
      }
    }

    invariant filters.size == done and every at, filter in filters {
      filter.suits(names, gone) and filter.stands_for(named[at], names, gone)
    }

    if names.find(name.facet, name.value) is some(choice) {
      filters.push(:present(choice))
    } else if gone.position(name) is some(at) {
      filters.push(:gone(u8(at)))
    } else {
      gone.add(name)
      if gone.size > max_gone { fail Refusal.session_too_large }
      filters.push(:gone(u8(gone.size - 1)))
    }
  }

  if filters.any(filter => filter is :gone(_)) { return :lacking(filters) }
  :numbered(filters.map(filter => {
    :present(choice) = filter else panic("none is gone")
    choice
  }))
}
