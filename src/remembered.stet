// Filters that a session can go back to, and how they move to another snapshot without losing any.
import ./names { NamedChoice, Names }
import ./products { Choice }
import ./refusal { Refusal }

// While the session's snapshot lacks one of the choices, they're all kept by name, since a later
// snapshot may have it again.
pub type Remembered = numbered(List<Choice>) | named(List<Frozen<NamedChoice>>)

// The names that one move has copied out of the old snapshot. Steps mostly repeat each other's
// filters, so without this a session could hold 200 copies of each.
pub type SharedNames = Map<Choice, Frozen<NamedChoice>>

// They're numbered as this snapshot numbers them, unless it really lacks one.
pub spec fn Remembered.suits(self, names: Names) -> Bool {
  match self {
    :numbered(choices) => names.knows_all(choices)
    :named(named) => any name in named { not names.has(name) }
  }
}

// These are the filters, in this order, as a client would name them.
pub spec fn Remembered.stands_for(self, filters: [NamedChoice], names: Names) -> Bool {
  match self {
    :numbered(choices) => names.calls_all(choices, filters)
    :named(named) => named.size == filters.size
      and every at, name in named { unshared(name) == filters[at] }
  }
}

// No filter was lost, added or reordered on the way from one snapshot to the other.
pub spec fn Remembered.keeps(self, to: Names, before: Remembered, from: Names) -> Bool {
  every filters: List<NamedChoice> {
    if before.stands_for(filters, from) { @stands_for(filters, to) }
  }
}

pub spec fn are_names_in(shared: SharedNames, names: Names) -> Bool {
  every choice, name in shared { names.spells(choice, name.facet, unshared(name).value) }
}

// Returns all of the filters, or refuses.
pub fn Remembered.filters(self) -> List<Choice> fails Refusal {
  match self {
    :numbered(choices) => choices
    :named(_) => fail Refusal.no_such_choice
  }
}

pub fn Remembered.move(edit self, from: Names, to: Names, edit shared: SharedNames) {
  proved require @suits(from) and are_names_in(shared, from)
  claim @suits(to) and @keeps(to, old self, from)
  claim are_names_in(shared, from)

  // A name takes far more memory than a number, so only a choice that's gone is kept by name.
  claim if self is :named(kept) {
    every name in kept { not to.has(name) }
  }

  named = @spelled(from)
  found = to.find_each(named)
  if found.size == named.size {
    self = :numbered(found)
  } else if self is :numbered(choices) {
    self = :named(share_names(choices, from, edit shared))
  }
}

// Returns the filters as a client would be shown them.
fn Remembered.spelled(self, names: Names) -> List<NamedChoice> {
  proved require @suits(names)
  claim @stands_for(result, names)

  match self {
    :numbered(choices) => names.name_each(choices)
    :named(named) => named.map(name => unshared(name))
  }
}

fn unshared(name: NamedChoice) -> NamedChoice { name }

fn share_names(
  choices: [Choice],
  names: Names,
  edit shared: SharedNames,
) -> List<Frozen<NamedChoice>> {
  proved require names.knows_all(choices) and are_names_in(shared, names)
  claim are_names_in(shared, names)
  claim result.size == choices.size
    and every at, name in result { names.spells(choices[at], name.facet, unshared(name).value) }

  var named = List<Frozen<NamedChoice>>()
  for choice in choices {
    named.push(shared.get_or_insert_by(choice, () => Frozen.of(names.named(choice))))
  }

  named
}
