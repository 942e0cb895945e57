// Lemmas about a session's replies.
part of session

proof fn ranks_break_ties(hits: [Hit], all: [Product], filters: [Choice], order: Order) {
  spec matching = all.filter(product => matches(product, filters))

  require meaning.is_ranked_by_name(all), is_permutation(hits.map(hit => hit.product), matching)
  require every hit in hits { is_cheapest_match(hit, filters) }
  require every j in 0..hits.size {
    every i in 0..j { pages.may_precede(hits[i], hits[j], order) }
  }

  claim every j in 0..hits.size {
    every i in 0..j { pages.comes_before(hits[i], hits[j], order) }
  }

  spec listed = hits.map(hit => hit.product)
  prove matching.all_distinct(product => product.id)
  prove every at in 0..hits.size { all.has(listed[at]) }
}

// ## Rule 5 of NOTES.md, as a client meets it
// The server doesn't call these. Each returns whether the rule held, and is proved to return true.

pub fn back_undoes_any_change(take session: Session, change: Change) -> Bool {
  claim result

  filters = session.selection.filters
  session.apply(change) catch _ {}
  if change is :back or session.selection.filters == filters { return true }

  session.apply(:back) catch _ { return false }
  session.selection.filters == filters
}

pub fn restore_gives_what_was_saved(
  take session: Session,
  name: SavedName,
  later: [Change],
) -> Bool {
  claim result

  filters = session.selection.filters
  session.apply(:save(name)) catch _ { return true }
  for change in later {
    invariant session.selection.saved.get(name) == :numbered(filters)

    if change is :save(other) | :forget(other) and other == name { return true }
    session.apply(change) catch _ {}
  }

  session.apply(:restore(name)) catch _ { return false }
  session.selection.filters == filters
}

// ## Rule 5 of NOTES.md, when the session moves in between
// Going back may be refused, but only while a choice is missing. It never gives other filters.

pub type Event = change(Change) | move(Frozen<Catalog>)

pub fn back_is_exact_after_moves(
  take session: Session,
  change: Change,
  catalogs: [Frozen<Catalog>],
) -> Bool {
  claim result

  filters = session.selection.filters
  shown = session.catalog.names.name_each(filters)
  session.apply(change) catch _ {}
  if change is :back or session.selection.filters == filters { return true }

  for catalog in catalogs {
    invariant session.selection.earlier.last() is some(step)
      and step.stands_for(shown, session.catalog.names, session.selection.missing)

    _ = session.move_to(catalog) catch _ {}
  }

  session.apply(:back) catch _ {
    return shown.any(filter => not session.catalog.names.has(filter))
  }

  session.catalog.names.name_each(session.selection.filters) == shown
}

pub fn restore_is_exact_after_moves(
  take session: Session,
  name: SavedName,
  later: [Event],
) -> Bool {
  claim result

  shown = session.catalog.names.name_each(session.selection.filters)
  session.apply(:save(name)) catch _ { return true }
  for event in later {
    invariant session.selection.saved.get(name) is some(saved)
      and saved.stands_for(shown, session.catalog.names, session.selection.missing)

    match event {
      :change(:save(other) | :forget(other)) if other == name => return true
      :change(change) => session.apply(change) catch _ {}
      :move(catalog) => _ = session.move_to(catalog) catch _ {}
    }
  }

  session.apply(:restore(name)) catch _ {
    return shown.any(filter => not session.catalog.names.has(filter))
  }

  session.catalog.names.name_each(session.selection.filters) == shown
}
