// One client's search, of one snapshot at a time. Nothing here waits or is shared with another
// session.
must not panic

part proofs/session

import json
import ./catalog { Catalog }
import ./meaning { count_without, is_cheapest_match, match_count, matches }
import ./memory_needs
import ./names { NamedChoice }
import ./pages { Order }
import ./products { Choice, Facet, Hit, Product }
import ./protocol {
  Change, ChoiceCount, Counts, Facets, Listing, Page, PageRequest, Reply, Status, Suggestion,
}
import ./refusal { Refusal }
import ./selection { changes_only_saved, is_step, max_filters, max_saved, SavedName, Selection }

pub type Session { pub readonly catalog: Frozen<Catalog>, selection: Selection }
  claim @selection.suits(@catalog.names)

pub spec fn Session.is_new(self) -> Bool {
  @selection.filters.is_empty() and @selection.earlier.is_empty() and @selection.saved.is_empty()
}

pub fn Session.new(take catalog: Frozen<Catalog>) -> Session {
  claim identical(result.catalog, old catalog) and result.is_new()

  Session { catalog, selection: Selection() }
}

// The number of products that match the session's filters.
spec fn Session.found(self) -> Int { match_count(@catalog.index.products(), @selection.filters) }

// The row has a count just if its choice can be selected, which would find that many products.
spec fn Session.is_exact(self, row: ChoiceCount) -> Bool {
  @catalog.names.find(row.facet, row.value) is some(choice)
    and (row.count is not none) == @allows(:add(NamedChoice { facet: row.facet, value: row.value }))
    and if row.count is some(count) {
      count == match_count(@catalog.index.products(), @selection.filters + [choice])
    }
}

// ## Changes

pub spec fn Session.allows(self, change: Change) -> Bool {
  match change {
    :add(named) => @catalog.names.find(named.facet, named.value) is some(choice)
      and (@selection.filters.has(choice) or @selection.filters.size < max_filters)
    :remove(named) => @catalog.names.find(named.facet, named.value) is some(choice)
      and @selection.filters.has(choice)
    :clear => true
    :back => @selection.earlier.last() is some(:numbered(_))
    :save(name) => @selection.saved.has(name) or @selection.saved.size < max_saved
    :restore(name) => @selection.saved.get(name) is some(:numbered(_))
    :forget(name) => @selection.saved.has(name)
  }
}

// This session is what the change makes of an earlier one.
pub spec fn Session.follows(self, earlier: Session, change: Change) -> Bool {
  spec before = earlier.selection
  spec after = @selection
  match change {
    :add(named) => earlier.catalog.names.find(named.facet, named.value) is some(choice)
      and is_step(
        before,
        after,
        if before.filters.has(choice) { before.filters } else { before.filters + [choice] },
      )
    :remove(named) => earlier.catalog.names.find(named.facet, named.value) is some(choice)
      and is_step(before, after, before.filters.filter(filter => filter != choice))
    :clear => is_step(before, after, [])
    :back => after.earlier + [:numbered(after.filters)] == before.earlier
      and identical(after.saved, before.saved)
    :save(name) =>
      after.saved.get(name) == :numbered(before.filters) and changes_only_saved(before, after, name)
    :restore(name) =>
      before.saved.get(name) is some(:numbered(filters)) and is_step(before, after, filters)
    :forget(name) => not after.saved.has(name) and changes_only_saved(before, after, name)
  }
}

pub fn Session.apply(edit self, change: Change) fails Refusal {
  claim identical(@catalog, old @catalog)
  claim succeeds == (old self).allows(change)
  claim if fails { identical(self, old self) } else { @follows(old self, change) }

  // Wherever a number was shown beside a choice, adding it works, and finds that many products.
  // Where none was, it's refused.
  claim every row: ChoiceCount {
    if change is :add(named)
        and named.facet == row.facet
        and named.value == row.value
        and (old self).is_exact(row) {
      if row.count is some(count) { succeeds and @found() == count } else { fails }
    }
  }

  match change {
    :add(named) => {
      choice = @find(named)
      proof meaning.repeating_a_filter_changes_nothing(
        @catalog.index.products(),
        @selection.filters,
        choice,
      )
      @selection.add(choice)
    }
    :remove(named) => @selection.remove(@find(named))
    :clear => @selection.clear()
    :back => @selection.back()
    :save(name) => @selection.save(name)
    :restore(name) => @selection.restore(name)
    :forget(name) => @selection.forget(name)
  }
}

// The filters that the client is shown.
pub spec fn Session.shown(self) -> [NamedChoice] { @catalog.names.name_each(@selection.filters) }

// **Moving.** The filters that are kept, and those that are dropped, are each in the order that
// they had. Which a filter is depends only on whether this session's snapshot has that choice.
pub spec fn Session.continues(self, earlier: Session, dropped: [NamedChoice]) -> Bool {
  spec names = @catalog.names
  names.calls_all(@selection.filters, earlier.shown().filter(filter => names.has(filter)))
    and dropped == earlier.shown().filter(filter => not names.has(filter))
    and selection.remembers(@selection, names, earlier.selection, earlier.catalog.names)
}

pub spec fn Session.is_too_large_for(self, catalog: Catalog) -> Bool {
  @selection.is_too_large(@catalog.names, catalog.names)
}

// Takes the filters, the steps back and the saved selections to another snapshot. Returns the
// filters that were dropped.
pub fn Session.move_to(edit self, take catalog: Frozen<Catalog>) -> List<NamedChoice>
    fails Refusal {
  claim if succeeds {
    identical(@catalog, old catalog) and @continues(old self, result)
  } else {
    fails Refusal.session_too_large and identical(self, old self) and @is_too_large_for(old catalog)
  }

  dropped = @selection.move(@catalog.names, catalog.names)
  @catalog = catalog
  dropped
}

// ## Replies

pub fn Session.memory_to_answer(self, reply: Reply) -> Int fails Refusal {
  match reply {
    :to_query(:status) => memory_needs.for_status(@selection.filters, @catalog.names)
    :to_refresh(dropped) => memory_needs.for_refresh(@selection.filters, dropped, @catalog.names)
    :to_query(:facets) => memory_needs.for_facets(@catalog.names.facets)
    :to_query(:counts(facet)) => @catalog.memory_needs.for_counts(@facets_to_count(facet))
    :to_query(:page(request)) => @catalog.memory_needs.for_page(request.size)
  }
}

// Returns the reply's JSON.
pub fn Session.answer(self, reply: Reply) -> Text fails Refusal {
  claim fails
    == (reply is :to_query(:counts(some(name))) and @catalog.names.find_facet(name) is none)
  claim if succeeds {
    match reply {
      :to_query(:status) => json.spells(result, @status())
      :to_refresh(dropped) => json.spells(result, Status { ..@status(), dropped })
      :to_query(:facets) => json.spells(result, @facets())
      :to_query(:counts(facet)) => json.spells(result, @counts(@facets_to_count(facet)))
      :to_query(:page(request)) => json.spells(result, @page(request))
    }
  }

  match reply {
    :to_query(:status) => json.encode(@status())
    :to_refresh(dropped) => json.encode(Status { ..@status(), dropped })
    :to_query(:facets) => json.encode(@facets())
    :to_query(:counts(facet)) => json.encode(@counts(@facets_to_count(facet)))
    :to_query(:page(request)) => json.encode(@page(request))
  }
}

fn Session.status(self) -> Status {
  claim result.total == @found() and result.dropped is none
  claim @catalog.names.calls_all(@selection.filters, result.filters)

  claim result.snapshot == @catalog.version and @are_the_suggestions(result.try_removing)

  // A client that counted the products in the file, by the filters that it's shown, would agree.
  claim result.total == @catalog.file.match_count(result.filters) by {
    @catalog.counts_as_the_file_does(@selection.filters, result.filters)
  }

  Status {
    snapshot: @catalog.version,
    total: @catalog.index.total(@selection.filters),
    filters: @catalog.names.name_each(@selection.filters),
    try_removing: @suggestions(),
  }
}

spec fn Session.found_without(self, filter: Choice) -> Int {
  count_without(@catalog.index.products(), @selection.filters, filter)
}

spec fn Session.suggests(self, row: Suggestion, filter: Choice) -> Bool {
  @catalog.names.spells(filter, row.facet, row.value) and row.total == @found_without(filter)
}

// **Suggestions.** When nothing matches, each filter whose removal would find something is named
// once, and no other. The removal that finds the most comes first.
spec fn Session.are_the_suggestions(self, rows: [Suggestion]) -> Bool {
  if @found() > 0 { return rows.is_empty() }

  (every row in rows {
    row.total > 0 and any filter in @selection.filters { @suggests(row, filter) }
  })
    and (every filter in @selection.filters {
      if @found_without(filter) > 0 {
        any row in rows { @suggests(row, filter) }
      }
    })
    and rows.size == @selection.filters.count(filter => @found_without(filter) > 0)
    and every i in 1..rows.size { rows[i - 1].total >= rows[i].total }
}

fn Session.suggestions(self) -> List<Suggestion> {
  claim @are_the_suggestions(result)

  removals = @catalog.index.helpful_removals(@selection.filters)
  removals.sorted_by(removal => -removal.total).map(removal => Suggestion {
    facet: @catalog.names.facet_name(removal.filter.facet),
    value: @catalog.names.name_of(removal.filter),
    total: removal.total,
  })
}

fn Session.facets(self) -> Facets {
  claim result.facets == @catalog.file.all_facets()

  Facets { facets: @catalog.names.facets }
}

spec fn Session.lists(self, row: ChoiceCount, choice: Choice) -> Bool {
  @catalog.names.spells(choice, row.facet, row.value)
    and row.selected == @selection.filters.has(choice)
}

// Returns the facet that has this name, or every facet if there's no name.
fn Session.facets_to_count(self, name: Text?) -> List<Facet> fails Refusal {
  claim if succeeds {
    if name is some(asked) {
      result.size == 1 and @catalog.names.calls_facet(result[0], asked)
    } else {
      result == @catalog.names.all_facets()
    }
  }

  if name is some(asked) { [@find_facet(asked)] } else { @catalog.names.all_facets() }
}

fn Session.counts(self, facets: [Facet]) -> Counts {
  proved require @catalog.names.has_facets(facets)
  claim result.total == @found()
  claim every row in result.choices {
    @is_exact(row) and any facet in facets { @catalog.names.calls_facet(facet, row.facet) }
  }

  // No choice is left out, and there's no room to list one twice.
  claim result.choices.size == facets.sum(facet => @catalog.names.count(facet))
  claim every choice: Choice {
    if facets.has(choice.facet) and @catalog.names.knows(choice) {
      any row in result.choices { @lists(row, choice) }
    }
  }

  Counts {
    total: @catalog.index.total(@selection.filters),
    choices: facets.flat_map(facet => @choice_counts(facet)),
  }
}

fn Session.choice_counts(self, facet: Facet) -> List<ChoiceCount> {
  proved require @catalog.names.has_facet(facet)
  claim every row in result {
    @is_exact(row) and @catalog.names.calls_facet(facet, row.facet)
  }

  claim result.size == @catalog.names.count(facet)
  claim every choice: Choice {
    if choice.facet == facet and choice.number < result.size {
      @lists(result[choice.number], choice)
    }
  }

  choices = @catalog.names.choices_of(facet)
  proof @catalog.names_its_choices(facet)  // So each has a place in `counts`.
  counts = @catalog.index.counts(@selection.filters, facet, choices.size)
  choices.map(choice => ChoiceCount {
    facet: @catalog.names.facet_name(facet),
    value: @catalog.names.name_of(choice),
    count: if @selection.can_add(choice) { counts[choice.number] } else { none },
    selected: @selection.filters.has(choice),
  })
}

fn Session.results(self, order: Order) -> List<Hit> {
  // **Results.** Each product that matches is here once, in the order that was asked for.
  spec matching = @catalog.index.products().filter(product => matches(product, @selection.filters))
  claim is_permutation(result.map(hit => hit.product.id), matching.map(product => product.id))
  claim every hit in result {
    any product in matching { product == hit.product }
  }

  claim result.size == @found()
  claim every hit in result { is_cheapest_match(hit, @selection.filters) }
  claim every j in 0..result.size {
    every i in 0..j { pages.comes_before(result[i], result[j], order) }
  }

  var hits = @catalog.index.hits(@selection.filters)
  spec unsorted = hits
  pages.sort(edit hits, order)
  proof permutation_map(hits, unsorted, hit => hit.product)
  proof permutation_map(hits.map(hit => hit.product), matching, product => product.id)
  proof permutation_has_same_items(hits.map(hit => hit.product), matching)
  proof ranks_break_ties(hits, @catalog.index.products(), @selection.filters, order)
  hits
}

spec fn shows(listing: Listing, hit: Hit) -> Bool {
  listing.id == hit.product.id
    and listing.name == hit.product.name
    and listing.sku == hit.variant.sku
    and listing.price == hit.variant.price
}

fn Session.page(self, request: PageRequest) -> Page {
  claim result.total == @found() and result.page == request.number
  claim (result.pages - 1) * request.size < @found() <= result.pages * request.size

  // **Paging.** A page skips the results that fill the pages before it, and shows the next ones.
  spec skipped = (request.number - 1) * request.size
  claim result.products.size == min(max(@found() - skipped, 0), request.size)
  claim every at, listing in result.products {
    shows(listing, @results(request.order)[skipped + at])
  }

  hits = @results(request.order)
  Page {
    total: hits.size,
    page: request.number,
    pages: pages.page_count(hits, request.size),
    products: pages.page_of(hits, request.number, request.size).map(hit => Listing {
      id: hit.product.id,
      name: hit.product.name,
      sku: hit.variant.sku,
      price: hit.price,
    }),
  }
}

fn Session.find_facet(self, name: Str) -> Facet {
  @catalog.names.find_facet(name) else fail Refusal.bad_arguments
}

fn Session.find(self, choice: NamedChoice) -> Choice {
  _ = @find_facet(choice.facet)  // An unknown facet has its own refusal.
  @catalog.names.find(choice.facet, choice.value) else fail Refusal.no_such_choice
}
