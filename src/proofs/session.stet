// Lemmas about a session's replies.
part of session

proof fn ranks_break_ties(hits: [Hit], all: [Product], filters: [Choice], order: Order) {
  spec matching = all.filter(product => matches(product, filters))

  require meaning.is_ranked_by_name(all), is_permutation(hits.map(hit => hit.product), matching)
  require every hit in hits { is_cheapest_match(hit, filters) }
  require every j in 0..hits.size {
    every i in 0..j { pages.may_precede(hits[i], hits[j], order) }
  }

  claim every j in 0..hits.size {
    every i in 0..j { pages.comes_before(hits[i], hits[j], order) }
  }

  spec listed = hits.map(hit => hit.product)
  prove matching.all_distinct(product => product.id)
  permutation_distinct(listed, matching, product => product.id)
  permutation_has_same_items(listed, matching)
  prove every at in 0..hits.size { all.has(listed[at]) }
  prove every j in 0..hits.size {
    every i in 0..j { listed[i].id != listed[j].id }
  }
}
