// The names of a snapshot's facets, and of each one's choices. Both are numbered in the order that
// COUNTS lists them.
import ./products { Choice, Facet, Match, max_facets, price_facet }

pub type FacetName = Text
  where 1 <= it.size <= 32 and it.bytes.all(byte => byte is 'a'..='z' | '0'..='9' | '_'),
    "must be 1 to 32 lower-case ASCII letters, digits or underscores"

// A facet and a choice, as the file and the clients write them.
pub data NamedFacet { name: FacetName, match: Match = :any }
pub data NamedChoice { facet: Text, value: Text }

pub type Names {
  pub readonly facets: List<NamedFacet>,
  numbers: [Map<Text, u32>; max_facets] = [Map(); max_facets],
}
  claim @facets.size <= max_facets and @facets.all_distinct(facet => facet.name)
  claim every table in @numbers {
    every at in 0..table.size { table.value_at(at) == at }
  }

// ## Facets

pub spec fn Names.has_facet(self, facet: Facet) -> Bool {
  facet.number() < @facets.size and @facets[facet.number()].match == facet.match()
}

pub spec fn Names.has_facets(self, facets: [Facet]) -> Bool {
  every facet in facets { @has_facet(facet) }
}

pub spec fn Names.calls_facet(self, facet: Facet, name: Text) -> Bool {
  @has_facet(facet) and @facets[facet.number()].name == name
}

pub fn Names.all_facets(self) -> List<Facet> {
  claim result.size == @facets.size
  claim every at, facet in result { facet.number() == at and @has_facet(facet) }

  List.filled_by(@facets.size, at => @facet_at(at))
}

pub fn Names.find_facet(self, name: Str) -> Facet? {
  claim every facet: Facet { (result == facet) == @calls_facet(facet, name) }
  claim (result is not none) == any facet in @facets { facet.name == name }

  @facet_at(try @facets.find_where(facet => facet.name == name))
}

fn Names.facet_at(self, at: Int) -> Facet {
  proved require 0 <= at < @facets.size

  Facet(at, @facets[at].match)
}

pub fn Names.facet_name(self, facet: Facet) -> Str {
  proved require @has_facet(facet)
  claim @calls_facet(facet, result)

  @facets[facet.number()].name
}

// ## Choices

pub spec fn Names.count(self, facet: Facet) -> Int { @numbers[facet.number()].size }

pub spec fn Names.knows(self, choice: Choice) -> Bool {
  @has_facet(choice.facet) and choice.number < @count(choice.facet)
}

pub spec fn Names.calls(self, choice: Choice, name: Text) -> Bool {
  @numbers[choice.facet.number()].get(name) == choice.number
}

// The choice is what these two names stand for.
pub spec fn Names.spells(self, choice: Choice, facet: Text, value: Text) -> Bool {
  @calls_facet(choice.facet, facet) and @calls(choice, value)
}

pub spec fn Names.calls_all(self, choices: [Choice], named: [NamedChoice]) -> Bool {
  choices.size == named.size
    and every at, choice in choices { @spells(choice, named[at].facet, named[at].value) }
}

pub spec fn Names.knows_all(self, choices: [Choice]) -> Bool {
  every choice in choices { @knows(choice) }
}

// The facets are the same, and every choice that had a name still has it.
pub spec fn Names.extends(self, earlier: Names) -> Bool {
  @facets == earlier.facets and every choice: Choice, name: Text {
    if earlier.calls(choice, name) { @calls(choice, name) }
  }
}

// Returns the facets' names and the prices', numbered as they're listed, and no others yet.
pub fn Names.new(take facets: List<NamedFacet>, bands: [Text]) -> Names {
  proved require facets.size <= max_facets and facets.all_distinct(facet => facet.name)
  proved require bands.all_distinct(name => name)
  claim result.facets == old facets and result.count(price_facet) == bands.size
  claim every choice: Choice {
    if choice.facet == price_facet and choice.number < bands.size {
      result.calls(choice, bands[choice.number])
    }
  }

  var names = Names { facets }
  for at, band in bands {
    invariant names.numbers[price_facet.number()].keys() == bands[..at]

    _ = names.add(price_facet, band)
  }

  names
}

// Returns the choice that has this name, which is added if it's new.
pub fn Names.add(edit self, facet: Facet, name: Str) -> Choice {
  claim result.facet == facet and @calls(result, name)
  claim @extends(old self)

  edit numbers = @numbers[facet.number()]
  next = u32(numbers.size)
  Choice { facet, number: numbers.get_or_insert(name, next) }
}

pub fn Names.find(self, facet_name: Str, name: Str) -> Choice? {
  claim every choice: Choice { (result == choice) == @spells(choice, facet_name, name) }
  claim if result is some(choice) { @knows(choice) }

  facet = try @find_facet(facet_name)
  Choice { facet, number: try @numbers[facet.number()].get(name) }
}

pub fn Names.name_of(self, choice: Choice) -> Str {
  proved require @knows(choice)
  claim @find(@facet_name(choice.facet), result) == choice and @calls(choice, result)

  @numbers[choice.facet.number()].key_at(choice.number)
}

pub fn Names.named(self, choice: Choice) -> NamedChoice {
  proved require @knows(choice)
  claim @spells(choice, result.facet, result.value)

  NamedChoice { facet: @facet_name(choice.facet), value: @name_of(choice) }
}

pub fn Names.name_each(self, choices: [Choice]) -> List<NamedChoice> {
  proved require @knows_all(choices)
  claim @calls_all(choices, result)

  choices.map(choice => @named(choice))
}

pub fn Names.has(self, named: NamedChoice) -> Bool {
  claim result == any choice: Choice { @spells(choice, named.facet, named.value) }

  @find(named.facet, named.value) is not none
}

// Returns the choices that have these names, leaving out any that the snapshot lacks.
pub fn Names.find_each(self, named: [NamedChoice]) -> List<Choice> {
  claim @calls_all(result, named.filter(name => @has(name))) and @knows_all(result)

  named.filter_map(name => @find(name.facet, name.value))
}

pub fn Names.choices_of(self, facet: Facet) -> List<Choice> {
  claim result.size == @count(facet)
  claim every at, choice in result { choice.facet == facet and choice.number == at }

  List.filled_by(@numbers[facet.number()].size, number => Choice { facet, number: u32(number) })
}

// A facet's name and a value stand for one choice, and a choice has one of each.
pub proof fn Names.are_unambiguous(self, choice: Choice, named: NamedChoice, other: NamedChoice) {
  require @spells(choice, named.facet, named.value)
  claim @knows(choice)
  claim @spells(choice, other.facet, other.value) == (other == named)
}
