// The names of each facet's choices, numbered in the order that they were first seen.
import ./products { Choice, Facet }

// A choice as the file and the clients write it.
pub data NamedChoice { facet: Facet, value: Text }

pub type Names { numbers: [Map<Text, u32>; 4] = [Map(), Map(), Map(), Map()] }
  claim every table in @numbers {
    every at in 0..table.size { table.value_at(at) == at }
  }

pub spec fn Names.count(self, facet: Facet) -> Int { @numbers[Int(facet)].size }

pub spec fn Names.knows(self, choice: Choice) -> Bool { choice.number < @count(choice.facet) }

pub spec fn Names.calls(self, choice: Choice, name: Text) -> Bool {
  @numbers[Int(choice.facet)].get(name) == choice.number
}

pub spec fn Names.calls_all(self, choices: [Choice], named: [NamedChoice]) -> Bool {
  choices.size == named.size and every at, choice in choices {
    named[at].facet == choice.facet and @calls(choice, named[at].value)
  }
}

pub spec fn Names.knows_all(self, choices: [Choice]) -> Bool {
  every choice in choices { @knows(choice) }
}

// Every choice that had a name still has it.
pub spec fn Names.extends(self, earlier: Names) -> Bool {
  every choice: Choice, name: Text {
    if earlier.calls(choice, name) { @calls(choice, name) }
  }
}

// Returns the prices' names, numbered as they're listed, and no others yet.
pub fn Names.new(bands: [Text]) -> Names {
  proved require bands.all_distinct(name => name)
  claim result.count(:price) == bands.size
  claim every choice: Choice {
    if choice.facet is :price and choice.number < bands.size {
      result.calls(choice, bands[choice.number])
    }
  }

  var names = Names {}
  for at, band in bands {
    invariant names.numbers[Int(Facet.price)].keys() == bands[..at]

    _ = names.add(:price, band)
  }

  names
}

// Returns the choice that has this name, which is added if it's new.
pub fn Names.add(edit self, facet: Facet, name: Str) -> Choice {
  claim result.facet == facet and @calls(result, name)
  claim @extends(old self)

  edit numbers = @numbers[Int(facet)]
  next = u32(numbers.size)
  Choice { facet, number: numbers.get_or_insert(name, next) }
}

pub fn Names.find(self, facet: Facet, name: Str) -> Choice? {
  claim every choice: Choice {
    (result == choice) == (choice.facet == facet and @calls(choice, name))
  }

  claim if result is some(choice) { @knows(choice) }

  Choice { facet, number: try @numbers[Int(facet)].get(name) }
}

pub fn Names.name_of(self, choice: Choice) -> Str {
  proved require @knows(choice)
  claim @find(choice.facet, result) == choice and @calls(choice, result)

  @numbers[Int(choice.facet)].key_at(choice.number)
}

pub fn Names.choices_of(self, facet: Facet) -> List<Choice> {
  claim result.size == @count(facet)
  claim every at, choice in result { choice.facet == facet and choice.number == at }

  List.filled_by(@numbers[Int(facet)].size, number => Choice { facet, number: u32(number) })
}

// A name stands for one choice, and a choice has one name.
pub proof fn Names.are_unambiguous(self, choice: Choice, name: Text, other: Text) {
  require @calls(choice, name)
  claim @knows(choice)
  claim @calls(choice, other) == (other == name)
}
